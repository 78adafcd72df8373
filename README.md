# glyphs

A lossless coder for black-and-white scans of typed pages. It finds the blobs of ink, groups the similar ones, and keeps one shape for each group in a small library. A mark is stored as its shape's place on its line and all of its own dots, which the shape only helps to predict. So a 3 can never come back as an 8.

## Using it

Build it with `stet build -o glyphs`. Scans are PBM files, with one page in each.

    mkdir scans
    printf 'P1 7 3  1110111 1010101 1110111' > scans/first.pbm

    ./glyphs pack scans box                                    # writes box/library and box/first.pbm.page
    ./glyphs unpack box restored                               # restores every page
    ./glyphs extract box/library box/first.pbm.page > one.pbm  # restores one page by itself

Keep the library safe, since no page can be read without it. If `pack` or `unpack` is cut short, run it again. The exit code is 1 if anything couldn't be done, and 2 for a wrong command line.

Archives in the first version of the format can still be unpacked and extracted, at about their old speed.

## Size and speed

These are for 1,000 made-up A4 certificates at 300 dots to the inch, from 36 typewriters, of which half are ruled forms. They were measured on four cores with AVX-512, and `pack` takes a fifth longer without it. It hasn't been measured on real scans. To make the same scans, run `stet build slow/certificates.stet -o tmp/certificates && tmp/certificates FOLDER`.

| | Now | The first version |
|-|-|-|
| The scans | 1,087 MB | |
| The coded pages | 59 MB, which is about half of what `xz -9` makes of a page | 57 MB |
| The library | 104 KB, with 3,828 shapes | 83 KB |
| `pack` | 3.0 s, in 44 MB of memory | 21 s, in 95 MB |
| `unpack` | 1.2 s, in 35 MB, which is near the speed of the disk | 6.2 s, in 13 MB |
| `extract` | 4 ms, in 5 MB | 40 ms, in 6 MB |

`unpack` holds up to six pages for each core while the disk syncs them. Photographs and dot screens come back exactly too, but are slower, and may not shrink. An A4 page of two million separate dots takes 460 MB of memory to pack, and several pages are packed at once.

## How it works

| Step | In src/ |
|-|-|
| Read a scan, and keep it as its own bytes | pbm, picture, area |
| Find the marks, and put them in lines | marks, layout |
| Match them with groups by XOR and counting bits | likeness, keys, catalog, matching |
| Start new groups, and elect each group's shape | grouping, ballot |
| Keep the shapes that two or more marks use | selection |
| Find the dots that are near a shape or ink, four at a time, and their contexts | sweep, nibbles |
| Code those, from odds that the library supplies | model, raster, ans, bit_stack |
| Code the marks' places, and the shapes | placements, series, shape_code |
| Write the files, whose formats are at the top of these modules | library, page, envelope |
| Read the first version's files | v1/ |
| Run those steps over a folder | packing, archive, main |

## How sure it is

**Checked on every run.** `pack` decodes each page and compares every dot with the scan before it saves that page. It's proved that the function that makes a page's file can't skip this check.

**Proved.**
- A group's shape is chosen for the library just if the group's count of marks is two or more. Forming the groups, counting their marks, and writing those choices into the files are only tested.
- A page or a library is only decoded if its checksum matches, and changing any one byte of a file breaks its checksum.
- A page is only decoded with a library that has the fingerprint that the page names.
- The program uses files only through calls that read, list, sync, make folders or save under a free name, so it never replaces or removes one of yours.

**Only tested.**
- That good pages are accepted, and come back from just their own file and the library. The tests use generated pages, bad matches, a million typed marks, and pages of noise.
- That finding marks, measuring their distance, choosing a close shape, electing shapes and predicting dots agree with slow, plain versions.
- That the archive is the same on one core as on several.
- Reading and writing PBM, and that archives in both versions of the format still decode.
- That a forged file with a correct checksum doesn't cause a panic.
- That a kill, a power cut, a failing disk or a second `pack` leaves no partial page.
