# glyphs

A lossless coder for black-and-white scans of typed pages. It finds the blobs of ink, groups the similar ones, and keeps one shape for each group in a small library. Each mark is stored as a place on its line and all of its own dots, which the shape only helps to predict. So a 3 can never come back as an 8.

## Using it

Build it with `stet build -o glyphs`. Scans are PBM files, with one page in each.

    mkdir scans
    printf 'P1 7 3  1110111 1010101 1110111' > scans/first.pbm

    ./glyphs pack scans box                                    # writes box/library and box/first.pbm.page
    ./glyphs unpack box restored                               # restores every page
    ./glyphs extract box/library box/first.pbm.page > one.pbm  # restores one page by itself

Keep the library safe, since no page can be read without it. If `pack` or `unpack` is cut short, run it again. The exit code is 1 if anything couldn't be done, and 2 for a wrong command line.

## Size and speed

These are for 1,500 made-up A4 pages at 300 dots to the inch, with 5.2 million marks from 30 typewriters, on four cores. It hasn't been measured on real scans.

| | |
|-|-|
| The scans | 1,631 MB |
| The coded pages | 93 MB, which is about 40% of what `xz -9` makes of a page |
| The library | 118 KB, with 6,205 shapes |
| `pack` | 38 s, in 123 MB of memory |
| `unpack` | 9 s |
| `extract` | 0.04 s |

Photographs and dot screens come back exactly too, but are slower, and may not shrink. An A4 page of two million separate dots takes 500 MB of memory to pack, and several pages are packed at once.

## How it works

| Step | In src/ |
|-|-|
| Find the marks, and put them in lines | marks, layout |
| Group them by XOR and counting bits, and elect each group's shape | likeness, grouping, ballot |
| Keep the shapes that two or more marks use | selection |
| Code each dot by its neighbors, from odds that the library supplies | dots, coder, numbers, contexts, priors |
| Write the files, whose formats are at the top of these modules | library, page, envelope |
| Run those steps over a folder | packing, archive, main |

## How sure it is

**Checked on every run.** `pack` decodes each page and compares every dot with the scan before it saves that page. It's proved that the function that makes a page's file can't skip this check.

**Proved.**
- Each shape that's chosen for the library has at least two marks assigned to it, and a mark that's alone in its group gets no shape. Forming the groups, and writing those choices into the files, are only tested.
- A page or a library is only decoded if its checksum matches, and changing any one byte of a file breaks its checksum.
- A page is only decoded with a library that has the fingerprint that the page names.
- The program uses files only through calls that read, list, sync, make folders or save under a free name, so it never replaces or removes one of yours.

**Only tested.**
- That good pages are accepted, and come back from just their own file and the library. The tests use generated pages, bad matches, a million typed marks, and pages of noise.
- That finding marks, measuring their distance, choosing the nearest shape and predicting dots agree with slow, plain versions.
- Reading and writing PBM, and that archives from the first version still decode.
- That a forged file with a correct checksum doesn't cause a panic.
- That a kill, a power cut, a failing disk or a second `pack` leaves no partial page.
