# glyphs

A lossless coder for black-and-white scans of typed pages. It finds the blobs of ink, groups the similar ones, and keeps one shape for each group in a small library. A mark is stored as its shape's place on its line and all of its own dots, which the shape only helps to predict. So a 3 can never come back as an 8.

## Using it

Build it with `stet build -o glyphs`. Scans are PBM files, with one page in each, so convert TIFF first. Each `pack` makes a new archive, and pages can't be added to one.

    mkdir scans
    printf 'P1 7 3  1110111 1010101 1110111' > scans/first.pbm

    ./glyphs pack scans box                                    # writes box/library and box/first.pbm.page
    ./glyphs unpack box restored                               # restores every page
    ./glyphs extract box/library box/first.pbm.page > one.pbm  # restores one page by itself

White space may follow a raw (P4) scan's dots only if its first byte of dots isn't itself white space. Otherwise the scan is refused, since that byte might belong to the header, as a blank line would. A raw scan with nothing after its dots is read as PBM defines it: a single byte of white space ends the header.

Keep the library safe, since no page can be read without it. If `pack` or `unpack` is cut short, run it again. The exit code is 1 if anything couldn't be done, and 2 for a wrong command line.

The library lists the archive's pages, each by its scan's name and a digest of its dots. So the archive's folder may be moved, copied or renamed, but the files in it have to keep their names.
- `unpack` restores a file that ends in .page only if it holds the page that was packed into this archive under that name. It names any other on standard error, and writes nothing for it. If the file holds another of the archive's pages, the message says which, so that you can put it back.
- `unpack` also names each page whose file is missing. After either, it still restores all of the good pages, and exits with 1.
- `extract` judges a file that ends in .page in the same way. Under a name with any other ending, such as a mailed copy's, it restores any page of the archive.

Archives in the first two versions of the format can still be unpacked and extracted, at about their old speed, but **they lack this protection.** Their pages come back under whatever names the files have, and are only counted. To protect one, unpack it, check the pages, and pack them into a new folder.

Only open archives that you trust. The checksums and the 64-bit digests catch accidents, and not forgery. There's no limit on a page's size, so **a forged page can use up the memory**: it can take about 65,000 times its own size, and running out ends the whole `unpack`.

## Size and speed

These are for 1,000 made-up A4 certificates at 300 dots to the inch, from 36 typewriters, of which half are ruled forms. They were measured on four cores with AVX-512, and `pack` takes a fifth longer without it. It hasn't been measured on real scans. To make the same scans, run `stet build slow/certificates.stet -o tmp/certificates && tmp/certificates FOLDER`.

| | Now | The first version |
|-|-|-|
| The scans | 1,087 MB | |
| The coded pages | 59 MB, which is about half of what `xz -9` makes of a page | 57 MB |
| The library | 121 KB, with 3,828 shapes | 83 KB |
| `pack` | 4.4 s, in 44 MB of memory | 21 s, in 95 MB |
| `unpack` | 1.2 s, in 35 MB, which is near the speed of the disk | 6.2 s, in 13 MB |
| `extract` | 4 ms, in 5 MB | 40 ms, in 6 MB |

The list of pages costs 17 bytes for each, besides its name. `extract` reads all of it, which takes about 1 ms for 30,000 pages.

`unpack` holds up to six pages for each core while the disk syncs them. Photographs and dot screens come back exactly too, but are slower, and may not shrink. An A4 page of two million separate dots takes 460 MB of memory to pack, and several pages are packed at once.

## How it works

| Step | In src/ |
|-|-|
| Read a scan, and keep it as its own bytes | pbm, picture, area |
| Find the marks, and put them in lines | marks, layout |
| Match them with groups by XOR and counting bits | likeness, keys, catalog, matching |
| Start new groups, and elect each group's shape | grouping, ballot |
| Compare each mark with its final shape, and keep the shapes that two or more use | packing, selection |
| Find the dots that are near a shape or ink, four at a time, and their contexts | sweep, nibbles |
| Code those, from odds that the library supplies | model, raster, ans, bit_stack |
| Code the marks' places, and the shapes | placements, series, shape_code |
| Write the files, whose formats are at the top of these modules | library, roster, page, envelope |
| Read the first version's files | v1/ |
| Run those steps over a folder | packing, archive, main |
| Say what the formats mean, for claims alone | pbm_format, bit_list, ans_format, series_format, placements_format |

## How sure it is

A proof covers the calls that return. None of those below rules out a panic, which stops the command.

**Checked on every run.** Before `pack` saves a page, it decodes the file and compares every dot and every placement. It also reads the library back and compares its shapes and its list of pages. Whenever a page in the third version is decoded, its dots are compared with the digest in that list. It's proved that no page is saved without its check, or before the library that it was checked with.

**Proved, and where each proof stops.**

| Rule | What's proved | What's only tested |
|-|-|-|
| Every dot comes back | A scan is accepted just if it's one whole PBM picture, with nothing after a raw one but the white space that's allowed above. A page that passes the check decodes to a raw PBM file with that scan's size and dots. `pack` names each page after its scan, and `unpack` saves just what a page decodes to. | That a good page passes the check, how the names are spelled, and that `unpack` gives each page its scan's name again. |
| A name gives only its own dots | `pack` saves each page with the number under which the library lists its scan's name and the digest of that scan's dots. With such a library, `unpack` only saves dots whose digest is listed under that name. `extract` only gives such dots, if it takes the file's name for a page's. | That different dots have different digests, which fails by chance about once in 2^64. Also reading a scan's name from a path, the messages, and that a good page is accepted under its own name or a mailed copy's. |
| `unpack` exits with 0 only if every page is restored | If it reports nothing, each listed page was among the files that it found. Each file that it works on is either restored or gives a failure. | That it works on every one of those files, and that each failure reaches the report and the exit code. |
| A page needs only the library | The check uses the library that `unpack` will read from the saved bytes. `extract` reads just its two files, and decodes fewer shapes, but those bytes still decode, and to no other dots. | That a later build still reads them. Samples of all three versions of the format are kept. |
| Two marks use each shape | A group's marks are counted from the placements that the pages keep, in every batch. Given all of the pages' files, each shape in the library has at least two placements in them. Each page is coded with the plan that the library was made from. This rests on the check. | That `pack` saves every page. |
| A mark with no close match is on its own | A mark only joins a group whose shape was close to it when they were compared, and any other starts its own. Given the list of each page's marks that don't fit their final shapes, every mark that keeps a shape is close to it, somewhere within a dot of its center. A mark that stays in a group has no shape just if it's alone there. | Finding the marks, measuring a distance and an outline, and finding a close group whenever there is one. Also that `pack` passes those lists on whole, that a shape is laid where it was found to be close, that a mark that's close stays in its group, and that a group's shape is the one that its marks elected. |
| Damage gives an error | A page or a library is only decoded if its checksum matches, and changing any one byte breaks that. A page is only decoded with a library that has the fingerprint that it names. | Wider damage, and that a forged file with a correct checksum doesn't cause a panic. |
| No file is replaced | The program uses files only through calls that read, list, look up, lock, sync, make folders or save under a free name. | That a kill, a power cut, a failing disk or a second `pack` leaves no partial page, and that two sets of scans never share a folder. A full disk is tried together with each of `pack`'s other faults. |

Some of the way to a good page being accepted is proved too. A stack of bits, a series of numbers, a page's placements and a file's envelope each read back as they were written. The round trips of the dots themselves, the shapes, the model and the rest of each file are only tested, on generated pages, bad matches, a million typed marks and pages of noise. A slip there would stop `pack`.

**Also tested.**
- That finding marks, measuring their distance, choosing a close shape, electing shapes and predicting dots agree with slow, plain versions.
- That the files have shapes and placements for just the letters that recur, over several batches.
- That each placement in the files lies on a mark that's close to its shape, dot by dot.
- That after pages are lost, copied, renamed or brought in from another archive at random, each name gives its own dots or is reported.
- That the archive is the same on one core as on several.
