# glyphs

A lossless coder for black-and-white scans of typed pages. It finds the blobs of ink, groups the similar ones, and keeps one shape for each group in a small library. A mark is stored as its shape's place on its line and all of its own dots, which the shape only helps to predict. So a 3 can never come back as an 8.

## Using it

Build it with `stet build -o glyphs`. Scans are TIFF files (.tif or .tiff), with any number of pages, or PBM files (.pbm), with one. A folder may have both, and they share one library. Each `pack` makes a new archive, and pages can't be added to one.

    mkdir scans
    printf 'P1 7 3  1110111 1010101 1110111' > scans/first.pbm

    ./glyphs pack scans box                                    # writes box/library and box/first.pbm.page
    ./glyphs pack --skip-bad scans box                         # the same, but goes on past bad scans
    ./glyphs unpack box restored                               # restores every scan, in its own format
    ./glyphs extract box/library box/first.pbm.page > one.pbm  # restores any one page by itself, as PBM
    ./glyphs extract --tiff box/library box/first.pbm.page > one.tif  # or as TIFF

White space may follow a raw (P4) scan's dots only if its first byte of dots isn't itself white space. Otherwise the scan is refused, since that byte might belong to the header, as a blank line would. A raw scan with nothing after its dots is read as PBM defines it: a single byte of white space ends the header.

Keep the library safe, since no page can be read without it. Only the original scans can make it again. If `pack` or `unpack` is cut short, run it again. The exit code is 1 if anything couldn't be done, and 2 for a wrong command line.

If the archive's folder has another archive's library or pages, or anything else under the name of one of its own files, `pack` names each of those, exits with 1, and writes nothing.

The library lists the archive's pages, each by its name and a digest of its dots. So the archive's folder may be moved, copied or renamed, but the files in it have to keep their names.
- `unpack` restores a file that ends in .page only if it holds the page that was packed into this archive under that name. It names any other on standard error, and writes nothing for it. If the file holds another of the archive's pages, the message says which, so that you can put it back.
- `unpack` also names each page whose file is missing. After either, it still restores every scan whose pages are all good, and exits with 1.
- `extract` judges a file that ends in .page in the same way. Under a name with any other ending, such as a mailed copy's, it restores any page of the archive.

Archives in the first two versions of the format can still be unpacked and extracted, at about their old speed, but **they lack this protection.** Their pages come back under whatever names the files have, and are only counted. To protect one, unpack it, check the pages, and pack them into a new folder.

Only open archives that you trust. The checksums and the 64-bit digests catch accidents, and not forgery. There's no limit on a page's size, so **a forged page can use up the memory**: it can take about 65,000 times its own size, and running out ends the whole `unpack`.

### Bad scans

A scan is bad if it's damaged or of a kind that `pack` doesn't read, if it can't be opened, if any of its pages' file names would be over 255 bytes, or if it's a link to somewhere outside its folder. `pack` stops at the first that it finds, before it writes anything. `pack --skip-bad` leaves out each bad scan, and packs the rest.
- It names each one on standard error, with its reason, in the order of their names. A TIFF with a bad page is left out whole.
- It prints the summary as usual. The exit code is 1 if any scan was left out, and otherwise 0.
- The archive is the one that the good scans would make by themselves. It doesn't list what was left out, so `unpack` doesn't miss it, and **the messages are the only record.** If a scan can't be named, as when standard error is on a full disk, there's no summary, and the exit code is 1. A scan that's mended later goes into a new archive.
- If every scan is bad, all are named, nothing is written, there's no summary, and the exit code is 1.
- Any other failure, such as a full or failing disk, still stops the run, with no summary. Run it again to finish, before you mend any of the scans.

### Late scans

Just before its summary, with or without `--skip-bad`, `pack` lists the folder again, and names each scan that has arrived meanwhile as left out. If there's any, it exits with 1, with the summary and the archive of the others. A late scan goes into a new archive.

One that arrives under the name of a scan that's already been read stops the run, with no summary, unless all that it holds was packed. `pack` notices that by the file's size, time or identity, even after its pages are saved.

### TIFF

`pack` reads black-and-white TIFF 6.0 in strips, with sides of up to 65,535 dots. They may be uncompressed, PackBits or Group 4, in either byte order and either fill order, with 0 as white or as black. Any other TIFF, or a damaged one, is a bad scan, and the message gives the file, the page and the reason.

A scan is also bad if packing it would drop part of it:
- A strip goes on past its stated rows, in Group 4 with another whole, valid row, or otherwise with more than 3 bytes. The last of a page's several strips may be filled out to exactly the others' number of rows, and that filler is ignored.
- A page has the SubIFDs tag.
- More than 512 bytes, not all zero, follow the last directory, strip or tag value of its linked pages, as when two files are joined end to end. Tags that aren't kept count too.

A scan with one page is stored as a.tif.page, and one with more as a.tif.1.page, a.tif.2.page and so on. Each page keeps its dots, its resolution across and down, its unit and its orientation. What it didn't state stays unstated, and the dots are never turned. **No other tag is kept,** such as a date, a description or the scanner's name.

`unpack` writes each scan as one file in Group 4 with 0 as white, so it has the same pages but not the same bytes. If any of its pages is missing or refused, `unpack` names that page's file and writes nothing for the scan. Its good pages can still be extracted. It also refuses a scan that would take more in Group 4 than the 4 GB that a TIFF file can have.

An archive with a TIFF scan is in the fourth version of the format, which earlier builds can't open. One of only PBM scans is still in the third.

### Limits

- TIFF has no checksums. Other damage that leaves a valid TIFF isn't seen, so **success doesn't show that a shelf is sound.**
- A directory that a tag only points to, such as Exif's, isn't part of its page. So a TIFF that ends with more than 512 bytes of one is a bad scan.
- Only `unpack` checks the limit of 4 GB. So `pack` can accept a TIFF whose pages will only come back one at a time, by `extract`.
- Dense pages can take gigabytes of memory.
- A link that leaves its folder isn't followed, even if it comes back in, or is the library for `unpack`.

## Size and speed

These are for 1,000 made-up A4 certificates at 300 dots to the inch, from 36 typewriters, of which half are ruled forms. They were measured on four cores with AVX-512, and `pack` takes a fifth longer without it. It hasn't been measured on real scans. To make the same scans, run `stet build slow/certificates.stet -o tmp/certificates && tmp/certificates FOLDER`.

| | Now | The first version |
|-|-|-|
| The scans | 1,087 MB | |
| The coded pages | 59 MB, which is about half of what `xz -9` makes of a page | 57 MB |
| The library | 121 KB, with 3,828 shapes | 83 KB |
| `pack` | 4.4 s, in 44 MB of memory | 21 s, in 95 MB |
| `unpack` | 1.2 s, in 35 MB, which is near the speed of the disk | 6.2 s, in 13 MB |
| `extract` | 4 ms, in 5 MB | 40 ms, in 6 MB |

These are for the first 500 of them in Group 4, which take 49 MB, and 29 MB when they're packed. To make them, add `--tiff` to that command. In the same run, the 1,000 PBM scans took 3.4 s to pack and 1.0 s to unpack, both before and after TIFF was added.

| | In one file | In 500 files |
|-|-|-|
| `pack` | 3.3 s, in 39 MB of memory | 3.3 s, in 40 MB |
| `unpack` | 1.4 s, in 68 MB | 1.4 s, in 22 MB |

`extract --tiff` takes 13 ms. `pack` reads a TIFF a page at a time, so the same pages in one uncompressed file of 544 MB take 1.8 s, in 39 MB. `unpack` holds a scan in Group 4 until it's saved, and the dots of only a page for each core. A blank page of 65,535 by 65,535 dots takes 2 s and 1 GB to pack.

`--skip-bad` reads each scan once more before it packs any. For 500 pages in either format, that takes up to a quarter longer, in the same memory. With 20 bad scans among them, it takes no longer than with none.

The list of pages costs 17 bytes for each, besides its name. A page from TIFF adds its scan's name, and up to 22 bytes. `extract` reads all of it, which takes about 1 ms for 30,000 pages.

`unpack` holds up to six pages for each core while the disk syncs them. Photographs and dot screens come back exactly too, but are slower, and may not shrink. An A4 page of two million separate dots takes 460 MB of memory to pack, and several pages are packed at once. So a valid page that's huge and dense can use up the memory, even if its TIFF file is small.

## How it works

| Step | In src/ |
|-|-|
| Read a scan, and keep it as its own bytes | pbm, picture, area |
| List a TIFF's pages, and read each as if it were a PBM scan | original, tiff/fields, tiff/directory, tiff/strips, tiff/packbits, tiff/group4, tiff/runs |
| Find the marks, and put them in lines | marks, layout |
| Match them with groups by XOR and counting bits | likeness, keys, catalog, matching |
| Start new groups, and elect each group's shape | grouping, ballot |
| Compare each mark with its final shape, and keep the shapes that two or more use | packing, selection |
| Find the dots that are near a shape or ink, four at a time, and their contexts | sweep, nibbles |
| Code those, from odds that the library supplies | model, raster, ans, bit_stack |
| Code the marks' places, and the shapes | placements, series, shape_code |
| Write the files, whose formats are at the top of these modules | library, roster, page, envelope |
| Write a TIFF file, and read it back | tiff/output |
| Read the first version's files | v1/ |
| Run those steps over a folder | packing, archive, main |
| Say what the formats mean, for claims alone | pbm_format, bit_list, ans_format, series_format, placements_format |

## How sure it is

**Checked on every run.** If one of these checks fails, the command reports it, and doesn't give out that file.
- Before `pack` saves a page, it decodes the file, and compares every dot and every placement, which is a shape and its position on the page. It's proved that no page is saved without this check, or before the library that it was checked with.
- `pack` also reads the library back, and compares its shapes and its list of pages.
- Whenever a page in the third version or later is decoded, its dots are compared with the digest in that list.
- Before a TIFF file is saved or printed, it's read back, and each page's digest, resolution, unit and orientation are compared with what they should be.

**Proved, and where each proof stops.** Several of the proofs rest on those checks, and they share three gaps.
- They rule out a wrong result, but not a refusal or a crash, unless the table says so. That good scans are packed and restored is only tested.
- That `pack` and `unpack` get to every page is only tested.
- So are the command line, the wording of the messages, and how the names of scans and pages are made from each other.

| Rule | What's proved | What's only tested |
|-|-|-|
| Every dot comes back | The PBM reader takes a file just if it's one whole picture, with nothing after a raw one but the white space that's allowed above. Each page that `pack` saves decodes to its scan's size and dots. For a PBM scan, `unpack` saves just what the page decodes to. | That the right dots are read from a TIFF. |
| A name gives only its own dots | The library lists each saved page's name with the digest of its dots. From the third version on, `unpack` only saves dots whose digest is listed under that name. `extract` only gives such dots, if it takes the file's name for a page's. | That different dots have different digests, which fails by chance about once in 2^64. |
| A TIFF comes back whole or not at all | The TIFF reader follows a file's links from its first page to its last. Each TIFF that `unpack` saves reads back as just the pages that the library lists for that scan, in order, with their digests. The one from `extract --tiff` reads back as a listed page, where the library has a list, and as the one with the file's name if that's a page's. | That each page's resolution, unit and orientation get from the scan to the library, and from there to the new file. Also that every page that's found is listed, and that other programs read a TIFF as this one does. The reader and the writer are compared with libtiff, where that's installed. |
| No damaged TIFF crashes or hangs `pack` | Listing a file's pages and reading their dots never crash, whatever its bytes, if there's enough memory. Both always end, if the file is in memory. | That damage is refused, including extra rows and pages outside the links, that packing the dots that were read doesn't crash or hang, and the time and memory that it all takes. |
| No scan is left out unnoticed | By the time of the summary, each scan that `pack` found at the start has either been handed to the packer, which reported success, or been judged bad and had its message accepted by standard error. The folder has been listed again since the packer finished, and each new scan has had its message accepted too. `pack` only exits with 0 if all of the first were handed to the packer, and there was no new one. | Telling scans from other files, that just the bad ones are judged bad, and that each message names its own scan. Also noticing a scan that was replaced under the same name. |
| A refused `pack` writes nothing | If the packer refuses a bad scan, it has made no folder and saved no file. If it refuses files that are in the archive's way, it has saved none. It only saves the library after checking the folder, where a file only counts as a page if it has the bytes that would have been saved. | That this check finds every file that's in the way. It can't find one that another program puts there afterward. |
| `unpack` exits with 0 only if every page is restored | From the third version on, it finds a failure if any listed page has no file. Each scan that it tries, and whose pages all have files, is either restored or gives a failure. | That each failure is printed, and makes the exit code 1. |
| A page needs only the library | `extract` reads only the library and the page's file. `pack`'s check uses the library as it's saved, so neither `unpack` nor `extract` finds other dots in those two files, or takes them for damaged. | That a later build still reads them. Samples of all four versions of the format are kept. |
| Two marks use each shape | Each shape in the library has at least two placements among all of the pages' files. | That each placement lies on a real mark. |
| A mark with no close match is on its own | A mark only joins a group whose shape is close to it at the time, and any other starts a group of its own. Each mark is judged again against its group's final shape, and only keeps that if it's close, within a dot of its center. A mark that stays in a group has no shape just if it's alone there. | Finding the marks, measuring how close they are, choosing a group's shape, and finding a close group whenever there is one. Also that the second judging's results are the ones used, that a close mark stays in its group, and that its shape is laid where it was close. |
| A damaged archive gives an error | A page or a library is only decoded if its checksum matches, and changing any one byte breaks that. A page is only decoded with a library that has the fingerprint that the page names. | Wider damage, and that a forged file with a correct checksum doesn't cause a crash. |
| No file is replaced | The program only reads, lists, looks up, locks and syncs files, makes folders, and saves under names that are free. | That a kill, a power cut, a full or failing disk or a second `pack` leaves no partial page. |

It's also proved that some parts of a file read back as they were written: its bits, its lists of numbers, a page's placements, and the wrapping with the checksum. For the dots themselves, the shapes, the model and the rest, that's only tested, on generated pages, bad matches, a million typed marks and pages of noise. A slip there would stop `pack`.

**Also tested.**
- That finding marks, measuring their distance, choosing a close shape, electing shapes and predicting dots agree with slow, plain versions.
- That the files have shapes and placements for just the letters that recur, over several batches.
- That each placement in the files lies on a mark that's close to its shape, dot by dot.
- That after pages are lost, copied, renamed or brought in from another archive at random, each name gives its own dots or is reported.
- That Group 4 runs of every length up to 5,400 are coded as libtiff codes them, and that every length up to 65,535 comes back.
- That a TIFF with lost, swapped or copied pages isn't restored, and that each such page is named.
- That `--skip-bad` gives the archive, the summary and the reasons that moving the bad scans aside would, and that a second run finishes it after a kill, a power cut or a full or failing disk.
- That a scan is packed or named, whichever of `pack`'s file operations it arrives before, until the last page is saved.
- That scans with names of each length near 255 bytes come back or are bad, even if those aren't UTF-8.
- That the archive is the same on one core as on several.
