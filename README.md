# glyphs

`glyphs` shrinks black-and-white scans of typed pages without losing a dot. It's for shelves of certificates in which the same letters appear millions of times. It keeps one shape for each recurring letter in a small library, and makes a file for each page, which can be restored by itself. A shape only helps to predict a mark's dots, and all of those are stored, so a 3 can never come back as an 8.

## Packing a folder and getting it back

A scan is a TIFF file (.tif or .tiff) with any number of pages, or a PBM file (.pbm) with one. A folder may have both kinds. These commands build the program, make a tiny scan, pack it into an archive named `box`, and restore it.

    stet build -o glyphs
    mkdir scans
    printf 'P4\n8 3\nwUw' > scans/first.pbm
    ./glyphs pack scans box
    ./glyphs unpack box restored
    cmp scans/first.pbm restored/first.pbm

`pack` writes box/library and box/first.pbm.page, and then prints this summary:

    pages: 1, in 58 bytes
    shapes: 1, in a library of 65 bytes
    marks: 2, with 0 coded on their own

`unpack` restores each scan under its own name and in its own format. To get just one page, as PBM or as TIFF, use `extract`:

    ./glyphs extract box/library box/first.pbm.page > one.pbm
    ./glyphs extract --tiff box/library box/first.pbm.page > one.tif

Each `pack` makes a new archive, and pages can't be added to one. No command replaces or removes a file. If `pack` or `unpack` is cut short, run it again. The exit code is 0 for success, 1 if anything couldn't be done, and 2 for a wrong command line.

## Before you throw scans away

- **Check that `pack` exited with 0.** If it printed a summary and exited with 1, it left out the scans that it named on standard error. The archive doesn't list those, so the messages are the only record. They have to go into a new archive.
- **Run `unpack` once.** It refuses a TIFF that would take more than 4 GB in Group 4, and `pack` doesn't check that. Such a scan's pages only come back one at a time, by `extract`.
- **Keep the library safe.** No page can be read without it, and only the original scans can make it again.
- **Don't rename an archive's files.** Its folder may be moved, copied or renamed.
- **You get back the same dots, and not the same bytes.** A TIFF page also keeps its resolution, unit and orientation, but no other tag, such as a date, a description or the scanner's name. A PBM scan comes back as raw PBM, without its comments.
- **Success doesn't show that the scans were sound.** TIFF has no checksums, so damage that leaves a valid file may be packed as it is.

## The finer rules

### Bad scans

A scan is bad if it's damaged or of a kind that `pack` doesn't read, if it can't be opened, or if any of its pages' file names would be over 255 bytes. `pack` stops at the first that it finds, before it writes anything.

`./glyphs pack --skip-bad scans box` first names each bad scan with its reason, in the order of their names. It then makes the archive that the others would make by themselves, and prints the summary. A TIFF with a bad page is left out whole. If every scan is bad, nothing is written, and there's no summary.

Any other failure, such as a full or failing disk, still stops the run with no summary. So does being unable to name a scan on standard error. Run it again to finish, before you mend any of the scans.

### Scans that arrive or change during a run

Just before its summary, `pack` lists the folder again. It names each scan that has arrived meanwhile as left out, and then exits with 1.

A scan that changes, or arrives over one that's already been read, stops the run with no summary, unless all that it then holds was packed. `pack` notices that even after the pages are saved, by the file's size, time or identity.

### Files that are in the way

The archive's folder may hold another archive's library or pages, or something else under the name of one of the new files. `pack` then names each of those, and writes nothing.

### Pages that are lost or mixed up

The library lists each page by its name and a digest of its dots. A file that ends in .page is only restored if it holds the page that was packed into this archive under that name. If it holds another of the archive's pages, the message says which, so that you can put it back. Under a name with any other ending, such as a mailed copy's, `extract` restores any page of the archive.

`unpack` names each page that's missing or refused, restores every scan whose pages are all good, and exits with 1. The good pages of the other scans can still be extracted.

Archives in the first two versions of the format still open, but **they lack this protection.** Their pages come back under whatever names the files have, and are only counted. To protect one, unpack it, check the pages, and pack them into a new folder. A new archive is in the fourth version if it has a TIFF scan, and otherwise in the third.

### TIFF scans

`pack` reads black-and-white TIFF 6.0 in strips, with sides of up to 65,535 dots. The strips may be uncompressed, PackBits or Group 4, in either byte order and either fill order, with 0 as white or as black. Any other TIFF is bad. So is one that packing would drop a part of:
- A strip goes on past its stated rows, in Group 4 with another whole, valid row, or otherwise with more than 3 bytes. The last of a page's several strips may be filled out to exactly the others' number of rows, and that filler is ignored.
- A page has the SubIFDs tag.
- More than 512 bytes, not all zero, follow the last directory, strip or tag value of its linked pages, as when two files are joined end to end. The values of tags that aren't kept count as part of a page.

A scan with one page is stored as a.tif.page, and one with more as a.tif.1.page, a.tif.2.page and so on. `unpack` writes it as one file, in Group 4 with 0 as white. What a page didn't state stays unstated, and its dots are never turned.

### PBM scans

A PBM scan may be plain (P1) or raw (P4). A single byte of white space ends a raw scan's header. If its first byte of dots is also white space, nothing may follow the dots, since that byte might belong to the header. Otherwise, white space may follow them.

### Limits

- A directory that a tag only points to, such as Exif's, isn't part of its page. So a TIFF that ends with more than 512 bytes of one is bad.
- A link that leaves its folder isn't followed, even if it comes back in. Such a scan is bad, and `unpack` refuses such a library.
- Huge, dense pages can take gigabytes of memory, even if their files are small. An A4 page of two million separate dots takes 460 MB to pack, and several pages are packed at once. Photographs and dot screens come back exactly, but are slower, and may not shrink.
- Only open archives that you trust, since the checksums and digests catch accidents, and not forgery. A forged page can take about 65,000 times its own size in memory, and running out ends the whole `unpack`.

### Sizes and times

These are for made-up A4 certificates at 300 dots to the inch, from 36 typewriters, of which half are ruled forms. Real scans haven't been measured. The machine had four cores with AVX-512, and `pack` takes a fifth longer without that. To make the same scans, run `stet build slow/certificates.stet -o tmp/certificates && tmp/certificates FOLDER`, and add `--tiff` for the TIFF ones.

| The scans | Their size | Packed | `pack` | `unpack` |
|-|-|-|-|-|
| 1,000 PBM files | 1,087 MB | 59 MB | 4.4 s, in 44 MB of memory | 1.2 s, in 35 MB |
| 500 pages in one Group 4 file | 49 MB | 29 MB | 3.3 s, in 39 MB | 1.4 s, in 68 MB |
| The same in 500 files | 49 MB | 29 MB | 3.3 s, in 40 MB | 1.4 s, in 22 MB |
| The same in one uncompressed file | 544 MB | 29 MB | 1.8 s, in 39 MB | |

The TIFF rows are from another run, in which the PBM files took 3.4 s to pack and 1.0 s to unpack. A packed page is about half of what `xz -9` makes of it. The library for the 1,000 has 3,828 shapes in 121 KB. Its list of pages takes 17 bytes for each, besides the name, and a page from TIFF adds its scan's name and up to 22 bytes.

`extract` takes 4 ms in 5 MB, or 13 ms with `--tiff`, and about 1 ms more for each 30,000 pages in the archive. `--skip-bad` reads every scan once more, so `pack` takes up to a quarter longer. A blank page of 65,535 by 65,535 dots takes 2 s and 1 GB to pack. `unpack` holds up to six pages for each core while the disk syncs them, and holds a whole TIFF in Group 4 until it's saved.

## What's proved and what's only tested

### Checked on every run

If one of these checks fails, the command reports it, and doesn't give out that file.
- Before `pack` saves a page, it decodes the file, and compares every dot and every placement, which is a shape and its position. It's proved that no page is saved without this check, or before the library that it was checked with.
- `pack` reads the library back, and compares its shapes and its list of pages.
- A decoded page's dots are compared with their digest in that list, from the third version on.
- Before a TIFF is saved or printed, it's read back, and each page's digest, resolution, unit and orientation are compared.

### Proved, and where each proof stops

Several proofs rest on those checks. They rule out a wrong result, but not a refusal or a crash, unless they say so. It's only tested that good scans are packed and restored, and that `pack` and `unpack` get to every page. So are the command line, the wording of the messages, and how the names of scans and pages are made from each other.

**Every dot comes back.** The PBM reader takes a file just if it's one whole picture, with nothing after a raw one but the white space that's allowed above. Each page that `pack` saves decodes to the size and dots that were read. For a PBM scan, `unpack` saves just what the page decodes to. Reading the right dots from a TIFF is only tested.

**A name gives only its own dots.** The library lists each saved page's name with its digest. From the third version on, `unpack` only saves dots whose digest is listed under that name, and `extract` does likewise if it takes the file's name for a page's. It's only tested that different dots have different digests, which fails by chance about once in 2^64.

**A TIFF comes back whole or not at all.** The reader follows a file's links from its first page to its last. Each TIFF that `unpack` saves reads back as just the pages that the library lists for that scan, in order. If the library has a list, the TIFF from `extract --tiff` reads back as a listed page, and as the one with the file's name if that's a page's. It's only tested that every page that's found is listed, that its resolution, unit and orientation are carried through, and that other programs read a TIFF as this one does.

**No damaged TIFF crashes or hangs the reader.** Listing a file's pages and reading their dots never crash, if there's enough memory, and always end, if the file is in memory. It's only tested that damage is refused, including extra rows and pages outside the links, and that packing the dots doesn't crash or hang. So are the time and the memory that it takes.

**No scan is left out unnoticed.** By the time of the summary, each scan that was found at the start has been handed to the packer, which reported success, or has been judged bad and had its message accepted by standard error. The folder has been listed again since, and each new scan's message has been accepted too. `pack` only exits with 0 if all of the first were handed to the packer, and there was no new one. Telling scans from other files, judging just the bad ones bad, naming the right scan in each message, and noticing a replaced scan are only tested.

**A refused `pack` writes nothing.** If the packer refuses a bad scan, it has made no folder and saved no file. It only saves files after its check of the folder has passed, where a file only counts as a page if it has the bytes that would have been saved. It's only tested that the check finds every file that's in the way, and it can't find one that's put there afterward.

**`unpack` finds a failure unless it restores every page.** From the third version on, a listed page with no file is a failure. Each scan that it tries, and whose pages all have files, is restored or gives a failure. It's only tested that each failure is printed, and makes the exit code 1.

**A page needs only the library.** `extract` reads only those two files. Neither it nor `unpack` finds other dots in them than `pack` checked, or takes them for damaged. That later builds still read them is only tested, on samples of all four versions.

**Two marks use each shape.** Each shape in the library has at least two placements among the pages' files. It's only tested that each placement lies on a real mark.

**A mark with no close match is on its own.** A mark only joins a group whose shape is close to it at the time, and any other starts its own. It's judged again against the group's final shape, and only keeps that if it's close, within a dot of its center. A mark that stays in a group has no shape just if it's alone there. Finding the marks, measuring how close they are, choosing a group's shape and finding a close group whenever there is one are only tested. It's also only tested that the second judging's results are used, that a close mark stays in its group, and that its shape is laid where it was close.

**A damaged archive gives an error.** A page or a library is only decoded if its checksum matches, and changing any one byte breaks that. A page is only decoded with a library that has the fingerprint that the page names. Wider damage is only tested, and so is that a forged file causes no crash.

**No file is replaced.** The program only reads, lists, looks up, locks and syncs files, makes folders, and saves under names that are free. It's only tested that a kill, a power cut, a full or failing disk or a second `pack` leaves no partial page.

**Some parts of a file read back as they were written.** That's proved of its bits, its lists of numbers, a page's placements, and the wrapping with the checksum. For the dots, the shapes, the model and the rest, it's only tested, and a slip there would stop `pack`.

### How the rest is tested

The steps that find, compare and code marks are checked against slow, plain versions, and the TIFF reader and writer against libtiff, where that's installed. The commands run on a simulated machine, where pages are lost and mixed up at random, scans arrive before each file operation, and disks fill or fail. Scripts give the built program a million marks, the largest TIFF page and the longest names, and check that an archive is the same on one core as on several.

NOTES.md has the rules in more detail, and AGENTS.md has a map of the code.
