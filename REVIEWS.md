# Reviews

Each describes the commit that it names. Bugs 1, 3 and 4 have since been fixed, and the owner has answered all nine questions. README.md gives the limits that stay, which include bug 2.

## 2027-01-07, of fe81b56

Two bugs were found. Both give an error, and neither gives a wrong page or loses a dot.

### What was tried
All of it was on the built program, and held, apart from what's listed below.
- Round trips of 58,000 generated pages in 4,900 archives, as PBM and as TIFF from libtiff, with marks at the page's edges and at sizes around 56, 64 and 256 dots. Also the 1,000 certificates, and 1,200 archives that earlier builds wrote in the first three versions.
- A folder of 60,000 scans, a TIFF of 70,000 pages, and pages of noise and dot screens.
- 3,000 damaged copies of a Group 4 scan with `--skip-bad`, and 3,000 forged pages with correct checksums.
- Links, pipes and folders named like scans, odd and long names, the scans' folder as the archive, and pipes as `extract`'s files.
- Kills and second runs, two `unpack`s at once, scans changed or removed during a run, failing reads and writes, and a low limit on open files.

A scan that's denied by its permissions wasn't tried, since the review ran as root.

### Bugs

**1. `pack` mixes its files into another archive that has lost its library.** It happens if the new scans include all of the old ones' names, as when a scanner numbers each shelf from 1.

    mkdir one two
    echo 'P1 8 1 01000001' > one/50.pbm
    for i in $(seq 10 50); do echo 'P1 8 1 01110111' > two/$i.pbm; done
    glyphs pack one box
    rm box/library
    glyphs pack two box
    glyphs pack one box

- **Right:** `pack two box` is refused and leaves box as it was, since README.md said that two sets of scans never share a folder. `pack one box` then makes the lost library again, as it does if `pack two box` is never run.
- **Seen:** `pack two box` exits with 1, at "box/50.pbm.page: it already exists, with other contents". But by then it has saved its own library and about 40 of its own pages in box, and it doesn't say so. `pack one box` is now refused too. `unpack box out` restores two's pages, and says that one's "was coded with a different library". The user has to work out which files to remove by hand.

**2. A link to a scan in the same folder is called bad if it's spelled with `..`.** This one is small.

    mkdir scans
    echo 'P1 1 1 1' > scans/a.pbm
    ln -s ../scans/a.pbm scans/b.pbm
    glyphs pack --skip-bad scans box

- **Right:** two pages, and exit code 0. The link doesn't lead outside its folder, and `cat` opens it. A link to a.pbm by its bare name or its absolute path is packed.
- **Seen:** "scans/b.pbm: access is denied". It's left out, and the exit code is 1. Without `--skip-bad`, it stops the run.

### For the owner to decide
These follow from gaps that README.md or NOTES.md names. Each was tried, and could hurt a user.
1. **A TIFF whose height is damaged loses the rest of its page, with exit code 0.** With one bit changed in a Group 4 certificate's ImageLength, from 3,508 to 1,460, `pack` kept the top 1,460 rows and said nothing. The other 2,048 coded rows count as spare bytes, which you allowed. Should a strip that goes on with more rows be bad, or get a warning?
2. **Other damage that leaves a valid TIFF isn't seen either.** A register of 500 pages whose first link was zeroed was packed as one page, with exit code 0, and only the summary's count shows it. Of 1,000 single changed bits in a Group 4 strip, 146 were accepted. So `pack`'s success doesn't show that a shelf is sound.
3. **A scan that arrives during a run is neither packed nor named,** and the exit code is 0. The folder is only listed at the start, though NOTES.md's rule 12 speaks of every scan that's in it at the summary. Should `pack` look again at the end?
4. **A name of 251 bytes or more stops `pack --skip-bad` after the library is saved.** With that scan moved aside, a second run into the same folder is refused, at "library: it already exists, with other contents". Should such a name be found before anything is written?
5. **Dense pages take a lot of memory.** Four A4 pages at 600 dots to the inch, each a screen with a dot in every second row and column, took 6 GB and 19 s to pack on four cores. That would end the run on a small machine.

## 2027-01-07, a second review, of 8ec033b

This one looked where the first didn't. It found two more bugs, which are both small. Each exits with 1, and neither gives a wrong page or loses a dot. The code hasn't changed since the first review, so its two bugs are still open.

### What was tried
All of it was on the built program, and held, apart from what's listed below.
- Round trips of 124,000 generated pages in 3,000 archives. They had widths around multiples of 4,096 dots, strips of up to three million dots across or a million down, and up to 264 pages to an archive.
- Certificates that were enlarged to 600 and 1,200 dots to the inch, turned, inverted, dithered, hatched or speckled. A shelf of 30,000, with each one there 30 times, packed in 96 s and 300 MB.
- A TIFF with one row to a strip, and one with several bad pages, of which the first was always the one named. A restored TIFF of 4.24 GB packed to the same archive again.
- Each bit of an uncompressed page's directory, and of a PackBits page's, changed in turn.
- 1,060 odd names in each format, with every byte that a name can have, and folders spelled with `.`, `..`, `//` and links.
- The same archive from 1 to 256 cores, and without AVX-512.
- Ctrl-C, SIGTERM and SIGHUP with second runs, a `pack` paused for 70 s while another ran, and 30,000 bad scans reported to a slow reader.
- Errors injected by `strace`: a scan that's denied, a folder whose listing fails partway, no locks, and a sync that fails or takes 35 s. Real permissions still weren't tried, since this review also ran as root.

### Bugs

**3. `pack --skip-bad` prints its summary though it couldn't name the scans that it left out.** It happens if standard error goes to a log on a full disk.

    mkdir scans
    echo 'P1 1 1 1' > scans/a.pbm
    echo junk > scans/b.pbm
    glyphs pack --skip-bad scans box 2> /dev/full

- **Right:** no summary. By NOTES.md's rule 12, a summary means that every scan was packed or named. README.md says that the messages are the only record, and that a full disk stops the run with no summary.
- **Seen:** it saves the archive and prints the usual summary, and b.pbm is named nowhere. Only the exit code, which is 1, shows that something was left out. A second run with a working log names it.

**4. `pack` refuses an archive's folder whose path ends in `/.`.** That's a common way to name a folder for `cp` or `rsync`, and a script makes it from `"$PWD/$1"` when it's given `.`.

    mkdir scans box
    echo 'P1 1 1 1' > scans/a.pbm
    glyphs pack scans box/.

- **Right:** one page in box, and exit code 0. `box/./`, `box/x/..` and `.` all work there, and so does `/.` at the end of the scans' folder, or of either of `unpack`'s.
- **Seen:** exit code 1 and no archive, with "(an invalid path, such as one with a name that's empty, . or .., or contains a slash): the path or the operation is invalid". That doesn't say which path, and only comes after the whole shelf has been read and matched.

### For the owner to decide
These are numbered on from the first review's. Each was tried, and could hurt a user.

6. **`pack` accepts a TIFF that `unpack` can never give back.** README.md names the limit of 4 GB in Group 4, but only `unpack` looks at it. A PackBits file of 30 MB, with 1,400 A4 pages shaded like a checkerboard, packed with exit code 0. `unpack` then refused it, by which time the scan might have been thrown away. Its pages can still be extracted one at a time, and a file of 1,300 such pages came back. Typing alone would take about 40,000 pages. Should `pack` refuse such a scan, or warn?
7. **An uncompressed TIFF whose width is damaged is packed as a scrambled page, with exit code 0.** With one bit changed in ImageWidth, from 2,480 to 2,464, each row starts 16 dots further out of place. The 7,016 bytes that are left over count as spare, so this belongs with question 1.
8. **`unpack` refuses a library that's a link to somewhere outside the archive's folder.** README.md says to keep the library safe, and gives a rule about links only for scans. With the library moved to another folder and a link left in its place, `extract` works, but `unpack` restores nothing. It says "box/library: access is denied", after a line of advice on editing package.stet, which a user can't follow. Should it follow such a link, or README.md say that it won't?
9. **Pages that aren't in a TIFF's main chain of links are dropped, with exit code 0.** A page under the SubIFDs tag was lost in this way, and so were all of the second file's pages in `cat a.tif b.tif`. A PBM scan with a second picture is refused. Should these be bad scans too?
