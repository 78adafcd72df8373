# Reviews

## 2027-01-07, of fe81b56

Two bugs were found. Both give an error, and neither gives a wrong page or loses a dot.

### What was tried
All of it was on the built program, and held, apart from what's listed below.
- Round trips of 58,000 generated pages in 4,900 archives, as PBM and as TIFF from libtiff, with marks at the page's edges and at sizes around 56, 64 and 256 dots. Also the 1,000 certificates, and 1,200 archives that earlier builds wrote in the first three versions.
- A folder of 60,000 scans, a TIFF of 70,000 pages, and pages of noise and dot screens.
- 3,000 damaged copies of a Group 4 scan with `--skip-bad`, and 3,000 forged pages with correct checksums.
- Links, pipes and folders named like scans, odd and long names, the scans' folder as the archive, and pipes as `extract`'s files.
- Kills and second runs, two `unpack`s at once, scans changed or removed during a run, failing reads and writes, and a low limit on open files.

A scan that's denied by its permissions wasn't tried, since the review ran as root.

### Bugs

**1. `pack` mixes its files into another archive that has lost its library.** It happens if the new scans include all of the old ones' names, as when a scanner numbers each shelf from 1.

    mkdir one two
    echo 'P1 8 1 01000001' > one/50.pbm
    for i in $(seq 10 50); do echo 'P1 8 1 01110111' > two/$i.pbm; done
    glyphs pack one box
    rm box/library
    glyphs pack two box
    glyphs pack one box

- **Right:** `pack two box` is refused and leaves box as it was, since README.md said that two sets of scans never share a folder. `pack one box` then makes the lost library again, as it does if `pack two box` is never run.
- **Seen:** `pack two box` exits with 1, at "box/50.pbm.page: it already exists, with other contents". But by then it has saved its own library and about 40 of its own pages in box, and it doesn't say so. `pack one box` is now refused too. `unpack box out` restores two's pages, and says that one's "was coded with a different library". The user has to work out which files to remove by hand.

**2. A link to a scan in the same folder is called bad if it's spelled with `..`.** This one is small.

    mkdir scans
    echo 'P1 1 1 1' > scans/a.pbm
    ln -s ../scans/a.pbm scans/b.pbm
    glyphs pack --skip-bad scans box

- **Right:** two pages, and exit code 0. The link doesn't lead outside its folder, and `cat` opens it. A link to a.pbm by its bare name or its absolute path is packed.
- **Seen:** "scans/b.pbm: access is denied". It's left out, and the exit code is 1. Without `--skip-bad`, it stops the run.

### For the owner to decide
These follow from gaps that README.md or NOTES.md names. Each was tried, and could hurt a user.
1. **A TIFF whose height is damaged loses the rest of its page, with exit code 0.** With one bit changed in a Group 4 certificate's ImageLength, from 3,508 to 1,460, `pack` kept the top 1,460 rows and said nothing. The other 2,048 coded rows count as spare bytes, which you allowed. Should a strip that goes on with more rows be bad, or get a warning?
2. **Other damage that leaves a valid TIFF isn't seen either.** A register of 500 pages whose first link was zeroed was packed as one page, with exit code 0, and only the summary's count shows it. Of 1,000 single changed bits in a Group 4 strip, 146 were accepted. So `pack`'s success doesn't show that a shelf is sound.
3. **A scan that arrives during a run is neither packed nor named,** and the exit code is 0. The folder is only listed at the start, though NOTES.md's rule 12 speaks of every scan that's in it at the summary. Should `pack` look again at the end?
4. **A name of 251 bytes or more stops `pack --skip-bad` after the library is saved.** With that scan moved aside, a second run into the same folder is refused, at "library: it already exists, with other contents". Should such a name be found before anything is written?
5. **Dense pages take a lot of memory.** Four A4 pages at 600 dots to the inch, each a screen with a dot in every second row and column, took 6 GB and 19 s to pack on four cores. That would end the run on a small machine.
