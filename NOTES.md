# Notes

## Rules that must always hold
1. Every dot of every page comes back exactly, however much one mark looks like another.
2. A page can be restored from its own file and the library, with no other page at hand.
3. A shape is in the library only if at least two marks use it.
4. A mark with no close match is coded on its own.
5. A damaged file, or the wrong library, gives an error and never a wrong page.
6. None of a user's files is ever overwritten or removed, and a `pack` that's refused for a bad scan or another archive's files writes nothing.
7. From an archive in the third version or later, a name only gives the dots that were packed under it, and `unpack` only exits with 0 if every packed page is restored.
8. An archive in any version of the format still opens, and gives the same dots.
9. A TIFF comes back with all of its pages in order, each with the same dots, resolution and orientation, or it doesn't come back at all.
10. No damaged TIFF crashes or hangs `pack`, and no damaged page is patched up.
11. When `pack` prints its summary, every scan that was in the folder just before is either packed or named as left out. If any was left out, the exit code isn't 0.

## Other rules

### Marks and shapes
- Dots that touch at a side or a corner are one mark.
- A mark with no shape is coded where it lies in the page's rows, from its own dots, with no position of its own. So is a blob more than 256 dots wide or tall, such as a frame, or a rule with the typing that touches it, and that never gets a shape.
- A mark is close to a group if its width and height are within 2 dots of the group's first mark's, and it differs from the group's shape in no more dots than 35% of its own outline. A mark that isn't close to the group's final shape doesn't count toward that shape's two.
- A mark joins a close group that its page has already used, if the likeliest of those is close, and otherwise the nearest close group.
- At most 96 groups of each size are open to new marks. A letter that returns after its group has closed starts a new one.
- Pages are matched in batches of up to 64, against the groups and shapes as they were when the batch began. A mark that's close to none of those is tried again against the latest.

### The folder of scans
- `pack` takes the files directly in its folder, whatever the case of their endings. The ending says which format a file has to be in. It names anything else and skips it, and neither that nor losing that message changes the exit code. A folder with no scans is an error.
- A scan can't be opened if access is denied, or if it has gone or is a link that leads nowhere. A busy disk or too many open files don't make a scan bad, and stop the run instead.
- `--skip-bad` gives each bad scan the one line that would have stopped `pack`, even a TIFF with several bad pages. After the summary, a last line says how many bad scans and how many late ones were left out.
- A late scan is named without being read, so it may also be bad. A late file that isn't a scan isn't named. If the folder can't be listed again, there's no summary.
- A scan may be removed once its pages are saved.

### What a scan may hold
- A PBM scan with a second picture is bad. Spaces and comments after a plain one's last dot are ignored, and the unused bits at the end of a raw one's rows aren't kept.
- A TIFF's pages are its directories, in the order that they link, so a thumbnail counts as one.
- A TIFF page is bad if it doesn't say whether 0 is white or black, states a tag that's needed twice, lists more or fewer strips than its rows need, or has an orientation outside 1 to 8 or a unit outside 1 to 3.
- A TIFF is cut short even if it has only lost a strip's spare bytes, or the value of a tag that isn't kept.
- A resolution is kept as the two numbers that were written, even if one is 0.
- A Group 4 code is invalid if it doesn't move along its row, goes beyond its end, or is the extension for uncompressed dots. A strip needn't have the code that ends a block, and anything may follow the first thing that isn't a row.
- A PackBits run may not go beyond its strip. It may go on into the next row only if that strip has no spare bytes or filler, since damage looks the same.
- A strip's spare bytes may also follow its filler. They're counted as they're stored, so in PackBits they may hold a short run.

### Archives
- The same scans, under the same names, always give the same archive.
- An output file that's already there is accepted if it has the same bytes, and is an error otherwise. So `pack` refuses a folder with an archive of the same scans in one of the first two versions, and a damaged page has to be moved aside before `pack` will make a lost library again.
- A second `pack` into one folder waits for the first, where the disk has locks.
- `unpack` exits with 1 if an archive in one of the first two versions has fewer pages than were packed.
- A stray page file is reported, but doesn't stop a TIFF whose own pages are good from being restored.
- A page's name and its ending .page are compared exactly, so case matters. A link is judged by its own name.
- Two scans with the same dots are still two pages, and neither's file will do for the other's.
