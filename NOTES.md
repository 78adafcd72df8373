# Notes

## Rules that must always hold
1. Every dot of every page comes back exactly, however much one mark looks like another.
2. A page can be restored from its own file and the library, with no other page at hand.
3. A shape is in the library only if at least two marks use it.
4. A mark with no close match is coded on its own.
5. A damaged file, or the wrong library, gives an error and never a wrong page.
6. No scan, archive or other file of mine is ever overwritten or removed.
7. From an archive in the third version or later, a page never comes back under a name with other dots than were packed under it.
8. `unpack` of such an archive exits with 0 only if every packed page is restored.
9. Every archive that an earlier build could open still gives the same dots.
10. A TIFF comes back with all of its pages in order, each with the same dots, resolution and orientation, or it doesn't come back at all.
11. No damaged TIFF crashes or hangs `pack`, and no damaged page is patched up.
12. When `pack` prints its summary, every scan that was in the folder just before is either packed or named as left out.
13. `pack` never exits with 0 if it left out a scan.
14. A `pack` that's refused for a bad scan or another archive's files writes nothing.

## Other rules
- Dots that touch at a side or a corner are one mark.
- A mark with no shape is coded where it lies in the page's rows, from its own dots, with no position of its own. So is a blob more than 256 dots wide or tall, such as a frame, or a rule with the typing that touches it, and that never gets a shape.
- A mark is close to a group if its width and height are within 2 dots of the group's first mark's, and it differs from the group's shape in no more dots than 35% of its own outline. Later marks refine the shape, so each mark is judged again against the final one, which may then be laid a dot off center in any direction. A mark that isn't close to it is coded on its own, and doesn't count toward the shape's two.
- A mark joins a close group that its page has already used, if the likeliest of those is close, and otherwise the nearest close group.
- At most 96 groups of each size are open to new marks. A letter that returns after its group has closed starts a new one. Pages are matched in batches of up to 64, against the groups and shapes as they were when the batch began. A mark that's close to none of those is tried again against the latest.
- `pack` takes the files directly in its folder whose names end in .pbm, .tif or .tiff, in either case. The ending says which format a file has to be in. It names anything else on standard error, skips it, and still exits with 0. A folder with no scans is an error.
- A scan is bad if it's refused for what it holds or for its name's length, can't be opened, or is a link to somewhere outside its folder. It can't be opened if access is denied, or if it has gone or is a link that leads nowhere. A failing or busy disk, or too many open files, stops the run instead. Without `--skip-bad`, nothing is written if any scan is bad.
- `pack --skip-bad` names the bad scans before it writes anything, each in the line that would have stopped `pack`. A TIFF with several bad pages gets one line. After the summary, a last line says how many bad scans and how many late ones were left out.
- If a bad scan can't be named, `pack --skip-bad` stops before it writes anything. A lost message about a file that isn't a scan doesn't stop it.
- A PBM scan may be raw (P4) or plain (P1), and one with a second picture in it is refused. Spaces and comments after a plain scan's last dot are ignored, and README.md says what may follow a raw one's.
- A TIFF's pages are its directories, in the order that they link, so a thumbnail counts as one.
- A TIFF page is bad if it doesn't say whether 0 is white or black, states a tag that's needed twice, or lists more or fewer strips than its rows need. A file is cut short even if it has only lost a strip's spare bytes, or the value of a tag that isn't kept.
- A TIFF page is also bad if it uses Group 4's extension for uncompressed dots, or has an orientation outside 1 to 8 or a unit outside 1 to 3.
- A resolution is kept as the two numbers that were written, even if one is 0.
- A Group 4 code that doesn't move along its row, or goes beyond its end, is invalid. A strip needn't have the code that ends a block.
- A PackBits run may not go beyond its strip. It may go on into the next row only if that strip has no spare bytes or filler, since damage looks the same.
- A strip's 3 spare bytes are counted as they're stored, so in PackBits they may hold a short run. They may also follow a last strip's filler. In Group 4, the rows end at the first thing that isn't a whole, valid row, such as the code that ends a block, and anything may follow that.
- A stray page file in an archive is reported, but doesn't stop a TIFF whose own pages are good from being restored.
- A PBM scan comes back as raw PBM. The header's comments, and the unused bits at the end of a row, aren't kept.
- A scan that changes while it's being packed stops the run with an error, even with `--skip-bad`. So does one that's replaced or added to after its pages were saved, unless all that it then holds was packed. It may be removed by then.
- A late scan is named without being read, so it may also be bad. A late file that isn't a scan isn't named. If the folder can't be listed again, there's no summary.
- `pack` writes the fourth version of the format if there's a TIFF among the scans, and otherwise the third. So it refuses a folder that has an archive in one of the first two, even of the same scans.
- The same scans, under the same names, always give the same archive. An output file that's already there is accepted if it has the same bytes, and is an error otherwise. So a damaged page has to be moved aside before `pack` will make a lost library again.
- `pack` refuses a folder that has a page under any name but those of the scans that it packs. A second `pack` into one folder waits for the first, where the disk has locks.
- `unpack` restores every page that it can, names the others, and then exits with 1. It does the same if an archive in one of the first two versions has fewer pages than were packed.
- A page's name and its ending .page are compared exactly, so case matters. A link is judged by its own name.
- Two scans with the same dots are still two pages, and neither's file will do for the other's.
