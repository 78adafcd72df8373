# Notes

## Open questions
- SPEC.md names no picture format. Pages come in and go out as PBM, which any scanning tool can convert to. Should TIFF be read directly?
- SPEC.md doesn't say how close a match has to be. The limit below was tuned on made-up pages. Is it right for the office's real scans? It can change without a change of format.
- SPEC.md codes each blob by its position along the line. Blobs more than 256 dots wide or tall, such as frames and signatures, are coded together as a backdrop and never get a shape. Should a large seal that recurs get one?
- Should pages be added to an existing archive? Today each `pack` makes a new one, with its own library.

## Rules that must always hold
1. Every dot of every page comes back exactly, however much one mark looks like another.
2. A page can be restored from its own file and the library, with no other page at hand.
3. A shape is in the library only if at least two marks use it.
4. A mark with no close match is coded on its own.
5. A damaged file, or the wrong library, gives an error and never a wrong page.
6. No scan, archive or other file of mine is ever overwritten or removed.

## Other rules
- Dots that touch at a side or a corner are one mark.
- A mark is close to a group if its width and height are within 2 dots of the group's first mark's, and it differs from the group's shape in no more dots than 35% of its own outline. That's judged when the mark is met, and later marks can still refine the shape.
- At most 96 groups of each size are open to new marks. A letter that returns after its group has closed starts a new one.
- `pack` takes the files directly in its folder whose names end in .pbm, in either case. It names anything else on standard error, skips it, and still exits with 0. A folder with no scans is an error.
- A scan may be raw (P4) or plain (P1), and one with a second picture in it is refused. If any scan is bad, nothing is written.
- A page comes back as raw PBM. The header's comments, and the unused bits at the end of a row, aren't kept.
- A scan that changes while it's being packed stops the run with an error.
- The same scans always give the same archive. An output file that's already there is accepted if it has the same bytes, and is an error otherwise.
- `unpack` restores every page that it can, names the others, and then exits with 1. It does the same if the archive has fewer pages than were packed.
