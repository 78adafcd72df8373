# Notes

## Open questions
- SPEC.md names no picture format. Pages come in and go out as PBM, which any scanning tool can convert to. Should TIFF be read directly?

## Rules that must always hold
1. Every dot of every page comes back exactly, however much one mark looks like another.
2. A page can be restored from its own file and the library, with no other page at hand.
3. A shape is in the library only if at least two marks use it.
4. A mark with no close match is coded on its own.
5. A damaged file, or the wrong library, gives an error and never a wrong page.
6. No scan, archive or other file of mine is ever overwritten or removed.
