# Notes

## Open questions
- Does "the graphic" have one blending style, or does each piece? A banner has glows, badges and
  shadows together, so each disconnected piece gets its own.
- Who states the "number of levels", and how alike is "too alike"? Both are options. The tolerance
  is 2 levels of 255 unless it's given, and backgrounds have to differ by 32 in some channel.
- Should the layers be flipped for the mirrored layout? They aren't, since a badge may have a logo or
  digits on it. Each one comes with its mirrored position instead.
- Which file formats does the studio get? Only PNG is read and written.

## Rules that must always hold
1. A pixel that's marked recovered, laid over each background that I gave, matches that copy within
   the tolerance.
2. A pixel whose backgrounds are too alike is marked unknown, and is never guessed.
3. No blending style that was tried fits a piece better than the one that was chosen.
4. No part of my graphic goes missing silently: it's in exactly one layer, or it's flagged on the map.
5. Pieces that don't touch come out as separate layers, and pixels that touch stay together.
6. Clean copies over backgrounds that differ enough are recovered in full.
7. None of my files is overwritten, and the output folder appears whole or not at all.
