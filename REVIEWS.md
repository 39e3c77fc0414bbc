# Reviews

## 2027-01-08, at e4638f9
**I found no bug.** The gaps below all follow SPEC.md, README.md and NOTES.md, but could hurt a user.

### What I tried
- About 2,800 generated scenes, against a checker of my own: 2 to 7 copies, all five styles, noise, and the ends
  of each option's range. It checked the map, pieces, paint, counts, errors, ties and groups, and then the same
  run with pins.
- 1,200 PNG files of every color type and depth, interlaced or not. Files that were cut short, doubled, piped in,
  or replaced or truncated during a run. Swapped and repeated operands, 200 copies, and the output as input.
- Odd numbers for `--pin`, odd names, a link where the partial folder goes, and two runs racing for one folder.
- 1,500 diagonal stripes at 11520x6480 (9 s), and 129,600 layers with `--together --stack --pin` (4 s).
- Known paint, recovered and then laid over a new background. That found gaps 1, 2 and 7.

### Gaps for the owner to decide, worst first
Each picture is one row, unless its size is given. The backgrounds are #141e50 and #dcc896, unless they're given.

1. **A gray shadow can come out in green and purple bands, with no warning.** That happens where a channel is
   nearly black in every background, as green is in a brand red and a navy. The copies are `#d10611 #d00511` over
   #e30613 and `#000076 #000075` over #000080, which is #5a5a5a multiplied at opacities 32 and 33. Both pixels are
   marked recovered. Over white, the first is green and the second is #ead5e9, where the truth is #eaeaea.
   Over #e60212 and #00038c, a ramp of that shadow is up to 39 levels off.
   NOTES.md only warns of a channel that's wholly black, where a gray shadow stays gray but a tinted one was 55
   levels off. Light that clips is alike: a gold glow over #ffffff and #ffc800 comes out blue.
   Should such a piece be flagged, and should shade stay gray where the copies allow it?
2. **A white glow that touches a badge is saved as paint, with no tie, even with `--stack`.** The copies are
   `#c80000 #808080` over #000000 and `#c80000 #ffffff` over #ffffff. The line is just
   `layer-1-normal.png: 2x1 at 0,0, mirrored at 0,0`, and the glow is 63 levels too dark over #808080.
   `normal-over-add` is exact too, but isn't tried, since no pixel is mismatched. The glow alone would get a tie.
   Should a stack that fits as well be reported?
3. **`--stack` can lose a clean glow that touches a large faint panel.** The copies are 100x1: `#c80000 #32365b`
   and 98 of `#192253`, and `#c80000 #fae0a1` and 98 of `#ddc998`. That's red, a gold glow, and white paint at 2%.
   It gives one normal layer, `1 mismatched`, though `normal-over-add` has exact paint at every pixel. The stack
   counts the panel as light, which is within the tolerance but not exact, and loses by 1372 to 1001. On a 600x200
   banner over #000000 and #141e50, a 5% panel left 1655 pixels of a glow mismatched.
   Should a stack that recovers more pixels win?
4. **A shape that unknown pixels cut is mirrored in halves, which change places.** A red bar at x 50 to 169 of 200,
   over a ramp from black to white and over #808080, gives two layers. The left one goes to 124, and the right
   one to 30. The summary counts 49 unknown pixels, but doesn't say that they cut a piece.
5. **A mark inside a letter's box isn't grouped with it.** On a 12x3 canvas, draw a 5x3 T at 0,0 and a period under
   its arm at 4,2. With `--together 10`, both are mirrored at x 7, so the period changes sides. With `--pin 1` too,
   the T stays and the period leaves. A lone Arabic letter with a dot in its bowl has the same boxes.
6. **A pin holds layers that weren't named.** With dots at x 0 and 2, `--together 1 --pin 1` pins both.
   That's the open question in NOTES.md.
7. **Artwork that was blended in linear light can pass as recovered.** White at 50% gives `#bcbcbc` over black and
   `#ffffff` over white. It's saved with an opacity of 188, and is 17 levels too light over #808080.
8. **With two copies, `--stack` can turn a blemish into paint.** `#c80000 #c80000 #c80000` and
   `#c80000 #cb0000 #e60000` give a stack with a nearly solid red shadow, and nothing mismatched.
9. **A pixel can be mismatched though some paint is within the tolerance.** A 120x120 translucent badge in three
   copies, with noise of up to 2 levels, had 2002 at the default tolerance. With the tolerance at twice the noise,
   as README.md advises, no scene that I tried had any.
