# Reviews

## 2027-01-08, at e4638f9
**I found no bug.** The gaps below all follow SPEC.md, README.md and NOTES.md, but could hurt a user.

### What I tried
- About 2,800 generated scenes, against a checker of my own: 2 to 7 copies, all five styles, noise, and the ends
  of each option's range. It checked the map, pieces, paint, counts, errors, ties and groups, and then the same
  run with pins.
- 1,200 PNG files of every color type and depth, interlaced or not. Files that were cut short, doubled, piped in,
  or replaced or truncated during a run. Swapped and repeated operands, 200 copies, and the output as input.
- Odd numbers for `--pin`, odd names, a link where the partial folder goes, and two runs racing for one folder.
- 1,500 diagonal stripes at 11520x6480 (9 s), and 129,600 layers with `--together --stack --pin` (4 s).
- Known paint, recovered and then laid over a new background. That found gaps 1, 2 and 7.

### Gaps for the owner to decide, worst first
Each picture is one row, unless its size is given. The backgrounds are #141e50 and #dcc896, unless they're given.

1. **A gray shadow can come out in green and purple bands, with no warning.** That happens where a channel is
   nearly black in every background, as green is in a brand red and a navy. The copies are `#d10611 #d00511` over
   #e30613 and `#000076 #000075` over #000080, which is #5a5a5a multiplied at opacities 32 and 33. Both pixels are
   marked recovered. Over white, the first is green and the second is #ead5e9, where the truth is #eaeaea.
   Over #e60212 and #00038c, a ramp of that shadow is up to 39 levels off.
   NOTES.md only warns of a channel that's wholly black, where a gray shadow stays gray but a tinted one was 55
   levels off. Light that clips is alike: a gold glow over #ffffff and #ffc800 comes out blue.
   Should such a piece be flagged, and should shade stay gray where the copies allow it?
2. **A white glow that touches a badge is saved as paint, with no tie, even with `--stack`.** The copies are
   `#c80000 #808080` over #000000 and `#c80000 #ffffff` over #ffffff. The line is just
   `layer-1-normal.png: 2x1 at 0,0, mirrored at 0,0`, and the glow is 63 levels too dark over #808080.
   `normal-over-add` is exact too, but isn't tried, since no pixel is mismatched. The glow alone would get a tie.
   Should a stack that fits as well be reported?
3. **`--stack` can lose a clean glow that touches a large faint panel.** The copies are 100x1: `#c80000 #32365b`
   and 98 of `#192253`, and `#c80000 #fae0a1` and 98 of `#ddc998`. That's red, a gold glow, and white paint at 2%.
   It gives one normal layer, `1 mismatched`, though `normal-over-add` has exact paint at every pixel. The stack
   counts the panel as light, which is within the tolerance but not exact, and loses by 1372 to 1001. On a 600x200
   banner over #000000 and #141e50, a 5% panel left 1655 pixels of a glow mismatched.
   Should a stack that recovers more pixels win?
4. **A shape that unknown pixels cut is mirrored in halves, which change places.** A red bar at x 50 to 169 of 200,
   over a ramp from black to white and over #808080, gives two layers. The left one goes to 124, and the right
   one to 30. The summary counts 49 unknown pixels, but doesn't say that they cut a piece.
5. **A mark inside a letter's box isn't grouped with it.** On a 12x3 canvas, draw a 5x3 T at 0,0 and a period under
   its arm at 4,2. With `--together 10`, both are mirrored at x 7, so the period changes sides. With `--pin 1` too,
   the T stays and the period leaves. A lone Arabic letter with a dot in its bowl has the same boxes.
6. **A pin holds layers that weren't named.** With dots at x 0 and 2, `--together 1 --pin 1` pins both.
   That's the open question in NOTES.md.
7. **Artwork that was blended in linear light can pass as recovered.** White at 50% gives `#bcbcbc` over black and
   `#ffffff` over white. It's saved with an opacity of 188, and is 17 levels too light over #808080.
8. **With two copies, `--stack` can turn a blemish into paint.** `#c80000 #c80000 #c80000` and
   `#c80000 #cb0000 #e60000` give a stack with a nearly solid red shadow, and nothing mismatched.
9. **A pixel can be mismatched though some paint is within the tolerance.** A 120x120 translucent badge in three
   copies, with noise of up to 2 levels, had 2002 at the default tolerance. With the tolerance at twice the noise,
   as README.md advises, no scene that I tried had any.

## 2027-01-08, at 3019079
**I found no bug.** This review looked where the one above didn't, and its gaps are numbered on from there.

### What I tried
- 24,000 PNG files with every zlib level, window, strategy and kind of flush, and odd chunk sizes. 21,000 had their
  compressed data damaged in chunks with valid checksums. Each was read correctly or refused, as zlib would have it.
- 1,000 runs on 2 to 32 cores, with one flipped bit in one of six files. Each named that file, and none hung.
- A build without AVX-512, and 1 to 256 cores, on sheets of up to 11520x6480. The files were the same, byte for byte.
- Pictures of 1x20,000,000 and 20,000,000x1, either side of the widest that's read in bands, a checkerboard, 1,500
  nested frames, and random specks. The slowest had 1,102,500 layers, and took 33 s.
- 60 runs that were sent a signal, some of them while saving. The folder was whole or absent. Also a run that was
  suspended for two minutes, a pipe that stalled as long, a closed or full standard output, and limits on files.
- Arabic and non-UTF-8 names, the ways to spell `-o`, umasks, and an empty folder that's private or someone else's.
- Copies that had been through JPEG at quality 90. On flat backgrounds, `-t 8` gave the right three layers.
- Glows in other blending styles, and the mirrored layout put together from layers.json. That found gaps 10 to 14.

### Gaps for the owner to decide, worst first
Drawings are #c80000 at each `#`, over #141e50 and #dcc896, with a `/` between rows.

10. **`--together` and `--pin` part a frame from what's inside it.** Two outlined buttons, with a label in the first,
    are `#####.##### / #...#.#...# / #.#.#.#...# / #...#.#...# / #####.#####`. By default the label stays in its
    button. With `--together 1`, the buttons keep their order and the label moves into the other one.
    Likewise, pinning the ring of `#####..... / #...#..... / #.#.#..... / #...#..... / #####.....` sends its center
    to x 7, with or without grouping. That's the shape of a © or an ®, the legal marks that `--pin` is for.
    It's the rule behind gap 5, but here it's the option that breaks the picture.
    Should a layer follow its frame, where the frame is grouped or pinned?
11. **A glow that was laid on with Screen passes for added light.** #ffffbe screened at 50% gives `#80805f` over
    #000000 and `#ffffff` over #ffffff. It's saved as `add`, with no tie, and is 64 levels too light over #808080.
    Over #141e50 and #dcc896, a ramp of that glow has 122 of its 190 pixels mismatched, which is a fair warning. But
    `--stack` then marks them all recovered, and they're up to 41 levels off over other backgrounds.
    Should Screen be tried, or README.md say that it isn't?
12. **An editor's Add may not reproduce an added layer.** README.md offers "your editor's equivalent" of
    `plus-lighter`. Light is saved at full strength and low opacity: a gain of 64 is white at opacity 64. A mode that
    clips the sum first, and then applies the opacity, gives 160 over #808080 and not 192. By that formula, the
    sample's glow misses on-sand.png by up to 42 levels, and by more than 2 at 11,417 of its 12,645 pixels.
    I believe that Photoshop's Linear Dodge does so by default, but I had no editor to try.
    Should README.md say which modes will do?
13. **Mirrored layers can cover each other with no pin, and no warning.** In `#.#..... / #....... / ###.....`, the L
    and the dot in its crook are both mirrored at 5,0, so the dot is on the L's stem. README.md only warns of landing
    on a pinned layer. Should the summary name layers that collide?
14. **Artwork that runs off an edge ends up with its cut side facing in.** The corner ribbon
    `###..... / ##...... / #.......` is mirrored at 5,0 and isn't flipped, so it no longer fits its corner.
    Should a layer that touches the left or right edge be flagged?
15. **A faint graphic is marked clear where the backgrounds hide it.** Black at 7% gives `#000000` over #000000 and
    `#1e1e1e` over #202020. There's no layer and nothing on the map, though it's 19 levels deep over white.
    White at 7% over #dfdfdf and #ffffff is lost too. README.md could advise one light and one dark background.
16. **Only the first frame of an animated PNG is read, with no warning.** Two 1x1 copies that are bare in frame 1 and
    #c80000 in frame 2 give no layer, `1 clear` and exit 0. Should an animation be refused?
17. **An empty output folder that belongs to someone else is refused,** with exit 3 and `it already exists`, even
    where the user may write to it. README.md only asks for a new or empty folder, and NOTES.md doesn't list this.
