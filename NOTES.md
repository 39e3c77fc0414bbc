# Notes

## Rules that must always hold
1. A pixel that's marked recovered matches every copy within the tolerance, when its layer, or its stack's
   two layers in order, are laid over that copy's background.
2. A pixel whose backgrounds are too alike is marked unknown, and is never guessed.
3. No style or stack that was tried fits a piece better than the one that was chosen, and a tie is always
   reported, in the summary and in layers.json.
4. No part of the graphic goes missing silently: it's in exactly one layer, or it's flagged on the map.
   A stack counts as one layer.
5. Pieces that don't touch come out as separate layers, and pixels that touch stay together.
6. Where some 8-bit paint of a single style reproduces a pixel's copies exactly, that pixel has no error in it.
   So a clean piece of one style, over backgrounds that differ enough, is recovered in full at any tolerance.
   Where some pair of paints is exact, that stack recovers the pixel at a tolerance of 2 or more, also where
   light clips.
7. Shade that's saved alone is gray wherever gray reproduces the copies exactly.
8. `--stack` never loses a pixel that's recovered without it.
9. Layers that belong together keep their order and spacing when they're mirrored, and stay on the canvas.
   That goes for a group, for a badge and its effect, and for a pinned layer or a piece that's grouped with
   another, along with what's inside its box.
10. A pinned layer never moves, and pinning changes no picture, no file's name and no count of pixels.
11. None of the user's files is overwritten, and the output folder appears whole or not at all.

## Other rules
- A piece is a region of pixels that touch at an edge or a corner, where some copy differs from its
  background by more than half the tolerance, and somewhere by more than the whole tolerance.
- A stack that recovers no more pixels than the single style isn't listed as tried, whatever its error.
- In a stack, a pixel's copies agree if they're within the tolerance of each other.
- Where a pixel has paint in both layers, the normal paint is as opaque as the copies allow, short of
  solid, and the effect is as weak as they allow, with an opacity of at least 1. That paint may miss by a
  level or two where other paint is exact, and a pixel whose noise is near the tolerance may get none.
- A style's error is the sum of squared differences over all of a piece's pixels, channels and copies.
  A tie goes to the first of normal, add, multiply, normal-over-add and normal-over-multiply. Only equal
  errors tie, so with noisy copies, a style that the backgrounds can't settle may win by a little and have
  no tie.
- Where the fit isn't exact and other paint is, normal paint gets the exact opacity that's nearest to the
  fit's, and the exact color nearest to its effect.
- Light and shade get the least opacity that has their effect. Where that fit isn't exact, shade gets
  the least opacity at which it can be, which may be far more, with a paler color.
- An exact gray comes ahead of any other shade. It's the fit if that's one, or else the middle one of the
  blacks that are exact, or else the darkest gray at the least opacity that has one.
- Light that clips in every copy comes out as the least that would clip.
- Shade in a channel that's black in every background is taken from the other channels, and a tint that
  the copies can't show comes out gray.
- Over backgrounds that are all light, a black shadow's normal paint may be exact and yet a few levels too
  light over black.
- A piece with no recovered pixel still gets its layer, which is empty, and is grouped by its box like any other.
- A number for `--pin` can be of any size. If several have no layer, the first that was given is named.
  That's refused ahead of an output folder that can't be saved.
- Blending works on the levels that the files store. Color profiles and gamma are neither applied nor
  copied, and 16-bit samples are rounded to 8 bits.
- The folder that holds the output has to exist. An empty output folder is replaced and not filled, so it
  can't be given as `.` or through a link, and it loses a setgid bit.
- A run that's interrupted while it saves leaves `.partial-tree-of-NAME` beside the output folder, until
  the next run with that folder.
- Only one wrong input is named. What a name or a header shows, such as a wrong size or an animation, is
  refused before any file is decoded, and so ahead of damaged pixels or transparency.
- A file is animated if it has an `acTL` chunk before its image data. One that comes later is ignored.
- A picture has fewer than 2^32 pixels. A file whose name starts with `#` has to be given as `./#…`.
