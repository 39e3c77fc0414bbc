# unflatten

Recovers a graphic's color and transparency from copies that were flattened over two or more known
backgrounds. It separates the disconnected pieces, decides whether each was laid on normally, added
as light or multiplied as shade, and saves each as a layer, with its place in a mirrored layout.

    stet build -o tmp/unflatten

Name each copy, and then its background:

    $ tmp/unflatten -o tmp/layers samples/on-night.png samples/night.png samples/on-sand.png samples/sand.png
    layer-1-add.png: 127x127 at 172,9, mirrored at 181,9
    layer-2-normal.png: 119x119 at 26,19, mirrored at 335,19, 24 mismatched
    layer-3-multiply.png: 133x85 at 329,30, mirrored at 18,30
    pixels recovered within 2 levels: 33635 in layers, 37381 clear
    pixels not recovered: 5760 unknown, 24 mismatched

In these samples, both backgrounds have the same footer, and one copy has a blemish on its badge.
Inputs are opaque PNG files of one size. A background can also be a color, such as `'#ffffff'`.
A file that's marked as animated is refused, even if it has just one frame.

| Option | Default | Meaning |
|-|-|-|
| `-o`, `--out FOLDER` | | A new or empty folder for the output |
| `-t`, `--tolerance LEVELS` | 2 | How far a recovered pixel may be from a copy, in any channel, out of 255 |
| `--min-contrast LEVELS` | 32 | A pixel is unknown unless two of its backgrounds differ by this much in a channel |
| `--blend NAME` | all | Try only `normal`, `add` or `multiply`. It can be repeated |
| `--stack` | | Let a piece come out as normal paint over a glow or a shadow. `--blend` has to allow normal, and add or multiply |
| `--together PIXELS` | | Mirror layers as a group if they're this near, from 0 to 65535 |
| `--pin N` | | Keep layer N where it is, along with its group or stack and what's inside them. It can be repeated |

If the copies are noisy or dithered, set the tolerance to twice the noise, or the noise will join all
the pieces into one. The exit code is 0 once the folder is saved, even if some pixels weren't
recovered. It's 2 for a wrong option or input, and 3 if the folder can't be saved. If the folder is
saved but the summary can't be printed, it's 101, or 141 for a closed pipe.

## Ties
If other styles fit a piece exactly as well as the chosen one, its line ends with `, ties with add` or
`, ties with add and multiply`. The copies can't settle the style then, and it's only a guess. Black and
white alone can't tell a white glow from white paint, which is up to 64 levels darker over gray. So add a
copy over a mid-tone background, or if you know the style, run again with `--blend` and take that layer.

A black shadow's tie between normal and multiply is harmless, since black does the same in both.

## Glows
An added layer needs this formula in each channel, with all levels out of 255. It's CSS's `plus-lighter`:

    result = min(255, background + color * opacity / 255)

Not every editor's Add does that. One that clips first and applies the opacity afterward leaves the samples' glow
up to 42 levels too dark over sand. To test an editor, add a white layer whose pixels have an opacity of 64 (25%)
over #808080. It has to give #c0c0c0. A mode that gives #a0a0a0 is the wrong kind.

This works with either kind of Add: flatten the layer over black, and add that at full opacity.

## Shadows
Where a pixel is saved as shade alone, it's gray if any gray reproduces its copies exactly. Gray means equal
red, green and blue, at any opacity. So a clean gray shadow stays gray over a new background.

But a channel that's nearly black in every background, as green is in a red and a navy, can't settle the color
of tinted or noisy shade, just as clipping in every copy can't settle light's. Such pixels are still marked
recovered, and may have the wrong color elsewhere. A copy over a mid-tone gray helps with both.

## Stacks
A badge touches its own glow or tinted shadow, so they're one piece, and no single style fits both. With
`--stack`, a piece that has mismatched pixels is also tried as `normal-over-add` and `normal-over-multiply`,
if the stack includes its single style. A stack has to recover more pixels than that style, and then the
lowest error wins. It's saved as two layers with the same box, the effect first:

    layer-1-add.png: 4x1 at 0,0, mirrored at 2,0
    layer-2-normal.png: 4x1 at 0,0, mirrored at 2,0, over layer 1

Lay the effect on the background in its own style, and then the normal layer over it, at the same place:

    <div style="position: relative; background: #141e50; width: 6px; height: 1px">
      <img src="layer-1-add.png" style="position: absolute; left: 2px; top: 0; mix-blend-mode: plus-lighter">
      <img src="layer-2-normal.png" style="position: absolute; left: 2px; top: 0">
    </div>

Don't merge the two, or put them in an isolated group, since the effect has to blend with the background.
A pixel is in the effect alone if that's within the tolerance, or else in the normal layer alone, or else in
both. The normal layer comes first where the copies agree, as on white or black lettering, so the effect has a
hole behind a solid badge. It also comes first where it reproduces the copies exactly and the effect doesn't,
as on a faint panel. Stacks have limits:

- The copies don't settle how a soft edge is shared between the two layers. The normal one gets as much
  as it can, so the edge, or a translucent badge, may look wrong if you move or recolor only one of them.
- With only two copies, a blemish can pass for paint. A third makes that less likely.
- A faint panel that's noisy can still pass for the effect. If it's large, the stack may then lose to one style.
- A piece gets one effect at most, so a badge with both a glow and a tinted shadow loses one of them.
- With a tolerance of 0 or 1, a pixel that needs both layers may be mismatched even in clean copies.

## Groups
By default each layer is mirrored by itself, so a "50" whose digits don't touch reads "05". With `--together`,
two layers are near if at most PIXELS columns and at most PIXELS rows lie between their boxes. Ranges that
overlap or abut have none between them. But a box isn't near one that it wholly contains. Near layers form
a group, also through a chain. Then each piece that's grouped with another brings in every layer whose box is
wholly inside its own, so a label stays in its button. A piece that's alone brings in nothing, so a border around
the banner still lets its contents be mirrored. A stack counts as one piece, and its two layers are always in
one group.

The smallest box around a group is mirrored, and each layer keeps its place within that box. The pictures
stay the same.

This goes by boxes alone, and doesn't know text from decoration. An ornament that's as near to a word as
its letters are to each other will stay on the same side of it. And a lone letter is like a border, so a dot
that's inside its box is still mirrored by itself.

## Pins
A logo or a legal mark often has to stay in its corner. Look at the layers, and then run again with the same
pictures and options, a new folder, and `--pin N` for each layer that stays. With `--pin 2`, the samples give:

    layer-2-normal.png: 119x119 at 26,19, mirrored at 26,19, pinned, 24 mismatched

Nothing is moved out of a pinned layer's way, so a mirrored layer may land on it.

A pin on any layer of a group holds the whole group, and a pin on either layer of a stack holds both. It also
holds every layer whose box is wholly inside one of theirs, such as the C of a ©, though that keeps its `group`.
All of them are then reported as pinned. If a group holds too much, lower `--together`. Leading zeros are allowed,
as in the files' names. If there's no layer N, the command says how many there are, saves nothing and exits with 2.

## What comes out
- **layer-N-STYLE.png** is one piece or half of a stack, cropped, with transparency. Lay it on with CSS's `normal`,
  `plus-lighter` or `multiply`. For an editor's Add, see "Glows" above. Unrecovered pixels are left transparent.
- **map.png** is white where a layer has the pixel, and black where the pixel was recovered as clear.
  It's blue where the pixel is *unknown*, because the backgrounds are too alike, and red where it's
  *mismatched*, because no paint is exact, and the fit misses a copy by more than the tolerance.
- **layers.json** has the limits that were used, and each layer's style, `x`, `y`, `mirrored_x` and
  the squared error of each style that was tried. `ties` lists the other styles that have the chosen one's
  error, and `group` is the number of the first layer in its group. A stack's upper layer has `over`, the
  number of its effect, and both have the whole piece's counts, errors and ties. The totals count a pixel once.
  A pinned layer has `"pinned": true`, and the others have no such key.

## Speed
The pictures pass through in bands of 16 rows, on all cores. Undoing PNG's filters, the survey of the
copies, the fits, the search for exact paint and the measuring are SIMD loops. Three grainy 11520x6480
copies with their backgrounds, of 80 MB each and with about 600 pieces, take a second or so and 80 MB of
memory on four cores with AVX-512. Half of that is the finished files, which are held until they're saved.

- The search for exact paint takes about a fifth of the time on a sheet of banners, and up to half on one
  that's all graphic. It takes more with a `--min-contrast` that lets in backgrounds a few levels apart.
- The search for gray shade adds a twentieth on a sheet of banners, and up to a quarter on one that's all shadow.
- `--stack` tries both stacks at every pixel of every piece, and the search for paint in both layers isn't
  a SIMD loop. Three 11520x6480 copies with 600 glowing badges take about 4 seconds and 130 MB, or 7 if half of
  each badge is translucent. A sheet on which every pixel needs both layers takes half a minute and 1 GB.
- A piece is held until its last row, so one that fills such a sheet takes 0.5 to 1.5 GB.
- Only 8-bit RGB and RGBA files that aren't interlaced are read in bands. Others are decoded whole.
  If one of the former turns out to be damaged, or to have transparency, all the files are.
- Layers are compressed for speed. An optimizer can make them smaller, and a clean glow half the size.

## What's proved
These are proved of the code that the command runs, on any input for which it finishes. src/rules.stet defines
their terms, and src/guarantees.stet states those about pixels and errors. They all have the same limits:

- They start at the pixels that were read, and stop before anything is written. That each layer is then listed
  and saved once, with its own picture, number and style, is only tested.
- They're about the backgrounds that you gave. Over any other, a recovered layer may have the wrong color.

Below, paint is *exact* if it reproduces a pixel in every copy with no error. The *fit* is the least-squares paint
of src/fit.stet. A single style always gives a pixel its fit, unless that isn't exact and other paint is, or it's
shade and some gray is exact.

Pixels:
- A pixel that's marked recovered is in a layer, whose paint there reproduces every copy within the tolerance.
  For a stack, that's its two layers laid on in order. Every run measures this at every pixel, and the proof is
  that the measuring is right and can't be skipped.
- Shade that's saved alone, in a multiply layer or in a stack, is an exact gray wherever there is one.
- A layer is transparent wherever the map doesn't say recovered.
- A pixel is marked unknown exactly when its backgrounds are too alike.
- At a pixel that's marked clear, each copy is within the tolerance of its bare background. That's checked on
  every run, and the command stops if it fails.
- A pixel is only marked mismatched if its piece's style has no exact paint there, and the fit misses a copy by
  more than the tolerance. Some other paint may still be within the tolerance.
- If one single style that was tried has exact paint for all of a piece, none of it is mismatched, at any tolerance.

Styles:
- Each piece is tried in every single style that's allowed. Of the styles and stacks that were tried, the chosen
  one has the lowest error, and its ties are just the others with the same error. A stack that wasn't tried may
  fit as well or better, and shows no tie.
- Each error is the true sum over the piece's pixels. In a single style, a pixel adds nothing if it has exact
  paint, and otherwise the fit's error, which isn't always the least possible. In a stack, a recovered pixel adds
  the error of the paint that it gets.
- Each of the three blending formulas gives the level that's nearest to the textbook's.
- By those formulas, added paint does just the same when it's flattened over black and added at full opacity.
  No editor has been tried.

Stacks:
- `--stack` loses no pixel that's recovered without it.
- A recovered pixel is in the effect, the normal layer or both, in the order under "Stacks" above. A layer that
  it doesn't use is transparent there.
- A pixel adds nothing to a stack's error if normal paint alone is exact there, or if the effect alone is and the
  copies don't agree.
- In a piece that's saved as a stack, a pixel is only mismatched if it would be in each of the two styles alone,
  and it then has the lower of their errors. At a tolerance of 2 or more, no pair of paints is exact there either.
  But a single style can beat a stack that has exact paint everywhere, and then pixels stay mismatched.

Pieces:
- Every pixel that needs paint is in exactly one piece, unless it's unknown. A piece is connected, has all the
  graphic that touches it, and isn't only noise. Unknown pixels are in no piece, so they can cut a shape in two.
- A layer is cropped to the smallest box that holds its piece, and each pixel is at its own place in that box.

Positions:
- A group goes where a mirror would take the smallest box around it, and stays on the canvas. Without `--together`,
  each piece is its own group. That calculation is proved, but that its answers are the ones listed is only tested.
- Layers in one group keep their order and spacing, with or without pins. A layer that's listed as over an effect
  has that effect's box, mirrored position and group.
- A layer that `--pin` names is marked as pinned, and its mirrored position is its own. That goes for the rest of
  its group or stack too, and for each layer that's inside one of their boxes, and the rest of that one's
  group. Pins change nothing else that's listed of any layer, such as its file's name or its counts. Once the
  options are read, a pin is refused exactly when there's no such layer.

The compiler also checks that files are only written by saving the output folder.

src/plain has a plain recovery of whole pictures, which the tests use as a model. It has its own proofs
of the rules for recovered, clear, unknown and mismatched pixels, and of the lowest recorded error.
Its model of `--stack` has none, and uses the command's search for paint in both layers.

## What's only tested
- That the fits are good ones: they find the right style, and of several exact paints, they take the one
  that NOTES.md describes.
- Which stacks are tried and dropped, and that a tie between stacks goes to the first. Also that noisy
  copies get paint in both layers, if the tolerance is 2 levels above the noise.
- Which layers are in one group, because they're near or one brings in another. So it's also only tested that a
  grouped piece's contents keep their places, and that a pin holds nothing outside the boxes of its own group.
  That's compared with trying every pair, and timed on 100,000 nested layers.
- Reading the options, such as which styles `--blend` allows. Reading the PNG files, whole or in bands, and giving
  each band to the right job. That includes refusing a wrong size or an animation before anything is decoded,
  reading small blocks quickly, and decoding no ordinary RGB or RGBA file whole.
- That each piece becomes just one layer, or one stack. Losing a piece, or drawing part of the map too soon,
  is also checked on every run.
- Encoding the PNG files, the map's colors, the layers' order and names, the pixel counts, the summary
  and writing layers.json, including how they give the ties, the groups, the pins and the mirrored positions.
- With pins, the pictures and the totals are the same as without, and a pin that has no layer saves nothing.
- The command's jobs give the plain recovery's files byte for byte, in whatever order they finish.
- The saved files keep the rules. src/audit.tests checks that on generated scenes, with formulas and a
  flood fill of its own. test/reflatten.py flattens the sample's layers again, over the given backgrounds
  and over a new one, and test/stacks.py does that for a stack, over the given ones.
- Nothing is overwritten, and the folder appears whole or not at all, even after a power cut.
