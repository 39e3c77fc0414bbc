# unflatten

A banner often arrives with its badges, glows and shadows already flattened into the background, so they can't be
moved for a right-to-left layout. If you have the same graphic over two or more known backgrounds, `unflatten` gets
them back. It recovers the graphic's color and transparency, and separates it into *pieces* that don't touch. It
then decides each piece's *style*, which is whether it was laid on normally, added as light or multiplied as shade.
Each piece is saved as a layer, with its place in a mirrored layout.

## Running it
From the top of this project, build the command:

    stet build -o tmp/unflatten

Give it a new output folder, and name each flattened copy followed by its background:

    tmp/unflatten -o tmp/layers samples/on-night.png samples/night.png samples/on-sand.png samples/sand.png

It saves the samples' glow, badge and shadow in tmp/layers, and prints this summary:

    layer-1-add.png: 127x127 at 172,9, mirrored at 181,9
    layer-2-normal.png: 119x119 at 26,19, mirrored at 335,19, 24 mismatched
    layer-3-multiply.png: 133x85 at 329,30, mirrored at 18,30
    pixels recovered within 2 levels: 33635 in layers, 37381 clear
    pixels not recovered: 5760 unknown, 24 mismatched

The unknown pixels are a footer that's the same in both backgrounds, and the mismatched ones are a blemish on one
copy's badge. Nothing is ever overwritten, so remove tmp/layers before you run this again.

The inputs have to be opaque PNG files of one size, though a background can also be a color, such as `'#ffffff'`.
A file that's marked as animated is refused, even if it has just one frame.

## What the folder holds
- **layer-N-STYLE.png** is one layer, cropped, with transparency. Layers are numbered from 1, in the reading order
  of their first pixels. The numbers are padded with zeros to one length, so ten layers run from `layer-01` to
  `layer-10`. Lay each one on in its style, with CSS's `normal`, `plus-lighter` or `multiply`, and see "Glows" before
  you use an editor's Add. Pixels that weren't recovered are left transparent.
- **map.png** is white where a layer has the pixel, and black where the pixel was recovered as clear. It's blue
  where the pixel is *unknown*, because the backgrounds are too alike there. It's red where the pixel is
  *mismatched*, because the color and opacity that were found miss a copy by more than the tolerance.
- **layers.json** has the limits that were used, and each layer's style, `x`, `y`, `mirrored_x` and the squared
  error of each style that was tried. `ties` lists the other styles that have the chosen one's error, and `group` is
  the number of the first layer in its group. A pinned layer has `"pinned": true`, and the others have no such key.
  With `--stack`, a piece may be two layers. The upper one then has `over`, the number of the lower, and both have
  the whole piece's counts, errors and ties. The totals count each pixel once.

## Options
| Option | Default | Meaning |
|-|-|-|
| `-o`, `--out FOLDER` | | A new or empty folder for the output |
| `-t`, `--tolerance LEVELS` | 2 | How far a recovered pixel may be from a copy, in any channel, out of 255 |
| `--min-contrast LEVELS` | 32 | A pixel is unknown unless two of its backgrounds differ by this much in a channel |
| `--blend NAME` | all | Try only `normal`, `add` or `multiply`. It can be repeated |
| `--stack` | | Let a piece come out as normal paint over a glow or a shadow. `--blend` has to allow normal, and add or multiply |
| `--together PIXELS` | | Mirror layers as a group if they're this near, from 0 to 65535 |
| `--pin N` | | Keep layer N where it is, along with its group or stack and what's inside them. It can be repeated |

If the copies are noisy or dithered, set the tolerance to twice the noise, or the noise will join all the pieces
into one.

The exit code is 0 once the folder is saved, even if some pixels weren't recovered. It's 2 for a wrong option or
input, and 3 if the folder can't be saved. An empty output folder that's someone else's is refused with 3, even if
you may write to it. If the folder is saved but the summary can't be printed, it's 101, or 141 for a closed pipe.

## Choosing backgrounds
If you can choose, get copies over a dark background, a light one and a mid-tone gray. A recovered layer matches the
copies that you gave, but whatever their backgrounds hide may be wrong over a new one.

- Wherever the backgrounds are too alike, nothing is recovered, and the pixels are marked unknown.
- Two dark or two light backgrounds can hide faint paint, which is then marked clear. Black at 7% is lost over
  #000000 and #202020, and so is white at 7% over #dfdfdf and #ffffff.
- Black and white alone can't tell a white glow from white paint, which is up to 64 levels darker over gray. A glow
  by itself is reported as a tie. One that touches a badge is saved as paint with no tie, even with `--stack`.
- A channel that's nearly black in every background, as green is in a red and a navy, can't settle the color of
  tinted or noisy shade. Nor can a channel that clips in every copy settle the color of light. Such pixels are still
  marked recovered.
- With `--stack` and only two copies, a blemish can pass for paint. A third copy makes that less likely.

## What it can't do
- Screen isn't tried, and neither is blending in linear light. Artwork that was made in either way can pass as
  recovered, and then look wrong over a new background.
- Layers are moved but never flipped, since a badge may have a logo or digits on it. So art that runs off an edge
  isn't flipped to fit, and ends up with its cut side facing in.
- Mirrored layers can collide, even without any pin, and there's no warning.
- A shape that unknown pixels cut comes out in parts, which change places when they're mirrored.

## Special cases
### Ties
If other styles fit a piece exactly as well as the chosen one, its line ends with `, ties with add` or
`, ties with add and multiply`. The copies can't settle the style then, and it's only a guess. So add a
copy over a mid-tone background, or if you know the style, run again with `--blend` and take that layer.

A black shadow's tie between normal and multiply is harmless, since black does the same in both.

### Glows
An added layer needs this formula in each channel, with all levels out of 255. It's CSS's `plus-lighter`:

    result = min(255, background + color * opacity / 255)

Not every editor's Add does that. One that clips first and applies the opacity afterward leaves the samples' glow
up to 42 levels too dark over sand. To test an editor, add a white layer whose pixels have an opacity of 64 (25%)
over #808080. It has to give #c0c0c0. A mode that gives #a0a0a0 is the wrong kind.

This works with either kind of Add: flatten the layer over black, and add that at full opacity.

### Shadows
Where a pixel is saved as shade alone, it's gray if any gray reproduces its copies exactly. Gray means equal
red, green and blue, at any opacity. So a clean gray shadow stays gray over a new background.

### Stacks
A badge touches its own glow or tinted shadow, so they're one piece, and no single style fits both. Whichever
of the two loses is mostly mismatched. A *stack* is normal paint over such an *effect*, and keeps both. With
`--stack`, a piece that has mismatched pixels is also tried as `normal-over-add` and `normal-over-multiply`,
if the stack includes its single style. A stack has to recover more pixels than that style, and then the
lowest error wins. It's saved as two layers with the same box, the effect first:

    layer-1-add.png: 4x1 at 0,0, mirrored at 2,0
    layer-2-normal.png: 4x1 at 0,0, mirrored at 2,0, over layer 1

Lay the effect on the background in its own style, and then the normal layer over it, at the same place:

    <div style="position: relative; background: #141e50; width: 6px; height: 1px">
      <img src="layer-1-add.png" style="position: absolute; left: 2px; top: 0; mix-blend-mode: plus-lighter">
      <img src="layer-2-normal.png" style="position: absolute; left: 2px; top: 0">
    </div>

Don't merge the two, or put them in an isolated group, since the effect has to blend with the background.
A pixel is in the effect alone if that's within the tolerance, or else in the normal layer alone, or else in
both. The normal layer comes first where the copies agree, as on white or black lettering, so the effect has a
hole behind a solid badge. It also comes first where it reproduces the copies exactly and the effect doesn't,
as on a faint panel. Stacks have limits:

- The copies don't settle how a soft edge is shared between the two layers. The normal one gets as much
  as it can, so the edge, or a translucent badge, may look wrong if you move or recolor only one of them.
- A faint panel that's noisy can still pass for the effect. If it's large, the stack may then lose to one style.
- A piece gets one effect at most, so a badge with both a glow and a tinted shadow loses one of them.
- With a tolerance of 0 or 1, a pixel that needs both layers may be mismatched even in clean copies.

### Groups
By default each layer is mirrored by itself, so a "50" whose digits don't touch reads "05". With `--together`,
two layers are near if at most PIXELS columns and at most PIXELS rows lie between their boxes. Ranges that
overlap or abut have none between them. But a box isn't near one that it wholly contains. Near layers form
a group, also through a chain. Then each piece that's grouped with another brings in every layer whose box is
wholly inside its own, so a label stays in its button. A piece that's alone brings in nothing, so a border around
the banner still lets its contents be mirrored. A stack counts as one piece, and its two layers are always in
one group.

The smallest box around a group is mirrored, and each layer keeps its place within that box. The pictures
stay the same.

This goes by boxes alone, and doesn't know text from decoration. An ornament that's as near to a word as
its letters are to each other will stay on the same side of it. And a lone letter is like a border, so a dot
that's inside its box is still mirrored by itself.

### Pins
A logo or a legal mark often has to stay in its corner. Look at the layers, and then run again with the same
pictures and options, a new folder, and `--pin N` for each layer that stays. With `--pin 2`, the samples give:

    layer-2-normal.png: 119x119 at 26,19, mirrored at 26,19, pinned, 24 mismatched

Nothing is moved out of a pinned layer's way, so a mirrored layer may land on it.

A pin on any layer of a group holds the whole group, and a pin on either layer of a stack holds both. It also
holds every layer whose box is wholly inside one of theirs, such as the C of a ©, though that keeps its `group`.
All of them are then reported as pinned. If a group holds too much, lower `--together`. Leading zeros are allowed,
as in the files' names. If there's no layer N, the command says how many there are, saves nothing and exits with 2.

## Speed
The pictures pass through in bands of 16 rows, on all cores. Undoing PNG's filters, the survey of the
copies, the fits, the search for exact paint and the measuring are SIMD loops. Three grainy 11520x6480
copies with their backgrounds, of 80 MB each and with about 600 pieces, take a second or so and 80 MB of
memory on four cores with AVX-512. Half of that is the finished files, which are held until they're saved.

- The search for exact paint takes about a fifth of the time on a sheet of banners, and up to half on one
  that's all graphic. It takes more with a `--min-contrast` that lets in backgrounds a few levels apart.
- The search for gray shade adds a twentieth on a sheet of banners, and up to a quarter on one that's all shadow.
- `--stack` tries both stacks at every pixel of every piece, and the search for paint in both layers isn't
  a SIMD loop. Three 11520x6480 copies with 600 glowing badges take about 4 seconds and 130 MB, or 7 if half of
  each badge is translucent. A sheet on which every pixel needs both layers takes half a minute and 1 GB.
- A piece is held until its last row, so one that fills such a sheet takes 0.5 to 1.5 GB.
- Only 8-bit RGB and RGBA files that aren't interlaced are read in bands. Others are decoded whole.
  If one of the former turns out to be damaged, or to have transparency, all the files are.
- Layers are compressed for speed. An optimizer can make them smaller, and a clean glow half the size.

## What's proved
The compiler proves what this section says, of the code that the command runs, on any input for which it finishes.
The proofs start at the pixels that were read, and stop before anything is written. They're about the backgrounds
that you gave, and say nothing of how a layer looks over any other.

A pixel's *paint* is its color and opacity. Paint is *exact* if it reproduces the pixel in every copy with no error.
The *fit* is the paint that least squares gives. A single style always gives a pixel its fit, unless that isn't
exact and other paint is, or it's shade and some gray is exact.

**You can trust the map.** A pixel that's marked recovered is in a layer, or in a stack's two layers, whose paint
reproduces every copy within the tolerance. Every run measures that at every pixel, and the proof is that the
measuring is right and can't be skipped. Everywhere else, the layers are transparent. A pixel is marked unknown
exactly when its backgrounds are too alike. Where one is marked clear, each copy is within the tolerance of its bare
background. That last rule is checked on every run, and the command stops if it fails.

**Clean artwork comes back whole.** If a single style that was tried has exact paint for all of a piece, none of
that piece is mismatched, at any tolerance. A pixel is only mismatched if its piece's style has no exact paint there
and the fit misses a copy by more than the tolerance, though some other paint may still be within it. Shade that's
saved alone, in a multiply layer or in a stack, is an exact gray wherever there is one.

**The style with the lowest error wins.** Each piece is tried in every single style that's allowed. No style or
stack that was tried has a lower error than the chosen one, and its ties are just the others with the same error.
A stack that wasn't tried may fit as well or better, and shows no tie. Each error is the true sum over the piece's
pixels. In a single style, a pixel adds nothing if it has exact paint, and otherwise it adds the fit's error, which
isn't always the least possible. In a stack, a recovered pixel adds the error of the paint that it gets.

**The blending is the standard kind.** Each of the three formulas gives the level that's nearest to the textbook's.
By those formulas, added paint does just the same when it's flattened over black and added at full opacity, though
no editor has been tried.

**`--stack` loses no pixel that's recovered without it.** A recovered pixel is in the effect, the normal layer or
both, in the order under "Stacks", and a layer that it doesn't use is transparent there. It adds nothing to the
stack's error if normal paint alone is exact, or if the effect alone is and the copies don't agree. In a stack, a
pixel is only mismatched if it would be in each of the two styles alone, and it then has the lower of their errors.
At a tolerance of 2 or more, no pair of paints is exact there either. But a single style can beat a stack that has
exact paint everywhere, and then pixels stay mismatched.

**No part of the graphic is dropped.** Every pixel that needs paint is in exactly one piece, unless it's unknown.
A piece is connected, has all the graphic that touches it, and isn't only noise. Its layer is cropped to the smallest
box that holds it, with each pixel at its own place in that box.

**Groups and stacks stay together.** Layers in one group keep their order and spacing, with or without pins, and
a layer that's over an effect has that effect's box, mirrored position and group. A group goes where a mirror would
take the smallest box around it, and stays on the canvas. Without `--together`, each piece is its own group. That
calculation of where a group goes is proved, but it's only tested that its answers are the ones listed.

**A pinned layer doesn't move.** A layer that `--pin` names is marked as pinned, and its mirrored position is its
own. The same goes for the rest of its group or stack, for each layer that's inside one of their boxes, and for the
rest of that layer's group. Pins change nothing else about any layer, such as its file's name or its counts. Once
the options are read, a pin is refused exactly when there's no such layer.

The compiler also checks that files are only written by saving the output folder.

## What's only tested
**Reading the input isn't proved.** Tests cover the options, such as which styles `--blend` allows, and reading the
PNG files, whole or in bands. They check that each band goes to the right job, that a wrong size or an animation is
refused before anything is decoded, that small blocks are read quickly, and that no ordinary RGB or RGBA file is
decoded whole.

**Nor are some of the choices.** Tests check that the fits find the right style, and that of several exact paints,
a pixel gets the one that NOTES.md describes. They check which stacks are tried and dropped, that a tie between
stacks goes to the first, and that noisy copies get paint in both layers if the tolerance is 2 levels above the noise.

**Nor is which layers form a group.** So it's only tested that a grouped piece's contents keep their places, and that
a pin holds nothing outside the boxes of its own group. The groups are compared with those from trying every pair,
and timed on 100,000 nested layers.

**Nor is writing the output.** Tests check that each piece is listed and saved once, as one layer or one stack, with
its own picture, number and style. Every run also checks that no piece is lost, and that no part of the map is drawn
too soon. Tests cover encoding the PNG files, the map's colors, the layers' order and names, the pixel counts, the
summary and layers.json. They check that pins change no picture or total, that a pin with no layer saves nothing,
that nothing is overwritten, and that the folder appears whole or not at all, even after a power cut.

## Working on it
A change has to pass `stet prove --thorough` and `stet test --thorough --scripts`. NOTES.md has the rules to keep.

- src/main.stet is the command, and src/agenda.stet describes the jobs that a recovery is made of. Afterward,
  src/arrangement.stet places the layers, src/pins.stet holds the pinned ones, and src/report.stet lists them.
- src/rules.stet defines what the proofs' terms mean at one pixel. src/guarantees.stet uses them to state what's
  proved of pixels and errors, and the other claims are beside their code.
- src/plain has a slow recovery of whole pictures. The command's jobs have to give its files byte for byte, in
  whatever order they finish. It has its own proofs of the map's rules and of the lowest recorded error. Its model of
  `--stack` has none, and uses the command's search for paint in both layers.
- src/main.tests and src/command test the whole command, with a file for each subject. Their helpers are in
  harness.tests and shots.tests in that folder, and those that all the tests share are in src/scenes.tests.
- src/audit.tests checks the files that are saved for generated scenes, with formulas and a flood fill of its own.
- The scripts in test/ run the built program. reflatten.py flattens the samples' layers again, over the given
  backgrounds and over a new one, and stacks.py does that for a stack, over the given ones.
