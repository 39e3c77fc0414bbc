# unflatten

Recovers a graphic's color and transparency from copies that were flattened over two or more known
backgrounds. It separates the disconnected pieces, decides whether each was laid on normally, added
as light or multiplied as shade, and saves each as a layer, with its place in a mirrored layout.

    stet build -o tmp/unflatten

Name each copy, and then its background:

    $ tmp/unflatten -o tmp/layers samples/on-night.png samples/night.png samples/on-sand.png samples/sand.png
    layer-1-add.png: 127x127 at 172,9, mirrored at 181,9
    layer-2-normal.png: 119x119 at 26,19, mirrored at 335,19, 24 mismatched
    layer-3-multiply.png: 133x85 at 329,30, mirrored at 18,30
    pixels recovered within 2 levels: 33635 in layers, 37381 clear
    pixels not recovered: 5760 unknown, 24 mismatched

In these samples, both backgrounds have the same footer, and one copy has a blemish on its badge.
Inputs are opaque PNG files of one size. A background can also be a color, such as `'#ffffff'`.

| Option | Default | Meaning |
|-|-|-|
| `-o`, `--out FOLDER` | | A new or empty folder for the output |
| `-t`, `--tolerance LEVELS` | 2 | How far a recovered pixel may be from a copy, in any channel, out of 255 |
| `--min-contrast LEVELS` | 32 | A pixel is unknown unless two of its backgrounds differ by this much in a channel |
| `--blend NAME` | all | Try only `normal`, `add` or `multiply`. It can be repeated |

If the copies are noisy or dithered, set the tolerance to twice the noise, or the noise will join all
the pieces into one. The exit code is 0 once the folder is saved, even if some pixels weren't
recovered. It's 2 for a wrong option or input, and 3 if the folder can't be saved.

## What comes out
- **layer-N-STYLE.png** is one piece, cropped, with transparency. Lay it on with CSS's `normal`,
  `plus-lighter` or `multiply`, or your editor's equivalent. Unrecovered pixels are left transparent.
- **map.png** is white where a layer has the pixel, and black where the pixel was recovered as clear.
  It's blue where the pixel is *unknown*, because the backgrounds are too alike, and red where it's
  *mismatched*, because the best fit misses a copy by more than the tolerance.
- **layers.json** has the limits that were used, and each layer's style, `x`, `y`, `mirrored_x` and
  the squared error of each style that was tried.

## Speed
The pictures pass through in bands of 16 rows, on all cores. Undoing PNG's filters, the survey of the
copies, the fits and the measuring are SIMD loops. Three grainy 11520x6480 copies with their
backgrounds, of 80 MB each and with about 600 pieces, take about a second and 80 MB of memory on four
cores with AVX-512. Half of that memory is the finished files, which are held until they're saved.

- A piece is held until its last row, so one that fills such a sheet takes 0.5 to 1.5 GB.
- Only 8-bit RGB and RGBA files that aren't interlaced are read in bands. Others are decoded whole.
- Layers are compressed for speed. An optimizer can make them smaller, and a clean glow half the size.

## What's proved
Of the command: each layer has an error recorded for each style that was asked for, and its own
style's is the lowest. Adding up those errors, and copying them to layers.json, is only tested.

src/plain has a plain recovery, which works on whole pictures. The command doesn't run it, and that
the two give the same layers and map is **only tested**. These are proved of the plain one's layers
and map in memory, on any input for which it finishes:
- A pixel that's marked recovered has paint in a layer, and all of a layer's paint reproduces every
  copy within the tolerance. The fit isn't proved: this rule is checked on every pixel, and the proof
  is that no paint gets past that check. The command checks every pixel too, in code that's only tested.
- At a pixel that's marked clear, each copy is within the tolerance of its bare background.
- A pixel is marked unknown exactly when its backgrounds are too alike.
- Each layer's style has the lowest of its recorded errors.

## What's only tested
- The command's jobs give the plain recovery's files byte for byte, in whatever order they finish.
- The three blending formulas match the textbook's.
- The fits find the right style, and recover clean copies in full at the default tolerance.
- The pieces are those that a flood fill finds, and no two layers paint the same pixel.
- Reading PNG, whole or in bands, cropping the layers and writing the files. test/reflatten.py flattens
  the saved layers with code of its own, over the given backgrounds and over a new one.
- Nothing is overwritten, and the folder appears whole or not at all, even after a power cut.
