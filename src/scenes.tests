// Helpers that make pictures and stacks for the tests.
import random
import ./band { Layout }
import ./blend { Blend }
import ./picture { Picture, Side }
import ./pixel { Pixel, rgb }
import ./plain/stack { Pair, Stack }

pub type SmallSide = Int where 1 <= it <= 30

pub fn drawn(width: Side, height: Side, color_at: fn(Int, Int) -> Pixel) -> Picture {
  pixels = List.filled_by(width * height, spot => color_at(spot % width, spot / width))
  Picture { width, height, pixels }
}

// Opaque noise, with each level below `levels`.
pub fn noise(edit rng: random.Rng, width: Side, height: Side, levels: Int) -> Picture {
  drawn(width, height, (_, _) => {
    rgb(i32(rng.below(levels)), i32(rng.below(levels)), i32(rng.below(levels)))
  })
}

// Two to four copies that have nothing to do with their backgrounds.
pub fn noise_stack(seed: u64, width: Side, height: Side, levels: Int) -> Stack {
  var rng = random.new(seed)
  count = rng.between(2, 4)
  pairs = List.filled_by(count, _ => {
    flat = noise(edit rng, width, height, levels)
    Pair { flat, background: noise(edit rng, width, height, levels) }
  })

  Stack { width, height, pairs }
}

// Flattens artwork, whose pixels each have a style and a paint, over each of the backgrounds.
pub fn flattened_over(backgrounds: [Picture], art_at: fn(Int, Int) -> (Blend, Pixel)) -> Stack {
  (width, height) = (backgrounds[0].width, backgrounds[0].height)
  pairs = backgrounds.map(background => {
    flat = drawn(width, height, (x, y) => {
      (blend, paint) = art_at(x, y)
      blend.flatten(paint, background.pixels[y * width + x])
    })

    Pair { flat, background }
  })

  Stack { width, height, pairs }
}

// A dark blue background and a sandy one.
pub fn night_and_sand(width: Side, height: Side) -> List<Picture> {
  [rgb(20, 30, 70), rgb(220, 190, 140)].map(color => Picture.filled(width, height, color))
}

// One band of each copy and each background, in the order of the command line.
pub fn band_of(stack: Stack, layout: Layout, band: Size) -> List<List<u8>> {
  stack.pairs.flat_map(pair => [pair.flat, pair.background]).map(picture => {
    var planes = List.filled(3 * layout.plane_size(), u8(0))
    for row in 0..layout.rows_in(band) {
      layout.put_row(edit planes, row, picture.pixels.chunk(band * layout.rows + row, stack.width))
    }

    planes
  })
}
