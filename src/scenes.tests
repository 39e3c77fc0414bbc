// Helpers that make pictures and stacks for the tests.
import random
import ./picture { Picture, Side }
import ./pixel { Pixel, rgb }
import ./stack { Pair, Stack }

pub type SmallSide = Int where 1 <= it <= 30

pub fn drawn(width: Side, height: Side, color_at: fn(Int, Int) -> Pixel) -> Picture {
  pixels = List.filled_by(width * height, spot => color_at(spot % width, spot / width))
  Picture { width, height, pixels }
}

// Opaque noise, with each level below `levels`.
pub fn noise(edit rng: random.Rng, width: Side, height: Side, levels: Int) -> Picture {
  drawn(width, height, (_, _) => {
    rgb(i32(rng.below(levels)), i32(rng.below(levels)), i32(rng.below(levels)))
  })
}

// Two to four copies that have nothing to do with their backgrounds.
pub fn noise_stack(seed: u64, width: Side, height: Side, levels: Int) -> Stack {
  var rng = random.new(seed)
  count = rng.between(2, 4)
  pairs = List.filled_by(count, _ => {
    flat = noise(edit rng, width, height, levels)
    Pair { flat, background: noise(edit rng, width, height, levels) }
  })

  Stack { width, height, pairs }
}
