// The limits, colors, pictures and copies that the tests share.
import random
import ./band { Layout }
import ./blend { Blend }
import ./picture { Picture, Side }
import ./pixel { Level, Pixel, level, rgb, rgba, transparent }
import ./plain/copies { Pair, Copies }
import ./style { Coat, Effect, single }
import ./terms { Bounds, Limits }

pub const single_styles = Blend.all.map(single)

// What the command uses unless it's told otherwise.
pub const default_limits = Limits { tolerance: 2, min_contrast: 32 }

// Two backgrounds: a dark blue, #141e50, and a sandy color, #dcc896.
pub const night = rgb(20, 30, 80)
pub const sand = rgb(220, 200, 150)

pub type SmallSide = Int where 1 <= it <= 30
pub type FewRows = Int where 1 <= it <= 4
pub type FewPixels = Int where 0 <= it <= 8
pub type FewLevels = i32 where 0 <= it <= 12
pub type CopyCount = Int where 2 <= it <= 9

pub fn drawn(width: Side, height: Side, color_at: fn(Int, Int) -> Pixel) -> Picture {
  pixels = List.filled_by(width * height, spot => color_at(spot % width, spot / width))
  Picture { width, height, pixels }
}

// Opaque noise, with each level below `levels`.
pub fn noise(edit rng: random.Rng, width: Side, height: Side, levels: Int) -> Picture {
  drawn(width, height, (_, _) => {
    rgb(i32(rng.below(levels)), i32(rng.below(levels)), i32(rng.below(levels)))
  })
}

// Two to four copies that have nothing to do with their backgrounds.
pub fn noise_copies(seed: u64, width: Side, height: Side, levels: Int) -> Copies {
  var rng = random.new(seed)
  count = rng.between(2, 4)
  pairs = List.filled_by(count, _ => {
    flat = noise(edit rng, width, height, levels)
    Pair { flat, background: noise(edit rng, width, height, levels) }
  })

  Copies { width, height, pairs }
}

// Flattens artwork, whose pixels each have a style and a paint, over each of the backgrounds.
pub fn flattened_over(backgrounds: [Picture], art_at: fn(Int, Int) -> (Blend, Pixel)) -> Copies {
  (width, height) = (backgrounds[0].width, backgrounds[0].height)
  pairs = backgrounds.map(background => {
    flat = drawn(width, height, (x, y) => {
      (blend, paint) = art_at(x, y)
      blend.flatten(paint, background.pixels[y * width + x])
    })

    Pair { flat, background }
  })

  Copies { width, height, pairs }
}

// The same, for artwork whose pixels each have normal paint over an effect.
pub fn stacked_over(backgrounds: [Picture], art_at: fn(Int, Int) -> (Effect, Coat)) -> Copies {
  var copies = flattened_over(backgrounds, (x, y) => {
    (effect, coat) = art_at(x, y)
    (effect, coat.lower)
  })

  for edit pair in copies.pairs {
    for spot in 0..copies.width * copies.height {
      upper = art_at(spot % copies.width, spot / copies.width).1.upper
      pair.flat.pixels[spot] = Blend.normal.flatten(upper, pair.flat.pixels[spot])
    }
  }

  copies
}

pub fn night_and_sand(width: Side, height: Side) -> List<Picture> {
  [night, sand].map(color => Picture.filled(width, height, color))
}

// Wide enough for a row to take three vectors, and tall enough for three bands of 16 rows.
pub type SceneWidth = Int where 1 <= it <= 150
pub type SceneHeight = Int where 1 <= it <= 40

// Shapes in all three styles, over two to four backgrounds of any brightness. Half the scenes have
// the default limits. Many pixels are at a limit or a level from it, and a few are spoiled.
pub fn any_scene(seed: u64, width: Side, height: Side) -> (Copies, Limits) {
  var rng = random.new(seed)
  limits = any_limits(edit rng)
  backgrounds = any_backgrounds(edit rng, width, height, limits.min_contrast)
  art = any_art(edit rng, width, height)
  copies = flattened_over(backgrounds, (x, y) => art[y * width + x])
  (spoiled(edit rng, copies, limits), limits)
}

// Shapes in normal paint, laid over others in light or shade. The rest is as in `any_scene`.
pub fn stacked_scene(seed: u64, width: Side, height: Side) -> (Copies, Limits) {
  var rng = random.new(seed)
  limits = any_limits(edit rng)
  backgrounds = any_backgrounds(edit rng, width, height, limits.min_contrast)
  (lower, upper) = (any_art(edit rng, width, height), any_art(edit rng, width, height))
  copies = stacked_over(backgrounds, (x, y) => {
    (blend, paint) = lower[y * width + x]
    (
      if blend is :add { :add } else { :multiply },
      Coat { lower: paint, upper: upper[y * width + x].1 },
    )
  })

  (spoiled(edit rng, copies, limits), limits)
}

fn any_limits(edit rng: random.Rng) -> Limits {
  if rng.chance(0.5) {
    default_limits
  } else {
    Limits { tolerance: any_level(edit rng), min_contrast: max(any_level(edit rng), 1) }
  }
}

fn spoiled(edit rng: random.Rng, take copies: Copies, limits: Limits) -> Copies {
  (width, height) = (copies.width, copies.height)
  steps = [limits.tolerance / 2, limits.tolerance / 2 + 1, limits.tolerance, limits.tolerance + 1]
  for _ in 0..rng.below(width * height / 4 + 2) {
    edit flat = copies.pairs[rng.below(copies.pairs.size)].flat.pixels[rng.below(width * height)]
    step = if rng.chance(0.1) { any_level(edit rng) } else { steps[rng.below(4)] }
    flat = moved(edit rng, flat, step)
  }

  copies
}

// Any paint, all in one style, over backgrounds that may be only a level apart. Nothing is spoiled.
pub fn clean_scene(seed: u64, blend: Blend, width: Side, height: Side) -> (Copies, Limits) {
  var rng = random.new(seed)
  limits = Limits { tolerance: i32(rng.below(4)), min_contrast: max(any_level(edit rng), 1) }
  backgrounds = any_backgrounds(edit rng, width, height, limits.min_contrast)
  art = drawn(width, height, (_, _) => {
    alpha = any_level(edit rng)
    any_color(edit rng, alpha)
  })

  (flattened_over(backgrounds, (x, y) => (blend, art.pixels[y * width + x])), limits)
}

// Favors the ends of the range, where light clips and a fit has to be constrained.
pub fn any_level(edit rng: random.Rng) -> Level {
  match rng.below(6) {
    0 => i32(rng.below(3))
    1 => i32(255 - rng.below(3))
    else => i32(rng.below(256))
  }
}

pub fn any_color(edit rng: random.Rng, alpha: Level = 255) -> Pixel {
  rgba(any_level(edit rng), any_level(edit rng), any_level(edit rng), alpha)
}

pub fn any_pixel(edit rng: random.Rng) -> Pixel {
  rgba(any_level(edit rng), any_level(edit rng), any_level(edit rng), any_level(edit rng))
}

// Moves one channel up or down by this many levels, as far as there's room.
pub fn moved(edit rng: random.Rng, color: Pixel, step: i32) -> Pixel {
  var levels = List.filled_by(3, c => level(color, c))
  edit own = levels[rng.below(3)]
  own = (own + if rng.chance(0.5) { step } else { -step }).clamp(0, 255)
  rgb(levels[0], levels[1], levels[2])
}

fn any_backgrounds(
  edit rng: random.Rng,
  width: Side,
  height: Side,
  contrast: Level,
) -> List<Picture> {
  var all = List.filled(rng.between(2, 4), Picture.filled(width, height, 0))
  share_alike = [0.0, 0.05, 0.6][rng.below(3)]
  for spot in 0..width * height {
    (base, are_near) = (any_color(edit rng), rng.chance(share_alike))
    for edit picture in all {
      step = [0, contrast - 1, contrast][rng.below(3)]
      picture.pixels[spot] = if are_near {
        moved(edit rng, base, step)
      } else {
        any_color(edit rng)
      }
    }
  }

  all
}

// Boxes that are solid, hollow or speckled, so that pieces nest, fork and join again lower down.
fn any_art(edit rng: random.Rng, width: Side, height: Side) -> List<(Blend, Pixel)> {
  var art = List.filled(width * height, (Blend.normal, transparent))
  for _ in 0..rng.between(1, 5) {
    (left, top) = (rng.below(width) / 2, rng.below(height) / 2)
    (right, bottom) = (rng.between(left, width - 1), rng.between(top, height - 1))
    (blend, density) = (Blend.all[rng.below(3)], [0.0, 0.4, 1.0][rng.below(3)])
    for y in top..=bottom {
      for x in left..=right {
        if x == left or x == right or y == bottom or rng.chance(density) {
          alpha = any_level(edit rng)
          art[y * width + x] = (blend, any_color(edit rng, alpha))
        }
      }
    }
  }

  art
}

pub type BoxCount = Int where 0 <= it <= 200

// Specks, rules and frames, from sparse to crowded, and the side of their canvas. Many are inside
// others, or share an edge.
pub fn any_boxes(edit rng: random.Rng, count: BoxCount) -> (List<Bounds>, Int) {
  (side, share_long) = ([8, 40, 200][rng.below(3)], [0.0, 0.03, 0.5][rng.below(3)])
  boxes = List.filled_by(count, _ => {
    width = rng.between(1, if rng.chance(share_long) { side } else { 3 })
    height = rng.between(1, if rng.chance(share_long) { side } else { 3 })
    Bounds { x: rng.between(0, side - width), y: rng.between(0, side - height), width, height }
  })

  (boxes, side)
}

// Each copy and then its background, as on the command line.
pub fn pictures_of(copies: Copies) -> List<Picture> {
  copies.pairs.flat_map(pair => [pair.flat, pair.background])
}

// One band of each of those.
pub fn band_of(copies: Copies, layout: Layout, band: Size) -> List<List<u8>> {
  pictures_of(copies).map(picture => {
    var planes = List.filled(3 * layout.plane_size(), u8(0))
    for row in 0..layout.rows_in(band) {
      layout.put_row(edit planes, row, picture.pixels.chunk(band * layout.rows + row, copies.width))
    }

    planes
  })
}
