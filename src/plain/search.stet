// The plain search for exact paint, which tries each opacity with the blending formulas themselves.
import /src/batch { Row }
import /src/blend { Blend }
import /src/pixel { Channel, Level, Pixel, level, opacity, rgba }
import ./batch as plain_batch { Sample, fit_row, worst_errors }

// Each lane's fit, or exact paint where the fit misses some. Gray comes ahead of any other shade.
pub fn find_paints(blend: Blend, samples: [Sample]) -> Row {
  require samples.size > 0

  var paints = fit_row(blend, samples)
  for k, error in worst_errors(blend, paints, samples) {
    is_gray = level(paints[k], 0) == level(paints[k], 1) == level(paints[k], 2)
    if error == 0 and is_gray { continue }
    if blend is :multiply and exact_gray(samples, k) is some(gray) {
      paints[k] = gray
    } else if error > 0 {
      paints[k] = exact_paint(blend, samples, k, paints[k]) else paints[k]
    }
  }

  paints
}

// The middle one of the blacks that are exact, or else the darkest gray at the least opacity.
fn exact_gray(samples: [Sample], k: Int) -> Pixel? {
  grays = levels.filter_map(alpha => {
    var colors = levels[..]
    for c in 0..3 {
      colors = exact_colors(colors, :multiply, samples, k, alpha, c)
    }

    color = try colors.first()
    rgba(color, color, color, alpha)
  })

  blacks = grays.filter(gray => level(gray, 0) == 0)
  if blacks.is_empty() { grays.first() } else { blacks[(blacks.size - 1) / 2] }
}

// Normal paint gets the opacity that's nearest to the fit's, and light and shade the least.
fn exact_paint(blend: Blend, samples: [Sample], k: Int, fitted: Pixel) -> Pixel? {
  best = if blend is :normal { opacity(fitted) } else { 0 }
  for away in 0..=255 {
    for alpha in [best + away, best - away] {
      if 0 <= alpha <= 255 and paint_with(blend, samples, k, fitted, i32(alpha)) is some(paint) {
        return paint
      }
    }
  }

  none
}

fn paint_with(blend: Blend, samples: [Sample], k: Int, fitted: Pixel, alpha: Level) -> Pixel? {
  red = try exact_color(blend, samples, k, fitted, alpha, 0)
  green = try exact_color(blend, samples, k, fitted, alpha, 1)
  rgba(red, green, try exact_color(blend, samples, k, fitted, alpha, 2), alpha)
}

const levels = List<Level>.filled_by(256, own => i32(own))

// Of the colors that are exact, the one whose effect is nearest to the fit's, and then strongest.
fn exact_color(
  blend: Blend,
  samples: [Sample],
  k: Int,
  fitted: Pixel,
  alpha: Level,
  c: Channel,
) -> Level? {
  colors = exact_colors(levels, blend, samples, k, alpha, c)
  wanted = opacity(fitted) * strength(blend, level(fitted, c))
  colors.min_by(own => (Int(alpha * strength(blend, own) - wanted).abs(), -strength(blend, own)))
}

// Those of these colors, from dark to light, that are exact in one channel.
fn exact_colors(
  all: [Level],
  blend: Blend,
  samples: [Sample],
  k: Int,
  alpha: Level,
  c: Channel,
) -> [Level] {
  // A lighter color never gives a darker result, so each copy leaves one stretch of them.
  var colors = all
  for sample in samples {
    (flat, under) = (level(sample.flat[k], c), level(sample.background[k], c))
    colors = colors[colors.partition_point(own => blend.mix(own, alpha, under) < flat)..]
    colors = colors[..colors.partition_point(own => blend.mix(own, alpha, under) == flat)]
  }

  colors
}

fn strength(blend: Blend, color: Level) -> i32 {
  if blend is :multiply { 255 - color } else { color }
}
