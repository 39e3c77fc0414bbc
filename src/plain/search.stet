// The plain search for exact paint, which tries each opacity with the blending formulas themselves.
import /src/batch { Row, Sample, worst_errors }
import /src/blend { Blend }
import /src/fit { fit }
import /src/pixel { Channel, Level, Pixel, level, opacity, rgba }

// Each lane's fit, or exact paint where the fit misses some.
pub fn find_paints(blend: Blend, samples: [Sample]) -> Row {
  require samples.size > 0

  var paints = fit(blend, samples)
  for k, error in worst_errors(blend, paints, samples) {
    if error > 0 {
      paints[k] = exact_paint(blend, samples, k, paints[k]) else paints[k]
    }
  }

  paints
}

// Normal paint gets the opacity that's nearest to the fit's, and light and shade the least.
fn exact_paint(blend: Blend, samples: [Sample], k: Int, fitted: Pixel) -> Pixel? {
  best = if blend is :normal { opacity(fitted) } else { 0 }
  for away in 0..=255 {
    for alpha in [best + away, best - away] {
      if 0 <= alpha <= 255 and paint_with(blend, samples, k, fitted, i32(alpha)) is some(paint) {
        return paint
      }
    }
  }

  none
}

fn paint_with(blend: Blend, samples: [Sample], k: Int, fitted: Pixel, alpha: Level) -> Pixel? {
  red = try exact_color(blend, samples, k, fitted, alpha, 0)
  green = try exact_color(blend, samples, k, fitted, alpha, 1)
  rgba(red, green, try exact_color(blend, samples, k, fitted, alpha, 2), alpha)
}

const levels = List<Level>.filled_by(256, own => i32(own))

// Of the colors that are exact, the one whose effect is nearest to the fit's, and then strongest.
fn exact_color(
  blend: Blend,
  samples: [Sample],
  k: Int,
  fitted: Pixel,
  alpha: Level,
  c: Channel,
) -> Level? {
  // A lighter color never gives a darker result, so each copy leaves one stretch of them.
  var colors = levels[..]
  for sample in samples {
    (flat, under) = (level(sample.flat[k], c), level(sample.background[k], c))
    colors = colors[colors.partition_point(own => blend.mix(own, alpha, under) < flat)..]
    colors = colors[..colors.partition_point(own => blend.mix(own, alpha, under) == flat)]
  }

  wanted = opacity(fitted) * strength(blend, level(fitted, c))
  colors.min_by(own => (Int(alpha * strength(blend, own) - wanted).abs(), -strength(blend, own)))
}

fn strength(blend: Blend, color: Level) -> i32 {
  if blend is :multiply { 255 - color } else { color }
}
