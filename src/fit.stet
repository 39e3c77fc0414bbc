// Solves for the color and opacity of a batch of pixels, one pixel in each vector lane.
//
// A fit only proposes paint. Whether that paint reproduces the copies is measured afterward, in
// exact integers (batch.stet), so rounding here can't make a pixel count as recovered wrongly.
import ./batch { Row, Sample, lanes }
import ./blend { Blend }
import ./pixel { Level, level, rgba }

// A number for each channel of each lane.
type Planes = [[F32; lanes]; 3]

const zeros: Planes = [[0.0; lanes]; 3]

// The paint that best explains each lane of the copies, if it was laid on in this style.
pub fn fit(blend: Blend, samples: [Sample]) -> Row {
  require samples.size > 0

  match blend {
    :normal => fit_normal(samples)
    :add => fit_add(samples)
    :multiply => fit_multiply(samples)
  }
}

// flat = ink + through * background, where `through` is 1 - opacity and `ink` is opacity * color.
// That's a least-squares line for each channel, and the three lines share their slope.
simd fn fit_normal(samples: [Sample]) -> Row {
  var flat = zeros, under = zeros
  for sample in samples {
    for c in 0..3 {
      for k in 0..lanes {
        flat[c][k] += F32(level(sample.flat[k], c))
        under[c][k] += F32(level(sample.background[k], c))
      }
    }
  }

  share = 1.0 / F32(samples.size)
  for c in 0..3 {
    for k in 0..lanes {
      flat[c][k] *= share
      under[c][k] *= share
    }
  }

  // Starting above zero gives equal backgrounds a slope of 0, and not one of 0 / 0.
  var variance = [F32(1e-6); lanes], covariance = [F32(0); lanes]
  for sample in samples {
    for c in 0..3 {
      for k in 0..lanes {
        offset = F32(level(sample.background[k], c)) - under[c][k]
        variance[k] += share * offset * offset
        covariance[k] += share * offset * (F32(level(sample.flat[k], c)) - flat[c][k])
      }
    }
  }

  var through = [F32(0); lanes]
  for k in 0..lanes { through[k] = fraction(covariance[k] / variance[k]) }

  // That slope may need a color below black or above white. Pinning those channels and solving
  // again can only lower the slope, and so free some of them. Three rounds reach the best fit.
  for _ in 0..3 {
    var rise = copy covariance, run = copy variance
    for c in 0..3 {
      for k in 0..lanes {
        pin(edit rise[k], edit run[k], through[k], flat[c][k], under[c][k])
        pin(edit rise[k], edit run[k], through[k], 255.0 - flat[c][k], 255.0 - under[c][k])
      }
    }

    for k in 0..lanes { through[k] = fraction(rise[k] / run[k]) }
  }

  var paints: Row = [0; lanes]
  for k in 0..lanes {
    alpha = nearest_level(255.0 - 255.0 * through[k])
    rounded_through = 1.0 - F32(alpha) / 255.0
    gain = color_per_ink(alpha)
    paints[k] = rgba(
      nearest_level(gain * (flat[0][k] - rounded_through * under[0][k])),
      nearest_level(gain * (flat[1][k] - rounded_through * under[1][k])),
      nearest_level(gain * (flat[2][k] - rounded_through * under[2][k])),
      alpha,
    )
  }

  paints
}

// `flat` and `under` are a channel's mean distances from black, or from white. If the line would
// need ink beyond that end, this adds the terms that hold it there.
inline fn pin(edit rise: F32, edit run: F32, through: F32, flat: F32, under: F32) {
  weight = if through * under > flat { under } else { 0.0 }
  rise += weight * flat
  run += weight * under
}

// flat = min(background + light, 255). The light is the mean gain of the copies that didn't clip.
simd fn fit_add(samples: [Sample]) -> Row {
  var most = [[i32(0); lanes]; 3]
  for sample in samples {
    for c in 0..3 {
      for k in 0..lanes {
        most[c][k] = max(most[c][k], level(sample.flat[k], c) - level(sample.background[k], c))
      }
    }
  }

  // A copy counts if its background has room for the largest gain. Testing the copy for 255 would
  // be fooled by one level of noise. The copy that gained most always counts, so there's one.
  var total = zeros, count = zeros
  for sample in samples {
    for c in 0..3 {
      for k in 0..lanes {
        under = level(sample.background[k], c)
        weight: F32 = if most[c][k] <= 255 - under { 1.0 } else { 0.0 }
        total[c][k] += weight * F32(level(sample.flat[k], c) - under)
        count[c][k] += weight
      }
    }
  }

  var paints: Row = [0; lanes]
  for k in 0..lanes {
    (red, green, blue, alpha) = with_least_opacity(
      total[0][k] / count[0][k],
      total[1][k] / count[1][k],
      total[2][k] / count[2][k],
    )
    paints[k] = rgba(red, green, blue, alpha)
  }

  paints
}

// background - flat = shade * background, which is a least-squares line through the origin.
simd fn fit_multiply(samples: [Sample]) -> Row {
  var rise = zeros, run = zeros
  for sample in samples {
    for c in 0..3 {
      for k in 0..lanes {
        under = F32(level(sample.background[k], c))
        rise[c][k] += under * (under - F32(level(sample.flat[k], c)))
        run[c][k] += under * under
      }
    }
  }

  var paints: Row = [0; lanes]
  for k in 0..lanes {
    // Shade can't be seen in a channel that's black in every background. A slight pull toward the
    // other channels settles it, or a gray shadow over red and over blue would come out green.
    gray = (rise[0][k] + rise[1][k] + rise[2][k]) / (run[0][k] + run[1][k] + run[2][k] + 1.0)
    (red, green, blue, alpha) = with_least_opacity(
      255.0 * (rise[0][k] + gray) / (run[0][k] + 1.0),
      255.0 * (rise[1][k] + gray) / (run[1][k] + 1.0),
      255.0 * (rise[2][k] + gray) / (run[2][k] + 1.0),
    )
    paints[k] = rgba(255 - red, 255 - green, 255 - blue, alpha)
  }

  paints
}

// Copies only show light or shade as strength times opacity. This splits those products, with the
// least opacity that will do, so that the layer fades to transparent as its effect does.
inline fn with_least_opacity(red: F32, green: F32, blue: F32) -> (Level, Level, Level, Level) {
  alpha = max(nearest_level(red), max(nearest_level(green), nearest_level(blue)))
  gain = color_per_ink(alpha)
  (nearest_level(gain * red), nearest_level(gain * green), nearest_level(gain * blue), alpha)
}

inline fn color_per_ink(alpha: Level) -> F32 {
  if alpha == 0 { 0.0 } else { 255.0 / F32(alpha) }
}

inline fn nearest_level(value: F32) -> Level { i32((value + 0.5).to_int_clamped(0, 255)) }

inline fn fraction(value: F32) -> F32 { value.clamp(0.0, 1.0) }
