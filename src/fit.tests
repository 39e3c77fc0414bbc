import random
import ./batch { Row, lanes }
import ./pixel { opacity, rgb }
import ./plain/batch as plain_batch { Sample, fit_row, squared_error, worst_errors }
import ./scenes { any_pixel }

type FewCopies = Int where 2 <= it <= 5

const black = rgb(0, 0, 0)
const white = rgb(255, 255, 255)

fn any_row(edit rng: random.Rng) -> Row {
  var row: Row = [0; lanes]
  for edit item in row { item = any_pixel(edit rng) }

  row
}

fn flattened(blend: Blend, paints: Row, background: Row) -> Sample {
  var sample = Sample { background }
  for k in 0..lanes { sample.flat[k] = blend.flatten(paints[k], background[k]) }
  sample
}

fn refit(blend: Blend, paint: Pixel, backgrounds: [Pixel]) -> Pixel {
  fit_row(blend, backgrounds.map(under => flattened(blend, [paint; lanes], [under; lanes])))[0]
}

test "clean copies are reproduced within two levels" (blend: Blend, copies: FewCopies, seed: u64) {
  var rng = random.new(seed)
  paints = any_row(edit rng)
  samples = List.filled_by(copies, _ => flattened(blend, paints, any_row(edit rng)))
  expect worst_errors(blend, fit_row(blend, samples), samples).all(error => error <= 2)
}

test "black and white give back the very opacity" (seed: u64) {
  var rng = random.new(seed)
  paints = any_row(edit rng)
  found = fit_row(:normal, [black, white].map(under => flattened(:normal, paints, [under; lanes])))
  for k in 0..lanes {
    expect opacity(found[k]) == opacity(paints[k])
    expect Blend.normal.flatten(found[k], black) == Blend.normal.flatten(paints[k], black)
  }
}

// The plain version of fit_normal tries every opacity, each with its best color. It returns the
// least squared error, before any rounding.
fn least_normal_error(samples: [Sample], k: Int) -> F64 {
  var least = F64.infinity()
  for alpha in 0..=255 { least = min(least, normal_error(samples, k, alpha)) }
  least
}

fn normal_error(samples: [Sample], k: Int, alpha: Int) -> F64 {
  through = 1.0 - F64(alpha) / 255.0
  var error = 0.0
  for c in 0..3 {
    inks = samples.map(s => F64(level(s.flat[k], c)) - through * F64(level(s.background[k], c)))
    best = (inks.sum() / F64(inks.size)).clamp(0.0, F64(alpha))
    error += inks.sum(ink => (ink - best) * (ink - best))
  }

  error
}

test "no other opacity explains arbitrary copies better" (copies: FewCopies, seed: u64) {
  var rng = random.new(seed)
  samples =
    List.filled_by(copies, _ => Sample { flat: any_row(edit rng), background: any_row(edit rng) })
  found = fit_row(:normal, samples)
  for k in 0..lanes by 9 {
    // Rounding the opacity moves each of the 3 * copies values by up to half a level.
    allowance = 0.25 * F64(3 * copies)
    expect normal_error(samples, k, opacity(found[k])) <= least_normal_error(samples, k) + allowance
  }
}

test "a black shadow over two light grays needs its color constrained" {
  for alpha in 0..=255 {
    shadow = [rgba(0, 0, 0, i32(alpha)); lanes]
    samples = [rgb(215, 215, 215), rgb(247, 247, 247)].map(
      under => flattened(:normal, shadow, [under; lanes])
    )
    expect worst_errors(:normal, fit_row(:normal, samples), samples)[0] <= 1
  }
}

test "light is read from the copy that didn't clip, even if the other is a level off" {
  on_black = Sample { flat: [rgb(200, 100, 0); lanes], background: [black; lanes] }
  on_white = Sample { flat: [rgb(254, 255, 255); lanes], background: [white; lanes] }
  found = fit_row(:add, [on_black, on_white])
  expect found[0] == rgba(255, 128, 0, 200)
  expect squared_error(:add, found, [on_black, on_white], 1) == 1
}

test "light that clips in every copy is the least that would" {
  expect refit(:add, white, [rgb(100, 100, 100), white]) == rgba(255, 255, 255, 155)
}

test "a gray shadow over red and over blue stays gray" {
  shadow = rgba(0, 0, 0, 100)
  expect refit(:multiply, shadow, [rgb(255, 0, 0), rgb(0, 0, 255)]) == shadow
}
