import random
import ./pixel { rgb }
import ./plain/batch as plain_batch { Sample, fit_row, worst_errors }
import ./plain/search as plain_search { find_paints }
import ./scenes { CopyCount, any_color, any_level, moved }

fn staged_from(sample: Sample) -> Staged {
  var staged: Staged = [[0; 2 * lanes]; 6]
  for k in 0..lanes {
    for c in 0..3 {
      staged[c][k] = u8(level(sample.flat[k], c))
      staged[3 + c][k] = u8(level(sample.background[k], c))
    }
  }

  staged
}

fn searched(blend: Blend, samples: [Sample]) -> Row {
  var paints = fit_row(blend, samples)
  if blend is :multiply { make_gray(edit paints, samples.map(staged_from)) }
  worst = worst_errors(blend, paints, samples)
  _ = make_exact(blend, edit paints, samples.map(staged_from), masks.bitmask_x64(k => worst[k] > 0))
  paints
}

// Each lane has its own paint, which may be gray. Its backgrounds are far apart, or only a few
// levels.
fn clean_samples(edit rng: random.Rng, blend: Blend, copies: CopyCount) -> List<Sample> {
  var samples = List.filled(copies, Sample {})
  for k in 0..lanes {
    (alpha, base, are_near) = (any_level(edit rng), any_color(edit rng), rng.chance(0.5))
    gray = any_level(edit rng)
    paint = if rng.chance(0.3) { rgba(gray, gray, gray, alpha) } else { any_color(edit rng, alpha) }
    for edit sample in samples {
      step = i32(rng.below(40))
      sample.background[k] = if are_near {
        moved(edit rng, base, step)
      } else {
        any_color(edit rng)
      }

      sample.flat[k] = blend.flatten(paint, sample.background[k])
    }
  }

  samples
}

test "clean copies get exact paint" (blend: Blend, copies: CopyCount, seed: u64) {
  var rng = random.new(seed)
  samples = clean_samples(edit rng, blend, copies)
  expect worst_errors(blend, searched(blend, samples), samples).all(error => error == 0)
}

test "the paints are the plain search's, in any style and with a little noise" (
  laid: Blend,
  tried: Blend,
  copies: CopyCount,
  seed: u64,
) {
  var rng = random.new(seed)
  var samples = clean_samples(edit rng, laid, copies)
  for edit flat in samples[0].flat {
    if rng.chance(0.3) { flat = moved(edit rng, flat, 1) }
  }

  expect searched(tried, samples) == find_paints(tried, samples)
}

test "so they are when the lanes are all alike, or all but one" (
  laid: Blend,
  tried: Blend,
  copies: CopyCount,
  seed: u64,
  odd: Lane?,
) {
  var rng = random.new(seed)
  var samples = clean_samples(edit rng, laid, copies)
    .map(own => Sample { flat: [own.flat[0]; lanes], background: [own.background[0]; lanes] })

  if odd is some(k) {
    edit sample = samples[rng.below(copies)]
    edit pixel = if rng.chance(0.5) { sample.flat[k] } else { sample.background[k] }
    pixel = moved(edit rng, pixel, 1)
  }

  expect searched(tried, samples) == find_paints(tried, samples)
}

// The fit always finds exact light, so this starts from no paint at all.
test "light is found without the fit's help" (copies: CopyCount, seed: u64) {
  var rng = random.new(seed), paints: Row = [0; lanes]
  samples = clean_samples(edit rng, :add, copies)
  _ = make_exact(:add, edit paints, samples.map(staged_from), u64.max_value())
  expect worst_errors(:add, paints, samples).all(error => error == 0)
}

test "a gray shadow stays gray in a channel that's black in every background" {
  for alpha in 1..=255 {
    samples = [rgb(255, 0, 190), rgb(170, 0, 240), rgb(211, 0, 97)].map(under => Sample {
      flat: [Blend.multiply.flatten(rgba(90, 90, 90, i32(alpha)), under); lanes],
      background: [under; lanes],
    })

    on_white = Blend.multiply.flatten(searched(:multiply, samples)[0], rgb(255, 255, 255))
    expect Int(level(on_white, 1) - level(on_white, 0)).abs() <= 1
  }
}

test "gray shade over dark backgrounds is in the middle of what they allow" {
  for alpha in 20..=235 {
    shadow = rgba(0, 0, 0, i32(alpha))
    samples = [rgb(32, 1, 0), rgb(0, 2, 31)].map(under => Sample {
      flat: [Blend.multiply.flatten(shadow, under); lanes],
      background: [under; lanes],
    })

    // A level of these copies is 8 of opacity.
    found = searched(:multiply, samples)[0]
    expect found == rgba(0, 0, 0, opacity(found)) and (Int(opacity(found)) - alpha).abs() <= 4
  }
}
