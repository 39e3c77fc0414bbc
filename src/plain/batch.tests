import /src/batch { Lane }
import /src/pixel { level, rgb }

test "the errors match a plain count" (
  blend: Blend,
  paints: Row,
  samples: List<Sample>,
  last: Lane,
) {
  worst = worst_errors(blend, paints, samples)
  var total = 0
  for k in 0..lanes {
    var gaps = List<Int>()
    for sample in samples {
      redone = blend.flatten(paints[k], sample.background[k])
      for c in 0..3 {
        gaps.push(Int(level(redone, c) - level(sample.flat[k], c)).abs())
      }
    }

    expect worst[k] == (gaps.max() else 0)
    if k <= last { total += gaps.sum(gap => gap * gap) }
  }

  expect squared_error(blend, paints, samples, last + 1) == total
}

test "the largest errors, over many copies, don't overflow" {
  samples = List.filled(200, Sample {})
  white = [rgb(255, 255, 255); lanes]
  expect squared_error(:normal, white, samples, lanes) == 200 * lanes * 3 * 255 * 255
}
