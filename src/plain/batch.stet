// The model's batch, which holds whole pixels, with its fits and its errors.
import /src/batch { Row, lanes }
import /src/blend { Blend }
import /src/fit { fit_pixel }
import /src/pixel { Level, distance, squared_distance }
import /src/rules { Look }

// The same pixels in one flattened copy and in its background. A batch has one for each copy.
pub data Sample { flat: Row = [0; lanes], background: Row = [0; lanes] }

// The paint that best explains each lane of the copies, if it was laid on in this style.
pub fn fit_row(blend: Blend, samples: [Sample]) -> Row {
  require samples.size > 0

  var paints: Row = [0; lanes]
  for k, edit paint in paints {
    paint = fit_pixel(blend, samples.map(own => Look {
      flat: own.flat[k],
      background: own.background[k],
    }))
  }

  paints
}

// How far each lane's paint is from reproducing the copies, in its worst channel of any copy.
pub simd fn worst_errors(blend: Blend, paints: Row, samples: [Sample]) -> [Level; lanes] {
  claim every sample in samples {
    every k in 0..lanes {
      distance(blend.flatten(paints[k], sample.background[k]), sample.flat[k]) <= result[k]
    }
  }

  claim every k in 0..lanes { is_some_error(result[k], blend, paints, samples, k) }

  var worst: [Level; lanes] = [0; lanes]
  for sample in samples {
    redone = flatten_row(blend, paints, sample.background)
    for k in 0..lanes {
      worst[k] = max(worst[k], distance(redone[k], sample.flat[k]))
    }
  }

  worst
}

spec fn is_some_error(error: Level, blend: Blend, paints: Row, samples: [Sample], k: Int) -> Bool {
  0 <= k < lanes
    and (error == 0 or any sample in samples {
      distance(blend.flatten(paints[k], sample.background[k]), sample.flat[k]) == error
    })
}

// The squared error of the first `count` lanes, summed over every channel of every copy.
pub simd fn squared_error(blend: Blend, paints: Row, samples: [Sample], count: Size) -> Int {
  require count <= lanes

  var total = 0
  for sample in samples {
    redone = flatten_row(blend, paints, sample.background)
    var subtotal = i32(0)
    for k in 0..count {
      // So the sum fits in 32-bit lanes, and needs no test for overflow.
      invariant 0 <= subtotal <= 3 * 255 * 255 * k

      subtotal += squared_distance(redone[k], sample.flat[k])
    }

    total += subtotal
  }

  total
}

// The match is outside the loops, so that each loop holds one formula and not all three.
inline fn flatten_row(blend: Blend, paints: Row, under: Row) -> Row {
  claim every k in 0..lanes { result[k] == blend.flatten(paints[k], under[k]) }

  var flat: Row = [0; lanes]
  match blend {
    :normal => for k in 0..lanes { flat[k] = Blend.normal.flatten(paints[k], under[k]) }
    :add => for k in 0..lanes { flat[k] = Blend.add.flatten(paints[k], under[k]) }
    :multiply => for k in 0..lanes { flat[k] = Blend.multiply.flatten(paints[k], under[k]) }
  }

  flat
}
