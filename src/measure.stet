// Measures how well a batch's paint reproduces the copies. This decides what counts as recovered
// and which style wins, so it's done in exact integers, and trusts nothing about how the paint was
// found.
part proofs/measure

import masks
import cpu/simd512
import ./batch { Lane, LaneCount, Row, Staged, lanes, look_in, looks_in }
import ./blend { Blend }
import ./pixel { Channel, Level, Pixel, distance, level, opacity, squared_distance }
import ./rules { Look, error_of, reproduces }

// Bit k of `kept` says whether lane k's paint reproduces every copy, and that of `inexact` whether
// it misses any by as much as a level.
pub data Score { kept: u64, inexact: u64, squared_error: Int }

pub spec fn Score.is_true_of(
  self,
  blend: Blend,
  paints: Row,
  copies: [Staged],
  count: LaneCount,
  tolerance: Level,
) -> Bool {
  @squared_error == total_error(blend, paints, copies, count) and every k in 0..lanes {
    has_bit(@kept, k)
        == (k < count and reproduces(looks_in(copies, k), blend, paints[k], tolerance))
      and has_bit(@inexact, k)
        == (k < count and not reproduces(looks_in(copies, k), blend, paints[k], 0))
  }
}

pub spec fn total_error(blend: Blend, paints: Row, copies: [Staged], count: LaneCount) -> Int {
  range_list(0, count).sum(k => error_of(looks_in(copies, k), blend, paint_in(paints, k)))
}

pub spec fn paint_in(paints: Row, k: Int) -> Pixel { paints.get(k) else 0 }

// Scores the first `count` lanes.
pub simd fn measure(
  blend: Blend,
  paints: Row,
  copies: [Staged],
  count: LaneCount,
  tolerance: Level,
) -> Score {
  claim result.is_true_of(blend, paints, copies, count, tolerance)

  simd512.enable()

  // The match is outside the loops, so that each loop holds one formula and not all three.
  match blend {
    :normal => measure_as(:normal, paints, copies, count, tolerance)
    :add => measure_as(:add, paints, copies, count, tolerance)
    :multiply => measure_as(:multiply, paints, copies, count, tolerance)
  }
}

// A level in 16 bits, which have just enough room for the product of two.
type Short = u16 where it <= 255
type Shorts = [Short; lanes]

inline fn measure_as(
  blend: Blend,
  paints: Row,
  copies: [Staged],
  count: LaneCount,
  tolerance: Level,
) -> Score {
  claim result.is_true_of(blend, paints, copies, count, tolerance)

  channels = split(paints)
  var worst: Shorts = [0; lanes], total = 0
  for i, staged in copies {
    invariant total == total_error(blend, paints, copies[..i], count)
    invariant every k in 0..count {
      (worst[k] <= tolerance) == is_within(blend, paints[k], copies[..i], k, tolerance)
    }

    invariant every k in 0..count {
      (worst[k] <= 0) == is_within(blend, paints[k], copies[..i], k, 0)
    }

    red = gaps(blend, channels, staged, 0, count)
    green = gaps(blend, channels, staged, 1, count)
    blue = gaps(blend, channels, staged, 2, count)
    prove every k in 0..count {
      are_gaps(blend, paints[k], look_in(staged, k), red[k], green[k], blue[k])
    } by {
      gaps_decide(blend, paints[k], staged, k, red[k], green[k], blue[k])
    }

    for k in 0..lanes {
      worst[k] = max(worst[k], max(red[k], max(green[k], blue[k])))
    }

    total += sum_of_squares(red, green, blue)
    proof one_more_copy(blend, paints, copies[..i], staged, count, red, green, blue)
    prove copies[..i + 1] == copies[..i] + [staged]
  }

  proof within_means_reproduced(blend, paints, copies, tolerance)
  proof within_means_reproduced(blend, paints, copies, 0)

  Score {
    kept: lanes_within(worst, count, tolerance),
    inexact: lanes_within(worst, count, 255) & ~lanes_within(worst, count, 0),
    squared_error: total,
  }
}

// Each lane's own squared error, for a stack, whose lanes don't all have one style.
pub simd fn errors_by_lane(blend: Blend, paints: Row, copies: [Staged]) -> [Int; lanes] {
  claim every k in 0..lanes { result[k] == error_of(looks_in(copies, k), blend, paints[k]) }

  simd512.enable()
  match blend {
    :normal => errors_as(:normal, paints, copies)
    :add => errors_as(:add, paints, copies)
    :multiply => errors_as(:multiply, paints, copies)
  }
}

inline fn errors_as(blend: Blend, paints: Row, copies: [Staged]) -> [Int; lanes] {
  claim every k in 0..lanes { result[k] == error_of(looks_in(copies, k), blend, paints[k]) }

  channels = split(paints)
  var errors: [Int; lanes] = [0; lanes]
  for i, staged in copies {
    red = gaps(blend, channels, staged, 0, lanes)
    green = gaps(blend, channels, staged, 1, lanes)
    blue = gaps(blend, channels, staged, 2, lanes)
    prove every k in 0..lanes {
      error_of(looks_in(copies[..i + 1], k), blend, paints[k])
        == error_of(looks_in(copies[..i], k), blend, paints[k]) + squares_at(red, green, blue, k)
    } by {
      gaps_decide(blend, paints[k], staged, k, red[k], green[k], blue[k])
    }

    for k in 0..lanes {
      errors[k] += i32(square(red[k])) + i32(square(green[k])) + i32(square(blue[k]))
    }
  }

  errors
}

// The paints' red, green, blue and opacity.
inline fn split(paints: Row) -> [Shorts; 4] {
  claim every k in 0..lanes {
    result[0][k] == level(paints[k], 0)
      and result[1][k] == level(paints[k], 1)
      and result[2][k] == level(paints[k], 2)
      and result[3][k] == opacity(paints[k])
  }

  var red: Shorts = [0; lanes], green: Shorts = [0; lanes]
  var blue: Shorts = [0; lanes], alpha: Shorts = [0; lanes]
  for k in 0..lanes {
    red[k] = u16(level(paints[k], 0))
    green[k] = u16(level(paints[k], 1))
    blue[k] = u16(level(paints[k], 2))
    alpha[k] = u16(opacity(paints[k]))
  }

  [red, green, blue, alpha]
}

// By how many levels each lane misses one channel of one copy. The unused lanes get 0.
inline fn gaps(
  blend: Blend,
  channels: [Shorts; 4],
  staged: Staged,
  c: Channel,
  count: LaneCount,
) -> Shorts {
  claim every k in count..lanes { result[k] == 0 }
  claim every k in 0..count {
    result[k] == gap_of(blend, channels[c][k], channels[3][k], staged[3 + c][k], staged[c][k])
  }

  var found: Shorts = [0; lanes]
  for k in 0..lanes {
    own = gap(blend, channels[c][k], channels[3][k], staged[3 + c][k], staged[c][k])
    found[k] = if u16(k) < u16(count) { own } else { 0 }
  }

  found
}

inline fn gap(blend: Blend, color: Short, alpha: Short, under: Short, flat: Short) -> Short {
  claim result == gap_of(blend, color, alpha, under, flat)

  redone = mix(blend, color, alpha, under)
  max(redone, flat) - min(redone, flat)
}

inline fn sum_of_squares(red: Shorts, green: Shorts, blue: Shorts) -> i32 {
  claim result == range_list(0, lanes).sum(k => squares_at(red, green, blue, k))

  var total = i32(0)
  for k in 0..lanes {
    // So the sum fits in 32-bit lanes, and needs no test for overflow.
    invariant 0 <= total <= 3 * 255 * 255 * k

    total += i32(square(red[k])) + i32(square(green[k])) + i32(square(blue[k]))
  }

  total
}

inline fn square(own: Short) -> u16 { own * own }

inline fn lanes_within(worst: Shorts, count: LaneCount, tolerance: Level) -> u64 {
  claim every k in 0..lanes { has_bit(result, k) == (k < count and worst[k] <= tolerance) }

  masks.bitmask_x64(k => worst[k] <= u16(tolerance)) & (u64.max_value() >> (lanes - count))
}

// Blend.mix, with no step that needs more than 16 bits.
inline fn mix(blend: Blend, color: Short, alpha: Short, under: Short) -> Short {
  claim result == blend.mix(color, alpha, under)

  match blend {
    :normal => divide_by_255(alpha * color + (255 - alpha) * under)
    :add => min(under + divide_by_255(alpha * color), 255)
    :multiply => {
      through = 65_025 - alpha * (255 - color)
      (whole, rest) = (through / 255, through % 255)
      divide_by_255(under * whole + divide_by_255(under * rest))
    }
  }
}

inline fn divide_by_255(product: u16) -> Short {
  require product <= 65_025

  (product + 127) / 255
}
