// Fits all three styles to a batch of pixels, and measures each fit, sharing the work between them.
//
// It gives exactly the answers of fit.stet and batch.stet, which explain the method. So wherever a
// float is rounded there, the same operations have to come in the same order here.
import masks
import cpu/simd512
import ./batch { Row, Sample, lanes, squared_error, worst_errors }
import ./blend { Blend }
import ./fit { fit }
import ./pixel { Level, Pixel, rgb, rgba }

// One copy's part of a batch: its red, green and blue, and then its background's. The second half
// of each is spare, so that a whole vector can be stored at any lane.
pub type Staged = [[u8; 2 * lanes]; 6]

// How one style did. Bit k of `kept` says whether lane k's paint reproduces every copy.
pub data Attempt { paints: Row = [0; lanes], kept: u64 = 0, squared_error: Int = 0 }

// There's one for each style.
pub type Attempts = [Attempt; 3]

pub type LaneCount = Int where 1 <= it <= lanes

// With more copies, a lane's squared error could be too large for a float to hold exactly.
const most_copies = 86

// Solves the first `count` lanes.
pub fn solve(
  copies: [Staged],
  count: LaneCount,
  tolerance: Level,
  edit attempts: Attempts,
  edit scratch: Scratch,
) {
  require copies.size > 0
  tested claim same as plain_solve except [scratch]

  if copies.size > most_copies { return plain_solve(copies, count, tolerance, edit attempts) }
  scratch.levels.grow_to(copies.size, Levels {})
  solve_in_floats(copies, count, tolerance, edit attempts, edit scratch.levels[..copies.size])
}

fn plain_solve(copies: [Staged], count: LaneCount, tolerance: Level, edit attempts: Attempts) {
  require copies.size > 0

  samples = copies.map(staged => {
    var sample = Sample {}
    for k in 0..lanes {
      sample.flat[k] = rgb(staged[0][k], staged[1][k], staged[2][k])
      sample.background[k] = rgb(staged[3][k], staged[4][k], staged[5][k])
    }

    sample
  })

  for i, blend in Blend.all {
    paints = fit(blend, samples)
    worst = worst_errors(blend, paints, samples)
    kept = masks.bitmask_x64(k => k < count and worst[k] <= tolerance)
    attempts[i] = Attempt {
      paints,
      kept,
      squared_error: squared_error(blend, paints, samples, count),
    }
  }
}

// A batch is solved in groups, each as wide as the widest vector.
const width = 16
const groups = lanes / width

type Floats = [F32; width]
type Colors = [Floats; 3]

const zero: Floats = [0.0; width]
const black: Colors = [zero; 3]

inline fn floats(at: fn(Int) -> F32) -> Floats {
  var values = zero
  for k in 0..width { values[k] = at(k) }
  values
}

// A staged copy, as floats.
data Levels { flat: [Colors; groups] = [black; groups], under: [Colors; groups] = [black; groups] }

// What the fits need to know about one group's copies.
data Sums {
  flat: Colors = black,  // the means
  under: Colors = black,
  variance: Floats = zero,
  covariance: Floats = zero,
  through: Floats = zero,
  roomy: Colors = black,  // the brightest background that has room for the largest gain
  light: Colors = black,
  rise: Colors = black,
  run: Colors = black,
}

// What each style's paint does to a background.
data Effects {
  ink: Colors = black,
  through: Floats = zero,
  light: Colors = black,
  shade: Colors = black,
}

pub type Scratch { levels: List<Levels> = [] }

pub fn Scratch.new() -> Scratch { Scratch {} }

// Each stage is done for all the groups before the next, so that one group's divisions can finish
// while the others are worked on.
simd fn solve_in_floats(
  copies: [Staged],
  count: LaneCount,
  tolerance: Level,
  edit attempts: Attempts,
  edit levels: [Levels],
) {
  require levels.size == copies.size, copies.size > 0

  simd512.enable()
  var sums = [Sums {}; groups], effects = [Effects {}; groups]
  share = 1.0 / F32(copies.size)
  for g in 0..groups { sums[g].add_levels(copies, g, share, edit levels) }
  for g in 0..groups { sums[g].add_offsets(levels, g, share) }

  // Once a round changes nothing, neither would the rest.
  var rounds = 0, has_changed = true
  while has_changed and rounds < 3 {
    has_changed = false
    for g in 0..groups { has_changed |= sums[g].pin_channels() }
    rounds += 1
  }

  for g in 0..groups {
    fit_add(sums[g], edit effects[g], edit attempts[Int(Blend.add)].paints.chunk(g, width))
    fit_multiply(
      sums[g],
      edit effects[g],
      edit attempts[Int(Blend.multiply)].paints.chunk(g, width),
    )
  }

  for g in 0..groups {
    fit_normal(sums[g], edit effects[g], edit attempts[Int(Blend.normal)].paints.chunk(g, width))
  }

  var totals = [[i32(0); width]; 3], kept = [u64(0); 3]
  limit = F32(tolerance * tolerance)
  for g in 0..groups {
    (squares, worst) = effects[g].measure(levels, g)
    for style in 0..3 {
      kept[style] |= u64(masks.bitmask_x16(k => worst[style][k] <= limit)) << (g * width)
      for k in 0..width {
        error = i32(squares[style][k].to_int_clamped(0, 1 << 24))
        totals[style][k] += if i32(g * width + k) < i32(count) { error } else { 0 }
      }
    }
  }

  for style in 0..3 {
    var total = 0
    for k in 0..width { total += totals[style][k] }
    attempts[style].squared_error = total
    attempts[style].kept = kept[style] & (u64.max_value() >> (lanes - count))
  }
}

inline fn Sums.add_levels(edit self, copies: [Staged], g: Int, share: F32, edit levels: [Levels]) {
  var flats = black, unders = black, least = black, rise = black, run = black
  for i, staged in copies {
    for c in 0..3 {
      flat = floats(k => F32(i32(staged[c][g * width + k])))
      under = floats(k => F32(i32(staged[3 + c][g * width + k])))
      levels[i].flat[g][c] = flat
      levels[i].under[g][c] = under
      for k in 0..width {
        flats[c][k] += flat[k]
        unders[c][k] += under[k]
        least[c][k] = lesser(least[c][k], under[k] - flat[k])
        rise[c][k] = under[k].mul_add(under[k] - flat[k], rise[c][k])
        run[c][k] = under[k].mul_add(under[k], run[c][k])
      }
    }
  }

  (@rise, @run) = (rise, run)
  for c in 0..3 {
    @flat[c] = floats(k => flats[c][k] * share)
    @under[c] = floats(k => unders[c][k] * share)
    @roomy[c] = floats(k => 255.0 + least[c][k])
  }
}

inline fn Sums.add_offsets(edit self, levels: [Levels], g: Int, share: F32) {
  var variance = [F32(1e-6); width], covariance = zero, gains = black, counts = black
  for own in levels {
    for c in 0..3 {
      for k in 0..width {
        (flat, under) = (own.flat[g][c][k], own.under[g][c][k])
        offset = under - @under[c][k]
        variance[k] += share * offset * offset
        covariance[k] += share * offset * (flat - @flat[c][k])
        has_room = under <= @roomy[c][k]
        gains[c][k] = if has_room { gains[c][k] + (flat - under) } else { gains[c][k] }
        counts[c][k] = if has_room { counts[c][k] + 1.0 } else { counts[c][k] }
      }
    }
  }

  (@variance, @covariance) = (variance, covariance)
  @through = floats(k => (covariance[k] / variance[k]).clamp(0.0, 1.0))
  for c in 0..3 { @light[c] = floats(k => gains[c][k] / counts[c][k]) }
}

// Returns whether that changed any lane's slope.
inline fn Sums.pin_channels(edit self) -> Bool {
  var rise = copy @covariance, run = copy @variance
  for c in 0..3 {
    for k in 0..width {
      pin(edit rise[k], edit run[k], @through[k], @flat[c][k], @under[c][k])
      pin(edit rise[k], edit run[k], @through[k], 255.0 - @flat[c][k], 255.0 - @under[c][k])
    }
  }

  before = replace(edit @through, floats(k => (rise[k] / run[k]).clamp(0.0, 1.0)))
  masks.bitmask_x16(k => @through[k] != before[k]) != 0
}

inline fn pin(edit rise: F32, edit run: F32, through: F32, flat: F32, under: F32) {
  is_pinned = through * under > flat
  rise = if is_pinned { rise + under * flat } else { rise }
  run = if is_pinned { run + under * under } else { run }
}

inline fn fit_normal(sums: Sums, edit effects: Effects, edit paints: [Pixel]) {
  for k in 0..width {
    alpha = nearest_level(255.0 - 255.0 * sums.through[k])
    opacity = F32(alpha) / 255.0
    gain = color_per_ink(alpha)
    red = nearest_level(gain * (sums.flat[0][k] - (1.0 - opacity) * sums.under[0][k]))
    green = nearest_level(gain * (sums.flat[1][k] - (1.0 - opacity) * sums.under[1][k]))
    blue = nearest_level(gain * (sums.flat[2][k] - (1.0 - opacity) * sums.under[2][k]))
    paints[k] = rgba(red, green, blue, alpha)
    effects.through[k] = 1.0 - opacity
    effects.ink[0][k] = opacity * F32(red)
    effects.ink[1][k] = opacity * F32(green)
    effects.ink[2][k] = opacity * F32(blue)
  }
}

inline fn fit_add(sums: Sums, edit effects: Effects, edit paints: [Pixel]) {
  for k in 0..width {
    (red, green, blue, alpha) =
      with_least_opacity(sums.light[0][k], sums.light[1][k], sums.light[2][k])
    paints[k] = rgba(red, green, blue, alpha)
    opacity = F32(alpha) * (1.0 / 255.0)
    effects.light[0][k] = opacity.mul_add(F32(red), rounder)
    effects.light[1][k] = opacity.mul_add(F32(green), rounder)
    effects.light[2][k] = opacity.mul_add(F32(blue), rounder)
  }
}

inline fn fit_multiply(sums: Sums, edit effects: Effects, edit paints: [Pixel]) {
  (rise, run) = (sums.rise, sums.run)
  for k in 0..width {
    gray = (rise[0][k] + rise[1][k] + rise[2][k]) / (run[0][k] + run[1][k] + run[2][k] + 1.0)
    (red, green, blue, alpha) = with_least_opacity(
      255.0 * (rise[0][k] + gray) / (run[0][k] + 1.0),
      255.0 * (rise[1][k] + gray) / (run[1][k] + 1.0),
      255.0 * (rise[2][k] + gray) / (run[2][k] + 1.0),
    )
    paints[k] = rgba(255 - red, 255 - green, 255 - blue, alpha)
    effects.shade[0][k] = (65_025.0 - F32(alpha) * F32(red)) / 65_025.0
    effects.shade[1][k] = (65_025.0 - F32(alpha) * F32(green)) / 65_025.0
    effects.shade[2][k] = (65_025.0 - F32(alpha) * F32(blue)) / 65_025.0
  }
}

// A float this large has no fraction, so adding it rounds to a whole number.
const rounder: F32 = 12_582_912.0

// For each style, the sum of the squared errors and the largest of them.
//
// These are the very levels that blend.stet gets with integers, as no float's error can carry one
// across a half. Multiply comes closest: it's at least 1 / 130,050 from a half, and its error is at
// most 255 / 2^25, which is a little less.
inline fn Effects.measure(self, levels: [Levels], g: Int) -> (Colors, Colors) {
  var squares = black, worst = black
  for own in levels {
    for c in 0..3 {
      under = own.under[g][c]
      flat = floats(k => own.flat[g][c][k] + rounder)
      redone = [
        floats(k => under[k].mul_add(@through[k], @ink[c][k]) + rounder),
        floats(k => lesser(under[k] + @light[c][k], rounder + 255.0)),
        floats(k => under[k].mul_add(@shade[c][k], rounder)),
      ]

      for style in 0..3 {
        for k in 0..width {
          error = redone[style][k] - flat[k]
          squares[style][k] += error * error
          worst[style][k] = greater(worst[style][k], error * error)
        }
      }
    }
  }

  (squares, worst)
}

inline fn with_least_opacity(red: F32, green: F32, blue: F32) -> (Level, Level, Level, Level) {
  alpha = nearest_level(greater(red, greater(green, blue)))
  gain = color_per_ink(alpha)
  (nearest_level(gain * red), nearest_level(gain * green), nearest_level(gain * blue), alpha)
}

// `min` and `max` take three instructions, to handle NaN and negative zero.
inline fn lesser(a: F32, b: F32) -> F32 {
  if a < b { a } else { b }
}

inline fn greater(a: F32, b: F32) -> F32 {
  if a > b { a } else { b }
}

inline fn color_per_ink(alpha: Level) -> F32 {
  if alpha == 0 { 0.0 } else { 255.0 / F32(alpha) }
}

inline fn nearest_level(value: F32) -> Level { i32((value + 0.5).to_int_clamped(0, 255)) }
