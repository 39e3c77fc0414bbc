// Fits all three styles to a batch of pixels, sharing the work between them. It only proposes
// paint, which measure.stet then checks.
//
// It gives exactly the answers of fit.stet, which explains the method. So wherever a float is
// rounded there, the same operations have to come in the same order here.
import masks
import cpu/simd512
import ./batch { Row, Sample, lanes }
import ./blend { Blend }
import ./fit { fit }
import ./measure { Staged }
import ./pixel { Level, Pixel, rgb, rgba }

// Each style's paint for each lane.
pub type Proposals = [Row; 3]

// With more copies, a sum of products could be too large for a float to hold exactly.
const most_copies = 258

pub fn solve(copies: [Staged], edit proposals: Proposals, edit scratch: Scratch) {
  require copies.size > 0
  tested claim same as plain_solve except [scratch]

  if copies.size > most_copies { return plain_solve(copies, edit proposals) }
  scratch.levels.grow_to(copies.size, Levels {})
  solve_in_floats(copies, edit proposals, edit scratch.levels[..copies.size])
}

fn plain_solve(copies: [Staged], edit proposals: Proposals) {
  require copies.size > 0

  samples = copies.map(unstage)
  for i, blend in Blend.all { proposals[i] = fit(blend, samples) }
}

fn unstage(staged: Staged) -> Sample {
  var sample = Sample {}
  for k in 0..lanes {
    sample.flat[k] = rgb(staged[0][k], staged[1][k], staged[2][k])
    sample.background[k] = rgb(staged[3][k], staged[4][k], staged[5][k])
  }

  sample
}

// A batch is solved in groups, each as wide as the widest vector.
const width = 16
const groups = lanes / width

type Floats = [F32; width]
type Colors = [Floats; 3]

const zero: Floats = [0.0; width]
const black: Colors = [zero; 3]

inline fn floats(at: fn(Int) -> F32) -> Floats {
  var values = zero
  for k in 0..width { values[k] = at(k) }
  values
}

// A staged copy, as floats.
data Levels { flat: [Colors; groups] = [black; groups], under: [Colors; groups] = [black; groups] }

// What the fits need to know about one group's copies.
data Sums {
  flat: Colors = black,  // the means
  under: Colors = black,
  variance: Floats = zero,
  covariance: Floats = zero,
  through: Floats = zero,
  roomy: Colors = black,  // the brightest background that has room for the largest gain
  light: Colors = black,
  rise: Colors = black,
  run: Colors = black,
}

pub type Scratch { levels: List<Levels> = [] }

pub fn Scratch.new() -> Scratch { Scratch {} }

// Each stage is done for all the groups before the next, so that one group's divisions can finish
// while the others are worked on.
simd fn solve_in_floats(copies: [Staged], edit proposals: Proposals, edit levels: [Levels]) {
  require levels.size == copies.size, copies.size > 0

  simd512.enable()
  var sums = [Sums {}; groups]
  share = 1.0 / F32(copies.size)
  for g in 0..groups { sums[g].add_levels(copies, g, share, edit levels) }
  for g in 0..groups { sums[g].add_offsets(levels, g, share) }

  // Once a round changes nothing, neither would the rest.
  var rounds = 0, has_changed = true
  while has_changed and rounds < 3 {
    has_changed = false
    for g in 0..groups { has_changed |= sums[g].pin_channels() }
    rounds += 1
  }

  for g in 0..groups {
    fit_add(sums[g], edit proposals[Int(Blend.add)].chunk(g, width))
    fit_multiply(sums[g], edit proposals[Int(Blend.multiply)].chunk(g, width))
  }

  for g in 0..groups {
    fit_normal(sums[g], edit proposals[Int(Blend.normal)].chunk(g, width))
  }
}

inline fn Sums.add_levels(edit self, copies: [Staged], g: Int, share: F32, edit levels: [Levels]) {
  var flats = black, unders = black, least = black, rise = black, run = black
  for i, staged in copies {
    for c in 0..3 {
      flat = floats(k => F32(i32(staged[c][g * width + k])))
      under = floats(k => F32(i32(staged[3 + c][g * width + k])))
      levels[i].flat[g][c] = flat
      levels[i].under[g][c] = under
      for k in 0..width {
        flats[c][k] += flat[k]
        unders[c][k] += under[k]
        least[c][k] = lesser(least[c][k], under[k] - flat[k])
        rise[c][k] = under[k].mul_add(under[k] - flat[k], rise[c][k])
        run[c][k] = under[k].mul_add(under[k], run[c][k])
      }
    }
  }

  (@rise, @run) = (rise, run)
  for c in 0..3 {
    @flat[c] = floats(k => flats[c][k] * share)
    @under[c] = floats(k => unders[c][k] * share)
    @roomy[c] = floats(k => 255.0 + least[c][k])
  }
}

inline fn Sums.add_offsets(edit self, levels: [Levels], g: Int, share: F32) {
  var variance = [F32(1e-6); width], covariance = zero, gains = black, counts = black
  for own in levels {
    for c in 0..3 {
      for k in 0..width {
        (flat, under) = (own.flat[g][c][k], own.under[g][c][k])
        offset = under - @under[c][k]
        variance[k] += share * offset * offset
        covariance[k] += share * offset * (flat - @flat[c][k])
        has_room = under <= @roomy[c][k]
        gains[c][k] = if has_room { gains[c][k] + (flat - under) } else { gains[c][k] }
        counts[c][k] = if has_room { counts[c][k] + 1.0 } else { counts[c][k] }
      }
    }
  }

  (@variance, @covariance) = (variance, covariance)
  @through = floats(k => (covariance[k] / variance[k]).clamp(0.0, 1.0))
  for c in 0..3 { @light[c] = floats(k => gains[c][k] / counts[c][k]) }
}

// Returns whether that changed any lane's slope.
inline fn Sums.pin_channels(edit self) -> Bool {
  var rise = copy @covariance, run = copy @variance
  for c in 0..3 {
    for k in 0..width {
      pin(edit rise[k], edit run[k], @through[k], @flat[c][k], @under[c][k])
      pin(edit rise[k], edit run[k], @through[k], 255.0 - @flat[c][k], 255.0 - @under[c][k])
    }
  }

  before = replace(edit @through, floats(k => (rise[k] / run[k]).clamp(0.0, 1.0)))
  masks.bitmask_x16(k => @through[k] != before[k]) != 0
}

inline fn pin(edit rise: F32, edit run: F32, through: F32, flat: F32, under: F32) {
  is_pinned = through * under > flat
  rise = if is_pinned { rise + under * flat } else { rise }
  run = if is_pinned { run + under * under } else { run }
}

inline fn fit_normal(sums: Sums, edit paints: [Pixel]) {
  for k in 0..width {
    alpha = nearest_level(255.0 - 255.0 * sums.through[k])
    opacity = F32(alpha) / 255.0
    gain = color_per_ink(alpha)
    red = nearest_level(gain * (sums.flat[0][k] - (1.0 - opacity) * sums.under[0][k]))
    green = nearest_level(gain * (sums.flat[1][k] - (1.0 - opacity) * sums.under[1][k]))
    blue = nearest_level(gain * (sums.flat[2][k] - (1.0 - opacity) * sums.under[2][k]))
    paints[k] = rgba(red, green, blue, alpha)
  }
}

inline fn fit_add(sums: Sums, edit paints: [Pixel]) {
  for k in 0..width {
    (red, green, blue, alpha) =
      with_least_opacity(sums.light[0][k], sums.light[1][k], sums.light[2][k])
    paints[k] = rgba(red, green, blue, alpha)
  }
}

inline fn fit_multiply(sums: Sums, edit paints: [Pixel]) {
  (rise, run) = (sums.rise, sums.run)
  for k in 0..width {
    gray = (rise[0][k] + rise[1][k] + rise[2][k]) / (run[0][k] + run[1][k] + run[2][k] + 1.0)
    (red, green, blue, alpha) = with_least_opacity(
      255.0 * (rise[0][k] + gray) / (run[0][k] + 1.0),
      255.0 * (rise[1][k] + gray) / (run[1][k] + 1.0),
      255.0 * (rise[2][k] + gray) / (run[2][k] + 1.0),
    )
    paints[k] = rgba(255 - red, 255 - green, 255 - blue, alpha)
  }
}

inline fn with_least_opacity(red: F32, green: F32, blue: F32) -> (Level, Level, Level, Level) {
  alpha = nearest_level(greater(red, greater(green, blue)))
  gain = color_per_ink(alpha)
  (nearest_level(gain * red), nearest_level(gain * green), nearest_level(gain * blue), alpha)
}

// `min` and `max` take three instructions, to handle NaN and negative zero.
inline fn lesser(a: F32, b: F32) -> F32 {
  if a < b { a } else { b }
}

inline fn greater(a: F32, b: F32) -> F32 {
  if a > b { a } else { b }
}

inline fn color_per_ink(alpha: Level) -> F32 {
  if alpha == 0 { 0.0 } else { 255.0 / F32(alpha) }
}

inline fn nearest_level(value: F32) -> Level { i32((value + 0.5).to_int_clamped(0, 255)) }
