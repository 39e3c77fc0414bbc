// Fits all three styles to a batch of pixels, sharing the work between them. It only proposes
// paint, which measure.stet then checks, and search.stet makes exact where it can.
//
// It gives exactly the answers of fit.stet, which explains the method. So wherever a float is
// rounded there, the same operations have to come in the same order here.
part proofs/solver

import masks
import cpu/simd512
import ./batch { Row, Slot, Staged, VectorIndex, lanes, look_in, looks_in, slots, vectors }
import ./blend { Blend }
import ./fit {
  Gains, Line, Means, Tone, Totals, add_paint, fit_pixel, fitted, gains_of, light_of, line_of,
  means_of, multiply_paint, normal_paint, next_slope, share_of, slope_of, tone_of, totals_of,
  whole_line_of,
}
import ./pixel { Channel, Level, Pixel, rgb, rgba }
import ./rules { Look }

// Each style's paint for each lane.
pub type Proposals = [Row; 3]

pub spec fn are_fitted(paints: Row, blend: Blend, copies: [Staged]) -> Bool {
  every k, paint in paints { paint == fitted(blend, looks_in(copies, k)) }
}

pub spec fn are_all_fitted(proposals: Proposals, copies: [Staged]) -> Bool {
  are_fitted(proposals[Int(Blend.normal)], :normal, copies)
    and are_fitted(proposals[Int(Blend.add)], :add, copies)
    and are_fitted(proposals[Int(Blend.multiply)], :multiply, copies)
}

fn plain_solve(copies: [Staged], edit proposals: Proposals) {
  require copies.size > 0
  claim are_all_fitted(proposals, copies)

  proposals = [plain_row(:normal, copies), plain_row(:add, copies), plain_row(:multiply, copies)]
}

fn plain_row(blend: Blend, copies: [Staged]) -> Row {
  require copies.size > 0
  claim are_fitted(result, blend, copies)

  var paints: Row = [0; lanes]
  for k in 0..lanes {
    looks = copies.map(own => Look {
      flat: rgb(own[0][k], own[1][k], own[2][k]),
      background: rgb(own[3][k], own[4][k], own[5][k]),
    })

    prove looks == looks_in(copies, k)
    paints[k] = fit_pixel(blend, looks)
  }

  paints
}

type Floats = [F32; slots]

const zero: Floats = [0.0; slots]

// Each stage is done for all the vectors before the next, so that one vector's divisions can finish
// while the others are worked on.
pub simd fn solve(copies: [Staged], edit proposals: Proposals) {
  require copies.size > 0
  claim are_all_fitted(proposals, copies)
  claim same as plain_solve

  simd512.enable()
  share = 1.0 / F32(copies.size)
  var sums = [Sums {}; vectors], lines = [Lines {}; vectors], slopes = [zero; vectors]
  for v in 0..vectors {
    invariant every done in 0..v { sums[done].are_of(copies, done) }

    sums[v] = add_levels(copies, v, share)
  }

  for v in 0..vectors {
    invariant every done in 0..v {
      lines[done].are_of(copies, done) and are_slopes(slopes[done], copies, done, 0)
    }

    lines[v] = add_offsets(sums[v], copies, v, share)
    slopes[v] = first_slopes(lines[v], proof_only(copies), v)
  }

  constrain_rounds(edit slopes, lines, sums, proof_only(copies))
  for v in 0..vectors {
    paint_vector(edit proposals, sums[v], lines[v], slopes[v], proof_only(copies), v)
  }

  proof vectors_make_rows(proposals, copies)
}

// One channel of a vector: its means, and the totals that the fits need. See fit.Totals.
data ChannelSums {
  flat: Floats = zero,
  under: Floats = zero,
  least: Floats = zero,
  rise: Floats = zero,
  run: Floats = zero,
}

data Sums {
  red: ChannelSums = ChannelSums {},
  green: ChannelSums = ChannelSums {},
  blue: ChannelSums = ChannelSums {},
}

inline fn add_levels(copies: [Staged], v: VectorIndex, share: F32) -> Sums {
  proved require identical(share, 1.0 / F32(copies.size))
  claim result.are_of(copies, v)

  var red = ChannelSums {}, green = ChannelSums {}, blue = ChannelSums {}
  for i, staged in copies {
    red.add(staged, v, 0, proof_only(copies[..i]))
    green.add(staged, v, 1, proof_only(copies[..i]))
    blue.add(staged, v, 2, proof_only(copies[..i]))
  }

  Sums {
    red: red.averaged(share, proof_only(copies), v, 0),
    green: green.averaged(share, proof_only(copies), v, 1),
    blue: blue.averaged(share, proof_only(copies), v, 2),
  }
}

inline fn ChannelSums.add(
  edit self,
  staged: Staged,
  v: VectorIndex,
  c: Channel,
  done: ProofOnly<List<Staged>>,
) {
  proved require @are_totals(done, v, c)
  claim @are_totals(done + [staged], v, c)

  for k in 0..slots {
    (flat, under) = (F32(i32(staged[c][v * slots + k])), F32(i32(staged[3 + c][v * slots + k])))
    @flat[k] += flat
    @under[k] += under
    @least[k] = lesser(@least[k], under - flat)
    @rise[k] = under.mul_add(under - flat, @rise[k])
    @run[k] = under.mul_add(under, @run[k])
  }

  prove every k in 0..slots {
    identical(@totals_at(k), totals_of(looks_at(done + [staged], v, k), c))
  } by {
    one_more_look(done, staged, v, k, c)
  }
}

inline fn ChannelSums.averaged(
  self,
  share: F32,
  copies: ProofOnly<List<Staged>>,
  v: VectorIndex,
  c: Channel,
) -> ChannelSums {
  proved require @are_totals(copies, v, c)
    and identical(share, 1.0 / F32(Size.of(copies.size) else 0))
  claim result.are_of(copies, v, c)

  var means = copy self
  for k in 0..slots {
    (means.flat[k], means.under[k]) = (@flat[k] * share, @under[k] * share)
  }

  means
}

// The line of a normal fit, before any constraining, and the light of an added one.
data Lines {
  rise: Floats = zero,
  run: Floats = [1e-6; slots],
  red: Floats = zero,
  green: Floats = zero,
  blue: Floats = zero,
}

data ChannelGains { total: Floats = zero, count: Floats = zero }

inline fn add_offsets(sums: Sums, copies: [Staged], v: VectorIndex, share: F32) -> Lines {
  proved require sums.are_of(copies, v) and identical(share, 1.0 / F32(copies.size))
  claim result.are_of(copies, v)

  var lines = Lines {}, red = ChannelGains {}, green = ChannelGains {}, blue = ChannelGains {}
  for i, staged in copies {
    spec before = lines
    lines.add(sums.red, staged, v, 0, share)
    lines.add(sums.green, staged, v, 1, share)
    lines.add(sums.blue, staged, v, 2, share)
    prove every k in 0..slots {
      identical(lines.line_at(k), line_of(looks_at(copies[..i + 1], v, k), sums.means_at(k), share))
    } by {
      one_more_look(copies[..i], staged, v, k, 0)
      one_more_look(copies[..i], staged, v, k, 1)
      one_more_look(copies[..i], staged, v, k, 2)
      prove identical(
        lines.line_at(k),
        before.line_at(k).plus(look_in(staged, v * slots + k), sums.means_at(k), share),
      )
    }

    red.add(sums.red, staged, v, 0, proof_only(copies[..i]))
    green.add(sums.green, staged, v, 1, proof_only(copies[..i]))
    blue.add(sums.blue, staged, v, 2, proof_only(copies[..i]))
  }

  prove every k in 0..slots {
    identical(sums.means_at(k), means_of(looks_at(copies, v, k)))
      and identical(share, share_of(looks_at(copies, v, k)))
  }

  Lines {
    rise: lines.rise,
    run: lines.run,
    red: red.light(sums.red, proof_only(copies), v, 0),
    green: green.light(sums.green, proof_only(copies), v, 1),
    blue: blue.light(sums.blue, proof_only(copies), v, 2),
  }
}

inline fn Lines.add(
  edit self,
  sums: ChannelSums,
  staged: Staged,
  v: VectorIndex,
  c: Channel,
  share: F32,
) {
  claim every k in 0..slots {
    identical(
      @line_at(k),
      (old self).line_at(k).plus_channel(tone_in(staged, v, c, k), sums.mean_at(k), share),
    )
  }

  for k in 0..slots {
    (flat, under) = (F32(i32(staged[c][v * slots + k])), F32(i32(staged[3 + c][v * slots + k])))
    offset = under - sums.under[k]
    @run[k] += share * offset * offset
    @rise[k] += share * offset * (flat - sums.flat[k])
  }
}

inline fn ChannelGains.add(
  edit self,
  sums: ChannelSums,
  staged: Staged,
  v: VectorIndex,
  c: Channel,
  done: ProofOnly<List<Staged>>,
) {
  proved require @are_of(sums, done, v, c)
  claim @are_of(sums, done + [staged], v, c)

  for k in 0..slots {
    (flat, under) = (F32(i32(staged[c][v * slots + k])), F32(i32(staged[3 + c][v * slots + k])))
    has_room = under <= 255.0 + sums.least[k]
    @total[k] = if has_room { @total[k] + (flat - under) } else { @total[k] }
    @count[k] = if has_room { @count[k] + 1.0 } else { @count[k] }
  }

  prove every k in 0..slots {
    identical(@gains_at(k), gains_of(looks_at(done + [staged], v, k), c, 255.0 + sums.least[k]))
  } by {
    one_more_look(done, staged, v, k, c)
  }
}

inline fn ChannelGains.light(
  self,
  sums: ChannelSums,
  copies: ProofOnly<List<Staged>>,
  v: VectorIndex,
  c: Channel,
) -> Floats {
  proved require @are_of(sums, copies, v, c) and sums.are_of(copies, v, c)
  claim every k in 0..slots { identical(result[k], light_of(looks_at(copies, v, k), c)) }

  var light = zero
  for k in 0..slots { light[k] = @total[k] / @count[k] }
  light
}

inline fn first_slopes(lines: Lines, copies: ProofOnly<List<Staged>>, v: VectorIndex) -> Floats {
  proved require lines.are_of(copies, v)
  claim are_slopes(result, copies, v, 0)

  var slopes = zero
  for k in 0..slots { slopes[k] = (lines.rise[k] / lines.run[k]).clamp(0.0, 1.0) }
  slopes
}

inline fn constrain_rounds(
  edit slopes: [Floats; vectors],
  lines: [Lines; vectors],
  sums: [Sums; vectors],
  copies: ProofOnly<List<Staged>>,
) {
  proved require every v in 0..vectors {
    sums[v].are_of(copies, v) and lines[v].are_of(copies, v) and are_slopes(slopes[v], copies, v, 0)
  }

  claim every v in 0..vectors { are_slopes(slopes[v], copies, v, 3) }

  for round in 0..3 {
    invariant every v in 0..vectors { are_slopes(slopes[v], copies, v, round) }

    var has_changed = false
    for v in 0..vectors {
      invariant every done in 0..v {
        are_slopes(slopes[done], copies, done, round + 1)
          and (has_changed or are_slopes(slopes[done], copies, done, 3))
      }

      has_changed |= constrain_channels(edit slopes[v], lines[v], sums[v], copies, v, round)
    }

    // Once a round changes nothing, neither would the rest.
    if not has_changed { return }
  }
}

// Returns whether that changed any lane's slope.
inline fn constrain_channels(
  edit slopes: Floats,
  lines: Lines,
  sums: Sums,
  copies: ProofOnly<List<Staged>>,
  v: VectorIndex,
  round: Int,
) -> Bool {
  proved require 0 <= round < 3
    and sums.are_of(copies, v)
    and lines.are_of(copies, v)
    and are_slopes(slopes, copies, v, round)
  claim are_slopes(slopes, copies, v, round + 1) and (result or are_slopes(slopes, copies, v, 3))

  before = replace(edit slopes, constrained_slopes(lines, sums, copy slopes))

  changed = masks.bitmask_x16(k => slopes[k] != before[k])
  prove every k in 0..slots {
    if changed == 0 { identical(slopes[k], slope_of(looks_at(copies, v, k), 3)) }
  } by {
    settled_slope_stays(looks_at(copies, v, k), round)
  }

  changed != 0
}

inline fn constrained_slopes(lines: Lines, sums: Sums, slopes: Floats) -> Floats {
  claim every k in 0..slots {
    identical(result[k], next_slope(lines.line_at(k), sums.means_at(k), slopes[k]))
  }

  var constrained = zero
  for k in 0..slots {
    invariant every j in 0..k {
      identical(constrained[j], next_slope(lines.line_at(j), sums.means_at(j), slopes[j]))
    }

    var rise = lines.rise[k], run = lines.run[k]
    constrain(edit rise, edit run, slopes[k], sums.red.flat[k], sums.red.under[k])
    constrain(edit rise, edit run, slopes[k], sums.green.flat[k], sums.green.under[k])
    constrain(edit rise, edit run, slopes[k], sums.blue.flat[k], sums.blue.under[k])
    constrained[k] = (rise / run).clamp(0.0, 1.0)
  }

  constrained
}

inline fn constrain(edit rise: F32, edit run: F32, through: F32, flat: F32, under: F32) {
  claim identical(
    Line { rise, run },
    Line { rise: old rise, run: old run }.constrained(Tone { flat, under }, through),
  )

  constrain_at_end(edit rise, edit run, through, flat, under)
  constrain_at_end(edit rise, edit run, through, 255.0 - flat, 255.0 - under)
}

inline fn constrain_at_end(edit rise: F32, edit run: F32, through: F32, flat: F32, under: F32) {
  is_constrained = through * under > flat
  rise = if is_constrained { rise + under * flat } else { rise }
  run = if is_constrained { run + under * under } else { run }
}

inline fn paint_vector(
  edit proposals: Proposals,
  sums: Sums,
  lines: Lines,
  slopes: Floats,
  copies: ProofOnly<List<Staged>>,
  v: VectorIndex,
) {
  proved require sums.are_of(copies, v)
    and lines.are_of(copies, v)
    and are_slopes(slopes, copies, v, 3)
  proved require every done in 0..v { are_painted(proposals, copies, done) }
  claim every done in 0..v + 1 { are_painted(proposals, copies, done) }

  var normal: [Pixel; slots] = [0; slots]
  var added: [Pixel; slots] = [0; slots]
  var multiplied: [Pixel; slots] = [0; slots]
  for k in 0..slots {
    added[k] = fit_add(lines.red[k], lines.green[k], lines.blue[k])
  }

  for k in 0..slots {
    invariant every j in 0..k { multiplied[j] == fitted(:multiply, looks_at(copies, v, j)) }

    multiplied[k] = fit_multiply(sums, k)
    proof multiply_is_fitted(sums, copies, v, k)
  }

  for k in 0..slots {
    normal[k] = fit_normal(sums, slopes[k], k)
    prove identical(sums.means_at(k), means_of(looks_at(copies, v, k)))
  }

  put_vector(edit proposals[Int(Blend.normal)], v, normal)
  put_vector(edit proposals[Int(Blend.add)], v, added)
  put_vector(edit proposals[Int(Blend.multiply)], v, multiplied)
}

inline fn put_vector(edit row: Row, v: VectorIndex, paints: [Pixel; slots]) {
  claim every k in 0..v * slots { row[k] == (old row)[k] }
  claim every k in 0..slots { row[v * slots + k] == paints[k] }

  for k in 0..slots { row[v * slots + k] = paints[k] }
}

inline fn fit_normal(sums: Sums, through: F32, k: Slot) -> Pixel {
  claim result == normal_paint(sums.means_at(k), through)

  alpha = nearest_level(255.0 - 255.0 * through)
  opacity = F32(alpha) / 255.0
  gain = color_per_ink(alpha)
  red = nearest_level(gain * (sums.red.flat[k] - (1.0 - opacity) * sums.red.under[k]))
  green = nearest_level(gain * (sums.green.flat[k] - (1.0 - opacity) * sums.green.under[k]))
  blue = nearest_level(gain * (sums.blue.flat[k] - (1.0 - opacity) * sums.blue.under[k]))
  rgba(red, green, blue, alpha)
}

inline fn fit_add(red_light: F32, green_light: F32, blue_light: F32) -> Pixel {
  claim result == add_paint(red_light, green_light, blue_light)

  (red, green, blue, alpha) = with_least_opacity(red_light, green_light, blue_light)
  rgba(red, green, blue, alpha)
}

inline fn fit_multiply(sums: Sums, k: Slot) -> Pixel {
  claim result
    == multiply_paint(sums.red.totals_at(k), sums.green.totals_at(k), sums.blue.totals_at(k))

  gray = (sums.red.rise[k] + sums.green.rise[k] + sums.blue.rise[k])
    / (sums.red.run[k] + sums.green.run[k] + sums.blue.run[k] + 1.0)
  (red, green, blue, alpha) = with_least_opacity(
    255.0 * (sums.red.rise[k] + gray) / (sums.red.run[k] + 1.0),
    255.0 * (sums.green.rise[k] + gray) / (sums.green.run[k] + 1.0),
    255.0 * (sums.blue.rise[k] + gray) / (sums.blue.run[k] + 1.0),
  )
  rgba(255 - red, 255 - green, 255 - blue, alpha)
}

inline fn with_least_opacity(red: F32, green: F32, blue: F32) -> (Level, Level, Level, Level) {
  alpha = nearest_level(greater(red, greater(green, blue)))
  gain = color_per_ink(alpha)
  (nearest_level(gain * red), nearest_level(gain * green), nearest_level(gain * blue), alpha)
}

// `min` and `max` take three instructions, to handle NaN and negative zero.
inline fn lesser(a: F32, b: F32) -> F32 {
  if a < b { a } else { b }
}

inline fn greater(a: F32, b: F32) -> F32 {
  if a > b { a } else { b }
}

inline fn color_per_ink(alpha: Level) -> F32 {
  if alpha == 0 { 0.0 } else { 255.0 / F32(alpha) }
}

inline fn nearest_level(value: F32) -> Level { i32((value + 0.5).to_int_clamped(0, 255)) }
