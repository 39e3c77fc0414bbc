// Why the gaps in each channel add up to the rules' distance and error.
part of measure

spec fn gap_of(blend: Blend, color: Level, alpha: Level, under: Level, flat: Level) -> Int {
  opaque

  Int(blend.mix(color, alpha, under) - flat).abs()
}

spec fn miss(blend: Blend, paint: Pixel, look: Look) -> Int {
  opaque

  distance(blend.flatten(paint, look.background), look.flat)
}

spec fn is_within(blend: Blend, paint: Pixel, copies: [Staged], k: Lane, tolerance: Int) -> Bool {
  every staged in copies { miss(blend, paint, look_in(staged, k)) <= tolerance }
}

proof fn within_means_reproduced(blend: Blend, paints: Row, copies: [Staged], tolerance: Int) {
  claim every k in 0..lanes {
    is_within(blend, paints[k], copies, k, tolerance)
      == reproduces(looks_in(copies, k), blend, paints[k], tolerance)
  }
}

spec fn are_gaps(
  blend: Blend,
  paint: Pixel,
  look: Look,
  red: Short,
  green: Short,
  blue: Short,
) -> Bool {
  miss(blend, paint, look) == max(red, max(green, blue))
    and error_of([look], blend, paint) == red * red + green * green + blue * blue
}

spec fn squares_at(red: Shorts, green: Shorts, blue: Shorts, k: Int) -> Int {
  if 0 <= k < lanes { red[k] * red[k] + green[k] * green[k] + blue[k] * blue[k] } else { 0 }
}

proof fn gaps_decide(
  blend: Blend,
  paint: Pixel,
  staged: Staged,
  k: Lane,
  red: Short,
  green: Short,
  blue: Short,
) {
  require red == gap_of(blend, level(paint, 0), opacity(paint), staged[3][k], staged[0][k])
  require green == gap_of(blend, level(paint, 1), opacity(paint), staged[4][k], staged[1][k])
  require blue == gap_of(blend, level(paint, 2), opacity(paint), staged[5][k], staged[2][k])
  claim are_gaps(blend, paint, look_in(staged, k), red, green, blue)
}

proof fn one_more_copy(
  blend: Blend,
  paints: Row,
  done: [Staged],
  staged: Staged,
  count: LaneCount,
  red: Shorts,
  green: Shorts,
  blue: Shorts,
) {
  require every k in 0..count {
    are_gaps(blend, paints[k], look_in(staged, k), red[k], green[k], blue[k])
  }

  require every k in count..lanes { red[k] == 0 and green[k] == 0 and blue[k] == 0 }
  claim total_error(blend, paints, done + [staged], count)
    == total_error(blend, paints, done, count)
      + range_list(0, lanes).sum(k => squares_at(red, green, blue, k))

  prove every k in 0..count {
    error_of(looks_in(done + [staged], k), blend, paint_in(paints, k))
      == error_of(looks_in(done, k), blend, paint_in(paints, k)) + squares_at(red, green, blue, k)
  }

  prove range_list(count, lanes).sum(k => squares_at(red, green, blue, k)) == 0
}
