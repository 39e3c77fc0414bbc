// The search for normal paint. Its product is its ink, and the ink that a copy asks for depends on
// how much of the background the opacity lets through.
part of search

// Normal paint gets the exact opacity that's nearest to the fit's. Each try that fails also shows
// how far off it is, which narrows the window of opacities that are left.
inline fn search_near_fit(fits: Row, copies: [Staged], v: VectorIndex, wanted: u16) -> Found {
  claim result.is_of(:normal, copies, v, wanted)

  var best: Levels = [0; slots]
  for k in 0..slots { best[k] = opacity(fits[v * slots + k]) }
  var alphas = best, window = Spans.up_to(255)
  loop {
    invariant every k in 0..slots {
      is_left(window.at(k), alphas[k], best[k], copies, v * slots + k)
    }

    red = inks_in(copies, v, 0, alphas)
    green = inks_in(copies, v, 1, alphas)
    blue = inks_in(copies, v, 2, alphas)
    allowed = Allowed { red: red.spans(), green: green.spans(), blue: blue.spans() }
    exact = wanted & masks.bitmask_x16(k => allowed.at(k).have_colors_at(alphas[k]))
    prove every k in 0..slots {
      allowed.at(k).are_of(:normal, copies, v * slots + k, alphas[k])
    }

    prove every k in 0..slots {
      if has_bit(exact, k) { is_clean(looks_in(copies, v * slots + k), :normal) }
    } by {
      colors_decide(allowed.at(k), :normal, copies, v * slots + k, alphas[k])
    }

    if exact == wanted { return Found { exact, alphas, allowed } }

    spec wider = window
    window.narrow(red.opacities(alphas))
    window.narrow(green.opacities(alphas))
    window.narrow(blue.opacities(alphas))
    prove every k in 0..slots {
      is_left(window.at(k), alphas[k], best[k], copies, v * slots + k)
    } by {
      prove is_left(wider.at(k), alphas[k], best[k], copies, v * slots + k)
      prove every paint: Pixel {
        if reproduces(looks_in(copies, v * slots + k), :normal, paint, 0) {
          window.at(k).has(opacity(paint))
        }
      } by {
        narrowing_loses_none(red.at(k), copies, v * slots + k, 0, alphas[k], paint)
        narrowing_loses_none(green.at(k), copies, v * slots + k, 1, alphas[k], paint)
        narrowing_loses_none(blue.at(k), copies, v * slots + k, 2, alphas[k], paint)
      }
    }

    var next: Levels = [0; slots]
    for k in 0..slots { next[k] = next_opacity(alphas[k], best[k], window.at(k)) }
    open = wanted & ~exact & masks.bitmask_x16(k => next[k] != alphas[k])
    prove every k in 0..slots {
      if has_bit(open, k) {
        is_left(window.at(k), next[k], best[k], copies, v * slots + k)
      } else {
        has_bit(exact, k)
          == (has_bit(wanted, k) and is_clean(looks_in(copies, v * slots + k), :normal))
      }
    } by {
      next_skips_none(allowed.at(k), window.at(k), alphas[k], best[k], copies, v * slots + k)
    }

    if open == 0 { return Found { exact, alphas, allowed } }
    alphas = merged(open, next, alphas)
  }
}

// The next one in the window, going outward from `best` and up before down, or else the same one.
inline fn next_opacity(alpha: Level, best: Level, window: Span) -> Level {
  (low, high, opposite) = (max(window.low, 0), min(window.high, 255), 2 * best - alpha)
  (above, below) = (max(max(alpha, opposite) + 1, low), min(min(alpha - 1, opposite), high))
  goes_up = (above <= high) & ((below < low) | (above - best <= best - below))
  if goes_up { above } else if below >= low { below } else { alpha }
}

// The product that a copy asks of normal paint, give or take 127, above a byte for the background.
// So the greatest and least of them still say which backgrounds they're from.
type Ink = i32 where -256 * 65_200 <= it <= 256 * 65_200

inline fn ink(under: Level, flat: Level, alpha: Level) -> Ink {
  256 * (255 * flat - (255 - alpha) * under) + under
}

inline fn under_of(own: Ink) -> Level { own & 255 }

// One channel of a pixel, over all its copies.
data Extremes { most: Ink, least: Ink }

inline fn Extremes.span(self) -> Span {
  Span { low: (@most >> 8) - 127, high: (@least >> 8) + 127 }
}

// With each step of opacity, an ink grows by its background's level. So if the span is empty, its
// ends can only meet in one direction, and only after so many steps.
inline fn Extremes.opacities(self, alpha: Level) -> Span {
  claim every other: Level {
    if @span().low + (other - alpha) * under_of(@most)
        <= @span().high + (other - alpha) * under_of(@least) {
      result.has(other)
    }
  }

  gap = @span().low - @span().high
  slope = under_of(@least) - under_of(@most)
  steps = min(quotient(max(gap - 1, 0), max(max(slope, -slope), 1)), 255) + 1
  Span {
    low: if (gap > 0) & (slope >= 0) { alpha + steps } else { 0 },
    high: if (gap > 0) & (slope <= 0) { alpha - steps } else { 255 },
  }
}

// The extremes of each lane.
data Inks { most: [Ink; slots], least: [Ink; slots] }

inline fn Inks.at(self, k: Slot) -> Extremes { Extremes { most: @most[k], least: @least[k] } }

inline fn Inks.spans(self) -> Spans {
  claim every k in 0..slots { result.at(k) == @at(k).span() }

  var spans = Spans.up_to(0)
  for k in 0..slots {
    (spans.low[k], spans.high[k]) = (@at(k).span().low, @at(k).span().high)
  }

  spans
}

inline fn Inks.opacities(self, alphas: Levels) -> Spans {
  claim every k in 0..slots { result.at(k) == @at(k).opacities(alphas[k]) }

  var spans = Spans.up_to(0)
  for k in 0..slots {
    own = @at(k).opacities(alphas[k])
    (spans.low[k], spans.high[k]) = (own.low, own.high)
  }

  spans
}

inline fn inks_in(copies: [Staged], v: VectorIndex, c: Channel, alphas: Levels) -> Inks {
  claim every k in 0..slots { result.at(k).are_of(copies, v * slots + k, c, alphas[k]) }

  // No product is below black's or above white's, which move as inks on those backgrounds do.
  var inks = Inks { most: [ink(0, 0, 0) + 256 * 127; slots], least: [0; slots] }
  for k in 0..slots { inks.least[k] = ink(255, 255, alphas[k]) - 256 * 127 }
  for i, staged in copies {
    invariant every k in 0..slots { inks.at(k).are_of(copies[..i], v * slots + k, c, alphas[k]) }

    spec before = inks
    for k in 0..slots {
      own = ink(staged[3 + c][v * slots + k], staged[c][v * slots + k], alphas[k])
      (inks.most[k], inks.least[k]) = (max(inks.most[k], own), min(inks.least[k], own))
    }

    prove every k in 0..slots {
      inks.at(k).are_of(copies[..i + 1], v * slots + k, c, alphas[k])
    } by {
      one_more_ink(before.at(k), inks.at(k), copies, i, v * slots + k, c, alphas[k])
    }
  }

  inks
}
