// The first pass over the copies. It finds where the graphic is, and where nothing can be told.
import /src/pixel { Channel, Level, Pixel, distance, level }
import /src/terms { Limits }
import ./copies { Pair, Copies }

pub type Finding =
  | unknown  // the backgrounds are too alike
  | clear    // each copy is within half the tolerance of its background
  | faint    // each is within the tolerance: noise, or the edge of a glow
  | covered  // some copy is further from its background than that

// How many pixels one vector loop takes. Its running totals have to stay in the fastest cache.
const span = 512

// Whether no two backgrounds differ here by as much as the contrast that's needed.
pub spec fn are_alike(pairs: [Pair], spot: Int, limits: Limits) -> Bool {
  every a in pairs {
    every b in pairs {
      distance(a.background.at(spot), b.background.at(spot)) < limits.min_contrast
    }
  }
}

// Whether each background by itself comes within the tolerance of its copy here.
pub spec fn is_bare(pairs: [Pair], spot: Int, limits: Limits) -> Bool {
  every pair in pairs {
    distance(pair.flat.at(spot), pair.background.at(spot)) <= limits.tolerance
  }
}

pub spec fn Finding.holds(self, pairs: [Pair], spot: Int, limits: Limits) -> Bool {
  (self is :unknown) == are_alike(pairs, spot, limits)
    and (self is :unknown or (self is :clear | :faint) == is_bare(pairs, spot, limits))
}

pub fn survey(copies: Copies, limits: Limits) -> List<Finding> {
  claim result.size == copies.width * copies.height
  claim every spot, finding in result { finding.holds(copies.pairs, spot, limits) }

  var findings = List.filled(copies.pixel_count(), Finding.unknown)
  findings.parallel_chunks(span, (start, edit part) => {
    survey_span(copies.pairs, limits, start, edit part)
  })

  findings
}

simd fn survey_span(pairs: [Pair], limits: Limits, start: Size, edit findings: [Finding]) {
  require findings.size <= span, pairs.size > 0
  claim every k, finding in findings { finding.holds(pairs, start + k, limits) }

  var change: [Level; span] = [0; span]
  var low: [[Level; span]; 3] = [[255; span]; 3], high: [[Level; span]; 3] = [[0; span]; 3]
  for done, pair in pairs {
    invariant every k in 0..findings.size {
      (change[k] <= limits.tolerance) == is_bare(pairs[..done], start + k, limits)
    }

    invariant every c in 0..3 {
      every k in 0..findings.size {
        low[c][k] == darkest(pairs[..done], start + k, c)
          and high[c][k] == brightest(pairs[..done], start + k, c)
      }
    }

    flat = pair.flat.pixels[start..start + findings.size]
    under = pair.background.pixels[start..start + findings.size]
    for k in 0..findings.size { change[k] = max(change[k], distance(flat[k], under[k])) }
    for c in 0..3 { widen(edit low[c], edit high[c], under, c) }
  }

  for k in 0..findings.size {
    invariant every j in 0..k { findings[j].holds(pairs, start + j, limits) }

    proof ranges_decide(pairs, start + k, limits)
    contrast = max(high[0][k] - low[0][k], max(high[1][k] - low[1][k], high[2][k] - low[2][k]))
    findings[k] = judge(limits, contrast, change[k])
  }
}

// Comparing each channel's extremes is as good as comparing every two backgrounds.
proof fn ranges_decide(pairs: [Pair], spot: Int, limits: Limits) {
  require pairs.size > 0
  claim are_alike(pairs, spot, limits)
    == (brightest(pairs, spot, 0) - darkest(pairs, spot, 0) < limits.min_contrast
      and brightest(pairs, spot, 1) - darkest(pairs, spot, 1) < limits.min_contrast
      and brightest(pairs, spot, 2) - darkest(pairs, spot, 2) < limits.min_contrast)
}

spec fn darkest(pairs: [Pair], spot: Int, c: Channel) -> Int {
  claim every pair in pairs { result <= level(pair.background.at(spot), c) }
  claim pairs.size == 0 or any pair in pairs { result == level(pair.background.at(spot), c) }

  last = pairs.last() else return 255
  min(darkest(pairs[..pairs.size - 1], spot, c), Int(level(last.background.at(spot), c)))
}

spec fn brightest(pairs: [Pair], spot: Int, c: Channel) -> Int {
  claim every pair in pairs { result >= level(pair.background.at(spot), c) }
  claim pairs.size == 0 or any pair in pairs { result == level(pair.background.at(spot), c) }

  last = pairs.last() else return 0
  max(brightest(pairs[..pairs.size - 1], spot, c), Int(level(last.background.at(spot), c)))
}

// Widens each pixel's range of levels to take in one more background.
inline fn widen(edit low: [Level; span], edit high: [Level; span], under: [Pixel], c: Channel) {
  require under.size <= span
  claim every k, color in under {
    low[k] == min((old low)[k], level(color, c)) and high[k] == max((old high)[k], level(color, c))
  }

  for k, color in under {
    low[k] = min(low[k], level(color, c))
    high[k] = max(high[k], level(color, c))
  }
}

inline fn judge(limits: Limits, contrast: i32, change: Level) -> Finding {
  if contrast < limits.min_contrast {
    :unknown
  } else if change > limits.tolerance {
    :covered
  } else if 2 * change > limits.tolerance {
    :faint
  } else {
    :clear
  }
}
