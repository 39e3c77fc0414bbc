// The first pass over the copies. It finds where the graphic is, and where nothing can be told.
import ./pixel { Channel, Level, Pixel, distance, level }
import ./stack { Pair, Stack }

pub data Limits {
  tolerance: Level,     // the most levels by which a recovered pixel may miss a copy
  min_contrast: Level,  // backgrounds are too alike unless they differ by this much in a channel
}

pub type Finding =
  | unknown  // the backgrounds are too alike
  | clear    // each copy is within half the tolerance of its background
  | faint    // each is within the tolerance: noise, or the edge of a glow
  | covered  // some copy is further from its background than that

// How many pixels one vector loop takes. Its running totals have to stay in the fastest cache.
const span = 512

pub fn survey(stack: Stack, limits: Limits) -> List<Finding> {
  var findings = List.filled(stack.pixel_count(), Finding.unknown)
  findings.parallel_chunks(span, (start, edit part) => {
    survey_span(stack.pairs, limits, start, edit part)
  })

  findings
}

simd fn survey_span(pairs: [Pair], limits: Limits, start: Size, edit findings: [Finding]) {
  require findings.size <= span

  var change: [Level; span] = [0; span]
  var low: [[Level; span]; 3] = [[255; span]; 3], high: [[Level; span]; 3] = [[0; span]; 3]
  for pair in pairs {
    flat = pair.flat.pixels[start..start + findings.size]
    under = pair.background.pixels[start..start + findings.size]
    for k in 0..findings.size { change[k] = max(change[k], distance(flat[k], under[k])) }
    for c in 0..3 { widen(edit low[c], edit high[c], under, c) }
  }

  for k in 0..findings.size {
    contrast = max(high[0][k] - low[0][k], max(high[1][k] - low[1][k], high[2][k] - low[2][k]))
    findings[k] = limits.judge(contrast, change[k])
  }
}

// Widens each pixel's range of levels to take in one more background.
inline fn widen(edit low: [Level; span], edit high: [Level; span], under: [Pixel], c: Channel) {
  require under.size <= span

  for k, color in under {
    low[k] = min(low[k], level(color, c))
    high[k] = max(high[k], level(color, c))
  }
}

inline fn Limits.judge(self, contrast: i32, change: Level) -> Finding {
  if contrast < @min_contrast {
    :unknown
  } else if change > @tolerance {
    :covered
  } else if 2 * change > @tolerance {
    :faint
  } else {
    :clear
  }
}
