// Finds paint that reproduces a pixel's copies exactly, wherever there is some. The fit is least
// squares and is then rounded, so it often misses such paint by a level.
//
// Each lane tries one opacity after another, until each channel has a color whose product all the
// copies allow (products.stet), or until no opacity is left. The plain version is in plain/.
part grays, inks, proofs/search

import masks
import cpu/simd512
import ./batch { Lane, Row, Slot, Staged, VectorIndex, lanes, look_in, looks_in, slots, vectors }
import ./blend { Blend }
import ./pixel { Channel, Level, Pixel, level, opacity, rgba }
import ./products {
  Amount, Span, light_products, max_product, most_strength, product, quotient, shade_products,
  strength,
}
import ./rules { has_exact_gray, is_clean, is_exact_gray, reproduces }

type Levels = [Level; slots]

// Whether a lane that was missed now has exact paint if there is any, and is otherwise as it was.
pub spec fn is_searched(
  before: Pixel,
  after: Pixel,
  blend: Blend,
  copies: [Staged],
  k: Lane,
  is_missed: Bool,
) -> Bool {
  looks = looks_in(copies, k)
  if is_missed and is_clean(looks, blend) {
    reproduces(looks, blend, after, 0)
  } else {
    after == before
  }
}

// Returns false if it left all the paints as they were.
pub simd fn make_exact(blend: Blend, edit paints: Row, copies: [Staged], missed: u64) -> Bool {
  claim every k in 0..lanes {
    is_searched((old paints)[k], paints[k], blend, copies, k, has_bit(missed, k))
  }

  claim result or paints == old paints

  simd512.enable()

  // The match is outside the loops, so that each loop holds one formula and not all three.
  match blend {
    :normal => make_exact_as(:normal, edit paints, copies, missed)
    :add => make_exact_as(:add, edit paints, copies, missed)
    :multiply => make_exact_as(:multiply, edit paints, copies, missed)
  }
}

inline fn make_exact_as(blend: Blend, edit paints: Row, copies: [Staged], missed: u64) -> Bool {
  claim every k in 0..lanes {
    is_searched((old paints)[k], paints[k], blend, copies, k, has_bit(missed, k))
  }

  claim result or paints == old paints

  open = missed & ~wrong_way(blend, copies)
  if open == 0 { return false }

  // A few tints take a hundred tries, which would add up over a large area of one of them.
  is_flat = open == u64.max_value() and are_all_alike(paints, copies)
  var has_changed = false
  for v in 0..if is_flat { 1 } else { vectors } {
    invariant every k in 0..v * slots {
      is_searched((old paints)[k], paints[k], blend, copies, k, has_bit(missed, k))
    }

    invariant every k in v * slots..lanes { paints[k] == (old paints)[k] }
    invariant has_changed or paints == old paints

    has_changed |= search_vector(blend, edit paints, copies, v, open)
  }

  if is_flat and has_changed { paints = [paints[0]; lanes] }
  has_changed
}

inline fn are_all_alike(paints: Row, copies: [Staged]) -> Bool {
  claim if result {
    every k in 0..lanes {
      paints[k] == paints[0] and looks_in(copies, k) == looks_in(copies, 0)
    }
  }

  if masks.bitmask_x64(k => paints[k] != paints[0]) != 0 { return false }
  for i, staged in copies {
    invariant every own in copies[..i] {
      every k in 0..lanes { look_in(own, k) == look_in(own, 0) }
    }

    for plane in staged {
      if masks.bitmask_x64(k => plane[k] != plane[0]) != 0 { return false }
    }
  }

  true
}

// The lanes that light would have to darken, or shade to lighten. It's a quick way to skip them.
inline fn wrong_way(blend: Blend, copies: [Staged]) -> u64 {
  claim every k in 0..lanes {
    if has_bit(result, k) { not is_clean(looks_in(copies, k), blend) }
  }

  var wrong = u64(0)
  for staged in copies {
    for c in 0..3 {
      own = masks.bitmask_x64(k => is_wrong_way(blend, staged[3 + c][k], staged[c][k]))
      prove every k in 0..lanes {
        if has_bit(own, k) { not is_clean(looks_in(copies, k), blend) }
      } by {
        wrong_way_is_unclean(blend, copies, staged, k, c)
      }

      wrong |= own
    }
  }

  wrong
}

inline fn is_wrong_way(blend: Blend, under: u8, flat: u8) -> Bool {
  match blend {
    :normal => false
    :add => flat < under
    :multiply => flat > under
  }
}

inline fn search_vector(
  blend: Blend,
  edit paints: Row,
  copies: [Staged],
  v: VectorIndex,
  open: u64,
) -> Bool {
  claim every k in 0..lanes {
    if v * slots <= k < (v + 1) * slots {
      is_searched((old paints)[k], paints[k], blend, copies, k, has_bit(open, k))
    } else {
      paints[k] == (old paints)[k]
    }
  }

  claim result or paints == old paints

  wanted = u16.wrap(open >> (v * slots))
  if wanted == 0 { return false }
  found = if blend is :normal {
    search_near_fit(paints, copies, v, wanted)
  } else {
    search_from_least(blend, copies, v, wanted)
  }

  if found.exact == 0 { return false }
  var exact: [Pixel; slots] = [0; slots]
  for k in 0..slots {
    exact[k] = found.allowed.at(k).nearest_paint(blend, found.alphas[k], paints[v * slots + k])
  }

  prove every k in 0..slots {
    if has_bit(found.exact, k) {
      reproduces(looks_in(copies, v * slots + k), blend, exact[k], 0)
    }
  } by {
    products_decide(found.allowed.at(k), blend, copies, v * slots + k, exact[k])
  }

  for k in 0..slots {
    paints[v * slots + k] = if is_set(found.exact, k) { exact[k] } else { paints[v * slots + k] }
  }

  true
}

inline fn is_set(mask: u16, k: Slot) -> Bool {
  claim result == has_bit(mask, k)

  (mask >> k) & 1 == 1
}

// Takes the mask's lanes from `fresh`, and the others from `rest`.
inline fn merged(mask: u16, fresh: Levels, rest: Levels) -> Levels {
  claim every k in 0..slots {
    result[k] == if has_bit(mask, k) { fresh[k] } else { rest[k] }
  }

  var all: Levels = [0; slots]
  for k in 0..slots {
    all[k] = if is_set(mask, k) { fresh[k] } else { rest[k] }
  }

  all
}

// The products that all of one pixel's copies allow.
data Products { red: Span, green: Span, blue: Span }

inline fn Products.have_colors_at(self, alpha: Level) -> Bool {
  @red.has_color_at(alpha) & @green.has_color_at(alpha) & @blue.has_color_at(alpha)
}

// The copies may leave a color open, so it stays as near to the fit's effect as they allow.
inline fn Products.nearest_paint(self, blend: Blend, alpha: Level, fit: Pixel) -> Pixel {
  claim opacity(result) == alpha
  claim if @have_colors_at(alpha) { @allow(blend, result) }

  rgba(
    nearest_color(@red, blend, alpha, fit, 0),
    nearest_color(@green, blend, alpha, fit, 1),
    nearest_color(@blue, blend, alpha, fit, 2),
    alpha,
  )
}

inline fn nearest_color(
  allowed: Span,
  blend: Blend,
  alpha: Level,
  fit: Pixel,
  c: Channel,
) -> Level {
  claim if allowed.has_color_at(alpha) { allowed.has(product(blend, result, alpha)) }

  strength(blend, allowed.nearest_strength(alpha, opacity(fit) * strength(blend, level(fit, c))))
}

// A span for each lane of a vector.
data Spans { low: [Amount; slots], high: [Amount; slots] }

inline fn Spans.up_to(high: Amount) -> Spans { Spans { low: [0; slots], high: [high; slots] } }

inline fn Spans.at(self, k: Slot) -> Span { Span { low: @low[k], high: @high[k] } }

inline fn Spans.narrow(edit self, other: Spans) {
  claim every k in 0..slots {
    @low[k] == max((old self).low[k], other.low[k])
      and @high[k] == min((old self).high[k], other.high[k])
  }

  for k in 0..slots {
    (@low[k], @high[k]) = (max(@low[k], other.low[k]), min(@high[k], other.high[k]))
  }
}

// The products of each lane.
data Allowed { red: Spans, green: Spans, blue: Spans }

inline fn Allowed.at(self, k: Slot) -> Products {
  Products { red: @red.at(k), green: @green.at(k), blue: @blue.at(k) }
}

// Each of the `exact` lanes has colors at its opacity.
data Found { exact: u16, alphas: Levels, allowed: Allowed }

// Light and shade allow the same products at any opacity, and get the least that's exact.
inline fn search_from_least(blend: Blend, copies: [Staged], v: VectorIndex, wanted: u16) -> Found {
  proved require blend is not :normal
  claim result.is_of(blend, copies, v, wanted)

  allowed = all_allowed(blend, copies, v)
  found = least_opacities(blend, allowed, wanted)
  prove every k in 0..slots {
    has_bit(found.exact, k)
      == (has_bit(wanted, k) and is_clean(looks_in(copies, v * slots + k), blend))
  } by {
    colors_decide(allowed.at(k), blend, copies, v * slots + k, found.alphas[k])
    no_products_no_paint(allowed.at(k), blend, copies, v * slots + k)
  }

  found
}

inline fn least_opacities(blend: Blend, allowed: Allowed, wanted: u16) -> Found {
  claim result.allowed == allowed
  claim every k in 0..slots {
    if has_bit(result.exact, k) {
      has_bit(wanted, k) and allowed.at(k).have_colors_at(result.alphas[k])
    } else {
      not has_bit(wanted, k) or allowed.at(k).need(blend, 256)
    }
  }

  var alphas: Levels = [0; slots], chosen: Levels = [0; slots]
  for k in 0..slots { alphas[k] = allowed.at(k).least_opacity() }
  var open = wanted & masks.bitmask_x16(k => not allowed.at(k).has_empty_span()), exact = u16(0)
  while open != 0 {
    invariant every k in 0..slots {
      if has_bit(exact, k) {
        has_bit(wanted, k) and allowed.at(k).have_colors_at(chosen[k])
      } else if has_bit(open, k) {
        has_bit(wanted, k) and allowed.at(k).need(blend, alphas[k])
      } else {
        not has_bit(wanted, k) or allowed.at(k).need(blend, 256)
      }
    }

    // An opacity doesn't wait for the verdict on the last, so that their divisions can overlap.
    hits = open & masks.bitmask_x16(k => allowed.at(k).have_colors_at(alphas[k]))
    prove every k in 0..slots {
      if has_bit(open, k) and not has_bit(hits, k) { allowed.at(k).need(blend, alphas[k] + 1) }
    } by {
      no_colors_need_more(allowed.at(k), blend, alphas[k])
    }

    exact |= hits
    open &= ~hits & masks.bitmask_x16(k => alphas[k] < 255)
    chosen = merged(hits, alphas, chosen)
    for k in 0..slots { alphas[k] = min(alphas[k] + 1, 255) }
  }

  Found { exact, alphas: chosen, allowed }
}

inline fn all_allowed(blend: Blend, copies: [Staged], v: VectorIndex) -> Allowed {
  proved require blend is not :normal
  claim every k in 0..slots {
    every alpha: Level { result.at(k).are_of(blend, copies, v * slots + k, alpha) }
  }

  Allowed {
    red: allowed_in(blend, copies, v, 0),
    green: allowed_in(blend, copies, v, 1),
    blue: allowed_in(blend, copies, v, 2),
  }
}

inline fn allowed_in(blend: Blend, copies: [Staged], v: VectorIndex, c: Channel) -> Spans {
  proved require blend is not :normal
  claim every k in 0..slots {
    every alpha: Level {
      is_allowed(result.at(k), blend, copies, v * slots + k, c, alpha)
    }
  }

  var allowed = Spans.up_to(max_product)
  for i, staged in copies {
    // Each span has just the products that all the copies so far allow.
    invariant every k in 0..slots {
      every alpha: Level {
        is_allowed(allowed.at(k), blend, copies[..i], v * slots + k, c, alpha)
      }
    }

    spec before = allowed
    var own = Spans.up_to(0)
    for k in 0..slots {
      (flat, under) = (staged[c][v * slots + k], staged[3 + c][v * slots + k])
      span = if blend is :add { light_products(under, flat) } else { shade_products(under, flat) }
      (own.low[k], own.high[k]) = (span.low, span.high)
    }

    allowed.narrow(own)
    prove every k in 0..slots {
      every alpha: Level {
        is_allowed(allowed.at(k), blend, copies[..i + 1], v * slots + k, c, alpha)
      }
    } by {
      one_more_span(before.at(k), own.at(k), allowed.at(k), blend, copies, i, v * slots + k, c)
    }
  }

  allowed
}

inline fn Products.has_empty_span(self) -> Bool {
  (@red.low > @red.high) | (@green.low > @green.high) | (@blue.low > @blue.high)
}

// No strength is great enough for a lower one.
inline fn Products.least_opacity(self) -> Level {
  claim every blend: Blend { @need(blend, result) }

  min((max(max(@red.low, @green.low), max(@blue.low, 0)) + 254) / 255, 255)
}
