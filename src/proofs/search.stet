// Why the spans hold just the products of exact paint, and why no opacity that's skipped has any.
part of search

// Whether this color reproduces one channel of each copy.
spec fn matches(
  blend: Blend,
  copies: [Staged],
  k: Lane,
  c: Channel,
  color: Level,
  alpha: Level,
) -> Bool {
  opaque

  every staged in copies { blend.mix(color, alpha, staged[3 + c][k]) == staged[c][k] }
}

proof fn channels_decide(blend: Blend, copies: [Staged], k: Lane, paint: Pixel) {
  claim reproduces(looks_in(copies, k), blend, paint, 0) == every c in 0..3 {
    matches(blend, copies, k, c, level(paint, c), opacity(paint))
  }
}

proof fn wrong_way_is_unclean(blend: Blend, copies: [Staged], staged: Staged, k: Lane, c: Channel) {
  require copies.has(staged), is_wrong_way(blend, staged[3 + c][k], staged[c][k])
  claim not is_clean(looks_in(copies, k), blend)

  prove every paint: Pixel { not reproduces(looks_in(copies, k), blend, paint, 0) } by {
    channels_decide(blend, copies, k, paint)
  }
}

// Whether the span has just the products of the colors that match at this opacity.
spec fn is_allowed(
  span: Span,
  blend: Blend,
  copies: [Staged],
  k: Lane,
  c: Channel,
  alpha: Level,
) -> Bool {
  opaque

  every color: Level {
    span.has(product(blend, color, alpha)) == matches(blend, copies, k, c, color, alpha)
  }
}

proof fn one_more_span(
  before: Span,
  own: Span,
  both: Span,
  blend: Blend,
  copies: [Staged],
  i: Int,
  k: Lane,
  c: Channel,
) {
  require 0 <= i < copies.size, own.turns(blend, copies[i][3 + c][k], copies[i][c][k])
  require every alpha: Level { is_allowed(before, blend, copies[..i], k, c, alpha) }
  require both.low == max(before.low, own.low), both.high == min(before.high, own.high)
  claim every alpha: Level { is_allowed(both, blend, copies[..i + 1], k, c, alpha) }
}

spec fn Products.are_of(self, blend: Blend, copies: [Staged], k: Lane, alpha: Level) -> Bool {
  is_allowed(@red, blend, copies, k, 0, alpha)
    and is_allowed(@green, blend, copies, k, 1, alpha)
    and is_allowed(@blue, blend, copies, k, 2, alpha)
}

spec fn Products.allow(self, blend: Blend, paint: Pixel) -> Bool {
  @red.has(product(blend, level(paint, 0), opacity(paint)))
    and @green.has(product(blend, level(paint, 1), opacity(paint)))
    and @blue.has(product(blend, level(paint, 2), opacity(paint)))
}

// Whether they allow no paint with less than this opacity.
spec fn Products.need(self, blend: Blend, least: Int) -> Bool {
  opaque

  every paint: Pixel {
    if @allow(blend, paint) { opacity(paint) >= least }
  }
}

proof fn no_colors_need_more(own: Products, blend: Blend, alpha: Level) {
  require own.need(blend, alpha), not own.have_colors_at(alpha)
  claim own.need(blend, alpha + 1)

  prove every paint: Pixel {
    if opacity(paint) == alpha { not own.allow(blend, paint) }
  }
}

proof fn products_decide(own: Products, blend: Blend, copies: [Staged], k: Lane, paint: Pixel) {
  require own.are_of(blend, copies, k, opacity(paint))
  claim reproduces(looks_in(copies, k), blend, paint, 0) == own.allow(blend, paint)

  channels_decide(blend, copies, k, paint)
}

proof fn colors_decide(own: Products, blend: Blend, copies: [Staged], k: Lane, alpha: Level) {
  require own.are_of(blend, copies, k, alpha)
  claim if own.have_colors_at(alpha) { is_clean(looks_in(copies, k), blend) }

  products_decide(own, blend, copies, k, own.nearest_paint(blend, alpha, 0))
}

proof fn no_products_no_paint(own: Products, blend: Blend, copies: [Staged], k: Lane) {
  require every alpha: Level { own.are_of(blend, copies, k, alpha) }
  claim if own.need(blend, 256) { not is_clean(looks_in(copies, k), blend) }

  prove every paint: Pixel {
    reproduces(looks_in(copies, k), blend, paint, 0) == own.allow(blend, paint)
  } by {
    products_decide(own, blend, copies, k, paint)
  }
}

// Whether it has an opacity for each wanted lane that's clean, and for no other.
spec fn Found.is_of(self, blend: Blend, copies: [Staged], v: VectorIndex, wanted: u16) -> Bool {
  every k in 0..slots {
    has_bit(@exact, k) == (has_bit(wanted, k) and is_clean(looks_in(copies, v * slots + k), blend))
      and if has_bit(@exact, k) {
        @allowed.at(k).are_of(blend, copies, v * slots + k, @alphas[k])
          and @allowed.at(k).have_colors_at(@alphas[k])
      }
  }
}

// Whether the span has just the products of the grays that are exact.
spec fn has_just_grays(span: Span, copies: [Staged], k: Lane) -> Bool {
  opaque

  every paint: Pixel {
    is_exact_gray(looks_in(copies, k), paint) == is_gray_in(span, paint)
  }
}

spec fn Spans.are_grays_of(self, copies: [Staged], v: VectorIndex) -> Bool {
  every k in 0..slots { has_just_grays(@at(k), copies, v * slots + k) }
}

proof fn common_products_decide(own: Products, common: Span, copies: [Staged], k: Lane) {
  require every alpha: Level { own.are_of(:multiply, copies, k, alpha) }
  require common.low == max(max(own.red.low, own.green.low), own.blue.low)
  require common.high == min(min(own.red.high, own.green.high), own.blue.high)
  claim has_just_grays(common, copies, k)

  prove every paint: Pixel {
    is_exact_gray(looks_in(copies, k), paint) == is_gray_in(common, paint)
  } by {
    products_decide(own, :multiply, copies, k, paint)
  }
}

proof fn no_products_no_gray(span: Span, copies: [Staged], k: Lane) {
  require has_just_grays(span, copies, k)
  claim if Products { red: span, green: span, blue: span }.need(:multiply, 256) {
    not has_exact_gray(looks_in(copies, k))
  }
}

// An opacity's place in the order in which they're tried.
spec fn rank(alpha: Int, best: Int) -> Int {
  if alpha > best { 2 * (alpha - best) - 1 } else { 2 * (best - alpha) }
}

// Whether any exact paint has an opacity that's in the window, and that doesn't come before
// `alpha`.
spec fn is_left(window: Span, alpha: Level, best: Level, copies: [Staged], k: Lane) -> Bool {
  opaque

  every paint: Pixel {
    if reproduces(looks_in(copies, k), :normal, paint, 0) {
      window.has(opacity(paint)) and rank(opacity(paint), best) >= rank(alpha, best)
    }
  }
}

// Whether they have the products that match at this opacity, and bound those at any other.
spec fn Extremes.are_of(self, copies: [Staged], k: Lane, c: Channel, alpha: Level) -> Bool {
  opaque

  is_allowed(@span(), :normal, copies, k, c, alpha) and every color: Level {
    every other: Level {
      if matches(:normal, copies, k, c, color, other) {
        @bound(product(:normal, color, other), other - alpha)
      }
    }
  }
}

spec fn Extremes.bound(self, own: Int, steps: Int) -> Bool {
  @span().low + steps * under_of(@most) <= own <= @span().high + steps * under_of(@least)
}

proof fn ink_decides(under: Level, flat: Level, alpha: Level, color: Level, other: Level) {
  spec own = ink(under, flat, alpha)
  claim (Blend.normal.mix(color, other, under) == flat)
    == Extremes { most: own, least: own }.bound(product(:normal, color, other), other - alpha)
}

proof fn one_more_ink(
  before: Extremes,
  both: Extremes,
  copies: [Staged],
  i: Int,
  k: Lane,
  c: Channel,
  alpha: Level,
) {
  require 0 <= i < copies.size, before.are_of(copies[..i], k, c, alpha)

  spec own = ink(copies[i][3 + c][k], copies[i][c][k], alpha)

  require both.most == max(before.most, own), both.least == min(before.least, own)

  claim both.are_of(copies[..i + 1], k, c, alpha)

  prove every color: Level {
    every other: Level {
      if matches(:normal, copies[..i + 1], k, c, color, other) {
        both.bound(product(:normal, color, other), other - alpha)
      }
    }
  } by {
    ink_decides(copies[i][3 + c][k], copies[i][c][k], alpha, color, other)
  }

  prove every color: Level {
    both.span().has(product(:normal, color, alpha))
      == matches(:normal, copies[..i + 1], k, c, color, alpha)
  } by {
    ink_decides(copies[i][3 + c][k], copies[i][c][k], alpha, color, alpha)
  }
}

proof fn narrowing_loses_none(
  own: Extremes,
  copies: [Staged],
  k: Lane,
  c: Channel,
  alpha: Level,
  paint: Pixel,
) {
  require own.are_of(copies, k, c, alpha), reproduces(looks_in(copies, k), :normal, paint, 0)
  claim own.opacities(alpha).has(opacity(paint))

  channels_decide(:normal, copies, k, paint)
  prove own.bound(product(:normal, level(paint, c), opacity(paint)), opacity(paint) - alpha)
}

// If this opacity has no colors, any exact paint is at the next one or later.
proof fn next_skips_none(
  own: Products,
  window: Span,
  alpha: Level,
  best: Level,
  copies: [Staged],
  k: Lane,
) {
  require own.are_of(:normal, copies, k, alpha), is_left(window, alpha, best, copies, k)

  spec next = next_opacity(alpha, best, window)
  claim if not own.have_colors_at(alpha) {
    if next != alpha {
      is_left(window, next, best, copies, k)
    } else {
      not is_clean(looks_in(copies, k), :normal)
    }
  }

  prove every paint: Pixel {
    if not own.have_colors_at(alpha) and reproduces(looks_in(copies, k), :normal, paint, 0) {
      next != alpha and rank(opacity(paint), best) >= rank(next, best)
    }
  } by {
    if opacity(paint) == alpha { products_decide(own, :normal, copies, k, paint) }
    prove opacity(paint) != alpha
  }
}
