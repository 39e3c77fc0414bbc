// Why paint in one layer of a stack does what it would in that style alone.
part of stacking

spec fn is_like(a: Staged, b: Staged, k: Lane, tolerance: Int) -> Bool {
  opaque

  distance(look_in(a, k).flat, look_in(b, k).flat) <= tolerance
}

spec fn is_like_all(a: Staged, others: [Staged], k: Lane, tolerance: Int) -> Bool {
  every b in others { is_like(a, b, k, tolerance) }
}

// Whether the coat reproduces the copies where this style's paint does, and has its error.
spec fn acts_as(
  looks: [Look],
  effect: Effect,
  coat: Coat,
  blend: Blend,
  paint: Pixel,
  tolerance: Level,
) -> Bool {
  reproduces(looks, blend, paint, tolerance) == is_fit_within(looks, blend, tolerance)
    and stack_reproduces(looks, effect, coat, tolerance) == is_fit_within(looks, blend, tolerance)
    and error_of(looks, blend, paint) == fit_error(looks, blend)
    and stack_error(looks, effect, coat) == fit_error(looks, blend)
}

proof fn alone_decides(
  looks: [Look],
  effect: Effect,
  lower: Pixel,
  upper: Pixel,
  tolerance: Level,
) {
  require is_paint_for(looks, effect, lower), is_paint_for(looks, :normal, upper)
  claim acts_as(looks, effect, Coat { lower }, effect, lower, tolerance)
  claim acts_as(looks, effect, Coat { upper }, :normal, upper, tolerance)

  paint_decides(looks, effect, lower, tolerance)
  paint_decides(looks, :normal, upper, tolerance)
  prove every look in looks {
    stacked_on(look.background, effect, Coat { lower }) == effect.flatten(lower, look.background)
      and stacked_on(look.background, effect, Coat { upper })
        == Blend.normal.flatten(upper, look.background)
  } by {
    clear_layer_does_nothing(look.background, effect, Coat { lower })
    clear_layer_does_nothing(look.background, effect, Coat { upper })
  }
}

proof fn clear_layer_does_nothing(background: Pixel, effect: Effect, coat: Coat) {
  claim if opacity(coat.upper) == 0 {
    stacked_on(background, effect, coat) == effect.flatten(coat.lower, background)
  }

  claim if opacity(coat.lower) == 0 {
    stacked_on(background, effect, coat) == Blend.normal.flatten(coat.upper, background)
  }
}
