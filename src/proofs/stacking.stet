// Why paint in one layer of a stack does what it would in that style alone.
part of stacking

spec fn is_like(a: Staged, b: Staged, k: Lane, tolerance: Int) -> Bool {
  opaque

  distance(look_in(a, k).flat, look_in(b, k).flat) <= tolerance
}

spec fn is_like_all(a: Staged, others: [Staged], k: Lane, tolerance: Int) -> Bool {
  every b in others { is_like(a, b, k, tolerance) }
}

// Whether the coat reproduces the copies where this style's paint does, and has its error.
spec fn acts_as(
  looks: [Look],
  effect: Effect,
  coat: Coat,
  blend: Blend,
  paint: Pixel,
  tolerance: Level,
) -> Bool {
  reproduces(looks, blend, paint, tolerance) == is_fit_within(looks, blend, tolerance)
    and stack_reproduces(looks, effect, coat, tolerance) == is_fit_within(looks, blend, tolerance)
    and error_of(looks, blend, paint) == fit_error(looks, blend)
    and stack_error(looks, effect, coat) == fit_error(looks, blend)
    and fit_error(looks, blend) >= 0
    and (fit_error(looks, blend) == 0) == is_clean(looks, blend)
}

proof fn alone_decides(
  looks: [Look],
  effect: Effect,
  lower: Pixel,
  upper: Pixel,
  tolerance: Level,
) {
  require is_paint_for(looks, effect, lower), is_paint_for(looks, :normal, upper)
  claim acts_as(looks, effect, Coat { lower }, effect, lower, tolerance)
  claim acts_as(looks, effect, Coat { upper }, :normal, upper, tolerance)

  paint_decides(looks, effect, lower, tolerance)
  paint_decides(looks, :normal, upper, tolerance)
  exact_paint_has_no_error(looks, effect, lower)
  exact_paint_has_no_error(looks, :normal, upper)
  prove every look in looks {
    stacked_on(look.background, effect, Coat { lower }) == effect.flatten(lower, look.background)
      and stacked_on(look.background, effect, Coat { upper })
        == Blend.normal.flatten(upper, look.background)
  }
}

proof fn one_layer_shows(background: Pixel, effect: Effect, coat: Coat) {
  claim if opacity(coat.upper) == 0 {
    stacked_on(background, effect, coat) == effect.flatten(coat.lower, background)
  }

  claim if opacity(coat.lower) == 0 or opacity(coat.upper) == 255 {
    stacked_on(background, effect, coat) == Blend.normal.flatten(coat.upper, background)
  }
}

proof fn clean_stack_is_found(looks: [Look], effect: Effect) {
  claim if is_clean_stack(looks, effect) {
    is_clean(looks, effect) or is_clean(looks, :normal) or has_exact_pair(looks, effect)
  }

  prove every coat: Coat {
    if stack_reproduces(looks, effect, coat, 0) {
      reproduces(looks, effect, coat.lower, 0)
        or reproduces(looks, :normal, coat.upper, 0)
        or is_exact_pair(coat, looks, effect)
    }
  } by {
    prove every look in looks {
      redone = stacked_on(look.background, effect, coat)
      (opacity(coat.upper) != 0 or redone == effect.flatten(coat.lower, look.background))
        and (opacity(coat.upper) != 255
          or redone == Blend.normal.flatten(coat.upper, look.background))
    } by {
      one_layer_shows(look.background, effect, coat)
    }
  }
}
