// What the spec's rules mean at one pixel. The command's claims are all in these terms, and none of
// its code calls them. `fitted` is the least-squares paint, which fit.stet explains.
part proofs/rules

import ./blend { Blend }
import ./fit { fitted }
import ./pixel { Level, Pixel, distance, level, opacity, squared_distance, transparent }
import ./style { Coat, Effect }

// One pixel of a copy, and the same pixel of its background. A pixel has a look for each copy.
pub data Look { flat: Pixel, background: Pixel }

// Whether no two backgrounds differ by as much as the contrast that's needed.
pub spec fn are_alike(looks: [Look], min_contrast: Int) -> Bool {
  every a in looks {
    every b in looks { distance(a.background, b.background) < min_contrast }
  }
}

// Whether each background by itself comes within so many levels of its copy.
pub spec fn is_bare(looks: [Look], levels: Int) -> Bool {
  every look in looks { distance(look.flat, look.background) <= levels }
}

// Whether this paint, laid on each background, comes within the tolerance of that copy.
pub spec fn reproduces(looks: [Look], blend: Blend, paint: Pixel, tolerance: Int) -> Bool {
  every look in looks {
    distance(blend.flatten(paint, look.background), look.flat) <= tolerance
  }
}

// Whether the copies are clean in this style: some paint reproduces them all exactly.
pub spec fn is_clean(looks: [Look], blend: Blend) -> Bool {
  any paint: Pixel { reproduces(looks, blend, paint, 0) }
}

// Whether it has equal red, green and blue, at any opacity, and reproduces the copies exactly as
// shade.
pub spec fn is_exact_gray(looks: [Look], paint: Pixel) -> Bool {
  level(paint, 0) == level(paint, 1) == level(paint, 2) and reproduces(looks, :multiply, paint, 0)
}

pub spec fn has_exact_gray(looks: [Look]) -> Bool {
  any paint: Pixel { is_exact_gray(looks, paint) }
}

// This paint's squared error, summed over each channel of each copy.
pub spec fn error_of(looks: [Look], blend: Blend, paint: Pixel) -> Int {
  looks.sum(look => Int(squared_distance(blend.flatten(paint, look.background), look.flat)))
}

// A pixel's paint is its fit, unless that isn't exact and other paint is. Then it's exact.
// But shade is an exact gray wherever there is one.
pub spec fn is_paint_for(looks: [Look], blend: Blend, paint: Pixel) -> Bool {
  opaque

  fit = fitted(blend, looks)
  if blend is :multiply and has_exact_gray(looks) {
    is_exact_gray(looks, paint)
  } else if is_clean(looks, blend) and not reproduces(looks, blend, fit, 0) {
    reproduces(looks, blend, paint, 0)
  } else {
    paint == fit
  }
}

// Whether that paint comes within the tolerance of each copy.
pub spec fn is_fit_within(own: [Look], blend: Blend, tolerance: Int) -> Bool {
  is_clean(own, blend) or reproduces(own, blend, fitted(blend, own), tolerance)
}

// That paint's squared error.
pub spec fn fit_error(own: [Look], blend: Blend) -> Int {
  if is_clean(own, blend) { 0 } else { error_of(own, blend, fitted(blend, own)) }
}

// Whether the copies are all within so many levels of each other, as they are under solid paint.
pub spec fn are_copies_alike(looks: [Look], levels: Int) -> Bool {
  every a in looks {
    every b in looks { distance(a.flat, b.flat) <= levels }
  }
}

// A stack's effect is laid on first and rounded, and then its normal paint.
pub spec fn stacked_on(background: Pixel, effect: Effect, coat: Coat) -> Pixel {
  Blend.normal.flatten(coat.upper, effect.flatten(coat.lower, background))
}

pub spec fn stack_reproduces(looks: [Look], effect: Effect, coat: Coat, tolerance: Int) -> Bool {
  every look in looks {
    distance(stacked_on(look.background, effect, coat), look.flat) <= tolerance
  }
}

pub spec fn is_clean_stack(looks: [Look], effect: Effect) -> Bool {
  any coat: Coat { stack_reproduces(looks, effect, coat, 0) }
}

pub spec fn stack_error(looks: [Look], effect: Effect, coat: Coat) -> Int {
  looks.sum(look => Int(squared_distance(stacked_on(look.background, effect, coat), look.flat)))
}

// What a stack makes of one pixel.
pub spec data Choice { coat: Coat, is_kept: Bool, error: Int }

// Whether it's the first that fits of the effect alone, normal paint alone and paint in both, or of
// the first two the other way round where the copies are alike, or only normal paint is exact.
// An exact pair is never missed at a tolerance of 2 or more.
pub spec fn Choice.is_right(self, looks: [Look], effect: Effect, tolerance: Level) -> Bool {
  opaque

  effect_fits = is_fit_within(looks, effect, tolerance)
  normal_fits = is_fit_within(looks, :normal, tolerance)
  is_normal_first =
    are_copies_alike(looks, tolerance) or (is_clean(looks, :normal) and not is_clean(looks, effect))
  has_right_paint = if normal_fits and (is_normal_first or not effect_fits) {
    @is_kept and @coat.lower == transparent and is_paint_for(looks, :normal, @coat.upper)
  } else if effect_fits {
    @is_kept and @coat.upper == transparent and is_paint_for(looks, effect, @coat.lower)
  } else if @is_kept {
    opacity(@coat.lower) > 0 and 0 < opacity(@coat.upper) < 255
  } else {
    tolerance < 2 or not is_clean_stack(looks, effect)
  }

  has_right_paint
    and if @is_kept {
      stack_reproduces(looks, effect, @coat, tolerance)
        and @error == stack_error(looks, effect, @coat)
    } else {
      @error == min(fit_error(looks, effect), fit_error(looks, :normal))
    }
}
