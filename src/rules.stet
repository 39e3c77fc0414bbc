// What the spec's rules mean at one pixel. The command's claims are all in these terms, and none of
// its code calls them.
import ./blend { Blend }
import ./pixel { Pixel, distance, level, squared_distance }
import ./style { Coat, Effect }

// One pixel of a copy, and the same pixel of its background. A pixel has a look for each copy.
pub data Look { flat: Pixel, background: Pixel }

// Whether no two backgrounds differ by as much as the contrast that's needed.
pub spec fn are_alike(looks: [Look], min_contrast: Int) -> Bool {
  every a in looks {
    every b in looks { distance(a.background, b.background) < min_contrast }
  }
}

// Whether each background by itself comes within so many levels of its copy.
pub spec fn is_bare(looks: [Look], levels: Int) -> Bool {
  every look in looks { distance(look.flat, look.background) <= levels }
}

// Whether this paint, laid on each background, comes within the tolerance of that copy.
pub spec fn reproduces(looks: [Look], blend: Blend, paint: Pixel, tolerance: Int) -> Bool {
  every look in looks {
    distance(blend.flatten(paint, look.background), look.flat) <= tolerance
  }
}

// Whether the copies are clean in this style: some paint reproduces them all exactly.
pub spec fn is_clean(looks: [Look], blend: Blend) -> Bool {
  any paint: Pixel { reproduces(looks, blend, paint, 0) }
}

// Whether it has equal red, green and blue, at any opacity, and reproduces the copies exactly as
// shade.
pub spec fn is_exact_gray(looks: [Look], paint: Pixel) -> Bool {
  level(paint, 0) == level(paint, 1) == level(paint, 2) and reproduces(looks, :multiply, paint, 0)
}

pub spec fn has_exact_gray(looks: [Look]) -> Bool {
  any paint: Pixel { is_exact_gray(looks, paint) }
}

// This paint's squared error, summed over each channel of each copy.
pub spec fn error_of(looks: [Look], blend: Blend, paint: Pixel) -> Int {
  looks.sum(look => Int(squared_distance(blend.flatten(paint, look.background), look.flat)))
}

// Whether the copies are all within so many levels of each other, as they are under solid paint.
pub spec fn are_copies_alike(looks: [Look], levels: Int) -> Bool {
  every a in looks {
    every b in looks { distance(a.flat, b.flat) <= levels }
  }
}

// A stack's effect is laid on first and rounded, and then its normal paint.
pub spec fn stacked_on(background: Pixel, effect: Effect, coat: Coat) -> Pixel {
  Blend.normal.flatten(coat.upper, effect.flatten(coat.lower, background))
}

pub spec fn stack_reproduces(looks: [Look], effect: Effect, coat: Coat, tolerance: Int) -> Bool {
  every look in looks {
    distance(stacked_on(look.background, effect, coat), look.flat) <= tolerance
  }
}

pub spec fn is_clean_stack(looks: [Look], effect: Effect) -> Bool {
  any coat: Coat { stack_reproduces(looks, effect, coat, 0) }
}

pub spec fn stack_error(looks: [Look], effect: Effect, coat: Coat) -> Int {
  looks.sum(look => Int(squared_distance(stacked_on(look.background, effect, coat), look.flat)))
}
