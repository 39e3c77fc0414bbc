// Why it doesn't matter which exact paint a pixel gets: it fits as well, and has the same error.
part of rules

pub proof fn exact_paint_has_no_error(own: [Look], blend: Blend, paint: Pixel) {
  claim error_of(own, blend, paint) >= 0
  claim (error_of(own, blend, paint) == 0) == reproduces(own, blend, paint, 0)

  prove every look in own {
    (squared_distance(blend.flatten(paint, look.background), look.flat) == 0)
      == (distance(blend.flatten(paint, look.background), look.flat) <= 0)
  } by {
    zero_distances_agree(blend.flatten(paint, look.background), look.flat)
  }
}

proof fn zero_distances_agree(a: Pixel, b: Pixel) {
  claim squared_distance(a, b) >= 0 and (squared_distance(a, b) == 0) == (distance(a, b) == 0)
}

pub proof fn paint_decides(own: [Look], blend: Blend, paint: Pixel, tolerance: Level) {
  require is_paint_for(own, blend, paint)
  claim reproduces(own, blend, paint, tolerance) == is_fit_within(own, blend, tolerance)
  claim error_of(own, blend, paint) == fit_error(own, blend)

  exact_paint_has_no_error(own, blend, paint)
}
