// From what each band and each fragment knows of itself, to the whole pictures.
part of guarantees

proof fn mark_is_from_band(recovery: Recovery, stack: Stack, limits: Limits, x: Int, y: Int) {
  require is_made_from(recovery, stack, limits), is_on_map(recovery, x, y)

  spec band = recovery.bands[y]
  claim recovery.map[y][x] == Int(mark_for(band, recovery.layers, x, y))
  claim band.is_unknown(x, y) == are_alike(looks(stack, x, y), limits.min_contrast)
  claim if is_marked(recovery, x, y, :clear) { is_bare(looks(stack, x, y), limits.tolerance) }
}

proof fn pixel_is_drawn(layer: Layer, x: Int, y: Int) {
  claim if has_pixel(layer.marks.recovered, x, y) {
    is_in_piece(layer.piece.fragments, x, y)
      and is_kept_at(dabs_of(layer.piece.fragments, layer.style), x, y, Coat {
        upper: paint_at(layer, x, y),
      })
  } else {
    paint_at(layer, x, y) == transparent
  }
}

proof fn recovered_paint_reproduces(layer: Layer, stack: Stack, limits: Limits, x: Int, y: Int) {
  require are_made_from(layer.piece.fragments, stack, limits),
    has_pixel(layer.marks.recovered, x, y)
  claim is_in_piece(layer.piece.fragments, x, y) and 0 <= x < stack.width and 0 <= y < stack.height
  claim is_paint_for(looks(stack, x, y), layer.file.style.top, paint_at(layer, x, y))
  claim not are_alike(looks(stack, x, y), limits.min_contrast)
  claim reproduces(
    looks(stack, x, y),
    layer.file.style.top,
    paint_at(layer, x, y),
    limits.tolerance,
  )

  pixel_is_drawn(layer, x, y)
  dabs_are_true(layer.piece.fragments, layer.style, layer.file.style.top, stack, limits)
  if layer.piece.fragments.first_where(own => has_pixel(own.runs, x, y)) is some(fragment) {
    prove fragment.band.is_graphic(x, y)
      and fragment.band.has(x, y)
      and not fragment.band.is_unknown(x, y)
  }
}

spec fn is_true_of(dab: Dab, blend: Blend, stack: Stack, limits: Limits) -> Bool {
  own = looks(stack, dab.point.x, dab.point.y)
  is_paint_for(own, blend, dab.coat.upper)
    and dab.is_kept == is_fit_within(own, blend, limits.tolerance)
    and dab.error == fit_error(own, blend)
}

proof fn exact_paint_has_no_error(own: [Look], blend: Blend, paint: Pixel) {
  claim error_of(own, blend, paint) >= 0
  claim (error_of(own, blend, paint) == 0) == reproduces(own, blend, paint, 0)

  prove every look in own {
    (squared_distance(blend.flatten(paint, look.background), look.flat) == 0)
      == (distance(blend.flatten(paint, look.background), look.flat) <= 0)
  } by {
    zero_distances_agree(blend.flatten(paint, look.background), look.flat)
  }
}

proof fn zero_distances_agree(a: Pixel, b: Pixel) {
  claim squared_distance(a, b) >= 0 and (squared_distance(a, b) == 0) == (distance(a, b) == 0)
}

proof fn paint_decides(own: [Look], blend: Blend, paint: Pixel, tolerance: Level) {
  require is_paint_for(own, blend, paint)
  claim reproduces(own, blend, paint, tolerance) == is_fit_within(own, blend, tolerance)
  claim error_of(own, blend, paint) == fit_error(own, blend)

  exact_paint_has_no_error(own, blend, paint)
}

proof fn dabs_are_true(
  fragments: [Fragment],
  style: Int,
  blend: Blend,
  stack: Stack,
  limits: Limits,
) {
  require are_made_from(fragments, stack, limits)
  require every own in fragments {
    0 <= style < own.paintings.size and own.paintings[style].style == single(blend)
  }

  claim every dab in dabs_of(fragments, style) { is_true_of(dab, blend, stack, limits) }

  prove every own in fragments {
    every n, dab in dabs_in(own, style) { is_true_of(dab, blend, stack, limits) }
  } by {
    points_are_in_runs(own.runs)
    prove dab.point == points_of(own.runs)[n] and dab.is_true(own.band, single(blend))
    prove has_pixel(own.runs, dab.point.x, dab.point.y)
    prove own.band.is_graphic(dab.point.x, dab.point.y) and own.band.has(dab.point.x, dab.point.y)
    paint_decides(looks(stack, dab.point.x, dab.point.y), blend, dab.coat.upper, limits.tolerance)
  }
}

proof fn points_are_in_runs(runs: [Run]) {
  claim every point in points_of(runs) { has_pixel(runs, point.x, point.y) }
}

proof fn dabs_follow_runs(fragments: [Fragment], style: Int) {
  require every own in fragments { 0 <= style < own.paintings.size }
  claim dabs_of(fragments, style).map(dab => dab.point)
    == points_of(fragments.flat_map(own => own.runs))

  if fragments.last() is some(last) {
    rest = fragments[..fragments.size - 1]
    dabs_follow_runs(rest, style)
    prove dabs_in(last, style).map(dab => dab.point) == points_of(last.runs)
  }
}

proof fn error_is_true_sum(layer: Layer, stack: Stack, limits: Limits, style: Int) {
  require are_made_from(layer.piece.fragments, stack, limits), 0 <= style < layer.file.trials.size

  spec trial = layer.file.trials[style]
  claim trial.squared_error == piece_error(layer, stack, trial.style.top)

  dabs_are_true(layer.piece.fragments, style, trial.style.top, stack, limits)
  dabs_follow_runs(layer.piece.fragments, style)
}

proof fn no_error_no_mismatch(layer: Layer, stack: Stack, limits: Limits) {
  require are_made_from(layer.piece.fragments, stack, limits)
  require layer.file.trials[layer.style].squared_error <= 0
  claim every x: Int {
    every y: Int { not has_pixel(layer.marks.mismatched, x, y) }
  }

  spec dabs = dabs_of(layer.piece.fragments, layer.style)
  dabs_are_true(layer.piece.fragments, layer.style, layer.file.style.top, stack, limits)
  prove every dab in dabs { dab.error >= 0 and (dab.error > 0 or dab.is_kept) } by {
    own = looks(stack, dab.point.x, dab.point.y)
    exact_paint_has_no_error(own, layer.file.style.top, fitted(layer.file.style.top, own))
  }
}
