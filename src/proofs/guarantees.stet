// From what each band and each fragment knows of itself, to the whole pictures.
part of guarantees

proof fn mark_is_from_band(recovery: Recovery, copies: Copies, limits: Limits, x: Int, y: Int) {
  require is_made_from(recovery, copies, limits), is_on_map(recovery, x, y)

  spec band = recovery.bands[y]
  claim recovery.map[y][x] == Int(mark_for(band, recovery.layers, x, y))
  claim band.is_unknown(x, y) == are_alike(looks(copies, x, y), limits.min_contrast)
  claim if is_marked(recovery, x, y, :clear) { is_bare(looks(copies, x, y), limits.tolerance) }
}

proof fn pixel_is_drawn(layer: Layer, x: Int, y: Int) {
  claim if has_pixel(layer.marks.recovered, x, y) {
    is_in_piece(layer.piece.fragments, x, y)
      and is_kept_at(
        dabs_of(layer.piece.fragments, layer.painting_index),
        x,
        y,
        coat_at(layer, x, y),
      )
  } else {
    coat_at(layer, x, y) == Coat {}
  }
}

proof fn recovered_paint_reproduces(layer: Layer, copies: Copies, limits: Limits, x: Int, y: Int) {
  require are_made_from(layer.piece.fragments, copies, limits),
    has_pixel(layer.marks.recovered, x, y)
  claim is_in_piece(layer.piece.fragments, x, y)
    and 0 <= x < copies.width
    and 0 <= y < copies.height
  claim is_coat_for(looks(copies, x, y), layer.file.style, coat_at(layer, x, y), limits.tolerance)
  claim not are_alike(looks(copies, x, y), limits.min_contrast)
  claim coat_reproduces(
    looks(copies, x, y),
    layer.file.style,
    coat_at(layer, x, y),
    limits.tolerance,
  )

  pixel_is_drawn(layer, x, y)
  dabs_are_true(layer.piece.fragments, layer.painting_index, layer.file.style, copies, limits)
  if layer.piece.fragments.first_where(own => has_pixel(own.runs, x, y)) is some(fragment) {
    prove fragment.band.is_graphic(x, y)
      and fragment.band.has(x, y)
      and not fragment.band.is_unknown(x, y)
  }
}

proof fn mismatched_is_beyond(layer: Layer, copies: Copies, limits: Limits, x: Int, y: Int) {
  require are_made_from(layer.piece.fragments, copies, limits),
    has_pixel(layer.marks.mismatched, x, y)
  claim is_in_piece(layer.piece.fragments, x, y)
  claim is_beyond(looks(copies, x, y), layer.file.style, limits.tolerance)

  dabs_are_true(layer.piece.fragments, layer.painting_index, layer.file.style, copies, limits)
  prove is_missed_at(dabs_of(layer.piece.fragments, layer.painting_index), x, y)
    and layer.marks.has(x, y)
}

// What follows from `is_true_of`, in any style.
spec fn is_sound(dab: Dab, style: Style, copies: Copies, limits: Limits) -> Bool {
  own = looks(copies, dab.point.x, dab.point.y)
  dab.error >= 0
    and if dab.is_kept {
      is_coat_for(own, style, dab.coat, limits.tolerance)
        and coat_reproduces(own, style, dab.coat, limits.tolerance)
    } else {
      dab.error > 0 and is_beyond(own, style, limits.tolerance)
    }
}

proof fn true_dab_is_sound(dab: Dab, style: Style, copies: Copies, limits: Limits) {
  require is_true_of(dab, style, copies, limits)
  claim is_sound(dab, style, copies, limits)

  own = looks(copies, dab.point.x, dab.point.y)
  exact_paint_has_no_error(own, style.top, fitted(style.top, own))
  if style.effect is some(effect) {
    exact_paint_has_no_error(own, effect, fitted(effect, own))
    prove stack_error(own, effect, dab.coat) >= 0
  }
}

proof fn dabs_are_true(
  fragments: [Fragment],
  painting_index: Int,
  style: Style,
  copies: Copies,
  limits: Limits,
) {
  require are_made_from(fragments, copies, limits)
  require every own in fragments {
    0 <= painting_index < own.paintings.size and own.paintings[painting_index].style == style
  }

  claim every dab in dabs_of(fragments, painting_index) { is_true_of(dab, style, copies, limits) }
  claim every dab in dabs_of(fragments, painting_index) {
    is_sound(dab, style, copies, limits)
  } by {
    true_dab_is_sound(dab, style, copies, limits)
  }

  prove every own in fragments {
    every n, dab in dabs_in(own, painting_index) { is_true_of(dab, style, copies, limits) }
  } by {
    points_are_in_runs(own.runs)
    prove dab.point == points_of(own.runs)[n] and dab.is_true(own.band, style)
    prove has_pixel(own.runs, dab.point.x, dab.point.y)
    prove own.band.is_graphic(dab.point.x, dab.point.y) and own.band.has(dab.point.x, dab.point.y)
    if style.effect is none {
      paint_decides(
        looks(copies, dab.point.x, dab.point.y),
        style.top,
        dab.coat.upper,
        limits.tolerance,
      )
    }
  }
}

proof fn points_are_in_runs(runs: [Run]) {
  claim every point in points_of(runs) { has_pixel(runs, point.x, point.y) }
}

proof fn dabs_follow_runs(fragments: [Fragment], painting_index: Int) {
  require every own in fragments { 0 <= painting_index < own.paintings.size }
  claim dabs_of(fragments, painting_index).map(dab => dab.point)
    == points_of(fragments.flat_map(own => own.runs))

  if fragments.last() is some(last) {
    rest = fragments[..fragments.size - 1]
    dabs_follow_runs(rest, painting_index)
    prove dabs_in(last, painting_index).map(dab => dab.point) == points_of(last.runs)
  }
}

proof fn error_is_true(layer: Layer, copies: Copies, limits: Limits, trial: Trial) {
  require are_made_from(layer.piece.fragments, copies, limits), layer.file.trials.has(trial)
  claim is_true_error(layer, copies, limits, trial)

  prove every painting_index: Int {
    if is_trial_of(trial, layer.piece.fragments, painting_index) {
      is_true_error(layer, copies, limits, trial)
    }
  } by {
    error_is_true_sum(layer, copies, limits, trial, painting_index)
  }
}

proof fn error_is_true_sum(
  layer: Layer,
  copies: Copies,
  limits: Limits,
  trial: Trial,
  painting_index: Int,
) {
  require are_made_from(layer.piece.fragments, copies, limits)
  require is_trial_of(trial, layer.piece.fragments, painting_index)
  claim is_true_error(layer, copies, limits, trial)

  dabs_are_true(layer.piece.fragments, painting_index, trial.style, copies, limits)
  dabs_follow_runs(layer.piece.fragments, painting_index)
}

proof fn includes_style_before(before: Layer, after: Layer, copies: Copies, limits: Limits) {
  require are_made_from(before.piece.fragments, copies, limits)
  require are_made_from(after.piece.fragments, copies, limits)
  require points_in(before) == points_in(after)
  require every style: Style {
    has_trial(before, style) == (style.effect is none and has_trial(after, style))
  }

  claim before.file.style.effect is none and after.file.style.includes(before.file.style.top)

  chosen_style_is_best(before, copies, limits)
  chosen_style_is_best(after, copies, limits)
  prove has_trial(before, before.file.style)
  prove every own in before.file.trials { after.file.trials.has(own) } by {
    prove has_trial(before, own.style) and has_trial(after, own.style)
  }

  prove every own in after.file.trials {
    if own.style.effect is none { before.file.trials.has(own) }
  } by {
    prove has_trial(after, own.style) and has_trial(before, own.style)
  }
}

proof fn no_error_no_mismatch(layer: Layer, copies: Copies, limits: Limits) {
  require are_made_from(layer.piece.fragments, copies, limits)
  require any trial in layer.file.trials { trial.squared_error <= 0 }
  claim every x: Int {
    every y: Int { not has_pixel(layer.marks.mismatched, x, y) }
  }

  spec dabs = dabs_of(layer.piece.fragments, layer.painting_index)
  dabs_are_true(layer.piece.fragments, layer.painting_index, layer.file.style, copies, limits)
  prove every dab in dabs { dab.error >= 0 and (dab.error > 0 or dab.is_kept) }
}
