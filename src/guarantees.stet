// The spec's rules, proved of any Recovery, which is what main saves. They're about the pixels that
// were handed to `solve_band`, and the rows that were handed to the PNG encoder.
part proofs/guarantees

import ./band { Band }
import ./blend { Blend }
import ./cutout { Layer, is_trial_of }
import ./drawing { dabs_in, dabs_of, is_drawn, is_in_piece, is_kept_at, is_missed_at }
import ./fit { fitted }
import ./fragments { Fragment }
import ./painting { Dab }
import ./pixel { Level, Pixel, distance, squared_distance, transparent }
import ./plain/copies { Copies }
import ./recovery { Recovery, is_recovered, mark_for }
import ./rules {
  Choice, Look, are_alike, error_of, exact_paint_has_no_error, fit_error, has_exact_gray, is_bare,
  is_clean, is_clean_stack, is_exact_gray, is_fit_within, is_paint_for, paint_decides, reproduces,
  stack_error, stack_reproduces,
}
import ./runs { Point, Run, has_pixel, points_of }
import ./style { Coat, Style, coat_in }
import ./terms { Limits, Mark, Trial }

// What the copies and their backgrounds have at one pixel.
pub spec fn looks(copies: Copies, x: Int, y: Int) -> [Look] {
  spot = y * copies.width + x
  copies.pairs.map(pair => Look { flat: pair.flat.at(spot), background: pair.background.at(spot) })
}

// Whether the band has rows of these pictures, and was solved with these limits.
pub spec fn is_band_of(band: Band, copies: Copies, limits: Limits) -> Bool {
  band.limits == limits
    and band.layout.width == copies.width
    and band.layout.height == copies.height
    and every x: Int {
      every y: Int {
        if band.has(x, y) { band.looks(x, y) == looks(copies, x, y) }
      }
    }
}

// Whether each band that went into it has. That's up to reading the files, which is only tested.
pub spec fn is_made_from(recovery: Recovery, copies: Copies, limits: Limits) -> Bool {
  (every band in recovery.bands { is_band_of(band, copies, limits) })
    and every layer in recovery.layers { are_made_from(layer.piece.fragments, copies, limits) }
}

pub spec fn are_made_from(fragments: [Fragment], copies: Copies, limits: Limits) -> Bool {
  every fragment in fragments { is_band_of(fragment.band, copies, limits) }
}

pub spec fn is_on_map(recovery: Recovery, x: Int, y: Int) -> Bool {
  0 <= x < recovery.rendering.width and 0 <= y < recovery.rendering.height
}

pub spec fn is_marked(recovery: Recovery, x: Int, y: Int, mark: Mark) -> Bool {
  is_on_map(recovery, x, y) and recovery.map[y][x] == Int(mark)
}

// The pixel of each of the layer's pictures at this place on the canvas, when they're put where its
// bounds say.
pub spec fn coat_at(layer: Layer, x: Int, y: Int) -> Coat {
  (column, row) = (x - layer.file.bounds.x, y - layer.file.bounds.y)
  if 0 <= row < layer.rows.upper.size {
    coat_in(layer.rows.lower_row(row), layer.rows.upper[row], column)
  } else {
    Coat {}
  }
}

// Whether the style's layers, laid on in order, come within the tolerance of each copy.
pub spec fn coat_reproduces(own: [Look], style: Style, coat: Coat, tolerance: Int) -> Bool {
  if style.effect is some(effect) {
    stack_reproduces(own, effect, coat, tolerance)
  } else {
    coat.lower == transparent and reproduces(own, style.top, coat.upper, tolerance)
  }
}

// Whether it's the paint that the style gives a recovered pixel.
pub spec fn is_coat_for(own: [Look], style: Style, coat: Coat, tolerance: Level) -> Bool {
  if style.effect is some(effect) {
    Choice { coat, is_kept: true, error: stack_error(own, effect, coat) }.is_right(
      own, effect, tolerance,
    )
  } else {
    is_paint_for(own, style.top, coat.upper)
  }
}

// A pixel is marked unknown exactly when its backgrounds are too alike.
pub proof fn unknown_means_alike(
  recovery: Recovery,
  copies: Copies,
  limits: Limits,
  x: Int,
  y: Int,
) {
  require is_made_from(recovery, copies, limits), is_on_map(recovery, x, y)
  claim is_marked(recovery, x, y, :unknown) == are_alike(looks(copies, x, y), limits.min_contrast)
}

// At a pixel that's marked clear, each copy is within the tolerance of its bare background.
pub proof fn clear_means_bare(recovery: Recovery, copies: Copies, limits: Limits, x: Int, y: Int) {
  require is_made_from(recovery, copies, limits), is_marked(recovery, x, y, :clear)
  claim is_bare(looks(copies, x, y), limits.tolerance)
}

// A pixel that's marked recovered is in a layer, whose paint there reproduces every copy.
pub proof fn recovered_means_reproduced(
  recovery: Recovery,
  copies: Copies,
  limits: Limits,
  x: Int,
  y: Int,
) {
  require is_made_from(recovery, copies, limits), is_marked(recovery, x, y, :recovered)
  claim any layer in recovery.layers {
    is_in_piece(layer.piece.fragments, x, y)
      and coat_reproduces(
        looks(copies, x, y),
        layer.file.style,
        coat_at(layer, x, y),
        limits.tolerance,
      )
  }

  if recovery.layers.first_where(layer => has_pixel(layer.marks.recovered, x, y)) is some(layer) {
    recovered_paint_reproduces(layer, copies, limits, x, y)
  }
}

// No layer has any other paint. So nothing is guessed where the map says unknown or mismatched.
pub proof fn paint_means_recovered(
  recovery: Recovery,
  copies: Copies,
  limits: Limits,
  i: Int,
  x: Int,
  y: Int,
) {
  require is_made_from(recovery, copies, limits), 0 <= i < recovery.layers.size

  spec layer = recovery.layers[i]

  require coat_at(layer, x, y) != Coat {}

  claim is_marked(recovery, x, y, :recovered)
  claim coat_reproduces(
    looks(copies, x, y),
    layer.file.style,
    coat_at(layer, x, y),
    limits.tolerance,
  )
  claim is_coat_for(looks(copies, x, y), layer.file.style, coat_at(layer, x, y), limits.tolerance)

  recovered_paint_reproduces(layer, copies, limits, x, y)
  prove is_band_of(recovery.bands[0], copies, limits)
  mark_is_from_band(recovery, copies, limits, x, y)
}

// Shade that's saved alone is gray wherever some gray reproduces the copies exactly.
pub proof fn shade_alone_is_gray(layer: Layer, copies: Copies, limits: Limits, x: Int, y: Int) {
  require are_made_from(layer.piece.fragments, copies, limits), has_exact_gray(looks(copies, x, y))
  require has_pixel(layer.marks.recovered, x, y)

  spec coat = coat_at(layer, x, y)
  claim if layer.file.style is :multiply { is_exact_gray(looks(copies, x, y), coat.upper) }
  claim if layer.file.style is :normal_over_multiply
      and coat.lower != transparent
      and coat.upper == transparent {
    is_exact_gray(looks(copies, x, y), coat.lower)
  }

  recovered_paint_reproduces(layer, copies, limits, x, y)
}

// A pixel is only marked mismatched if it's in a piece, no paint of that piece's style is exact
// there, and the plain fit misses a copy. In a stack, that goes for both of its styles, and
// at a tolerance of 2 or more, no pair of paints is exact either.
pub proof fn mismatched_means_missed(
  recovery: Recovery,
  copies: Copies,
  limits: Limits,
  x: Int,
  y: Int,
) {
  require is_made_from(recovery, copies, limits), is_marked(recovery, x, y, :mismatched)
  claim any layer in recovery.layers {
    is_in_piece(layer.piece.fragments, x, y)
      and is_beyond(looks(copies, x, y), layer.file.style, limits.tolerance)
  }

  if recovery.layers.first_where(layer => has_pixel(layer.marks.mismatched, x, y)) is some(layer) {
    mismatched_is_beyond(layer, copies, limits, x, y)
  }
}

pub spec fn is_beyond(own: [Look], style: Style, tolerance: Level) -> Bool {
  effect = style.effect else return not is_fit_within(own, style.top, tolerance)
  not is_fit_within(own, :normal, tolerance)
    and not is_fit_within(own, effect, tolerance)
    and (tolerance < 2 or not is_clean_stack(own, effect))
}

// Of two layers for one piece, the first had trials of some single styles, and the second may have
// had stacks too. The second has each pixel that the first has.
pub proof fn stacks_lose_no_pixel(
  before: Layer,
  after: Layer,
  copies: Copies,
  limits: Limits,
  x: Int,
  y: Int,
) {
  require are_made_from(before.piece.fragments, copies, limits)
  require are_made_from(after.piece.fragments, copies, limits)
  require points_in(before) == points_in(after), is_in_piece(after.piece.fragments, x, y)
  require every style: Style {
    has_trial(before, style) == (style.effect is none and has_trial(after, style))
  }

  require has_pixel(before.marks.recovered, x, y)
  claim has_pixel(after.marks.recovered, x, y)

  includes_style_before(before, after, copies, limits)
  recovered_paint_reproduces(before, copies, limits, x, y)
  if has_pixel(after.marks.mismatched, x, y) { mismatched_is_beyond(after, copies, limits, x, y) }
}

pub spec fn has_trial(layer: Layer, style: Style) -> Bool {
  any trial in layer.file.trials { trial.style == style }
}

// Each recorded error is the true one, and no style that was tried fits the piece better than its
// own.
pub proof fn chosen_style_is_best(layer: Layer, copies: Copies, limits: Limits) {
  require are_made_from(layer.piece.fragments, copies, limits)
  claim every trial in layer.file.trials { is_true_error(layer, copies, limits, trial) }
  claim any own in layer.file.trials {
    own.style == layer.file.style
      and every trial in layer.file.trials { own.squared_error <= trial.squared_error }
  }

  prove every trial in layer.file.trials { is_true_error(layer, copies, limits, trial) } by {
    error_is_true(layer, copies, limits, trial)
  }
}

// A stack's error is the sum over the piece's pixels too, each with its own choice of layers.
pub spec fn is_true_error(layer: Layer, copies: Copies, limits: Limits, trial: Trial) -> Bool {
  if trial.style.effect is none {
    return trial.squared_error == piece_error(layer, copies, trial.style.top)
  }

  any index: Int {
    dabs = dabs_of(layer.piece.fragments, index)
    dabs.map(dab => dab.point) == points_in(layer)
      and (every dab in dabs { is_true_of(dab, trial.style, copies, limits) })
      and trial.squared_error == dabs.sum(dab => dab.error)
  }
}

// Whether a dab has the paint, the verdict and the error that the style gives its pixel.
pub spec fn is_true_of(dab: Dab, style: Style, copies: Copies, limits: Limits) -> Bool {
  own = looks(copies, dab.point.x, dab.point.y)
  if style.effect is some(effect) { return dab.choice().is_right(own, effect, limits.tolerance) }
  dab.coat.lower == transparent
    and is_paint_for(own, style.top, dab.coat.upper)
    and dab.is_kept == is_fit_within(own, style.top, limits.tolerance)
    and dab.error == fit_error(own, style.top)
}

// The squared error of a style's plain fit, summed over each pixel of the layer's piece that has no
// exact paint in that style.
pub spec fn piece_error(layer: Layer, copies: Copies, blend: Blend) -> Int {
  points_in(layer).sum(point => fit_error(looks(copies, point.x, point.y), blend))
}

pub spec fn points_in(layer: Layer) -> [Point] {
  points_of(layer.piece.fragments.flat_map(fragment => fragment.runs))
}

// If a piece is clean in a single style that was tried, it has no error in that style. And
// whichever style wins, and whatever the tolerance is, none of its pixels is mismatched.
pub proof fn clean_piece_is_whole(layer: Layer, copies: Copies, limits: Limits, trial: Trial) {
  require are_made_from(layer.piece.fragments, copies, limits), layer.file.trials.has(trial)
  require trial.style.effect is none
  require every point in points_in(layer) {
    is_clean(looks(copies, point.x, point.y), trial.style.top)
  }

  claim trial.squared_error == 0
  claim every x: Int {
    every y: Int { not has_pixel(layer.marks.mismatched, x, y) }
  }

  chosen_style_is_best(layer, copies, limits)

  prove piece_error(layer, copies, trial.style.top) == 0
  prove is_true_error(layer, copies, limits, trial)
  no_error_no_mismatch(layer, copies, limits)
}
