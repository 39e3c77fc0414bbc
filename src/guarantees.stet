// The spec's rules, proved of any Recovery, which is what main saves. They're about the pixels that
// were handed to `solve_band`, and the rows that were handed to the PNG encoder.
part proofs/guarantees

import ./band { Band }
import ./blend { Blend }
import ./cutout { Layer, is_trial_of }
import ./drawing { dabs_in, dabs_of, is_drawn, is_in_piece, is_kept_at, is_missed_at }
import ./fit { fitted, is_paint_for }
import ./fragments { Fragment }
import ./painting { Dab }
import ./pixel { Level, Pixel, distance, squared_distance, transparent }
import ./plain/stack { Stack }
import ./recovery { Recovery, is_recovered, mark_for }
import ./rules { Look, are_alike, error_of, is_bare, is_clean, reproduces }
import ./runs { Point, Run, has_pixel, points_of }
import ./style { Coat, single }
import ./terms { Limits, Mark, Trial }

// What the copies and their backgrounds have at one pixel.
pub spec fn looks(stack: Stack, x: Int, y: Int) -> [Look] {
  spot = y * stack.width + x
  stack.pairs.map(pair => Look { flat: pair.flat.at(spot), background: pair.background.at(spot) })
}

// Whether the band has rows of these pictures, and was solved with these limits.
pub spec fn is_band_of(band: Band, stack: Stack, limits: Limits) -> Bool {
  band.limits == limits
    and band.layout.width == stack.width
    and band.layout.height == stack.height
    and every x: Int {
      every y: Int {
        if band.has(x, y) { band.looks(x, y) == looks(stack, x, y) }
      }
    }
}

// Whether each band that went into it has. That's up to reading the files, which is only tested.
pub spec fn is_made_from(recovery: Recovery, stack: Stack, limits: Limits) -> Bool {
  (every band in recovery.bands { is_band_of(band, stack, limits) })
    and every layer in recovery.layers { are_made_from(layer.piece.fragments, stack, limits) }
}

pub spec fn are_made_from(fragments: [Fragment], stack: Stack, limits: Limits) -> Bool {
  every fragment in fragments { is_band_of(fragment.band, stack, limits) }
}

pub spec fn is_on_map(recovery: Recovery, x: Int, y: Int) -> Bool {
  0 <= x < recovery.rendering.width and 0 <= y < recovery.rendering.height
}

pub spec fn is_marked(recovery: Recovery, x: Int, y: Int, mark: Mark) -> Bool {
  is_on_map(recovery, x, y) and recovery.map[y][x] == Int(mark)
}

// The layer's pixel at this place on the canvas, when it's put where its bounds say.
pub spec fn paint_at(layer: Layer, x: Int, y: Int) -> Pixel {
  (column, row) = (x - layer.file.bounds.x, y - layer.file.bounds.y)
  if 0 <= row < layer.rows.upper.size and 0 <= column < layer.rows.upper[row].size {
    layer.rows.upper[row][column]
  } else {
    transparent
  }
}

// A pixel is marked unknown exactly when its backgrounds are too alike.
pub proof fn unknown_means_alike(recovery: Recovery, stack: Stack, limits: Limits, x: Int, y: Int) {
  require is_made_from(recovery, stack, limits), is_on_map(recovery, x, y)
  claim is_marked(recovery, x, y, :unknown) == are_alike(looks(stack, x, y), limits.min_contrast)
}

// At a pixel that's marked clear, each copy is within the tolerance of its bare background.
pub proof fn clear_means_bare(recovery: Recovery, stack: Stack, limits: Limits, x: Int, y: Int) {
  require is_made_from(recovery, stack, limits), is_marked(recovery, x, y, :clear)
  claim is_bare(looks(stack, x, y), limits.tolerance)
}

// A pixel that's marked recovered is in a layer, whose paint there reproduces every copy.
pub proof fn recovered_means_reproduced(
  recovery: Recovery,
  stack: Stack,
  limits: Limits,
  x: Int,
  y: Int,
) {
  require is_made_from(recovery, stack, limits), is_marked(recovery, x, y, :recovered)
  claim any layer in recovery.layers {
    is_in_piece(layer.piece.fragments, x, y)
      and reproduces(
        looks(stack, x, y),
        layer.file.style.top,
        paint_at(layer, x, y),
        limits.tolerance,
      )
  }

  if recovery.layers.first_where(layer => has_pixel(layer.marks.recovered, x, y)) is some(layer) {
    recovered_paint_reproduces(layer, stack, limits, x, y)
  }
}

// No layer has any other paint. So nothing is guessed where the map says unknown or mismatched.
pub proof fn paint_means_recovered(
  recovery: Recovery,
  stack: Stack,
  limits: Limits,
  i: Int,
  x: Int,
  y: Int,
) {
  require is_made_from(recovery, stack, limits), 0 <= i < recovery.layers.size

  spec layer = recovery.layers[i]

  require paint_at(layer, x, y) != transparent

  claim is_marked(recovery, x, y, :recovered)
  claim reproduces(
    looks(stack, x, y),
    layer.file.style.top,
    paint_at(layer, x, y),
    limits.tolerance,
  )
  claim is_paint_for(looks(stack, x, y), layer.file.style.top, paint_at(layer, x, y))

  recovered_paint_reproduces(layer, stack, limits, x, y)
  prove is_band_of(recovery.bands[0], stack, limits)
  mark_is_from_band(recovery, stack, limits, x, y)
}

// A pixel is only marked mismatched if it's in a piece, no paint of that piece's style is exact
// there, and the plain fit misses a copy.
pub proof fn mismatched_means_missed(
  recovery: Recovery,
  stack: Stack,
  limits: Limits,
  x: Int,
  y: Int,
) {
  require is_made_from(recovery, stack, limits), is_marked(recovery, x, y, :mismatched)
  claim any layer in recovery.layers {
    is_in_piece(layer.piece.fragments, x, y)
      and not is_fit_within(looks(stack, x, y), layer.file.style.top, limits.tolerance)
  }

  if recovery.layers.first_where(layer => has_pixel(layer.marks.mismatched, x, y)) is some(layer) {
    dabs_are_true(layer.piece.fragments, layer.style, layer.file.style.top, stack, limits)
    prove is_missed_at(dabs_of(layer.piece.fragments, layer.style), x, y) and layer.marks.has(x, y)
  }
}

pub spec fn is_fit_within(own: [Look], blend: Blend, tolerance: Int) -> Bool {
  is_clean(own, blend) or reproduces(own, blend, fitted(blend, own), tolerance)
}

// Each recorded error is the true one, and no style that was tried fits the piece better than its
// own.
pub proof fn chosen_style_is_best(layer: Layer, stack: Stack, limits: Limits) {
  require are_made_from(layer.piece.fragments, stack, limits)
  claim every trial in layer.file.trials {
    trial.squared_error == piece_error(layer, stack, trial.style.top)
  }

  claim every trial in layer.file.trials {
    piece_error(layer, stack, layer.file.style.top) <= piece_error(layer, stack, trial.style.top)
  }

  prove every style, trial in layer.file.trials {
    trial.squared_error == piece_error(layer, stack, trial.style.top)
  } by {
    error_is_true_sum(layer, stack, limits, style)
  }
}

// The squared error of a style's plain fit, summed over each pixel of the layer's piece that has no
// exact paint in that style.
pub spec fn piece_error(layer: Layer, stack: Stack, blend: Blend) -> Int {
  points_in(layer).sum(point => fit_error(looks(stack, point.x, point.y), blend))
}

pub spec fn points_in(layer: Layer) -> [Point] {
  points_of(layer.piece.fragments.flat_map(fragment => fragment.runs))
}

pub spec fn fit_error(own: [Look], blend: Blend) -> Int {
  if is_clean(own, blend) { 0 } else { error_of(own, blend, fitted(blend, own)) }
}

// If a piece is clean in a style that was tried, it has no error in that style. And whichever style
// wins, and whatever the tolerance is, none of its pixels is mismatched.
pub proof fn clean_piece_is_whole(layer: Layer, stack: Stack, limits: Limits, trial: Trial) {
  require are_made_from(layer.piece.fragments, stack, limits), layer.file.trials.has(trial)
  require every point in points_in(layer) {
    is_clean(looks(stack, point.x, point.y), trial.style.top)
  }

  claim trial.squared_error == 0
  claim every x: Int {
    every y: Int { not has_pixel(layer.marks.mismatched, x, y) }
  }

  chosen_style_is_best(layer, stack, limits)

  prove piece_error(layer, stack, trial.style.top) == 0
  no_error_no_mismatch(layer, stack, limits)
}
