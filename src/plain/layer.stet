// Turns one piece into a layer: tries each blending style on it, and keeps the best one's paint.
import parallel
import /src/batch { Row, lanes }
import /src/blend { Blend }
import /src/picture { Picture, Side, Spot }
import /src/pixel { Level, Pixel, transparent }
import /src/style { single }
import /src/terms { Trial }
import ./batch as plain_batch { squared_error, worst_errors }
import ./search { find_paints }
import ./copies { Copies }

pub data Layer {
  blend: Blend,
  trials: List<Trial>,
  spots: List<Spot>,
  proposed: List<Pixel>,  // the paint that was found for each spot
  paints: List<Pixel?>,   // the same, or none where that doesn't reproduce the copies
} where paints.size == spots.size, proposed.size == spots.size

// Whether all of the layer's paint reproduces every copy.
pub spec fn Layer.is_faithful(self, copies: Copies, tolerance: Int) -> Bool {
  every i, spot in @spots {
    if @paints[i] is some(found) { copies.is_reproduced(spot, @blend, found, tolerance) }
  }
}

// Whether the layer has all of the proposed paint that reproduces the copies.
pub spec fn Layer.is_complete(self, copies: Copies, tolerance: Int) -> Bool {
  every i, spot in @spots {
    if copies.is_reproduced(spot, @blend, @proposed[i], tolerance) { @paints[i] == @proposed[i] }
  }
}

pub spec fn Layer.has(self, spot: Int) -> Bool {
  any own in @spots { own == spot }
}

pub spec fn Layer.has_gap_at(self, spot: Int) -> Bool {
  any i, own in @spots { own == spot and @paints[i] is none }
}

pub spec fn Layer.has_paint_at(self, spot: Int) -> Bool {
  any i, own in @spots { own == spot and @paints[i] is not none }
}

// Whether each of these styles had a trial, and none did better than the layer's own.
pub spec fn Layer.has_best_of(self, blends: [Blend]) -> Bool {
  @trials.map(trial => trial.style) == blends.map(single) and any chosen in @trials {
    chosen.style == single(@blend)
      and every other in @trials { chosen.squared_error <= other.squared_error }
  }
}

pub fn solve(copies: Copies, spots: [Spot], blends: [Blend], tolerance: Level) -> Layer {
  require blends.size > 0
  claim result.spots == spots and result.is_faithful(copies, tolerance)
  claim result.has_best_of(blends)
  claim result.proposed == propose(copies, spots, result.blend)
    and result.is_complete(copies, tolerance)

  trials = blends.map(blend => Trial {
    style: single(blend),
    squared_error: measure(copies, spots, blend),
  })

  chosen = best(trials).style.top
  proposed = propose(copies, spots, chosen)
  paints = keep(copies, spots, chosen, proposed, tolerance)
  Layer { blend: chosen, trials, spots, proposed, paints }
}

pub fn Layer.mismatch_count(self) -> Int { @paints.count(found => found is none) }

// A layer's picture, cropped to its piece, and where its top left corner goes.
pub data Cutout { x: Size, y: Size, picture: Picture }

pub fn Layer.cut_out(self, canvas_width: Side) -> Cutout {
  require @spots.size > 0

  var left = Int.max_value(), top = Int.max_value(), right = 0, bottom = 0
  for spot in @spots {
    (x, y) = position(spot, canvas_width)
    (left, top, right, bottom) = (min(left, x), min(top, y), max(right, x), max(bottom, y))
  }

  (width, height) = (right + 1 - left, bottom + 1 - top)
  var pixels = List.filled(width * height, transparent)
  for i, spot in @spots {
    (x, y) = position(spot, canvas_width)
    if @paints[i] is some(found) { pixels[(y - top) * width + x - left] = found }
  }

  Cutout { x: left, y: top, picture: Picture { width, height, pixels } }
}

fn position(spot: Spot, width: Side) -> (Int, Int) { (spot % u32(width), spot / u32(width)) }

// The earliest trial wins a tie.
fn best(trials: [Trial]) -> Trial {
  require trials.size > 0

  trials.min_by(trial => trial.squared_error) else panic("there's a trial")
}

fn measure(copies: Copies, spots: [Spot], blend: Blend) -> Int {
  errors = parallel.filled_by(spots.size.ceil_div(lanes), index => {
    part = spots.chunk_up_to(index, lanes)
    samples = copies.gather(part)
    squared_error(blend, find_paints(blend, samples), samples, part.size)
  })

  errors.sum()
}

// Fits the piece again, which saves keeping every style's paint until one has won.
pub fn propose(copies: Copies, spots: [Spot], blend: Blend) -> List<Pixel> {
  claim result.size == spots.size

  var proposed = List.filled(spots.size, transparent)
  for start in 0..spots.size by lanes {
    end = min(start + lanes, spots.size)
    proposed[start..end].copy_from(
      find_paints(blend, copies.gather(spots[start..end]))[..end - start]
    )
  }

  proposed
}

fn keep(
  copies: Copies,
  spots: [Spot],
  blend: Blend,
  proposed: [Pixel],
  tolerance: Level,
) -> List<Pixel?> {
  require proposed.size == spots.size
  claim result.size == spots.size
  claim every i, spot in spots {
    if copies.is_reproduced(spot, blend, proposed[i], tolerance) {
      result[i] == proposed[i]
    } else {
      result[i] is none
    }
  }

  var paints = List<Pixel?>.filled(spots.size, none)
  paints.parallel_chunks(lanes, (start, edit part) => {
    samples = copies.gather(spots[start..start + part.size])
    var row: Row = [0; lanes]
    for k in 0..part.size { row[k] = proposed[start + k] }
    worst = worst_errors(blend, row, samples)
    prove every k in 0..part.size {
      (worst[k] <= tolerance)
        == copies.is_reproduced(spots[start + k], blend, proposed[start + k], tolerance)
    }

    for k in 0..part.size {
      part[k] = if worst[k] <= tolerance { row[k] } else { none }
    }
  })

  paints
}
