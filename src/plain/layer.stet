// Turns one piece into a layer: tries each blending style on it, and keeps the best one's paint.
import parallel
import /src/batch { lanes, squared_error, worst_errors }
import /src/blend { Blend }
import /src/fit { fit }
import /src/picture { Picture, Side, Spot }
import /src/pixel { Level, Pixel, transparent }
import /src/terms { Trial }
import ./stack { Stack }

pub data Layer {
  blend: Blend,
  trials: List<Trial>,
  spots: List<Spot>,
  paints: List<Pixel?>,  // for each spot, or none where the best fit doesn't reproduce the copies
} where paints.size == spots.size

// Whether all of the layer's paint reproduces every copy.
pub spec fn Layer.is_faithful(self, stack: Stack, tolerance: Int) -> Bool {
  every i, spot in @spots {
    if @paints[i] is some(found) { stack.is_reproduced(spot, @blend, found, tolerance) }
  }
}

pub spec fn Layer.has_paint_at(self, spot: Int) -> Bool {
  any i, own in @spots { own == spot and @paints[i] is not none }
}

// Whether each of these styles had a trial, and none did better than the layer's own.
pub spec fn Layer.has_best_of(self, blends: [Blend]) -> Bool {
  @trials.map(trial => trial.blend) == blends and any chosen in @trials {
    chosen.blend == @blend
      and every other in @trials { chosen.squared_error <= other.squared_error }
  }
}

pub fn solve(stack: Stack, spots: [Spot], blends: [Blend], tolerance: Level) -> Layer {
  require blends.size > 0
  claim result.spots == spots and result.is_faithful(stack, tolerance)
  claim result.has_best_of(blends)

  trials = blends.map(blend => Trial { blend, squared_error: measure(stack, spots, blend) })
  chosen = best(trials).blend
  Layer { blend: chosen, trials, spots, paints: paint(stack, spots, chosen, tolerance) }
}

pub fn Layer.mismatch_count(self) -> Int { @paints.count(found => found is none) }

// A layer's picture, cropped to its piece, and where its top left corner goes.
pub data Cutout { x: Size, y: Size, picture: Picture }

pub fn Layer.cut_out(self, canvas_width: Side) -> Cutout {
  require @spots.size > 0

  var left = Int.max_value(), top = Int.max_value(), right = 0, bottom = 0
  for spot in @spots {
    (x, y) = position(spot, canvas_width)
    (left, top, right, bottom) = (min(left, x), min(top, y), max(right, x), max(bottom, y))
  }

  (width, height) = (right + 1 - left, bottom + 1 - top)
  var pixels = List.filled(width * height, transparent)
  for i, spot in @spots {
    (x, y) = position(spot, canvas_width)
    if @paints[i] is some(found) { pixels[(y - top) * width + x - left] = found }
  }

  Cutout { x: left, y: top, picture: Picture { width, height, pixels } }
}

fn position(spot: Spot, width: Side) -> (Int, Int) { (spot % u32(width), spot / u32(width)) }

// The earliest trial wins a tie.
fn best(trials: [Trial]) -> Trial {
  require trials.size > 0

  trials.min_by(trial => trial.squared_error) else panic("there's a trial")
}

fn measure(stack: Stack, spots: [Spot], blend: Blend) -> Int {
  errors = parallel.filled_by(spots.size.ceil_div(lanes), index => {
    part = spots.chunk_up_to(index, lanes)
    samples = stack.gather(part)
    squared_error(blend, fit(blend, samples), samples, part.size)
  })

  errors.sum()
}

// Fits the piece again, which saves keeping every style's paint until one has won.
fn paint(stack: Stack, spots: [Spot], blend: Blend, tolerance: Level) -> List<Pixel?> {
  claim result.size == spots.size
  claim every i, spot in spots {
    if result[i] is some(found) { stack.is_reproduced(spot, blend, found, tolerance) }
  }

  var paints = List<Pixel?>.filled(spots.size, none)
  paints.parallel_chunks(lanes, (start, edit part) => {
    samples = stack.gather(spots[start..start + part.size])
    proposed = fit(blend, samples)
    worst = worst_errors(blend, proposed, samples)
    for k in 0..part.size {
      if worst[k] <= tolerance { part[k] = proposed[k] }
    }
  })

  paints
}
