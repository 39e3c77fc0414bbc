// Turns one piece into a layer: tries each blending style on it, and keeps the best one's paint.
import parallel
import ./batch { lanes, squared_error, worst_errors }
import ./blend { Blend }
import ./fit { fit }
import ./picture { Spot }
import ./pixel { Level, Pixel }
import ./stack { Stack }

// A style's error on a piece, summed over each channel of each pixel of each copy.
pub data Trial { blend: Blend, squared_error: Int }

pub data Layer {
  blend: Blend,
  trials: List<Trial>,
  spots: List<Spot>,
  paints: List<Pixel?>,  // for each spot, or none where the best fit doesn't reproduce the copies
} where paints.size == spots.size

pub fn solve(stack: Stack, spots: [Spot], blends: [Blend], tolerance: Level) -> Layer {
  require blends.size > 0

  trials = blends.map(blend => Trial { blend, squared_error: measure(stack, spots, blend) })
  chosen = best(trials).blend
  Layer { blend: chosen, trials, spots, paints: paint(stack, spots, chosen, tolerance) }
}

pub fn Layer.mismatch_count(self) -> Int { @paints.count(found => found is none) }

// The earliest trial wins a tie.
fn best(trials: [Trial]) -> Trial {
  require trials.size > 0

  trials.min_by(trial => trial.squared_error) else panic("there's a trial")
}

fn measure(stack: Stack, spots: [Spot], blend: Blend) -> Int {
  errors = parallel.filled_by(spots.size.ceil_div(lanes), index => {
    part = spots.chunk_up_to(index, lanes)
    samples = stack.gather(part)
    squared_error(blend, fit(blend, samples), samples, part.size)
  })

  errors.sum()
}

// Fits the piece again, which saves keeping every style's paint until one has won.
fn paint(stack: Stack, spots: [Spot], blend: Blend, tolerance: Level) -> List<Pixel?> {
  var paints = List<Pixel?>.filled(spots.size, none)
  paints.parallel_chunks(lanes, (start, edit part) => {
    samples = stack.gather(spots[start..start + part.size])
    proposed = fit(blend, samples)
    worst = worst_errors(blend, proposed, samples)
    for k in 0..part.size {
      if worst[k] <= tolerance { part[k] = proposed[k] }
    }
  })

  paints
}
