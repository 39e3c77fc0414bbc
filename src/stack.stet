// The evidence: copies of one graphic, each with the background that it was flattened over.
import ./batch { Sample, lanes }
import ./picture { Picture, Side, Spot }

pub data Pair { flat: Picture, background: Picture }

pub data Stack { width: Side, height: Side, pairs: List<Pair> }
  where pairs.size >= 2,
    every pair in pairs {
      pair.flat.width == width
        and pair.flat.height == height
        and pair.background.width == width
        and pair.background.height == height
    }

pub fn Stack.pixel_count(self) -> Size { @width * @height }

// Packs these pixels into a batch, so that thin and ragged shapes still fill whole vectors.
pub fn Stack.gather(self, spots: [Spot]) -> List<Sample> {
  require spots.size <= lanes

  var samples = List.filled(@pairs.size, Sample {})
  for i, pair in @pairs {
    edit sample = samples[i]
    for k, spot in spots {
      sample.flat[k] = pair.flat.pixels[spot]
      sample.background[k] = pair.background.pixels[spot]
    }
  }

  samples
}
