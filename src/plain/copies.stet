// The evidence: copies of one graphic, each with the background that it was flattened over.
import /src/batch { lanes }
import /src/blend { Blend }
import /src/picture { Picture, Side, Spot }
import /src/pixel { Pixel, distance }
import ./batch as plain_batch { Sample }

pub data Pair { flat: Picture, background: Picture }

pub data Copies { width: Side, height: Side, pairs: List<Pair> }
  where pairs.size >= 2,
    every pair in pairs {
      pair.flat.width == width
        and pair.flat.height == height
        and pair.background.width == width
        and pair.background.height == height
    }

pub fn Copies.pixel_count(self) -> Size { @width * @height }

// Whether this paint, laid on each background, comes within the tolerance of that copy.
pub spec fn Copies.is_reproduced(
  self,
  spot: Int,
  blend: Blend,
  paint: Pixel,
  tolerance: Int,
) -> Bool {
  0 <= spot < @width * @height and every pair in @pairs {
    distance(blend.flatten(paint, pair.background.pixels[spot]), pair.flat.pixels[spot])
      <= tolerance
  }
}

// Packs these pixels into a batch, so that thin and ragged shapes still fill whole vectors.
pub fn Copies.gather(self, spots: [Spot]) -> List<Sample> {
  require spots.size <= lanes
  claim result.size == @pairs.size
  claim every spot in spots { spot < @width * @height }
  claim every i, pair in @pairs {
    every k, spot in spots {
      result[i].flat[k] == pair.flat.pixels[spot]
        and result[i].background[k] == pair.background.pixels[spot]
    }
  }

  var samples = List.filled(@pairs.size, Sample {})
  for i, pair in @pairs {
    invariant i == 0 or every spot in spots { spot < @width * @height }

    edit sample = samples[i]
    for k, spot in spots {
      sample.flat[k] = pair.flat.pixels[spot]
      sample.background[k] = pair.background.pixels[spot]
    }
  }

  samples
}
