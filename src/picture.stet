import ./pixel { Pixel }

// A pixel's position in its picture, counted in reading order: y * width + x.
pub type Spot = u32

// As many as a Spot can count.
pub const max_pixels = (1 << 32) - 1

// This limit is PNG's.
pub type Side = Int where 1 <= it < 1 << 31

pub data Picture { width: Side, height: Side, pixels: List<Pixel> }
  where pixels.size == width * height, pixels.size <= max_pixels

pub fn Picture.filled(width: Side, height: Side, color: Pixel) -> Picture {
  require width * height <= max_pixels

  Picture { width, height, pixels: List.filled(width * height, color) }
}

// Claims need a value for every spot, though they only speak of those in the picture.
pub spec fn Picture.at(self, spot: Int) -> Pixel { @pixels.get(spot) else 0 }
