// Pictures pass through the program in bands of whole rows. A band keeps each channel in a plane of
// its own, so that a vector of bytes is one channel of neighboring pixels.
import ./picture { Side }
import ./pixel { Pixel, level, rgb }
import ./rules { Look, are_alike, is_bare }
import ./terms { Limits }

// A strip is the rows that are unfiltered side by side (png/wavefront.stet).
pub const strip_rows = 16

// A vector loop may read this many bytes from any pixel, even the last.
pub const span = 64

// A band of a narrow picture has several strips, so that it's worth a job of its own.
const least_band_width = 1024

// The shape that all the bands of a picture share. The last may use only some of its rows.
pub data Layout { width: Side, height: Side, rows: Side, stride: u32 }

pub fn Layout.new(width: Side, height: Side) -> Layout {
  // An odd number of cache lines keeps a column's bytes from competing for one set of the cache.
  // The extra byte lines up the wavefront's stores, as it's a pixel further behind in each row.
  stride = ((width + strip_rows).ceil_div(span) | 1) * span + 1
  strips = min(height.ceil_div(strip_rows), max(1, least_band_width / stride))
  rows = if height < strip_rows { height } else { strips * strip_rows }
  Layout { width, height, rows, stride: u32(stride) }
}

pub fn Layout.band_count(self) -> Size { @height.ceil_div(@rows) }

pub fn Layout.rows_in(self, band: Size) -> Size { min(@rows, @height - band * @rows) }

pub fn Layout.plane_size(self) -> Size {
  claim result == @exact_plane_size()

  (@rows * @stride + span).round_up(span)
}

pub spec fn Layout.exact_plane_size(self) -> Int {
  span * ((@rows * @stride + 2 * span - 1) / span)
}

// Where a row begins in a band's planes. Channel 3 is opacity, for the files that have it.
pub inline fn Layout.start_of(self, row: Int, channel: Int) -> Size {
  channel * @plane_size() + row * @stride
}

pub simd fn Layout.put_row(self, edit planes: [u8], row: Int, pixels: [Pixel]) {
  for c in 0..3 {
    start = @start_of(row, c)
    for x, edit byte in planes[start..start + pixels.size] { byte = u8(level(pixels[x], c)) }
  }
}

// One band of all the inputs, as claims see it. `planes` has the band of the first copy, that of
// its background, that of the next copy, and so on.
pub spec data Band { layout: Layout, index: Size, planes: List<List<u8>>, limits: Limits }

pub spec fn Band.top(self) -> Int { @index * @layout.rows }

pub spec fn Band.end(self) -> Int { min(@top() + @layout.rows, @layout.height) }

pub spec fn Band.has(self, x: Int, y: Int) -> Bool {
  0 <= x < @layout.width and @top() <= y < @end()
}

pub spec fn Band.looks(self, x: Int, y: Int) -> [Look] {
  looks_at(@planes, @planes.size / 2, (y - @top()) * @layout.stride + x, @layout.exact_plane_size())
}

pub spec fn Band.is_unknown(self, x: Int, y: Int) -> Bool {
  opaque

  @has(x, y) and are_alike(@looks(x, y), @limits.min_contrast)
}

// Whether the pixel may be part of a piece.
pub spec fn Band.is_graphic(self, x: Int, y: Int) -> Bool {
  opaque

  @has(x, y) and not @is_unknown(x, y) and not is_bare(@looks(x, y), @limits.tolerance / 2)
}

// Whether the pixel can't be reproduced without paint.
pub spec fn Band.is_covered(self, x: Int, y: Int) -> Bool {
  opaque

  @has(x, y) and not @is_unknown(x, y) and not is_bare(@looks(x, y), @limits.tolerance)
}

// The looks of the first `count` copies, at the pixel whose red is the byte at `at`.
pub spec fn looks_at(planes: [List<u8>], count: Int, at: Int, plane_size: Int) -> [Look] {
  range_list(0, count).map(i => look_at(planes, i, at, plane_size))
}

pub spec fn look_at(planes: [List<u8>], i: Int, at: Int, plane_size: Int) -> Look {
  Look {
    flat: color_at(planes, 2 * i, at, plane_size),
    background: color_at(planes, 2 * i + 1, at, plane_size),
  }
}

pub spec fn color_at(planes: [List<u8>], input: Int, at: Int, plane_size: Int) -> Pixel {
  rgb(
    byte_at(planes, input, at),
    byte_at(planes, input, at + plane_size),
    byte_at(planes, input, at + 2 * plane_size),
  )
}

// Claims need a value for every place, though they only speak of those in the planes.
pub spec fn byte_at(planes: [List<u8>], input: Int, at: Int) -> u8 {
  if 0 <= input < planes.size and 0 <= at < planes[input].size { planes[input][at] } else { 0 }
}
