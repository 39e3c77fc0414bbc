// Pictures pass through the program in bands of whole rows. A band keeps each channel in a plane of
// its own, so that a vector of bytes is one channel of neighboring pixels.
import ./picture { Side }
import ./pixel { Pixel, level }

// How many rows are unfiltered side by side (png/wavefront.stet).
pub const group_rows = 16

// A vector loop may read this many bytes from any pixel, even the last.
pub const span = 64

// A band of a narrow picture has several groups, so that it's worth a job of its own.
const least_band_width = 1024

// The shape that all the bands of a picture share. The last may use only some of its rows.
pub data Layout { width: Side, height: Side, rows: Side, stride: u32 }

pub fn Layout.new(width: Side, height: Side) -> Layout {
  // An odd number of cache lines keeps a column's bytes from competing for one set of the cache.
  // The extra byte lines up the wavefront's stores, as it's a pixel further behind in each row.
  stride = ((width + group_rows).ceil_div(span) | 1) * span + 1
  groups = min(height.ceil_div(group_rows), max(1, least_band_width / stride))
  rows = if height < group_rows { height } else { groups * group_rows }
  Layout { width, height, rows, stride: u32(stride) }
}

pub fn Layout.band_count(self) -> Size { @height.ceil_div(@rows) }

pub fn Layout.rows_in(self, band: Size) -> Size { min(@rows, @height - band * @rows) }

pub fn Layout.plane_size(self) -> Size { (@rows * @stride + span).round_up(span) }

// Where a row begins in a band's planes. Channel 3 is opacity, for the files that have it.
pub inline fn Layout.start_of(self, row: Int, channel: Int) -> Size {
  channel * @plane_size() + row * @stride
}

pub simd fn Layout.put_row(self, edit planes: [u8], row: Int, pixels: [Pixel]) {
  for c in 0..3 {
    start = @start_of(row, c)
    for x, edit byte in planes[start..start + pixels.size] { byte = u8(level(pixels[x], c)) }
  }
}
