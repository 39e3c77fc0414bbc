// Reads a PNG of any color type and depth, interlaced or not, as 8-bit color and opacity.
import gzip
import ./chunks { Chunk }
import ./filters { Filter }
import /src/picture { Picture, Side, max_pixels }
import /src/pixel { Level, Pixel, rgba, transparent }

pub table Problem | message: Str {
  not_png         | "isn't a PNG file"
  bad_chunk       | "is cut short or fails a checksum"
  bad_header      | "has an invalid header"
  bad_pixels      | "has invalid pixel data"
  too_large       | "has 2^32 pixels or more"
}

table ColorType | code: u8 | channels: Int | least_depth: u8 | most_depth: u8 {
  gray          | 0        | 1             | 1               | 16
  color         | 2        | 3             | 8               | 16
  indexed       | 3        | 1             | 1               | 8
  gray_alpha    | 4        | 2             | 8               | 16
  color_alpha   | 6        | 4             | 8               | 16
}

const header_size = 13

// The signature and the header's chunk.
pub const head_size = chunks.signature.size + 12 + header_size

// Bits in each sample.
type Depth = Int where 1 <= it <= 16

data Header {
  width: Side,
  height: Side,
  depth: Depth,
  color_type: ColorType,
  is_interlaced: Bool,
  palette: [u8],       // red, green and blue for each index
  transparency: [u8],  // an opacity for each index, or else the one color that's transparent
}

// A file's pixels come in passes, each a grid with this first pixel and spacing.
data Pass { x: Int, y: Int, across: Int, down: Int }

const single_pass: List<Pass> = [Pass { x: 0, y: 0, across: 1, down: 1 }]

const adam7_passes: List<Pass> = [
  Pass { x: 0, y: 0, across: 8, down: 8 },
  Pass { x: 4, y: 0, across: 8, down: 8 },
  Pass { x: 0, y: 4, across: 4, down: 8 },
  Pass { x: 2, y: 0, across: 4, down: 4 },
  Pass { x: 0, y: 2, across: 2, down: 4 },
  Pass { x: 1, y: 0, across: 2, down: 2 },
  Pass { x: 0, y: 1, across: 1, down: 2 },
]

pub fn decode(file: [u8]) -> Picture fails Problem {
  var header = read_header(file)
  all = chunks.split(file) else fail :bad_chunk
  header.palette = body_or_empty(all, "PLTE")
  header.transparency = body_or_empty(all, "tRNS")

  var compressed = List<u8>()
  for chunk in all {
    if chunk.kind == "IDAT".bytes { compressed.extend(chunk.body) }
  }

  // The pixels are only allocated once the file has shown that it really holds so many.
  expected = header.passes().sum(pass => header.pass_size(pass))
  var rows = gzip.decompress(compressed, expected, :zlib) catch _ { fail :bad_pixels }
  if rows.size != expected { fail :bad_pixels }

  var pixels = List.filled(header.width * header.height, transparent), at = 0
  for pass in header.passes() {
    end = at + header.pass_size(pass)
    header.read_pass(pass, edit rows[at..end], edit pixels)
    at = end
  }

  Picture { width: header.width, height: header.height, pixels }
}

// The width and height that a file's first bytes declare.
pub fn read_sides(head: [u8]) -> (Side, Side) fails Problem {
  header = read_header(head)
  (header.width, header.height)
}

// The width, height and number of channels, if a file begins as 8-bit color in a single pass.
pub fn usual_shape(head: [u8]) -> (Side, Side, Size)? {
  header = read_header(head) catch _ { return none }
  if header.depth != 8 or header.is_interlaced or header.color_type.channels < 3 { return none }
  (header.width, header.height, header.color_type.channels)
}

// Only looks at a file's first `head_size` bytes.
fn read_header(head: [u8]) -> Header fails Problem {
  if not head.starts_with(chunks.signature) { fail :not_png }
  if head.be32(chunks.signature.size) is some(length) and length != header_size { fail :bad_header }
  first = chunks.read(head, chunks.signature.size) else fail :bad_chunk
  header = parse_header(first) else fail :bad_header
  if header.width * header.height > max_pixels { fail :too_large }
  header
}

fn parse_header(first: Chunk) -> Header? {
  require first.body.size == header_size

  if first.kind != "IHDR".bytes { return none }
  [depth, code, 0, 0, interlace] = first.body[8..] else return none
  color_type = try ColorType.all.first_where(known => known.code == code)
  if not (color_type.least_depth <= depth <= color_type.most_depth) { return none }
  if not depth.is_power_of_two() or interlace > 1 { return none }

  Header {
    width: try Side.of(try first.body.be32(0)),
    height: try Side.of(try first.body.be32(4)),
    depth,
    color_type,
    is_interlaced: interlace == 1,
    palette: [],
    transparency: [],
  }
}

fn body_or_empty(all: [Chunk], kind: [u8]) -> [u8] {
  all.first_where(chunk => chunk.kind == kind)?.body else []
}

// The passes that have any pixels.
fn Header.passes(self) -> List<Pass> {
  grids = if @is_interlaced { adam7_passes } else { single_pass }
  grids.filter(pass => pass.x < @width and pass.y < @height)
}

fn Header.pixel_bits(self) -> Int { @depth * @color_type.channels }

fn Header.columns(self, pass: Pass) -> Int { (@width - pass.x).ceil_div(pass.across) }

// A row's bytes, not counting the one before it that names its filter.
fn Header.row_size(self, pass: Pass) -> Int { (@columns(pass) * @pixel_bits()).ceil_div(8) }

fn Header.pass_size(self, pass: Pass) -> Int {
  (@height - pass.y).ceil_div(pass.down) * (1 + @row_size(pass))
}

fn Header.read_pass(self, pass: Pass, edit rows: [u8], edit pixels: [Pixel]) fails Problem {
  size = @row_size(pass)
  var above = List.filled(size, u8(0))
  for index in 0..rows.size / (1 + size) {
    at = index * (1 + size)
    filter = Filter.all.get(rows[at]) else fail :bad_pixels
    edit row = rows[at + 1..at + 1 + size]
    filters.undo(filter, @pixel_bits().ceil_div(8), above, edit row)
    above.copy_from(row)
    @read_row(pass, row, edit pixels.chunk(pass.y + index * pass.down, @width))
  }
}

fn Header.read_row(self, pass: Pass, row: [u8], edit line: [Pixel]) fails Problem {
  is_usual = @depth == 8 and pass.across == 1 and @transparency.is_empty()
  if is_usual and @color_type is :color {
    for x, edit pixel in line {
      pixel = rgba(row[3 * x], row[3 * x + 1], row[3 * x + 2], 255)
    }
  } else if is_usual and @color_type is :color_alpha {
    for x, edit pixel in line { pixel = row.load_le32(4 * x) }
  } else {
    for column in 0..@columns(pass) { line[pass.x + column * pass.across] = @pixel(row, column) }
  }
}

fn Header.pixel(self, row: [u8], column: Int) -> Pixel fails Problem {
  count = @color_type.channels
  var levels: [Level; 4] = [0; 4], alpha: Level = 0
  for i in 0..count {
    value = @sample(row, column * count + i)
    levels[i] = @scaled(value)
    if @transparency.be16(2 * i) != value { alpha = 255 }
  }

  match @color_type {
    :gray => rgba(levels[0], levels[0], levels[0], alpha)
    :color => rgba(levels[0], levels[1], levels[2], alpha)
    :indexed => @palette_entry(@sample(row, column))
    :gray_alpha => rgba(levels[0], levels[0], levels[0], levels[1])
    :color_alpha => rgba(levels[0], levels[1], levels[2], levels[3])
  }
}

fn Header.palette_entry(self, index: Int) -> Pixel fails Problem {
  [red, green, blue] = @palette.slice(3 * index, 3 * index + 3) else fail :bad_pixels
  rgba(red, green, blue, @transparency.get(index) else 255)  // Unlisted entries are opaque.
}

// Samples are packed from the highest bit down.
fn Header.sample(self, row: [u8], index: Int) -> u16 {
  if @depth == 16 { return row.load_be16(2 * index) }
  bit = index * @depth
  (row[bit / 8] <<% (bit % 8)) >> (8 - @depth)
}

fn Header.scaled(self, value: u16) -> Level {
  largest = (1 << @depth) - 1
  i32((Int(value) * 255 + largest / 2) / largest)
}
