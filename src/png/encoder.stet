// Writes PNG files with 8-bit samples, a row at a time.
import ./chunks
import ./filters { Filter }
import /src/picture { Picture, Side }
import /src/pixel { Pixel, transparent }
import /src/zlib/deflater { Deflater }

const indexed_type = 3
const color_alpha_type = 6
const chunk_size = 1 << 20

// If there's a palette, the rows are indexes into it. Otherwise they're pixels. For claims, it
// keeps the rows that it has been given, of either kind.
pub type Encoder {
  width: Side,
  height: Side,
  palette: List<Pixel>,
  deflater: Deflater,
  line: List<u8> = [],
  pub readonly rows: ProofOnly<List<List<Pixel>>> = proof_only([]),
  pub readonly indexes: ProofOnly<List<List<u8>>> = proof_only([]),
}

pub fn Encoder.new(width: Side, height: Side, palette: [Pixel] = []) -> Encoder {
  require palette.size <= 256
  claim result.rows.size == 0 and result.indexes.size == 0

  Encoder { width, height, palette, deflater: Deflater(if palette.is_empty() { 4 } else { 1 }) }
}

// The row above the first is taken to be transparent.
pub spec fn Encoder.is_last_row(self, row: [Pixel]) -> Bool {
  if @rows.last() is some(last) {
    row == last
  } else {
    every pixel in row { pixel == transparent }
  }
}

pub simd fn Encoder.add_pixels(edit self, row: [Pixel], above: [Pixel]) {
  require @palette.is_empty(), row.size == @width, above.size == @width
  proved require @is_last_row(above)
  claim @rows == old @rows + [row]

  @line.grow_to(1 + 4 * row.size, u8(Int(Filter.up)))
  edit differences = @line[1..1 + 4 * row.size]
  for x in 0..row.size {
    differences.store_le32(4 * x, subtract_bytes(row[x], above[x]))
  }

  @deflater.add(@line)
  @rows = proof_only(@rows + [row])
}

// Setting each byte's top bit first keeps it from borrowing from the next.
inline fn subtract_bytes(a: u32, b: u32) -> u32 {
  tops: u32 = 0x8080_8080
  ((a | tops) -% (b & ~tops)) ^ (~(a ^ b) & tops)
}

pub fn Encoder.add_indexes(edit self, row: [u8]) {
  require not @palette.is_empty(), row.size == @width
  claim @indexes == old @indexes + [row]

  @deflater.add([u8(Int(Filter.unfiltered))])
  @deflater.add(row)
  @indexes = proof_only(@indexes + [row])
}

// Returns the file, once it has all its rows.
pub fn Encoder.finish(take self) -> List<u8> {
  var header = List<u8>()
  header.put_be32(u32(@width))
  header.put_be32(u32(@height))
  header.extend([8, if @palette.is_empty() { color_alpha_type } else { indexed_type }, 0, 0, 0])

  var colors = List<u8>()
  for color in @palette { colors.extend(color.le_bytes()[..3]) }

  compressed = (take @deflater).finish()
  var file = copy chunks.signature[..]
  file.reserve_exact(
    header.size + colors.size + compressed.size + 12 * (4 + compressed.size / chunk_size)
  )
  chunks.put(edit file, "IHDR", header)
  if not colors.is_empty() { chunks.put(edit file, "PLTE", colors) }
  for part in compressed.chunks(chunk_size) { chunks.put(edit file, "IDAT", part) }
  chunks.put(edit file, "IEND", "")
  file
}

pub fn encode(picture: Picture) -> List<u8> {
  var encoder = Encoder(picture.width, picture.height)
  blank = List.filled(picture.width, transparent)
  for y in 0..picture.height {
    above = if y == 0 { blank[..] } else { picture.pixels.chunk(y - 1, picture.width) }
    encoder.add_pixels(picture.pixels.chunk(y, picture.width), above)
  }

  encoder.finish()
}

pub fn encode_indexed(width: Side, height: Side, palette: [Pixel], indexes: [u8]) -> List<u8> {
  require indexes.size == width * height, 1 <= palette.size <= 256

  var encoder = Encoder(width, height, palette)
  for row in indexes.chunks(width) { encoder.add_indexes(row) }
  encoder.finish()
}
