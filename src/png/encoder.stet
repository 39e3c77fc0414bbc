// Writes PNG files with 8-bit samples.
import gzip
import ./chunks
import ./filters { Filter }
import /src/picture { Picture, Side }
import /src/pixel { Pixel }

const indexed_type = 3
const color_alpha_type = 6
const chunk_size = 1 << 20

pub fn encode(picture: Picture) -> List<u8> {
  size = 4 * picture.width
  var rows = List.filled((1 + size) * picture.height, u8(0))
  var above = List.filled(size, u8(0)), current = List.filled(size, u8(0))
  for y in 0..picture.height {
    for x, pixel in picture.pixels.chunk(y, picture.width) { current.store_le32(4 * x, pixel) }
    edit row = rows.chunk(y, 1 + size)
    row[0] = u8(Int(Filter.up))
    for i in 0..size { row[1 + i] = current[i] -% above[i] }
    swap(edit above, edit current)
  }

  assemble(picture.width, picture.height, color_alpha_type, [], rows)
}

pub fn encode_indexed(width: Side, height: Side, palette: [Pixel], indexes: [u8]) -> List<u8> {
  require indexes.size == width * height, 1 <= palette.size <= 256

  var rows = List<u8>()
  for line in indexes.chunks(width) {
    rows.push(u8(Int(Filter.unfiltered)))
    rows.extend(line)
  }

  assemble(width, height, indexed_type, palette, rows)
}

fn assemble(width: Side, height: Side, color_type: u8, palette: [Pixel], rows: [u8]) -> List<u8> {
  var header = List<u8>()
  header.put_be32(u32(width))
  header.put_be32(u32(height))
  header.extend([8, color_type, 0, 0, 0])

  var colors = List<u8>()
  for color in palette { colors.extend(color.le_bytes()[..3]) }

  var file = copy chunks.signature[..]
  chunks.put(edit file, "IHDR", header)
  if not colors.is_empty() { chunks.put(edit file, "PLTE", colors) }
  for part in gzip.compress(rows, :zlib).chunks(chunk_size) { chunks.put(edit file, "IDAT", part) }
  chunks.put(edit file, "IEND", "")
  file
}
