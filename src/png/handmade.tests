// Makes PNG files for the tests.
import gzip
import ./chunks

// `format` is the header's depth, color type and interlacing.
pub fn file_of(
  width: Int,
  height: Int,
  format: [u8; 3],
  rows: [u8],
  palette: [u8] = [],
  transparency: [u8] = [],
) -> List<u8> {
  var header = List<u8>(), file = copy chunks.signature[..]
  header.put_be32(u32(width))
  header.put_be32(u32(height))
  header.extend([format[0], format[1], 0, 0, format[2]])
  chunks.put(edit file, "IHDR", header)
  if not palette.is_empty() { chunks.put(edit file, "PLTE", palette) }
  if not transparency.is_empty() { chunks.put(edit file, "tRNS", transparency) }
  for part in gzip.compress(rows, :zlib).chunks(20) { chunks.put(edit file, "IDAT", part) }
  chunks.put(edit file, "IEND", "")
  file
}
