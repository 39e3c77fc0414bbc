// Makes PNG files for the tests.
import gzip
import ./chunks

// `format` is the header's depth, color type and interlacing.
pub fn file_of(
  width: Int,
  height: Int,
  format: [u8; 3],
  rows: [u8],
  palette: [u8] = [],
  transparency: [u8] = [],
) -> List<u8> {
  var header = List<u8>(), file = copy chunks.signature[..]
  header.put_be32(u32(width))
  header.put_be32(u32(height))
  header.extend([format[0], format[1], 0, 0, format[2]])
  chunks.put(edit file, "IHDR", header)
  if not palette.is_empty() { chunks.put(edit file, "PLTE", palette) }
  if not transparency.is_empty() { chunks.put(edit file, "tRNS", transparency) }
  for part in gzip.compress(rows, :zlib).chunks(20) { chunks.put(edit file, "IDAT", part) }
  chunks.put(edit file, "IEND", "")
  file
}

// The same file with more chunks, just before the first of this kind.
pub fn with_chunks(file: [u8], before: Str, added: [(Text, List<u8>)]) -> List<u8> {
  at = (file.find_bytes(before) else panic("there's no such chunk")) - 4
  var longer = copy file[..at]
  for (kind, body) in added { chunks.put(edit longer, kind, body) }
  concat([longer, file[at..]])
}

// Makes an animation of a 1x1 file, whose second frame has these rows.
pub fn with_second_frame(file: [u8], rows: [u8]) -> List<u8> {
  first = with_chunks(file, "IDAT", [("acTL", be_words([2, 0])), ("fcTL", frame_control(0))])
  second = concat([be_words([2]), gzip.compress(rows, :zlib)])
  with_chunks(first, "IEND", [("fcTL", frame_control(1)), ("fdAT", second)])
}

// The frame is 1x1, at 0,0, and lasts a second.
fn frame_control(sequence: u32) -> List<u8> {
  concat([be_words([sequence, 1, 1, 0, 0]), [0, 1, 0, 1, 0, 0]])
}

pub fn be_words(words: [u32]) -> List<u8> { words.flat_map(word => word.be_bytes()) }
