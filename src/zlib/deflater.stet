// Compresses a picture's filtered rows as a zlib stream, a part at a time.
//
// The only matches that it looks for are runs of one pixel. A search for others would gain nothing
// on a shadow's rounding noise, though it would halve a clean glow.
import masks
import cpu/simd512
import ./adler { Adler }
import ./alphabets {
  end_of_block, header_order, literal_symbols, literals_and_lengths, longest_match, shortest_match,
}
import ./codes { CodeLength }
import ./huffman { canonical_codes, code_lengths }

// A block is written once there are this many bytes for it.
const block_size = 1 << 18

// Four literals of this length fit in the 56 bits that one store can add.
const longest_code = 14

// With more literals than this, a block's code is chosen from a sample of them.
const most_counted = 1 << 14

pub type PixelSize = Int where 1 <= it <= 4

pub type Deflater {
  pixel_size: PixelSize,
  waiting: List<u8> = [],
  checksum: Adler = Adler.new(),
  out: List<u8> = [0x78, 0x01],
  writer: BitWriter = BitWriter { at: 2 },
}

pub fn Deflater.new(pixel_size: PixelSize) -> Deflater { Deflater { pixel_size } }

pub fn Deflater.add(edit self, bytes: [u8]) {
  for part in bytes.chunks(block_size) {
    if @waiting.size + part.size > block_size { @write_block(false) }
    @waiting.extend(part)
  }
}

// At least one byte has to have been added.
pub fn Deflater.finish(take self) -> List<u8> {
  @write_block(true)
  @out.truncate(@writer.at + Int(@writer.count > 0))
  @out.put_be32(@checksum.value())
  @out
}

// The output is complete before the byte `at`, and then come `count` bits.
data BitWriter { at: Size, bits: u64 = 0, count: Int where 0 <= it < 8 = 0 }

inline fn BitWriter.put(edit self, edit out: [u8], bits: u64, count: Int) {
  require 0 <= count <= 56

  (all, total) = (@bits | (bits <<% @count), @count + count)
  out.store_le64(@at, all)
  self = BitWriter { at: @at + (total >> 3), bits: all >> (total & 56), count: total & 7 }
}

// Bytes that each equal the one a pixel before.
data Match { start: Size, length: Size }

fn Deflater.write_block(edit self, is_last: Bool) {
  @checksum.add(@waiting)
  matches = find_matches(@waiting, @pixel_size)
  literal_count = @waiting.size - matches.sum(found => found.length)
  lengths =
    code_lengths(count_symbols(@waiting, matches, literal_count > most_counted), longest_code)

  @out.grow_to(@writer.at + 2 * literal_count + 3 * matches.size + 2 * literal_symbols, 0)
  @writer.put(edit @out, 4 + u64(Int(is_last)), 3)
  @writer.put_header(edit @out, lengths, @pixel_size)
  @writer = put_symbols(@writer, edit @out, lengths, @waiting, matches)
  @waiting.clear()
}

// Finds the runs of at least 16 bytes. A shorter one would take about as many bits as its literals.
simd fn find_matches(bytes: [u8], distance: PixelSize) -> List<Match> {
  simd512.enable()
  var matches = List<Match>(), at: Size = distance
  while at + 64 <= bytes.size {
    var starts = repeats_at(bytes, at, distance)
    for shift in [1, 2, 4, 8] { starts &= starts >> shift }
    if starts == 0 {
      at += 64 - 15
      continue
    }

    var start = at + starts.trailing_zeros()
    at = start
    while at + 64 <= bytes.size {
      more = (~repeats_at(bytes, at, distance)).trailing_zeros()
      if more < 64 {
        at += more
        break
      }

      at += 64
    }

    while at < bytes.size and bytes[at] == bytes[at - distance] { at += 1 }
    while at - start >= shortest_match {
      matches.push(Match { start, length: min(at - start, longest_match) })
      start += longest_match
    }
  }

  matches
}

inline fn repeats_at(bytes: [u8], at: Size, distance: PixelSize) -> u64 {
  require distance <= at, at + 64 <= bytes.size

  masks.bitmask_x64(k => bytes[at + k] == bytes[at - distance + k])
}

const length_symbols: List<u16> = List.filled_by(longest_match + 1, length => {
  u16(literals_and_lengths.find_last_where(own => own.kind is :range and own.base <= length) else 0)
})

fn count_symbols(bytes: [u8], matches: [Match], is_sampled: Bool) -> [u32; literal_symbols] {
  var counts = [u32(0); literal_symbols], at: Size = 0
  counts[end_of_block] = 1

  // A sample can miss a literal, so then they all need codes. Its step is odd, to see each channel.
  step = if is_sampled { 15 } else { 1 }
  if is_sampled { counts[..end_of_block].fill(1) }
  for i in 0..=matches.size {
    next = matches.get(i) else Match { start: bytes.size, length: 0 }
    while at < next.start {
      counts[bytes[at]] += u32(step)
      at += step
    }

    if next.length > 0 { counts[length_symbols[next.length]] += 1 }
    at += next.length
  }

  counts
}

fn BitWriter.put_header(edit self, edit out: [u8], lengths: [CodeLength], distance: PixelSize) {
  // The one distance has the code 0. A second, which is never used, makes the code complete.
  var distance_lengths: [CodeLength; 5] = [0, 0, 0, 0, 1]
  distance_lengths[distance - 1] = 1

  // Each is a symbol, a number to follow it, and that number's bits.
  var items = List<(Int, Int, Int)>(), counts = [u32(0); 19]
  for run in (lengths.list() + distance_lengths.list()).chunks_by(length => length) {
    for part in run.chunks(if run[0] == 0 { 138 } else { 7 }) {
      match (run[0], part.size) {
        (0, 11..=138) => items.push((18, part.size - 11, 7))
        (0, 3..=10) => items.push((17, part.size - 3, 3))
        (length, 4..=7) => items.extend([(Int(length), 0, 0), (16, part.size - 4, 2)])
        (length, size) => items.grow_by(size, (Int(length), 0, 0))
      }
    }
  }

  for (symbol, _, _) in items { counts[symbol] += 1 }
  own_lengths = code_lengths(counts, 7)
  own_codes = canonical_codes(own_lengths)
  @put(edit out, u64(lengths.size - 257), 5)
  @put(edit out, u64(distance_lengths.size - 1), 5)
  @put(edit out, u64(header_order.size - 4), 4)
  for symbol in header_order { @put(edit out, own_lengths[symbol], 3) }
  for (symbol, number, bits) in items {
    @put(edit out, own_codes[symbol], own_lengths[symbol])
    @put(edit out, u64(number), bits)
  }
}

type ShortLength = u8 where it <= longest_code

simd fn put_symbols(
  start: BitWriter,
  edit out: [u8],
  lengths: [CodeLength],
  bytes: [u8],
  matches: [Match],
) -> BitWriter {
  var codes = [u64(0); literal_symbols]
  var sizes: [ShortLength; literal_symbols] = [0; literal_symbols]
  for symbol, code in canonical_codes(lengths) {
    (codes[symbol], sizes[symbol]) = (code, lengths[symbol])
  }

  var writer = copy start, at: Size = 0
  for found in matches {
    writer.put_literals(edit out, codes, sizes, bytes[at..found.start])
    symbol = length_symbols[found.length]
    range = literals_and_lengths[symbol]
    extra = u64(found.length - range.base) << sizes[symbol]
    writer.put(edit out, codes[symbol] | extra, 1 + sizes[symbol] + range.extra_bits)
    at = found.start + found.length
  }

  writer.put_literals(edit out, codes, sizes, bytes[at..])
  writer.put(edit out, codes[end_of_block], sizes[end_of_block])
  writer
}

inline fn BitWriter.put_literals(
  edit self,
  edit out: [u8],
  codes: [u64; literal_symbols],
  sizes: [ShortLength; literal_symbols],
  literals: [u8],
) {
  for at in 0..literals.size - 3 by 4 {
    var bits = u64(0), count = 0
    for k in 0..4 {
      // So the four codes fit in one `put`.
      invariant 0 <= count <= longest_code * k

      bits |= codes[literals[at + k]] <<% count
      count += sizes[literals[at + k]]
    }

    @put(edit out, bits, count)
  }

  for byte in literals.last_items(literals.size % 4) { @put(edit out, codes[byte], sizes[byte]) }
}
