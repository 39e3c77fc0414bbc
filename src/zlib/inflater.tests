import gzip
import random

// Feeds the stream in parts of this size, and asks for as much output each time.
fn inflate_in_parts(stream: [u8], part_size: Size, limit: Size) -> List<u8>? {
  var inflater = Inflater(), out = List.filled(limit + 1 + overrun, u8(0)), at: Size = 0
  parts = stream.chunks(part_size).list()
  for i, part in parts {
    inflater.feed(part)
    if i == parts.size - 1 { inflater.end_input() }
    loop {
      end = inflater.inflate(edit out, at, min(at + part_size, limit + 1)) catch _ { return none }
      if end == at { break }
      at = end
    }
  }

  if inflater.is_finished() and at <= limit { out[..at] } else { none }
}

// Has common and rare literals, for short and long codes, and matches of every length and distance.
fn compressible(edit rng: random.Rng, size: Int) -> List<u8> {
  var bytes = List<u8>()
  match_chance = rng.float() * rng.float()
  while bytes.size < size {
    if bytes.size > 0 and rng.chance(match_chance) {
      (reach, longest) = (1 << rng.below(16), if rng.chance(0.02) { 300 } else { 16 })
      distance = 1 + rng.below(min(bytes.size, reach))
      for _ in 0..3 + rng.below(longest) { bytes.push(bytes[bytes.size - distance]) }
    } else {
      bytes.push(u8(if rng.chance(0.01) { rng.below(256) } else { rng.next().trailing_zeros() }))
    }
  }

  bytes
}

type PartSize = Int where 1 <= it <= 5000

test "a stream inflates to what was compressed" (seed: u64, size: u16, part_size: PartSize) {
  var rng = random.new(seed)
  bytes = if rng.chance(0.1) { rng.bytes(size) } else { compressible(edit rng, size) }
  expect inflate_in_parts(gzip.compress(bytes, :zlib), part_size, bytes.size) == bytes
}

fn plain_inflate(stream: [u8], limit: Size) -> List<u8>? {
  gzip.decompress(stream, limit, :zlib) catch _ { return none }
}

test "damage is refused where the library refuses it" (seed: u64, part_size: PartSize) {
  var rng = random.new(seed)
  var stream = gzip.compress(compressible(edit rng, 3000), :zlib)
  at = rng.below(if seed % 2 == 0 { stream.size } else { min(stream.size, 40) })
  match rng.below(8) {
    0 => stream.truncate(at)
    1 => stream.push(0)
    else => stream[at] ^= u8(1) << rng.below(8)
  }

  expect inflate_in_parts(stream, part_size, 10_000) == plain_inflate(stream, 10_000)
}

test "a header's window size is ignored, as the library ignores it" {
  var rng = random.new(1)
  bytes = rng.bytes(2000).repeat(2)
  stream = concat([[0x08, 0x1d], gzip.compress(bytes, :zlib)[2..]])
  expect inflate_in_parts(stream, 100, 4000) == gzip.decompress(stream, 4000, :zlib)
}
