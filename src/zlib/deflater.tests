import gzip
import random

fn deflate(parts: [List<u8>], pixel_size: PixelSize) -> List<u8> {
  var deflater = Deflater(pixel_size)
  for part in parts { deflater.add(part) }
  deflater.finish()
}

fn expect_round_trip(parts: [List<u8>], pixel_size: PixelSize) {
  bytes = parts.flatten()
  expect gzip.decompress(deflate(parts, pixel_size), bytes.size, :zlib) == bytes
}

// A run of one pixel, or some literals of which a few are much commoner than the rest.
fn any_part(edit rng: random.Rng, pixel_size: PixelSize) -> List<u8> {
  size = 1 + rng.below(300)
  if rng.chance(0.5) { return rng.bytes(pixel_size).repeat(size) }
  List.filled_by(size, _ => u8(rng.next().trailing_zeros()))
}

test "the library reads back what was added" (seed: u64, pixel_size: PixelSize, count: u8) {
  var rng = random.new(seed)
  expect_round_trip(List.filled_by(1 + count % 32, _ => any_part(edit rng, pixel_size)), pixel_size)
}

test "so it does with several blocks, whose codes come from samples" {
  var rng = random.new(1)
  expect_round_trip(
    List.filled_by(1000, _ => any_part(edit rng, 4)) + [rng.bytes(block_size + 1)],
    4,
  )
}

test "runs of every length read back" {
  for size in 1..600 { expect_round_trip([List.filled(size, u8(7))], 1) }
}

test "a long run takes two bits for each match" {
  expect deflate([List.filled(258 * 400, u8(0))], 4).size < 100 + 30
}
