import random

fn plain_checksum(bytes: [u8]) -> u32 {
  var low = 1, high = 0
  for byte in bytes {
    low = (low + byte) % 65_521
    high = (high + low) % 65_521
  }

  u32(65_536 * high + low)
}

test "bytes add up as they do one at a time" (seed: u64, size: u16) {
  var rng = random.new(seed), sum = Adler()
  bytes = rng.bytes(size % 4096)
  sum.add(bytes)
  sum.add(bytes)
  expect sum.value() == plain_checksum(bytes.repeat(2))
}

test "the largest bytes overflow no lane" {
  bytes = List.filled(300_000, u8(255))
  var sum = Adler()
  sum.add(bytes)
  expect sum.value() == plain_checksum(bytes)
}
