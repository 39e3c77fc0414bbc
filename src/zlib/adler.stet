// The checksum at the end of a zlib stream.
import cpu/simd512

const modulus = 65_521
const lanes = 32

// A lane's sums fit in 16 bits for this many rows, and in 32 bits for this many of those blocks.
const block_rows = 16
const stretch_blocks = 128
const block_size = lanes * block_rows

pub type Adler { low: u16 = 1, high: u16 = 0 }

pub fn Adler.new() -> Adler { Adler {} }

pub fn Adler.value(self) -> u32 { (u32(@high) << 16) | @low }

pub fn Adler.add(edit self, bytes: [u8]) {
  for stretch in bytes.chunks(block_size * stretch_blocks) {
    (total, weighted) = sums(stretch)
    @high = u16((stretch.size * @low + @high + weighted) % modulus)
    @low = u16((total + @low) % modulus)
  }
}

// The sum of the bytes, and the sum of its running totals.
simd fn sums(bytes: [u8]) -> (Int, Int) {
  require bytes.size <= block_size * stretch_blocks

  simd512.enable()
  var totals = [u32(0); lanes], running = [u32(0); lanes], at: Size = 0
  while at + block_size <= bytes.size {
    // With these bounds, the vector sums need no tests for overflow.
    invariant every k in 0..lanes { totals[k] <= 8 * at and running[k] <= 32_767 * at }

    var near = [u16(0); lanes], near_running = [u16(0); lanes]
    for row in 0..block_rows {
      invariant every k in 0..lanes { near[k] <= 255 * row and near_running[k] <= 4080 * row }

      for k in 0..lanes {
        near[k] += bytes[at + lanes * row + k]
        near_running[k] += near[k]
      }
    }

    for k in 0..lanes {
      running[k] += block_rows * totals[k] + near_running[k]
      totals[k] += near[k]
    }

    at += block_size
  }

  var total = 0, weighted = 0
  for k in 0..lanes {
    total += totals[k]
    weighted += lanes * Int(running[k]) - k * totals[k]
  }

  for byte in bytes[at..] {
    total += byte
    weighted += total
  }

  (total, weighted)
}
