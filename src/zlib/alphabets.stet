// What the symbols of a deflate stream stand for (RFC 1951).

pub const end_of_block = 256
pub const literal_symbols = 286
pub const distance_symbols = 30
pub const shortest_match = 3
pub const longest_match = 258
pub const window_size = 32_768

// A range is a match's length or distance: the base, plus a number that follows in the extra bits.
pub type Kind = invalid | literal | range | end

pub type ExtraBits = u8 where it <= 13

pub data Meaning { kind: Kind = :invalid, base: u16 = 0, extra_bits: ExtraBits = 0 }

// The fixed codes have two more symbols than may be used.
pub const literals_and_lengths: List<Meaning> = List.filled_by(literal_symbols + 2, symbol => {
  match symbol {
    0..=255 => Meaning { kind: :literal, base: u16(symbol) }
    256 => Meaning { kind: :end }
    257..=284 => nth_range(symbol - 257, shortest_match, 4)
    285 => Meaning { kind: :range, base: longest_match }
    else => Meaning {}
  }
})

pub const distances: List<Meaning> = List.filled_by(distance_symbols + 2, symbol => {
  if symbol < distance_symbols { nth_range(symbol, 1, 2) } else { Meaning {} }
})

// The order in which a block's header gives the code lengths of its own code.
pub const header_order: [u8; 19] = [
  16, 17, 18, 0, 8, 7, 9, 6, 10, 5, 11, 4, 12, 3, 13, 2, 14, 1, 15,
]

// The ranges come in groups. After the first two, each group's are twice as wide as the last's.
fn nth_range(n: Int, least: Int, group_size: Int) -> Meaning {
  if n < group_size { return Meaning { kind: :range, base: u16(least + n) } }
  extra_bits = u8(n / group_size - 1)
  offset = (group_size + n % group_size) << extra_bits
  Meaning { kind: :range, base: u16(least + offset), extra_bits }
}

expect [257, 265, 284].map(symbol => literals_and_lengths[symbol].base) == [3, 11, 227]
expect [0, 4, 29].map(symbol => distances[symbol].base) == [1, 5, 24_577]
