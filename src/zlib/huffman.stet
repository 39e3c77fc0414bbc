// Chooses a Huffman code for symbols with known counts.
import ./codes { CodeLength, reversed }

// The length of each symbol's code, or 0 if its count is. At least two symbols have to be in use.
pub fn code_lengths(counts: [u32], longest: CodeLength) -> List<CodeLength> {
  var symbols = List<Size>()
  for symbol, count in counts {
    if count > 0 { symbols.push(symbol) }
  }

  symbols.sort_by_int(symbol => counts[symbol])

  // Rare symbols are counted as commoner than they are, until the tree is shallow enough.
  var least = 1 + (counts.sum(count => Int(count)) >> longest)
  loop {
    depths = leaf_depths(symbols.map(symbol => max(least, counts[symbol])))
    if depths[0] <= longest {
      var lengths = List<CodeLength>.filled(counts.size, 0)
      for i, symbol in symbols { lengths[symbol] = u8(depths[i]) }
      return lengths
    }

    least *= 2
  }
}

// The leaves' weights are in order, and so are those of the nodes that join them. So the lightest
// is always the next leaf or the next node.
fn leaf_depths(take weights: List<Int>) -> List<Int> {
  require weights.size >= 2

  leaves = weights.size
  var parents = List.filled(2 * leaves - 1, 0), leaf = 0, node = leaves
  for joined in leaves..parents.size {
    weights.push(0)
    for _ in 0..2 {
      is_leaf = leaf < leaves and (node == joined or weights[leaf] <= weights[node])
      child = if is_leaf { leaf } else { node }
      if is_leaf { leaf += 1 } else { node += 1 }
      weights[joined] += weights[child]
      parents[child] = joined
    }
  }

  var depths = List.filled(parents.size, 0)
  for i in reverse 0..parents.size - 1 { depths[i] = depths[parents[i]] + 1 }
  depths.truncate(leaves)
  depths
}

// Each symbol's canonical code, with its first bit lowest.
pub fn canonical_codes(lengths: [CodeLength]) -> List<u16> {
  var counts = [0; 16], next_code = [0; 16]
  for length in lengths { counts[length] += 1 }
  for length in 2..16 {
    next_code[length] = 2 * (next_code[length - 1] + counts[length - 1])
  }

  lengths.map(length => {
    next_code[length] += 1
    reversed(u16(next_code[length] - 1), length)
  })
}

expect code_lengths([8, 0, 1, 4, 1, 2], 15) == [1, 0, 4, 2, 4, 3]
expect canonical_codes([2, 1, 3, 3]) == [0b01, 0b0, 0b011, 0b111]

test "a code is complete, and within its limit" (exponents: [u8; 19]) {
  lengths = code_lengths(exponents.map(exponent => u32(1) << (exponent % 24)), 7)
  expect lengths.all(length => 1 <= length <= 7)
  expect lengths.sum(length => 1 << (7 - Int(length))) == 1 << 7
}
