// Decodes one symbol of a canonical Huffman code, by two lookups and no branch.
import ./alphabets { Meaning }

pub type CodeLength = u8 where it <= 15

pub const most_symbols = 288

// A code, with its first bit lowest, as it is in the stream.
pub data Word { meaning: Meaning = Meaning {}, code: u16 = 0, length: CodeLength = 0 }

// The slots of the words that begin with one byte. The bits after that byte pick among them.
data Branch { start: Slot = 0, mask: u8 = 0 }

// Each word takes a slot, and the 7 changes in length among the long ones waste fewer than 256.
type Slot = u16 where it < 768

pub type Code {
  words: [Word; most_symbols] = [Word {}; most_symbols],  // by length, and then by symbol
  starts: [u16; 17] = [0; 17],                            // where each length's words begin
  branches: [Branch; 256] = [Branch {}; 256],
  slots: [Word; 1024] = [Word {}; 1024],  // the first is for bits that are no word
}

pub fn Code.new() -> Code { Code {} }

// Returns whether the lengths make a complete code, in which any bits begin exactly one word.
pub fn Code.assign(edit self, lengths: [CodeLength], meanings: [Meaning]) -> Bool {
  require lengths.size <= meanings.size <= most_symbols

  var used = [u16(0); most_symbols], used_count: Size = 0
  for symbol, length in lengths {
    used[used_count] = u16(symbol)
    used_count += Int(length > 0)
  }

  var counts = [u16(0); 16], next_code = [0; 16]
  for symbol in used[..used_count] { counts[lengths[symbol]] += 1 }
  for length in 1..16 {
    @starts[length + 1] = @starts[length] + counts[length]
    next_code[length] = 2 * (next_code[length - 1] + counts[length - 1])
  }

  unused_codes = (1 << 15) - next_code[15] - counts[15]
  if unused_codes < 0 { return false }

  var next_place = copy @starts
  for symbol in used[..used_count] {
    length = lengths[symbol]
    code = reversed(u16(next_code[length]), length)
    @words[next_place[length]] = Word { meaning: meanings[symbol], code, length }
    next_place[length] += 1
    next_code[length] += 1
  }

  @fill_slots()
  unused_codes == 0
}

fn Code.fill_slots(edit self) {
  var free: Slot = 1
  @branches[0] = Branch {}
  for length in 1..=8 {
    @branches.copy_items(0, 1 << (length - 1), 1 << (length - 1))
    for word in @words[@starts[length]..@starts[length + 1]] {
      @branches[word.code] = Branch { start: free }
      @slots[free] = word
      free += 1
    }
  }

  // Going backward meets each branch's longest word first, and that sets the branch's size.
  for word in reverse @words[@starts[9]..@starts[16]] {
    spacing = u16(1) << (word.length - 8)
    edit branch = @branches[word.code & 255]
    if branch.start == 0 {
      branch = Branch { start: free, mask: u8(spacing - 1) }
      free += spacing
    }

    for i in Int(word.code >> 8)..=branch.mask by spacing { @slots[i + branch.start] = word }
  }
}

pub fn Code.of_length(self, length: Int) -> [Word] { @words[@starts[length]..@starts[length + 1]] }

pub fn Code.up_to_length(self, length: Int) -> [Word] { @words[..@starts[length + 1]] }

// The word that these bits begin with.
pub inline fn Code.decode(self, bits: u64) -> Word {
  branch = @branches[Int(bits & 255)]
  @slots[Int((bits >> 8) & branch.mask) + branch.start]
}

const reversed_bytes: List<u8> = List.filled_by(256, byte => u8(byte).reverse_bits())

pub inline fn reversed(code: u16, length: CodeLength) -> u16 {
  u16(((u32(reversed_bytes[code & 255]) << 8) | reversed_bytes[code >> 8]) >> (16 - length))
}
