// The inflater's hot loop, and the table that drives it.
//
// In a grainy picture, literals and short matches alternate at random, so a branch between them
// would often be mispredicted. Here every step is alike: one lookup gives up to three literals and
// the whole match after them, and the step writes both, even if one of them is empty.
import ./alphabets { ExtraBits, distances, literals_and_lengths }
import ./codes { Code, CodeLength, Word }

const index_bits = 12
const entry_count = 1 << index_bits
const most_literals = 3
const longest_copy = 16

// An entry has 8 bytes. It begins with its literals, and these are the places of its other fields.
const literal_count_at = 3
const distance_base_at = 4
const code_bits_at = 6
const length_at = 7

// A step with no match copies from this far back, where no recent store can stall the load.
const idle_distance = 1024

// The room that `decode` needs past its goal. It allows for any entries, so the loop needs no
// guards.
pub const overrun = 1024

type StepBits = u8 where it <= index_bits + 13

// The symbols of one step, whose codes together are `code`.
data Phrase { entry: u64 = 0, code: u16 = 0, extra_bits: ExtraBits = 0 }

pub type Steps {
  literal_code: Code = Code(),
  distance_code: Code = Code(),
  table: Table = Table {},
}

type Table {
  // Each step waits only for the last one's size, so the sizes have a small table of their own.
  // A size of 0 means that the next symbol has no step. That entry does nothing.
  sizes: [StepBits; entry_count] = [0; entry_count],
  entries: [u8; 8 * entry_count] = [0; 8 * entry_count],
  tails: List<Phrase> = [],  // scratch space for `assign`
}

pub fn Steps.new() -> Steps { Steps {} }

// Prepares for a block whose codes have these lengths.
pub fn Steps.assign(edit self, literal_lengths: [CodeLength], distance_lengths: [CodeLength])
    fails Irregular {
  if not @literal_code.assign(literal_lengths, literals_and_lengths) { fail Irregular {} }

  // A block that has one distance or none can't have a complete code for them.
  is_complete = @distance_code.assign(distance_lengths, distances)
  if not is_complete and distance_lengths.sum(length => Int(length)) > 1 { fail Irregular {} }

  @table.assign(@literal_code, @distance_code)
}

// Grows the table a bit at a time. Doubling it keeps the shorter phrases, and then those that take
// exactly so many bits replace their own beginnings.
simd fn Table.assign(edit self, literal_code: Code, distance_code: Code) {
  @sizes[0] = 0
  @entries.store_le64(0, 0)

  // The tails are the phrases that have room for another literal in front, grouped by their bits.
  var starts: [Size; index_bits + 2] = [0; index_bits + 2], count: Size = 1
  @tails.grow_to(1, Phrase { entry: field(idle_distance, distance_base_at) }.as_tail())
  for bits in 1..=index_bits {
    starts[bits] = count
    half = 1 << (bits - 1)
    @sizes.copy_items(0, half, half)
    @entries.copy_items(0, 8 * half, 8 * half)
    can_grow = not literal_code.up_to_length(index_bits - bits).is_empty()
    if can_grow { @tails.grow_to(count + (1 << bits), Phrase {}) }

    for word in literal_code.up_to_length(bits) {
      rest = bits - word.length
      range = word.meaning
      if range.kind is :literal {
        for i in starts[rest]..starts[rest + 1] {
          tail = @tails[i]
          code = word.code | (tail.code <<% word.length)
          phrase = Phrase { ..tail, entry: tail.entry | range.base, code }
          @put(phrase, bits, can_grow, edit count)
        }
      } else if range.kind is :range and range.extra_bits < rest and range.base <= longest_copy {
        for far in distance_code.of_length(rest - range.extra_bits) {
          reach = far.meaning

          // A match that may overlap its own output can't be copied all at once.
          longest = Int(min(longest_copy, reach.base))
          for extra in 0..min(1 << range.extra_bits, longest + 1 - range.base) {
            phrase = Phrase {
              entry: field(reach.base, distance_base_at) | field(extra + range.base, length_at),
              code: word.code | u16((extra | (Int(far.code) << range.extra_bits)) << word.length),
              extra_bits: reach.extra_bits,
            }

            @put(phrase, bits, can_grow, edit count)
          }
        }
      }
    }
  }
}

inline fn Table.put(edit self, phrase: Phrase, bits: Int, can_grow: Bool, edit tail_count: Size) {
  require 0 <= bits <= index_bits

  @sizes[phrase.code] = u8(bits) + phrase.extra_bits
  @entries.store_le64(8 * Int(phrase.code), phrase.entry | field(bits, code_bits_at))
  if can_grow {
    @tails[tail_count] = phrase.as_tail()
    tail_count += Int((phrase.entry >> (8 * literal_count_at)) & 255 < most_literals)
  }
}

// Makes room for a literal in front.
inline fn Phrase.as_tail(self) -> Phrase {
  moved = (@entry & ~0xff_ffff) | ((@entry & 0xffff) << 8)
  Phrase { ..self, entry: moved + field(1, literal_count_at) }
}

inline fn field(value: Int, place: Int) -> u64 { u64(value) << (8 * place) }

// The stream is damaged, or has a form that compressors don't write, such as an incomplete code.
pub data Irregular {}

// The next bits of the input. The lowest `count` of them come from before the byte `next`.
data Buffer { bits: u64, count: Int, next: Int }

inline fn Buffer.refill(edit self, input: [u8]) {
  @bits |= input.load_le64(@next) <<% @count
  @next = @next + 7 - (@count >> 3)
  @count |= 56
}

// Drops `size` bits, and returns the number in those that come after the first `skipped`.
inline fn Buffer.read(edit self, size: Int, skipped: Int) -> Int {
  number = (@bits & ((u64(1) << size) - 1)) >> skipped
  @bits >>= size
  @count -= size
  Int(number)
}

inline fn Buffer.read_value(edit self, word: Word) -> Int {
  @read(Int(word.length) + word.meaning.extra_bits, word.length) + word.meaning.base
}

inline fn Buffer.index(self) -> Int { Int(@bits & (entry_count - 1)) }

// How far a stream has been decoded: a bit of the input, and a byte of the output.
pub data Progress { position: Size, at: Size, has_block_ended: Bool = false }

// Decodes a block until it ends, the output reaches the goal or the input has nearly run out.
pub simd fn Steps.decode(self, input: [u8], edit out: [u8], start: Progress, goal: Size) -> Progress
    fails Irregular {
  require start.position / 8 + 8 <= input.size, goal + overrun <= out.size

  (first, skipped) = (start.position / 8, start.position % 8)
  var buffer = Buffer {
    bits: input.load_le64(first) >> skipped,
    count: 56 - skipped,
    next: first + 7,
  }

  var at = start.at, has_block_ended = false
  last = input.size - 8
  while at < goal and buffer.next <= last {
    buffer.refill(input)
    word = @literal_code.decode(buffer.bits)
    value = buffer.read_value(word)
    if word.meaning.kind is :literal {
      out[at] = u8(value)
      at += 1
    } else if word.meaning.kind is :range {
      distance = buffer.read_value(@distance_code.decode(buffer.bits))
      if not (0 < distance <= at) { fail Irregular {} }
      repeat(edit out, at - distance, at, at + value)
      at += value
    } else {
      if word.meaning.kind is :invalid { fail Irregular {} }
      has_block_ended = true
      break
    }

    if at < idle_distance { continue }
    while at < goal and buffer.next <= last {
      // A refill leaves all 64 bits valid, so there are still enough for an index.
      index = buffer.index()
      buffer.refill(input)
      _ = @table.step(index, edit buffer, edit out, edit at)
      if not @table.step(buffer.index(), edit buffer, edit out, edit at) { break }
    }
  }

  Progress { position: 8 * buffer.next - buffer.count, at, has_block_ended }
}

// Returns whether there was a step to take.
inline fn Table.step(self, index: Int, edit buffer: Buffer, edit out: [u8], edit at: Size) -> Bool {
  (size, entry) = (@sizes[index], 8 * index)
  extra = buffer.read(size, @entries[entry + code_bits_at] & 63)
  out.store_le32(at, @entries.load_le32(entry))
  at += @entries[entry + literal_count_at]
  from = at - @entries.load_le16(entry + distance_base_at) - extra
  if from < 0 { fail Irregular {} }
  out.copy16(from, at)
  at += @entries[entry + length_at]
  size > 0
}

// Fills `out[start..end]` with repeats of `out[from..start]`. It may spoil the 32 bytes after that.
inline fn repeat(edit out: [u8], from: Size, start: Size, end: Size) {
  if end - start <= min(32, start - from) {
    out.copy32(from, start)
  } else if start - from == 1 {
    byte = out[from]
    out[start..end].fill(byte)
  } else {
    var at = start
    while at < end {
      size = min(at - from, end - at)
      for i in 0..size by 32 { out.copy32(from + i, at + i) }
      at += size
    }
  }
}
