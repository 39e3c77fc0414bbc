// Decompresses a zlib stream a part at a time, as its input arrives.
import ./adler { Adler }
import ./alphabets { distance_symbols, header_order, literal_symbols, literals_and_lengths }
import ./codes { Code, CodeLength, most_symbols }
import ./steps { Irregular, Progress, Steps }

// The room that `inflate` needs past its goal.
pub const overrun = steps.overrun

// Nothing is decoded without this much input at hand, which is more than a block's header takes.
const lookahead = 640

type Stage = opening | between_blocks | stored(Size) | fixed | dynamic | closing | finished

pub type Inflater {
  steps: Box<Steps>,  // for the latest dynamic block
  input: List<u8> = [],
  position: Size = 0,  // in bits
  stage: Stage = :opening,
  is_last_block: Bool = false,
  checksum: Adler = Adler.new(),
}

pub fn Inflater.new() -> Inflater { Inflater { steps: Box.of(Steps()) } }

pub fn Inflater.feed(edit self, bytes: [u8]) {
  @input.remove_range(0, @position / 8)
  @position %= 8
  @input.extend(bytes)
}

// Call this once, after the last `feed`.
pub fn Inflater.end_input(edit self) { @input.grow_by(lookahead, 0) }

// Whether the stream had the right checksum, and ended just where the input did.
pub fn Inflater.is_finished(self) -> Bool { @stage is :finished and @spare_input() == 0 }

fn Inflater.spare_input(self) -> Int { @input.size - lookahead - @position / 8 }

// Writes from `start` until it reaches or passes the goal, needs more input or finishes, and
// returns where it stopped. `out[..start]` has to be the latest output: a window of it, or else all
// of it.
pub fn Inflater.inflate(edit self, edit out: [u8], start: Size, goal: Size) -> Size
    fails Irregular {
  require goal + overrun <= out.size

  var at = start
  while at < goal and @spare_input() > 0 {
    match @stage {
      :opening => @read_stream_header()
      :between_blocks => @read_block_header()
      :stored(left) => {
        size = min(left, min(goal - at, @spare_input()))
        out[at..at + size].copy_from(@input[@position / 8..@position / 8 + size])
        at += size
        @position += 8 * size
        if size == left { @end_block() } else { @stage = :stored(left - size) }
      }
      :fixed | :dynamic => {
        own = if @stage is :fixed { fixed_steps } else { @steps.value }
        reached = own.decode(@input, edit out, Progress { position: @position, at }, goal)
        (@position, at) = (reached.position, reached.at)
        if reached.has_block_ended { @end_block() }
      }
      :closing | :finished => break
    }
  }

  @checksum.add(out[start..at])
  if @stage is :closing and @spare_input() > 0 {
    @position = @position.round_up(8)
    if u32(@read_bits(32)).swap_bytes() != @checksum.value() { fail Irregular {} }
    @stage = :finished
  }

  at
}

fn Inflater.end_block(edit self) {
  @stage = if @is_last_block { :closing } else { :between_blocks }
}

inline fn peek(input: [u8], position: Size) -> u64 {
  input.load_le64(position / 8) >> (position % 8)
}

inline fn Inflater.read_bits(edit self, count: Int) -> Int {
  require 0 <= count <= 32

  bits = peek(@input, @position) & ((u64(1) << count) - 1)
  @position += count
  Int(bits)
}

fn Inflater.read_stream_header(edit self) {
  (method, flags) = (@read_bits(8), @read_bits(8))
  is_deflate = method % 16 == 8 and method / 16 <= 7
  has_dictionary = flags & 32 != 0
  if not is_deflate or has_dictionary or (256 * method + flags) % 31 != 0 { fail Irregular {} }
  @stage = :between_blocks
}

table fixed_length(symbol: Int) -> CodeLength {
  144..=255 => 9
  256..=279 => 7
  else      => 8
}

// A block with the fixed codes may take only 10 bits, so it can't pay for a table of its own.
const fixed_steps: Steps = make_fixed_steps()

fn make_fixed_steps() -> Steps {
  var made = Steps()
  made.assign(List.filled_by(most_symbols, fixed_length), [5; 32]) catch _ {
    panic("the fixed codes are complete")
  }

  made
}

fn Inflater.read_block_header(edit self) {
  @is_last_block = @read_bits(1) == 1
  match @read_bits(2) {
    0 => {
      @position = @position.round_up(8)
      size = @read_bits(16)
      if size + @read_bits(16) != 0xffff { fail Irregular {} }
      @stage = :stored(size)
    }
    1 => @stage = :fixed
    2 => @read_codes()
    else => fail Irregular {}
  }
}

fn Inflater.read_codes(edit self) {
  (literal_count, distance_count) = (257 + @read_bits(5), 1 + @read_bits(5))
  if literal_count > literal_symbols or distance_count > distance_symbols { fail Irregular {} }

  var header_lengths: [CodeLength; 19] = [0; 19], header_code = Code()
  for i in 0..4 + @read_bits(4) { header_lengths[header_order[i]] = u8(@read_bits(3)) }
  if not header_code.assign(header_lengths, literals_and_lengths) { fail Irregular {} }

  total = literal_count + distance_count
  var all: [CodeLength; literal_symbols + distance_symbols] =
    [0; literal_symbols + distance_symbols]
  var at = 0
  while at < total {
    word = header_code.decode(peek(@input, @position))
    symbol = word.meaning.base
    @position += word.length
    if symbol < 16 {
      all[at] = u8(symbol)
      at += 1
    } else if symbol == 16 {
      end = at + 3 + @read_bits(2)
      if at == 0 or end > total { fail Irregular {} }
      for i in at..end { all[i] = all[at - 1] }
      at = end
    } else {
      at += if symbol == 17 { 3 + @read_bits(3) } else { 11 + @read_bits(7) }
    }
  }

  if at > total { fail Irregular {} }
  @steps.value.assign(all[..literal_count], all[literal_count..total])
  @stage = :dynamic
}
