// Runs of pixels, and how to find them in a row of bits.
import masks
import ./band { Band }

// The pixels of row y from `start` up to `end`.
pub data Run { y: u32, start: u32, end: u32 }

pub fn Run.size(self) -> Size { Int(@end) - @start }

pub spec fn Run.has(self, x: Int, y: Int) -> Bool { y == @y and @start <= x < @end }

pub spec fn has_pixel(runs: [Run], x: Int, y: Int) -> Bool {
  any run in runs { run.has(x, y) }
}

pub spec data Point { x: Int, y: Int }

pub spec fn points_between(y: Int, start: Int, end: Int) -> [Point] {
  range_list(start, end).map(x => Point { x, y })
}

// The runs' pixels, one run after another.
pub spec fn points_of(runs: [Run]) -> [Point] {
  runs.flat_map(run => points_between(run.y, run.start, run.end))
}

// Whether it ends before the other starts, in reading order, and not right beside it.
pub spec fn Run.is_before(self, other: Run) -> Bool {
  @y < other.y or (@y == other.y and @end < other.start)
}

pub spec fn are_in_order(runs: [Run]) -> Bool {
  (every run in runs { run.start < run.end }) and every j in 0..runs.size {
    every i in 0..j { runs[i].is_before(runs[j]) }
  }
}

pub spec fn Run.has_covered(self, band: Band) -> Bool {
  any x in @start..@end { band.is_covered(x, @y) }
}

pub spec fn bit_at(bits: [u64], n: Int) -> Bool {
  0 <= n < 64 * bits.size and has_bit(bits[n / 64], n % 64)
}

// Adds a run for each stretch of set bits.
pub inline fn add_runs(edit runs: List<Run>, bits: [u64], y: u32, width: Size) {
  claim (old runs).is_prefix_of(runs)
  claim every i in old runs.size..runs.size { runs[i].y == y }
  claim every x: Int {
    every row: Int {
      has_pixel(runs, x, row)
        == (has_pixel(old runs, x, row) or (row == y and 0 <= x < width and bit_at(bits, x)))
    }
  }

  claim if are_in_order(old runs) and (every run in old runs { run.y < y }) { are_in_order(runs) }

  var start = stretch_end(bits, 0, width, false)
  while start < width {
    invariant start <= width and (start == width or bit_at(bits, start))
    invariant every i in old runs.size..runs.size {
      runs[i].y == y and (start == width or runs[i].end < start)
    }

    invariant every x: Int {
      every row: Int {
        has_pixel(runs, x, row)
          == (has_pixel(old runs, x, row) or (row == y and 0 <= x < start and bit_at(bits, x)))
      }
    }

    end = stretch_end(bits, start, width, true)
    push_run(edit runs, Run { y, start: u32(start), end: u32(end) })
    start = stretch_end(bits, end, width, false)
  }
}

pub inline fn push_run(edit runs: List<Run>, run: Run) {
  claim runs == old runs + [run]
  claim every x: Int {
    every y: Int {
      has_pixel(runs, x, y) == (has_pixel(old runs, x, y) or run.has(x, y))
    }
  }

  runs.push(run)
}

// The first bit from `start` on that isn't as `is_set` says, or else `end`.
pub inline fn stretch_end(bits: [u64], start: Size, end: Size, is_set: Bool) -> Size {
  claim min(start, end) <= result <= end
  claim every n in start..result { bit_at(bits, n) == is_set }
  claim result == end or bit_at(bits, result) != is_set

  var at = start
  while at < end {
    (word, first) = (at / 64, at % 64)
    next = first_other_bit(bits[word], first, is_set)

    at = 64 * word + next
    if next < 64 { return min(at, end) }
  }

  end
}

inline fn first_other_bit(word: u64, first: masks.Lane64, is_set: Bool) -> Int {
  claim first <= result <= 64
  claim every k in first..result { has_bit(word, k) == is_set }
  claim result == 64 or has_bit(word, result) != is_set

  others = (if is_set { ~word } else { word }) & (u64.max_value() <<% first)

  masks.first_set_bit(others)
}
