// The first pass over a band. It finds where the graphic is, and where nothing can be told.
import masks
import cpu/simd512
import ./band { Layout, span }
import ./terms { Limits }

// The pixels of row y from `start` up to `end`.
pub data Run { y: u32, start: u32, end: u32 }

pub fn Run.size(self) -> Size { Int(@end) - @start }

// The runs are in reading order.
pub data Survey {
  unknown: List<Run> = [],       // the backgrounds are too alike
  graphic: List<Run> = [],       // a copy is more than half the tolerance from its background
  has_covered: List<Bool> = [],  // for each of those, whether it's anywhere more than all of it
}

// `planes` has the band of the first copy, that of its background, that of the next copy, and so
// on.
pub simd fn survey(planes: [List<u8>], layout: Layout, band: Size, limits: Limits) -> Survey {
  simd512.enable()
  (tolerance, min_contrast) = (u8(limits.tolerance), u8(limits.min_contrast))
  words = layout.width.ceil_div(span)
  var unknown = List.filled(words, u64(0)), graphic = List.filled(words, u64(0))
  var covered = List.filled(words, u64(0)), found = Survey {}
  for row in 0..layout.rows_in(band) {
    for i in 0..words {
      (contrast, change) = compare(planes, layout.start_of(row, 0) + span * i, layout.plane_size())
      unknown[i] = masks.bitmask_x64(k => contrast[k] < min_contrast)
      graphic[i] = masks.bitmask_x64(k => change[k] > tolerance / 2) & ~unknown[i]
      covered[i] = masks.bitmask_x64(k => change[k] > tolerance)
    }

    y = u32(band * layout.rows + row)
    each_stretch(unknown, 0, layout.width, (start, end, is_set) => {
      if is_set {
        found.unknown.push(Run { y, start: u32(start), end: u32(end) })
      }
    })

    each_stretch(graphic, 0, layout.width, (start, end, is_set) => {
      if is_set {
        found.graphic.push(Run { y, start: u32(start), end: u32(end) })
        found.has_covered.push(stretch_end(covered, start, end, false) < end)
      }
    })
  }

  found
}

type Levels = [u8; span]

// How far apart the backgrounds are, and how far any copy is from its own, in the worst channel.
inline fn compare(planes: [List<u8>], at: Size, plane_size: Size) -> (Levels, Levels) {
  var change: Levels = [0; span], low = [[u8(255); span]; 3], high = [[u8(0); span]; 3]
  for i in 0..planes.size / 2 {
    flats = planes[2 * i][at..at + 2 * plane_size + span]
    unders = planes[2 * i + 1][at..at + 2 * plane_size + span]
    for c in 0..3 {
      flats.prefetch(c * plane_size + 4 * span)
      unders.prefetch(c * plane_size + 4 * span)
      for k in 0..span {
        (flat, under) = (flats[c * plane_size + k], unders[c * plane_size + k])
        change[k] = max(change[k], flat.saturating_sub(under) | under.saturating_sub(flat))
        low[c][k] = min(low[c][k], under)
        high[c][k] = max(high[c][k], under)
      }
    }
  }

  var contrast: Levels = [0; span]
  for c in 0..3 {
    for k in 0..span {
      contrast[k] = max(contrast[k], high[c][k].saturating_sub(low[c][k]))
    }
  }

  (contrast, change)
}

// Cuts the bits from `start` to `end` wherever they change, and says whether each part's are set.
pub inline fn each_stretch(bits: [u64], start: Size, end: Size, visit: fn(Size, Size, Bool)) {
  var at = start
  while at < end {
    is_set = (bits[at / 64] >> (at % 64)) & 1 == 1
    next = stretch_end(bits, at, end, is_set)
    visit(at, next, is_set)
    at = next
  }
}

inline fn stretch_end(bits: [u64], start: Size, end: Size, is_set: Bool) -> Size {
  same = if is_set { u64.max_value() } else { 0 }
  var at = start
  while at < end {
    others = (bits[at / 64] ^ same) >> (at % 64)
    if others != 0 { return min(at + others.trailing_zeros(), end) }
    at = (at | 63) + 1
  }

  end
}

// Visits the indexes of each two runs that touch at an edge or a corner. Both lists have to be in
// reading order, and the run from `uppers` is the one in the higher row.
pub inline fn each_touch(uppers: [Run], lowers: [Run], visit: fn(Size, Size)) {
  var first: Size = 0
  for i, run in lowers {
    while first < uppers.size and (uppers[first].y + 1, uppers[first].end) < (run.y, run.start) {
      first += 1
    }

    for other in first..uppers.size {
      if uppers[other].y + 1 > run.y or uppers[other].start > run.end { break }
      visit(other, i)
    }
  }
}
