// The first pass over a band. It finds where the graphic is, and where nothing can be told.
part proofs/survey

import masks
import cpu/simd512
import ./band { Band, Layout, byte_at, look_at, looks_at, span }
import ./pixel { distance }
import ./rules { are_alike, is_bare }
import ./runs { Run, add_runs, are_in_order, bit_at, has_pixel, stretch_end }
import ./terms { Limits }

// The runs are in reading order.
pub data Survey {
  unknown: List<Run> = [],       // the backgrounds are too alike
  graphic: List<Run> = [],       // a copy is more than half the tolerance from its background
  has_covered: List<Bool> = [],  // for each of those, whether it's anywhere more than all of it
}

// Whether it's the survey of all of the band's rows above `end`.
pub spec fn Survey.is_of(self, band: Band, end: Int) -> Bool {
  (every x: Int {
    every y: Int {
      has_pixel(@unknown, x, y) == (y < end and band.is_unknown(x, y))
    }
  })
    and (every x: Int {
      every y: Int {
        has_pixel(@graphic, x, y) == (y < end and band.is_graphic(x, y))
      }
    })
    and are_in_order(@graphic)
    and (every run in @graphic { run.y < end })
    and @has_covered.size == @graphic.size
    and every i, run in @graphic { @has_covered[i] == run.has_covered(band) }
}

// `planes` has the band of the first copy, that of its background, that of the next copy, and so
// on.
pub simd fn survey(planes: [List<u8>], layout: Layout, index: Size, limits: Limits) -> Survey {
  require planes.size >= 2
  spec band = Band { layout, index, planes, limits }
  claim result.is_of(band, band.end())

  simd512.enable()
  words = layout.width.ceil_div(span)
  var bits = RowBits {
    unknown: List.filled(words, 0),
    graphic: List.filled(words, 0),
    covered: List.filled(words, 0),
  }

  var found = Survey {}
  for row in 0..layout.rows_in(index) {
    // The rows above this one are done.
    invariant found.is_of(band, band.top() + row)

    bits.classify(planes, layout, row, limits, proof_only(band))
    found.add_row(bits, u32(index * layout.rows + row), layout.width, proof_only(band))
  }

  found
}

// A bit for each pixel of one row.
data RowBits { unknown: List<u64>, graphic: List<u64>, covered: List<u64> }

spec fn RowBits.is_right_at(self, band: Band, x: Int, y: Int) -> Bool {
  bit_at(@unknown, x) == band.is_unknown(x, y)
    and bit_at(@graphic, x) == band.is_graphic(x, y)
    and (bit_at(@covered, x) and not bit_at(@unknown, x)) == band.is_covered(x, y)
}

inline fn RowBits.classify(
  edit self,
  planes: [List<u8>],
  layout: Layout,
  row: Size,
  limits: Limits,
  band: ProofOnly<Band>,
) {
  proved require planes.size >= 2
    and band.planes == planes
    and band.layout == layout
    and band.limits == limits
  proved require band.top() + row < band.end()
  claim every x in 0..layout.width { @is_right_at(band, x, band.top() + row) }

  (start, plane_size) = (layout.start_of(row, 0), layout.plane_size())
  for i in 0..layout.width.ceil_div(span) {
    (unknown, graphic, covered) = classify_span(planes, start + span * i, plane_size, limits)
    spec before = self
    (@unknown[i], @graphic[i], @covered[i]) = (unknown, graphic, covered)
    prove every x in 0..min(span * i, layout.width) { @is_right_at(band, x, band.top() + row) } by {
      prove before.is_right_at(band, x, band.top() + row)
    }

    prove every x in span * i..min(span * i + span, layout.width) {
      @is_right_at(band, x, band.top() + row)
    } by {
      prove x / 64 == i and x % 64 == x - span * i
      prove band.looks(x, band.top() + row)
        == looks_at(planes, planes.size / 2, start + span * i + x % 64, plane_size)
    }
  }
}

// Which of the pixels from `at` on are unknown, which are graphic, and which aren't bare.
inline fn classify_span(
  planes: [List<u8>],
  at: Size,
  plane_size: Size,
  limits: Limits,
) -> (u64, u64, u64) {
  proved require planes.size >= 2
  claim every k in 0..span {
    has_bit(result.0, k)
      == are_alike(looks_at(planes, planes.size / 2, at + k, plane_size), limits.min_contrast)
  }

  claim every k in 0..span {
    has_bit(result.1, k)
      == (not has_bit(result.0, k)
        and not is_bare(
          looks_at(planes, planes.size / 2, at + k, plane_size),
          limits.tolerance / 2,
        ))
  }

  claim every k in 0..span {
    has_bit(result.2, k)
      == not is_bare(looks_at(planes, planes.size / 2, at + k, plane_size), limits.tolerance)
  }

  (tolerance, min_contrast) = (u8(limits.tolerance), u8(limits.min_contrast))
  (contrast, change) = compare(planes, at, plane_size)
  prove every k in 0..span {
    (contrast[k] < min_contrast)
      == are_alike(looks_at(planes, planes.size / 2, at + k, plane_size), limits.min_contrast)
  } by {
    contrast_decides(planes, planes.size / 2, at + k, plane_size, limits.min_contrast)
  }

  prove every k in 0..span {
    (change[k] <= tolerance)
      == is_bare(looks_at(planes, planes.size / 2, at + k, plane_size), limits.tolerance)
  } by {
    change_decides(planes, planes.size / 2, at + k, plane_size, limits.tolerance)
  }

  unknown = masks.bitmask_x64(k => contrast[k] < min_contrast)
  graphic = masks.bitmask_x64(k => change[k] > tolerance / 2)
  (unknown, graphic & ~unknown, masks.bitmask_x64(k => change[k] > tolerance))
}

type Levels = [u8; span]

// How far apart the backgrounds are, and how far any copy is from its own, in the worst channel.
inline fn compare(planes: [List<u8>], at: Size, plane_size: Size) -> (Levels, Levels) {
  proved require planes.size >= 2
  claim every k in 0..span {
    result.0[k] == contrast_at(planes, planes.size / 2, at + k, plane_size)
  }

  claim every k in 0..span {
    result.1[k] == change_at(planes, planes.size / 2, at + k, plane_size)
  }

  var change: Levels = [0; span], red = Range {}, green = Range {}, blue = Range {}
  for i in 0..planes.size / 2 {
    invariant every k in 0..span { change[k] == change_at(planes, i, at + k, plane_size) }

    take_in(planes, i, at, edit red, edit change)
    take_in(planes, i, at + plane_size, edit green, edit change)
    take_in(planes, i, at + 2 * plane_size, edit blue, edit change)
  }

  var contrast: Levels = [0; span]
  for k in 0..span {
    contrast[k] = max(red.spread(k), max(green.spread(k), blue.spread(k)))
  }

  (contrast, change)
}

// The darkest and the brightest background of each pixel, in one channel.
data Range { low: Levels = [255; span], high: Levels = [0; span] }

inline fn Range.spread(self, k: Int) -> u8 { @high[k].saturating_sub(@low[k]) }

spec fn Range.is_of(self, planes: [List<u8>], count: Int, at: Int) -> Bool {
  every k in 0..span {
    @low[k] == darkest(planes, count, at + k) and @high[k] == brightest(planes, count, at + k)
  }
}

// Takes in one channel of copy `i` and of its background.
inline fn take_in(planes: [List<u8>], i: Size, at: Size, edit range: Range, edit change: Levels) {
  proved require range.is_of(planes, i, at)
  claim range.is_of(planes, i + 1, at)
  claim every k in 0..span { change[k] == max((old change)[k], gap_at(planes, i, at + k)) }

  (flats, unders) = (planes[2 * i][at..at + span], planes[2 * i + 1][at..at + span])
  flats.prefetch(4 * span)
  unders.prefetch(4 * span)
  for k in 0..span {
    (flat, under) = (flats[k], unders[k])
    change[k] = max(change[k], max(flat, under) - min(flat, under))
    range.low[k] = min(range.low[k], under)
    range.high[k] = max(range.high[k], under)
  }
}

inline fn Survey.add_row(edit self, bits: RowBits, y: u32, width: Size, band: ProofOnly<Band>) {
  proved require width == band.layout.width and @is_of(band, y)
  proved require every x in 0..width { bits.is_right_at(band, x, y) }
  claim @is_of(band, y + 1)

  prove every x: Int {
    (0 <= x < width and bit_at(bits.unknown, x)) == band.is_unknown(x, y)
  }

  prove every x: Int {
    (0 <= x < width and bit_at(bits.graphic, x)) == band.is_graphic(x, y)
  }

  first = @graphic.size
  add_runs(edit @unknown, bits.unknown, y, width)
  add_runs(edit @graphic, bits.graphic, y, width)
  for i in first..@graphic.size {
    invariant @has_covered.size == i
    invariant every j in 0..i { @has_covered[j] == @graphic[j].has_covered(band) }

    run = @graphic[i]
    prove every x in run.start..run.end { bit_at(bits.covered, x) == band.is_covered(x, y) } by {
      prove band.is_graphic(x, y)
    }

    @has_covered.push(stretch_end(bits.covered, run.start, run.end, false) < run.end)
  }
}
