// Draws one style's paint for a piece, cropped to its bounds, as a PNG for each of its layers.
// `painting_index` says where that style's painting is in each fragment's list.
part sweep, proofs/drawing

import ./fragments { Fragment }
import ./painting { Dab, Painting, kept_paints, kept_paints_join, kept_paints_of_stretch }
import ./piece { are_by_first_rows }
import ./pixel { Pixel, transparent }
import ./png/encoder { Encoder }
import ./runs { Run, bit_at, has_pixel, points_between, points_of, push_run, stretch_end }
import ./style { Coat, Coats, coat_in }
import ./terms { Bounds }

// What a piece's pixels get on the map.
pub data Marks { recovered: List<Run> = [], mismatched: List<Run> = [] }

pub spec fn Marks.has(self, x: Int, y: Int) -> Bool {
  has_pixel(@recovered, x, y) or has_pixel(@mismatched, x, y)
}

// What the PNG encoders were given. A single style has no lower rows.
pub spec data Rows { lower: List<List<Pixel>>, upper: List<List<Pixel>> }

pub spec fn Rows.lower_row(self, k: Int) -> [Pixel] {
  if 0 <= k < @lower.size { @lower[k] } else { [] }
}

pub data Drawing { png: List<u8>, lower_png: List<u8>?, marks: Marks, rows: ProofOnly<Rows> }

pub spec fn is_in_piece(fragments: [Fragment], x: Int, y: Int) -> Bool {
  any fragment in fragments { has_pixel(fragment.runs, x, y) }
}

pub spec fn dabs_in(fragment: Fragment, painting_index: Int) -> [Dab] {
  if 0 <= painting_index < fragment.paintings.size {
    fragment.paintings[painting_index].dabs
  } else {
    []
  }
}

pub spec fn dabs_of(fragments: [Fragment], painting_index: Int) -> [Dab] {
  fragments.flat_map(fragment => dabs_in(fragment, painting_index))
}

pub spec fn is_kept_at(dabs: [Dab], x: Int, y: Int, coat: Coat) -> Bool {
  any dab in dabs {
    dab.point.x == x and dab.point.y == y and dab.is_kept and dab.coat == coat
  }
}

pub spec fn is_missed_at(dabs: [Dab], x: Int, y: Int) -> Bool {
  any dab in dabs { dab.point.x == x and dab.point.y == y and not dab.is_kept }
}

// Whether row y, which starts at `left`, has kept paint where it's marked recovered, and no other.
pub spec fn is_drawn(
  lower: [Pixel],
  upper: [Pixel],
  left: Int,
  y: Int,
  recovered: [Run],
  dabs: [Dab],
) -> Bool {
  every k in 0..upper.size {
    if has_pixel(recovered, left + k, y) {
      is_kept_at(dabs, left + k, y, coat_in(lower, upper, k))
    } else {
      coat_in(lower, upper, k) == Coat {}
    }
  }
}

pub spec fn are_missed(mismatched: [Run], dabs: [Dab]) -> Bool {
  every x: Int {
    every y: Int {
      if has_pixel(mismatched, x, y) { is_missed_at(dabs, x, y) }
    }
  }
}

// Whether these are the first rows of the pictures.
pub spec fn are_rows(rows: Rows, bounds: Bounds, marks: Marks, dabs: [Dab]) -> Bool {
  (rows.lower.size == 0 or rows.lower.size == rows.upper.size)
    and (every row in rows.lower { row.size == bounds.width })
    and every k, row in rows.upper {
      row.size == bounds.width
        and is_drawn(rows.lower_row(k), row, bounds.x, bounds.y + k, marks.recovered, dabs)
    }
}

// Whether these rows, placed at these bounds, and these marks show all of this painting of the
// piece.
pub spec fn are_drawn(
  rows: Rows,
  bounds: Bounds,
  marks: Marks,
  fragments: [Fragment],
  painting_index: Int,
) -> Bool {
  rows.upper.size == bounds.height
    and are_rows(rows, bounds, marks, dabs_of(fragments, painting_index))
    and are_missed(marks.mismatched, dabs_of(fragments, painting_index))
    and every x: Int {
      every y: Int { marks.has(x, y) == is_in_piece(fragments, x, y) }
    }
}

pub spec fn has_run(fragments: [Fragment], is_it: fn(Run) -> Bool) -> Bool {
  any fragment in fragments {
    any run in fragment.runs { is_it(run) }
  }
}

pub spec fn is_inside(run: Run, bounds: Bounds) -> Bool {
  bounds.x <= run.start
    and run.end <= bounds.x + bounds.width
    and bounds.y <= run.y < bounds.y + bounds.height
}

// Whether the piece is inside the bounds, and reaches all four of their sides.
pub spec fn are_bounds_of(bounds: Bounds, fragments: [Fragment]) -> Bool {
  (every fragment in fragments {
    every run in fragment.runs { is_inside(run, bounds) }
  })
    and has_run(fragments, run => run.start == bounds.x)
    and has_run(fragments, run => run.end == bounds.x + bounds.width)
    and has_run(fragments, run => run.y == bounds.y)
    and has_run(fragments, run => run.y + 1 == bounds.y + bounds.height)
}

pub fn bounds_of(fragments: [Fragment]) -> Bounds {
  require fragments.size > 0
  claim are_bounds_of(result, fragments)

  first = fragments[0].runs[0]
  var left = first.start, top = first.y, right = first.end, bottom = first.y
  for i, fragment in fragments {
    invariant every done in fragments[..i] {
      every run in done.runs {
        left <= run.start and run.end <= right and top <= run.y <= bottom
      }
    }

    invariant has_run(fragments, own => own.start == left)
      and has_run(fragments, own => own.end == right)
    invariant has_run(fragments, own => own.y == top) and has_run(fragments, own => own.y == bottom)

    for run in fragment.runs {
      invariant has_run(fragments, own => own.start == left)
        and has_run(fragments, own => own.end == right)
      invariant has_run(fragments, own => own.y == top)
        and has_run(fragments, own => own.y == bottom)

      (left, right) = (min(left, run.start), max(right, run.end))
      (top, bottom) = (min(top, run.y), max(bottom, run.y))
    }
  }

  Bounds { x: left, y: top, width: right - left, height: Int(bottom) + 1 - top }
}

// Only two rows of each picture exist at a time.
pub fn draw(fragments: [Fragment], painting_index: Size, bounds: Bounds) -> Drawing {
  proved require are_by_first_rows(fragments) and are_bounds_of(bounds, fragments)
  proved require every fragment in fragments { painting_index < fragment.paintings.size }
  claim are_drawn(result.rows, bounds, result.marks, fragments, painting_index)
  claim (result.lower_png is none) == (fragments[0].paintings[painting_index].style.effect is none)

  style = fragments[0].paintings[painting_index].style
  var encoder = Encoder(bounds.width, bounds.height), marks = Marks {}
  var lower_encoder = style.effect.map(_ => Encoder(bounds.width, bounds.height))
  var row = Coats.blank(style, bounds.width), above = Coats.blank(style, bounds.width)
  var sweep = Sweep {}
  prove every x: Int {
    every y: Int {
      if is_in_piece(fragments, x, y) { bounds.y <= y < bounds.y + bounds.height }
    }
  }

  for y in bounds.y..bounds.y + bounds.height {
    invariant encoder.rows.size == y - bounds.y and sweep.is_at(fragments, painting_index, y)

    invariant encoder.is_last_row(above.upper) and (lower_encoder is none) == (style.effect is none)
    invariant if lower_encoder is some(lower) {
      lower.rows.size == y - bounds.y and lower.is_last_row(above.lower)
    }

    invariant are_rows(
      rows_of(lower_encoder, encoder),
      bounds,
      marks,
      dabs_of(fragments, painting_index),
    )
    invariant every x: Int {
      every v: Int { marks.has(x, v) == (v < y and is_in_piece(fragments, x, v)) }
    }

    row.lower.fill(transparent)
    row.upper.fill(transparent)
    sweep.draw_row(fragments, painting_index, y, bounds.x, edit row, edit marks)

    if edit lower_encoder is some(lower) { lower.add_pixels(row.lower, above.lower) }
    encoder.add_pixels(row.upper, above.upper)
    swap(edit row, edit above)
  }

  spec rows = rows_of(lower_encoder, encoder)
  lower_png: List<u8>? = if take lower_encoder is some(lower) { lower.finish() } else { none }
  Drawing { png: encoder.finish(), lower_png, marks, rows: proof_only(rows) }
}

spec fn rows_of(lower: Encoder?, upper: Encoder) -> Rows {
  Rows { lower: if lower is some(own) { own.rows } else { [] }, upper: upper.rows }
}
