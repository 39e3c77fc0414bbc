// Collects the layers, and draws map.png from the top down, as the marks of its rows become known.
import ./backlog { Backlog }
import ./band { Band, Layout }
import ./cutout { Cutout, Layer }
import ./outline { Outline }
import ./pixel { Pixel, rgb }
import ./png/encoder { Encoder }
import ./recovery { Recovery, is_map_row, is_mismatched, is_recovered }
import ./runs { Run, has_pixel }
import ./terms { Counts, Mark }

pub table map_color(mark: Mark) -> Pixel {
  :clear      => rgb(0, 0, 0)
  :recovered  => rgb(255, 255, 255)
  :unknown    => rgb(0, 128, 255)
  :mismatched => rgb(255, 0, 0)
}

// For claims, `bands` has the band of each row that has been drawn.
pub type Mapper {
  layout: Layout,
  encoder: Encoder,
  layers: List<Layer> = [],
  outlines: List<Outline?> = [],  // by band, until it's drawn
  recovered: Backlog,
  mismatched: Backlog,
  counts: Counts = Counts { clear: 0, recovered: 0, unknown: 0, mismatched: 0 },
  bands: ProofOnly<List<Band>> = proof_only([]),
}
  claim @recovered.rows == @layout.rows
    and @mismatched.rows == @layout.rows
    and @recovered.bands_taken == @mismatched.bands_taken
  claim every x: Int {
    every y: Int {
      has_pixel(@recovered.all, x, y) == is_recovered(@layers, x, y)
    }
  }
  claim every x: Int {
    every y: Int {
      has_pixel(@mismatched.all, x, y) == is_mismatched(@layers, x, y)
    }
  }
  claim @bands.size == min(@recovered.top(), @layout.height)
    and @encoder.indexes.size == @bands.size
  claim every y, band in @bands {
    band.layout == @layout and is_map_row(@encoder.indexes[y], y, band, @layers)
  }

pub fn Mapper.new(layout: Layout) -> Mapper {
  encoder = Encoder(layout.width, layout.height, Mark.all.map(map_color))
  Mapper { layout, encoder, recovered: Backlog(layout.rows), mismatched: Backlog(layout.rows) }
}

pub fn Mapper.bands_drawn(self) -> Size { @recovered.bands_taken }

pub fn Mapper.add_outline(edit self, take outline: Outline) {
  index = outline.index
  @counts.unknown += outline.unknown.sum(run => run.size())
  @outlines.grow_to(index + 1, none)
  @outlines[index] = outline
}

// None of its rows may have been drawn.
pub fn Mapper.add_cutout(edit self, take cutout: Cutout) {
  (layer, marks) = cutout.into_parts()
  @recovered.add(marks.recovered)
  @mismatched.add(marks.mismatched)
  @counts.recovered += layer.file.recovered
  @counts.mismatched += layer.file.mismatched
  spec before = @layers
  @layers.push(layer)
  prove every x: Int {
    every y: Int {
      is_recovered(@layers, x, y)
        == (is_recovered(before, x, y) or has_pixel(marks.recovered, x, y))
    }
  }

  prove every x: Int {
    every y: Int {
      is_mismatched(@layers, x, y)
        == (is_mismatched(before, x, y) or has_pixel(marks.mismatched, x, y))
    }
  }

  prove every y, band in @bands { is_map_row(@encoder.indexes[y], y, band, @layers) }
}

// Draws the bands before this one, which have to have their outlines and all their layers.
pub fn Mapper.draw_until(edit self, end: Size) {
  claim @layout == old @layout and @bands_drawn() >= end

  var rows = List<List<u8>>()
  while @bands_drawn() < end { @draw_band(edit rows) }
}

fn Mapper.draw_band(edit self, edit rows: List<List<u8>>) {
  claim @layout == old @layout and @bands_drawn() == (old self).bands_drawn() + 1

  index = @bands_drawn()
  outline = @outlines[index].take() else panic("a band was drawn before it was surveyed")
  if outline.layout != @layout or outline.index != index { panic("an outline is out of place") }

  spec band = outline.band
  (top, count) = (index * @layout.rows, @layout.rows_in(index))
  (recovered, mismatched) = (@recovered.take_band(), @mismatched.take_band())
  blank(edit rows, count, @layout.width)
  fill(edit rows, top, mismatched, :mismatched)
  fill(edit rows, top, recovered, :recovered)
  fill(edit rows, top, outline.unknown, :unknown)
  check_marked(rows, top, outline.covered)
  prove every k, row in rows { is_map_row(row, top + k, band, @layers) } by {
    prove every x in 0..row.size {
      has_pixel(recovered, x, top + k) == is_recovered(@layers, x, top + k)
    }

    prove every x in 0..row.size {
      has_pixel(mismatched, x, top + k) == is_mismatched(@layers, x, top + k)
    }
  }

  spec drawn = @encoder.indexes
  for k, row in rows {
    invariant @encoder.indexes == drawn + rows[..k]

    @encoder.add_indexes(row)
  }

  @bands = proof_only(@bands + range_list(0, count).map(_ => band))
}

fn blank(edit rows: List<List<u8>>, count: Size, width: Size) {
  claim rows.size == count and every row in rows {
    row.size == width and every index in row { index == Int(Mark.clear) }
  }

  rows.truncate(count)
  rows.grow_to(count, [])
  for edit row in rows {
    row.clear()
    row.grow_to(width, u8(Int(Mark.clear)))
  }
}

// The first of the rows is row `top` of the picture.
fn fill(edit rows: [List<u8>], top: Size, runs: [Run], mark: Mark) {
  claim is_filled(old rows, rows, top, runs, mark)

  for run in runs { rows[run.y - top][run.start..run.end].fill(u8(Int(mark))) }
}

spec fn is_filled(
  before: [List<u8>],
  after: [List<u8>],
  top: Int,
  runs: [Run],
  mark: Mark,
) -> Bool {
  after.size == before.size and every k, row in after {
    row.size == before[k].size and every x, index in row {
      index == if has_pixel(runs, x, top + k) { Int(mark) } else { Int(before[k][x]) }
    }
  }
}

// If a piece were lost between two jobs, its pixels would otherwise pass for clear.
simd fn check_marked(rows: [List<u8>], top: Size, runs: [Run]) {
  claim every k, row in rows {
    every x, index in row {
      if has_pixel(runs, x, top + k) { index != Int(Mark.clear) }
    }
  }

  for run in runs {
    if rows[run.y - top][run.start..run.end].has(u8(Int(Mark.clear))) {
      panic("a pixel that needs paint is in no layer")
    }
  }
}

// Draws the rest.
pub fn Mapper.finish(take self) -> Recovery {
  @draw_until(@layout.band_count())
  Mapper { layout, encoder, layers, counts, bands, .. } = take self
  clear = layout.width * layout.height - counts.recovered - counts.unknown - counts.mismatched
  Recovery(layout, layers, encoder, Counts { ..counts, clear }, bands)
}
