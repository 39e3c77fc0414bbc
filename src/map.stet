// Draws map.png from the top down, as the marks of its rows become known.
import ./band { Layout }
import ./pixel { Pixel, rgb }
import ./png/encoder { Encoder }
import ./runs { Run }
import ./terms { Counts, Mark }

// Pixels that have one mark. Those that are in no stroke are clear.
pub data Stroke { run: Run, mark: Mark }

pub table map_color(mark: Mark) -> Pixel {
  :clear      => rgb(0, 0, 0)
  :recovered  => rgb(255, 255, 255)
  :unknown    => rgb(0, 128, 255)
  :mismatched => rgb(255, 0, 0)
}

pub type Mapper {
  layout: Layout,
  encoder: Encoder,
  waiting: List<List<Stroke>> = [],  // by band
  pub readonly bands_drawn: Size = 0,
  counts: [Int; 4] = [0; 4],  // of the pixels in strokes, by mark
}

pub fn Mapper.new(layout: Layout) -> Mapper {
  encoder = Encoder(layout.width, layout.height, Mark.all.map(map_color))
  Mapper { layout, encoder }
}

pub fn Mapper.add(edit self, strokes: [Stroke]) {
  for stroke in strokes {
    band = Int(stroke.run.y) / @layout.rows
    if band < @bands_drawn { panic("a band was drawn before all its marks were known") }
    @waiting.grow_to(band + 1, [])
    @waiting[band].push(stroke)
    @counts[Int(stroke.mark)] += stroke.run.size()
  }
}

// Draws the bands before this one, which have to have all their strokes.
pub fn Mapper.draw_until(edit self, end: Size) {
  var indexes = List<u8>()
  @waiting.grow_to(end, [])
  for band in @bands_drawn..end {
    indexes.clear()
    indexes.grow_to(@layout.rows_in(band) * @layout.width, u8(Int(Mark.clear)))
    for Stroke { run, mark } in @waiting[band].take() {
      indexes.chunk(run.y - band * @layout.rows, @layout.width)[run.start..run.end]
        .fill(u8(Int(mark)))
    }

    for row in indexes.chunks(@layout.width) { @encoder.add_indexes(row) }
    @bands_drawn += 1
  }
}

// Draws the rest, and returns the file.
pub fn Mapper.finish(take self) -> (List<u8>, Counts) {
  @draw_until(@layout.band_count())
  counts = Counts {
    clear: @layout.width * @layout.height - @counts.sum(),
    recovered: @counts[Int(Mark.recovered)],
    unknown: @counts[Int(Mark.unknown)],
    mismatched: @counts[Int(Mark.mismatched)],
  }

  ((take @encoder).finish(), counts)
}
