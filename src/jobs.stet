// The jobs that a recovery is made of. Each takes what it works on, and its outcome gives that
// back, so any core can run any job without a lock.
import ./band { Band, Layout }
import ./cutout { Cutout, cut_out }
import ./fragments { SolvedBand, solve_band }
import ./map { Mapper }
import ./outline { Outline }
import ./painter { Painter }
import ./picture { Picture }
import ./piece { Piece }
import ./pixel { Pixel, level }
import ./png/stream { Stream }
import ./stitcher { Stitcher }
import ./style { Style }
import ./terms { Limits, is_best }
import ./zlib/steps { Irregular }

pub data Plan { layout: Layout, limits: Limits, styles: List<Style> } where styles.size > 0

// Where the bands of a copy or a background come from.
pub type Source = stream(Stream) | picture(Picture) | solid(Pixel)

pub data Reading { input: Size, band: Size, source: Source, planes: List<u8> }

// Complete pieces, which together are worth a job. `top` is the first row of any of them.
pub data Bundle { top: Size, pieces: List<Piece> }

pub type Job =
  | read(Reading)
  | solve(band: Size, planes: List<List<u8>>)
  | stitch(Stitcher, SolvedBand)
  | cut(Bundle)
  | map(Mapper, List<Outline>, List<Cutout>, end_band: Size)

pub type Outcome =
  | read(Reading)
  | solved(band: Size, planes: List<List<u8>>, SolvedBand, Outline)
  | stitched(Stitcher, List<Bundle>)
  | cut(top: Size, List<Cutout>)
  | mapped(Mapper)

// One core's buffers.
pub type Worker { reading: stream.Scratch = stream.Scratch(), painter: Painter = Painter() }

pub fn Worker.new() -> Worker { Worker {} }

// `read` fills a buffer from a place in an input's file, and returns how many bytes there were.
pub fn Worker.run(
  edit self,
  plan: Plan,
  take job: Job,
  read: fn(Size, Size, edit [u8]) -> Int fails Irregular,
) -> Outcome fails Irregular {
  // Bands are solved with the plan's limits, and pieces are tried in all of its styles.
  claim if succeeds and result is :solved(index, planes, solved, outline) {
    solved.band == Band { layout: plan.layout, index, planes, limits: plan.limits }
      and outline.band == solved.band
  }

  claim if succeeds and result is :cut(_, cutouts) { are_best(cutouts, plan.styles) }

  match take job {
    :read(reading) => :read(@read_band(plan.layout, reading, read))
    :solve(band, planes) => {
      (solved, outline) =
        solve_band(planes, plan.layout, band, plan.limits, plan.styles, edit @painter)
      :solved(band, planes, solved, outline)
    }
    :stitch(stitcher, solved) => stitch(stitcher, solved)
    :cut(bundle) => cut(bundle, plan.styles)
    :map(mapper, outlines, cutouts, end_band) => draw_map(mapper, outlines, cutouts, end_band)
  }
}

fn Worker.read_band(
  edit self,
  layout: Layout,
  take reading: Reading,
  read: fn(Size, Size, edit [u8]) -> Int fails Irregular,
) -> Reading {
  (input, band) = (reading.input, reading.band)
  edit planes = reading.planes
  planes.grow_to(3 * layout.plane_size(), 0)
  match edit reading.source {
    :stream(file) =>
      file.read_band((at, edit buffer) => read(input, at, edit buffer), edit @reading, edit planes)
    :picture(picture) => for row in 0..layout.rows_in(band) {
      layout.put_row(edit planes, row, picture.pixels.chunk(band * layout.rows + row, layout.width))
    }
    :solid(color) => for c in 0..3 {
      planes.chunk(c, layout.plane_size()).fill(u8(level(color, c)))
    }
  }

  reading
}

// A bundle is closed once it has this many fragments.
const bundle_size = 16

fn stitch(take stitcher: Stitcher, take solved: SolvedBand) -> Outcome {
  var bundles = List<Bundle>(), size = bundle_size
  for piece in take stitcher.add(solved) {
    if size >= bundle_size {
      bundles.push(Bundle { top: piece.top, pieces: [] })
      size = 0
    }

    size += piece.fragments.size
    edit bundle = bundles[bundles.size - 1]
    bundle.top = min(bundle.top, piece.top)
    bundle.pieces.push(piece)
  }

  :stitched(stitcher, bundles)
}

spec fn are_best(cutouts: [Cutout], styles: [Style]) -> Bool {
  every own in cutouts { is_best(own.layer.file.style, own.layer.file.trials, styles) }
}

fn cut(take bundle: Bundle, styles: [Style]) -> Outcome {
  claim result is :cut(_, cutouts) and are_best(cutouts, styles)

  var cutouts = List<Cutout>()
  for piece in take bundle.pieces { cutouts.push(cut_out(piece, styles)) }
  :cut(bundle.top, cutouts)
}

fn draw_map(
  take mapper: Mapper,
  take outlines: List<Outline>,
  take cutouts: List<Cutout>,
  end_band: Size,
) -> Outcome {
  for outline in take outlines { mapper.add_outline(outline) }
  for cutout in take cutouts { mapper.add_cutout(cutout) }
  mapper.draw_until(end_band)
  :mapped(mapper)
}
