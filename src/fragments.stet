// Solves one band by itself, as fragments of the pieces that pass through it.
//
// A piece's style can't be chosen until its last band, so a fragment has the paint of every style.
// That takes less room than the copies would, since a wrong style reproduces few pixels.
import ./band { Band, Layout }
import ./outline { Outline }
import ./painter { Painter }
import ./painting { Painting }
import ./regions { Edge, Separation, separate }
import ./runs { Run, are_in_order, has_pixel, points_of }
import ./shapes { are_pieces }
import ./style { Style }
import ./survey { survey }
import ./terms { Limits }

// Runs that are connected within a band, with a painting for each style that was tried.
pub type Fragment {
  pub readonly runs: List<Run>,
  pub readonly has_covered: Bool,
  pub readonly paintings: List<Painting>,
  pub readonly band: ProofOnly<Band>,
}
  claim @runs.size > 0 and are_in_order(@runs)
  claim @has_covered == any run in @runs { run.has_covered(@band) }
  claim every run in @runs {
    every x in run.start..run.end { @band.is_graphic(x, run.y) }
  }
  // Each painting is of these very pixels, and was truly measured against the band's copies.
  claim every own in @paintings { own.is_of(@band, points_of(@runs)) }

pub spec fn shapes_of(fragments: [Fragment]) -> [List<Run>] {
  fragments.map(fragment => fragment.runs)
}

// The edges are in the first row and the last. The last band's last row is taken to be just below
// the picture, so that nothing reaches it.
pub type SolvedBand {
  pub readonly first_row: Size,
  pub readonly last_row: Size,
  pub readonly fragments: List<Fragment>,
  pub readonly top: Edge,
  pub readonly bottom: Edge,
  pub readonly band: ProofOnly<Band>,
  pub readonly graphic: ProofOnly<List<Run>>,
}
  // `graphic` is the band's graphic pixels, as runs.
  claim every x: Int {
    every y: Int { has_pixel(@graphic, x, y) == @band.is_graphic(x, y) }
  }
  claim are_in_order(@graphic) and @first_row <= @last_row
  claim every run in @graphic { @first_row <= run.y <= @last_row }
  // The fragments are its separate pieces, and include each one that needs paint or is on an edge.
  claim are_pieces(shapes_of(@fragments), @graphic)
  claim every run in @graphic {
    if run.has_covered(@band) {
      any fragment in @fragments { fragment.runs.has(run) }
    }
  }
  claim @band.end() < @band.layout.height or every run in @graphic { run.y < @last_row }
  claim @top.is_of(shapes_of(@fragments), @graphic, @first_row)
  claim @bottom.is_of(shapes_of(@fragments), @graphic, @last_row)
  claim every fragment in @fragments { fragment.band == @band }

// Returns its fragments, its top edge and its bottom edge.
pub fn SolvedBand.into_parts(take self) -> (List<Fragment>, Edge, Edge) {
  (take @fragments, take @top, take @bottom)
}

// `planes` has the band of the first copy, that of its background, that of the next copy, and so
// on.
pub fn solve_band(
  planes: [List<u8>],
  layout: Layout,
  index: Size,
  limits: Limits,
  styles: [Style],
  edit painter: Painter,
) -> (SolvedBand, Outline) {
  require index < layout.band_count()
  spec band = Band { layout, index, planes, limits }
  claim result.0.band == band and result.1.band == band

  first_row = index * layout.rows
  last_row = if first_row + layout.rows < layout.height {
    first_row + layout.rows - 1
  } else {
    layout.height
  }

  found = survey(planes, layout, index, limits)
  spec graphic = found.graphic

  prove every run in graphic { first_row <= run.y <= last_row } by {
    prove band.is_graphic(run.start, run.y)
  }

  Separation { regions, has_covered, top, bottom } =
    separate(found.graphic, found.has_covered, first_row, last_row)
  spec shapes = regions
  prove every region in shapes {
    every run in region { graphic.has(run) }
  }

  var fragments = List<Fragment>()
  for i, runs in take regions {
    invariant fragments.size == i
      and every j, own in fragments { own.runs == shapes[j] and own.band == band }

    paintings =
      painter.paint(planes, layout, index, limits.tolerance, runs, styles, proof_only(band))
    fragments.push(Fragment {
      runs,
      has_covered: has_covered[i],
      paintings,
      band: proof_only(band),
    })
  }

  prove shapes_of(fragments) == shapes
  solved = SolvedBand {
    first_row,
    last_row,
    fragments,
    top,
    bottom,
    band: proof_only(band),
    graphic: proof_only(graphic),
  }

  (solved, Outline(found, layout, index, proof_only(band)))
}
