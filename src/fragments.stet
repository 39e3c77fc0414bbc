// Solves one band by itself, as fragments of the pieces that pass through it.
//
// A piece's style can't be chosen until its last band, so a fragment has the paint of every style.
// That takes less room than the copies would, since a wrong style reproduces few pixels.
import graph
import ./band { Band, Layout }
import ./blend { Blend }
import ./painter { Painter }
import ./painting { Painting }
import ./runs { Run, each_touch, points_of }
import ./survey { Survey, survey }
import ./terms { Limits }

// Runs that are connected within a band, in reading order.
data Region { runs: List<Run>, has_covered: Bool }

// A region, with a painting for each style that was tried.
pub type Fragment {
  pub readonly runs: List<Run>,
  pub readonly has_covered: Bool,
  pub readonly paintings: List<Painting>,
  pub readonly band: ProofOnly<Band>,
}
  // Each painting is of these very pixels, and was truly measured against the band's copies.
  claim every own in @paintings { own.is_of(@band, points_of(@runs)) }

// The runs in a band's first or last row, and the index of what each belongs to.
pub data Edge { runs: List<Run> = [], owners: List<Size> = [] }

pub data SolvedBand { fragments: List<Fragment>, top: Edge, bottom: Edge, unknown: List<Run> }

// `planes` has the band of the first copy, that of its background, that of the next copy, and so
// on.
pub fn solve_band(
  planes: [List<u8>],
  layout: Layout,
  index: Size,
  limits: Limits,
  blends: [Blend],
  edit painter: Painter,
) -> SolvedBand {
  spec band = Band { layout, index, planes, limits }
  claim every fragment in result.fragments { fragment.band == band }

  first_row = index * layout.rows
  found = survey(planes, layout, index, limits)
  Separation { regions, top, bottom } = separate(found, first_row, first_row + layout.rows - 1)
  var fragments = List<Fragment>()
  for Region { runs, has_covered } in take regions {
    paintings =
      painter.paint(planes, layout, index, limits.tolerance, runs, blends, proof_only(band))
    fragments.push(Fragment { runs, has_covered, paintings, band: proof_only(band) })
  }

  SolvedBand { fragments, top, bottom, unknown: take found.unknown }
}

data Separation { regions: List<Region> = [], top: Edge = Edge {}, bottom: Edge = Edge {} }

fn separate(found: Survey, first_row: Size, last_row: Size) -> Separation {
  var regions = graph.UnionFind.new()
  each_touch(found.graphic, found.graphic, (upper, lower) => { _ = regions.union(upper, lower) })
  leaders = regions.labels(found.graphic.size)

  // A faint region is noise, unless it may go on into another band.
  var is_kept = List.filled(leaders.size, false)
  for i, run in found.graphic {
    if found.has_covered[i] or run.y == first_row or run.y == last_row {
      is_kept[leaders[i]] = true
    }
  }

  var separation = Separation {}
  var owners = List<Size>.filled(leaders.size, 0)
  for i, run in found.graphic {
    if not is_kept[leaders[i]] { continue }
    if i == leaders[i] {
      owners[i] = separation.regions.size
      separation.regions.push(Region { runs: [], has_covered: false })
    }

    owner = owners[leaders[i]]
    separation.regions[owner].runs.push(run)
    separation.regions[owner].has_covered |= found.has_covered[i]
    if run.y == first_row { separation.top.push(run, owner) }
    if run.y == last_row { separation.bottom.push(run, owner) }
  }

  separation
}

fn Edge.push(edit self, run: Run, owner: Size) {
  @runs.push(run)
  @owners.push(owner)
}
