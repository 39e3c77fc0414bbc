// Solves one band by itself, as fragments of the pieces that pass through it.
//
// A piece's style can't be chosen until its last band, so a fragment has the paint of every style.
// That takes less room than the copies would, since a wrong style reproduces few pixels.
import graph
import masks
import cpu/simd512
import ./band { Layout }
import ./batch { Row, lanes }
import ./blend { Blend }
import ./measure { Lane, LaneCount, Score, Staged, measure }
import ./pixel { Level, Pixel }
import ./runs { Run, each_touch }
import ./solver { Proposals }
import ./survey { Survey, survey }
import ./terms { Limits }

// One style's try at a fragment.
pub data Painting {
  squared_error: Int = 0,
  kept: List<u64> = [],  // a bit for each pixel, which is set if its paint reproduces the copies
  paints: List<Pixel> = [],  // for those pixels alone
}

// Runs that are connected within a band, in reading order. There's a painting for each style tried.
pub data Fragment { runs: List<Run>, has_covered: Bool, paintings: List<Painting> = [] }

// The runs in a band's first or last row, and the index of what each belongs to.
pub data Edge { runs: List<Run> = [], owners: List<Size> = [] }

pub data SolvedBand {
  fragments: List<Fragment> = [],
  top: Edge = Edge {},
  bottom: Edge = Edge {},
  unknown: List<Run>,
}

// Buffers that hold nothing between bands.
pub type Scratch {
  copies: List<Staged> = [],
  proposals: Proposals = [[0; lanes]; 3],
  paintings: List<Painting> = [],
  solver: solver.Scratch = solver.Scratch(),
}

pub fn Scratch.new() -> Scratch { Scratch {} }

// `planes` has the band of the first copy, that of its background, that of the next copy, and so
// on.
pub fn solve_band(
  planes: [List<u8>],
  layout: Layout,
  band: Size,
  limits: Limits,
  blends: [Blend],
  edit scratch: Scratch,
) -> SolvedBand {
  first_row = band * layout.rows
  var solved =
    separate(survey(planes, layout, band, limits), first_row, first_row + layout.rows - 1)
  scratch.copies = List.filled(planes.size / 2, [[0; 2 * lanes]; 6])
  scratch.paintings.grow_to(blends.size, Painting {})
  for edit fragment in solved.fragments {
    scratch.paint(planes, layout, first_row, fragment.runs, limits.tolerance, blends)
    fragment.paintings = scratch.paintings[..blends.size]
  }

  solved
}

fn separate(take found: Survey, first_row: Size, last_row: Size) -> SolvedBand {
  var regions = graph.UnionFind.new()
  each_touch(found.graphic, found.graphic, (upper, lower) => { _ = regions.union(upper, lower) })
  leaders = regions.labels(found.graphic.size)

  // A faint region is noise, unless it may go on into another band.
  var is_kept = List.filled(leaders.size, false)
  for i, run in found.graphic {
    if found.has_covered[i] or run.y == first_row or run.y == last_row {
      is_kept[leaders[i]] = true
    }
  }

  var solved = SolvedBand { unknown: take found.unknown }
  var owners = List<Size>.filled(leaders.size, 0)
  for i, run in found.graphic {
    if not is_kept[leaders[i]] { continue }
    if i == leaders[i] {
      owners[i] = solved.fragments.size
      solved.fragments.push(Fragment { runs: [], has_covered: false })
    }

    owner = owners[leaders[i]]
    solved.fragments[owner].runs.push(run)
    solved.fragments[owner].has_covered |= found.has_covered[i]
    if run.y == first_row { solved.top.push(run, owner) }
    if run.y == last_row { solved.bottom.push(run, owner) }
  }

  solved
}

fn Edge.push(edit self, run: Run, owner: Size) {
  @runs.push(run)
  @owners.push(owner)
}

// Packs the runs into batches, so that thin and ragged shapes still fill whole vectors.
simd fn Scratch.paint(
  edit self,
  planes: [List<u8>],
  layout: Layout,
  first_row: Size,
  all_runs: [Run],
  tolerance: Level,
  blends: [Blend],
) {
  simd512.enable()
  for edit painting in @paintings {
    painting.squared_error = 0
    painting.kept.clear()
    painting.paints.clear()
  }

  var filled: Lane = 0
  for run in all_runs {
    row_start = layout.start_of(run.y - first_row, 0)
    var x = Int(run.start)
    while x < run.end {
      stage(planes, row_start + x, layout, filled, edit @copies)
      count = min(run.end - x, lanes - filled)
      if filled + count == lanes { @solve_batch(lanes, tolerance, blends) }
      filled = (filled + count) % lanes
      x += count
    }
  }

  if filled > 0 { @solve_batch(filled, tolerance, blends) }
}

inline fn stage(planes: [List<u8>], at: Size, layout: Layout, lane: Lane, edit copies: [Staged]) {
  plane_size = layout.plane_size()
  for i, edit staged in copies {
    for side in 0..2 {
      from = planes[2 * i + side][at..at + 2 * plane_size + lanes]
      for c in 0..3 {
        from.prefetch(c * plane_size + layout.stride + lanes / 2)
        for k in 0..lanes { staged[3 * side + c][lane + k] = from[c * plane_size + k] }
      }
    }
  }
}

inline fn Scratch.solve_batch(edit self, count: LaneCount, tolerance: Level, blends: [Blend]) {
  solver.solve(@copies, edit @proposals, edit @solver)
  for i, blend in blends {
    proposed = @proposals[Int(blend)]
    @paintings[i].add(proposed, measure(blend, proposed, @copies, count, tolerance))
  }
}

inline fn Painting.add(edit self, proposed: Row, score: Score) {
  @squared_error += score.squared_error
  @kept.push(score.kept)
  if score.kept == u64.max_value() { return @paints.extend(proposed) }

  var rest = score.kept
  while rest != 0 {
    @paints.push(proposed[masks.first_set_bit(rest)])
    rest = masks.clear_first_set_bit(rest)
  }
}
