// Tries each style on some runs of a band. It packs their pixels into batches, so that thin and
// ragged shapes still fill whole vectors.
part proofs/painter

import cpu/simd512
import ./band { Band, Layout, byte_at, look_at, looks_at }
import ./batch { Lane, LaneCount, Row, Staged, lanes, look_in, looks_in }
import ./blend { Blend }
import ./measure { Score, measure, paint_in }
import ./painting { Dab, Painting, dab_at }
import ./pixel { Level, transparent }
import ./rules { error_of, is_paint_for }
import ./runs { Point, Run, points_between, points_of }
import ./search { make_exact, make_gray }
import ./solver { Proposals, are_fitted }
import ./stacking { Single, Stacked, stack_up }
import ./style { Coat, Effect, Style }

// Buffers that hold nothing between calls.
pub type Painter {
  copies: List<Staged> = [],
  proposals: Proposals = [[0; lanes]; 3],
  paintings: List<Painting> = [],
}

pub fn Painter.new() -> Painter { Painter {} }

// Whether there's a painting of these pixels in each of these styles.
pub spec fn are_paintings(
  paintings: [Painting],
  styles: [Style],
  band: Band,
  points: [Point],
) -> Bool {
  paintings.size == styles.size
    and every i, own in paintings { own.style == styles[i] and own.is_of(band, points) }
}

pub simd fn Painter.paint(
  edit self,
  planes: [List<u8>],
  layout: Layout,
  index: Size,
  tolerance: Level,
  all_runs: [Run],
  styles: [Style],
  band: ProofOnly<Band>,
) -> List<Painting> {
  proved require band.planes == planes and band.layout == layout and band.index == index
  proved require band.limits.tolerance == tolerance
  claim are_paintings(result, styles, band, points_of(all_runs))

  simd512.enable()
  @resize(planes.size / 2, styles)
  var filled: Lane = 0
  spec var done = List<Point>()
  spec var waiting = List<Point>()
  for i, run in all_runs {
    // The pixels so far are either in the paintings, or waiting in the first lanes.
    invariant are_paintings(@paintings, styles, band, done) and are_staged(@copies, band, waiting)
    invariant done + waiting == points_of(all_runs[..i])

    row_start = layout.start_of(run.y - index * layout.rows, 0)
    var x = Int(run.start)
    while x < run.end {
      invariant @copies.size == planes.size / 2
        and waiting.size == filled
        and done.size % lanes == 0
      invariant run.start <= x and (x <= run.end or x == run.start)
      invariant done + waiting == points_of(all_runs[..i]) + points_between(run.y, run.start, x)

      count = min(run.end - x, lanes - filled)
      spec fresh = points_between(run.y, x, x + count)
      spec before = @copies
      stage(planes, row_start + x, layout, filled, edit @copies)
      proof stages_more(before, @copies, band, waiting, run.y, x, count, row_start + x)
      prove points_between(run.y, run.start, x + count)
        == points_between(run.y, run.start, x) + fresh
      spec waiting = waiting + fresh
      if filled + count == lanes {
        @solve_batch(lanes, tolerance, styles, band, proof_only(done), proof_only(waiting))
        spec done = done + waiting
        spec waiting = []
      }

      filled = (filled + count) % lanes
      x += count
    }
  }

  if filled > 0 {
    @solve_batch(filled, tolerance, styles, band, proof_only(done), proof_only(waiting))
  }

  @paintings
}

inline fn Painter.resize(edit self, copy_count: Size, styles: [Style]) {
  claim @copies.size == copy_count and @paintings.size == styles.size
  claim every i, own in @paintings { own.style == styles[i] and own.dabs.size == 0 }

  if @copies.size != copy_count { @copies = List.filled(copy_count, [[0; 2 * lanes]; 6]) }
  if @paintings.size != styles.size { @paintings = styles.map(style => Painting(style)) }
  for i, edit own in @paintings { own.restart(styles[i]) }
}

// Fills the lanes from `lane` on with the pixels from `at` on.
inline fn stage(planes: [List<u8>], at: Size, layout: Layout, lane: Lane, edit copies: [Staged]) {
  spec size = layout.exact_plane_size()
  claim every i, staged in copies {
    is_restaged((old copies)[i], staged, planes, i, at, size, lane)
  }

  plane_size = layout.plane_size()
  for i, edit staged in copies {
    stage_copy(planes, i, at, plane_size, layout.stride, lane, edit staged)
  }
}

inline fn stage_copy(
  planes: [List<u8>],
  i: Size,
  at: Size,
  plane_size: Size,
  stride: u32,
  lane: Lane,
  edit staged: Staged,
) {
  claim is_restaged(old staged, staged, planes, i, at, plane_size, lane)

  for side in 0..2 {
    from = planes[2 * i + side][at..at + 2 * plane_size + lanes]
    for c in 0..3 {
      from.prefetch(c * plane_size + stride + lanes / 2)
      staged[3 * side + c][lane..lane + lanes].copy_from(
        from[c * plane_size..c * plane_size + lanes]
      )
    }
  }
}

inline fn Painter.solve_batch(
  edit self,
  count: LaneCount,
  tolerance: Level,
  styles: [Style],
  band: ProofOnly<Band>,
  done: ProofOnly<List<Point>>,
  points: ProofOnly<List<Point>>,
) {
  require @copies.size > 0
  proved require band.limits.tolerance == tolerance
    and points.size == count
    and done.size % lanes == 0
  proved require are_paintings(@paintings, styles, band, done) and are_staged(@copies, band, points)
  claim are_paintings(@paintings, styles, band, done + points) and @copies == old @copies

  solver.solve(@copies, edit @proposals)
  var scores = [Score { kept: 0, inexact: 0, squared_error: 0 }; 3]
  for i, blend in Blend.all {
    invariant every own: Blend {
      if Int(own) >= i {
        are_fitted(@proposals[Int(own)], own, @copies)
      } else if styles.any(style => style.includes(own)) {
        is_settled(own, @proposals[Int(own)], scores[Int(own)], @copies, count, tolerance)
      } else {
        true
      }
    }

    if styles.any(style => style.includes(blend)) {
      scores[Int(blend)] = settle(blend, edit @proposals[Int(blend)], @copies, count, tolerance)
    }
  }

  for edit own in @paintings {
    add_batch(edit own, @proposals, scores, @copies, count, tolerance, band, done, points)
  }
}

spec fn is_settled(
  blend: Blend,
  paints: Row,
  score: Score,
  copies: [Staged],
  count: LaneCount,
  tolerance: Level,
) -> Bool {
  opaque

  score.is_true_of(blend, paints, copies, count, tolerance)
    and every k in 0..count { is_paint_for(looks_in(copies, k), blend, paints[k]) }
}

// Makes the fits exact where it can, with gray ahead of any other shade, and scores them.
inline fn settle(
  blend: Blend,
  edit paints: Row,
  copies: [Staged],
  count: LaneCount,
  tolerance: Level,
) -> Score {
  proved require are_fitted(paints, blend, copies)
  claim is_settled(blend, paints, result, copies, count, tolerance)

  if blend is :multiply { make_gray(edit paints, copies) }
  score = measure(blend, paints, copies, count, tolerance)
  if make_exact(blend, edit paints, copies, score.inexact) {
    measure(blend, paints, copies, count, tolerance)
  } else {
    score
  }
}

const no_paints: Row = [transparent; lanes]

inline fn add_batch(
  edit own: Painting,
  proposals: Proposals,
  scores: [Score; 3],
  copies: [Staged],
  count: LaneCount,
  tolerance: Level,
  band: ProofOnly<Band>,
  done: ProofOnly<List<Point>>,
  points: ProofOnly<List<Point>>,
) {
  proved require band.limits.tolerance == tolerance
    and points.size == count
    and done.size % lanes == 0
  proved require every blend: Blend {
    if own.style.includes(blend) {
      is_settled(blend, proposals[Int(blend)], scores[Int(blend)], copies, count, tolerance)
    }
  }

  proved require own.is_of(band, done) and are_staged(copies, band, points)
  claim own.style == old own.style and own.is_of(band, done + points)

  style = own.style
  paints = proposals[Int(style.top)]
  score = scores[Int(style.top)]
  prove is_settled(style.top, paints, score, copies, count, tolerance)
  if style.effect is some(effect) {
    lower = Single { paints: proposals[Int(effect)], kept: scores[Int(effect)].kept }
    stacked = stack_up(effect, lower, Single { paints, kept: score.kept }, copies, count, tolerance)
    spec dabs = range_list(0, count).map(k => stacked_dab(stacked, points, k))
    prove every k, dab in dabs { dab.choice() == stacked.at(k) and dab.is_true(band, style) }
    prove dabs.map(dab => dab.error) == stacked.errors[..count]
    own.add(
      stacked.lower,
      stacked.upper,
      stacked.kept,
      stacked.errors[..count].sum(),
      proof_only(dabs),
    )
  } else {
    spec dabs = range_list(0, count)
      .map(k => dab_at(band, style.top, point_in(points, k), paint_in(paints, k)))
    prove every k, dab in dabs {
      dab.error == error_of(looks_in(copies, k), style.top, paint_in(paints, k))
    }

    own.add(no_paints, paints, score.kept, score.squared_error, proof_only(dabs))
  }
}
