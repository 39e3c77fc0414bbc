// Why a batch's lanes hold the very pixels that its dabs name.
part of painter

// Whether the first lanes hold these pixels of the band.
spec fn are_staged(copies: [Staged], band: Band, points: [Point]) -> Bool {
  every k, point in points { looks_in(copies, k) == band.looks(point.x, point.y) }
}

spec fn is_restaged(
  before: Staged,
  after: Staged,
  planes: [List<u8>],
  i: Int,
  at: Int,
  plane_size: Int,
  lane: Lane,
) -> Bool {
  opaque

  every k in 0..lanes {
    look_in(after, k)
      == if k < lane { look_in(before, k) } else { look_at(planes, i, at + k - lane, plane_size) }
  }
}

proof fn stages_more(
  before: [Staged],
  after: [Staged],
  band: Band,
  waiting: [Point],
  y: Int,
  x: Int,
  count: Int,
  at: Int,
) {
  require before.size == after.size,
    after.size == band.planes.size / 2,
    0 < count <= lanes - waiting.size
  require at == (y - band.top()) * band.layout.stride + x
  require are_staged(before, band, waiting)
  require every i, staged in after {
    is_restaged(before[i], staged, band.planes, i, at, band.layout.exact_plane_size(), waiting.size)
  }

  claim are_staged(after, band, waiting + points_between(y, x, x + count))
}

spec fn point_in(points: [Point], k: Int) -> Point { points.get(k) else Point { x: 0, y: 0 } }

spec fn stacked_dab(stacked: Stacked, points: [Point], k: Int) -> Dab {
  own = stacked.at(if 0 <= k < lanes { k } else { 0 })
  Dab { point: point_in(points, k), coat: own.coat, is_kept: own.is_kept, error: own.error }
}
