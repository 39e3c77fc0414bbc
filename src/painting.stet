// One style's try at a fragment, packed so that the paint of a wrong style takes little room.
import masks
import ./band { Band }
import ./batch { Row, lanes }
import ./blend { Blend }
import ./fit { is_paint_for }
import ./measure { Score }
import ./pixel { Pixel }
import ./rules { error_of, reproduces }
import ./runs { Point, bit_at }

// The paint that was found for one pixel, and how it did. Only claims have these.
pub spec data Dab { point: Point, paint: Pixel, is_kept: Bool, error: Int }

pub spec fn dab_at(band: Band, blend: Blend, point: Point, paint: Pixel) -> Dab {
  looks = band.looks(point.x, point.y)
  Dab {
    point,
    paint,
    is_kept: reproduces(looks, blend, paint, band.limits.tolerance),
    error: error_of(looks, blend, paint),
  }
}

pub spec fn Dab.is_true(self, band: Band, blend: Blend) -> Bool {
  opaque

  is_paint_for(band.looks(@point.x, @point.y), blend, @paint)
    and self == dab_at(band, blend, @point, @paint)
}

pub spec fn kept_paints(dabs: [Dab]) -> [Pixel] {
  dabs.filter(dab => dab.is_kept).map(dab => dab.paint)
}

pub type Painting {
  pub readonly blend: Blend,
  pub readonly squared_error: Int = 0,
  // a bit for each pixel, set if its paint reproduces the copies
  pub readonly kept: List<u64> = [],
  pub readonly paints: List<Pixel> = [],  // for those pixels alone
  pub readonly dabs: ProofOnly<List<Dab>> = proof_only([]),
}
  claim @squared_error == @dabs.sum(dab => dab.error)
  claim @kept.size == (@dabs.size + 63) / 64
  claim every n, dab in @dabs { bit_at(@kept, n) == dab.is_kept }
  claim @paints == kept_paints(@dabs)

// Whether it has a dab for each of these pixels, in order, that was truly measured on the band.
pub spec fn Painting.is_of(self, band: Band, points: [Point]) -> Bool {
  @dabs.size == points.size
    and every n, dab in @dabs { dab.point == points[n] and dab.is_true(band, @blend) }
}

pub fn Painting.new(blend: Blend) -> Painting { Painting { blend } }

// Starts again, but keeps its memory.
pub inline fn Painting.restart(edit self, blend: Blend) {
  claim @blend == blend and @dabs.size == 0

  @blend = blend
  @squared_error = 0
  @kept.clear()
  @paints.clear()
  @dabs = proof_only([])
}

// Adds a batch. Only the last may have unused lanes.
pub inline fn Painting.add(edit self, proposed: Row, score: Score, dabs: ProofOnly<List<Dab>>) {
  proved require @dabs.size % lanes == 0 and 1 <= dabs.size <= lanes
  proved require every k, dab in dabs { dab.paint == proposed[k] }
  proved require every k in 0..lanes {
    has_bit(score.kept, k) == (k < dabs.size and dabs[k].is_kept)
  }

  proved require score.squared_error == dabs.sum(dab => dab.error)
  claim @blend == old @blend and @dabs == old @dabs + dabs

  @squared_error += score.squared_error
  @kept.push(score.kept)
  push_kept(edit @paints, proposed, score.kept, dabs)

  @dabs = proof_only(@dabs + dabs)
}

inline fn push_kept(
  edit paints: List<Pixel>,
  proposed: Row,
  kept: u64,
  dabs: ProofOnly<List<Dab>>,
) {
  proved require dabs.size <= lanes and every k, dab in dabs { dab.paint == proposed[k] }
  proved require every k in 0..lanes { has_bit(kept, k) == (k < dabs.size and dabs[k].is_kept) }
  claim paints == old paints + kept_paints(dabs)

  if kept == u64.max_value() {
    prove has_bit(kept, 63)
    return paints.extend(proposed)
  }

  var rest = kept
  spec var from = 0
  while rest != 0 {
    invariant 0 <= from <= dabs.size and paints == old paints + kept_paints(dabs[..from])
    invariant every k in 0..lanes { has_bit(rest, k) == (k >= from and has_bit(kept, k)) }

    k = masks.first_set_bit(rest)
    prove every j in from..k { not has_bit(rest, j) and not dabs[j].is_kept }
    proof kept_paints_of_stretch(dabs, from, k, false)
    paints.push(proposed[k])
    rest = masks.clear_first_set_bit(rest)
    spec from = k + 1
  }

  proof kept_paints_of_stretch(dabs, from, dabs.size, false)
}

pub proof fn kept_paints_join(a: [Dab], b: [Dab]) {
  claim kept_paints(a + b) == kept_paints(a) + kept_paints(b)
}

// A stretch of dabs that are all kept adds all of its paint, and one that has none adds nothing.
pub proof fn kept_paints_of_stretch(dabs: [Dab], from: Int, to: Int, is_kept: Bool) {
  require 0 <= from <= to <= dabs.size
  require every n in from..to { dabs[n].is_kept == is_kept }
  claim kept_paints(dabs[..to])
    == kept_paints(dabs[..from]) + if is_kept { dabs[from..to].map(dab => dab.paint) } else { [] }
}
