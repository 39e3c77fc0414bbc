// One style's try at a fragment, packed so that the paint of a wrong style takes little room.
import masks
import ./band { Band }
import ./batch { Row, lanes }
import ./blend { Blend }
import ./pixel { Pixel, transparent }
import ./rules { Choice, error_of, is_paint_for, reproduces }
import ./runs { Point, bit_at }
import ./style { Coat, Coats, Style, Tier }

// The paint that was found for one pixel, and how it did. Only claims have these.
pub spec data Dab { point: Point, coat: Coat, is_kept: Bool, error: Int }

pub spec fn dab_at(band: Band, blend: Blend, point: Point, paint: Pixel) -> Dab {
  looks = band.looks(point.x, point.y)
  Dab {
    point,
    coat: Coat { upper: paint },
    is_kept: reproduces(looks, blend, paint, band.limits.tolerance),
    error: error_of(looks, blend, paint),
  }
}

pub spec fn Dab.is_true(self, band: Band, style: Style) -> Bool {
  opaque

  looks = band.looks(@point.x, @point.y)
  if style.effect is some(effect) {
    @choice().is_right(looks, effect, band.limits.tolerance)
  } else {
    is_paint_for(looks, style.top, @coat.upper)
      and self == dab_at(band, style.top, @point, @coat.upper)
  }
}

pub spec fn Dab.choice(self) -> Choice { Choice { coat: @coat, is_kept: @is_kept, error: @error } }

pub spec fn kept_paints(dabs: [Dab], tier: Tier) -> [Pixel] {
  dabs.filter(dab => dab.is_kept).map(dab => dab.coat.paint_in(tier))
}

pub type Painting {
  pub readonly style: Style,
  pub readonly squared_error: Int = 0,
  // a bit for each pixel, set if its paint reproduces the copies
  pub readonly kept: List<u64> = [],
  pub readonly paints: Coats = Coats {},  // for those pixels alone
  pub readonly dabs: ProofOnly<List<Dab>> = proof_only([]),
}
  claim @squared_error == @dabs.sum(dab => dab.error)
  claim @kept.size == (@dabs.size + 63) / 64
  claim every n, dab in @dabs { bit_at(@kept, n) == dab.is_kept }
  claim @paints.upper == kept_paints(@dabs, :upper)
  claim if @style.effect is none {
    @paints.lower.size == 0 and every dab in @dabs { dab.coat.lower == transparent }
  } else {
    @paints.lower == kept_paints(@dabs, :lower)
  }

// Whether it has a dab for each of these pixels, in order, that was truly measured on the band.
pub spec fn Painting.is_of(self, band: Band, points: [Point]) -> Bool {
  @dabs.size == points.size
    and every n, dab in @dabs { dab.point == points[n] and dab.is_true(band, @style) }
}

pub fn Painting.new(style: Style) -> Painting { Painting { style } }

// Starts again, but keeps its memory.
pub inline fn Painting.restart(edit self, style: Style) {
  claim @style == style and @dabs.size == 0

  @style = style
  @squared_error = 0
  @kept.clear()
  @paints.lower.clear()
  @paints.upper.clear()
  @dabs = proof_only([])
}

// Adds a batch. Only the last may have unused lanes.
pub inline fn Painting.add(
  edit self,
  lower: Row,
  upper: Row,
  kept: u64,
  squared_error: Int,
  dabs: ProofOnly<List<Dab>>,
) {
  proved require @dabs.size % lanes == 0 and 1 <= dabs.size <= lanes
  proved require every k, dab in dabs { dab.coat == Coat { lower: lower[k], upper: upper[k] } }
  proved require @style.effect is not none or every dab in dabs { dab.coat.lower == transparent }
  proved require every k in 0..lanes { has_bit(kept, k) == (k < dabs.size and dabs[k].is_kept) }

  proved require squared_error == dabs.sum(dab => dab.error)
  claim @style == old @style and @dabs == old @dabs + dabs

  @squared_error += squared_error
  @kept.push(kept)
  push_kept(edit @paints.upper, :upper, upper, kept, dabs)
  if @style.effect is not none { push_kept(edit @paints.lower, :lower, lower, kept, dabs) }

  @dabs = proof_only(@dabs + dabs)
}

inline fn push_kept(
  edit paints: List<Pixel>,
  tier: Tier,
  proposed: Row,
  kept: u64,
  dabs: ProofOnly<List<Dab>>,
) {
  proved require dabs.size <= lanes
    and every k, dab in dabs { dab.coat.paint_in(tier) == proposed[k] }
  proved require every k in 0..lanes { has_bit(kept, k) == (k < dabs.size and dabs[k].is_kept) }
  claim paints == old paints + kept_paints(dabs, tier)

  if kept == u64.max_value() {
    prove has_bit(kept, 63)
    return paints.extend(proposed)
  }

  var rest = kept
  spec var from = 0
  while rest != 0 {
    invariant 0 <= from <= dabs.size and paints == old paints + kept_paints(dabs[..from], tier)
    invariant every k in 0..lanes { has_bit(rest, k) == (k >= from and has_bit(kept, k)) }

    k = masks.first_set_bit(rest)
    prove every j in from..k { not has_bit(rest, j) and not dabs[j].is_kept }
    proof kept_paints_of_stretch(dabs, tier, from, k, false)
    paints.push(proposed[k])
    rest = masks.clear_first_set_bit(rest)
    spec from = k + 1
  }

  proof kept_paints_of_stretch(dabs, tier, from, dabs.size, false)
}

pub proof fn kept_paints_join(a: [Dab], b: [Dab], tier: Tier) {
  claim kept_paints(a + b, tier) == kept_paints(a, tier) + kept_paints(b, tier)
}

// A stretch of dabs that are all kept adds all of its paint, and one that has none adds nothing.
pub proof fn kept_paints_of_stretch(dabs: [Dab], tier: Tier, from: Int, to: Int, is_kept: Bool) {
  require 0 <= from <= to <= dabs.size
  require every n in from..to { dabs[n].is_kept == is_kept }
  claim kept_paints(dabs[..to], tier)
    == kept_paints(dabs[..from], tier)
      + if is_kept { dabs[from..to].map(dab => dab.coat.paint_in(tier)) } else { [] }
}
