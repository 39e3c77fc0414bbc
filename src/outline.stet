// What the map has to know of one band, whatever becomes of its fragments.
import ./band { Band, Layout }
import ./runs { Run, has_pixel }
import ./survey { Survey }

// The `covered` runs have every pixel that needs paint.
pub type Outline {
  pub readonly layout: Layout,
  pub readonly index: Size,
  pub readonly unknown: List<Run>,
  pub readonly covered: List<Run>,
  pub readonly band: ProofOnly<Band>,
}
  claim @band.layout == @layout and @band.index == @index
  claim every x: Int {
    every y: Int { has_pixel(@unknown, x, y) == @band.is_unknown(x, y) }
  }
  claim every x: Int {
    every y: Int {
      if @band.is_covered(x, y) { has_pixel(@covered, x, y) }
    }
  }

pub fn Outline.new(
  take found: Survey,
  layout: Layout,
  index: Size,
  band: ProofOnly<Band>,
) -> Outline {
  proved require band.layout == layout and band.index == index and found.is_of(band, band.end())
  claim result.band == band

  var covered = List<Run>()
  for i, run in found.graphic {
    invariant every j in 0..i {
      if found.has_covered[j] { covered.has(found.graphic[j]) }
    }

    if found.has_covered[i] { covered.push(run) }
  }

  prove every x: Int {
    every y: Int {
      if band.is_covered(x, y) { has_pixel(covered, x, y) }
    }
  } by {
    prove band.is_graphic(x, y) and has_pixel(found.graphic, x, y)
  }

  Outline { layout, index, unknown: take found.unknown, covered, band }
}
