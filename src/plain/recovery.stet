// The plain recovery, from whole copies to layers and a map. The command doesn't run it. It's the
// model that the tests compare the banded one with (agenda.tests).
import parallel
import /src/blend { Blend }
import ./layer { Layer, propose, solve }
import ./pieces { separate }
import ./copies { Copies }
import /src/terms { Limits, Mark }
import ./survey { Finding, are_alike, is_bare, survey }

pub data Recovery { layers: List<Layer>, marks: List<Mark> }

pub fn recover(copies: Copies, limits: Limits, blends: [Blend]) -> Recovery {
  require blends.size > 0
  claim result.marks.size == copies.width * copies.height

  // The unknown pixels are exactly those whose backgrounds are too alike.
  claim every spot, mark in result.marks {
    (mark is :unknown) == are_alike(copies.pairs, spot, limits)
  }

  // A clear pixel needs no paint, a recovered one has some, and all paint reproduces the copies.
  claim every spot, mark in result.marks {
    if mark is :clear { is_bare(copies.pairs, spot, limits) }
  }

  claim every spot, mark in result.marks {
    if mark is :recovered {
      any layer in result.layers { layer.has_paint_at(spot) }
    }
  }

  claim every layer in result.layers { layer.is_faithful(copies, limits.tolerance) }

  // A pixel is only mismatched where a layer has a gap, which is only where its fit misses a copy.
  claim every spot, mark in result.marks {
    if mark is :mismatched {
      any layer in result.layers { layer.has_gap_at(spot) }
    }
  }

  claim every layer in result.layers {
    layer.proposed == propose(copies, layer.spots, layer.blend)
      and layer.is_complete(copies, limits.tolerance)
  }

  claim every layer in result.layers { layer.has_best_of(blends) }

  findings = survey(copies, limits)
  pieces = separate(findings, copies.width)
  layers = parallel.map(pieces, piece => solve(copies, piece, blends, limits.tolerance))

  var marks = findings.map(mark_without_paint)
  for done, layer in layers {
    invariant marks.size == findings.size
    invariant every spot, mark in marks {
      (mark == mark_without_paint(findings[spot])
          and not any own in layers[..done] { own.has(spot) })
        or any own in layers { is_mark_of(own, spot, mark) }
    }

    mark_layer(edit marks, layer)
  }

  prove every spot, finding in findings {
    if finding is :covered {
      any layer in layers { layer.has(spot) }
    }
  }

  Recovery { layers, marks }
}

fn mark_layer(edit marks: [Mark], layer: Layer) {
  claim every spot, mark in marks {
    if layer.has(spot) { is_mark_of(layer, spot, mark) } else { mark == (old marks)[spot] }
  }

  for i, spot in layer.spots {
    marks[spot] = if layer.paints[i] is none { :mismatched } else { :recovered }
  }
}

spec fn is_mark_of(layer: Layer, spot: Int, mark: Mark) -> Bool {
  (mark is :mismatched and layer.has_gap_at(spot))
    or (mark is :recovered and layer.has_paint_at(spot))
}

table mark_without_paint(finding: Finding) -> Mark {
  :unknown         => :unknown
  :clear or :faint => :clear
  :covered         => :mismatched
}
