// The whole recovery, from a stack of copies to layers and a map.
import parallel
import ./blend { Blend }
import ./layer { Layer, solve }
import ./pieces { separate }
import ./stack { Stack }
import ./survey { Finding, Limits, survey }

pub type Mark =
  | clear       // recovered as transparent
  | recovered   // recovered in a layer
  | unknown     // the backgrounds are too alike
  | mismatched  // the best fit doesn't reproduce the copies

pub data Recovery { layers: List<Layer>, marks: List<Mark> }

pub fn recover(stack: Stack, limits: Limits, blends: [Blend]) -> Recovery {
  require blends.size > 0

  findings = survey(stack, limits)
  pieces = separate(findings, stack.width)
  layers = parallel.map(pieces, piece => solve(stack, piece, blends, limits.tolerance))

  var marks = findings.map(mark_without_paint)
  for layer in layers {
    for i, spot in layer.spots {
      marks[spot] = if layer.paints[i] is none { :mismatched } else { :recovered }
    }
  }

  Recovery { layers, marks }
}

table mark_without_paint(finding: Finding) -> Mark {
  :unknown         => :unknown
  :clear or :faint => :clear
  :covered         => :mismatched
}
