// What a recovery is asked for, and the terms in which it answers.
import ./picture { Side }
import ./pixel { Level }
import ./style { Style }

pub data Limits {
  tolerance: Level,     // the most levels by which a recovered pixel may miss a copy
  min_contrast: Level,  // backgrounds are too alike unless they differ by this much in a channel
}

pub type Mark =
  | clear       // recovered as transparent
  | recovered   // recovered in a layer
  | unknown     // the backgrounds are too alike
  | mismatched  // the best fit doesn't reproduce the copies

// A style's error on a piece, summed over each channel of each pixel of each copy.
pub data Trial { style: Style, squared_error: Int }

pub spec fn singles_in(styles: [Style]) -> [Style] { styles.filter(own => own.effect is none) }

// Whether each of these single styles had a trial, and no trial did better than the chosen one.
pub spec fn is_best(chosen: Style, trials: [Trial], styles: [Style]) -> Bool {
  singles_in(trials.map(trial => trial.style)) == singles_in(styles)
    and (every trial in trials { styles.has(trial.style) })
    and any own in trials {
      own.style == chosen and every other in trials { own.squared_error <= other.squared_error }
    }
}

// The lower rank wins: the lower error, and then the earlier style.
pub fn Trial.rank(self) -> (Int, Int) { (@squared_error, Int(@style)) }

// Whether it's the trial that wins without `--stack`.
pub spec fn Trial.is_best_single(self, trials: [Trial]) -> Bool {
  @style.effect is none and every other in trials {
    other.style.effect is not none
      or @squared_error < other.squared_error
      or (@squared_error == other.squared_error and Int(@style) <= Int(other.style))
  }
}

pub data Bounds { x: Size, y: Size, width: Side, height: Side }

pub spec fn Bounds.is_inside(self, frame: Bounds) -> Bool {
  frame.x <= @x
    and @x + @width <= frame.x + frame.width
    and frame.y <= @y
    and @y + @height <= frame.y + frame.height
}

// Whether the columns from `left` on are just those that a mirror takes the layer's to.
pub spec fn Bounds.is_mirrored_at(self, left: Int, canvas_width: Int) -> Bool {
  (every x in @x..@x + @width { left <= mirrored(x, canvas_width) < left + @width })
    and left == mirrored(@x + @width - 1, canvas_width)
}

spec fn mirrored(column: Int, canvas_width: Int) -> Int { canvas_width - 1 - column }

// A piece's layer, cropped to its bounds, and how many of its pixels have each mark. A stack also
// has a picture of its effect, which goes under the other and has the same bounds.
pub data LayerFile {
  style: Style,
  trials: List<Trial>,
  bounds: Bounds,
  recovered: Int,
  mismatched: Int,
  png: List<u8>,
  lower_png: List<u8>? = none,
}

// Whether another style was tried, and has exactly the chosen one's error.
pub spec fn LayerFile.is_tied_with(self, other: Style) -> Bool {
  other != @style and any own in @trials {
    own.style == @style and @trials.has(Trial { style: other, squared_error: own.squared_error })
  }
}

// The styles that the copies can't tell from the chosen one, in the usual order.
pub fn LayerFile.ties(self) -> List<Style> {
  claim every other: Style { result.has(other) == @is_tied_with(other) }

  chosen = @trials.filter(trial => trial.style == @style)
  Style.all.filter(
    other => other != @style and chosen.any(own => @trials.has(Trial { ..own, style: other }))
  )
}

pub data Counts { clear: Int, recovered: Int, unknown: Int, mismatched: Int }

// A whole recovery. The layers are in the reading order of their first pixels.
pub data Rendering {
  width: Side,
  height: Side,
  layers: List<LayerFile>,
  map: List<u8>,
  counts: Counts,
}
