// Turns a complete piece into a layer: chooses its style, and draws that style's paint as a PNG.
import ./blend { Blend }
import ./fragments { Fragment }
import ./map { Stroke }
import ./painting { Painting }
import ./pixel { Pixel, transparent }
import ./png/encoder { Encoder }
import ./runs { Run, each_stretch }
import ./terms { Bounds, LayerFile, Trial, is_best }

// `first_x` is where the piece begins in its top row, and the strokes mark its pixels on the map.
pub data Cutout { layer: LayerFile, first_x: Size, strokes: List<Stroke> }

// Each fragment has a painting for each of `blends`. The earliest style wins a tie.
pub fn cut_out(take fragments: List<Fragment>, blends: [Blend]) -> Cutout {
  require blends.size > 0
  claim is_best(result.layer.blend, result.layer.trials, blends)

  trials = List.filled_by(blends.size, i => Trial {
    blend: blends[i],
    squared_error: fragments.sum(fragment => fragment.paintings[i].squared_error),
  })

  best = trials.find_min_by(trial => trial.squared_error) else panic("there's a trial")
  fragments.sort_by(fragment => (fragment.runs[0].y, fragment.runs[0].start))
  bounds = bounds_of(fragments)
  (png, strokes) = draw(fragments, best, bounds)
  layer = LayerFile {
    blend: blends[best],
    trials,
    bounds,
    recovered: strokes.sum(stroke => stroke.count_of(:recovered)),
    mismatched: strokes.sum(stroke => stroke.count_of(:mismatched)),
    png,
  }

  Cutout { layer, first_x: fragments[0].runs[0].start, strokes }
}

fn bounds_of(fragments: [Fragment]) -> Bounds {
  var left = u32.max_value(), top = u32.max_value(), right = u32(0), bottom = u32(0)
  for fragment in fragments {
    for run in fragment.runs {
      (left, right) = (min(left, run.start), max(right, run.end))
      (top, bottom) = (min(top, run.y), max(bottom, run.y + 1))
    }
  }

  Bounds { x: left, y: top, width: right - left, height: bottom - top }
}

// How many of a fragment's runs, pixels and paints have been drawn.
data Cursor { fragment: Size, runs: Size = 0, pixels: Size = 0, paints: Size = 0 }

// The fragments are in order of their first rows. Only two rows of the picture exist at a time.
fn draw(fragments: [Fragment], style: Size, bounds: Bounds) -> (List<u8>, List<Stroke>) {
  var encoder = Encoder(bounds.width, bounds.height), strokes = List<Stroke>()
  var row = List.filled(bounds.width, transparent), above = List.filled(bounds.width, transparent)
  var cursors = List<Cursor>(), begun: Size = 0
  for y in bounds.y..bounds.y + bounds.height {
    while begun < fragments.size and fragments[begun].runs[0].y == y {
      cursors.push(Cursor { fragment: begun })
      begun += 1
    }

    row.fill(transparent)
    for edit cursor in cursors {
      fragment = fragments[cursor.fragment]
      while fragment.runs.get(cursor.runs) is some(run) and run.y == y {
        edit part = row[run.start - bounds.x..run.end - bounds.x]
        cursor.draw_run(run, fragment.paintings[style], edit part, edit strokes)
      }
    }

    cursors.retain(cursor => cursor.runs < fragments[cursor.fragment].runs.size)
    encoder.add_pixels(row, above)
    swap(edit row, edit above)
  }

  (encoder.finish(), strokes)
}

fn Cursor.draw_run(
  edit self,
  run: Run,
  painting: Painting,
  edit part: [Pixel],
  edit strokes: List<Stroke>,
) {
  first = @pixels
  @runs += 1
  @pixels += part.size
  each_stretch(painting.kept, first, first + part.size, (from, to, is_kept) => {
    (start, end) = (from - first, to - first)
    stretch = Run { y: run.y, start: u32(start + run.start), end: u32(end + run.start) }
    strokes.push(Stroke { run: stretch, mark: if is_kept { :recovered } else { :mismatched } })
    if is_kept {
      part[start..end].copy_from(painting.paints[@paints..@paints + end - start])
      @paints += end - start
    }
  })
}
