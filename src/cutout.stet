// Turns a complete piece into a layer: chooses its style, and has that style's paint drawn.
import ./drawing { Drawing, Marks, are_bounds_of, are_drawn, bounds_of, dabs_in, dabs_of, draw }
import ./fragments { Fragment }
import ./piece { Piece }
import ./pixel { Pixel }
import ./style { Style }
import ./terms { LayerFile, Trial, is_best }

// `first_x` is where the piece begins in its top row, and `style` is the index of the chosen trial.
pub type Layer {
  pub readonly file: LayerFile,
  pub readonly first_x: Size,
  pub readonly style: Size,
  pub readonly piece: ProofOnly<Piece>,
  pub readonly rows: ProofOnly<List<List<Pixel>>>,
  pub readonly marks: ProofOnly<Marks>,
}
  // Each trial's error is the sum over that style's dabs, and the chosen one's is the lowest.
  claim every i, trial in @file.trials { is_trial_of(trial, @piece.fragments, i) }
  claim @style < @file.trials.size and @file.trials[@style].style == @file.style
  claim every trial in @file.trials { @file.trials[@style].squared_error <= trial.squared_error }
  // The picture and the marks are those of the chosen style, cropped to the piece.
  claim are_bounds_of(@file.bounds, @piece.fragments)
  claim are_drawn(@rows, @file.bounds, @marks, @piece.fragments, @style)

pub spec fn is_trial_of(trial: Trial, fragments: [Fragment], style: Int) -> Bool {
  trial.squared_error == dabs_of(fragments, style).sum(dab => dab.error)
    and every fragment in fragments {
      0 <= style < fragment.paintings.size and fragment.paintings[style].style == trial.style
    }
}

pub fn Layer.into_file(take self) -> LayerFile { take @file }

// A layer, and its marks, which are only kept until they're on the map.
pub type Cutout { pub readonly layer: Layer, pub readonly marks: Marks }
  claim @marks == @layer.marks

pub fn Cutout.into_parts(take self) -> (Layer, Marks) { (take @layer, take @marks) }

// Each fragment has to have a painting for each of `styles`. The earliest style wins a tie.
pub fn cut_out(take piece: Piece, styles: [Style]) -> Cutout {
  require styles.size > 0
  claim is_best(result.layer.file.style, result.layer.file.trials, styles)
  claim result.layer.piece.runs == (old piece).runs

  piece.sort()
  fragments = piece.fragments
  var trials = List<Trial>()
  for style, own in styles {
    invariant trials.size == style
    invariant every i, trial in trials {
      trial.style == styles[i] and is_trial_of(trial, fragments, i)
    }

    trials.push(add_up(fragments, style, own))
  }

  style = trials.find_min_by(trial => trial.squared_error) else panic("there's a trial")
  bounds = bounds_of(fragments)
  Drawing { png, marks, rows } = draw(fragments, style, bounds)
  file = LayerFile {
    style: styles[style],
    trials,
    bounds,
    recovered: marks.recovered.sum(run => run.size()),
    mismatched: marks.mismatched.sum(run => run.size()),
    png,
  }

  first_x = fragments[0].runs[0].start
  layer = Layer { file, first_x, style, piece: proof_only(piece), rows, marks: proof_only(marks) }
  Cutout { layer, marks }
}

fn add_up(fragments: [Fragment], style: Size, own: Style) -> Trial {
  claim result.style == own and is_trial_of(result, fragments, style)

  var trial = Trial { style: own, squared_error: 0 }
  for fragment in fragments {
    painting = fragment.paintings[style]
    if painting.style != own { panic("a fragment was painted in other styles") }
    trial.squared_error += painting.squared_error
  }

  trial
}
