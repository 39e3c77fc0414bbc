// Turns a complete piece into a layer: chooses its style, and has that style's paint drawn.
import ./drawing {
  Drawing, Marks, Rows, are_bounds_of, are_drawn, bounds_of, dabs_in, dabs_of, draw,
}
import ./fragments { Fragment }
import ./piece { Piece }
import ./style { Style }
import ./terms { LayerFile, Trial, is_best, singles_in }

// `first_x` is where the piece begins in its top row, and `painting_index` is where the chosen
// style's painting is in each fragment's list.
pub type Layer {
  pub readonly file: LayerFile,
  pub readonly first_x: Size,
  pub readonly painting_index: Size,
  pub readonly piece: ProofOnly<Piece>,
  pub readonly rows: ProofOnly<Rows>,
  pub readonly marks: ProofOnly<Marks>,
}
  // Each trial's error is the sum over that style's dabs, and the chosen one's is the lowest.
  claim every trial in @file.trials {
    any i: Int { is_trial_of(trial, @piece.fragments, i) }
  }
  claim any own in @file.trials {
    own.style == @file.style
      and is_trial_of(own, @piece.fragments, @painting_index)
      and every trial in @file.trials { own.squared_error <= trial.squared_error }
  }
  // It's the best single style, or a stack that includes it.
  claim any own in @file.trials {
    own.is_best_single(@file.trials) and @file.style.includes(own.style.top)
  }
  claim (@file.lower_png is none) == (@file.style.effect is none)
  // The picture and the marks are those of the chosen style, cropped to the piece.
  claim are_bounds_of(@file.bounds, @piece.fragments)
  claim are_drawn(@rows, @file.bounds, @marks, @piece.fragments, @painting_index)

pub spec fn is_trial_of(trial: Trial, fragments: [Fragment], painting_index: Int) -> Bool {
  trial.squared_error == dabs_of(fragments, painting_index).sum(dab => dab.error)
    and every fragment in fragments {
      0 <= painting_index < fragment.paintings.size
        and fragment.paintings[painting_index].style == trial.style
    }
}

pub fn Layer.into_file(take self) -> LayerFile { take @file }

// A layer, and its marks, which are only kept until they're on the map.
pub type Cutout { pub readonly layer: Layer, pub readonly marks: Marks }
  claim @marks == @layer.marks

pub fn Cutout.into_parts(take self) -> (Layer, Marks) { (take @layer, take @marks) }

// Each fragment has to have a painting for each of `styles`. The earliest style wins a tie.
pub fn cut_out(take piece: Piece, styles: [Style]) -> Cutout {
  require styles.size > 0
  claim is_best(result.layer.file.style, result.layer.file.trials, styles)
  claim result.layer.piece.runs == (old piece).runs

  piece.sort()
  fragments = piece.fragments
  var tallies = List<Tally>()
  for i, style in styles {
    invariant tallies.map(tally => tally.trial.style) == styles[..i]
    invariant every tally in tallies { is_trial_of(tally.trial, fragments, tally.index) }

    tallies.push(add_up(fragments, i, style))
  }

  (chosen, trials) = choose(tallies)
  painting_index = chosen.index
  bounds = bounds_of(fragments)
  Drawing { png, lower_png, marks, rows } = draw(fragments, painting_index, bounds)
  file = LayerFile {
    style: chosen.trial.style,
    trials,
    bounds,
    recovered: marks.recovered.sum(run => run.size()),
    mismatched: marks.mismatched.sum(run => run.size()),
    png,
    lower_png,
  }

  first_x = fragments[0].runs[0].start
  layer = Layer {
    file,
    first_x,
    painting_index,
    piece: proof_only(piece),
    rows,
    marks: proof_only(marks),
  }

  Cutout { layer, marks }
}

// How the painting at this index did, over the whole piece.
data Tally { index: Size, trial: Trial, recovered: Int }

// Returns the winner, and the trials of the single styles and of each stack that includes the best
// of them and recovers more pixels. So no stack is tried if that style recovers them all.
fn choose(tallies: [Tally]) -> (Tally, List<Trial>) {
  claim tallies.has(result.0) and result.1.has(result.0.trial)
  claim every trial in result.1 {
    any own in tallies { own.trial == trial }
  }

  claim every trial in result.1 { result.0.trial.squared_error <= trial.squared_error }
  claim singles_in(result.1.map(trial => trial.style))
    == singles_in(tallies.map(own => own.trial.style))
  claim any own in result.1 {
    own.is_best_single(result.1) and result.0.trial.style.includes(own.style.top)
  }

  singles = tallies.filter(own => own.trial.style.effect is none)
  single = singles.min_by(own => own.trial.rank()) else panic("there's a single style")
  var best = single, tried = List<Trial>()
  for i, own in tallies {
    invariant every done in tallies[..i] {
      done.trial.style.effect is not none or tried.has(done.trial)
    }

    invariant best.trial.squared_error <= single.trial.squared_error
    invariant tallies.has(best) and (best == single or tried.has(best.trial))
    invariant best.trial.style.includes(single.trial.style.top)

    if own.trial.style.effect is none {
      tried.push(own.trial)
    } else if own.trial.style.includes(single.trial.style.top)
        and own.recovered > single.recovered {
      tried.push(own.trial)
      if own.trial.rank() < best.trial.rank() { best = own }
    }
  }

  prove tried.has(single.trial)
  prove single.trial.is_best_single(tried)
  (best, tried)
}

fn add_up(fragments: [Fragment], index: Size, style: Style) -> Tally {
  claim result.index == index and result.trial.style == style
  claim is_trial_of(result.trial, fragments, index)

  var squared_error = 0, recovered = 0
  for fragment in fragments {
    painting = fragment.paintings[index]
    if painting.style != style { panic("a fragment was painted in other styles") }
    squared_error += painting.squared_error
    recovered += painting.paints.upper.size
  }

  Tally { index, trial: Trial { style, squared_error }, recovered }
}
