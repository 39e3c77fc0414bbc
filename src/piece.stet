// The fragments that have been found to belong together.
import ./fragments { Fragment }
import ./runs { Run }

pub spec fn has_no_repeats(runs: [Run]) -> Bool {
  every j in 0..runs.size {
    every i in 0..j { runs[i] != runs[j] }
  }
}

// `top` is its first row. Its fragments are in no order.
pub type Piece {
  pub readonly top: Size,
  pub readonly has_covered: Bool,
  pub readonly fragments: List<Fragment>,
  pub readonly runs: ProofOnly<List<Run>>,
}
  // No run is in two of its fragments, so none is painted or counted twice.
  claim is_permutation(@runs, @fragments.flat_map(fragment => fragment.runs))
    and has_no_repeats(@runs)
  claim every run in @runs { @top <= run.y }

pub fn Piece.empty() -> Piece {
  Piece { top: Size.largest(), has_covered: false, fragments: [], runs: proof_only([]) }
}

pub fn Piece.of(take fragment: Fragment) -> Piece {
  claim result.runs == (old fragment).runs and result.has_covered == (old fragment).has_covered

  spec runs = fragment.runs
  Piece {
    top: fragment.runs[0].y,
    has_covered: fragment.has_covered,
    fragments: [fragment],
    runs: proof_only(runs),
  }
}

pub fn Piece.join(edit self, take other: Piece) {
  proved require every run in other.runs { not @runs.has(run) }
  claim @runs == old @runs + (old other).runs
  claim @has_covered == (old @has_covered or (old other).has_covered)

  Piece { top, has_covered, fragments, runs } = take other
  @top = min(@top, top)
  @has_covered |= has_covered
  @runs = proof_only(@runs + runs)

  // Moving the shorter list keeps a piece that joins many others from taking quadratic time.
  if fragments.size > @fragments.size {
    shorter = replace(edit @fragments, fragments)
    @fragments.append(shorter)
  } else {
    @fragments.append(fragments)
  }
}

// Puts its fragments in the reading order of their first pixels.
pub fn Piece.sort(edit self) {
  claim @runs == old @runs and are_by_first_rows(@fragments)

  @fragments.sort_by(fragment => (fragment.runs[0].y, fragment.runs[0].start))
  prove every run: Run {
    @fragments.flat_map(own => own.runs).count_of(run)
      == (old @fragments).flat_map(own => own.runs).count_of(run)
  } by {
    counts_add_up(@fragments, run)
  }
}

proof fn counts_add_up(fragments: [Fragment], run: Run) {
  claim fragments.flat_map(own => own.runs).count_of(run)
    == fragments.sum(own => own.runs.count_of(run))
}

pub spec fn are_by_first_rows(fragments: [Fragment]) -> Bool {
  every j in 0..fragments.size {
    every i in 0..j { fragments[i].runs[0].y <= fragments[j].runs[0].y }
  }
}
