// Where a run's dabs and paints are in its painting.
part of drawing

proof fn run_has_next_points(runs: [Run], n: Int) {
  require 0 <= n < runs.size, runs[n].start < runs[n].end

  spec first = points_of(runs[..n]).size
  claim points_of(runs[..n + 1]).size == first + runs[n].end - runs[n].start
  claim points_of(runs[..n + 1]).size <= points_of(runs).size
  claim every at in first..first + runs[n].end - runs[n].start {
    points_of(runs)[at].x == runs[n].start + at - first and points_of(runs)[at].y == runs[n].y
  }

  prove runs == runs[..n + 1] + runs[n + 1..]
}

// Whether the painting's dabs from `first` on are those of this run, and are all among `dabs`.
spec fn is_next(run: Run, painting: Painting, first: Int, dabs: [Dab]) -> Bool {
  run.start < run.end
    and 0 <= first
    and first + run.end - run.start <= painting.dabs.size
    and every n in first..first + run.end - run.start {
      painting.dabs[n].point.x == run.start + n - first
        and painting.dabs[n].point.y == run.y
        and dabs.has(painting.dabs[n])
    }
}

proof fn stretch_is_kept(stretch: Run, painting: Painting, first: Int, dabs: [Dab]) {
  spec end = first + stretch.end - stretch.start

  require is_next(stretch, painting, first, dabs),
    every n in first..end { painting.dabs[n].is_kept }

  spec before = kept_paints(painting.dabs[..first], :upper).size
  claim before + end - first <= painting.paints.upper.size
  claim every k in 0..end - first {
    is_kept_at(dabs, stretch.start + k, stretch.y, painting.paints.at(before + k))
  }

  kept_paints_of_stretch(painting.dabs, :upper, first, end, true)
  kept_paints_join(painting.dabs[..end], painting.dabs[end..], :upper)
  kept_paints_of_stretch(painting.dabs, :lower, first, end, true)
  kept_paints_join(painting.dabs[..end], painting.dabs[end..], :lower)
}
