// Separates a graphic into its disconnected pieces.
//
// A piece is a region of covered and faint pixels that touch at an edge or a corner, of which at
// least one is covered. So a glow keeps its fading edge, and a speck of noise makes no layer.
import graph
import /src/picture { Side, Spot }
import ./survey { Finding }

// A piece's pixels, in reading order.
pub type Piece = List<Spot>

// Covered and faint pixels that are side by side in one row: the spots in start..end.
data Run { start: Size, end: Size, has_covered: Bool }

// The pieces, in the reading order of their first pixels.
pub fn separate(findings: [Finding], width: Side) -> List<Piece> {
  require findings.size % width == 0
  claim every piece in result {
    every spot in piece { has_graphic(findings, spot) }
  }

  claim every spot, finding in findings {
    if finding is :covered { is_in_piece(result, spot) }
  }

  runs = find_runs(findings, width)
  leaders = first_connected_runs(runs, width)

  var is_kept = List.filled(runs.size, false), sizes = List.filled(runs.size, 0)
  for i, run in runs {
    invariant every j in 0..i {
      if runs[j].has_covered { is_kept[leaders[j]] }
    }

    if run.has_covered { is_kept[leaders[i]] = true }
    sizes[leaders[i]] += run.end - run.start
  }

  var pieces = List<Piece>(), piece_of = List.filled(runs.size, 0)
  for i, run in runs {
    invariant every piece in pieces {
      every spot in piece { has_graphic(findings, spot) }
    }

    invariant every j in 0..i {
      if runs[j].has_covered {
        every spot in runs[j].start..runs[j].end { is_in_piece(pieces, spot) }
      }
    }

    leader = leaders[i]
    if not is_kept[leader] { continue }
    if i == leader {
      piece_of[leader] = pieces.size
      pieces.push([])
      pieces[piece_of[leader]].reserve_exact(sizes[leader])
    }

    add_spots(edit pieces, piece_of[leader], run)
  }

  pieces
}

fn add_spots(edit pieces: [Piece], index: Int, run: Run) {
  claim every spot: Int {
    is_in_piece(pieces, spot) == (is_in_piece(old pieces, spot) or run.start <= spot < run.end)
  }

  fresh = List.filled_by(run.end - run.start, i => u32(run.start + i))
  prove every spot in run.start..run.end {
    fresh[spot - run.start] == spot and fresh.has(fresh[spot - run.start])
  }

  pieces[index].append(fresh)
}

pub spec fn is_in_piece(pieces: [Piece], spot: Int) -> Bool {
  any piece in pieces {
    any own in piece { own == spot }
  }
}

spec fn have_covered(findings: [Finding], runs: [Run], end: Int) -> Bool {
  every spot, finding in findings {
    if spot < end and finding is :covered {
      any run in runs { run.has_covered and run.start <= spot < run.end }
    }
  }
}

fn find_runs(findings: [Finding], width: Side) -> List<Run> {
  claim are_graphic(findings, result) and have_covered(findings, result, findings.size)

  var runs = List<Run>()
  for row_start in 0..findings.size by width {
    invariant are_graphic(findings, runs) and have_covered(findings, runs, row_start)

    row = findings[row_start..row_start + width]
    var x: Size = 0
    while x < row.size {
      invariant are_graphic(findings, runs) and have_covered(findings, runs, row_start + x)

      while x < row.size and not is_graphic(row[x]) { x += 1 }
      first = x
      while x < row.size and is_graphic(row[x]) { x += 1 }

      if first < x {
        has_covered = row[first..x].has(:covered)
        runs.push(Run { start: row_start + first, end: row_start + x, has_covered })
      }
    }
  }

  runs
}

fn is_graphic(finding: Finding) -> Bool { finding is :faint | :covered }

spec fn has_graphic(findings: [Finding], spot: Int) -> Bool {
  0 <= spot < findings.size and is_graphic(findings[spot])
}

spec fn are_graphic(findings: [Finding], runs: [Run]) -> Bool {
  every run in runs {
    every spot in run.start..run.end { has_graphic(findings, spot) }
  }
}

// For each run, the index of the first run of its region.
fn first_connected_runs(runs: [Run], width: Side) -> List<Size> {
  var regions = graph.UnionFind.new(), above: Size = 0
  for i, run in runs {
    // The spots that it touches in the row above. They stop at the picture's sides.
    row_start = run.start - run.start % width
    reach_start = max(run.start - 1, row_start) - width
    reach_end = min(run.end + 1 - width, row_start)

    // Neither search can pass this run, which lies beyond its own reach.
    while runs[above].end <= reach_start { above += 1 }
    var other = above
    while runs[other].start < reach_end {
      _ = regions.union(i, other)
      other += 1
    }
  }

  regions.labels(runs.size)
}
