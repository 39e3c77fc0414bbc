// Joins the fragments of one band after another into pieces, and lets each go once it's complete.
import graph
import ./fragments { Fragment, SolvedBand }
import ./regions { Edge }
import ./runs { are_in_order }
import ./shapes { find_touches }

// `top` is its first row. Its fragments are in no order.
pub data Piece { top: Size, has_covered: Bool, fragments: List<Fragment> }

// The open pieces are those that reach the last row so far, and `edge` has their runs in that row.
pub type Stitcher { open: List<Piece> = [], edge: Edge = Edge {} }
  claim are_in_order(@edge.runs)

pub fn Stitcher.new() -> Stitcher { Stitcher {} }

pub fn Stitcher.first_open_row(self) -> Size? { @open.min_by(piece => piece.top)?.top }

// Adds the next band, and returns the pieces that are now complete. A region that's only faint is
// noise, and is dropped.
pub fn Stitcher.add(edit self, take solved: SolvedBand) -> List<Piece> {
  (fragments, top, bottom) = solved.into_parts()
  var regions = graph.UnionFind.new(), parts = @open.take()
  first_new = parts.size
  for (upper, lower) in find_touches(@edge.runs, top.runs) {
    _ = regions.union(@edge.owners[upper], first_new + top.owners[lower])
  }

  for fragment in take fragments {
    parts.push(Piece {
      top: fragment.runs[0].y,
      has_covered: fragment.has_covered,
      fragments: [fragment],
    })
  }

  leaders = regions.labels(parts.size)
  var is_open = List.filled(parts.size, false)
  for owner in bottom.owners { is_open[leaders[first_new + owner]] = true }

  var complete = List<Piece>(), places = List<Size>.filled(parts.size, 0)
  for i, part in take parts {
    edit pieces = if is_open[leaders[i]] { @open } else { complete }
    if i == leaders[i] {
      places[i] = pieces.size
      pieces.push(part)
    } else {
      pieces[places[leaders[i]]].join(part)
    }
  }

  owners = bottom.owners.map(owner => places[leaders[first_new + owner]])
  @edge = Edge { runs: bottom.runs, owners }
  complete.into_filtered(piece => piece.has_covered)
}

fn Piece.join(edit self, take other: Piece) {
  @top = min(@top, other.top)
  @has_covered |= other.has_covered

  // Moving the shorter list keeps a piece that joins many others from taking quadratic time.
  if other.fragments.size > @fragments.size { swap(edit @fragments, edit other.fragments) }
  @fragments.append(take other.fragments)
}
