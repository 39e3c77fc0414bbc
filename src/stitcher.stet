// Joins the fragments of one band after another into pieces, and lets each go once it's complete.
part proofs/stitcher

import ./fragments { Fragment, SolvedBand }
import ./clustering { Clustering, Link, cluster }
import ./piece { Piece }
import ./regions { Edge }
import ./runs { Run, are_in_order }
import ./shapes {
  are_all_links, are_disjoint, are_pieces, are_touches, are_true_links, are_unions, find_touches,
  is_closed, is_connected, is_in, is_linked_to, is_on, touch, unions_are_pieces,
}

pub spec fn shapes_of(pieces: [Piece]) -> [List<Run>] { pieces.map(piece => piece.runs) }

pub spec fn has_any(runs: [Run], wanted: [Run]) -> Bool {
  any run in runs { wanted.has(run) }
}

// The open pieces are those that reach the last row so far, and `edge` has their runs in that row.
//
// For claims, `graphic` has all the runs of the bands so far, `covered` those that need paint, and
// `released` the pieces that `add` has returned.
pub type Stitcher {
  next_row: Size = 0,
  open: List<Piece> = [],
  edge: Edge = Edge {},
  pub readonly graphic: ProofOnly<List<Run>> = proof_only([]),
  pub readonly covered: ProofOnly<List<Run>> = proof_only([]),
  pub readonly released: ProofOnly<List<List<Run>>> = proof_only([]),
}
  // The pieces are disjoint and connected, and each has every run that touches it.
  claim are_pieces(@released, @graphic) and are_pieces(shapes_of(@open), @graphic)
  claim are_apart(@released, shapes_of(@open))
  // Each run that needs paint is in a piece, and no released piece is only noise.
  claim every run in @covered {
    @graphic.has(run) and (is_in_any(@released, run) or is_in_any(shapes_of(@open), run))
  }
  claim every shape in @released {
    has_any(shape, @covered) and not reaches(shape, @next_row - 1)
  }
  claim every piece in @open {
    piece.has_covered == has_any(piece.runs, @covered) and reaches(piece.runs, @next_row - 1)
  }
  claim are_in_order(@graphic) and every run in @graphic { run.y < @next_row }
  claim @edge.is_of(shapes_of(@open), @graphic, @next_row - 1)

spec fn is_in_any(shapes: [List<Run>], run: Run) -> Bool {
  any shape in shapes { shape.has(run) }
}

spec fn reaches(shape: [Run], y: Int) -> Bool {
  any run in shape { run.y == y }
}

spec fn are_apart(these: [List<Run>], those: [List<Run>]) -> Bool {
  every a in these {
    every b in those {
      every run in a { not b.has(run) }
    }
  }
}

pub fn Stitcher.new() -> Stitcher { Stitcher {} }

pub fn Stitcher.first_open_row(self) -> Size? { @open.min_by(piece => piece.top)?.top }

// Adds the next band, and returns the pieces that are now complete. A region that's only faint is
// noise, and is dropped.
pub fn Stitcher.add(edit self, take solved: SolvedBand) -> List<Piece> {
  require solved.first_row == @next_row
  spec band = (old solved).band
  spec fresh = (old solved).graphic
  claim @graphic == old @graphic + fresh
  claim @covered == old @covered + fresh.filter(run => run.has_covered(band))
  claim @released == old @released + shapes_of(result)

  // The last band leaves no piece behind.
  claim if band.end() == band.layout.height {
    every run in @covered { is_in_any(@released, run) }
  }

  spec above = shapes_of(@open)
  spec below = fragments.shapes_of(solved.fragments)
  spec graphic = @graphic + fresh
  spec covered = @covered + fresh.filter(run => run.has_covered(band))
  (first_row, last_row, first_new) = (solved.first_row, solved.last_row, @open.size)
  (new_fragments, top, bottom) = solved.into_parts()
  prove every run: Run {
    covered.has(run) == (@covered.has(run) or (fresh.has(run) and run.has_covered(band)))
  }

  prove every run: Run { graphic.has(run) == (@graphic.has(run) or fresh.has(run)) }

  links = link_edges(@edge, top, first_new)
  proof edges_give_links(links, @edge, top, above, below, @graphic, fresh, first_row)
  parts = with_fragments(@open.take(), new_fragments, proof_only(covered))
  prove shapes_of(parts) == above + below

  edge = Edge { runs: bottom.runs, owners: bottom.owners.map(owner => Size(first_new + owner)) }
  prove edge.is_of(above + below, graphic, last_row)
  prove every run in covered { is_in_any(@released, run) or is_in_any(above + below, run) }
  proof released_stay_whole(@released, above, below, @graphic, fresh, first_row)
  (pieces, joined_edge) =
    join_linked(parts, links, edge, proof_only(graphic), proof_only(covered), last_row)
  spec joined = shapes_of(pieces)
  prove are_apart(@released, joined)
  prove every run in covered { is_in_any(@released, run) or is_in_any(joined, run) }

  (open, complete, open_edge) =
    sort_out(pieces, joined_edge, proof_only(graphic), proof_only(covered), last_row)
  spec released = @released + shapes_of(complete)
  prove are_apart(@released, shapes_of(complete)) and are_apart(@released, shapes_of(open))
  proof more_pieces(@released, shapes_of(complete), graphic)
  prove are_apart(released, shapes_of(open))
  prove every shape in @released { has_any(shape, covered) and not reaches(shape, last_row) }
  prove every shape in released { has_any(shape, covered) and not reaches(shape, last_row) }
  prove every run in covered {
    graphic.has(run) and (is_in_any(released, run) or is_in_any(shapes_of(open), run))
  }

  prove are_in_order(graphic)
  prove if band.end() == band.layout.height { open.size == 0 } by {
    prove every run in graphic { run.y < last_row }
    prove every piece in open {
      reaches(piece.runs, last_row) and is_closed(piece.runs, graphic)
    }

    if open.size > 0 { prove reaches(open[0].runs, last_row) }
  }

  self = Stitcher {
    next_row: last_row + 1,
    open,
    edge: open_edge,
    graphic: proof_only(graphic),
    covered: proof_only(covered),
    released: proof_only(released),
  }

  complete
}

// Links the owners of the runs that touch. The lower edge's are numbered from `first_new` on.
fn link_edges(upper: Edge, lower: Edge, first_new: Size) -> List<Link> {
  proved require are_in_order(upper.runs) and upper.owners.size == upper.runs.size
  proved require are_in_order(lower.runs) and lower.owners.size == lower.runs.size
  claim are_edge_links(result, upper, lower, first_new)

  touches = find_touches(upper.runs, lower.runs)
  links: List<Link> = touches.map(((i, j)) => (upper.owners[i], Size(first_new + lower.owners[j])))

  links
}

spec fn know_their_cover(pieces: [Piece], covered: [Run]) -> Bool {
  every piece in pieces { piece.has_covered == has_any(piece.runs, covered) }
}

fn with_fragments(
  take parts: List<Piece>,
  take more: List<Fragment>,
  covered: ProofOnly<List<Run>>,
) -> List<Piece> {
  proved require know_their_cover(parts, covered)
    and every own in more { own.has_covered == has_any(own.runs, covered) }
  claim shapes_of(result) == shapes_of(old parts) + fragments.shapes_of(old more)
    and know_their_cover(result, covered)

  for i, fragment in take more {
    invariant parts.size == old parts.size + i and know_their_cover(parts, covered)

    parts.push(Piece.of(fragment))
  }

  parts
}

// Joins the linked parts, and drops what neither needs paint nor is on the edge, which is in row y.
fn join_linked(
  take parts: List<Piece>,
  links: [Link],
  edge: Edge,
  graphic: ProofOnly<List<Run>>,
  covered: ProofOnly<List<Run>>,
  y: Size,
) -> (List<Piece>, Edge) {
  spec shapes = shapes_of(old parts)
  proved require are_parts(shapes_of(parts), links, graphic)
    and know_their_cover(parts, covered)
    and edge.is_of(shapes_of(parts), graphic, y)
  claim are_pieces(shapes_of(result.0), graphic) and know_their_cover(result.0, covered)
  claim result.1.is_of(shapes_of(result.0), graphic, y)
  claim every shape in shapes_of(result.0) {
    every run in shape { is_in_any(shapes, run) }
  }

  claim every shape in shapes_of(result.0) { has_any(shape, covered) or reaches(shape, y) }
  claim every run in covered {
    if is_in_any(shapes, run) { is_in_any(shapes_of(result.0), run) }
  }

  is_on_edge = edge.mark_owners(parts.size)
  is_wanted = List.filled_by(parts.size, i => parts[i].has_covered or is_on_edge[i])
  prove every i, shape in shapes { is_wanted[i] == (has_any(shape, covered) or is_on_edge[i]) }
  prove every i, shape in shapes {
    if is_on_edge[i] { reaches(shape, y) }
  }

  clustering = cluster(is_wanted, links)
  pieces = merge(parts, clustering, covered)
  proof unions_are_pieces(shapes_of(pieces), shapes, links, clustering, graphic)
  prove every own, shape in shapes_of(pieces) { has_any(shape, covered) or reaches(shape, y) } by {
    if range_list(0, shapes.size)
          .first_where(i => 0 <= i < shapes.size and clustering.places[i] == own and is_wanted[i])
        is some(i) {
      prove every run in shapes[i] { shape.has(run) }
    }
  }

  owners =
    edge.owners.map(owner => clustering.places[owner] else panic("what's on the edge is kept"))

  (pieces, Edge { runs: edge.runs, owners })
}

fn merge(
  take parts: List<Piece>,
  clustering: Clustering,
  covered: ProofOnly<List<Run>>,
) -> List<Piece> {
  spec shapes = shapes_of(old parts)
  proved require are_disjoint(shapes_of(parts))
    and know_their_cover(parts, covered)
    and clustering.places.size == parts.size
  proved require every place in clustering.places {
    if place is some(own) { own < clustering.count }
  }

  claim result.size == clustering.count and know_their_cover(result, covered)
  claim are_unions(shapes_of(result), shapes, clustering.places)

  var pieces = List.filled(clustering.count, Piece.empty())
  for i, part in take parts {
    invariant pieces.size == clustering.count and know_their_cover(pieces, covered)
    invariant are_unions(shapes_of(pieces), shapes[..i], clustering.places)

    if clustering.places[i] is some(own) {
      spec before = shapes_of(pieces)
      prove part.runs == shapes[i] and pieces[own].runs == before[own]
      prove every run in before[own] { not shapes[i].has(run) }
      pieces[own].join(part)
      prove shapes_of(pieces) == before.with_item_at(own, before[own] + shapes[i])
      proof one_more_part(before, shapes, clustering.places, i, own)
    }
  }

  pieces
}

// Returns the pieces that are on the edge, those that aren't, and the edge of the former.
fn sort_out(
  take pieces: List<Piece>,
  edge: Edge,
  graphic: ProofOnly<List<Run>>,
  covered: ProofOnly<List<Run>>,
  y: Size,
) -> (List<Piece>, List<Piece>, Edge) {
  spec shapes = shapes_of(old pieces)
  proved require are_pieces(shapes_of(pieces), graphic)
    and know_their_cover(pieces, covered)
    and edge.is_of(shapes_of(pieces), graphic, y)
  claim are_pieces(shapes_of(result.0), graphic) and are_pieces(shapes_of(result.1), graphic)
  claim are_apart(shapes_of(result.1), shapes_of(result.0)) and know_their_cover(result.0, covered)
  claim every shape in shapes_of(result.0) { shapes.has(shape) and reaches(shape, y) }
  claim every shape in shapes_of(result.1) { shapes.has(shape) and not reaches(shape, y) }
  claim every shape in shapes {
    shapes_of(result.0).has(shape) or shapes_of(result.1).has(shape)
  }

  claim result.2.is_of(shapes_of(result.0), graphic, y)

  is_open = edge.mark_owners(pieces.size)
  prove every i, shape in shapes { is_open[i] == reaches(shape, y) }

  var open = List<Piece>(), complete = List<Piece>(), places = List<Size>()
  for i, piece in take pieces {
    invariant places.size == i and know_their_cover(open, covered)

    if is_open[i] {
      places.push(open.size)
      open.push(piece)
    } else {
      places.push(complete.size)
      complete.push(piece)
    }
  }

  proof picked_are_pieces(open, shapes, places, is_open, true, graphic)
  proof picked_are_pieces(complete, shapes, places, is_open, false, graphic)
  owners = edge.owners.map(owner => places[owner])

  (open, complete, Edge { runs: edge.runs, owners })
}
