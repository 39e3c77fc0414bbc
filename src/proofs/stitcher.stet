// Why joining two bands at their edges gives whole pieces, and leaves the released ones whole.
part of stitcher

spec fn are_edge_links(links: [Link], upper: Edge, lower: Edge, first_new: Int) -> Bool {
  upper.owners.size == upper.runs.size
    and lower.owners.size == lower.runs.size
    and (every link in links {
      any i, a in upper.runs {
        any j, b in lower.runs {
          is_on(a, b) and link.0 == upper.owners[i] and link.1 == first_new + lower.owners[j]
        }
      }
    })
    and every i, a in upper.runs {
      every j, b in lower.runs {
        if is_on(a, b) {
          any link in links {
            link.0 == upper.owners[i] and link.1 == first_new + lower.owners[j]
          }
        }
      }
    }
}

// Two bands only touch at their edges.
proof fn edges_give_links(
  links: [Link],
  upper: Edge,
  lower: Edge,
  above: [List<Run>],
  below: [List<Run>],
  earlier: [Run],
  fresh: [Run],
  y: Int,
) {
  require are_edge_links(links, upper, lower, above.size)
  require are_pieces(above, earlier),
    upper.is_of(above, earlier, y - 1),
    every run in earlier { run.y < y }
  require are_pieces(below, fresh), lower.is_of(below, fresh, y), every run in fresh { run.y >= y }
  claim are_parts(above + below, links, earlier + fresh)
}

spec fn are_parts(parts: [List<Run>], links: [Link], graphic: [Run]) -> Bool {
  are_disjoint(parts)
    and (every part in parts { is_connected(part) })
    and are_true_links(links, parts)
    and are_all_links(links, parts, graphic)
}

// No later band can touch a piece that didn't reach the last row.
proof fn released_stay_whole(
  released: [List<Run>],
  above: [List<Run>],
  below: [List<Run>],
  earlier: [Run],
  fresh: [Run],
  y: Int,
) {
  require are_pieces(released, earlier), are_apart(released, above), are_pieces(below, fresh)
  require every shape in released { not reaches(shape, y - 1) }
  require every run in earlier { run.y < y }
  require every run in fresh { run.y >= y }
  claim are_pieces(released, earlier + fresh) and are_apart(released, above + below)
}

proof fn one_more_part(before: [List<Run>], parts: [List<Run>], places: [Size?], i: Int, own: Int) {
  require 0 <= i < parts.size, parts.size == places.size, places[i] == own, 0 <= own < before.size
  require are_unions(before, parts[..i], places)
  claim are_unions(before.with_item_at(own, before[own] + parts[i]), parts[..i + 1], places)
}

// Whether `picked` has, each at its place, just those of the placed shapes that have this flag.
spec fn are_picked(
  picked: [Piece],
  shapes: [List<Run>],
  places: [Size],
  flags: [Bool],
  flag: Bool,
) -> Bool {
  places.size <= shapes.size
    and places.size <= flags.size
    and (every i, place in places {
      if flags[i] == flag { place < picked.size and picked[place].runs == shapes[i] }
    })
    and every k, piece in picked {
      any i, place in places { flags[i] == flag and place == k and piece.runs == shapes[i] }
    }
}

proof fn picked_are_pieces(
  picked: [Piece],
  shapes: [List<Run>],
  places: [Size],
  flags: [Bool],
  flag: Bool,
  graphic: [Run],
) {
  require are_picked(picked, shapes, places, flags, flag),
    are_pieces(shapes, graphic),
    places.size == shapes.size
  claim are_pieces(shapes_of(picked), graphic)
  claim every own in shapes_of(picked) {
    any i, shape in shapes { flags[i] == flag and own == shape }
  }

  claim every i, shape in shapes {
    if flags[i] == flag { shapes_of(picked).has(shape) }
  }
}

proof fn more_pieces(these: [List<Run>], those: [List<Run>], graphic: [Run]) {
  require are_pieces(these, graphic), are_pieces(those, graphic), are_apart(these, those)
  claim are_pieces(these + those, graphic)
}
