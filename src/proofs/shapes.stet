// Why the unions of connected parts are disjoint and connected.
part of shapes

proof fn unions_are_disjoint(shapes: [List<Run>], parts: [List<Run>], places: [Size?]) {
  require are_unions(shapes, parts, places), are_disjoint(parts)
  claim are_disjoint(shapes)
}

spec fn is_on_side(cut: Cut, own: Int, parts: [List<Run>], places: [Size?], i: Int) -> Bool {
  0 <= i < parts.size
    and i < places.size
    and places[i] == own
    and any run in parts[i] { cut.side.has(run) }
}

// The cut leaves each of the shape's parts whole, so it splits the parts, and breaks no link.
proof fn cut_leaves_union_whole(
  cut: Cut,
  own: Int,
  shapes: [List<Run>],
  parts: [List<Run>],
  links: [Link],
  grouping: Grouping,
) {
  require 0 <= own < shapes.size, cut.misses(shapes[own])
  require grouping.places.size == parts.size,
    grouping.follows(links),
    are_unions(shapes, parts, grouping.places)
  require are_true_links(links, parts), every part in parts { is_connected(part) }
  claim cut.leaves_whole(shapes[own])

  places = grouping.places
  split = Split {
    sides: range_list(0, parts.size).map(i => is_on_side(cut, own, parts, places, i)),
  }

  prove every i in 0..parts.size { split.side_of(i) == is_on_side(cut, own, parts, places, i) }
  prove every i, part in parts {
    if places[i] == own {
      every run in part { cut.side.has(run) == split.side_of(i) }
    }
  } by {
    prove every run in part { shapes[own].has(run) }
    prove cut.misses(part)
    prove cut.leaves_whole(part)
  }

  prove every link in links { split.side_of(link.0) == split.side_of(link.1) } by {
    cases places[link.0] == own
  }

  prove split.breaks_none_of(links)
  prove every i in 0..parts.size {
    every j in 0..parts.size {
      if places[i] == own and places[j] == own { split.side_of(i) == split.side_of(j) }
    }
  }
}
