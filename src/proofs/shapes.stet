// Why the unions of connected parts are disjoint and connected.
part of shapes

spec fn is_on_side(cut: Cut, own: Int, parts: [List<Run>], places: [Size?], i: Int) -> Bool {
  0 <= i < parts.size
    and i < places.size
    and places[i] == own
    and any run in parts[i] { cut.side.has(run) }
}

// The cut leaves each of the shape's parts whole, so it splits the parts, and breaks no link.
proof fn cut_leaves_union_whole(
  cut: Cut,
  own: Int,
  shapes: [List<Run>],
  parts: [List<Run>],
  links: [Link],
  clustering: Clustering,
) {
  require 0 <= own < shapes.size, cut.misses(shapes[own])
  require clustering.places.size == parts.size,
    clustering.follows(links),
    are_unions(shapes, parts, clustering.places)
  require are_true_links(links, parts), every part in parts { is_connected(part) }
  claim cut.leaves_whole(shapes[own])

  places = clustering.places
  split = Split {
    sides: range_list(0, parts.size).map(i => is_on_side(cut, own, parts, places, i)),
  }

  prove every i, part in parts {
    if places[i] == own {
      every run in part { cut.side.has(run) == split.side_of(i) }
    }
  } by {
    prove cut.misses(part)
  }

  prove every link in links { split.side_of(link.0) == split.side_of(link.1) }

  // So the clustering has all of the shape's parts on one side.
  prove split.breaks_none_of(links)
}
