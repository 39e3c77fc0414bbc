// What makes some runs a piece, and how to find the runs that touch.
part proofs/shapes

import ./clustering { Clustering, Link, Split }
import ./runs { Run, are_in_order }

// Whether it's in the row above the other, and they touch at an edge or a corner.
pub spec fn is_on(upper: Run, lower: Run) -> Bool {
  upper.y + 1 == lower.y and upper.start <= lower.end and lower.start <= upper.end
}

pub spec fn touch(a: Run, b: Run) -> Bool { is_on(a, b) or is_on(b, a) }

// That says just what it should about their pixels.
pub proof fn touching_is_of_pixels(upper: Run, lower: Run) {
  require upper.start < upper.end, lower.start < lower.end, upper.y + 1 == lower.y
  claim is_on(upper, lower) == any a in upper.start..upper.end {
    any b in lower.start..lower.end { are_neighbors(a, b) }
  }

  a = min(max(Int(upper.start), Int(lower.start)), upper.end - 1)
  b = min(max(a, Int(lower.start)), lower.end - 1)
  prove if is_on(upper, lower) {
    upper.start <= a < upper.end and lower.start <= b < lower.end and are_neighbors(a, b)
  }
}

spec fn are_neighbors(a: Int, b: Int) -> Bool {
  opaque

  -1 <= a - b <= 1
}

// Any runs at all, which are thought of as one side of a cut.
pub spec data Cut { side: List<Run> }

// Whether the cut passes between no two of these runs that touch.
pub spec fn Cut.misses(self, runs: [Run]) -> Bool {
  every a in runs {
    every b in runs {
      if is_on(a, b) { @side.has(a) == @side.has(b) }
    }
  }
}

pub spec fn Cut.leaves_whole(self, runs: [Run]) -> Bool {
  every a in runs {
    every b in runs { @side.has(a) == @side.has(b) }
  }
}

// Whether there's no way to cut them in two, except between runs that touch.
pub spec fn is_connected(runs: [Run]) -> Bool {
  opaque

  every cut: Cut {
    if cut.misses(runs) { cut.leaves_whole(runs) }
  }
}

// Whether they're among `all`, and have each run of `all` that touches one of them.
pub spec fn is_closed(runs: [Run], all: [Run]) -> Bool {
  every a in runs {
    all.has(a) and every b in all {
      if touch(a, b) { runs.has(b) }
    }
  }
}

pub spec fn are_disjoint(shapes: [List<Run>]) -> Bool {
  every i, a in shapes {
    every j, b in shapes {
      i == j or every run in a { not b.has(run) }
    }
  }
}

// Whether they're separate pieces of `all`, though not always all of its pieces.
pub spec fn are_pieces(shapes: [List<Run>], all: [Run]) -> Bool {
  are_disjoint(shapes) and every shape in shapes { is_connected(shape) and is_closed(shape, all) }
}

// The indexes of each run of `uppers` and each run of `lowers` that it's on.
pub fn find_touches(uppers: [Run], lowers: [Run]) -> List<Link> {
  proved require are_in_order(uppers) and are_in_order(lowers)
  claim are_touches(result, uppers, lowers, lowers.size)

  var links = List<Link>(), first: Size = 0
  for j, run in lowers {
    invariant j == lowers.size or every i in 0..first { is_behind(uppers[i], lowers[j]) }

    while first < uppers.size and is_behind(uppers[first], run) {
      invariant first <= uppers.size and every i in 0..first { is_behind(uppers[i], run) }

      first += 1
    }

    var other = first
    spec before = links
    while other < uppers.size and uppers[other].y < run.y and uppers[other].start <= run.end {
      invariant first <= other <= uppers.size and before.is_prefix_of(links)
      invariant every link in links {
        link.0 < uppers.size and link.1 <= j and is_on(uppers[link.0], lowers[link.1])
      }

      invariant every i in first..other { links.has((i, j)) }

      links.push((other, j))
      other += 1
    }
  }

  links
}

// Whether it can't be on this run, or on any that comes later.
inline fn is_behind(upper: Run, run: Run) -> Bool {
  Int(upper.y) + 1 < run.y or (Int(upper.y) + 1 == run.y and upper.end < run.start)
}

pub spec fn are_touches(links: [Link], uppers: [Run], lowers: [Run], count: Int) -> Bool {
  count <= lowers.size
    and (every link in links {
      link.0 < uppers.size and link.1 < count and is_on(uppers[link.0], lowers[link.1])
    })
    and every i, upper in uppers {
      every j in 0..count {
        if is_on(upper, lowers[j]) {
          any link in links { link.0 == i and link.1 == j }
        }
      }
    }
}

// Whether each link is between two parts that touch.
pub spec fn are_true_links(links: [Link], parts: [List<Run>]) -> Bool {
  every link in links {
    link.0 < parts.size and link.1 < parts.size and any a in parts[link.0] {
      any b in parts[link.1] { is_on(a, b) }
    }
  }
}

// Whether each run that touches a part is in that part, or in one that's linked to it.
pub spec fn are_all_links(links: [Link], parts: [List<Run>], all: [Run]) -> Bool {
  every i, part in parts {
    every a in part {
      all.has(a) and every b in all {
        if touch(a, b) { part.has(b) or is_linked_to(links, parts, i, b) }
      }
    }
  }
}

pub spec fn is_linked_to(links: [Link], parts: [List<Run>], i: Int, run: Run) -> Bool {
  any link in links {
    (link.0 == i and is_in(parts, link.1, run)) or (link.1 == i and is_in(parts, link.0, run))
  }
}

pub spec fn is_in(parts: [List<Run>], i: Int, run: Run) -> Bool {
  0 <= i < parts.size and parts[i].has(run)
}

// Whether each shape has the runs of the parts that were placed in it, and no others.
pub spec fn are_unions(shapes: [List<Run>], parts: [List<Run>], places: [Size?]) -> Bool {
  parts.size <= places.size
    and (every i, part in parts {
      if places[i] is some(own) {
        every run in part { is_in(shapes, own, run) }
      }
    })
    and every own, shape in shapes {
      every run in shape {
        any i, part in parts { places[i] == own and part.has(run) }
      }
    }
}

// Joining connected parts wherever they touch gives pieces.
pub proof fn unions_are_pieces(
  shapes: [List<Run>],
  parts: [List<Run>],
  links: [Link],
  clustering: Clustering,
  all: [Run],
) {
  require clustering.places.size == parts.size,
    clustering.follows(links),
    are_unions(shapes, parts, clustering.places)
  require are_disjoint(parts), every part in parts { is_connected(part) }
  require are_true_links(links, parts), are_all_links(links, parts, all)
  claim are_pieces(shapes, all)

  prove every own, shape in shapes { is_closed(shape, all) } by {
    prove every a in shape {
      all.has(a) and every b in all {
        if touch(a, b) { shape.has(b) }
      }
    } by {
      if range_list(0, parts.size)
            .first_where(i => is_in(parts, i, a) and clustering.places[i] == own)
          is some(i) {
        prove parts[i].has(a)
        prove every b in all {
          if is_linked_to(links, parts, i, b) { shape.has(b) }
        }
      }
    }
  }

  prove every own, shape in shapes { is_connected(shape) } by {
    prove every cut: Cut {
      if cut.misses(shape) { cut.leaves_whole(shape) }
    } by {
      cut_leaves_union_whole(cut, own, shapes, parts, links, clustering)
    }
  }
}
