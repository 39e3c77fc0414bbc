// Separates one band's runs into the regions that are connected within it.
import ./clustering { Clustering, Link, cluster }
import ./runs { Run, are_in_order }
import ./shapes {
  are_all_links, are_disjoint, are_pieces, are_touches, are_true_links, are_unions, find_touches,
  is_connected, is_in, is_linked_to, is_on, touch, unions_are_pieces,
}

// The runs in one row, and the index of what each belongs to.
pub data Edge { runs: List<Run> = [], owners: List<Size> = [] }

// Whether it has each run of `all` that's in row y, with the shape that has that run.
pub spec fn Edge.is_of(self, shapes: [List<Run>], all: [Run], y: Int) -> Bool {
  @owners.size == @runs.size
    and are_in_order(@runs)
    and (every k, run in @runs { run.y == y and is_in(shapes, @owners[k], run) })
    and every run in all {
      if run.y == y { @runs.has(run) }
    }
}

// Whether each of so many things owns a run of the edge.
pub fn Edge.mark_owners(self, count: Size) -> List<Bool> {
  claim result.size == count and every i, is_owner in result { is_owner == @owners.has(i) }

  var marks = List.filled(count, false)
  for owner in @owners { marks[owner] = true }

  marks
}

// Each region's runs are in reading order, and so are the regions' first runs.
pub data Separation { regions: List<List<Run>>, has_covered: List<Bool>, top: Edge, bottom: Edge }

// A faint region is noise, and is dropped, unless it may go on into another band.
pub fn separate(all: [Run], has_covered: [Bool], first_row: Size, last_row: Size) -> Separation {
  proved require are_in_order(all) and has_covered.size == all.size
  claim are_pieces(result.regions, all)
  claim every region in result.regions { region.size > 0 and are_in_order(region) }
  claim every i, run in all {
    if has_covered[i] {
      any region in result.regions { region.has(run) }
    }
  }

  claim result.has_covered.size == result.regions.size
  claim every own, region in result.regions {
    result.has_covered[own] == any i, run in all { has_covered[i] and region.has(run) }
  }

  claim result.top.is_of(result.regions, all, first_row)
  claim result.bottom.is_of(result.regions, all, last_row)

  links = find_touches(all, all)
  is_wanted =
    List.filled_by(all.size, i => has_covered[i] or all[i].y == first_row or all[i].y == last_row)
  clustering = cluster(is_wanted, links)
  regions = gather(all, clustering)
  proof regions_are_pieces(regions, all, links, clustering)
  var is_covered = List.filled(regions.size, false)
  for i, place in clustering.places {
    invariant every own in 0..regions.size {
      is_covered[own] == any j in 0..i { has_covered[j] and clustering.places[j] == own }
    }

    if has_covered[i] and place is some(own) { is_covered[own] = true }
  }

  top = edge_at(first_row, all, clustering.places, proof_only(regions))
  bottom = edge_at(last_row, all, clustering.places, proof_only(regions))
  Separation { regions, has_covered: is_covered, top, bottom }
}

// Whether each region has those of the first `count` runs that were placed in it, and no others.
spec fn are_gathered(regions: [List<Run>], all: [Run], places: [Size?], count: Int) -> Bool {
  count <= all.size
    and count <= places.size
    and (every i in 0..count {
      if places[i] is some(own) { is_in(regions, own, all[i]) }
    })
    and every own, region in regions {
      every run in region {
        any i in 0..count { places[i] == own and all[i] == run }
      }
    }
}

fn gather(all: [Run], clustering: Clustering) -> List<List<Run>> {
  proved require are_in_order(all) and clustering.places.size == all.size
  proved require every place in clustering.places {
    if place is some(own) { own < clustering.count }
  }

  claim result.size == clustering.count and are_gathered(result, all, clustering.places, all.size)
  claim every region in result { are_in_order(region) }

  var regions = List<List<Run>>.filled(clustering.count, [])
  for i, run in all {
    if clustering.places[i] is some(own) { regions[own].push(run) }
  }

  regions
}

fn edge_at(y: Size, all: [Run], places: [Size?], regions: ProofOnly<List<List<Run>>>) -> Edge {
  proved require are_in_order(all) and are_gathered(regions, all, places, all.size)
  claim result.is_of(regions, all, y)

  var edge = Edge {}
  for i, run in all {
    invariant every earlier in edge.runs { all[..i].has(earlier) }

    if run.y == y {
      edge.runs.push(run)
      edge.owners.push(places[i] else panic("a run on an edge is kept"))
    }
  }

  edge
}

// Each run is a part by itself.
proof fn regions_are_pieces(
  regions: [List<Run>],
  all: [Run],
  links: [Link],
  clustering: Clustering,
) {
  require are_in_order(all), are_touches(links, all, all, all.size)
  require clustering.places.size == all.size,
    clustering.follows(links),
    are_gathered(regions, all, clustering.places, all.size)
  claim are_pieces(regions, all)

  parts = all.map(run => alone(run))

  unions_are_pieces(regions, parts, links, clustering, all)
}

spec fn alone(run: Run) -> List<Run> { [run] }
