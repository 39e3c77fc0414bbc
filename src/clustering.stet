// Sorts numbered things into clusters, given the pairs of them that belong together. That's how
// runs and fragments that touch become pieces.
import graph

pub type Link = (Size, Size)

// The clusters are numbered in order of their first members. A thing whose cluster was dropped
// has no place.
pub data Clustering { count: Size, places: List<Size?> }

// A way to put each thing on one of two sides.
pub spec data Split { sides: List<Bool> }

pub spec fn Split.side_of(self, i: Int) -> Bool { @sides.get(i) == true }

pub spec fn Split.breaks_none_of(self, links: [Link]) -> Bool {
  every link in links { @side_of(link.0) == @side_of(link.1) }
}

// Whether linked things are in one cluster, and a cluster can't be split without breaking a link.
pub spec fn Clustering.follows(self, links: [Link]) -> Bool {
  (every place in @places {
    if place is some(own) { own < @count }
  })
    and (every link in links {
      link.0 < @places.size and link.1 < @places.size and @places[link.0] == @places[link.1]
    })
    and every split: Split {
      if split.breaks_none_of(links) {
        every i, a in @places {
          every j, b in @places {
            if a is not none and a == b { split.side_of(i) == split.side_of(j) }
          }
        }
      }
    }
}

// Whether the clusters that are kept are exactly those that have a wanted member.
pub spec fn Clustering.keeps(self, is_wanted: [Bool]) -> Bool {
  @places.size == is_wanted.size
    and (every i, place in @places {
      if is_wanted[i] { place is not none }
    })
    and every own in 0..@count {
      any i, place in @places { place == own and is_wanted[i] }
    }
}

pub fn cluster(is_wanted: [Bool], links: [Link]) -> Clustering {
  proved require every link in links { link.0 < is_wanted.size and link.1 < is_wanted.size }
  claim result.follows(links) and result.keeps(is_wanted)

  leaders = find_leaders(is_wanted.size, links)
  var is_kept = List.filled(leaders.size, false)
  for i, leader in leaders {
    invariant every k in 0..leaders.size {
      is_kept[k] == any j in 0..i { leaders[j] == k and is_wanted[j] }
    }

    if is_wanted[i] { is_kept[leader] = true }
  }

  var places = List<Size?>.filled(leaders.size, none), count: Size = 0
  spec var heads = List<Int>()
  for i, leader in leaders {
    invariant heads.size == count and places.size == leaders.size
    invariant every j in 0..i {
      (places[j] is not none) == is_kept[leaders[j]] and places[j] == places[leaders[j]]
    }

    invariant every j in 0..i {
      if places[j] is some(own) { own < count and heads[own] == leaders[j] }
    }

    invariant every own, head in heads {
      0 <= head < i and places[head] == own and leaders[head] == head
    }

    if leader < i {
      places[i] = places[leader]
    } else if is_kept[i] {
      places[i] = count
      count += 1
      spec heads = heads + [i]
    }
  }

  Clustering { count, places }
}

// The first member of each thing's cluster.
fn find_leaders(size: Size, links: [Link]) -> List<Size> {
  proved require every link in links { link.0 < size and link.1 < size }
  claim result.size == size
    and every i, leader in result { leader <= i and result[leader] == leader }
  claim every link in links { result[link.0] == result[link.1] }
  claim every split: Split {
    if split.breaks_none_of(links) {
      every i, leader in result { split.side_of(i) == split.side_of(leader) }
    }
  }

  var sets = graph.UnionFind.new()
  for done, (a, b) in links {
    invariant every link in links[..done] {
      sets.smallest_in_set(link.0) == sets.smallest_in_set(link.1)
    }

    invariant every split: Split {
      if split.breaks_none_of(links) {
        every k in 0..size { split.side_of(k) == split.side_of(sets.smallest_in_set(k)) }
      }
    }

    _ = sets.union(a, b)
  }

  sets.labels(size)
}

test "clusters are numbered by their first members, and unwanted ones are dropped" {
  expect cluster([false, false, true, false, true], [(4, 0), (1, 3)])
    == Clustering { count: 2, places: [0, none, 1, none, 0] }
}
