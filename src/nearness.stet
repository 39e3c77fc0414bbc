// Finds the groups that layers form, when each is joined to those that are near it.
import graph
import ./terms { Bounds }

// The right and bottom edges are just past the last column and row.
data Edges { left: Int, top: Int, right: Int, bottom: Int }

fn Edges.of(box: Bounds) -> Edges {
  Edges { left: box.x, top: box.y, right: box.x + box.width, bottom: box.y + box.height }
}

// Whether at most so many columns, and so many rows, lie between them.
fn Edges.reaches(self, other: Edges, pixels: u16) -> Bool {
  max(other.left - @right, @left - other.right) <= pixels
    and max(other.top - @bottom, @top - other.bottom) <= pixels
}

fn Edges.contains(self, other: Edges) -> Bool {
  @left <= other.left and @top <= other.top and other.right <= @right and other.bottom <= @bottom
}

// The index of the first box in each box's group.
pub fn first_in_groups(boxes: [Bounds], pixels: u16) -> List<Size> {
  claim result.size == boxes.size

  var sets = graph.UnionFind.new()
  all = boxes.map(box => Edges.of(box))
  for i, a in all {
    for j, b in all[..i] {
      if a.reaches(b, pixels) and not a.contains(b) and not b.contains(a) { _ = sets.union(i, j) }
    }
  }

  sets.labels(boxes.size)
}
