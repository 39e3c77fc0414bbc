// A box as its four edges, which is the form in which boxes are compared.
import ./terms { Bounds }

// The right and bottom edges are just past the last column and row.
pub data Edges { left: Int, top: Int, right: Int, bottom: Int }

pub fn Edges.of(box: Bounds) -> Edges {
  Edges { left: box.x, top: box.y, right: box.x + box.width, bottom: box.y + box.height }
}

pub fn Edges.contains(self, other: Edges) -> Bool {
  @left <= other.left and @top <= other.top and other.right <= @right and other.bottom <= @bottom
}

// The innermost of each edge, which may cross.
pub fn Edges.inner(self, other: Edges) -> Edges {
  Edges {
    left: max(@left, other.left),
    top: max(@top, other.top),
    right: min(@right, other.right),
    bottom: min(@bottom, other.bottom),
  }
}

pub fn Edges.outer(self, other: Edges) -> Edges {
  Edges {
    left: min(@left, other.left),
    top: min(@top, other.top),
    right: max(@right, other.right),
    bottom: max(@bottom, other.bottom),
  }
}

pub fn Edges.list(self) -> [Int; 4] { [@left, @top, @right, @bottom] }

// The position in that list of the edge in which two boxes differ most.
pub fn Edges.most_unlike(self, other: Edges) -> Int {
  (own, others) = (@list(), other.list())
  [0, 1, 2, 3].max_by(edge => (own[edge] - others[edge]).abs()) else panic("there are four")
}
