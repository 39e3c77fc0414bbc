// Finds the groups that layers form, when each is joined to those that are near it.
//
// Any number of boxes may be near each other, or inside each other, so pairs aren't tried one by
// one. The boxes go in a tree. Each box skips the branches that have nothing near it, and those
// that are all in its group already.
import graph
import ./terms { Bounds }

// The right and bottom edges are just past the last column and row.
data Edges { left: Int, top: Int, right: Int, bottom: Int }

fn Edges.of(box: Bounds) -> Edges {
  Edges { left: box.x, top: box.y, right: box.x + box.width, bottom: box.y + box.height }
}

// Whether at most so many columns, and so many rows, lie between them.
fn Edges.reaches(self, other: Edges, pixels: u16) -> Bool {
  max(other.left - @right, @left - other.right) <= pixels
    and max(other.top - @bottom, @top - other.bottom) <= pixels
}

fn Edges.contains(self, other: Edges) -> Bool {
  @left <= other.left and @top <= other.top and other.right <= @right and other.bottom <= @bottom
}

// The innermost of each edge, which may cross.
fn Edges.inner(self, other: Edges) -> Edges {
  Edges {
    left: max(@left, other.left),
    top: max(@top, other.top),
    right: min(@right, other.right),
    bottom: min(@bottom, other.bottom),
  }
}

fn Edges.outer(self, other: Edges) -> Edges {
  Edges {
    left: min(@left, other.left),
    top: min(@top, other.top),
    right: max(@right, other.right),
    bottom: max(@bottom, other.bottom),
  }
}

fn Edges.list(self) -> [Int; 4] { [@left, @top, @right, @bottom] }

data Item { index: Size, edges: Edges }

// Some boxes, whose edges all lie between the inner and the outer ones. `member` is one of them.
data Branch {
  inner: Edges,
  outer: Edges,
  member: Size,
  halves: (Size, Size)? = none,
  is_one_group: Bool = true,
}

// For a branch of one box, this is just whether they're near.
fn Branch.may_be_near(self, box: Edges, pixels: u16) -> Bool {
  box.reaches(@outer, pixels) and not box.contains(@outer) and not @inner.contains(box)
}

type Tree { branches: List<Branch> = [], sets: graph.UnionFind = graph.UnionFind.new() }

// Returns the position of a new branch that holds these items.
fn Tree.add(edit self, edit items: [Item]) -> Size {
  require items.size > 0

  var branch = Branch { inner: items[0].edges, outer: items[0].edges, member: items[0].index }
  for item in items {
    branch.inner = branch.inner.inner(item.edges)
    branch.outer = branch.outer.outer(item.edges)
  }

  if items.size > 1 {
    // Splitting by the edge that varies most also parts frames from what's inside them.
    (inner, outer) = (branch.inner.list(), branch.outer.list())
    edge = [0, 1, 2, 3].max_by(own => (outer[own] - inner[own]).abs()) else panic("there are four")
    items.sort_by_int(item => item.edges.list()[edge])
    half = items.size / 2
    branch.halves = (@add(edit items[..half]), @add(edit items[half..]))
    branch.is_one_group = false
  }

  @branches.push(branch)
  @branches.size - 1
}

// Joins the item to each box in this branch that's near it.
fn Tree.join(edit self, at: Size, item: Item, pixels: u16) {
  branch = @branches[at]
  if not branch.may_be_near(item.edges, pixels) or @is_all_with(at, item.index) { return }
  some((first, second)) = branch.halves else {
    _ = @sets.union(branch.member, item.index)
    return
  }

  @join(first, item, pixels)
  @join(second, item, pixels)
  @branches[at].is_one_group =
    @is_all_with(first, branch.member) and @is_all_with(second, branch.member)
}

// Whether all of a branch's boxes are known to be in this one's group.
fn Tree.is_all_with(edit self, at: Size, index: Size) -> Bool {
  @branches[at].is_one_group and @sets.find(@branches[at].member) == @sets.find(index)
}

// The index of the first box in each box's group.
pub fn first_in_groups(boxes: [Bounds], pixels: u16) -> List<Size> {
  claim result.size == boxes.size

  if boxes.is_empty() { return [] }
  var tree = Tree {}
  var items = List.filled_by(boxes.size, index => Item { index, edges: Edges.of(boxes[index]) })
  root = tree.add(edit items)
  for item in items { tree.join(root, item, pixels) }
  tree.sets.labels(boxes.size)
}
