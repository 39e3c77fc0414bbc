// Finds the groups that layers form, when each is joined to those that are near it, and then those
// that are in a group bring in what's inside them.
//
// Any number of boxes may be near each other, or inside each other, so pairs aren't tried one by
// one. The boxes go in a tree. Each box skips the branches that have nothing near it, and those
// that are all in its group already.
import graph
import ./edges { Edges }
import ./frames { first_frames }
import ./terms { Bounds }

// Whether at most so many columns, and so many rows, lie between them.
fn reaches(a: Edges, b: Edges, pixels: u16) -> Bool {
  max(b.left - a.right, a.left - b.right) <= pixels
    and max(b.top - a.bottom, a.top - b.bottom) <= pixels
}

data Item { index: Size, edges: Edges }

// Some boxes, whose edges all lie between the inner and the outer ones. `member` is one of them.
data Branch {
  inner: Edges,
  outer: Edges,
  member: Size,
  halves: (Size, Size)? = none,
  is_one_group: Bool = true,
}

// For a branch of one box, this is just whether they're near.
fn Branch.may_be_near(self, box: Edges, pixels: u16) -> Bool {
  reaches(box, @outer, pixels) and not box.contains(@outer) and not @inner.contains(box)
}

type Tree { branches: List<Branch> = [], sets: graph.UnionFind = graph.UnionFind.new() }

// Returns the position of a new branch that holds these items.
fn Tree.add(edit self, edit items: [Item]) -> Size {
  require items.size > 0

  var branch = Branch { inner: items[0].edges, outer: items[0].edges, member: items[0].index }
  for item in items {
    branch.inner = branch.inner.inner(item.edges)
    branch.outer = branch.outer.outer(item.edges)
  }

  if items.size > 1 {
    // Splitting by the edge that varies most also parts frames from what's inside them.
    edge = branch.inner.most_unlike(branch.outer)
    items.sort_by_int(item => item.edges.list()[edge])
    half = items.size / 2
    branch.halves = (@add(edit items[..half]), @add(edit items[half..]))
    branch.is_one_group = false
  }

  @branches.push(branch)
  @branches.size - 1
}

// Joins the item to each box in this branch that's near it.
fn Tree.join(edit self, at: Size, item: Item, pixels: u16) {
  branch = @branches[at]
  if not branch.may_be_near(item.edges, pixels) or @is_all_with(at, item.index) { return }
  some((first, second)) = branch.halves else {
    _ = @sets.union(branch.member, item.index)
    return
  }

  @join(first, item, pixels)
  @join(second, item, pixels)
  @branches[at].is_one_group =
    @is_all_with(first, branch.member) and @is_all_with(second, branch.member)
}

// Whether all of a branch's boxes are known to be in this one's group.
fn Tree.is_all_with(edit self, at: Size, index: Size) -> Bool {
  @branches[at].is_one_group and @sets.find(@branches[at].member) == @sets.find(index)
}

// Joins each box that's grouped with another to all those inside it. It's enough to join a box to
// the largest that it's in. Any other is either inside that one or near it, since they overlap.
fn bring_in_contents(edit sets: graph.UnionFind, items: [Item]) {
  var sizes = List.filled(items.size, 0)
  for item in items { sizes[sets.find(item.index)] += 1 }

  // The largest come first, by width plus height.
  var frames = items.filter(item => sizes[sets.find(item.index)] > 1)
  frames.sort_by_int(
    item => item.edges.left - item.edges.right + item.edges.top - item.edges.bottom
  )
  for i, found in first_frames(items.map(item => item.edges), frames.map(item => item.edges)) {
    if found is some(first) { _ = sets.union(frames[first].index, items[i].index) }
  }
}

// The index of the first box in each box's group.
pub fn first_in_groups(boxes: [Bounds], pixels: u16) -> List<Size> {
  claim result.size == boxes.size

  if boxes.is_empty() { return [] }
  var tree = Tree {}
  var items = List.filled_by(boxes.size, index => Item { index, edges: Edges.of(boxes[index]) })
  root = tree.add(edit items)
  for item in items { tree.join(root, item, pixels) }
  bring_in_contents(edit tree.sets, items)
  tree.sets.labels(boxes.size)
}
