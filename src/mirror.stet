// Where the layers go in a layout that's mirrored from left to right. A group moves as one.
import ./nearness { first_in_groups }
import ./terms { Bounds }

// `first` is the index of the first layer in its group, and `x` is where its left edge goes.
pub data Place { first: Size, x: Int }

// Without `together`, each layer is its own group.
pub fn mirror(boxes: [Bounds], together: u16?, canvas_width: Int) -> List<Place> {
  claim result.size == boxes.size
  claim if together is none {
    every i, box in boxes {
      result[i].first == i and box.is_mirrored_at(result[i].x, canvas_width)
    }
  }

  // Layers in one group keep their order and spacing.
  claim every i, a in boxes {
    every j, b in boxes {
      if result[i].first == result[j].first { result[i].x - result[j].x == a.x - b.x }
    }
  }

  // A group begins where a mirror takes its last column.
  claim every i in 0..boxes.size {
    every j, b in boxes {
      if are_ends(boxes, result, i, j) { b.is_mirrored_at(result[i].x, canvas_width) }
    }
  }

  // Layers that were on the canvas stay on it.
  claim if every box in boxes { box.x + box.width <= canvas_width } {
    every i, box in boxes { 0 <= result[i].x and result[i].x + box.width <= canvas_width }
  }

  firsts = if together is some(pixels) {
    first_in_groups(boxes, pixels)
  } else {
    List<Size>.filled_by(boxes.size, i => i)
  }

  extents = extents_of(boxes, firsts)
  List.filled_by(boxes.size, i => {
    group = extents[firsts[i]]
    Place { first: firsts[i], x: canvas_width - group.right + (boxes[i].x - group.left) }
  })
}

// Whether these two are in one group, and none of its layers is further left than the first, or
// further right than the second.
spec fn are_ends(boxes: [Bounds], places: [Place], i: Int, j: Int) -> Bool {
  places.size == boxes.size
    and 0 <= i < boxes.size
    and 0 <= j < boxes.size
    and places[i].first == places[j].first
    and every k, box in boxes {
      if places[k].first == places[i].first {
        boxes[i].x <= box.x and box.x + box.width <= boxes[j].x + boxes[j].width
      }
    }
}

// The columns of the smallest box around a group. `right` is just past the last.
data Extent { left: Int, right: Int }

spec fn Extent.is_around(self, boxes: [Bounds], firsts: [Size], first: Int) -> Bool {
  boxes.size <= firsts.size
    and (every i, box in boxes {
      if firsts[i] == first { @left <= box.x and box.x + box.width <= @right }
    })
    and (any i, box in boxes { firsts[i] == first and box.x == @left })
    and any i, box in boxes { firsts[i] == first and box.x + box.width == @right }
}

// Each group's extent, by its first layer.
fn extents_of(boxes: [Bounds], firsts: [Size]) -> Map<Size, Extent> {
  require firsts.size == boxes.size
  claim every first in firsts {
    result.has(first) and result[first].is_around(boxes, firsts, first)
  }

  var extents = Map<Size, Extent>()
  for i, box in boxes {
    invariant every first in firsts[..i] { extents.has(first) }
    invariant every first, extent in extents { extent.is_around(boxes[..i], firsts, first) }

    own = Extent { left: box.x, right: box.x + box.width }
    before = extents.get(firsts[i]) else own
    extents[firsts[i]] = Extent {
      left: min(before.left, own.left),
      right: max(before.right, own.right),
    }
  }

  extents
}
