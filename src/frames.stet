// Finds which boxes are inside which frames.
//
// There may be any number of each, nested to any depth, so pairs aren't tried one by one. The boxes
// are split in two again and again, and each part keeps only the frames that may hold some of it.
import ./edges { Edges }

// For each box, the index of the first frame that wholly contains it.
pub fn first_frames(boxes: [Edges], frames: [Edges]) -> List<Size?> {
  claim result.size == boxes.size
  claim every i, box in boxes { is_first_frame(result[i], box, frames) }

  var found = List<Size?>.filled(boxes.size, none)
  search(boxes, indexes(boxes.size), frames, indexes(frames.size), edit found)
  found
}

pub spec fn is_first_frame(found: Size?, box: Edges, frames: [Edges]) -> Bool {
  if found is some(first) {
    first < frames.size
      and frames[first].contains(box)
      and every f in 0..first { not frames[f].contains(box) }
  } else {
    every frame in frames { not frame.contains(box) }
  }
}

fn indexes(count: Size) -> List<Size> { List<Size>.filled_by(count, i => i) }

// Sets `found` for the boxes in `part`. `candidates` has each frame that contains any of them.
fn search(boxes: [Edges], part: [Size], frames: [Edges], candidates: [Size], edit found: [Size?]) {
  proved require found.size == boxes.size and every i in part { i < boxes.size }
  proved require every f in candidates { f < frames.size }
  proved require every i in part {
    every f, frame in frames {
      if frame.contains(boxes[i]) { candidates.has(f) }
    }
  }

  claim every i, box in boxes {
    if part.has(i) { is_first_frame(found[i], box, frames) } else { found[i] == (old found)[i] }
  }

  var inner = boxes[part.first() else return], outer = inner
  for done, i in part {
    invariant every own in part[..done] {
      outer.contains(boxes[own]) and boxes[own].contains(inner)
    }

    (inner, outer) = (inner.inner(boxes[i]), outer.outer(boxes[i]))
  }

  left = candidates.filter(f => frames[f].contains(inner))
  first = left.min()
  if first is some(f) and not frames[f].contains(outer) {
    // So the boxes differ, and each side of this line has some of them.
    edge = inner.most_unlike(outer)
    middle = (inner.list()[edge] + outer.list()[edge]).floor_div(2)
    search(boxes, part.filter(i => boxes[i].list()[edge] <= middle), frames, left, edit found)
    search(boxes, part.filter(i => boxes[i].list()[edge] > middle), frames, left, edit found)
  } else {
    for i in part { found[i] = first }
  }
}
