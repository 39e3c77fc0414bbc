import random
import ./audit { audit_places }

type BoxCount = Int where 0 <= it <= 200

fn expect_plain_places(boxes: [Bounds], together: u16?, width: Int) {
  places = mirror(boxes, together, width).map(place => (place.first + 1, place.x))
  audit_places(boxes, together, width, places)
}

// Specks, rules and frames, from sparse to crowded. Many are inside others, or share an edge.
test "the groups are those that trying every pair gives" (seed: u64, count: BoxCount) {
  var rng = random.new(seed)
  (side, share_long) = ([8, 40, 200][rng.below(3)], [0.0, 0.03, 0.5][rng.below(3)])
  boxes = List.filled_by(count, _ => {
    width = rng.between(1, if rng.chance(share_long) { side } else { 3 })
    height = rng.between(1, if rng.chance(share_long) { side } else { 3 })
    Bounds { x: rng.between(0, side - width), y: rng.between(0, side - height), width, height }
  })

  for together in [0, 1, u16(rng.below(side / 4)), 65_535] {
    expect_plain_places(boxes, together, side)
  }
}

test "a box inside a frame still joins it through a box that's near both" {
  boxes = [
    Bounds { x: 0, y: 0, width: 9, height: 9 },
    Bounds { x: 6, y: 4, width: 1, height: 1 },
    Bounds { x: 10, y: 4, width: 1, height: 1 },
  ]
  expect mirror(boxes, 2, 20).map(place => place.first) == [0, 1, 0]
  expect mirror(boxes, 3, 20).map(place => place.first) == [0, 0, 0]
}
