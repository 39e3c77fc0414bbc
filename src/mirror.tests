import random
import ./audit { audit_places }
import ./scenes { BoxCount, any_boxes }

fn expect_plain_places(boxes: [Bounds], together: u16?, width: Int) {
  places = mirror(boxes, together, width).map(place => (place.first + 1, place.x))
  audit_places(boxes, together, width, places)
}

test "the groups are those that trying every pair gives" (seed: u64, count: BoxCount) {
  var rng = random.new(seed)
  (boxes, side) = any_boxes(edit rng, count)
  for together in [0, 1, u16(rng.below(side / 4)), 65_535] {
    expect_plain_places(boxes, together, side)
  }
}

test "a box inside a frame joins it once the frame is near another, which the box needn't be" {
  boxes = [
    Bounds { x: 0, y: 0, width: 9, height: 9 },
    Bounds { x: 6, y: 4, width: 1, height: 1 },
    Bounds { x: 10, y: 4, width: 1, height: 1 },
  ]
  expect mirror(boxes, 0, 20).map(place => place.first) == [0, 1, 2]
  expect mirror(boxes, each(1, 2, 3), 20).map(place => place.first) == [0, 0, 0]
}
