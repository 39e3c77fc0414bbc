import random
import ./decoder { decode }
import /src/pixel { rgb }
import /src/scenes { SmallSide, drawn }

test "a picture reads back" (width: SmallSide, height: SmallSide, seed: u64) {
  var rng = random.new(seed)
  picture = drawn(width, height, (_, _) => u32.wrap(rng.next()))
  expect decode(encode(picture)) == picture
}

test "an indexed picture reads back in its palette's colors" {
  (a, b) = (rgb(1, 2, 3), rgb(40, 50, 60))
  expect decode(encode_indexed(3, 2, [a, b], [0, 1, 1, 1, 0, 0]))
    == Picture { width: 3, height: 2, pixels: [a, b, b, b, a, a] }
}
