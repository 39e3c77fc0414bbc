import random
import ./handmade { file_of }
import /src/pixel { rgb }

type TinySide = Int where 1 <= it <= 11

test "each color type, worked by hand" {
  expect decode(file_of(1, 2, [8, 2, 0], [0, 1, 2, 3, 2, 1, 1, 1])).pixels
    == [rgb(1, 2, 3), rgb(2, 3, 4)]
  expect decode(file_of(2, 1, [8, 6, 0], [1, 1, 2, 3, 4, 1, 1, 1, 1])).pixels
    == [rgba(1, 2, 3, 4), rgba(2, 3, 4, 5)]
  expect decode(file_of(1, 1, [8, 4, 0], [0, 7, 9])).pixels == [rgba(7, 7, 7, 9)]
  expect decode(file_of(3, 1, [2, 0, 0], [0, 0b01_11_00_00])).pixels
    == [rgb(85, 85, 85), rgb(255, 255, 255), rgb(0, 0, 0)]
  expect decode(file_of(1, 1, [16, 2, 0], [0, 0, 128, 0, 129, 255, 255])).pixels == [rgb(0, 1, 255)]
  expect decode(file_of(2, 1, [4, 3, 0], [0, 0x10], [1, 2, 3, 4, 5, 6], [9])).pixels
    == [rgb(4, 5, 6), rgba(1, 2, 3, 9)]
}

test "one color can stand for transparent" {
  file = file_of(2, 1, [8, 2, 0], [0, 1, 2, 3, 1, 2, 4], transparency: [0, 1, 0, 2, 0, 3])
  expect decode(file).pixels == [rgba(1, 2, 3, 0), rgb(1, 2, 4)]
}

// Each pixel's pass, as the PNG specification draws it.
const adam7_tile = "1646264677777777565656567777777736463646777777775656565677777777"

test "interlaced pixels land in their places" (width: TinySide, height: TinySide) {
  var rows = List<u8>()
  for pass in "1234567".bytes {
    for y in 0..height {
      var row: List<u8> = [0]
      for x in 0..width {
        if adam7_tile[8 * (y % 8) + x % 8] == pass { row.extend([u8(x), u8(y), 0]) }
      }

      if row.size > 1 { rows.append(row) }
    }
  }

  expect decode(file_of(width, height, [8, 2, 1], rows)).pixels
    == List.filled_by(width * height, spot => rgb(i32(spot % width), i32(spot / width), 0))
}

test "each kind of damage is named" {
  expect decode("GIF89a") fails :not_png
  expect decode(file_of(1, 1, [8, 0, 0], [0, 0])[..40]) fails :bad_chunk
  expect decode(file_of(0, 1, [8, 0, 0], [0])) fails :bad_header
  expect decode(file_of(1, 1, [3, 0, 0], [0, 0])) fails :bad_header
  expect decode(file_of(1, 1, [4, 2, 0], [0, 0, 0])) fails :bad_header
  expect decode(file_of(1, 1, [8, 0, 0], [5, 0])) fails :bad_pixels
  expect decode(file_of(1, 1, [8, 0, 0], [0, 0, 0])) fails :bad_pixels
  expect decode(file_of(1, 1, [8, 3, 0], [0, 1], [1, 2, 3])) fails :bad_pixels
  expect decode(file_of(65_535, 65_535, [16, 6, 0], [0, 0])) fails :bad_pixels
  expect decode(file_of(65_536, 65_536, [8, 0, 0], [0, 0])) fails :too_large
}

// Damage to a whole file only gets as far as a checksum, so this makes odd files with good ones.
test "arbitrary rows decode in every format" (
  color_type: ColorType,
  width: TinySide,
  height: TinySide,
  seed: u64,
) {
  var rng = random.new(seed), rows = List<u8>()
  depth = (u8(1) << rng.below(5)).clamp(color_type.least_depth, color_type.most_depth)
  for _ in 0..height {
    rows.push(u8(rng.below(5)))
    rows.append(rng.bytes((width * color_type.channels * depth).ceil_div(8)))
  }

  listed = rng.below(8)
  (palette, transparency) = (rng.bytes(3 * 256), rng.bytes(listed))
  file = file_of(width, height, [depth, color_type.code, 0], rows, palette, transparency)
  expect decode(file).pixels.size == width * height
}
