// Small copies over plain colors, for the tests of the whole command.
import /src/picture { Picture }
import /src/pixel { rgb }
import /src/scenes { drawn }

// A copy, and the color that it was flattened over.
pub data Shot { flat: Picture, background: Text }

// The color is written as 0xrrggbb.
pub fn solid(color: u32) -> u32 {
  [_, red, green, blue] = color.be_bytes()
  rgb(red, green, blue)
}

pub fn dot(color: u32, background: Str) -> Shot {
  Shot { flat: Picture.filled(1, 1, solid(color)), background }
}

// A pixel's color over #141e50, and over #dcc896.
pub type Both = (u32, u32)

pub const empty: Both = (0x141e50, 0xdcc896)
pub const solid_red: Both = (0xc80000, 0xc80000)

// An effect, a soft red edge on it, solid red, and lettering.
pub const on_glow: List<Both> = [
  (0x324664, 0xfaf0aa),
  (0x5b3850, 0xfbc088),
  solid_red,
  (0xffffff, 0xffffff),
]

pub const on_shadow: List<Both> = [
  (0x0a1346, 0x6e7d84),
  (0x3b0f38, 0x8b646a),
  solid_red,
  (0x000000, 0x000000),
]

pub fn row_of(pixels: [Both]) -> List<Shot> {
  [
    Shot { flat: drawn(pixels.size, 1, (x, _) => solid(pixels[x].0)), background: "#141e50" },
    Shot { flat: drawn(pixels.size, 1, (x, _) => solid(pixels[x].1)), background: "#dcc896" },
  ]
}

// Three red boxes, with one column between the first two and four before the last.
pub fn loose_boxes(has_frame: Bool) -> List<Shot> {
  [("#000000", rgb(0, 0, 0)), ("#ffffff", rgb(255, 255, 255))].map(((background, bare)) => {
    flat = drawn(20, 7, (x, y) => match (x, y) {
      (2..=4 | 6..=7 | 12..=13, 2..=4) => rgb(200, 0, 0)
      (0 | 19, _) | (_, 0 | 6) if has_frame => rgb(200, 0, 0)
      else => bare
    })

    Shot { flat, background }
  })
}

// A drawing is solid red at each `#`, with a `/` between its rows.
pub fn shots_of(drawing: Str) -> List<Shot> {
  rows = drawing.split('/').map(row => row.trim())
  [("#141e50", empty.0), ("#dcc896", empty.1)].map(((background, bare)) => {
    flat = drawn(
      rows[0].size,
      rows.size,
      (x, y) => solid(if rows[y][x] == '#' { 0xc80000 } else { bare }),
    )
    Shot { flat, background }
  })
}

pub const two_buttons = "#####.##### / #...#.#...# / #.#.#.#...# / #...#.#...# / #####.#####"
pub const word_and_period = "#.#####..... / #...#....... / #...#.#....."
pub const ring_and_center = "#####..... / #...#..... / #.#.#..... / #...#..... / #####....."
