import random
import /src/scenes { SmallSide }

table finding_for(symbol: u8) -> Finding {
  '#'  => :covered
  '+'  => :faint
  '?'  => :unknown
  else => :clear
}

// Takes rows with spaces between them, and returns them with each piece's pixels lettered.
fn lettered(drawing: Str) -> Text {
  rows = drawing.split(' ').list()
  width = rows[0].size
  var letters = drawing.bytes.map(symbol => if symbol == ' ' { symbol } else { '.' })
  for i, piece in separate(rows.join("").bytes.map(finding_for), width) {
    for spot in piece { letters[Int(spot) + Int(spot) / width] = 'a' + u8(i) }
  }

  letters.into_text_lossy()
}

test lettered {
  "... ..."                       => "... ..."
  "#.# .#."                       => "a.a .a."
  "#.# #.# ###"                   => "a.a a.a aaa"
  "..# #.. ..#"                   => "..a b.. ..c"
  "#++.+ ....+"                   => "aaa.. ....."
  "#+# ... #?#"                   => "aaa ... b.c"
  "##### #...# #.#.# #...# #####" => "aaaaa a...a a.b.a a...a aaaaa"
}

// Grows each region from its first pixel, a neighbor at a time.
fn plain_separate(findings: [Finding], width: Int) -> List<Piece> {
  var is_free = findings.map(finding => finding == :covered or finding == :faint)
  var pieces = List<Piece>()
  for first in 0..findings.size {
    var region = List<Spot>(), waiting: List<(Int, Int)> = [(first % width, first / width)]
    while waiting.pop() is some((x, y)) {
      if not (0 <= x < width) or is_free.get(y * width + x) != true { continue }
      is_free[y * width + x] = false
      region.push(u32(y * width + x))
      for step in 0..9 { waiting.push((x + step % 3 - 1, y + step / 3 - 1)) }
    }

    if region.any(spot => findings[spot] == :covered) { pieces.push(region.sorted()) }
  }

  pieces
}

test "the pieces match a flood fill's" (seed: u64, width: SmallSide, height: SmallSide) {
  var rng = random.new(seed)
  weights = [rng.float(), 2.0 * rng.float(), rng.float(), 0.1 + rng.float()]
  findings = List.filled_by(width * height, _ => {
    Finding.all[rng.weighted(weights) else panic("the last weight is positive")]
  })

  expect separate(findings, width) == plain_separate(findings, width)
}
