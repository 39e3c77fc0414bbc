// Undoes the filters of 16 rows at once, with a vector lane for each channel of each row.
//
// A byte depends on those to its left and above it, so no row can be vectorized by itself. But if
// each row is a pixel behind the one above, a whole diagonal depends only on the two before it.
import cpu/simd512
import ./filters { Filter }
import /src/band { Layout, strip_rows }

const side = strip_rows
const lanes = 4 * side

// 16 pixels, either of one row or of one diagonal: their reds, and then their greens, and so on.
pub type Vector = [u8; lanes]

// A square of pixels, by rows or by diagonals.
type Tile = [Vector; side]

// How far apart in memory a diagonal's pixels are.
type Pitch = Int where 0 <= it < 1 << 34

// How far past the last row `undo` may read.
pub const overread = 2 * lanes

// `filtered` has the rows as a file does, with `n` bytes in a pixel. They go in the planes from
// `first_row` on. `above` starts empty, and carries the last row from one call to the next.
pub simd fn undo<n>(
  chosen: [Filter; side],
  filtered: [u8],
  layout: Layout,
  first_row: Size,
  edit above: List<Vector>,
  edit planes: [u8],
) {
  simd512.enable()
  var kinds: Vector = [0; lanes]
  for k in 0..lanes { kinds[k] = u8(Int(chosen[k % side])) }
  has_paeth = chosen.has(:paeth)

  (from_pitch, to_pitch) = (Pitch(1 + n * (layout.width - 1)), Pitch(layout.stride - 1))
  (plane_size, start) = (layout.plane_size(), layout.start_of(first_row, 0))
  above.grow_to((layout.width + side - 1).ceil_div(side), [0; lanes])

  var left: Vector = [255; lanes], corner: Vector = [255; lanes]
  for i, top in above {
    var tile = transposed(load<n>(filtered[1 + n * side * i..], from_pitch))

    // A row that hasn't begun has to stay at zero, which is what's left of its first pixel.
    if i == 0 {
      for x in 0..side {
        for k in 0..lanes {
          tile[x][k] = if k % side <= x { tile[x][k] } else { 0 }
        }
      }
    }

    if has_paeth {
      undo_diagonals(kinds, true, top, edit left, edit corner, edit tile)
    } else {
      undo_diagonals(kinds, false, top, edit left, edit corner, edit tile)
    }

    // There are too many rows for the processor to see what's coming. A cache line lasts four
    // tiles.
    if i % 4 < n {
      ahead = planes[start + i % 4 * plane_size + side * i..]
      for y in 0..side { ahead.prefetch(y * to_pitch + 2 * lanes) }
    }

    tile = transposed(tile)
    for c in 0..n {
      store(tile, c, edit planes[start + c * plane_size + side * i..], to_pitch)
    }
  }

  for c in 0..n {
    last_row = planes[layout.start_of(first_row + side - 1, c)..]
    for i, edit top in above {
      part = last_row.chunk(i, side)
      for k in 0..side { top[side * c + k] = part[k] }
    }
  }
}

inline fn load<n>(rows: [u8], pitch: Pitch) -> Tile {
  require rows.size >= (side - 1) * pitch + lanes

  var tile: Tile = [[0; lanes]; side]
  for y in 0..side {
    rows.prefetch(y * pitch + 4 * lanes)
    var bytes: Vector = [0; lanes]
    for k in 0..lanes { bytes[k] = rows[y * pitch + k] }
    for k in 0..lanes { tile[y][k] = bytes[n * (k % side) + k / side] }
  }

  tile
}

inline fn store(tile: Tile, channel: Int, edit plane: [u8], pitch: Pitch) {
  require plane.size >= (side - 1) * pitch + side

  for y in 0..side {
    for k in 0..side { plane[y * pitch + k] = tile[y][side * channel + k] }
  }
}

// Four perfect shuffles transpose each channel.
inline fn transposed(tile: Tile) -> Tile { shuffled(shuffled(shuffled(shuffled(tile)))) }

inline fn shuffled(tile: Tile) -> Tile {
  var mixed: Tile = [[0; lanes]; side]
  for i in 0..side {
    for k in 0..lanes {
      from = k / side * side + i % 2 * 8 + k % side / 2
      mixed[i][k] = if k % 2 == 0 { tile[i / 2][from] } else { tile[i / 2 + 8][from] }
    }
  }

  mixed
}

// The neighbors are kept inverted, since a processor's average rounds up and PNG's rounds down.
inline fn undo_diagonals(
  kinds: Vector,
  has_paeth: Bool,
  top: Vector,
  edit left: Vector,
  edit corner: Vector,
  edit tile: Tile,
) {
  for x in 0..side {
    var before: Vector = [0; lanes], up: Vector = [0; lanes]
    for k in 0..lanes { before[k] = ~top[k / side * side + (k + x + 1) % side] }
    for k in 0..lanes {
      up[k] = if k % side == 0 { before[k + side - 1] } else { left[k - 1] }
    }

    for k in 0..lanes {
      // Sub and Up are the average of one neighbor with itself.
      (a, b) = (choose(kinds[k], :up, up[k], left[k]), choose(kinds[k], :sub, left[k], up[k]))
      var guess = choose(kinds[k], :unfiltered, 255, u8((u16(a) + u16(b) + 1) >> 1))
      if has_paeth {
        guess = choose(kinds[k], :paeth, paeth(left[k], up[k], corner[k]), guess)
      }

      left[k] = guess -% tile[x][k]
      tile[x][k] = ~left[k]
    }

    corner = up
  }
}

inline fn choose(kind: u8, filter: Filter, its_guess: u8, other: u8) -> u8 {
  if kind == u8(Int(filter)) { its_guess } else { other }
}

// Paeth's predictor in 8 bits. If the corner is in the middle third between the other two, it wins.
// Otherwise the one that's further from it does.
inline fn paeth(left: u8, up: u8, corner: u8) -> u8 {
  claim result == filters.paeth(left, up, corner)

  (low, high) = (min(left, up), max(left, up))
  (from_low, from_high) = (corner.saturating_sub(low), high.saturating_sub(corner))
  other = if from_high <= from_low.saturating_sub(from_high) { low } else { corner }
  if from_low <= from_high.saturating_sub(from_low) { high } else { other }
}
