// PNG stores each byte of a row as its difference from a prediction, which the row's filter makes
// from the bytes to the left and above.

// The order is that of their numbers in a file.
pub type Filter = unfiltered | sub | up | average | paeth

// How many bytes back the pixel to the left is.
pub type Step = Int where 1 <= it <= 8

pub simd fn undo(filter: Filter, step: Step, above: [u8], edit row: [u8]) {
  require above.size == row.size, step <= row.size

  match filter {
    :unfiltered => {}
    :sub => for i in step..row.size { row[i] +%= row[i - step] }
    :up => for i in 0..row.size { row[i] +%= above[i] }
    :average => {
      for i in 0..step { row[i] +%= above[i] / 2 }
      for i in step..row.size { row[i] +%= u8((Int(row[i - step]) + above[i]) / 2) }
    }
    :paeth => {
      for i in 0..step { row[i] +%= above[i] }
      for i in step..row.size { row[i] +%= paeth(row[i - step], above[i], above[i - step]) }
    }
  }
}

// The neighbor that's nearest to left + up - corner. A tie goes to left, and then to up.
pub inline fn paeth(left: u8, up: u8, corner: u8) -> u8 {
  (down, across) = (Int(left) - corner, Int(up) - corner)
  (from_left, from_up, from_corner) = (across.abs(), down.abs(), (down + across).abs())
  other = if from_up <= from_corner { up } else { corner }
  if from_left <= min(from_up, from_corner) { left } else { other }
}

test paeth {
  10, 20, 12 => 20
  20, 10, 12 => 20
  10, 20, 15 => 15
  8, 11, 10  => 8
  11, 8, 10  => 8
}

test "each filter, worked by hand" {
  expected: [[u8; 3]; 5] = [[1, 2, 250], [1, 3, 253], [11, 22, 24], [6, 15, 16], [11, 22, 24]]
  for i, filter in Filter.all {
    var row: [u8; 3] = [1, 2, 250]
    undo(filter, 1, [10, 20, 30], edit row)
    expect row == expected[i]
  }
}
