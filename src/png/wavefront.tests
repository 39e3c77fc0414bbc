import random

type Width = Int where 1 <= it <= 70

fn expect_plain_rows<n>(seed: u64, width: Width, filter_count: Int) {
  var rng = random.new(seed)
  layout = Layout(width, 2 * strip_rows)
  var planes = rng.bytes(n * layout.plane_size()), above = List<Vector>()
  var last_row = List.filled(n * width, u8(0))
  for first_row in [0, strip_rows] {
    var chosen = [Filter.sub; strip_rows]
    for edit filter in chosen { filter = Filter.all[rng.below(filter_count)] }
    filtered = rng.bytes(strip_rows * (1 + n * width) + overread)
    undo<n>(chosen, filtered, layout, first_row, edit above, edit planes)

    for y, filter in chosen {
      var row = copy filtered.chunk(y, 1 + n * width)[1..]
      filters.undo(filter, n, last_row, edit row)
      expect row
        == List.filled_by(row.size, i => planes[layout.start_of(first_row + y, i % n) + i / n])
      last_row = row
    }
  }
}

test "the rows come out as they do one at a time" (seed: u64, width: Width, has_paeth: Bool) {
  expect_plain_rows<3>(seed, width, 4 + Int(has_paeth))
  expect_plain_rows<4>(seed, width, 4 + Int(has_paeth))
}
