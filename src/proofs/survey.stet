// Why the running extremes of a vector loop decide which pixels are unknown, and which are bare.
part of survey

spec fn gap_at(planes: [List<u8>], i: Int, at: Int) -> Int {
  (Int(byte_at(planes, 2 * i, at)) - byte_at(planes, 2 * i + 1, at)).abs()
}

spec fn change_at(planes: [List<u8>], count: Int, at: Int, plane_size: Int) -> Int {
  if count <= 0 { return 0 }
  max(
    change_at(planes, count - 1, at, plane_size),
    max(
      gap_at(planes, count - 1, at),
      max(
        gap_at(planes, count - 1, at + plane_size),
        gap_at(planes, count - 1, at + 2 * plane_size),
      ),
    ),
  )
}

spec fn darkest(planes: [List<u8>], count: Int, at: Int) -> Int {
  claim every i in 0..count { result <= under_at(planes, i, at) }
  claim count <= 0 or any i in 0..count { result == under_at(planes, i, at) }

  if count <= 0 {
    255
  } else {
    min(darkest(planes, count - 1, at), under_at(planes, count - 1, at))
  }
}

spec fn brightest(planes: [List<u8>], count: Int, at: Int) -> Int {
  claim every i in 0..count { result >= under_at(planes, i, at) }
  claim count <= 0 or any i in 0..count { result == under_at(planes, i, at) }

  if count <= 0 {
    0
  } else {
    max(brightest(planes, count - 1, at), under_at(planes, count - 1, at))
  }
}

spec fn under_at(planes: [List<u8>], i: Int, at: Int) -> Int { byte_at(planes, 2 * i + 1, at) }

spec fn spread_at(planes: [List<u8>], count: Int, at: Int) -> Int {
  max(brightest(planes, count, at) - darkest(planes, count, at), 0)
}

spec fn contrast_at(planes: [List<u8>], count: Int, at: Int, plane_size: Int) -> Int {
  max(
    spread_at(planes, count, at),
    max(spread_at(planes, count, at + plane_size), spread_at(planes, count, at + 2 * plane_size)),
  )
}

// Comparing each channel's extremes is as good as comparing every two backgrounds.
proof fn contrast_decides(planes: [List<u8>], count: Int, at: Int, plane_size: Int, limit: Int) {
  require count > 0
  claim are_alike(looks_at(planes, count, at, plane_size), limit)
    == (contrast_at(planes, count, at, plane_size) < limit)

  looks = looks_at(planes, count, at, plane_size)
  prove every i in 0..count {
    every j in 0..count {
      distance(looks[i].background, looks[j].background) == max(
        apart(planes, i, j, at),
        max(apart(planes, i, j, at + plane_size), apart(planes, i, j, at + 2 * plane_size)),
      )
    }
  }

  spread_decides(planes, count, at, limit)
  spread_decides(planes, count, at + plane_size, limit)
  spread_decides(planes, count, at + 2 * plane_size, limit)
}

spec fn apart(planes: [List<u8>], i: Int, j: Int, at: Int) -> Int {
  opaque

  (under_at(planes, i, at) - under_at(planes, j, at)).abs()
}

proof fn spread_decides(planes: [List<u8>], count: Int, at: Int, limit: Int) {
  require count > 0
  claim (spread_at(planes, count, at) < limit) == every i in 0..count {
    every j in 0..count { apart(planes, i, j, at) < limit }
  }

  if range_list(0, count).first_where(i => under_at(planes, i, at) == darkest(planes, count, at))
      is some(low) {
    if range_list(0, count)
          .first_where(i => under_at(planes, i, at) == brightest(planes, count, at))
        is some(high) {
      prove apart(planes, low, high, at) == spread_at(planes, count, at)
    }
  }
}

proof fn change_decides(planes: [List<u8>], count: Int, at: Int, plane_size: Int, limit: Int) {
  require count >= 0, limit >= 0
  claim is_bare(looks_at(planes, count, at, plane_size), limit)
    == (change_at(planes, count, at, plane_size) <= limit)

  if count > 0 {
    change_decides(planes, count - 1, at, plane_size, limit)
    look = look_at(planes, count - 1, at, plane_size)
    prove distance(look.flat, look.background) == max(
      gap_at(planes, count - 1, at),
      max(
        gap_at(planes, count - 1, at + plane_size),
        gap_at(planes, count - 1, at + 2 * plane_size),
      ),
    )
  }
}
