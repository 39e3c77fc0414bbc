// A pixel is packed into 32 bits, so that it fills one vector lane. Red is in the lowest byte, and
// then come green, blue and opacity. Colors aren't premultiplied.

pub type Pixel = u32

// One channel's value. It's 32 bits wide so that products of levels stay in the same lanes.
pub type Level = i32 where 0 <= it <= 255

// 0 is red, 1 is green and 2 is blue.
pub type Channel = Int where 0 <= it < 3

pub const transparent: Pixel = 0

pub inline fn rgba(red: Level, green: Level, blue: Level, alpha: Level) -> Pixel {
  claim level(result, 0) == red and level(result, 1) == green and level(result, 2) == blue by bits
  claim opacity(result) == alpha by bits

  u32(red) | (u32(green) << 8) | (u32(blue) << 16) | (u32(alpha) << 24)
}

pub inline fn rgb(red: Level, green: Level, blue: Level) -> Pixel { rgba(red, green, blue, 255) }

pub inline fn level(pixel: Pixel, channel: Channel) -> Level { i32((pixel >> (8 * channel)) & 255) }

pub inline fn opacity(pixel: Pixel) -> Level { i32(pixel >> 24) }

// How many levels apart two colors are, in the channel where they differ most.
pub inline fn distance(a: Pixel, b: Pixel) -> Level {
  claim every channel in 0..3 { -result <= level(a, channel) - level(b, channel) <= result }
  claim any channel in 0..3 { Int(level(a, channel) - level(b, channel)).abs() == result }

  max(gap(a, b, 0), max(gap(a, b, 1), gap(a, b, 2)))
}

// The sum of the squares of the differences in red, green and blue.
pub inline fn squared_distance(a: Pixel, b: Pixel) -> i32 {
  claim result == squared_gap(a, b, 0) + squared_gap(a, b, 1) + squared_gap(a, b, 2)

  (red, green, blue) = (gap(a, b, 0), gap(a, b, 1), gap(a, b, 2))
  red * red + green * green + blue * blue
}

spec fn squared_gap(a: Pixel, b: Pixel, channel: Channel) -> Int {
  difference = Int(level(a, channel)) - level(b, channel)
  difference * difference
}

inline fn gap(a: Pixel, b: Pixel, channel: Channel) -> Level {
  difference = level(a, channel) - level(b, channel)
  max(difference, -difference)
}

test "distances count color, and not opacity" {
  expect distance(rgb(10, 20, 30), rgba(13, 16, 30, 0)) == 4
  expect squared_distance(rgb(10, 20, 30), rgba(13, 16, 30, 0)) == 25
}
