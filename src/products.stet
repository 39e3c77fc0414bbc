// The blending formulas, run backward. In each style, a channel depends on its color only through a
// product: the opacity times the color's strength. A copy allows a span of those products.
import ./blend { Blend }
import ./pixel { Level }

pub const max_product = 255 * 255

// An end of a span. The range only rules out overflow.
pub type Amount = i32 where -(1 << 17) <= it <= 1 << 17

// Both ends are included, so it's empty if `low` is above `high`.
pub data Span { low: Amount, high: Amount }

pub spec fn Span.has(self, n: Int) -> Bool { @low <= n <= @high }

// How much a color does in its style. This also turns a strength back into its color.
pub inline fn strength(blend: Blend, color: Level) -> Level {
  if blend is :multiply { 255 - color } else { color }
}

pub spec fn product(blend: Blend, color: Level, alpha: Level) -> Int {
  Int(alpha) * strength(blend, color)
}

// Whether the span has just the products that turn `under` into `flat`, at any opacity.
pub spec fn Span.turns(self, blend: Blend, under: Level, flat: Level) -> Bool {
  opaque

  every color: Level {
    every alpha: Level {
      @has(product(blend, color, alpha)) == (blend.mix(color, alpha, under) == flat)
    }
  }
}

pub inline fn light_products(under: Level, flat: Level) -> Span {
  claim result.turns(:add, under, flat)

  gain = 255 * (flat - under)
  Span { low: gain - 127, high: if flat == 255 { max_product } else { gain + 127 } }
}

pub inline fn shade_products(under: Level, flat: Level) -> Span {
  claim result.turns(:multiply, under, flat)

  (loss, divisor) = (65_025 * max(under - flat, 0), max(under, 1))
  low = long_quotient(max(loss - 32_513 + divisor, 0), divisor)
  high = long_quotient(loss + 32_512, divisor)
  span = Span { low, high: if flat > under { -1 } else if under == 0 { max_product } else { high } }
  prove every n in 0..=max_product {
    span.has(n) == (-32_512 <= under * n - 65_025 * (under - flat) <= 32_512)
  }

  span
}

// Whether some strength has its product in the span, at this opacity.
pub inline fn Span.has_color_at(self, alpha: Level) -> Bool {
  claim every own: Level {
    if @has(Int(alpha) * own) { result }
  }

  (@high >= 0) & (alpha * most_strength(@high, alpha) >= @low)
}

// Of those strengths, the one whose product is nearest to `wanted`.
pub inline fn Span.nearest_strength(self, alpha: Level, wanted: i32) -> Level {
  require 0 <= wanted <= max_product
  claim if @has_color_at(alpha) { @has(Int(alpha) * result) }

  least = most_strength(@low + alpha - 1, alpha)
  min(max(most_strength(wanted + alpha / 2, alpha), least), most_strength(@high, alpha))
}

// The greatest strength whose product is at most `limit`, or else 0.
pub inline fn most_strength(limit: i32, alpha: Level) -> Level {
  require limit <= 1 << 18
  claim alpha * result <= max(limit, 0)
  claim alpha == 0 or result == 255 or alpha * (result + 1) > limit

  min(quotient(max(limit, 0), max(alpha, 1)), 255)
}

// Vectors can only divide floats. The half keeps their rounding clear of any whole number.
pub inline fn quotient(dividend: i32, divisor: Level) -> i32 {
  require divisor > 0, 0 <= dividend <= 1 << 18
  claim result == dividend / divisor

  near = (F32(dividend) + 0.5) * (1.0 / F32(divisor))
  prove (F64(near) * F64(divisor) - F64(dividend) - 0.5).abs() <= 0.2
  i32(near.to_int_clamped(0, 1 << 18))
}

// These dividends leave a float no room for the half, so its answer is corrected afterward.
inline fn long_quotient(dividend: i32, divisor: Level) -> Amount {
  require divisor > 0, 0 <= dividend <= 100_000 * divisor
  claim result == dividend / divisor

  near = i32((F32(dividend) * (1.0 / F32(divisor)) + 0.5).to_int_clamped(0, 1 << 17))
  prove (near - 1) * divisor <= dividend and dividend < (near + 1) * divisor
  if near * divisor > dividend { near - 1 } else { near }
}
