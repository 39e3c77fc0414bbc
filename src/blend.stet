// The ways to lay a graphic on an opaque background. These formulas define what it means for a
// layer to reproduce a copy. They're CSS's normal, plus-lighter and multiply, rounded once.
import ./pixel { Level, Pixel, level, opacity, rgb }

pub type Blend = normal | add | multiply

// The color that results from laying `paint` on `background`.
pub inline fn Blend.flatten(self, paint: Pixel, background: Pixel) -> Pixel {
  claim every c in 0..3 {
    level(result, c) == @mix(level(paint, c), opacity(paint), level(background, c))
  }

  alpha = opacity(paint)
  rgb(
    @mix(level(paint, 0), alpha, level(background, 0)),
    @mix(level(paint, 1), alpha, level(background, 1)),
    @mix(level(paint, 2), alpha, level(background, 2)),
  )
}

pub inline fn Blend.mix(self, color: Level, alpha: Level, under: Level) -> Level {
  // Clear paint changes nothing, light never darkens, and shade never lightens.
  claim if alpha == 0 { result == under }
  claim if self is :add { result >= under }
  claim if self is :multiply { result <= under }

  // It's the level that's nearest to the textbook's answer.
  claim 2 * (65_025 * Int(result) - @textbook(color, alpha, under)).abs() < 65_025

  match self {
    :normal => divide_by_255(alpha * color + (255 - alpha) * under)
    :add => min(under + divide_by_255(alpha * color), 255)
    :multiply => (under * (65_025 - alpha * (255 - color)) + 32_512) / 65_025
  }
}

// Added paint can be flattened over black first. It's then opaque, so it doesn't matter whether an
// editor's Add applies the opacity before it clips or after.
pub proof fn light_survives_flattening(color: Level, alpha: Level, under: Level) {
  claim Blend.add.mix(Blend.normal.mix(color, alpha, 0), 255, under)
    == Blend.add.mix(color, alpha, under)
}

// The exact result, in 65,025ths of a level. The paint's color is blended with what's under it, and
// then weighted by its opacity, except that light is simply added, up to white.
spec fn Blend.textbook(self, color: Int, alpha: Int, under: Int) -> Int {
  match self {
    :normal => 255 * (alpha * color + (255 - alpha) * under)
    :add => 255 * min(alpha * color + 255 * under, 255 * 255)
    :multiply => alpha * color * under + 255 * (255 - alpha) * under
  }
}

// Rounds to the nearest level, with shifts in place of a division.
inline fn divide_by_255(product: i32) -> Level {
  require 0 <= product <= 65_025
  claim result == (product + 127) / 255

  (product + 128 + ((product + 128) >> 8)) >> 8
}
