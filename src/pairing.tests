import random
import ./pixel { rgb }
import ./scenes { CopyCount, any_color, any_level, moved, night, sand }

fn laid(effect: Effect, coat: Coat, background: Pixel) -> Pixel {
  Blend.normal.flatten(coat.upper, effect.flatten(coat.lower, background))
}

// The backgrounds are far apart, or only a few levels. The normal paint is neither solid nor clear.
fn clean_looks(edit rng: random.Rng, effect: Effect, copies: CopyCount) -> List<Look> {
  (strong, alpha) = (any_level(edit rng), any_level(edit rng).clamp(1, 254))
  coat = Coat { lower: any_color(edit rng, strong), upper: any_color(edit rng, alpha) }
  (base, are_near) = (any_color(edit rng), rng.chance(0.5))
  List.filled_by(copies, _ => {
    step = i32(rng.below(40))
    background = if are_near { moved(edit rng, base, step) } else { any_color(edit rng) }
    Look { flat: laid(effect, coat, background), background }
  })
}

fn expect_paired(looks: [Look], effect: Effect, tolerance: Level, within: Level) {
  found = find_pairing(looks, effect, tolerance) else panic("no paint was found")
  redone = looks.map(look => (laid(effect, found.coat, look.background), look.flat))
  expect redone.all(((own, flat)) => distance(own, flat) <= within)
  expect found.error == redone.sum(((own, flat)) => Int(squared_distance(own, flat)))
  expect opacity(found.coat.lower) > 0 and 0 < opacity(found.coat.upper) < 255
}

test "clean copies get paint within 2 levels, however high the tolerance is" (
  effect: Effect,
  copies: CopyCount,
  seed: u64,
) {
  var rng = random.new(seed)
  for _ in 0..200 {
    tolerance = max(any_level(edit rng), 2)
    expect_paired(clean_looks(edit rng, effect, copies), effect, tolerance, 2)
  }
}

type Noise = i32 where 1 <= it <= 30

test "noisy copies get paint, if the tolerance is 2 levels above the noise" (
  effect: Effect,
  copies: CopyCount,
  noise: Noise,
  seed: u64,
) {
  var rng = random.new(seed)
  for _ in 0..50 {
    var looks = clean_looks(edit rng, effect, copies)
    for edit look in looks { look.flat = moved(edit rng, look.flat, noise) }
    expect_paired(looks, effect, noise + 2, noise + 2)
  }
}

fn over_night_and_sand(first: Pixel, second: Pixel) -> List<Look> {
  [Look { flat: first, background: night }, Look { flat: second, background: sand }]
}

test "a soft edge on a glow needs light, and shade won't do" {
  looks = over_night_and_sand(rgb(91, 56, 80), rgb(251, 192, 136))
  expect_paired(looks, :add, 2, 1)
  expect find_pairing(looks, :multiply, 2) is none
}

test "no stack is darker over a lighter background" {
  looks = over_night_and_sand(rgb(200, 0, 0), rgb(100, 0, 0))
  expect find_pairing(looks, each(Effect(:add), Effect(:multiply)), each(0, 2, 49)) is none
}

test "light that didn't clip holds over a background that wasn't given" {
  coat = Coat { lower: rgba(255, 128, 0, 30), upper: rgba(200, 0, 0, i32(each(1..255))) }
  looks = over_night_and_sand(laid(:add, coat, night), laid(:add, coat, sand))
  found = find_pairing(looks, :add, 2) else panic("no paint was found")
  mint = rgb(120, 230, 210)
  expect distance(laid(:add, found.coat, mint), laid(:add, coat, mint)) <= 3
}
