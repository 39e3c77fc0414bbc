// Finds paint for both layers of a stack, at a pixel that neither explains by itself.
//
// Normal paint lets a share of what's under it through, and no effect widens the gap between two
// backgrounds. So the steepest rise between two copies shows the least share that can do, and if
// any share can, that one can too. Each channel then gets the weakest effect that it needs, and the
// color that's left over. Amounts here are in 255ths of a level.
part proofs/pairing

import ./blend { Blend }
import ./pixel { Channel, Level, Pixel, distance, level, opacity, rgba, squared_distance }
import ./products { max_product, product, strength }
import ./rules { Look, stack_error, stack_reproduces, stacked_on }
import ./style { Coat, Effect }

// Paint in both layers, the most levels by which it misses a copy, and its squared error.
pub data Pairing { coat: Coat, worst: Level, error: Int }

// Whether both layers show, and it was truly measured on these copies.
pub spec fn Pairing.is_of(self, looks: [Look], effect: Effect) -> Bool {
  opacity(@coat.lower) > 0
    and 0 < opacity(@coat.upper) < 255
    and stack_reproduces(looks, effect, @coat, @worst)
    and @error == stack_error(looks, effect, @coat)
}

// How far a copy may be from what the layers give before rounding, in half levels.
type Slack = Int where 1 <= it <= 512

// 255 minus the normal paint's opacity. It's neither solid nor clear, so both layers show.
type Through = Int where 1 <= it <= 254

// Whether it reproduces the copies exactly, with upper paint that's neither solid nor clear.
pub spec fn is_exact_pair(coat: Coat, looks: [Look], effect: Effect) -> Bool {
  opaque

  0 < opacity(coat.upper) < 255 and stack_reproduces(looks, effect, coat, 0)
}

pub spec fn has_exact_pair(looks: [Look], effect: Effect) -> Bool {
  any coat: Coat { is_exact_pair(coat, looks, effect) }
}

pub fn find_pairing(looks: [Look], effect: Effect, tolerance: Level) -> Pairing? {
  claim if result is some(own) { own.is_of(looks, effect) and own.worst <= tolerance }
  claim if tolerance >= 2 and has_exact_pair(looks, effect) { result is not none }

  // Most pixels that get here are of the other stack, and fail however much slack they're given.
  widest = 2 * Int(tolerance) + 2
  if pairing_with(looks, effect, widest) is none { return none }

  // The paint uses up its slack, so a little is tried first, and a bit under the tolerance last.
  var slack = 1
  while slack < widest {
    invariant if tolerance >= 2 and has_exact_pair(looks, effect) { slack <= 2 }

    if pairing_with(looks, effect, slack) is some(own) and own.worst <= tolerance { return own }
    slack = max(min((3 * slack + 1) / 2, widest - 3), slack + 1)
  }

  none
}

// The paint misses by no more than this slack and rounding can explain.
fn pairing_with(looks: [Look], effect: Effect, slack: Slack) -> Pairing? {
  claim if result is some(own) { own.is_of(looks, effect) and own.worst <= (slack + 3) / 2 }
  claim if slack >= 2 and has_exact_pair(looks, effect) { result is not none }

  room = 255 * slack / 2
  through = least_through(looks, room)
  spec is_sure = slack >= 2 and has_exact_pair(looks, effect)
  prove every coat: Coat {
    if slack >= 2 and is_exact_pair(coat, looks, effect) {
      are_reached(looks, effect, through, room)
    }
  } by {
    truth_allows_share(coat, looks, effect, through, room)
  }

  if not is_in_reach(looks, effect, through, room) { return none }

  products = [
    least_product(looks, effect, 0, through, room),
    least_product(looks, effect, 1, through, room),
    least_product(looks, effect, 2, through, room),
  ]
  lower = effect_paint(effect, products)
  prove every coat: Coat {
    every c in 0..3 {
      if slack >= 2 and is_exact_pair(coat, looks, effect) {
        leaves_color(looks, effect, lower, c, through, room)
      }
    }
  } by {
    effect_leaves_color(coat, looks, effect, lower, c, through, room, products[c])
  }

  upper = rgba(
    color_over(looks, effect, lower, 0, through),
    color_over(looks, effect, lower, 1, through),
    color_over(looks, effect, lower, 2, through),
    i32(255 - through),
  )

  prove if is_sure {
    stack_reproduces(looks, effect, Coat { lower, upper }, (slack + 3) / 2)
  } by {
    near_colors_reproduce(looks, effect, Coat { lower, upper }, through, slack)
  }

  own = measure(looks, effect, Coat { lower, upper })
  if own.worst <= (slack + 3) / 2 { own } else { none }
}

// Light can't help where a copy is too dark for black paint, nor shade where one is too light for
// white. This only saves time.
fn is_in_reach(looks: [Look], effect: Effect, through: Through, room: Int) -> Bool {
  claim result == are_reached(looks, effect, through, room)

  for look in looks {
    for c in 0..3 {
      ink = flat_in(look, c) - through * under_in(look, c)
      is_beyond = if effect is :add { ink < -room } else { ink > 255 * (255 - through) + room }
      if is_beyond { return false }
    }
  }

  true
}

fn measure(looks: [Look], effect: Effect, coat: Coat) -> Pairing {
  claim result.coat == coat and result.error == stack_error(looks, effect, coat)
  claim every levels: Level {
    stack_reproduces(looks, effect, coat, levels) == (result.worst <= levels)
  }

  var own = Pairing { coat, worst: 0, error: 0 }
  for look in looks {
    redone = Blend.normal.flatten(coat.upper, effect.flatten(coat.lower, look.background))
    own.worst = max(own.worst, distance(redone, look.flat))
    own.error += squared_distance(redone, look.flat)
  }

  own
}

inline fn flat_in(look: Look, c: Channel) -> Int { 255 * Int(level(look.flat, c)) }

inline fn under_in(look: Look, c: Channel) -> Int { level(look.background, c) }

fn least_through(looks: [Look], room: Int) -> Through {
  claim is_least_through(looks, room, result)

  var through = 1
  for i, low in looks {
    invariant every other: Int {
      (through <= other) == (other >= 1 and explains_rises_from(looks[..i], looks, other, room))
    }

    spec start = through
    for j, high in looks {
      invariant every other: Int {
        (through <= other)
          == (start <= other and every own in looks[..j] { explains_rise(low, own, other, room) })
      }

      through = steepened(through, low, high, 0, room)
      through = steepened(through, low, high, 1, room)
      through = steepened(through, low, high, 2, room)
    }
  }

  min(through, 254)
}

// Raises the share until it explains the rise from one copy to the other.
inline fn steepened(through: Int, low: Look, high: Look, c: Channel, room: Int) -> Int {
  claim every other: Int {
    (result <= other) == (through <= other and is_steep_enough(low, high, c, other, room))
  }

  (rise, run) = (flat_in(high, c) - flat_in(low, c), under_in(high, c) - under_in(low, c))
  if run > 0 and rise - 2 * room > through * run {
    (rise - 2 * room).ceil_div(run)
  } else {
    through
  }
}

// The weakest effect that a channel needs, as the product of its opacity and its strength.
fn least_product(looks: [Look], effect: Effect, c: Channel, through: Through, room: Int) -> Int {
  claim 0 <= result <= max_product and is_least_product(looks, effect, c, through, room, result)

  if effect is :add {
    255 * least_light(looks, c, through, room)
  } else {
    max_product - most_unshaded(looks, c, through, room)
  }
}

// In levels.
fn least_light(looks: [Look], c: Channel, through: Through, room: Int) -> Int {
  claim is_least_light(looks, c, through, room, result)

  var light = 0
  for i, low in looks {
    invariant light >= 0 and every other: Int {
      if other >= 0 {
        (light <= other) == has_light(looks[..i], looks, c, through, room, other)
      }
    }

    // Light has to supply what even white paint can't.
    spec before = light
    lacking = flat_in(low, c) - room - 255 * (255 - through)
    light = max(light, lacking.ceil_div(through) - under_in(low, c))
    spec start = light
    prove every other: Int {
      (start <= other) == (before <= other and is_bright_enough(low, c, through, room, other))
    }

    for j, high in looks {
      invariant every other: Int {
        (light <= other)
          == (start <= other
            and every own in looks[..j] { clips_enough(low, own, c, through, room, other) })
      }

      light = clipping(light, low, high, c, through, room)
    }
  }

  min(light, 255)
}

// If the copies rise by less than the share would give, this raises the light until it clips.
inline fn clipping(
  light: Int,
  low: Look,
  high: Look,
  c: Channel,
  through: Through,
  room: Int,
) -> Int {
  claim every other: Int {
    (result <= other) == (light <= other and clips_enough(low, high, c, through, room, other))
  }

  (rise, run) = (flat_in(high, c) - flat_in(low, c), under_in(high, c) - under_in(low, c))
  if run <= 0 or rise + 2 * room >= through * run { return light }
  max(light, 255 - under_in(low, c) - (rise + 2 * room).floor_div(through))
}

// The share of the background that the shade leaves, in 65,025ths.
fn most_unshaded(looks: [Look], c: Channel, through: Through, room: Int) -> Int {
  claim is_most_unshaded(looks, c, through, room, result)

  var share = max_product
  for i, low in looks {
    invariant 0 <= share <= max_product and every other: Int {
      if other <= max_product {
        (other <= share) == has_shade(looks[..i], looks, c, through, room, other)
      }
    }

    // Shade has to take away what even black paint can't.
    share = capped(share, through * under_in(low, c), flat_in(low, c) + room)

    // It also has to flatten the backgrounds' rise to the copies'.
    spec start = share
    for j, high in looks {
      invariant share >= 0 and every other: Int {
        (other <= share)
          == (other <= start
            and every own in looks[..j] { is_flat_enough(low, own, c, through, room, other) })
      }

      (rise, run) = (flat_in(high, c) - flat_in(low, c), under_in(high, c) - under_in(low, c))
      share = capped(share, through * run, rise + 2 * room)
    }
  }

  share
}

// Lowers the share until that much of `whole` is within the limit, or there's none left.
inline fn capped(share: Int, whole: Int, limit: Int) -> Int {
  proved require share >= 0
  claim result >= 0
  claim every other: Int {
    (other <= result) == (other <= share and is_capped(other, whole, limit))
  }

  if whole > 0 and share * whole > max_product * limit {
    max_product * max(limit, 0) / whole
  } else {
    share
  }
}

// It has the least opacity that will do, as a fit's light and shade have.
fn effect_paint(effect: Effect, products: [Int; 3]) -> Pixel {
  claim opacity(result) > 0 and every c in 0..3 { has_product(result, effect, c, products[c]) }

  alpha = max(max(products[0], max(products[1], products[2])).ceil_div(255), 1)
  rgba(
    effect_color(effect, products[0], i32(alpha)),
    effect_color(effect, products[1], i32(alpha)),
    effect_color(effect, products[2], i32(alpha)),
    i32(alpha),
  )
}

inline fn effect_color(effect: Effect, wanted: Int, alpha: Level) -> Level {
  require wanted >= 0, alpha > 0
  claim (product(effect, result, alpha) - wanted).abs() <= 127

  strength(effect, i32((wanted + alpha / 2) / alpha))
}

// Each copy asks for some ink over the effect. This gives the color that's midway between them.
fn color_over(looks: [Look], effect: Effect, lower: Pixel, c: Channel, through: Through) -> Level {
  claim every room: Room {
    if leaves_color(looks, effect, lower, c, through, room) {
      is_color_near(looks, effect, lower, c, through, room, result)
    }
  }

  var least = max_product, most = -max_product
  for i, look in looks {
    invariant every own in looks[..i] { least <= ink_over(own, effect, lower, c, through) <= most }
    invariant if i == 0 {
      least == max_product and most == -max_product
    } else {
      (any own in looks { least == ink_over(own, effect, lower, c, through) })
        and any own in looks { most == ink_over(own, effect, lower, c, through) }
    }

    under = effect.mix(level(lower, c), opacity(lower), level(look.background, c))
    ink = flat_in(look, c) - through * under
    (least, most) = (min(least, ink), max(most, ink))
  }

  midway(least, most, through)
}

inline fn midway(least: Int, most: Int, through: Through) -> Level {
  claim every room: Room {
    if are_near(least, most, through, room) and are_near(most, least, through, room) {
      most - room - 382 <= (255 - through) * result <= least + room + 382
    }
  }

  alpha = 255 - through
  i32((least + most + alpha).floor_div(2 * alpha).clamp(0, 255))
}
