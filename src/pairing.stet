// Finds paint for both layers of a stack, at a pixel that neither explains by itself.
//
// Normal paint lets a share of what's under it through, and no effect widens the gap between two
// backgrounds. So the steepest rise between two copies shows the least share that can do, and if
// any share can, that one can too. Each channel then gets the weakest effect that it needs, and the
// color that's left over. Amounts here are in 255ths of a level.
import ./blend { Blend }
import ./pixel { Channel, Level, Pixel, distance, level, opacity, rgba, squared_distance }
import ./products { max_product, strength }
import ./rules { Look, stack_error, stack_reproduces }
import ./style { Coat, Effect }

// Paint in both layers, the most levels by which it misses a copy, and its squared error.
pub data Pairing { coat: Coat, worst: Level, error: Int }

// Whether both layers show, and it was truly measured on these copies.
pub spec fn Pairing.is_of(self, looks: [Look], effect: Effect) -> Bool {
  opacity(@coat.lower) > 0
    and 0 < opacity(@coat.upper) < 255
    and stack_reproduces(looks, effect, @coat, @worst)
    and @error == stack_error(looks, effect, @coat)
}

// How far a copy may be from what the layers give before rounding, in half levels.
type Slack = Int where 1 <= it <= 512

// 255 minus the normal paint's opacity. It's neither solid nor clear, so both layers show.
type Through = Int where 1 <= it <= 254

pub fn find_pairing(looks: [Look], effect: Effect, tolerance: Level) -> Pairing? {
  claim if result is some(own) { own.is_of(looks, effect) and own.worst <= tolerance }

  // Most pixels that get here are of the other stack, and fail however much slack they're given.
  widest = 2 * Int(tolerance) + 2
  if pairing_with(looks, effect, widest) is none { return none }

  // The paint uses up its slack, so a little is tried first, and a bit under the tolerance last.
  var slack = 1
  while slack < widest {
    if pairing_with(looks, effect, slack) is some(own) and own.worst <= tolerance { return own }
    slack = max(min((3 * slack + 1) / 2, widest - 3), slack + 1)
  }

  none
}

// The paint misses by no more than this slack and rounding can explain.
fn pairing_with(looks: [Look], effect: Effect, slack: Slack) -> Pairing? {
  claim if result is some(own) { own.is_of(looks, effect) and own.worst <= (slack + 3) / 2 }

  room = 255 * slack / 2
  through = least_through(looks, room)
  if not is_in_reach(looks, effect, through, room) { return none }

  lower = effect_paint(
    effect,
    least_product(looks, effect, 0, through, room),
    least_product(looks, effect, 1, through, room),
    least_product(looks, effect, 2, through, room),
  )
  upper = rgba(
    color_over(looks, effect, lower, 0, through),
    color_over(looks, effect, lower, 1, through),
    color_over(looks, effect, lower, 2, through),
    i32(255 - through),
  )

  own = measure(looks, effect, Coat { lower, upper })
  if own.worst <= (slack + 3) / 2 { own } else { none }
}

// Light can't help where a copy is too dark for black paint, nor shade where one is too light for
// white. This only saves time.
fn is_in_reach(looks: [Look], effect: Effect, through: Through, room: Int) -> Bool {
  for look in looks {
    for c in 0..3 {
      ink = flat_in(look, c) - through * under_in(look, c)
      is_beyond = if effect is :add { ink < -room } else { ink > 255 * (255 - through) + room }
      if is_beyond { return false }
    }
  }

  true
}

fn measure(looks: [Look], effect: Effect, coat: Coat) -> Pairing {
  claim result.coat == coat and result.error == stack_error(looks, effect, coat)
  claim every levels: Level {
    stack_reproduces(looks, effect, coat, levels) == (result.worst <= levels)
  }

  var own = Pairing { coat, worst: 0, error: 0 }
  for look in looks {
    redone = Blend.normal.flatten(coat.upper, effect.flatten(coat.lower, look.background))
    own.worst = max(own.worst, distance(redone, look.flat))
    own.error += squared_distance(redone, look.flat)
  }

  own
}

inline fn flat_in(look: Look, c: Channel) -> Int { 255 * Int(level(look.flat, c)) }

inline fn under_in(look: Look, c: Channel) -> Int { level(look.background, c) }

fn least_through(looks: [Look], room: Int) -> Through {
  var through = 1
  for low in looks {
    for high in looks {
      for c in 0..3 {
        (rise, run) = (flat_in(high, c) - flat_in(low, c), under_in(high, c) - under_in(low, c))
        if run > 0 and rise - 2 * room > through * run { through = (rise - 2 * room).ceil_div(run) }
      }
    }
  }

  min(through, 254)
}

// The weakest effect that a channel needs, as the product of its opacity and its strength.
fn least_product(looks: [Look], effect: Effect, c: Channel, through: Through, room: Int) -> Int {
  if effect is :add {
    255 * least_light(looks, c, through, room)
  } else {
    max_product - most_unshaded(looks, c, through, room)
  }
}

// In levels.
fn least_light(looks: [Look], c: Channel, through: Through, room: Int) -> Int {
  var light = 0
  for low in looks {
    // Light has to supply what even white paint can't.
    lacking = flat_in(low, c) - room - 255 * (255 - through)
    light = max(light, lacking.ceil_div(through) - under_in(low, c))

    // If another copy rises too little from this one, the light has clipped there.
    for high in looks {
      (rise, run) = (flat_in(high, c) - flat_in(low, c), under_in(high, c) - under_in(low, c))
      if run > 0 and rise + 2 * room < through * run {
        light = max(light, 255 - under_in(low, c) - (rise + 2 * room).floor_div(through))
      }
    }
  }

  min(light, 255)
}

// The share of the background that the shade leaves, in 65,025ths.
fn most_unshaded(looks: [Look], c: Channel, through: Through, room: Int) -> Int {
  var share = max_product
  for low in looks {
    // Shade has to take away what even black paint can't.
    share = capped(share, through * under_in(low, c), flat_in(low, c) + room)

    // It also has to flatten the backgrounds' rise to the copies'.
    for high in looks {
      (rise, run) = (flat_in(high, c) - flat_in(low, c), under_in(high, c) - under_in(low, c))
      share = capped(share, through * run, rise + 2 * room)
    }
  }

  share
}

// Lowers the share until that much of `whole` is within the limit, or there's none left.
inline fn capped(share: Int, whole: Int, limit: Int) -> Int {
  if whole > 0 and share * whole > max_product * limit {
    max_product * max(limit, 0) / whole
  } else {
    share
  }
}

// It has the least opacity that will do, as a fit's light and shade have.
fn effect_paint(effect: Effect, red: Int, green: Int, blue: Int) -> Pixel {
  alpha = max(max(red, max(green, blue)).ceil_div(255), 1)
  rgba(
    strength(effect, i32((red + alpha / 2) / alpha)),
    strength(effect, i32((green + alpha / 2) / alpha)),
    strength(effect, i32((blue + alpha / 2) / alpha)),
    i32(alpha),
  )
}

// Each copy asks for some ink over the effect. This gives the color that's midway between them.
fn color_over(looks: [Look], effect: Effect, lower: Pixel, c: Channel, through: Through) -> Level {
  var least = max_product, most = -max_product
  for look in looks {
    under = effect.mix(level(lower, c), opacity(lower), level(look.background, c))
    ink = flat_in(look, c) - through * under
    (least, most) = (min(least, ink), max(most, ink))
  }

  alpha = 255 - through
  i32((least + most + alpha).floor_div(2 * alpha).clamp(0, 255))
}
