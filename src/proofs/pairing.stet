// Why the search finds paint wherever some pair is exact. Call that pair the truth. The share
// that's found is no more than the truth's, so the effect that's found leaves every copy asking for
// nearly the same ink.
part of pairing

// Room for both roundings of exact paint, and no more than the widest slack gives.
type Room = Int where 255 <= it <= 65_280

spec fn rise_of(low: Look, high: Look, c: Channel) -> Int { flat_in(high, c) - flat_in(low, c) }

spec fn run_of(low: Look, high: Look, c: Channel) -> Int { under_in(high, c) - under_in(low, c) }

spec fn is_steep_enough(low: Look, high: Look, c: Channel, through: Int, room: Int) -> Bool {
  run_of(low, high, c) <= 0 or rise_of(low, high, c) - 2 * room <= through * run_of(low, high, c)
}

spec fn explains_rise(low: Look, high: Look, through: Int, room: Int) -> Bool {
  every c in 0..3 { is_steep_enough(low, high, c, through, room) }
}

spec fn explains_rises_from(lows: [Look], highs: [Look], through: Int, room: Int) -> Bool {
  every low in lows {
    every high in highs { explains_rise(low, high, through, room) }
  }
}

spec fn explains_rises(looks: [Look], through: Int, room: Int) -> Bool {
  explains_rises_from(looks, looks, through, room)
}

// One channel of the truth. `amount` is the light in levels, or the share that the shade leaves.
spec data Truth { through: Through, ink: Int, amount: Int }

spec fn truth_in(coat: Coat, effect: Effect, c: Channel) -> Truth {
  own = product(effect, level(coat.lower, c), opacity(coat.lower))
  Truth {
    through: (255 - Int(opacity(coat.upper))).clamp(1, 254),
    ink: Int(opacity(coat.upper)) * level(coat.upper, c),
    amount: if effect is :add { (own + 127) / 255 } else { max_product - own },
  }
}

spec fn lit(look: Look, c: Channel, light: Int) -> Int { min(under_in(look, c) + light, 255) }

spec fn Truth.gives(self, look: Look, effect: Effect, c: Channel) -> Bool {
  0 <= @ink <= 255 * (255 - @through)
    and 0 <= @amount
    and if effect is :add {
      @amount <= 255 and (@ink + @through * lit(look, c, @amount) - flat_in(look, c)).abs() <= 255
    } else {
      @amount <= max_product
        and (max_product * (@ink - flat_in(look, c)) + @through * @amount * under_in(look, c)).abs()
          <= max_product * 255
    }
}

proof fn truth_gives(coat: Coat, look: Look, effect: Effect, c: Channel) {
  require 0 < opacity(coat.upper) < 255
  require distance(stacked_on(look.background, effect, coat), look.flat) <= 0
  claim truth_in(coat, effect, c).gives(look, effect, c)

  truth = truth_in(coat, effect, c)
  under = effect.mix(level(coat.lower, c), opacity(coat.lower), level(look.background, c))
  prove level(look.flat, c) == Blend.normal.mix(level(coat.upper, c), opacity(coat.upper), under)
  prove (truth.ink + truth.through * under - flat_in(look, c)).abs() <= 127
  if effect is :multiply {
    miss = max_product * under - truth.amount * under_in(look, c)
    prove miss.abs() <= 32_512
    prove (truth.through * miss).abs() <= 254 * 32_512
  }
}

// The truth is as steep as any two copies are.
proof fn truth_is_steep(
  truth: Truth,
  low: Look,
  high: Look,
  effect: Effect,
  c: Channel,
  room: Room,
) {
  require truth.gives(low, effect, c), truth.gives(high, effect, c)
  claim is_steep_enough(low, high, c, truth.through, room)
}

spec fn is_reached(look: Look, effect: Effect, c: Channel, through: Int, room: Int) -> Bool {
  ink = flat_in(look, c) - through * under_in(look, c)
  if effect is :add { ink >= -room } else { ink <= 255 * (255 - through) + room }
}

spec fn are_reached(looks: [Look], effect: Effect, through: Int, room: Int) -> Bool {
  every look in looks {
    every c in 0..3 { is_reached(look, effect, c, through, room) }
  }
}

proof fn truth_is_in_reach(
  truth: Truth,
  look: Look,
  effect: Effect,
  c: Channel,
  through: Through,
  room: Room,
) {
  require truth.gives(look, effect, c), through <= truth.through
  claim is_reached(look, effect, c, through, room)
}

// Whether one color can come near the inks that two copies ask for.
spec fn are_near(a: Int, b: Int, through: Int, room: Int) -> Bool {
  (a - b).abs() <= 2 * room + 510 and -room - 382 <= a <= 255 * (255 - through) + room + 382
}

spec fn ink_over(look: Look, effect: Effect, lower: Pixel, c: Channel, through: Int) -> Int {
  flat_in(look, c)
    - through * effect.mix(level(lower, c), opacity(lower), level(look.background, c))
}

spec fn leaves_color(
  looks: [Look],
  effect: Effect,
  lower: Pixel,
  c: Channel,
  through: Int,
  room: Int,
) -> Bool {
  every a in looks {
    every b in looks {
      are_near(
        ink_over(a, effect, lower, c, through),
        ink_over(b, effect, lower, c, through),
        through,
        room,
      )
    }
  }
}

spec fn is_bright_enough(look: Look, c: Channel, through: Int, room: Int, light: Int) -> Bool {
  through * (under_in(look, c) + light) >= flat_in(look, c) - room - 255 * (255 - through)
}

spec fn clips_enough(
  low: Look,
  high: Look,
  c: Channel,
  through: Int,
  room: Int,
  light: Int,
) -> Bool {
  (rise, run) = (rise_of(low, high, c), run_of(low, high, c))
  run <= 0
    or rise + 2 * room >= through * run
    or through * (255 - under_in(low, c) - light) <= rise + 2 * room
}

spec fn has_light_for(
  low: Look,
  high: Look,
  c: Channel,
  through: Int,
  room: Int,
  light: Int,
) -> Bool {
  is_bright_enough(low, c, through, room, light)
    and clips_enough(low, high, c, through, room, light)
}

spec fn has_light(
  lows: [Look],
  highs: [Look],
  c: Channel,
  through: Int,
  room: Int,
  light: Int,
) -> Bool {
  every low in lows {
    every high in highs { has_light_for(low, high, c, through, room, light) }
  }
}

spec fn is_least_light(looks: [Look], c: Channel, through: Int, room: Int, light: Int) -> Bool {
  0 <= light <= 255
    and (light == 255 or has_light(looks, looks, c, through, room, light))
    and (light == 0 or not has_light(looks, looks, c, through, room, light - 1))
}

// A copy that needs this much light is just short of clipping, or further, in the truth too.
spec fn Truth.needs(self, look: Look, c: Channel, through: Int, light: Int) -> Bool {
  through * (256 - under_in(look, c) - light) > @ink + 255 * @through - flat_in(look, c) + 255
}

proof fn lack_is_need(
  truth: Truth,
  low: Look,
  high: Look,
  c: Channel,
  through: Through,
  room: Room,
  light: Int,
) {
  require truth.gives(low, :add, c), truth.gives(high, :add, c), through <= truth.through
  claim has_light_for(low, high, c, through, room, light - 1) or truth.needs(low, c, through, light)
}

proof fn light_is_not_too_much(
  truth: Truth,
  needy: Look,
  low: Look,
  high: Look,
  c: Channel,
  through: Through,
  room: Room,
  light: Int,
) {
  require truth.gives(needy, :add, c), truth.gives(low, :add, c), truth.gives(high, :add, c)
  require through <= truth.through, 0 <= light <= 255
  require light == 0 or truth.needs(needy, c, through, light)
  require is_steep_enough(low, high, c, through, room),
    is_steep_enough(low, needy, c, through, room)
  claim through * lit(low, c, light) <= flat_in(low, c) + room
  claim run_of(low, high, c) < 0
    or rise_of(low, high, c) - 2 * room <= through * (lit(high, c, light) - lit(low, c, light) + 1)

  prove light <= truth.amount

  product_grows(through, lit(low, c, light), truth.through, lit(low, c, truth.amount))

  // Where this light clips only the higher copy, the needy one shows that there's room for the
  // rise.
  if run_of(low, high, c) >= 0
      and lit(low, c, truth.amount) < 255
      and under_in(high, c) + light > 255 {
    if run_of(low, needy, c) <= 0 { mul_monotonic(through, truth.through, run_of(needy, low, c)) }
    prove rise_of(low, needy, c) - 2 * room <= through * run_of(low, needy, c)
  }
}

proof fn light_is_enough(
  truth: Truth,
  low: Look,
  high: Look,
  c: Channel,
  through: Through,
  room: Room,
  light: Int,
) {
  require truth.gives(low, :add, c), truth.gives(high, :add, c), 0 <= light <= 255
  require light == 255 or has_light_for(low, high, c, through, room, light)
  claim flat_in(low, c) - through * lit(low, c, light) <= 255 * (255 - through) + room
  claim run_of(low, high, c) < 0
    or through * (lit(high, c, light) - lit(low, c, light)) <= rise_of(low, high, c) + 2 * room
}

// Whether the paint's product in this channel is as near to the wanted one as its opacity allows.
spec fn has_product(paint: Pixel, effect: Effect, c: Channel, wanted: Int) -> Bool {
  (product(effect, level(paint, c), opacity(paint)) - wanted).abs() <= 127
}

proof fn light_leaves_color(
  truth: Truth,
  looks: [Look],
  lower: Pixel,
  c: Channel,
  through: Through,
  room: Room,
  light: Int,
) {
  require every look in looks { truth.gives(look, :add, c) }
  require through <= truth.through, explains_rises(looks, through, room)
  require is_least_light(looks, c, through, room, light), has_product(lower, :add, c, 255 * light)
  claim leaves_color(looks, :add, lower, c, through, room)

  prove every low in looks {
    every high in looks {
      has_light_for(low, high, c, through, room, light - 1) or truth.needs(low, c, through, light)
    }
  } by {
    lack_is_need(truth, low, high, c, through, room, light)
  }

  if looks.first_where(own => light == 0 or truth.needs(own, c, through, light)) is some(needy) {
    prove every a in looks {
      every b in looks {
        are_near(
          ink_over(a, :add, lower, c, through),
          ink_over(b, :add, lower, c, through),
          through,
          room,
        )
      }
    } by {
      light_is_not_too_much(truth, needy, a, b, c, through, room, light)
      light_is_not_too_much(truth, needy, b, a, c, through, room, light)
      light_is_enough(truth, a, b, c, through, room, light)
      light_is_enough(truth, b, a, c, through, room, light)
    }
  }
}

// Whether so much of `whole` is within the limit, as `capped` would have it.
spec fn is_capped(share: Int, whole: Int, limit: Int) -> Bool {
  whole <= 0 or share * whole <= max_product * max(limit, 0)
}

spec fn is_flat_enough(
  low: Look,
  high: Look,
  c: Channel,
  through: Int,
  room: Int,
  share: Int,
) -> Bool {
  is_capped(share, through * run_of(low, high, c), rise_of(low, high, c) + 2 * room)
}

spec fn has_shade_for(
  low: Look,
  high: Look,
  c: Channel,
  through: Int,
  room: Int,
  share: Int,
) -> Bool {
  is_capped(share, through * under_in(low, c), flat_in(low, c) + room)
    and is_flat_enough(low, high, c, through, room, share)
}

spec fn has_shade(
  lows: [Look],
  highs: [Look],
  c: Channel,
  through: Int,
  room: Int,
  share: Int,
) -> Bool {
  every low in lows {
    every high in highs { has_shade_for(low, high, c, through, room, share) }
  }
}

spec fn is_most_unshaded(looks: [Look], c: Channel, through: Int, room: Int, share: Int) -> Bool {
  0 <= share <= max_product
    and has_shade(looks, looks, c, through, room, share)
    and (share == max_product or not has_shade(looks, looks, c, through, room, share + 1))
}

// Shade is only as strong as it has to be, so with the normal paint it's as steep as the truth.
proof fn shade_is_not_too_much(
  truth: Truth,
  low: Look,
  high: Look,
  c: Channel,
  through: Through,
  room: Room,
  share: Int,
) {
  require truth.gives(low, :multiply, c), truth.gives(high, :multiply, c)
  claim has_shade_for(low, high, c, through, room, share + 1)
    or through * (share + 1) > truth.through * truth.amount

  (own, slope) = (through * (share + 1), truth.through * truth.amount)
  if own <= slope {
    mul_monotonic(own, slope, under_in(low, c))
    if run_of(low, high, c) > 0 { mul_monotonic(own, slope, run_of(low, high, c)) }
  }
}

// The ink that a copy asks for if the shade isn't rounded, times 65,025.
spec fn fine_ink(look: Look, c: Channel, through: Int, share: Int) -> Int {
  max_product * flat_in(look, c) - through * share * under_in(look, c)
}

proof fn shade_is_right(
  truth: Truth,
  low: Look,
  high: Look,
  c: Channel,
  through: Through,
  room: Room,
  share: Int,
) {
  require truth.gives(low, :multiply, c), truth.gives(high, :multiply, c)
  require through <= truth.through, 0 <= share, has_shade_for(low, high, c, through, room, share)
  require share == max_product or through * (share + 1) > truth.through * truth.amount
  require is_steep_enough(low, high, c, through, room)

  spec ink = fine_ink(low, c, through, share)
  claim -max_product * room <= ink <= max_product * (255 * (255 - through) + room + 1)
  claim run_of(low, high, c) < 0
    or (fine_ink(high, c, through, share) - ink).abs() <= max_product * (2 * room + 1)

  (own, slope, run) = (through * share, truth.through * truth.amount, run_of(low, high, c))
  if run >= 0 { mul_nonnegative(slope, run) }
  if share != max_product {
    mul_monotonic(slope, own + 254, under_in(low, c))
    if run >= 0 { mul_monotonic(slope, own + 254, run) }
  }
}

proof fn shade_is_rounded(look: Look, lower: Pixel, c: Channel, through: Through, share: Int) {
  require has_product(lower, :multiply, c, max_product - share)
  claim (
    max_product * ink_over(look, :multiply, lower, c, through) - fine_ink(look, c, through, share)
  ).abs() <= max_product * 254

  left = max_product - product(:multiply, level(lower, c), opacity(lower))
  shaded = Blend.multiply.mix(level(lower, c), opacity(lower), level(look.background, c))
  prove ((left - share) * under_in(look, c)).abs() <= 127 * 255
  miss = max_product * shaded - share * under_in(look, c)
  prove (through * miss).abs() <= 254 * max_product
}

proof fn shade_leaves_color(
  truth: Truth,
  looks: [Look],
  lower: Pixel,
  c: Channel,
  through: Through,
  room: Room,
  share: Int,
) {
  require every look in looks { truth.gives(look, :multiply, c) }
  require through <= truth.through, explains_rises(looks, through, room)
  require is_most_unshaded(looks, c, through, room, share)
  require has_product(lower, :multiply, c, max_product - share)
  claim leaves_color(looks, :multiply, lower, c, through, room)

  prove every low in looks {
    every high in looks {
      has_shade_for(low, high, c, through, room, share + 1)
        or through * (share + 1) > truth.through * truth.amount
    }
  } by {
    shade_is_not_too_much(truth, low, high, c, through, room, share)
  }

  prove every a in looks {
    every b in looks {
      are_near(
        ink_over(a, :multiply, lower, c, through),
        ink_over(b, :multiply, lower, c, through),
        through,
        room,
      )
    }
  } by {
    shade_is_right(truth, a, b, c, through, room, share)
    shade_is_right(truth, b, a, c, through, room, share)
    shade_is_rounded(a, lower, c, through, share)
    shade_is_rounded(b, lower, c, through, share)
  }
}

spec fn is_least_product(
  looks: [Look],
  effect: Effect,
  c: Channel,
  through: Int,
  room: Int,
  wanted: Int,
) -> Bool {
  opaque

  if effect is :add {
    wanted % 255 == 0 and is_least_light(looks, c, through, room, wanted / 255)
  } else {
    is_most_unshaded(looks, c, through, room, max_product - wanted)
  }
}

// What least_through finds.
spec fn is_least_through(looks: [Look], room: Int, through: Int) -> Bool {
  every other: Through {
    if explains_rises(looks, other, room) {
      through <= other and explains_rises(looks, through, room)
    }
  }
}

proof fn truth_allows_share(
  coat: Coat,
  looks: [Look],
  effect: Effect,
  through: Through,
  room: Room,
) {
  require is_exact_pair(coat, looks, effect), is_least_through(looks, room, through)
  claim through <= 255 - opacity(coat.upper) and explains_rises(looks, through, room)
  claim every look in looks {
    every c in 0..3 { truth_in(coat, effect, c).gives(look, effect, c) }
  }

  claim are_reached(looks, effect, through, room)

  prove every low in looks {
    every high in looks {
      every c in 0..3 {
        is_steep_enough(low, high, c, 255 - opacity(coat.upper), room)
      }
    }
  } by {
    truth_gives(coat, high, effect, c)
    truth_is_steep(truth_in(coat, effect, c), low, high, effect, c, room)
  }

  prove explains_rises(looks, 255 - opacity(coat.upper), room)
  prove every look in looks {
    every c in 0..3 { is_reached(look, effect, c, through, room) }
  } by {
    truth_is_in_reach(truth_in(coat, effect, c), look, effect, c, through, room)
  }
}

proof fn effect_leaves_color(
  coat: Coat,
  looks: [Look],
  effect: Effect,
  lower: Pixel,
  c: Channel,
  through: Through,
  room: Room,
  wanted: Int,
) {
  require is_exact_pair(coat, looks, effect), is_least_through(looks, room, through)
  require is_least_product(looks, effect, c, through, room, wanted),
    has_product(lower, effect, c, wanted)
  claim leaves_color(looks, effect, lower, c, through, room)

  truth_allows_share(coat, looks, effect, through, room)
  if effect is :add {
    light_leaves_color(truth_in(coat, effect, c), looks, lower, c, through, room, wanted / 255)
  } else {
    shade_leaves_color(
      truth_in(coat, effect, c),
      looks,
      lower,
      c,
      through,
      room,
      max_product - wanted,
    )
  }
}

spec fn is_color_near(
  looks: [Look],
  effect: Effect,
  lower: Pixel,
  c: Channel,
  through: Int,
  room: Int,
  color: Level,
) -> Bool {
  every look in looks {
    ((255 - through) * color - ink_over(look, effect, lower, c, through)).abs() <= room + 382
  }
}

proof fn near_colors_reproduce(
  looks: [Look],
  effect: Effect,
  coat: Coat,
  through: Through,
  slack: Slack,
) {
  require opacity(coat.upper) == 255 - through
  require every c in 0..3 {
    is_color_near(looks, effect, coat.lower, c, through, 255 * slack / 2, level(coat.upper, c))
  }

  claim stack_reproduces(looks, effect, coat, (slack + 3) / 2)

  prove every look in looks {
    every c in 0..3 {
      Int(level(stacked_on(look.background, effect, coat), c) - level(look.flat, c)).abs()
        <= (slack + 3) / 2
    }
  } by {
    prove (
      (255 - through) * level(coat.upper, c) - ink_over(look, effect, coat.lower, c, through)
    ).abs() <= 255 * slack / 2 + 382
  }
}
