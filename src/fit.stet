// Solves for the color and opacity of one pixel. This is the plain version of solver.stet.
//
// A fit only proposes paint. Whether that paint reproduces the copies is measured afterward, in
// exact integers (measure.stet), so rounding here can't make a pixel count as recovered wrongly.
part proofs/fit

import ./blend { Blend }
import ./pixel { Channel, Level, Pixel, level, rgba }
import ./rules { Look }

// The paint that best explains the copies, if it was laid on in this style.
pub fn fit_pixel(blend: Blend, looks: [Look]) -> Pixel {
  require looks.size > 0
  claim result == fitted(blend, looks)

  totals = [add_up(looks, 0), add_up(looks, 1), add_up(looks, 2)]
  match blend {
    :normal => fit_normal(looks, totals)
    :add => add_paint(
      light_in(looks, 0, totals[0]),
      light_in(looks, 1, totals[1]),
      light_in(looks, 2, totals[2]),
    )
    :multiply => multiply_paint(totals[0], totals[1], totals[2])
  }
}

// One channel of a copy, and of its background.
pub data Tone { flat: F32, under: F32 }

pub fn tone_of(look: Look, c: Channel) -> Tone {
  Tone { flat: F32(level(look.flat, c)), under: F32(level(look.background, c)) }
}

// One channel, over all the copies. `least` is the largest gain over a background, negated.
pub data Totals {
  flat: F32 = 0.0,
  under: F32 = 0.0,
  least: F32 = 0.0,
  rise: F32 = 0.0,
  run: F32 = 0.0,
}

pub fn Totals.plus(self, tone: Tone) -> Totals {
  loss = tone.under - tone.flat
  Totals {
    flat: @flat + tone.flat,
    under: @under + tone.under,
    least: if @least < loss { @least } else { loss },
    rise: tone.under.mul_add(loss, @rise),
    run: tone.under.mul_add(tone.under, @run),
  }
}

pub fn Totals.mean(self, share: F32) -> Tone { Tone { flat: @flat * share, under: @under * share } }

fn add_up(looks: [Look], c: Channel) -> Totals {
  claim identical(result, totals_of(looks, c))

  var totals = Totals {}
  for look in looks { totals = totals.plus(tone_of(look, c)) }

  totals
}

pub data Means { red: Tone, green: Tone, blue: Tone }

// flat = ink + through * background, where `through` is 1 - opacity and `ink` is opacity * color.
// That's a least-squares line for each channel, and the three lines share their slope.
fn fit_normal(looks: [Look], totals: [Totals; 3]) -> Pixel {
  proved require identical(totals[0], totals_of(looks, 0))
    and identical(totals[1], totals_of(looks, 1))
    and identical(totals[2], totals_of(looks, 2))
  claim result == normal_paint(means_of(looks), slope_of(looks, 3))

  share = 1.0 / F32(looks.size)
  means = Means {
    red: totals[0].mean(share),
    green: totals[1].mean(share),
    blue: totals[2].mean(share),
  }

  var line = Line {}
  for i, look in looks {
    invariant identical(line, line_of(looks[..i], means, share))

    line = line.plus(look, means, share)
  }

  // That slope may need a color below black or above white. Constraining those channels and solving
  // again can only lower the slope, and so free some of them. Three rounds reach the best fit.
  var through = line.slope()
  prove identical(means, means_of(looks)) and identical(line, whole_line_of(looks))
  for round in 0..3 {
    invariant identical(through, slope_of(looks, round))

    through = line.constrained_slope(means, through)
  }

  normal_paint(means, through)
}

// Starting above zero gives equal backgrounds a slope of 0, and not one of 0 / 0.
pub data Line { rise: F32 = 0.0, run: F32 = 1e-6 }

pub fn Line.slope(self) -> F32 { (@rise / @run).clamp(0.0, 1.0) }

// Adds one copy's share of the covariance, and of the backgrounds' variance.
pub fn Line.plus(self, look: Look, means: Means, share: F32) -> Line {
  @plus_channel(tone_of(look, 0), means.red, share)
    .plus_channel(tone_of(look, 1), means.green, share)
    .plus_channel(tone_of(look, 2), means.blue, share)
}

pub fn Line.plus_channel(self, tone: Tone, mean: Tone, share: F32) -> Line {
  offset = tone.under - mean.under
  Line {
    rise: @rise + share * offset * (tone.flat - mean.flat),
    run: @run + share * offset * offset,
  }
}

pub fn Line.constrained_slope(self, means: Means, through: F32) -> F32 {
  @constrained(means.red, through)
    .constrained(means.green, through)
    .constrained(means.blue, through)
    .slope()
}

pub fn Line.constrained(self, mean: Tone, through: F32) -> Line {
  @constrained_at_end(mean.flat, mean.under, through)
    .constrained_at_end(255.0 - mean.flat, 255.0 - mean.under, through)
}

// `flat` and `under` are a channel's mean distances from black, or from white. If the line would
// need ink beyond that end, this adds the terms that hold it there.
pub fn Line.constrained_at_end(self, flat: F32, under: F32, through: F32) -> Line {
  if through * under > flat {
    Line { rise: @rise + under * flat, run: @run + under * under }
  } else {
    self
  }
}

pub fn normal_paint(means: Means, through: F32) -> Pixel {
  alpha = nearest_level(255.0 - 255.0 * through)
  rounded_through = 1.0 - F32(alpha) / 255.0
  gain = color_per_ink(alpha)
  rgba(
    nearest_level(gain * (means.red.flat - rounded_through * means.red.under)),
    nearest_level(gain * (means.green.flat - rounded_through * means.green.under)),
    nearest_level(gain * (means.blue.flat - rounded_through * means.blue.under)),
    alpha,
  )
}

// flat = min(background + light, 255). The light is the mean gain of the copies that didn't clip.
fn light_in(looks: [Look], c: Channel, totals: Totals) -> F32 {
  proved require identical(totals, totals_of(looks, c))
  claim identical(result, light_of(looks, c))

  var gains = Gains {}
  for i, look in looks {
    invariant identical(gains, gains_of(looks[..i], c, 255.0 + totals.least))

    gains = gains.plus(tone_of(look, c), 255.0 + totals.least)
  }

  gains.total / gains.count
}

pub data Gains { total: F32 = 0.0, count: F32 = 0.0 }

// A copy counts if its background has room for the largest gain. Testing the copy for 255 would
// be fooled by one level of noise. The copy that gained most always counts, so there's one.
pub fn Gains.plus(self, tone: Tone, roomy: F32) -> Gains {
  if tone.under <= roomy {
    Gains { total: @total + (tone.flat - tone.under), count: @count + 1.0 }
  } else {
    self
  }
}

pub fn add_paint(red_light: F32, green_light: F32, blue_light: F32) -> Pixel {
  (red, green, blue, alpha) = with_least_opacity(red_light, green_light, blue_light)
  rgba(red, green, blue, alpha)
}

// background - flat = shade * background, which is a least-squares line through the origin.
pub fn multiply_paint(reds: Totals, greens: Totals, blues: Totals) -> Pixel {
  // Shade can't be seen in a channel that's black in every background. A slight pull toward the
  // other channels settles it, or a gray shadow over red and over blue would come out green.
  gray = (reds.rise + greens.rise + blues.rise) / (reds.run + greens.run + blues.run + 1.0)
  (red, green, blue, alpha) = with_least_opacity(
    255.0 * (reds.rise + gray) / (reds.run + 1.0),
    255.0 * (greens.rise + gray) / (greens.run + 1.0),
    255.0 * (blues.rise + gray) / (blues.run + 1.0),
  )
  rgba(255 - red, 255 - green, 255 - blue, alpha)
}

// Copies only show light or shade as strength times opacity. This splits those products, with the
// least opacity that will do, so that the layer fades to transparent as its effect does.
fn with_least_opacity(red: F32, green: F32, blue: F32) -> (Level, Level, Level, Level) {
  most = if green > blue { green } else { blue }
  alpha = nearest_level(if red > most { red } else { most })
  gain = color_per_ink(alpha)
  (nearest_level(gain * red), nearest_level(gain * green), nearest_level(gain * blue), alpha)
}

fn color_per_ink(alpha: Level) -> F32 {
  if alpha == 0 { 0.0 } else { 255.0 / F32(alpha) }
}

fn nearest_level(value: F32) -> Level { i32((value + 0.5).to_int_clamped(0, 255)) }
