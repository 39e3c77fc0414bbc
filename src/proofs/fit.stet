// The plain fit's own steps, with recursion in place of its loops, so that claims can name each
// stage.
part of fit

pub spec fn fitted(blend: Blend, looks: [Look]) -> Pixel {
  opaque

  match blend {
    :normal => normal_paint(means_of(looks), slope_of(looks, 3))
    :add => add_paint(light_of(looks, 0), light_of(looks, 1), light_of(looks, 2))
    :multiply => multiply_paint(totals_of(looks, 0), totals_of(looks, 1), totals_of(looks, 2))
  }
}

pub spec fn totals_of(looks: [Look], c: Channel) -> Totals {
  last = looks.last() else return Totals {}
  totals_of(looks[..looks.size - 1], c).plus(tone_of(last, c))
}

pub spec fn share_of(looks: [Look]) -> F32 { 1.0 / F32(Size.of(looks.size) else 0) }

pub spec fn means_of(looks: [Look]) -> Means {
  share = share_of(looks)
  Means {
    red: totals_of(looks, 0).mean(share),
    green: totals_of(looks, 1).mean(share),
    blue: totals_of(looks, 2).mean(share),
  }
}

pub spec fn line_of(looks: [Look], means: Means, share: F32) -> Line {
  last = looks.last() else return Line {}
  line_of(looks[..looks.size - 1], means, share).plus(last, means, share)
}

pub spec fn whole_line_of(looks: [Look]) -> Line {
  line_of(looks, means_of(looks), share_of(looks))
}

pub spec fn next_slope(line: Line, means: Means, through: F32) -> F32 {
  opaque

  line.constrained_slope(means, through)
}

// The slope after so many rounds of constraining.
pub spec fn slope_of(looks: [Look], rounds: Int) -> F32 {
  if rounds <= 0 { return whole_line_of(looks).slope() }
  next_slope(whole_line_of(looks), means_of(looks), slope_of(looks, rounds - 1))
}

pub spec fn gains_of(looks: [Look], c: Channel, roomy: F32) -> Gains {
  last = looks.last() else return Gains {}
  gains_of(looks[..looks.size - 1], c, roomy).plus(tone_of(last, c), roomy)
}

pub spec fn light_of(looks: [Look], c: Channel) -> F32 {
  gains = gains_of(looks, c, 255.0 + totals_of(looks, c).least)
  gains.total / gains.count
}
