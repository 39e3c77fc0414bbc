// What each lane of the solver's vectors holds, in terms of the plain fit's stages.
part of solver

spec fn looks_at(copies: [Staged], v: VectorIndex, k: Slot) -> [Look] {
  looks_in(copies, v * slots + k)
}

spec fn tone_in(staged: Staged, v: VectorIndex, c: Channel, k: Slot) -> Tone {
  Tone { flat: F32(i32(staged[c][v * slots + k])), under: F32(i32(staged[3 + c][v * slots + k])) }
}

spec fn ChannelSums.totals_at(self, k: Slot) -> Totals {
  Totals { flat: @flat[k], under: @under[k], least: @least[k], rise: @rise[k], run: @run[k] }
}

spec fn ChannelSums.mean_at(self, k: Slot) -> Tone { Tone { flat: @flat[k], under: @under[k] } }

spec fn ChannelSums.are_totals(self, copies: [Staged], v: VectorIndex, c: Channel) -> Bool {
  every k in 0..slots {
    identical(@totals_at(k), totals_of(looks_at(copies, v, k), c))
  }
}

// The same, once `flat` and `under` have been turned into means.
spec fn ChannelSums.are_of(self, copies: [Staged], v: VectorIndex, c: Channel) -> Bool {
  every k in 0..slots {
    identical(@totals_at(k), with_means(looks_at(copies, v, k), c))
  }
}

spec fn with_means(looks: [Look], c: Channel) -> Totals {
  totals = totals_of(looks, c)
  mean = totals.mean(share_of(looks))
  Totals { ..totals, flat: mean.flat, under: mean.under }
}

spec fn Sums.are_of(self, copies: [Staged], v: VectorIndex) -> Bool {
  @red.are_of(copies, v, 0) and @green.are_of(copies, v, 1) and @blue.are_of(copies, v, 2)
}

spec fn Sums.means_at(self, k: Slot) -> Means {
  Means { red: @red.mean_at(k), green: @green.mean_at(k), blue: @blue.mean_at(k) }
}

spec fn Lines.line_at(self, k: Slot) -> Line { Line { rise: @rise[k], run: @run[k] } }

spec fn Lines.are_of(self, copies: [Staged], v: VectorIndex) -> Bool {
  every k in 0..slots {
    identical(@line_at(k), whole_line_of(looks_at(copies, v, k)))
      and identical(@red[k], light_of(looks_at(copies, v, k), 0))
      and identical(@green[k], light_of(looks_at(copies, v, k), 1))
      and identical(@blue[k], light_of(looks_at(copies, v, k), 2))
  }
}

spec fn ChannelGains.gains_at(self, k: Slot) -> Gains {
  Gains { total: @total[k], count: @count[k] }
}

spec fn ChannelGains.are_of(
  self,
  sums: ChannelSums,
  copies: [Staged],
  v: VectorIndex,
  c: Channel,
) -> Bool {
  every k in 0..slots {
    identical(@gains_at(k), gains_of(looks_at(copies, v, k), c, 255.0 + sums.least[k]))
  }
}

spec fn are_slopes(slopes: Floats, copies: [Staged], v: VectorIndex, rounds: Int) -> Bool {
  every k in 0..slots {
    identical(slopes[k], slope_of(looks_at(copies, v, k), rounds))
  }
}

spec fn are_painted(proposals: Proposals, copies: [Staged], v: VectorIndex) -> Bool {
  every k in 0..slots {
    proposals[Int(Blend.normal)][v * slots + k] == fitted(:normal, looks_at(copies, v, k))
      and proposals[Int(Blend.add)][v * slots + k] == fitted(:add, looks_at(copies, v, k))
      and proposals[Int(Blend.multiply)][v * slots + k] == fitted(:multiply, looks_at(copies, v, k))
  }
}

proof fn one_more_look(done: [Staged], staged: Staged, v: VectorIndex, k: Slot, c: Channel) {
  spec looks = looks_at(done + [staged], v, k)
  claim looks.last() == look_in(staged, v * slots + k)
    and looks[..looks.size - 1] == looks_at(done, v, k)
  claim identical(tone_of(look_in(staged, v * slots + k), c), tone_in(staged, v, c, k))
}

// Two slopes that are equal constrain the same channels, even if one is 0 and the other -0.
proof fn settled_slope_stays(looks: [Look], round: Int) {
  require 0 <= round < 3, slope_of(looks, round + 1) == slope_of(looks, round)
  claim identical(slope_of(looks, round + 1), slope_of(looks, 3))

  equal_slopes_constrain_alike(
    whole_line_of(looks),
    means_of(looks),
    slope_of(looks, round + 1),
    slope_of(looks, round),
  )
}

proof fn equal_slopes_constrain_alike(line: Line, means: Means, a: F32, b: F32) {
  require a == b
  claim identical(next_slope(line, means, a), next_slope(line, means, b))

  prove every under: F32 {
    every flat: F32 { (a * under > flat) == (b * under > flat) }
  }
}

proof fn multiply_is_fitted(sums: Sums, copies: [Staged], v: VectorIndex, k: Slot) {
  require sums.are_of(copies, v)
  claim multiply_paint(sums.red.totals_at(k), sums.green.totals_at(k), sums.blue.totals_at(k))
    == fitted(:multiply, looks_at(copies, v, k))
}

proof fn vectors_make_rows(proposals: Proposals, copies: [Staged]) {
  require every v in 0..vectors { are_painted(proposals, copies, v) }
  claim are_all_fitted(proposals, copies)

  prove every k in 0..lanes {
    proposals[Int(Blend.normal)][k] == fitted(:normal, looks_in(copies, k))
      and proposals[Int(Blend.add)][k] == fitted(:add, looks_in(copies, k))
      and proposals[Int(Blend.multiply)][k] == fitted(:multiply, looks_in(copies, k))
  }
}
