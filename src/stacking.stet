// Shares a batch's pixels between the two layers of a stack.
part proofs/stacking

import masks
import ./batch { Lane, LaneCount, Row, Staged, lanes, look_in, looks_in }
import ./blend { Blend }
import ./measure { errors_by_lane }
import ./pairing { find_pairing, has_exact_pair, is_exact_pair }
import ./pixel {
  Channel, Level, Pixel, distance, level, opacity, rgb, squared_distance, transparent,
}
import ./rules {
  Choice, Look, are_copies_alike, error_of, exact_paint_has_no_error, fit_error, is_clean,
  is_clean_stack, is_fit_within, is_paint_for, paint_decides, reproduces, stack_error,
  stack_reproduces, stacked_on,
}
import ./style { Coat, Effect }

// Whether one of the layers has exact paint by itself. Lettering doesn't count as an effect.
spec fn is_clean_alone(looks: [Look], effect: Effect, tolerance: Level) -> Bool {
  is_clean(looks, :normal) or (is_clean(looks, effect) and not are_copies_alike(looks, tolerance))
}

// One style's paint for a batch, and a bit for each lane where that reproduces the copies.
pub data Single { paints: read Row, kept: u64 }

pub spec fn Single.is_of(
  self,
  blend: Blend,
  copies: [Staged],
  count: LaneCount,
  tolerance: Level,
) -> Bool {
  (every k in 0..count { is_paint_for(looks_in(copies, k), blend, @paints[k]) })
    and every k in 0..lanes {
      has_bit(@kept, k)
        == (k < count and reproduces(looks_in(copies, k), blend, @paints[k], tolerance))
    }
}

// The lanes that aren't kept have no paint.
pub data Stacked {
  lower: Row = [transparent; lanes],
  upper: Row = [transparent; lanes],
  kept: u64 = 0,
  errors: [Int; lanes] = [0; lanes],
}

pub spec fn Stacked.at(self, k: Lane) -> Choice {
  Choice {
    coat: Coat { lower: @lower[k], upper: @upper[k] },
    is_kept: has_bit(@kept, k),
    error: @errors[k],
  }
}

pub inline fn stack_up(
  effect: Effect,
  lower: Single,
  upper: Single,
  copies: [Staged],
  count: LaneCount,
  tolerance: Level,
) -> Stacked {
  proved require lower.is_of(effect, copies, count, tolerance)
  proved require upper.is_of(:normal, copies, count, tolerance)
  claim every k in 0..count {
    result.at(k).is_right(looks_in(copies, k), effect, tolerance)
  }

  // Clean pixels don't count against a stack, or enough of them would cost a piece its effect.
  claim every k in 0..count {
    if is_clean_alone(looks_in(copies, k), effect, tolerance) {
      has_bit(result.kept, k) and result.errors[k] == 0
    }
  }

  claim every k in count..lanes { not has_bit(result.kept, k) }

  lower_errors = errors_by_lane(effect, lower.paints, copies)
  upper_errors = errors_by_lane(:normal, upper.paints, copies)
  normal_first = normal_first_lanes(copies, tolerance, lower_errors, upper_errors)
  upper_alone = upper.kept & (normal_first | ~lower.kept)

  var stacked = Stacked { kept: lower.kept | upper.kept }
  for k in 0..count {
    invariant every j in k..lanes {
      stacked.at(j) == Choice {
        coat: Coat {},
        is_kept: has_bit(lower.kept, j) or has_bit(upper.kept, j),
        error: 0,
      }
    }

    spec looks = looks_in(copies, k)
    proof alone_decides(looks, effect, lower.paints[k], upper.paints[k], tolerance)
    proof clean_stack_is_found(looks, effect)

    if is_set(upper_alone, k) {
      (stacked.upper[k], stacked.errors[k]) = (upper.paints[k], upper_errors[k])
    } else if is_set(lower.kept, k) {
      (stacked.lower[k], stacked.errors[k]) = (lower.paints[k], lower_errors[k])
    } else if find_pairing(looks_of(copies, k), effect, tolerance) is some(both) {
      (stacked.lower[k], stacked.upper[k]) = (both.coat.lower, both.coat.upper)
      stacked.errors[k] = both.error
      stacked.kept |= u64(1) << k
    } else {
      stacked.errors[k] = min(lower_errors[k], upper_errors[k])
    }

    prove stacked.at(k).is_right(looks, effect, tolerance)
  }

  stacked
}

// The lanes where normal paint is tried ahead of the effect. Light can give white lettering, and
// shade black, but they belong to the badge. And a faint panel can pass for an effect, but would
// then add a little error at every pixel.
inline fn normal_first_lanes(
  copies: [Staged],
  tolerance: Level,
  lower_errors: [Int; lanes],
  upper_errors: [Int; lanes],
) -> u64 {
  claim every k in 0..lanes {
    has_bit(result, k)
      == (are_copies_alike(looks_in(copies, k), tolerance)
        or (upper_errors[k] == 0 and lower_errors[k] > 0))
  }

  only_normal_exact = masks.bitmask_x64(k => (upper_errors[k] == 0) & (lower_errors[k] > 0))
  alike_lanes(copies, tolerance) | only_normal_exact
}

inline fn is_set(mask: u64, k: Lane) -> Bool {
  claim result == has_bit(mask, k)

  (mask >> k) & 1 == 1
}

// The lanes whose copies are all within the tolerance of each other.
inline fn alike_lanes(copies: [Staged], tolerance: Level) -> u64 {
  claim every k in 0..lanes {
    has_bit(result, k) == are_copies_alike(looks_in(copies, k), tolerance)
  }

  var alike = u64.max_value()
  for i, a in copies {
    invariant every k in 0..lanes {
      has_bit(alike, k) == every own in copies[..i] { is_like_all(own, copies, k, tolerance) }
    }

    for j, b in copies {
      invariant every k in 0..lanes {
        has_bit(alike, k)
          == (is_like_all(a, copies[..j], k, tolerance)
            and every own in copies[..i] { is_like_all(own, copies, k, tolerance) })
      }

      alike &= near_lanes(a, b, tolerance)
    }
  }

  alike
}

inline fn near_lanes(a: Staged, b: Staged, tolerance: Level) -> u64 {
  claim every k in 0..lanes { has_bit(result, k) == is_like(a, b, k, tolerance) }

  masks.bitmask_x64(
    k => max(gap(a, b, 0, k), max(gap(a, b, 1, k), gap(a, b, 2, k))) <= u8(tolerance)
  )
}

inline fn gap(a: Staged, b: Staged, c: Channel, k: Lane) -> u8 {
  max(a[c][k], b[c][k]) - min(a[c][k], b[c][k])
}

inline fn looks_of(copies: [Staged], k: Lane) -> List<Look> {
  claim result == looks_in(copies, k)

  copies.map(own => Look {
    flat: rgb(own[0][k], own[1][k], own[2][k]),
    background: rgb(own[3][k], own[4][k], own[5][k]),
  })
}
