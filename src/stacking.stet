// Shares a batch's pixels between the two layers of a stack.
import masks
import ./batch { Row, lanes }
import ./measure { Lane, LaneCount, Staged, errors_by_lane }
import ./pairing { find_pairing }
import ./pixel { Level, Pixel, rgb, transparent }
import ./rules { Look }
import ./style { Effect }

// One style's paint for a batch, and a bit for each lane where that reproduces the copies.
pub data Single { paints: read Row, kept: u64 }

// The lanes that aren't kept have no paint.
pub data Stacked {
  lower: Row = [transparent; lanes],
  upper: Row = [transparent; lanes],
  kept: u64 = 0,
  errors: [Int; lanes] = [0; lanes],
}

pub inline fn stack_up(
  effect: Effect,
  lower: Single,
  upper: Single,
  copies: [Staged],
  count: LaneCount,
  tolerance: Level,
) -> Stacked {
  // Light can give white lettering, and shade black, but they belong to the badge.
  upper_lanes = upper.kept & (alike_lanes(copies, tolerance) | ~lower.kept)
  lower_errors = errors_by_lane(effect, lower.paints, copies)
  upper_errors = errors_by_lane(:normal, upper.paints, copies)

  var stacked = Stacked { kept: lower.kept | upper.kept }
  for k in 0..count {
    if is_set(upper_lanes, k) {
      (stacked.upper[k], stacked.errors[k]) = (upper.paints[k], upper_errors[k])
    } else if is_set(lower.kept, k) {
      (stacked.lower[k], stacked.errors[k]) = (lower.paints[k], lower_errors[k])
    } else if find_pairing(looks_of(copies, k), effect, tolerance) is some(both) {
      (stacked.lower[k], stacked.upper[k]) = (both.coat.lower, both.coat.upper)
      stacked.errors[k] = both.error
      stacked.kept |= u64(1) << k
    } else {
      stacked.errors[k] = min(lower_errors[k], upper_errors[k])
    }
  }

  stacked
}

inline fn is_set(mask: u64, k: Lane) -> Bool { (mask >> k) & 1 == 1 }

// The lanes whose copies are all within the tolerance of each other.
inline fn alike_lanes(copies: [Staged], tolerance: Level) -> u64 {
  var alike = u64.max_value()
  for a in copies {
    for b in copies {
      for c in 0..3 {
        alike &= masks.bitmask_x64(k => max(a[c][k], b[c][k]) - b[c][k] <= u8(tolerance))
      }
    }
  }

  alike
}

inline fn looks_of(copies: [Staged], k: Lane) -> List<Look> {
  copies.map(own => Look {
    flat: rgb(own[0][k], own[1][k], own[2][k]),
    background: rgb(own[3][k], own[4][k], own[5][k]),
  })
}
