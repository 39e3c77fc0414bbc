// The search for gray shade. A channel that's nearly black in every background allows many colors,
// and the fit's follows the rounding of the copies, which would stripe a gray shadow.
part of search

// Whether a lane now has an exact gray if there is one, and is otherwise as it was.
pub spec fn is_grayed(before: Pixel, after: Pixel, copies: [Staged], k: Lane) -> Bool {
  looks = looks_in(copies, k)
  if has_exact_gray(looks) { is_exact_gray(looks, after) } else { after == before }
}

pub simd fn make_gray(edit paints: Row, copies: [Staged]) {
  claim every k in 0..lanes { is_grayed((old paints)[k], paints[k], copies, k) }

  simd512.enable()
  wrong = wrong_way(:multiply, copies)
  if wrong == u64.max_value() { return }

  // Each stage is done for all the vectors before the next, so that their divisions can overlap.
  is_flat = wrong == 0 and are_all_alike(paints, copies)
  count = if is_flat { 1 } else { vectors }
  var grays = [Spans.up_to(0); vectors]
  for v in 0..count {
    invariant every done in 0..v { grays[done].are_grays_of(copies, done) }

    grays[v] = gray_products(copies, v)
  }

  for v in 0..count { try_black(edit paints, grays[v], proof_only(copies), v) }

  for v in 0..count {
    invariant every k in 0..lanes {
      paints[k] == (old paints)[k] or is_exact_gray(looks_in(copies, k), paints[k])
    }

    invariant every k in 0..v * slots { is_grayed((old paints)[k], paints[k], copies, k) }

    try_grays(edit paints, grays[v], proof_only(copies), v)
  }

  if is_flat { paints = [paints[0]; lanes] }
}

// A gray has the same product in each channel, so they all have to allow it.
inline fn gray_products(copies: [Staged], v: VectorIndex) -> Spans {
  claim result.are_grays_of(copies, v)

  allowed = all_allowed(:multiply, copies, v)
  var grays = copy allowed.red
  grays.narrow(allowed.green)
  grays.narrow(allowed.blue)
  prove every k in 0..slots { has_just_grays(grays.at(k), copies, v * slots + k) } by {
    common_products_decide(allowed.at(k), grays.at(k), copies, v * slots + k)
  }

  grays
}

inline fn try_black(
  edit paints: Row,
  grays: Spans,
  copies: ProofOnly<List<Staged>>,
  v: VectorIndex,
) {
  proved require grays.are_grays_of(copies, v)
  claim every k in 0..lanes {
    paints[k] == (old paints)[k] or is_exact_gray(looks_in(copies, k), paints[k])
  }

  var chosen: [Pixel; slots] = [0; slots]
  for k in 0..slots { chosen[k] = or_black(grays.at(k), paints[v * slots + k]) }
  for k in 0..slots { paints[v * slots + k] = chosen[k] }
}

// Dark backgrounds allow many blacks, and the least of them would be too faint.
inline fn or_black(span: Span, paint: Pixel) -> Pixel {
  claim result == paint or is_gray_in(span, result)

  (least, most) = (quotient(max(span.low, 0) + 254, 255), quotient(max(span.high, 0), 255))
  black = rgba(0, 0, 0, min((least + most) / 2, 255))
  if is_gray_in(span, black) & (not is_gray_in(span, paint)) { black } else { paint }
}

// Any other gray gets the least opacity that's exact.
inline fn try_grays(
  edit paints: Row,
  grays: Spans,
  copies: ProofOnly<List<Staged>>,
  v: VectorIndex,
) {
  proved require grays.are_grays_of(copies, v)
  claim every k in 0..lanes {
    if v * slots <= k < (v + 1) * slots {
      is_grayed((old paints)[k], paints[k], copies, k)
    } else {
      paints[k] == (old paints)[k]
    }
  }

  wanted = masks.bitmask_x16(k => may_need_gray(grays.at(k), paints[v * slots + k]))
  prove every k in 0..slots {
    if not has_bit(wanted, k) {
      is_grayed(paints[v * slots + k], paints[v * slots + k], copies, v * slots + k)
    }
  }

  if wanted == 0 { return }
  found = least_opacities(:multiply, Allowed { red: grays, green: grays, blue: grays }, wanted)
  var exact: [Pixel; slots] = [0; slots]
  for k in 0..slots { exact[k] = darkest_gray(grays.at(k), found.alphas[k]) }
  prove every k in 0..slots {
    if has_bit(found.exact, k) {
      is_exact_gray(looks_in(copies, v * slots + k), exact[k])
    } else if has_bit(wanted, k) {
      not has_exact_gray(looks_in(copies, v * slots + k))
    } else {
      true
    }
  } by {
    no_products_no_gray(grays.at(k), copies, v * slots + k)
  }

  for k in 0..slots {
    paints[v * slots + k] = if is_set(found.exact, k) { exact[k] } else { paints[v * slots + k] }
  }
}

inline fn may_need_gray(span: Span, paint: Pixel) -> Bool {
  (span.low <= span.high) & (not is_gray_in(span, paint))
}

// Whether the paint is gray, and has its product in the span.
inline fn is_gray_in(span: Span, paint: Pixel) -> Bool {
  own = opacity(paint) * strength(:multiply, level(paint, 0))
  (level(paint, 0) == level(paint, 1))
    & (level(paint, 1) == level(paint, 2))
    & (span.low <= own)
    & (own <= span.high)
}

inline fn darkest_gray(span: Span, alpha: Level) -> Pixel {
  claim if span.has_color_at(alpha) { is_gray_in(span, result) }

  color = strength(:multiply, most_strength(span.high, alpha))
  rgba(color, color, color, alpha)
}
