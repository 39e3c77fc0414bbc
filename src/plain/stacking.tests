import /src/pixel { opacity, rgb, rgba, transparent }
import /src/png/decoder { decode }
import /src/scenes { default_limits, night_and_sand, stacked_over }

// An effect, a soft red edge on it, solid red, and lettering that the effect could also give.
fn badge(effect: Effect) -> Copies {
  lettering = if effect is :add { rgb(255, 255, 255) } else { rgb(0, 0, 0) }
  uppers = [transparent, rgba(200, 0, 0, 40), rgb(200, 0, 0), lettering]
  stacked_over(night_and_sand(4, 1), (x, _) => {
    (effect, Coat { lower: rgba(40, 120, 250, 90), upper: uppers[x] })
  })
}

fn has_paint(png: [u8]) -> List<Bool> { decode(png).pixels.map(paint => opacity(paint) > 0) }

test "a badge keeps its effect, which has a hole behind it" (effect: Effect) {
  [layer] =
    render_with_stacks(badge(effect), default_limits, Blend.all).layers else panic("it's one piece")
  expect layer.style.effect == effect and layer.mismatched == 0
  expect has_paint(layer.lower_png else panic("it's a stack")) == [true, true, false, false]
  expect has_paint(layer.png) == [false, true, true, true]
}

test "a stack needs both of its styles" (effect: Effect) {
  left_out = each(Blend.normal, effect)
  blends = Blend.all.filter(blend => blend != left_out)
  expect render_with_stacks(badge(effect), default_limits, blends).layers[0].lower_png is none
}
