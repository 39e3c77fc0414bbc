// Shade is saved as gray wherever a gray is exact.
import random
import server/scenarios
import /src/blend { Blend }
import /src/pixel { distance, level, rgb, rgba, transparent }
import /src/png/decoder { decode }
import /src/scenes { any_color, any_level, drawn, stacked_over }
import /src/style { Coat }
import /src/terms { Limits }
import ./harness { Answer, answer_to, saved, with_copies, with_shots }
import ./shots { Shot, dot, solid }

const white = rgb(255, 255, 255)

// What a layer of shade gives over white.
fn over_white(name: Str) -> List<u32> {
  decode(saved("out", name)).pixels.map(paint => Blend.multiply.flatten(paint, white))
}

fn Answer.expect_exact_shade(self) {
  expect @manifest.layers.map(own => (own.blend, own.squared_errors["multiply"]))
    == [("multiply", 0)]
}

test "a gray shadow over a brand red and a navy is gray over white" with scenarios {
  shots = [("#e30613", [u32(0xd10611), 0xd00511]), ("#000080", [u32(0x000076), 0x000075])].map(
    ((background, colors)) => Shot { flat: drawn(2, 1, (x, _) => solid(colors[x])), background }
  )

  with_shots(shots, "", answer => {
    answer.expect_exact_shade()
    [first, second] = over_white("layer-1-multiply.png") else panic("there are two")
    expect first == solid(0xeaeaea) or first == solid(0xebebeb)
    expect second == solid(0xe9e9e9) or second == solid(0xeaeaea)
  })
}

test "so is a ramp of it, within 2 levels of the truth" with scenarios {
  ramp = List.filled_by(200, x => rgba(90, 90, 90, i32(20 + x)))
  shots = [("#e60212", u32(0xe60212)), ("#00038c", 0x00038c)].map(((background, color)) => Shot {
    flat: drawn(200, 1, (x, _) => Blend.multiply.flatten(ramp[x], solid(color))),
    background,
  })

  with_shots(shots, "", answer => {
    answer.expect_exact_shade()
    paints = decode(saved("out", "layer-1-multiply.png")).pixels
    expect paints.all(paint => level(paint, 0) == level(paint, 1) == level(paint, 2))
    for x, color in over_white("layer-1-multiply.png") {
      expect distance(color, Blend.multiply.flatten(ramp[x], white)) <= 2
    }
  })
}

// Each pixel has its own gray and its own backgrounds, which are often nearly black in a channel.
// With a badge in the first column, a piece may be a stack.
test "any gray shadow is saved as gray, by itself or under a badge" (seed: u64, has_badge: Bool)
    with scenarios {
  set_time_limit(120s)
  var rng = random.new(seed)
  count = rng.between(2, 4)
  backgrounds = List.filled_by(count, _ => drawn(30, 5, (_, _) => any_color(edit rng)))
  shadow = drawn(30, 5, (_, _) => {
    gray = any_level(edit rng)
    rgba(gray, gray, gray, any_level(edit rng))
  })

  copies = stacked_over(backgrounds, (x, y) => {
    upper = if has_badge and x == 0 { rgb(200, 0, 0) } else { transparent }
    (:multiply, Coat { lower: shadow.pixels[30 * y + x], upper })
  })

  with_copies(copies, Limits { tolerance: 0, min_contrast: 1 }, command => {
    options = if has_badge { "--stack" } else { "--blend multiply" }
    for layer in answer_to("{command} {options}").manifest.layers {
      if layer.blend != "multiply" { continue }
      for i, paint in decode(saved("out", layer.file)).pixels {
        is_badge = has_badge and layer.x + i % layer.width == 0
        expect is_badge or level(paint, 0) == level(paint, 1) == level(paint, 2)
      }
    }
  })
}

test "shade keeps its tint where no gray is exact" with scenarios {
  with_shots([dot(0x0d0f31, "#141e50"), dot(0x93635d, "#dcc896")], "", _ => {
    expect decode(saved("out", "layer-1-multiply.png")).pixels == [rgba(0x58, 0x01, 0x3e, 129)]
  })
}
