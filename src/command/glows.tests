// What README.md says of glows, and of the two kinds of Add that editors have.
import server/scenarios
import /src/blend { Blend }
import /src/pixel { distance, level, opacity, rgb, rgba, transparent }
import /src/png/decoder { decode }
import ./harness { answer_to, sample_operands, saved, with_samples }
import ./shots { solid }

// The kind of Add that clips first, and applies the opacity afterward.
fn clipped_then_faded(paint: u32, background: u32) -> u32 {
  full = Blend.add.flatten(paint | rgba(0, 0, 0, 255), background)
  Blend.normal.flatten(
    rgba(level(full, 0), level(full, 1), level(full, 2), opacity(paint)),
    background,
  )
}

test "white at opacity 64, over mid gray, tells the two kinds of Add apart" {
  (paint, gray) = (rgba(255, 255, 255, 64), solid(0x808080))
  expect Blend.add.flatten(paint, gray) == solid(0xc0c0c0)
  expect clipped_then_faded(paint, gray) == solid(0xa0a0a0)
}

test "the samples' glow works with either kind, once it's flattened over black" with scenarios {
  set_time_limit(120s)
  name = each("night", "sand")
  with_samples(() => {
    layer = answer_to(sample_operands).manifest.layers[0]
    (flat, under) = (decode(saved(".", "on-{name}.png")), decode(saved(".", "{name}.png")))
    var worst = i32(0)
    for i, paint in decode(saved("out", layer.file)).pixels {
      if paint == transparent { continue }
      spot = (layer.y + i / layer.width) * flat.width + layer.x + i % layer.width
      (background, wanted) = (under.pixels[spot], flat.pixels[spot])
      on_black = Blend.normal.flatten(paint, rgb(0, 0, 0))
      expect distance(Blend.add.flatten(on_black, background), wanted) <= 2
      expect distance(clipped_then_faded(on_black, background), wanted) <= 2
      worst = max(worst, distance(clipped_then_faded(paint, background), wanted))
    }

    // As it's saved, it needs the right kind.
    if name == "sand" { expect worst == 42 }
  })
}
