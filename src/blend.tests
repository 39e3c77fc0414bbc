import ./pixel { rgba }

test "half-opaque orange on gray, worked by hand" {
  (orange, gray) = (rgba(255, 100, 0, 128), rgb(200, 200, 200))
  expect Blend.normal.flatten(orange, gray) == rgb(228, 150, 100)
  expect Blend.add.flatten(orange, gray) == rgb(255, 250, 200)
  expect Blend.multiply.flatten(orange, gray) == rgb(200, 139, 100)
}

test "each style gives the level nearest to its textbook formula" (
  blend: Blend,
  color: u8,
  alpha: u8,
  under: u8,
) {
  (c, a, b) = (F64(color) / 255.0, F64(alpha) / 255.0, F64(under) / 255.0)
  exact = match blend {
    :normal => a * c + (1.0 - a) * b
    :add => min(a * c + b, 1.0)
    :multiply => a * c * b + (1.0 - a) * b
  }

  expect (F64(blend.mix(color, alpha, under)) - 255.0 * exact).abs() < 0.5
}
