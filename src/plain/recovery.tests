import random
import /src/mirror { mirror }
import /src/picture { Picture }
import /src/pixel { Pixel, distance, opacity, rgb, rgba, transparent }
import ./rendering { render }
import /src/scenes {
  FewLevels, SmallSide, default_limits, drawn, flattened_over, night_and_sand, noise, noise_copies,
}

fn banner(x: Int, y: Int) -> (Blend, Pixel) {
  match (x, y) {
    (1..=3, 1..=2) => (:normal, rgba(200, 30, 40, 180))
    (6..=9, 1..=4) => (:add, rgba(255, 160, 0, 90))
    (0..=4, 4..=5) => (:multiply, rgba(40, 90, 220, 150))
    else => (:normal, transparent)
  }
}

test "a badge, a glow and a shadow come out as three layers" {
  recovery = recover(flattened_over(night_and_sand(12, 6), banner), default_limits, Blend.all)
  layers = recovery.layers
  expect layers.map(layer => layer.blend) == [:normal, :add, :multiply]

  cutouts = layers.map(layer => layer.cut_out(12))
  expect cutouts.map(cut => (cut.x, cut.y, cut.picture.width, cut.picture.height))
    == [(1, 1, 3, 2), (6, 1, 4, 4), (0, 4, 5, 2)]
  boxes = render(12, 6, recovery).layers.map(layer => layer.bounds)
  expect mirror(boxes, none, 12).map(place => place.x) == [8, 2, 7]
}

test "where two gradients cross, the pixels are unknown" {
  rising = drawn(9, 1, (x, _) => rgb(i32(10 * x), 0, 0))
  falling = drawn(9, 1, (x, _) => rgb(i32(80 - 10 * x), 0, 0))
  copies = flattened_over([rising, falling], (x, _) => {
    (:normal, if x < 5 { rgb(9, 99, 199) } else { transparent })
  })

  expect recover(copies, default_limits, Blend.all).marks
    == List.filled_by(9, x => [Mark.recovered, :unknown, :clear][x / 3])
}

test "clean copies are recovered wherever the backgrounds differ" (blend: Blend, seed: u64) {
  var rng = random.new(seed)
  count = rng.between(2, 4)
  backgrounds = List.filled_by(count, _ => noise(edit rng, 12, 12, 256))
  art = drawn(12, 12, (_, _) => if rng.chance(0.4) { u32.wrap(rng.next()) } else { transparent })
  copies = flattened_over(backgrounds, (x, y) => (blend, art.pixels[12 * y + x]))
  expect not recover(copies, default_limits, Blend.all).marks.has(:mismatched)
}

test "a style that only reproduces most of a clean piece doesn't win" {
  backgrounds = [rgb(215, 215, 215), rgb(247, 247, 247), rgb(230, 220, 200)].map(
    color => Picture.filled(200, 20, color)
  )
  copies = flattened_over(backgrounds, (x, y) => {
    (:normal, if x == 0 and y == 0 { rgb(40, 40, 40) } else { rgba(0, 0, 0, i32(20 + x)) })
  })

  expect not recover(copies, default_limits, [:normal]).marks.has(:mismatched)
  expect recover(copies, default_limits, Blend.all).layers
      .map(layer => (layer.blend, layer.mismatch_count()))
    == [(:normal, 0)]
}

test "a white glow over black and white is taken for normal, until a gray copy settles it" {
  backgrounds =
    [0, 255, 128].map(gray => Picture.filled(1, 1, rgb(i32(gray), i32(gray), i32(gray))))
  for (count, blend) in [(2, Blend.normal), (3, :add)] {
    copies = flattened_over(backgrounds[..count], (_, _) => (:add, rgba(255, 255, 255, 127)))
    expect recover(copies, default_limits, Blend.all).layers
        .map(layer => (layer.blend, layer.paints))
      == [(blend, [rgba(255, 255, 255, 127)])]
  }
}

test "the map tells the truth about the cut-out layers" (
  seed: u64,
  width: SmallSide,
  tolerance: FewLevels,
  min_contrast: FewLevels,
) {
  copies = noise_copies(seed, width, 6, 12)
  recovery = recover(copies, Limits { tolerance, min_contrast }, Blend.all)

  var redone = copies.pairs.map(pair => pair.background), coats = List.filled(width * 6, 0)
  for layer in recovery.layers {
    cut = layer.cut_out(width)
    for i, paint in cut.picture.pixels {
      spot = (cut.y + i / cut.picture.width) * width + cut.x + i % cut.picture.width
      if opacity(paint) > 0 { coats[spot] += 1 }
      for edit canvas in redone {
        canvas.pixels[spot] = layer.blend.flatten(paint, canvas.pixels[spot])
      }
    }
  }

  for spot, mark in recovery.marks {
    expect coats[spot] <= if mark is :recovered { 1 } else { 0 }
    if mark is :unknown | :mismatched { continue }
    for i, pair in copies.pairs {
      expect distance(redone[i].pixels[spot], pair.flat.pixels[spot]) <= tolerance
    }
  }
}
