import /src/pixel { distance, rgb, rgba, squared_distance }
import /src/scenes { SmallSide, flattened_over, night_and_sand, noise_copies }

fn solve_whole(copies: Copies, blends: [Blend], tolerance: Level) -> Layer {
  solve(copies, List.filled_by(copies.pixel_count(), spot => u32(spot)), blends, tolerance)
}

fn orange_ramp(blend: Blend) -> Copies {
  flattened_over(night_and_sand(50, 3), (x, _) => (blend, rgba(255, 120, 10, i32(5 * x))))
}

test "each style is recognized, and recovered in full" {
  blend = each(Blend.all)
  layer = solve_whole(orange_ramp(blend), Blend.all, 1)
  expect layer.blend == blend and layer.mismatch_count() == 0
}

test "only the styles that are asked for are tried" {
  layer = solve_whole(orange_ramp(:add), [:normal, :multiply], 2)
  expect layer.trials.map(trial => trial.style) == [:normal, :multiply]
  expect layer.blend == :normal and layer.mismatch_count() > 100
}

test "solid black fits normal and multiply alike, and the earlier one wins" {
  copies = flattened_over(night_and_sand(2, 2), (_, _) => (:multiply, rgb(0, 0, 0)))
  layer = solve_whole(copies, Blend.all, 0)
  expect layer.trials.map(trial => trial.squared_error == 0) == [true, false, true]
  expect layer.blend == :normal
}

test "a pixel that was retouched in one copy is the only one left out" {
  var copies = orange_ramp(:normal)
  copies.pairs[each(0, 1)].flat.pixels[149] = rgb(0, 255, 0)
  layer = solve_whole(copies, Blend.all, 2)
  expect layer.paints[149] is none and layer.mismatch_count() == 1
}

test "paint is kept exactly where it reproduces every copy" (
  seed: u64,
  width: SmallSide,
  tolerance: u8,
) {
  copies = noise_copies(seed, width, 5, 40)
  layer = solve_whole(copies, Blend.all, tolerance)
  for spot, proposed in solve_whole(copies, Blend.all, 255).paints {
    found = proposed else panic("nothing is off by more than 255")
    fits = copies.pairs.all(pair => {
      redone = layer.blend.flatten(found, pair.background.pixels[spot])
      distance(redone, pair.flat.pixels[spot]) <= tolerance
    })

    expect layer.paints[spot] == if fits { found } else { none }
  }
}

// Flattens one style's paint again, a pixel at a time.
fn plain_error(copies: Copies, blend: Blend) -> Int {
  var total = 0
  for spot, proposed in solve_whole(copies, [blend], 255).paints {
    found = proposed else panic("nothing is off by more than 255")
    for pair in copies.pairs {
      redone = blend.flatten(found, pair.background.pixels[spot])
      total += squared_distance(redone, pair.flat.pixels[spot])
    }
  }

  total
}

test "asking for any one style gives no better a layer" (seed: u64, width: SmallSide) {
  copies = noise_copies(seed, width, 5, 256)
  layer = solve_whole(copies, Blend.all, 2)
  errors = Blend.all.map(blend => plain_error(copies, blend))
  expect layer.trials.map(trial => trial.squared_error) == errors
  expect errors[Int(layer.blend)] == errors.min()
}
