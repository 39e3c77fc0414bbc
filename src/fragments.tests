import ./blend { Blend }
import ./plain/recovery { recover }
import ./plain/copies { Copies }
import ./plain/stacking { render_with_stacks }
import ./scenes {
  FewLevels, SceneWidth, SmallSide, any_scene, band_of, noise_copies, single_styles, stacked_scene,
}

fn expect_plain_layers(copies: Copies, limits: Limits) {
  layout = Layout(copies.width, copies.height)
  var painter = Painter()
  (solved, _) =
    solve_band(band_of(copies, layout, 0), layout, 0, limits, single_styles, edit painter)
  found = solved.fragments.filter(fragment => fragment.has_covered)
  layers = recover(copies, limits, Blend.all).layers
  expect found.size == layers.size
  for i, layer in layers {
    expect found[i].runs.sum(run => run.size()) == layer.spots.size
    expect found[i].paintings.map(own => own.squared_error)
      == layer.trials.map(own => own.squared_error)
    expect found[i].paintings[Int(layer.blend)].paints.upper
      == layer.paints.filter_map(paint => paint)
  }
}

test "in a single band, the fragments are the plain layers" (
  seed: u64,
  width: SmallSide,
  tolerance: FewLevels,
  min_contrast: FewLevels,
) {
  expect_plain_layers(noise_copies(seed, width, 7, 12), Limits { tolerance, min_contrast })
}

test "so they are in a band of 16 rows, at any levels and limits" (seed: u64, width: SceneWidth) {
  (copies, limits) = any_scene(seed, width, 16)
  expect_plain_layers(copies, limits)
}

test "a stack's painting has the plain one's error, and as many pixels" (
  seed: u64,
  width: SceneWidth,
) {
  (copies, limits) = stacked_scene(seed, width, 8)
  var painter = Painter()
  layout = Layout(width, 8)
  (solved, _) = solve_band(band_of(copies, layout, 0), layout, 0, limits, Style.all, edit painter)
  found = solved.fragments.filter(fragment => fragment.has_covered)
  for i, layer in render_with_stacks(copies, limits, Blend.all).layers {
    for trial in layer.trials {
      expect found[i].paintings[Int(trial.style)].squared_error == trial.squared_error
    }

    expect found[i].paintings[Int(layer.style)].paints.upper.size == layer.recovered
  }
}
