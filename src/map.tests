import sim
import tasks
import ./cutout { cut_out }
import ./fragments { solve_band }
import ./painter { Painter }
import ./piece { Piece }
import ./pixel { transparent }
import ./scenes { band_of, default_limits, flattened_over, night_and_sand, single_styles }

type Step = outline | cutout | draw

// Takes these steps on a picture of one red pixel, and returns whether the map could be finished.
fn can_finish(steps: [Step]) -> Bool {
  copies = flattened_over(
    night_and_sand(2, 1),
    (x, _) => (:normal, if x == 0 { rgb(255, 0, 0) } else { transparent }),
  )
  (layout, limits) = (Layout(2, 1), default_limits)
  var painter = Painter()
  (solved, outline) =
    solve_band(band_of(copies, layout, 0), layout, 0, limits, single_styles, edit painter)
  cutout = cut_out(Piece.of(solved.fragments[0]), single_styles)
  tasks.isolated(() => {
    var mapper = Mapper(layout)
    for step in steps {
      match step {
        :outline => mapper.add_outline(outline)
        :cutout => mapper.add_cutout(cutout)
        :draw => mapper.draw_until(1)
      }
    }

    _ = mapper.finish()
    true
  }) catch _ {
    false
  }
}

test "a slip in the agenda stops the run, and doesn't give a wrong map" {
  expect can_finish([:outline, :cutout]) and can_finish([:cutout, :outline, :draw])
  sim.allow_panics(3)
  expect not can_finish([:outline])
  expect not can_finish([:cutout])
  expect not can_finish([:outline, :cutout, :draw, :cutout])
}
