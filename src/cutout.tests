import ./band { Layout }
import ./blend { Blend }
import ./fragments { solve_band }
import ./painter { Painter }
import ./map { Mapper }
import ./plain/recovery { recover }
import ./plain/rendering { render }
import ./scenes { FewLevels, SmallSide, band_of, noise_copies, single_styles }
import ./terms { Limits }

test "a band's layers and map are the plain ones" (
  seed: u64,
  width: SmallSide,
  tolerance: FewLevels,
  min_contrast: FewLevels,
) {
  (copies, layout) = (noise_copies(seed, width, 5, 12), Layout(width, 5))
  limits = Limits { tolerance, min_contrast }
  var painter = Painter(), mapper = Mapper(layout)
  (solved, outline) =
    solve_band(band_of(copies, layout, 0), layout, 0, limits, single_styles, edit painter)
  cutouts = solved.fragments
    .filter(own => own.has_covered)
    .map(own => cut_out(Piece.of(own), single_styles))
  mapper.add_outline(outline)
  for cutout in cutouts { mapper.add_cutout(cutout) }

  plain = render(width, 5, recover(copies, limits, Blend.all))
  expect cutouts.map(cutout => cutout.layer.file) == plain.layers
  expect mapper.finish().rendering == plain
}
