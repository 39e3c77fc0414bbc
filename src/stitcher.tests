import ./band { Layout }
import ./fragments { solve_band }
import ./painter { Painter }
import ./plain/pieces { separate }
import ./plain/copies { Copies }
import ./scenes {
  FewLevels, FewRows, SceneHeight, SceneWidth, SmallSide, any_scene, band_of, noise_copies,
}
import ./plain/survey { survey }
import ./terms { Limits }

fn Piece.spots(self, width: Int) -> List<u32> {
  all_runs = @fragments.flat_map(fragment => fragment.runs)
  all_runs
    .flat_map(run => List.filled_by(run.size(), i => u32(run.y * width + run.start + i)))
    .sorted()
}

fn expect_plain_pieces(copies: Copies, rows: Int, limits: Limits) {
  (width, layout) = (copies.width, Layout { ..Layout(copies.width, copies.height), rows })
  var stitcher = Stitcher(), painter = Painter(), found = List<Piece>()
  for band in 0..layout.band_count() {
    (solved, _) =
      solve_band(band_of(copies, layout, band), layout, band, limits, [:add], edit painter)
    found.append(stitcher.add(solved))
  }

  expect found.map(piece => piece.spots(width)).sorted() == separate(survey(copies, limits), width)
  expect found.all(piece => piece.top == Int(piece.spots(width)[0]) / width)
}

test "the pieces are those of the whole picture" (
  seed: u64,
  width: SmallSide,
  rows: FewRows,
  tolerance: FewLevels,
  min_contrast: FewLevels,
) {
  expect_plain_pieces(noise_copies(seed, width, 9, 12), rows, Limits { tolerance, min_contrast })
}

test "so they are across bands of 16 rows" (seed: u64, width: SceneWidth, height: SceneHeight) {
  (copies, limits) = any_scene(seed, width, height)
  expect_plain_pieces(copies, 16, limits)
}
