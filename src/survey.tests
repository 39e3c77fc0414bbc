import ./scenes { FewLevels, SceneHeight, SceneWidth, any_scene, band_of, noise_copies }
import ./plain/copies { Copies }
import ./plain/survey as plain

type Width = Int where 1 <= it <= 200

fn plain_runs(
  findings: [plain.Finding],
  width: Int,
  is_in: fn(plain.Finding) -> Bool,
) -> List<Run> {
  var found = List<Run>()
  for spot, finding in findings {
    if not is_in(finding) { continue }
    (x, y) = (u32(spot % width), u32(spot / width))
    if x == 0 or not is_in(findings[spot - 1]) { found.push(Run { y, start: x, end: x }) }
    found[found.size - 1].end += 1
  }

  found
}

fn expect_plain_runs(copies: Copies, layout: Layout, limits: Limits) {
  (findings, width) = (plain.survey(copies, limits), copies.width)
  unknown = plain_runs(findings, width, finding => finding is :unknown)
  graphic = plain_runs(findings, width, finding => finding is :faint | :covered)
  for band in 0..layout.band_count() {
    own = graphic.filter(run => Int(run.y) / layout.rows == band)
    expect survey(band_of(copies, layout, band), layout, band, limits) == Survey {
      unknown: unknown.filter(run => Int(run.y) / layout.rows == band),
      graphic: own,
      has_covered: own.map(run => findings.chunk(run.y, width)[run.start..run.end].has(:covered)),
    }
  }
}

test "the runs are those of the plain survey" (
  seed: u64,
  width: Width,
  tolerance: FewLevels,
  min_contrast: FewLevels,
) {
  limits = Limits { tolerance, min_contrast }
  expect_plain_runs(noise_copies(seed, width, 3, 10), Layout(width, 3), limits)
}

test "so they are at any levels and limits" (seed: u64, width: SceneWidth, height: SceneHeight) {
  (copies, limits) = any_scene(seed, width, height)
  expect_plain_runs(copies, Layout { ..Layout(width, height), rows: 16 }, limits)
}
