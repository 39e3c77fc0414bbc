import ./scenes { band_of, noise_stack }
import ./plain/survey as plain

type FewLevels = i32 where 0 <= it <= 12
type Width = Int where 1 <= it <= 200

fn plain_runs(
  findings: [plain.Finding],
  width: Int,
  is_in: fn(plain.Finding) -> Bool,
) -> List<Run> {
  var found = List<Run>()
  for spot, finding in findings {
    if not is_in(finding) { continue }
    (x, y) = (u32(spot % width), u32(spot / width))
    if x == 0 or not is_in(findings[spot - 1]) { found.push(Run { y, start: x, end: x }) }
    found[found.size - 1].end += 1
  }

  found
}

test "the runs are those of the plain survey" (
  seed: u64,
  width: Width,
  tolerance: FewLevels,
  min_contrast: FewLevels,
) {
  (stack, layout) = (noise_stack(seed, width, 3, 10), Layout(width, 3))
  limits = Limits { tolerance, min_contrast }
  findings = plain.survey(stack, limits)
  graphic = plain_runs(findings, width, finding => finding is :faint | :covered)
  expect survey(band_of(stack, layout, 0), layout, 0, limits) == Survey {
    unknown: plain_runs(findings, width, finding => finding is :unknown),
    graphic,
    has_covered: graphic.map(run => findings.chunk(run.y, width)[run.start..run.end].has(:covered)),
  }
}
