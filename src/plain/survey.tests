import /src/picture { Picture }
import /src/pixel { Pixel, rgb }
import /src/scenes { FewLevels, SmallSide, default_limits, noise_copies }

fn plain_finding(copies: Copies, limits: Limits, spot: Int) -> Finding {
  unders = copies.pairs.map(pair => pair.background.pixels[spot])
  if unders.all(a => unders.all(b => distance(a, b) < limits.min_contrast)) { return :unknown }

  changes = copies.pairs.map(pair => distance(pair.flat.pixels[spot], pair.background.pixels[spot]))
  if changes.all(change => change <= limits.tolerance / 2) { return :clear }
  if changes.all(change => change <= limits.tolerance) { :faint } else { :covered }
}

test "the survey matches a plain version" (
  seed: u64,
  height: SmallSide,
  tolerance: FewLevels,
  min_contrast: FewLevels,
) {
  copies = noise_copies(seed, 41, height, 10)
  limits = Limits { tolerance, min_contrast }
  expect survey(copies, limits)
    == List.filled_by(41 * height, spot => plain_finding(copies, limits, spot))
}

// One copy is black on black, and the other is as given.
fn finding_beside_black(flat: Pixel, under: Pixel) -> Finding {
  pairs = [(rgb(0, 0, 0), rgb(0, 0, 0)), (flat, under)].map(((a, b)) => Pair {
    flat: Picture.filled(1, 1, a),
    background: Picture.filled(1, 1, b),
  })

  survey(Copies { width: 1, height: 1, pairs }, default_limits)[0]
}

test finding_beside_black {
  rgb(31, 31, 31), rgb(31, 31, 31) => :unknown
  rgb(200, 0, 0), rgb(31, 31, 31)  => :unknown
  rgb(1, 0, 32), rgb(0, 0, 32)     => :clear
  rgb(2, 0, 32), rgb(0, 0, 32)     => :faint
  rgb(0, 0, 29), rgb(0, 0, 32)     => :covered
}
