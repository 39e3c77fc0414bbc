import random
import ./batch { LaneCount }
import ./measure { Score, measure }
import ./pixel { level }
import ./plain/batch as plain_batch { Sample, fit_row, squared_error, worst_errors }
import ./scenes { any_pixel }

// Each lane is clean paint in one of the styles, or else noise.
fn any_copies(edit rng: random.Rng, count: Int) -> List<Staged> {
  var copies = List<Staged>.filled(count, [[0; 2 * lanes]; 6])
  for k in 0..lanes {
    (blend, paint) = (Blend.all.get(rng.below(4)), any_pixel(edit rng))
    for edit staged in copies {
      under = any_pixel(edit rng)
      flat = if blend is some(own) { own.flatten(paint, under) } else { any_pixel(edit rng) }
      for c in 0..3 {
        (staged[c][k], staged[3 + c][k]) = (u8(level(flat, c)), u8(level(under, c)))
      }
    }
  }

  copies
}

fn expect_plain_answers(copies: [Staged]) {
  var fast: Proposals = [[0; lanes]; 3], plain: Proposals = [[0; lanes]; 3]
  solve(copies, edit fast)
  plain_solve(copies, edit plain)
  expect fast == plain
}

test "the paints are the plain fits'" (seed: u64) {
  var rng = random.new(seed)
  copy_count = rng.between(2, 7)
  expect_plain_answers(any_copies(edit rng, copy_count))
}

test "the largest sums stay exact, however many copies there are" {
  var staged: Staged = [[0; 2 * lanes]; 6]
  first = each(0, 3)
  for c in first..first + 3 { staged[c].fill(255) }
  expect_plain_answers(List.filled(each(258, 259), staged))
}

fn unstage(staged: Staged) -> Sample {
  var sample = Sample {}
  for k in 0..lanes {
    sample.flat[k] = rgb(staged[0][k], staged[1][k], staged[2][k])
    sample.background[k] = rgb(staged[3][k], staged[4][k], staged[5][k])
  }

  sample
}

fn expect_plain_scores(copies: [Staged], count: LaneCount, tolerance: Level) {
  samples = copies.map(unstage)
  for blend in Blend.all {
    paints = fit_row(blend, samples)
    worst = worst_errors(blend, paints, samples)
    expect measure(blend, paints, copies, count, tolerance) == Score {
      kept: masks.bitmask_x64(k => k < count and worst[k] <= tolerance),
      inexact: masks.bitmask_x64(k => k < count and worst[k] > 0),
      squared_error: squared_error(blend, paints, samples, count),
    }
  }
}

test "their scores are the plain ones" (seed: u64, count: LaneCount, tolerance: u8) {
  var rng = random.new(seed)
  copy_count = rng.between(2, 7)
  expect_plain_scores(any_copies(edit rng, copy_count), count, tolerance)
}

test "the largest errors stay exact, however many copies there are" {
  var staged: Staged = [[0; 2 * lanes]; 6]
  for c in 0..3 { staged[c].fill(255) }
  expect_plain_scores(List.filled(each(86, 87, 400), staged), lanes, 254)
}
