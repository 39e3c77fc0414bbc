import random
import ./blend { Blend }
import ./jobs { Plan, Worker }
import ./png/decoder { decode, head_size }
import ./png/stream { Stream }
import ./plain/recovery as plain_recovery { recover }
import ./plain/rendering { render }
import ./plain/stacking { render_with_stacks }
import ./scenes {
  FewLevels, FewRows, SceneHeight, SceneWidth, SmallSide, any_scene, default_limits, noise_copies,
  single_styles, stacked_scene,
}
import ./plain/copies { Pair, Copies }
import ./style { single, styles_from }
import ./terms { Limits, Rendering }

// Keeps up to four jobs under way, and finishes them in a random order.
fn run_shuffled(plan: Plan, take sources: List<Source>, files: [[u8]], seed: u64) -> Rendering {
  var rng = random.new(seed), under_way = List<Job>(), worker = Worker()
  var agenda = Agenda(plan.layout, sources, 1 + rng.below(4))
  while not agenda.is_done() {
    while under_way.size < 4 and agenda.next() is some(job) { under_way.push(job) }
    expect not under_way.is_empty()
    agenda.record(
      worker.run(plan, under_way.remove(rng.below(under_way.size)), (input, at, edit buffer) => {
        part = files[input][at..].first_items(buffer.size)
        buffer[..part.size].copy_from(part)
        part.size
      })
    )
  }

  expect under_way.is_empty() and agenda.next() is none
  agenda.take_recovery().into_rendering()
}

type BlendBits = Int where 1 <= it <= 7

fn blends_in(chosen: BlendBits) -> List<Blend> {
  Blend.all.filter(blend => (chosen >> Int(blend)) & 1 == 1)
}

fn sources_of(copies: Copies) -> List<Source> {
  copies.pairs.flat_map(pair => [Source.picture(pair.flat), :picture(pair.background)])
}

fn expect_plain_recovery(copies: Copies, plan: Plan, seed: u64) {
  expect run_shuffled(plan, sources_of(copies), [], seed) == render(
    copies.width,
    copies.height,
    recover(copies, plan.limits, plan.styles.map(style => style.top)),
  )
}

test "in any order, the jobs give the plain recovery" (
  seed: u64,
  width: SmallSide,
  rows: FewRows,
  tolerance: FewLevels,
  min_contrast: FewLevels,
  chosen: BlendBits,
) {
  plan = Plan {
    layout: Layout { ..Layout(width, 9), rows },
    limits: Limits { tolerance, min_contrast },
    styles: blends_in(chosen).map(single),
  }

  expect_plain_recovery(noise_copies(seed, width, 9, 12), plan, seed)
}

test "so they do at any levels and limits, in bands of 16 rows or fewer" (
  seed: u64,
  width: SceneWidth,
  height: SceneHeight,
  few_rows: FewRows?,
  chosen: BlendBits,
) {
  set_time_limit(120s)
  (copies, limits) = any_scene(seed, width, height)
  layout = Layout { ..Layout(width, height), rows: few_rows else 16 }
  expect_plain_recovery(
    copies,
    Plan { layout, limits, styles: blends_in(chosen).map(single) },
    seed,
  )
}

test "so they do with stacks" (
  seed: u64,
  width: SceneWidth,
  height: SmallSide,
  few_rows: FewRows?,
  left_out: Blend?,
) {
  set_time_limit(120s)
  (copies, limits) = stacked_scene(seed, width, height)
  layout = Layout { ..Layout(width, height), rows: few_rows else 16 }
  blends = Blend.all.filter(blend => blend != left_out)
  plan = Plan { layout, limits, styles: styles_from(blends, true) }
  expect run_shuffled(plan, sources_of(copies), [], seed)
    == render_with_stacks(copies, limits, blends)
}

// These are the sides at which a row takes another vector, or a picture another band.
test "so they do in the bands that the command would use" {
  set_time_limit(120s)
  (width, height) = each((1, 241), (64, 81), (65, 16), (128, 17), (432, 33), (433, 33), (700, 15))
  seed = u64(width)
  (copies, limits) = any_scene(seed, width, height)
  plan = Plan { layout: Layout(width, height), limits, styles: single_styles }
  expect_plain_recovery(copies, plan, seed)
}

const samples = embed "../samples/"

test "the sample files, read in bands, give the plain recovery" {
  set_time_limit(120s)
  files = ["on-night.png", "night.png", "on-sand.png", "sand.png"].map(wanted => {
    (samples.first_where(((name, _)) => name == wanted) else panic("a sample is missing")).1[..]
  })

  plan = Plan { layout: Layout(480, 160), limits: default_limits, styles: single_styles }

  sources =
    files.map(file => Source.stream(Stream.open(file[..head_size]) else panic("it's a usual file")))
  pairs = files.chunks(2).map(pair => Pair { flat: decode(pair[0]), background: decode(pair[1]) })
  plain = recover(
    Copies { width: 480, height: 160, pairs },
    plan.limits,
    plan.styles.map(style => style.top),
  )
  expect run_shuffled(plan, sources, files, 1) == render(480, 160, plain)
}
