import random
import ./blend { Blend }
import ./jobs { Plan, Worker }
import ./png/decoder { decode }
import ./png/stream { Stream, head_size }
import ./plain/recovery { recover }
import ./plain/rendering { render }
import ./scenes { SmallSide, noise_stack }
import ./plain/stack { Pair, Stack }
import ./terms { Limits }

// Keeps up to four jobs under way, and finishes them in a random order.
fn run_shuffled(plan: Plan, take sources: List<Source>, files: [[u8]], seed: u64) -> Rendering {
  var rng = random.new(seed), under_way = List<Job>(), worker = Worker()
  var agenda = Agenda(plan.layout, sources, 1 + rng.below(4))
  while not agenda.is_done() {
    while under_way.size < 4 and agenda.next() is some(job) { under_way.push(job) }
    expect not under_way.is_empty()
    agenda.record(
      worker.run(plan, under_way.remove(rng.below(under_way.size)), (input, at, edit buffer) => {
        part = files[input][at..].first_items(buffer.size)
        buffer[..part.size].copy_from(part)
        part.size
      })
    )
  }

  expect under_way.is_empty() and agenda.next() is none
  agenda.take_rendering()
}

type FewLevels = i32 where 0 <= it <= 12
type FewRows = Int where 1 <= it <= 4
type BlendBits = Int where 1 <= it <= 7

test "in any order, the jobs give the plain recovery" (
  seed: u64,
  width: SmallSide,
  rows: FewRows,
  tolerance: FewLevels,
  min_contrast: FewLevels,
  chosen: BlendBits,
) {
  stack = noise_stack(seed, width, 9, 12)
  plan = Plan {
    layout: Layout { ..Layout(width, 9), rows },
    limits: Limits { tolerance, min_contrast },
    blends: Blend.all.filter(blend => (chosen >> Int(blend)) & 1 == 1),
  }

  sources = stack.pairs.flat_map(pair => [Source.picture(pair.flat), :picture(pair.background)])
  expect run_shuffled(plan, sources, [], seed)
    == render(width, 9, recover(stack, plan.limits, plan.blends))
}

const samples = embed "../samples/"

test "the sample files, read in bands, give the plain recovery" {
  set_time_limit(120s)
  files = ["on-night.png", "night.png", "on-sand.png", "sand.png"].map(wanted => {
    (samples.first_where(((name, _)) => name == wanted) else panic("a sample is missing")).1[..]
  })

  plan = Plan {
    layout: Layout(480, 160),
    limits: Limits { tolerance: 2, min_contrast: 32 },
    blends: Blend.all,
  }

  sources =
    files.map(file => Source.stream(Stream.open(file[..head_size]) else panic("it's a usual file")))
  pairs = files.chunks(2).map(pair => Pair { flat: decode(pair[0]), background: decode(pair[1]) })
  plain = recover(Stack { width: 480, height: 160, pairs }, plan.limits, plan.blends)
  expect run_shuffled(plan, sources, files, 1) == render(480, 160, plain)
}
