// Runs a recovery's jobs on all cores.
import cores
import tasks
import ./agenda { Agenda }
import ./inputs { BadInput, Input, sources }
import ./jobs { Job, Outcome, Plan, Worker }
import ./recovery { Recovery }
import ./style { Style }
import ./terms { Limits }
import ./zlib/steps { Irregular }

// A core isn't worth starting for fewer pixels than this.
const pixels_per_core = 1 << 15

const agenda_changed = tasks.Notify.new()

locked port Jobs = Agenda { next, record, is_done, take_recovery }

pub fn recover(edit inputs: [Input], limits: Limits, styles: [Style]) -> Recovery fails BadInput {
  require styles.size > 0

  // A stream may turn out to be irregular at any point. Then the files are decoded whole, which
  // either reads them after all or names the first one that's at fault.
  attempt(edit inputs, true, limits, styles) catch Irregular(_) {
    attempt(edit inputs, false, limits, styles) catch Irregular(_) { panic("nothing was streamed") }
  }
}

fn attempt(edit inputs: [Input], may_stream: Bool, limits: Limits, styles: [Style]) -> Recovery {
  (layout, all) = sources(edit inputs, may_stream)
  plan = Plan { layout, limits, styles }
  core_count = min(cores.count(), (layout.width * layout.height).ceil_div(pixels_per_core))
  with Jobs = Agenda(layout, all, 2 + min(core_count / 4, 4)) {
    cores.each(core_count, _ => work(plan, inputs))
    Jobs.take_recovery()
  }
}

fn work(plan: Plan, inputs: [Input]) fails Irregular {
  var worker = Worker()
  while agenda_changed.wait_for_item(next_turn) is :ok(:run(job)) {
    outcome = worker.run(plan, job, (input, at, edit buffer) => {
      inputs[input].read_at(at, edit buffer) catch _ { fail Irregular {} }
    })

    Jobs.record(outcome)
    agenda_changed.wake_all()
  }
}

type Turn = run(Job) | stop

fn next_turn() -> Turn? {
  if Jobs.next() is some(job) { :run(job) } else if Jobs.is_done() { :stop } else { none }
}
