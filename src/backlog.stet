// Runs that come in any order, and are taken a band at a time, from the top down.
import ./picture { Side }
import ./runs { Run, has_pixel }

// For claims, `all` has every run that was added.
pub type Backlog {
  pub readonly rows: Side,
  pub readonly bands_taken: Size = 0,
  by_band: List<List<Run>> = [],
  pub readonly all: ProofOnly<List<Run>> = proof_only([]),
}
  claim every run in @all { band_of(run, @rows) < @by_band.size }
  claim every band in @bands_taken..@by_band.size {
    every run: Run {
      @by_band[band].has(run) == (@all.has(run) and band_of(run, @rows) == band)
    }
  }

spec fn band_of(run: Run, rows: Side) -> Int {
  opaque

  claim result >= 0

  run.y / rows
}

pub fn Backlog.new(rows: Side) -> Backlog { Backlog { rows } }

// The first row of the next band.
pub spec fn Backlog.top(self) -> Int { @bands_taken * @rows }

pub fn Backlog.add(edit self, runs: [Run]) {
  claim @rows == old @rows and @bands_taken == old @bands_taken and @all == old @all + runs
  claim every run in runs { run.y >= @top() }

  for run in runs { @push(run) }
}

inline fn Backlog.push(edit self, run: Run) {
  claim @rows == old @rows and @bands_taken == old @bands_taken and @all == old @all + [run]
  claim run.y >= @top()

  band = Int(run.y) / @rows
  if band < @bands_taken { panic("a band was drawn before all its marks were known") }
  @by_band.grow_to(band + 1, [])
  @by_band[band].push(run)
  @all = proof_only(@all + [run])
}

pub fn Backlog.take_band(edit self) -> List<Run> {
  claim @rows == old @rows and @bands_taken == old @bands_taken + 1 and @all == old @all
  claim every x: Int {
    every y in (old self).top()..@top() { has_pixel(result, x, y) == has_pixel(@all, x, y) }
  }

  @by_band.grow_to(@bands_taken + 1, [])
  runs = @by_band[@bands_taken].take()

  @bands_taken += 1
  runs
}
