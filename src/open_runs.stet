// The runs that have begun and haven't ended.
import ./histogram { Picoseconds }
import ./monitor { Report, Verdict }
import ./run { Outcome, Reading, Run }
import ./silence { Watch }

const max_runs = 16

pub table Refusal | message: Str {
  already_open    | "that run is already open"
  too_many_runs   | "there are too many open runs"
}

pub type OpenRuns {
  bound: Picoseconds,
  silence: Duration,
  pub readonly runs: List<Run> = [],  // oldest first
  has_only_passes: Bool = true,
}

pub fn OpenRuns.new(bound: Picoseconds, silence: Duration) -> OpenRuns {
  OpenRuns { bound, silence }
}

fn OpenRuns.position(self, name: Str) -> Size? { @runs.find_where(run => run.name == name) }

// `held` names the probes that the monitor holds. Returns none if the run has begun.
pub fn OpenRuns.begin(edit self, name: Str, held: [Text], now: MonotonicTime) -> Refusal? {
  if @position(name) is not none { return :already_open }
  if @runs.size >= max_runs { return :too_many_runs }
  @runs.push(Run(name, @bound, Watch(@silence, held, now)))
  none
}

pub fn OpenRuns.record(edit self, report: Report, verdict: Verdict, now: MonotonicTime) {
  if @runs.is_empty() { return }  // A reading takes a pass over the report's buckets.
  reading = Reading(report, verdict)
  for edit run in @runs { run.record(reading, now) }
}

pub fn OpenRuns.forget(edit self, probe: Str) {
  for edit run in @runs { run.forget(probe) }
}

// Returns none if no such run is open.
pub fn OpenRuns.show(self, name: Str, now: MonotonicTime) -> Outcome? {
  @runs[try @position(name)].outcome(now)
}

// Returns none if no such run is open.
pub fn OpenRuns.end(edit self, name: Str, now: MonotonicTime) -> Outcome? {
  outcome = @runs.remove(try @position(name)).outcome(now)
  if outcome.grade is not :passed { @has_only_passes = false }
  outcome
}

// The oldest comes first.
pub fn OpenRuns.names(self) -> List<Text> { @runs.map(run => copy run.name) }

// Whether every run that has ended passed.
pub fn OpenRuns.have_all_passed(self) -> Bool { @has_only_passes }
