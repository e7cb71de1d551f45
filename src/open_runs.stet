// The runs that have begun and haven't ended.
must not panic

import ./histogram { Picoseconds }
import ./misses { Misses }
import ./monitor { Report, Verdict }
import ./run { Arrival, Origin, Outcome, Reading, Run }
import ./silence { Watch }

const max_runs = 16

pub table Refusal | message: Str {
  already_open    | "that run is already open"
  too_many_runs   | "there are too many open runs"
}

pub type OpenRuns {
  bound: Picoseconds,
  silence: Duration,
  pub readonly runs: List<Run> = [],  // oldest first
  has_only_passes: Bool = true,
}
  claim @runs.size <= max_runs
  claim every run in @runs { run.bound == @bound }
  claim every i in 0..@runs.size, j in 0..i { @runs[i].name != @runs[j].name }

pub fn OpenRuns.new(bound: Picoseconds, silence: Duration) -> OpenRuns {
  claim result.bound == bound and result.runs.is_empty() and result.has_only_passes

  OpenRuns { bound, silence }
}

fn OpenRuns.position(self, name: Str) -> Size? { @runs.find_where(run => run.name == name) }

// `held` names the probes that the monitor holds. Returns none if the run has begun.
pub fn OpenRuns.begin(
  edit self,
  name: Str,
  origin: Origin,
  held: [Text],
  now: MonotonicTime,
) -> Refusal? {
  claim result
    == if old @runs.any(run => run.name == name) {
      some(Refusal.already_open)
    } else if old @runs.size == max_runs {
      some(Refusal.too_many_runs)
    } else {
      none
    }

  // The new run comes last, and has nothing from before.
  claim identical(self, OpenRuns { ..old self, runs: @runs })
  claim if result is none {
    @runs.last() is some(run)
      and run.name == name
      and run.arrivals.is_empty()
      and run.broken_bound is none
      and identical(run.misses, Misses(@silence, now))
      and identical(@runs, old @runs + [run])
  } else {
    identical(@runs, old @runs)
  }

  if @position(name) is not none { return :already_open }
  if @runs.size >= max_runs { return :too_many_runs }
  @runs.push(Run(name, origin, @bound, Watch(@silence, held, now), Misses(@silence, now)))
  none
}

pub fn OpenRuns.record(edit self, report: Report, verdict: Verdict, now: MonotonicTime) {
  claim identical(self, OpenRuns { ..old self, runs: @runs }) and @runs.size == old @runs.size
  claim every at, run in @runs {
    run.name == (old @runs)[at].name
      and run.broken_bound == (old @runs)[at].broken_bound
      and identical(run.arrivals, (old @runs)[at].arrivals + [Arrival { report, verdict }])
      and run.misses.keeps((old @runs)[at].misses)
  }

  if @runs.is_empty() { return }  // A reading takes a pass over the report's buckets.
  reading = Reading(report, verdict)
  for edit run in @runs { run.record(reading, now) }
}

// A line that may have been a report couldn't be read.
pub fn OpenRuns.lose_report(edit self) {
  claim identical(self, OpenRuns { ..old self, runs: @runs }) and @runs.size == old @runs.size
  claim every at, run in @runs {
    run.name == (old @runs)[at].name
      and run.broken_bound == (old @runs)[at].broken_bound
      and identical(run.arrivals, (old @runs)[at].arrivals)
      and run.misses.keeps((old @runs)[at].misses)
      and run.misses.has_lost_report
  }

  for edit run in @runs { run.lose_report() }
}

pub fn OpenRuns.forget(edit self, probe: Str) {
  claim identical(self, OpenRuns { ..old self, runs: @runs }) and @runs.size == old @runs.size
  claim every at, run in @runs {
    run.name == (old @runs)[at].name
      and run.broken_bound == (old @runs)[at].broken_bound
      and identical(run.arrivals, (old @runs)[at].arrivals)
      and identical(run.misses, (old @runs)[at].misses)
  }

  for edit run in @runs { run.forget(probe) }
}

// This is for the runs that are open, and for those that begin later.
pub fn OpenRuns.set_bound(edit self, bound: Picoseconds) {
  claim identical(self, OpenRuns { ..old self, bound, runs: @runs })
  claim @runs.size == old @runs.size
  claim every at, run in @runs {
    run.name == (old @runs)[at].name
      and run.broken_bound == (old @runs)[at].latest_broken_bound()
      and identical(run.arrivals, (old @runs)[at].arrivals)
      and identical(run.misses, (old @runs)[at].misses)
      and identical(run.watch, (old @runs)[at].watch)
  }

  for edit run in @runs { run.set_bound(bound) }
  @bound = bound
}

spec fn OpenRuns.has_outcome(self, name: Str, found: Outcome?, now: MonotonicTime) -> Bool {
  outcome = found else return every run in @runs { run.name != name }
  any run in @runs { run.name == name and run.has_outcome(outcome, now) }
}

// Returns none if no such run is open.
pub fn OpenRuns.show(self, name: Str, now: MonotonicTime) -> Outcome? {
  claim @has_outcome(name, result, now)

  @runs[try @position(name)].outcome(now)
}

// Returns none if no such run is open.
pub fn OpenRuns.end(edit self, name: Str, has_backlog: Bool, now: MonotonicTime) -> Outcome? {
  claim (old self).has_outcome(name, result, now)
  claim if result is some(outcome) { outcome.missed.has(:backlog) == has_backlog }
  claim @has_only_passes == (old @has_only_passes and (result is none or result?.grade == :passed))

  // Just that run goes, and the others keep their order.
  claim @bound == old @bound and @silence == old @silence
  claim match (old self).position(name) {
    some(at) => identical(@runs, (old @runs)[..at] + (old @runs)[at + 1..])
    none => identical(@runs, old @runs)
  }

  outcome = @runs.remove(try @position(name)).outcome(now, has_backlog)
  if outcome.grade is not :passed { @has_only_passes = false }
  outcome
}

// This tells a run from a later one with its name. Returns none if no such run is open.
pub fn OpenRuns.origin_of(self, name: Str) -> Origin? { @runs[try @position(name)].origin }

pub fn OpenRuns.has_one_from(self, connection: Int) -> Bool {
  @runs.any(run => run.origin.connection == connection)
}

// The oldest comes first.
pub fn OpenRuns.names(self) -> List<Text> {
  claim result.size == @runs.size and every at, run in @runs { result[at] == run.name }

  @runs.map(run => copy run.name)
}

// Whether every run that has ended passed.
pub fn OpenRuns.have_all_passed(self) -> Bool {
  claim result == @has_only_passes

  @has_only_passes
}
