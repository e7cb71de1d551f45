// The runs that have begun, and have no result yet.
must not panic

import ./histogram { Picoseconds }
import ./misses { Misses }
import ./monitor { Receipt, Report }
import ./run { Arrival, Origin, Outcome, Reading, Run }
import ./silence { Silences }

const max_runs = 16

pub table BeginRefusal | message: Str {
  already_open         | "that run is already open"
  too_many_runs        | "there are too many open runs"
}

// The number of the connection that ended a run, or none if the monitor's stop did. A connection
// ends one run at a time, so this tells that run from others with its name.
pub type Ender = Int?

// A run between its `end` and its result. It still takes reports, but no command reaches it.
data Ending { ender: Ender, run: Run }

pub type OpenRuns {
  bound: Picoseconds,
  silence: Duration,
  pub readonly runs: List<Run> = [],  // oldest first
  ending: List<Ending> = [],          // in the order of their ends
  has_only_passes: Bool = true,
}
  claim @runs.size + @ending.size <= max_runs
  claim every run in @runs { run.bound == @bound }
  claim every i in 0..@runs.size, j in 0..i { @runs[i].name != @runs[j].name }

pub fn OpenRuns.new(bound: Picoseconds, silence: Duration) -> OpenRuns {
  claim result.bound == bound and result.is_empty() and result.has_only_passes

  OpenRuns { bound, silence }
}

fn OpenRuns.position(self, name: Str) -> Size? { @runs.find_where(run => run.name == name) }

// `held` names the probes that the monitor holds. Returns none if the run has begun.
pub fn OpenRuns.begin(
  edit self,
  name: Str,
  origin: Origin,
  held: [Text],
  now: MonotonicTime,
) -> BeginRefusal? {
  claim result
    == if old @runs.any(run => run.name == name) {
      some(BeginRefusal.already_open)
    } else if old @runs.size + old @ending.size == max_runs {
      some(BeginRefusal.too_many_runs)
    } else {
      none
    }

  // The new run comes last, and has nothing from before.
  claim identical(self, OpenRuns { ..old self, runs: @runs })
  claim if result is none {
    @runs.last() is some(run)
      and run.name == name
      and run.arrivals.is_empty()
      and run.broken_bound is none
      and identical(run.misses, Misses(@silence, now))
      and identical(@runs, old @runs + [run])
  } else {
    identical(@runs, old @runs)
  }

  if @position(name) is not none { return :already_open }
  if @runs.size + @ending.size >= max_runs { return :too_many_runs }
  @runs.push(Run(name, origin, @bound, Silences(@silence, held, now), Misses(@silence, now)))
  none
}

// Whether it's the earlier run, with the same bounds, and just these reports added.
spec fn has_gained(run: Run, earlier: Run, arrivals: [Arrival]) -> Bool {
  run.name == earlier.name
    and run.bound == earlier.bound
    and run.broken_bound == earlier.broken_bound
    and identical(run.arrivals, earlier.arrivals + arrivals)
    and run.misses.keeps(earlier.misses)
}

// Whether that's true of every run, open or ending, and nothing else has changed.
spec fn OpenRuns.have_all_gained(self, earlier: OpenRuns, arrivals: [Arrival]) -> Bool {
  identical(self, OpenRuns { ..earlier, runs: @runs, ending: @ending })
    and @runs.size == earlier.runs.size
    and @ending.size == earlier.ending.size
    and (every at, run in @runs { has_gained(run, earlier.runs[at], arrivals) })
    and every at, ending in @ending {
      ending.ender == earlier.ending[at].ender
        and has_gained(ending.run, earlier.ending[at].run, arrivals)
    }
}

pub fn OpenRuns.record(edit self, report: Report, receipt: Receipt, now: MonotonicTime) {
  claim @have_all_gained(old self, [Arrival { report, receipt }])

  if @is_empty() { return }  // A reading takes a pass over the report's buckets.
  reading = Reading(report, receipt)
  for edit run in @runs { run.record(reading, now) }
  for edit ending in @ending { ending.run.record(reading, now) }
}

// A line that may have been a report couldn't be read.
pub fn OpenRuns.lose_report(edit self) {
  claim @have_all_gained(old self, [])
  claim every run in @runs { run.misses.has_lost_report }
  claim every ending in @ending { ending.run.misses.has_lost_report }

  for edit run in @runs { run.lose_report() }
  for edit ending in @ending { ending.run.lose_report() }
}

pub fn OpenRuns.forget(edit self, probe: Str) {
  claim identical(self, OpenRuns { ..old self, runs: @runs }) and @runs.size == old @runs.size
  claim every at, run in @runs {
    run.name == (old @runs)[at].name
      and run.broken_bound == (old @runs)[at].broken_bound
      and identical(run.arrivals, (old @runs)[at].arrivals)
      and identical(run.misses, (old @runs)[at].misses)
  }

  for edit run in @runs { run.forget(probe) }
}

// This is for the runs that are open, and for those that begin later.
pub fn OpenRuns.set_bound(edit self, bound: Picoseconds) {
  claim identical(self, OpenRuns { ..old self, bound, runs: @runs })
  claim @runs.size == old @runs.size
  claim every at, run in @runs {
    run.name == (old @runs)[at].name
      and run.broken_bound == (old @runs)[at].latest_broken_bound()
      and identical(run.arrivals, (old @runs)[at].arrivals)
      and identical(run.misses, (old @runs)[at].misses)
      and identical(run.silences, (old @runs)[at].silences)
  }

  for edit run in @runs { run.set_bound(bound) }
  @bound = bound
}

spec fn OpenRuns.has_outcome(self, name: Str, found: Outcome?, now: MonotonicTime) -> Bool {
  outcome = found else return every run in @runs { run.name != name }
  any run in @runs { run.name == name and run.has_outcome(outcome, now) }
}

// Returns none if no such run is open.
pub fn OpenRuns.show(self, name: Str, now: MonotonicTime) -> Outcome? {
  claim @has_outcome(name, result, now)

  @runs[try @position(name)].outcome(now)
}

// The run is ending from now on, and its name is free. Returns whether it was open.
pub fn OpenRuns.end(edit self, name: Str, ender: Ender) -> Bool {
  claim result == old @runs.any(run => run.name == name)

  // Just that run moves, as it is, and the others keep their order.
  claim identical(self, OpenRuns { ..old self, runs: @runs, ending: @ending })
  claim match (old self).position(name) {
    some(at) => identical(@runs, (old @runs)[..at] + (old @runs)[at + 1..])
      and identical(@ending, old @ending + [Ending { ender, run: (old @runs)[at] }])
    none => identical(self, old self)
  }

  at = @position(name) else return false
  @ending.push(Ending { ender, run: @runs.remove(at) })
  true
}

fn OpenRuns.ending_position(self, ender: Ender) -> Size? {
  @ending.find_where(ending => ending.ender == ender)
}

// Takes the result of a run that's ending. Returns none if this ender has no such run.
pub fn OpenRuns.finish(edit self, ender: Ender, has_backlog: Bool, now: MonotonicTime) -> Outcome? {
  claim if result is some(outcome) { outcome.missed.has(:backlog) == has_backlog }
  claim @has_only_passes
    == (old @has_only_passes and (result is none or result?.verdict == :passed))

  // It's that run's result. Just that run goes, and the others keep their order.
  claim @bound == old @bound and @silence == old @silence and identical(@runs, old @runs)
  claim match (old self).ending_position(ender) {
    some(at) => result is some(outcome)
      and (old @ending)[at].run.has_outcome(outcome, now)
      and identical(@ending, (old @ending)[..at] + (old @ending)[at + 1..])
    none => result is none and identical(@ending, old @ending)
  }

  outcome = @ending.remove(try @ending_position(ender)).run.outcome(now, has_backlog)
  if outcome.verdict is not :passed { @has_only_passes = false }
  outcome
}

// Whether no run is open or ending.
pub fn OpenRuns.is_empty(self) -> Bool { @runs.is_empty() and @ending.is_empty() }

pub fn OpenRuns.has_one_from(self, connection: Int) -> Bool {
  @runs.any(run => run.origin.connection == connection)
}

// These are of the open runs, oldest first.
pub fn OpenRuns.names(self) -> List<Text> {
  claim result.size == @runs.size and every at, run in @runs { result[at] == run.name }

  @runs.map(run => copy run.name)
}

// There's one for each run that's ending, in the order of their ends.
pub fn OpenRuns.enders(self) -> List<Ender> {
  claim result.size == @ending.size and every at, ending in @ending { result[at] == ending.ender }

  @ending.map(ending => ending.ender)
}

// Whether every run that has ended passed.
pub fn OpenRuns.have_all_passed(self) -> Bool {
  claim result == @has_only_passes

  @has_only_passes
}
