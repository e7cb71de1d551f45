// The runs that are open or ending, and whether all those that have had their results passed.
must not panic

import ./arrivals { Arrival }
import ./connection_id { ConnectionId }
import ./histogram { Picoseconds }
import ./misses { Misses }
import ./monitor { Receipt, Report }
import ./outcome { Outcome, is_outcome_of }
import ./reading { Reading }
import ./run { Run }
import ./silence { Silences }

const max_runs = 16

pub table BeginRefusal | message: Str {
  already_open         | "that run is already open"
  too_many_runs        | "there are too many open runs"
}

// Who ended a run. Each finishes one run before it ends another, so this tells an ending run from
// others with its name.
pub type Ender = connection(ConnectionId) | stop

// A run between its `end` and its result. It still takes reports, but no command reaches it.
data Ending { ender: Ender, run: Run }

pub type RunTable {
  bound: Picoseconds,
  silence: Duration,
  pub readonly open: List<Run> = [],  // oldest first
  ending: List<Ending> = [],          // in the order of their ends
  has_only_passes: Bool = true,
}
  claim @open.size + @ending.size <= max_runs
  claim every run in @open { run.bound == @bound }
  claim every i in 0..@open.size, j in 0..i { @open[i].name != @open[j].name }

pub fn RunTable.new(bound: Picoseconds, silence: Duration) -> RunTable {
  claim result.bound == bound and result.is_empty() and result.has_only_passes

  RunTable { bound, silence }
}

fn RunTable.position(self, name: Str) -> Size? { @open.find_where(run => run.name == name) }

// `held` names the probes that the monitor holds. Returns none if the run has begun.
pub fn RunTable.begin(
  edit self,
  name: Str,
  begun_by: ConnectionId,
  held: [Text],
  now: MonotonicTime,
) -> BeginRefusal? {
  claim result
    == if old @open.any(run => run.name == name) {
      some(BeginRefusal.already_open)
    } else if old @open.size + old @ending.size == max_runs {
      some(BeginRefusal.too_many_runs)
    } else {
      none
    }

  // The new run comes last, and has nothing from before.
  claim identical(self, RunTable { ..old self, open: @open })
  claim if result is none {
    @open.last() is some(run)
      and run.name == name
      and run.arrivals.is_empty()
      and run.broken_bound is none
      and identical(run.misses, Misses(@silence, now))
      and identical(@open, old @open + [run])
  } else {
    identical(@open, old @open)
  }

  if @position(name) is not none { return :already_open }
  if @open.size + @ending.size >= max_runs { return :too_many_runs }
  @open.push(Run(name, begun_by, @bound, Silences(@silence, held, now), Misses(@silence, now)))
  none
}

// Whether it's the earlier run, with the same bounds, and just these reports added.
spec fn has_gained(run: Run, earlier: Run, arrivals: [Arrival]) -> Bool {
  run.name == earlier.name
    and run.bound == earlier.bound
    and run.broken_bound == earlier.broken_bound
    and identical(run.arrivals, earlier.arrivals + arrivals)
    and run.misses.keeps(earlier.misses)
}

// Whether that's true of every run, open or ending, and nothing else has changed.
spec fn RunTable.have_all_gained(self, earlier: RunTable, arrivals: [Arrival]) -> Bool {
  identical(self, RunTable { ..earlier, open: @open, ending: @ending })
    and @open.size == earlier.open.size
    and @ending.size == earlier.ending.size
    and (every at, run in @open { has_gained(run, earlier.open[at], arrivals) })
    and every at, ending in @ending {
      ending.ender == earlier.ending[at].ender
        and has_gained(ending.run, earlier.ending[at].run, arrivals)
    }
}

pub fn RunTable.record(edit self, report: Report, receipt: Receipt, now: MonotonicTime) {
  claim @have_all_gained(old self, [Arrival { report, receipt }])

  if @is_empty() { return }  // A reading takes a pass over the report's buckets.
  reading = Reading(report, receipt)
  for edit run in @open { run.record(reading, now) }
  for edit ending in @ending { ending.run.record(reading, now) }
}

// A line that may have been a report couldn't be read.
pub fn RunTable.lose_report(edit self) {
  claim @have_all_gained(old self, [])
  claim every run in @open { run.misses.has_lost_report }
  claim every ending in @ending { ending.run.misses.has_lost_report }

  for edit run in @open { run.lose_report() }
  for edit ending in @ending { ending.run.lose_report() }
}

pub fn RunTable.forget(edit self, probe: Str) {
  claim identical(self, RunTable { ..old self, open: @open }) and @open.size == old @open.size
  claim every at, run in @open {
    run.name == (old @open)[at].name
      and run.broken_bound == (old @open)[at].broken_bound
      and identical(run.arrivals, (old @open)[at].arrivals)
      and identical(run.misses, (old @open)[at].misses)
  }

  for edit run in @open { run.forget(probe) }
}

// This is for the runs that are open, and for those that begin later.
pub fn RunTable.set_bound(edit self, bound: Picoseconds) {
  claim identical(self, RunTable { ..old self, bound, open: @open })
  claim @open.size == old @open.size
  claim every at, run in @open {
    run.name == (old @open)[at].name
      and run.broken_bound == (old @open)[at].latest_broken_bound()
      and identical(run.arrivals, (old @open)[at].arrivals)
      and identical(run.misses, (old @open)[at].misses)
      and identical(run.silences, (old @open)[at].silences)
  }

  for edit run in @open { run.set_bound(bound) }
  @bound = bound
}

spec fn RunTable.has_outcome(self, name: Str, found: Outcome?, now: MonotonicTime) -> Bool {
  outcome = found else return every run in @open { run.name != name }
  any run in @open { run.name == name and is_outcome_of(outcome, run, now) }
}

// Returns none if no such run is open.
pub fn RunTable.show(self, name: Str, now: MonotonicTime) -> Outcome? {
  claim @has_outcome(name, result, now)

  Outcome(@open[try @position(name)], now)
}

// The run is ending from now on, and its name is free. Returns whether it was open.
pub fn RunTable.end(edit self, name: Str, ender: Ender) -> Bool {
  claim result == old @open.any(run => run.name == name)

  // Just that run moves, as it is, and the others keep their order.
  claim identical(self, RunTable { ..old self, open: @open, ending: @ending })
  claim match (old self).position(name) {
    some(at) => identical(@open, (old @open)[..at] + (old @open)[at + 1..])
      and identical(@ending, old @ending + [Ending { ender, run: (old @open)[at] }])
    none => identical(self, old self)
  }

  at = @position(name) else return false
  @ending.push(Ending { ender, run: @open.remove(at) })
  true
}

fn RunTable.ending_position(self, ender: Ender) -> Size? {
  @ending.find_where(ending => ending.ender == ender)
}

// Takes the result of a run that's ending. Returns none if this ender has no such run.
pub fn RunTable.finish(edit self, ender: Ender, has_backlog: Bool, now: MonotonicTime) -> Outcome? {
  claim if result is some(outcome) { outcome.missed.has(:backlog) == has_backlog }
  claim @has_only_passes
    == (old @has_only_passes and (result is none or result?.verdict == :passed))

  // It's that run's result. Just that run goes, and the others keep their order.
  claim @bound == old @bound and @silence == old @silence and identical(@open, old @open)
  claim match (old self).ending_position(ender) {
    some(at) => result is some(outcome)
      and is_outcome_of(outcome, (old @ending)[at].run, now)
      and identical(@ending, (old @ending)[..at] + (old @ending)[at + 1..])
    none => result is none and identical(@ending, old @ending)
  }

  outcome = Outcome(@ending.remove(try @ending_position(ender)).run, now, has_backlog)
  if outcome.verdict is not :passed { @has_only_passes = false }
  outcome
}

// Whether no run is open or ending.
pub fn RunTable.is_empty(self) -> Bool { @open.is_empty() and @ending.is_empty() }

pub fn RunTable.has_one_begun_by(self, id: ConnectionId) -> Bool {
  @open.any(run => run.begun_by == id)
}

// These are of the open runs, oldest first.
pub fn RunTable.names(self) -> List<Text> {
  claim result.size == @open.size and every at, run in @open { result[at] == run.name }

  @open.map(run => copy run.name)
}

// There's one for each run that's ending, in the order of their ends.
pub fn RunTable.enders(self) -> List<Ender> {
  claim result.size == @ending.size and every at, ending in @ending { result[at] == ending.ender }

  @ending.map(ending => ending.ender)
}

// Whether every run that has ended passed.
pub fn RunTable.have_all_passed(self) -> Bool {
  claim result == @has_only_passes

  @has_only_passes
}
