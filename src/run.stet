// A run, which gives one verdict on all the reports that arrive while it's open or ending.
must not panic

import big { Nat }
import ./arrivals { Arrival, are_sums_of, has_glitch, is_highest_edge_of }
import ./connection_id { ConnectionId }
import ./extremes { Extremes, are_extremes_of, widened, widening_keeps_extremes }
import ./histogram { Picoseconds }
import ./misses { Miss, Misses }
import ./reading { Reading }
import ./silence { Silences }
import ./sums { Statistics, Sums }

const max_silent_names = 10

pub type Run {
  pub readonly name: Text,
  pub readonly begun_by: ConnectionId,
  pub readonly bound: Picoseconds,
  pub readonly broken_bound: Picoseconds? = none,  // the latest earlier one that saw a glitch
  pub readonly arrivals: ProofOnly<List<Arrival>> = proof_only([]),
  pub readonly silences: Silences,
  pub readonly misses: Misses,
  reports: Nat = Nat.zero(),
  sums: Sums = Sums(),
  extremes: Extremes? = none,
  highest_edge: Picoseconds = 0,
}
  claim @reports.value() == @arrivals.count(arrival => arrival.receipt is :accepted)
  claim are_sums_of(@sums, @arrivals)
  claim are_extremes_of(@extremes, @arrivals)
  claim is_highest_edge_of(@highest_edge, @arrivals)
  claim if @broken_bound is some(broken) { has_glitch(@arrivals, broken) }

  // Nothing that comes later undoes a glitch.
  claim every method {
    if (old self).has_had_glitch() { @has_had_glitch() }
  }

  claim every method { @misses.keeps(old @misses) }

spec fn Run.has_had_glitch(self) -> Bool {
  @broken_bound is not none or has_glitch(@arrivals, @bound)
}

pub fn Run.new(
  name: Str,
  begun_by: ConnectionId,
  bound: Picoseconds,
  take silences: Silences,
  misses: Misses,
) -> Run {
  claim result.name == name and result.bound == bound and result.arrivals.is_empty()
  claim result.broken_bound is none and identical(result.misses, misses)

  Run { name, begun_by, bound, silences, misses }
}

pub fn Run.record(edit self, reading: Reading, now: MonotonicTime) {
  claim @name == old @name and @bound == old @bound and @broken_bound == old @broken_bound
  claim identical(@arrivals, old @arrivals + [reading.arrival])

  // Only a period that's counted can end a gap.
  claim @misses.counted_at
    == if reading.arrival.counted_periods() > 0 { now } else { old @misses.counted_at }

  proof widening_keeps_extremes(@extremes, @arrivals, reading)
  @arrivals = proof_only(@arrivals + [reading.arrival])
  @extremes = widened(@extremes.take(), reading)
  if reading.extent is some(extent) { @highest_edge = max(@highest_edge, extent.highest) }
  if reading.counted is some(sums) {
    @reports = @reports.add(Nat.from_u64(1))
    @sums.add(sums)
    has_periods = not sums.periods.is_zero()
    @silences.hear(reading.source.probe, has_periods, now)
    if has_periods { @misses.count_period(now) }
  }
}

pub fn Run.lose_report(edit self) {
  claim identical(self, Run { ..old self, misses: @misses }) and @misses.has_lost_report

  @misses.lose_report()
}

// The probe's reports stay in the figures.
pub fn Run.forget(edit self, probe: Str) {
  claim identical(self, Run { ..old self, silences: @silences })

  @silences.forget(probe)
}

// The new bound judges all that the run has seen, but can't undo a glitch under the old one.
pub fn Run.set_bound(edit self, bound: Picoseconds) {
  claim identical(self, Run { ..old self, bound, broken_bound: @broken_bound })
  claim @broken_bound == (old self).latest_broken_bound()

  if @extremes is some(extremes) and @highest_edge - extremes.spread.min > @bound {
    @broken_bound = @bound
  }

  @bound = bound
}

pub spec fn Run.latest_broken_bound(self) -> Picoseconds? {
  if has_glitch(@arrivals, @bound) { @bound } else { @broken_bound }
}

pub table Verdict | word: Str {
  passed          | "pass"
  failed          | "fail"
  incomplete      | "incomplete"
}

pub data Outcome {
  name: Text,
  verdict: Verdict,
  reports: Nat,
  periods: Nat,
  statistics: Statistics?,
  extremes: Extremes?,
  bound: Picoseconds,
  missed: List<Miss>,
  silent: List<Text>,  // the first few, in byte order
}

pub spec fn Run.has_outcome(self, outcome: Outcome, now: MonotonicTime) -> Bool {
  is_too_wide = outcome.extremes is some(extremes) and extremes.spread.span() > @bound
  is_failed = is_too_wide or @broken_bound is not none
  is_complete = outcome.periods.value() > 0
    and not @silences.has_silent_probe(now)
    and outcome.missed.is_empty()
  outcome.name == @name
    and outcome.bound == (if is_too_wide { @bound } else { @broken_bound else @bound })
    and outcome.reports.value() == @arrivals.count(arrival => arrival.receipt is :accepted)
    and outcome.periods.value() == @arrivals.sum(arrival => arrival.counted_periods())
    and @sums.has_mean(outcome.statistics)
    and are_extremes_of(outcome.extremes, @arrivals)
    and outcome.missed.has(:gap) == @misses.has_gap(now)
    and outcome.missed.has(:malformed) == @misses.has_lost_report
    and (outcome.verdict is :failed) == is_failed
    and (outcome.verdict is :passed) == (not is_failed and is_complete)
}

// The result so far.
pub fn Run.outcome(self, now: MonotonicTime, has_backlog: Bool = false) -> Outcome {
  claim @has_outcome(result, now) and result.missed.has(:backlog) == has_backlog

  // An engineer never sees a verdict that the figures beside it contradict.
  claim (result.verdict is :failed)
    == (result.extremes is some(extremes) and extremes.spread.span() > result.bound)

  missed = @misses.list(now, has_backlog)
  silent = @silences.silent_probes(now)
  is_too_wide = @extremes is some(extremes) and extremes.spread.span() > @bound
  verdict: Verdict = if is_too_wide or @broken_bound is not none {
    :failed
  } else if @sums.periods.is_zero() or not missed.is_empty() or not silent.is_empty() {
    :incomplete
  } else {
    :passed
  }

  Outcome {
    name: @name,
    verdict,
    reports: @reports,
    periods: @sums.periods,
    statistics: @sums.statistics(),
    extremes: @extremes,
    bound: if is_too_wide { @bound } else { @broken_bound else @bound },
    missed,
    silent: copy silent.first_items(max_silent_names),
  }
}

// No glitch is missed, whichever reports showed it, and whatever came after them.
pub proof fn glitch_fails_the_run(run: Run, outcome: Outcome, now: MonotonicTime) {
  require run.has_outcome(outcome, now)
  claim every first in run.arrivals, second in run.arrivals {
    every low: Picoseconds, high: Picoseconds {
      if first.shows(low) and second.shows(high) and high - low > run.bound {
        outcome.verdict is :failed
      }
    }
  }

  claim if run.has_had_glitch() { outcome.verdict is :failed }
}

// A good oscillator isn't failed, if all its buckets fit within each bound that the run has had.
pub proof fn failure_is_not_false(
  run: Run,
  outcome: Outcome,
  now: MonotonicTime,
  low: Picoseconds,
  tightest: Picoseconds,
) {
  require run.has_outcome(outcome, now)
  require tightest <= run.bound and if run.broken_bound is some(broken) { tightest <= broken }
  require every arrival in run.arrivals {
    arrival.is_above(low - 1) and arrival.is_below(low + tightest + 1)
  }

  claim outcome.verdict is not :failed
}
