// A run's result, which is its verdict and the figures beside it.
must not panic

import big { Nat }
import ./extremes { Extremes, are_extremes_of }
import ./histogram { Picoseconds }
import ./misses { Miss }
import ./run { Run }
import ./sums { Statistics }

const max_silent_names = 10

pub table Verdict | word: Str {
  passed          | "pass"
  failed          | "fail"
  incomplete      | "incomplete"
}

pub data Outcome {
  name: Text,
  verdict: Verdict,
  reports: Nat,
  periods: Nat,
  statistics: Statistics?,
  extremes: Extremes?,
  bound: Picoseconds,
  missed: List<Miss>,
  silent: List<Text>,  // the first few, in byte order
}

pub spec fn is_outcome_of(outcome: Outcome, run: Run, now: MonotonicTime) -> Bool {
  is_too_wide = outcome.extremes is some(extremes) and extremes.spread.span() > run.bound
  is_failed = is_too_wide or run.broken_bound is not none
  is_complete = outcome.periods.value() > 0
    and not run.silences.has_silent_probe(now)
    and outcome.missed.is_empty()
  outcome.name == run.name
    and outcome.bound == (if is_too_wide { run.bound } else { run.broken_bound else run.bound })
    and outcome.reports.value() == run.arrivals.count(arrival => arrival.receipt is :accepted)
    and outcome.periods.value() == run.arrivals.sum(arrival => arrival.counted_periods())
    and run.sums.has_mean(outcome.statistics)
    and are_extremes_of(outcome.extremes, run.arrivals)
    and outcome.missed.has(:gap) == run.misses.has_gap(now)
    and outcome.missed.has(:malformed) == run.misses.has_lost_report
    and (outcome.verdict is :failed) == is_failed
    and (outcome.verdict is :passed) == (not is_failed and is_complete)
}

// The run's result so far.
pub fn Outcome.new(run: Run, now: MonotonicTime, has_backlog: Bool = false) -> Outcome {
  claim is_outcome_of(result, run, now) and result.missed.has(:backlog) == has_backlog

  // An engineer never sees a verdict that the figures beside it contradict.
  claim (result.verdict is :failed)
    == (result.extremes is some(extremes) and extremes.spread.span() > result.bound)

  missed = run.misses.list(now, has_backlog)
  silent = run.silences.silent_probes(now)
  is_too_wide = run.extremes is some(extremes) and extremes.spread.span() > run.bound
  verdict: Verdict = if is_too_wide or run.broken_bound is not none {
    :failed
  } else if run.sums.periods.is_zero() or not missed.is_empty() or not silent.is_empty() {
    :incomplete
  } else {
    :passed
  }

  Outcome {
    name: run.name,
    verdict,
    reports: run.reports,
    periods: run.sums.periods,
    statistics: run.sums.statistics(),
    extremes: run.extremes,
    bound: if is_too_wide { run.bound } else { run.broken_bound else run.bound },
    missed,
    silent: copy silent.first_items(max_silent_names),
  }
}

// No glitch is missed, whichever reports showed it, and whatever came after them.
pub proof fn glitch_fails_the_run(run: Run, outcome: Outcome, now: MonotonicTime) {
  require is_outcome_of(outcome, run, now)
  claim every first in run.arrivals, second in run.arrivals {
    every low: Picoseconds, high: Picoseconds {
      if first.shows(low) and second.shows(high) and high - low > run.bound {
        outcome.verdict is :failed
      }
    }
  }

  claim if run.has_had_glitch() { outcome.verdict is :failed }
}

// A good oscillator isn't failed, if all its buckets fit within each bound that the run has had.
pub proof fn failure_is_not_false(
  run: Run,
  outcome: Outcome,
  now: MonotonicTime,
  low: Picoseconds,
  tightest: Picoseconds,
) {
  require is_outcome_of(outcome, run, now)
  require tightest <= run.bound and if run.broken_bound is some(broken) { tightest <= broken }
  require every arrival in run.arrivals {
    arrival.is_above(low - 1) and arrival.is_below(low + tightest + 1)
  }

  claim outcome.verdict is not :failed
}
