// A run, which gives one verdict on all the reports that arrive while it's open.
must not panic

import big { Nat }
import ./histogram { Count, Picoseconds, Spread }
import ./monitor { Report, Verdict }
import ./silence { Watch }
import ./sums { Statistics, Sums, lengths_in, squares_in }

const max_silent_names = 10

pub data Source { probe: Text, sequence: Count }

// A well-formed report, and what the monitor made of it. Only the proofs keep these.
pub data Arrival { report: Report, verdict: Verdict }

spec fn Arrival.is_from(self, source: Source) -> Bool {
  source.probe == @report.probe and source.sequence == @report.sequence
}

// Whether it has a populated bucket here that takes part in a run's extremes.
spec fn Arrival.shows(self, edge: Picoseconds) -> Bool {
  @verdict is not :duplicate and @report.histogram.counts.has(edge)
}

// What a report gives to a run. It's worked out once, however many are open.
pub type Reading {
  pub readonly arrival: ProofOnly<Arrival>,
  source: Source,
  spread: Spread?,
  counted: Sums?,
}
  claim @arrival.is_from(@source)
  claim if @arrival.verdict is :duplicate {
    @spread is none
  } else {
    @arrival.report.histogram.has_spread(@spread)
  }
  claim (@counted is not none) == (@arrival.verdict is :accepted)
  claim if @counted is some(sums) { sums.are_of(@arrival.report.histogram) }

// A report that's late or refused isn't counted, but it may hold the only glitch.
pub fn Reading.new(report: Report, verdict: Verdict) -> Reading {
  claim identical(result.arrival, Arrival { report, verdict })

  histogram = report.histogram
  Reading {
    arrival: proof_only(Arrival { report, verdict }),
    source: Source { probe: report.probe, sequence: report.sequence },
    spread: if verdict is :duplicate { none } else { histogram.extent()?.spread(histogram.width) },
    counted: if verdict is :accepted { Sums.of(histogram) } else { none },
  }
}

// The lowest edge and the highest top, and the first report to reach each.
pub data Extremes { spread: Spread, min_from: Source, max_from: Source }

fn widened(take found: Extremes?, reading: Reading) -> Extremes? {
  spread = reading.spread else return found
  var extremes = found
    else return Extremes { spread, min_from: reading.source, max_from: reading.source }
  if spread.min < extremes.spread.min {
    extremes.spread.min = spread.min
    extremes.min_from = reading.source
  }

  if spread.max > extremes.spread.max {
    extremes.spread.max = spread.max
    extremes.max_from = reading.source
  }

  extremes
}

proof fn widening_keeps_extremes(found: Extremes?, arrivals: [Arrival], reading: Reading) {
  require are_extremes_of(found, arrivals)
  claim are_extremes_of(widened(found, reading), arrivals + [reading.arrival])

  all = arrivals + [reading.arrival]
  if widened(found, reading) is some(extremes) {
    prove is_min_of(extremes.spread.min, extremes.min_from, all)
    prove is_max_of(extremes.spread.max, extremes.max_from, all)
  }
}

spec fn are_extremes_of(found: Extremes?, arrivals: [Arrival]) -> Bool {
  extremes = found else return every arrival in arrivals {
    every edge: Picoseconds { not arrival.shows(edge) }
  }

  is_min_of(extremes.spread.min, extremes.min_from, arrivals)
    and is_max_of(extremes.spread.max, extremes.max_from, arrivals)
}

// No edge is lower, the source has this one, and no report before it does.
spec fn is_min_of(low: Picoseconds, source: Source, arrivals: [Arrival]) -> Bool {
  (every arrival in arrivals { arrival.is_above(low - 1) }) and any first in 0..arrivals.size {
    arrivals[first].is_from(source)
      and not arrivals[first].is_above(low)
      and every earlier in 0..first { arrivals[earlier].is_above(low) }
  }
}

spec fn is_max_of(high: Picoseconds, source: Source, arrivals: [Arrival]) -> Bool {
  (every arrival in arrivals { arrival.is_below(high + 1) }) and any first in 0..arrivals.size {
    arrivals[first].is_from(source)
      and not arrivals[first].is_below(high)
      and every earlier in 0..first { arrivals[earlier].is_below(high) }
  }
}

spec fn Arrival.is_above(self, limit: Int) -> Bool {
  @verdict is :duplicate or every edge, _ in @report.histogram.counts { edge > limit }
}

spec fn Arrival.is_below(self, limit: Int) -> Bool {
  histogram = @report.histogram
  @verdict is :duplicate or every edge, _ in histogram.counts { histogram.top_of(edge) < limit }
}

spec fn are_sums_of(sums: Sums, arrivals: [Arrival]) -> Bool {
  sums.periods.value() == arrivals.sum(arrival => arrival.counted_periods())
    and sums.lengths.value() == arrivals.sum(arrival => arrival.counted_lengths())
    and sums.squares.value() == arrivals.sum(arrival => arrival.counted_squares())
}

spec fn Arrival.counted_periods(self) -> Int {
  if @verdict is :accepted { @report.histogram.total } else { 0 }
}

spec fn Arrival.counted_lengths(self) -> Int {
  histogram = @report.histogram
  if @verdict is :accepted { lengths_in(histogram, histogram.counts.entry_list()) } else { 0 }
}

spec fn Arrival.counted_squares(self) -> Int {
  histogram = @report.histogram
  if @verdict is :accepted { squares_in(histogram, histogram.counts.entry_list()) } else { 0 }
}

pub type Run {
  pub readonly name: Text,
  pub readonly bound: Picoseconds,
  pub readonly arrivals: ProofOnly<List<Arrival>> = proof_only([]),
  pub readonly watch: Watch,
  reports: Nat = Nat.zero(),
  sums: Sums = Sums(),
  extremes: Extremes? = none,
}
  claim @reports.value() == @arrivals.count(arrival => arrival.verdict is :accepted)
  claim are_sums_of(@sums, @arrivals)
  claim are_extremes_of(@extremes, @arrivals)

pub fn Run.new(name: Str, bound: Picoseconds, take watch: Watch) -> Run {
  claim result.name == name and result.bound == bound and result.arrivals.is_empty()

  Run { name, bound, watch }
}

pub fn Run.record(edit self, reading: Reading, now: MonotonicTime) {
  claim @name == old @name and @bound == old @bound
  claim identical(@arrivals, old @arrivals + [reading.arrival])

  proof widening_keeps_extremes(@extremes, @arrivals, reading)
  @arrivals = proof_only(@arrivals + [reading.arrival])
  @extremes = widened(@extremes.take(), reading)
  if reading.counted is some(sums) {
    @reports = @reports.add(Nat.from_u64(1))
    @sums.add(sums)
    @watch.hear(reading.source.probe, has_periods: not sums.periods.is_zero(), now)
  }
}

// The probe's reports stay in the figures.
pub fn Run.forget(edit self, probe: Str) {
  claim identical(self, Run { ..old self, watch: @watch })

  @watch.forget(probe)
}

// A run's verdict. A report's is a `Verdict`.
pub table Grade | word: Str {
  passed        | "pass"
  failed        | "fail"
  incomplete    | "incomplete"
}

pub data Outcome {
  name: Text,
  grade: Grade,
  reports: Nat,
  periods: Nat,
  statistics: Statistics?,
  extremes: Extremes?,
  bound: Picoseconds,
  silent: List<Text>,  // the first few, in byte order
}

pub spec fn Run.has_outcome(self, outcome: Outcome, now: MonotonicTime) -> Bool {
  is_too_wide = outcome.extremes is some(extremes) and extremes.spread.span() > @bound
  is_complete = outcome.periods.value() > 0 and not @watch.has_silent_probe(now)
  outcome.name == @name
    and outcome.bound == @bound
    and outcome.reports.value() == @arrivals.count(arrival => arrival.verdict is :accepted)
    and outcome.periods.value() == @arrivals.sum(arrival => arrival.counted_periods())
    and @sums.has_mean(outcome.statistics)
    and are_extremes_of(outcome.extremes, @arrivals)
    and (outcome.grade is :failed) == is_too_wide
    and (outcome.grade is :passed) == (not is_too_wide and is_complete)
}

// The result so far.
pub fn Run.outcome(self, now: MonotonicTime) -> Outcome {
  claim @has_outcome(result, now)

  silent = @watch.silent_probes(now)
  grade: Grade = if @extremes is some(extremes) and extremes.spread.span() > @bound {
    :failed
  } else if @sums.periods.is_zero() or not silent.is_empty() {
    :incomplete
  } else {
    :passed
  }

  Outcome {
    name: @name,
    grade,
    reports: @reports,
    periods: @sums.periods,
    statistics: @sums.statistics(),
    extremes: @extremes,
    bound: @bound,
    silent: copy silent.first_items(max_silent_names),
  }
}

// No glitch is missed, whichever reports showed it, and whatever came after them.
pub proof fn glitch_fails_the_run(run: Run, outcome: Outcome, now: MonotonicTime) {
  require run.has_outcome(outcome, now)
  claim every first in run.arrivals, second in run.arrivals {
    every low: Picoseconds, high: Picoseconds {
      if first.shows(low) and second.shows(high) and high - low > run.bound {
        outcome.grade is :failed
      }
    }
  }
}

// A good oscillator isn't failed, if all its buckets fit within the bound.
pub proof fn failure_is_not_false(
  run: Run,
  outcome: Outcome,
  now: MonotonicTime,
  low: Picoseconds,
) {
  require run.has_outcome(outcome, now)
  require every arrival in run.arrivals {
    arrival.is_above(low - 1) and arrival.is_below(low + run.bound + 1)
  }

  claim outcome.grade is not :failed
}
