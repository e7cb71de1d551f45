// A run, which gives one verdict on all the reports that arrive while it's open.
import big { Nat }
import ./histogram { Count, Picoseconds, Spread }
import ./monitor { Report, Verdict }
import ./silence { Watch }
import ./sums { Statistics, Sums }

const max_silent_names = 10

pub data Source { probe: Text, sequence: Count }

// What a report gives to a run. It's worked out once, however many are open.
pub type Reading { source: Source, spread: Spread?, counted: Sums? }

// A report that's late or refused isn't counted, but it may hold the only glitch.
pub fn Reading.new(report: Report, verdict: Verdict) -> Reading {
  histogram = report.histogram
  Reading {
    source: Source { probe: report.probe, sequence: report.sequence },
    spread: if verdict is :duplicate { none } else { histogram.extent()?.spread(histogram.width) },
    counted: if verdict is :accepted { Sums.of(histogram) } else { none },
  }
}

// The lowest edge and the highest top, and the first report to reach each.
pub data Extremes { spread: Spread, min_from: Source, max_from: Source }

fn Extremes.widen(edit self, spread: Spread, source: Source) {
  if spread.min < @spread.min {
    @spread.min = spread.min
    @min_from = source
  }

  if spread.max > @spread.max {
    @spread.max = spread.max
    @max_from = source
  }
}

pub type Run {
  pub readonly name: Text,
  bound: Picoseconds,
  watch: Watch,
  reports: Nat = Nat.zero(),
  sums: Sums = Sums(),
  extremes: Extremes? = none,
}

pub fn Run.new(name: Str, bound: Picoseconds, take watch: Watch) -> Run {
  Run { name, bound, watch }
}

pub fn Run.record(edit self, reading: Reading, now: MonotonicTime) {
  if reading.spread is some(spread) {
    if edit @extremes is some(extremes) {
      extremes.widen(spread, reading.source)
    } else {
      @extremes = Extremes { spread, min_from: reading.source, max_from: reading.source }
    }
  }

  if reading.counted is some(sums) {
    @reports = @reports.add(Nat.from_u64(1))
    @sums.add(sums)
    @watch.hear(reading.source.probe, has_periods: not sums.periods.is_zero(), now)
  }
}

// The probe's reports stay in the figures.
pub fn Run.forget(edit self, probe: Str) { @watch.forget(probe) }

// A run's verdict. A report's is a `Verdict`.
pub table Grade | word: Str {
  passed        | "pass"
  failed        | "fail"
  incomplete    | "incomplete"
}

pub data Outcome {
  name: Text,
  grade: Grade,
  reports: Nat,
  periods: Nat,
  statistics: Statistics?,
  extremes: Extremes?,
  bound: Picoseconds,
  silent: List<Text>,  // the first few, in byte order
}

// The result so far.
pub fn Run.outcome(self, now: MonotonicTime) -> Outcome {
  silent = @watch.silent_probes(now)
  grade: Grade = if @extremes is some(extremes) and extremes.spread.span() > @bound {
    :failed
  } else if @sums.periods.is_zero() or not silent.is_empty() {
    :incomplete
  } else {
    :passed
  }

  Outcome {
    name: @name,
    grade,
    reports: @reports,
    periods: @sums.periods,
    statistics: @sums.statistics(),
    extremes: @extremes,
    bound: @bound,
    silent: copy silent.first_items(max_silent_names),
  }
}
