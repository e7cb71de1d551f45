// A run, which gives one verdict on all the reports that arrive while it's open.
import big { Nat }
import ./histogram { Count, Picoseconds, Spread }
import ./monitor { Report, Verdict }
import ./sums { Statistics, Sums }

pub data Source { probe: Text, sequence: Count }

// What a report gives to a run. It's worked out once, however many are open.
pub type Reading { source: Source, spread: Spread?, counted: Sums? }

// A report that's late or refused isn't counted, but it may hold the only glitch.
pub fn Reading.new(report: Report, verdict: Verdict) -> Reading {
  histogram = report.histogram
  Reading {
    source: Source { probe: report.probe, sequence: report.sequence },
    spread: if verdict is :duplicate { none } else { histogram.extent()?.spread(histogram.width) },
    counted: if verdict is :accepted { Sums.of(histogram) } else { none },
  }
}

// The lowest edge and the highest top, and the first report to reach each.
pub data Extremes { spread: Spread, min_from: Source, max_from: Source }

fn Extremes.widen(edit self, spread: Spread, source: Source) {
  if spread.min < @spread.min {
    @spread.min = spread.min
    @min_from = source
  }

  if spread.max > @spread.max {
    @spread.max = spread.max
    @max_from = source
  }
}

pub type Run {
  pub readonly name: Text,
  bound: Picoseconds,
  reports: Nat = Nat.zero(),
  sums: Sums = Sums(),
  extremes: Extremes? = none,
}

pub fn Run.new(name: Str, bound: Picoseconds) -> Run { Run { name, bound } }

pub fn Run.record(edit self, reading: Reading) {
  if reading.spread is some(spread) {
    if edit @extremes is some(extremes) {
      extremes.widen(spread, reading.source)
    } else {
      @extremes = Extremes { spread, min_from: reading.source, max_from: reading.source }
    }
  }

  if reading.counted is some(sums) {
    @reports = @reports.add(Nat.from_u64(1))
    @sums.add(sums)
  }
}

// A run's verdict. A report's is a `Verdict`.
pub table Grade | word: Str {
  passed        | "pass"
  failed        | "fail"
  incomplete    | "incomplete"
}

pub data Outcome {
  name: Text,
  grade: Grade,
  reports: Nat,
  periods: Nat,
  statistics: Statistics?,
  extremes: Extremes?,
  bound: Picoseconds,
}

// The result so far.
pub fn Run.outcome(self) -> Outcome {
  grade: Grade = if @extremes is some(extremes) and extremes.spread.span() > @bound {
    :failed
  } else if @sums.periods.is_zero() {
    :incomplete
  } else {
    :passed
  }

  Outcome {
    name: @name,
    grade,
    reports: @reports,
    periods: @sums.periods,
    statistics: @sums.statistics(),
    extremes: @extremes,
    bound: @bound,
  }
}
