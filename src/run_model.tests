// A slow model of a run, from the rules in README.md and NOTES.md. It keeps the run's whole
// history, and calls none of the code that it checks.
import ./monitor { Receipt, Report }

pub type Happening =
  | arrival(Report, Receipt)
  | forgetting(probe: Text)
  | new_bound(Int)
  | lost_report
  | end

// Times are in seconds.
pub data RunModel {
  name: Text,
  first_bound: Int,
  silence: Int,
  began: Int,
  held_at_first: List<Text>,
  history: List<(Int, Happening)> = [],
}

// Whether its `end` has been handled.
pub fn RunModel.is_ending(self) -> Bool { @history.any(((_, happening)) => happening is :end) }

// After its `end`, only reports and malformed lines reach it.
pub fn RunModel.note(edit self, at: Int, happening: Happening) {
  if @is_ending() and happening is :forgetting(_) | :new_bound(_) { return }
  @history.push((at, happening))
}

data Bucket { source: Text, edge: Int, top: Int, count: Int, is_counted: Bool }

fn buckets_in(history: [(Int, Happening)]) -> List<Bucket> {
  var buckets = List<Bucket>()
  for (_, happening) in history {
    if happening is :arrival(report, receipt) and receipt is not :duplicate {
      source = "{report.probe}:{report.sequence}"
      for edge, count in report.histogram.counts {
        top = edge + report.histogram.width - 1
        buckets.push(Bucket { source, edge, top, count, is_counted: receipt is :accepted })
      }
    }
  }

  buckets
}

// The present bound, and each that two edges were more than apart while it was in force.
fn RunModel.bounds(self) -> (Int, List<Int>) {
  var bound = @first_bound, broken = List<Int>()
  for at, (_, happening) in @history {
    if happening is :new_bound(next) { bound = next }
    seen = buckets_in(@history[..at + 1]).map(bucket => bucket.edge).sorted()
    if not seen.is_empty() and seen[seen.size - 1] - seen[0] > bound { broken.push(bound) }
  }

  (bound, broken)
}

fn RunModel.is_silent(self, probe: Str, now: Int) -> Bool {
  // When it came to be held, and then each time that its periods were counted.
  var times: List<Int> = if @held_at_first.any(held => held == probe) { [@began] } else { [] }
  for (at, happening) in @history {
    match happening {
      :arrival(report, receipt) => if report.probe == probe and receipt is :accepted {
        if times.is_empty() { times.push(at) }
        if report.histogram.total > 0 { times.push(at) }
      }
      :forgetting(forgotten) => if forgotten == probe { times.clear() }
      :new_bound(_) | :lost_report | :end => {}
    }
  }

  times.push(now)
  times.size == 2
    or List.filled_by(times.size - 1, n => times[n + 1] - times[n]).any(gap => gap > @silence)
}

// Whether some stretch of the run, longer than the silence, has no period counted inside it.
fn RunModel.has_gap(self, now: Int) -> Bool {
  counted_at = @history.filter_map(((at, happening)) => {
    if happening is :arrival(report, :accepted) and report.histogram.total > 0 { at } else { none }
  })

  ([@began] + counted_at).any(from => {
    from + @silence < now and not counted_at.any(at => from < at <= from + @silence)
  })
}

fn RunModel.missed(self, now: Int, has_backlog: Bool) -> List<Text> {
  var missed = List<Text>()
  if has_backlog { missed.push("backlog") }
  if @has_gap(now) { missed.push("gap") }
  if @history.any(((_, happening)) => happening is :lost_report) { missed.push("malformed") }
  missed
}

// `reaches` says whether the value is at least that many halves of a thousandth.
fn three_decimals(reaches: fn(i128) -> Bool) -> Text {
  var thousandths = 0
  for bit in reverse 0..20 {
    if reaches(2 * (thousandths + (1 << bit)) - 1) { thousandths += 1 << bit }
  }

  "{thousandths / 1000}.{(thousandths % 1000).zero_pad(3)}"
}

fn mean_and_rms(counted: [Bucket]) -> Text {
  n = i128(counted.sum(bucket => bucket.count))
  doubled = i128(counted.sum(bucket => bucket.count * (bucket.edge + bucket.top)))
  var squared_deviations = i128(0)
  for bucket in counted {
    deviation = n * (bucket.edge + bucket.top) - doubled
    squared_deviations += deviation * deviation * bucket.count
  }

  mean = three_decimals(halves => halves * n <= 1000 * doubled)
  rms = three_decimals(halves => halves * halves * n * n * n <= 1_000_000 * squared_deviations)
  " mean={mean} rms={rms}"
}

// `probes` has every name that may have been held. One that isn't held is never silent.
pub fn RunModel.line(self, probes: [Text], now: Int, has_backlog: Bool = false) -> Text {
  buckets = buckets_in(@history)
  (bound, broken) = @bounds()
  var shown_bound = bound
  counted = buckets.filter(bucket => bucket.is_counted)
  reports = @history.count(((_, happening)) => happening is :arrival(_, :accepted))
  silent = probes.filter(probe => @is_silent(probe, now)).sorted()
  missed = @missed(now, has_backlog)
  is_complete = not counted.is_empty() and silent.is_empty() and missed.is_empty()
  var verdict = if is_complete { "pass" } else { "incomplete" }
  var figures = "reports={reports} periods={counted.sum(bucket => bucket.count)}"
  if not counted.is_empty() { figures.add(mean_and_rms(counted)) }
  if not buckets.is_empty() {
    low = buckets.sorted_by(bucket => bucket.edge)[0]
    high = buckets.sorted_by(bucket => -bucket.top)[0]
    figures.add(" min_from={low.source} max_from={high.source}")
    figures.add(" min={low.edge} max={high.top} span={high.top - low.edge}")
    if high.top - low.edge > bound {
      verdict = "fail"
    } else if broken.last() is some(earlier) {
      verdict = "fail"
      shown_bound = earlier
    }
  }

  var listed = if missed.is_empty() { "" } else { " missed={missed.join(",")}" }
  if not silent.is_empty() { listed.add(" silent={silent.first_items(10).join(",")}") }
  "RUN {@name} {verdict} {figures} bound={shown_bound}{listed}"
}
