// Helpers for tests of several modules.
import ./board
import ./connection_id { ConnectionId }
import ./histogram { Count, Histogram, Picoseconds, Width }
import ./monitor { Report }
import ./notices { NoticeQueue, Notices }
import ./outcome { Outcome }
import ./protocol { describe_outcome }

with Notices = NoticeQueue()

pub const any_connection = ConnectionId(1)

// Ends a run with no wait. Returns none if no such run is open.
pub fn end_at_once(name: Str) -> Outcome? {
  if board.end_run(name, :connection(any_connection)) {
    board.finish_run(:connection(any_connection), has_backlog: false)
  } else {
    none
  }
}

// The results that are waiting to be printed, oldest first.
pub fn noted_results() -> List<Text> {
  Notices.waiting.filter_map(notice => {
    if notice.event is :run_ended(outcome) { describe_outcome(outcome) } else { none }
  })
}

pub fn histogram_of(width: Width, buckets: [(Picoseconds, Count)]) -> Histogram {
  var histogram = Histogram(width)
  for (edge, count) in buckets { histogram.record(edge, count) }
  histogram
}

pub fn report_of(
  probe: Str,
  sequence: Count,
  width: Width,
  buckets: [(Picoseconds, Count)],
) -> Report {
  Report { probe, sequence, histogram: histogram_of(width, buckets) }
}

// There are few probes, sequence numbers and widths, so that reports often meet.
pub type Few = Int where 1 <= it <= 5
pub data Draft { probe: Few, sequence: Few, width: Few, buckets: List<(u8, u8)> }
pub type RunName = r | s
pub type Step = report(Draft) | forget(probe: Few) | bound(u8)

pub fn Draft.report(self) -> Report {
  report_of("p{@probe}", @sequence, @width, @buckets.map(((edge, count)) => (edge, count)))
}

// These are a slow model of the merged histogram, which calls none of the code that it checks.
pub fn expected_width(reports: [Report]) -> Int {
  populated = reports.filter(report => not report.histogram.counts.is_empty())
  populated.map(report => report.histogram.width).max() else 1
}

pub fn expected_counts(reports: [Report]) -> Map<Picoseconds, Count> {
  width = expected_width(reports)
  var counts = Map<Picoseconds, Count>()
  for report in reports {
    for edge, count in report.histogram.counts {
      counts.get_or_insert(edge / width * width, 0) += count
    }
  }

  counts
}

pub fn expected_min_and_max(reports: [Report]) -> (Int, Int)? {
  edges = expected_counts(reports).keys()
  (try edges.min(), (try edges.max()) + expected_width(reports) - 1)
}

pub fn expects_alarm(reports: [Report], bound: Int) -> Bool {
  expected_min_and_max(reports) is some((low, high)) and high - low > bound
}
