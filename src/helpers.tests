import ./histogram { Count, Histogram, Picoseconds, Width }
import ./monitor { Report }

pub fn histogram_of(width: Width, buckets: [(Picoseconds, Count)]) -> Histogram {
  var histogram = Histogram(width)
  for (edge, count) in buckets { histogram.record(edge, count) }
  histogram
}

pub fn report_of(
  probe: Str,
  sequence: Count,
  width: Width,
  buckets: [(Picoseconds, Count)],
) -> Report {
  Report { probe, sequence, histogram: histogram_of(width, buckets) }
}

// A slow model of the merged counts, which calls none of the code that it checks.
pub fn expected_counts(reports: [Report]) -> Map<Picoseconds, Count> {
  width = reports.map(report => report.histogram.width).max() else 1
  var counts = Map<Picoseconds, Count>()
  for report in reports {
    for edge, count in report.histogram.counts {
      counts.get_or_insert(edge / width * width, 0) += count
    }
  }

  counts
}
