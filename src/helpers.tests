import ./histogram { Count, Histogram, Picoseconds, Width }

pub fn histogram_of(width: Width, buckets: [(Picoseconds, Count)]) -> Histogram {
  var histogram = Histogram(width)
  for (edge, count) in buckets { histogram.record(edge, count) }
  histogram
}
