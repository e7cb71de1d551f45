import ./helpers { histogram_of }

test "an empty histogram has no percentiles" { expect percentiles(Histogram(1), [500]) is none }

test "a percentile between two buckets takes the lower, and never the gap" {
  halves = histogram_of(10, [(900, 500), (100, 500)])
  expect percentiles(halves, [1, 500, 501, 1000]) == [100, 100, 900, 900]
}

test "the largest total doesn't overflow" {
  full = histogram_of(1, [(7, Int.max_value() - 1), (8, 1)])
  expect percentiles(full, [999, 1000]) == [7, 8]
}

test "a percentile is the one that a sorted list of the periods gives" (
  first: u8,
  rest: List<u8>,
  share: Permille,
) {
  periods = (rest + [first]).sorted()
  var rank = 1
  while rank * 1000 < share * periods.size { rank += 1 }

  var histogram = Histogram(4)
  for period in rest + [first] { histogram.record(period, 1) }
  expect percentiles(histogram, [share]) == [Int(periods[rank - 1]) / 4 * 4]
}
