import ./helpers { histogram_of }

test "periods in one bucket add up, and a count of 0 populates nothing" {
  histogram = histogram_of(10, [(100, 1), (109, 2), (110, 4), (500, 0)])
  expect histogram.counts == Map.of_pairs([(100, 3), (110, 4)])
  expect histogram.total == 7
}

test "rebinning to a multiple of the width joins neighbors" {
  fine = histogram_of(5, [(95, 1), (100, 2), (105, 4), (110, 8)])
  expect fine.rebinned(10) == histogram_of(10, [(90, 1), (100, 6), (110, 8)])
  expect fine.rebinned(5) == fine
}

test "a bucket that straddles two coarser ones goes by its lower edge" {
  expect histogram_of(4, [(8, 3), (12, 5)]).rebinned(10).counts == Map.of_pairs([(0, 3), (10, 5)])
}

test "the largest edge, count and width can be rebinned" {
  top = Int.max_value()
  expect histogram_of(1, [(top, top)]).rebinned(top) == histogram_of(top, [(top, top)])
  expect histogram_of(1, [(top - 1, top)]).rebinned(top) == histogram_of(top, [(0, top)])
}

test "the extent covers the populated buckets, in whatever order they came" {
  expect histogram_of(5, [(100, 1), (900, 0), (120, 1), (85, 1)]).extent()
    == Extent { lowest: 85, highest: 120 }
  expect histogram_of(5, [(100, 9)]).extent() == Extent { lowest: 100, highest: 100 }
  expect Histogram(5).extent() is none
}
