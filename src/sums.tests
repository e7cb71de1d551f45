import ./helpers { histogram_of }
import ./histogram { Count, Picoseconds, Width }

fn shown(sums: Sums) -> Text {
  statistics = sums.statistics() else return "none"
  "{statistics.mean} {statistics.rms}"
}

fn figures(width: Width, buckets: [(Picoseconds, Count)]) -> Text {
  shown(Sums.of(histogram_of(width, buckets)))
}

expect figures(5, []) == "none"
expect figures(1, [(0, 3)]) == "0 0"
expect figures(1, [(1000, 1), (1010, 1)]) == "1005000 5000"
expect figures(4, [(1000, 7)]) == "1001500 0"

test "a half is rounded up, and just under a half is rounded down" {
  expect figures(1, [(1000, 1999), (1001, 1)]) == "1000001 22"
  expect figures(1, [(1000, 2000), (1001, 1)]) == "1000000 22"

  // Two periods in 8,000,000 that are 1 ps out make an RMS of exactly 0.0005.
  expect figures(1, [(9, 1), (10, 7_999_998), (11, 1)]) == "10000 1"
  expect figures(1, [(9, 1), (10, 7_999_999), (11, 1)]) == "10000 0"
}

test "the largest counts and lengths stay exact" {
  top = Int.max_value()
  var sums = Sums()
  for edge in [0, top, 0, top] { sums.add(Sums.of(histogram_of(1, [(edge, top)]))) }
  expect "{sums.periods}" == "36893488147419103228"
  expect shown(sums) == "4611686018427387903500 4611686018427387903500"
}

test "a bucket's top stops at 2^63 - 1" {
  expect figures(10, [(9223372036854775800, 1)]) == "9223372036854775803500 0"
}
