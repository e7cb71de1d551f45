// The sums that give the mean and the RMS jitter of any number of periods, with no rounding until
// the end. A period is put halfway between its bucket's edge and its top, so lengths are kept in
// half picoseconds.
must not panic

import big { Nat }
import ./histogram { Bucket, Histogram }

pub type Sums {
  pub readonly periods: Nat = Nat.zero(),
  pub readonly lengths: Nat = Nat.zero(),
  pub readonly squares: Nat = Nat.zero(),
}
  claim has_variance(@periods.value(), @lengths.value(), @squares.value())

// Whether the variance that these give is 0 or more.
spec fn has_variance(periods: Int, lengths: Int, squares: Int) -> Bool {
  periods >= 0 and lengths >= 0 and squares >= 0 and lengths * lengths <= periods * squares
}

proof fn variances_add_up(n: Int, a: Int, p: Int, m: Int, b: Int, q: Int) {
  require has_variance(n, a, p) and has_variance(m, b, q)
  claim has_variance(n + m, a + b, p + q)

  prove (a * a) * (b * b) <= (n * p) * (m * q)
  prove 0 <= (n * q - m * p) * (n * q - m * p)
  prove (2 * a * b) * (2 * a * b) <= (n * q + m * p) * (n * q + m * p)
  prove 2 * a * b <= n * q + m * p
}

pub fn Sums.new() -> Sums {
  claim result.periods.value() == 0 and result.lengths.value() == 0 and result.squares.value() == 0

  Sums {}
}

pub spec fn lengths_in(histogram: Histogram, buckets: [Bucket]) -> Int {
  buckets.sum(bucket => bucket.value * (bucket.key + histogram.top_of(bucket.key)))
}

pub spec fn squares_in(histogram: Histogram, buckets: [Bucket]) -> Int {
  buckets.sum(bucket => {
    length = bucket.key + histogram.top_of(bucket.key)
    bucket.value * length * length
  })
}

pub spec fn Sums.are_of(self, histogram: Histogram) -> Bool {
  @periods.value() == histogram.total
    and @lengths.value() == lengths_in(histogram, histogram.counts.entry_list())
    and @squares.value() == squares_in(histogram, histogram.counts.entry_list())
}

pub fn Sums.of(histogram: Histogram) -> Sums {
  claim result.are_of(histogram)

  var sums = Sums()
  buckets = histogram.counts.entry_list()
  for at, bucket in buckets {
    invariant sums.periods.value() == buckets[..at].sum(each => each.value)
    invariant sums.lengths.value() == lengths_in(histogram, buckets[..at])
    invariant sums.squares.value() == squares_in(histogram, buckets[..at])

    top = bucket.key.saturating_add(histogram.width - 1)
    sums.add(Sums.of_equal_periods(u64(bucket.value), length: u64(bucket.key) + u64(top)))
  }

  sums
}

fn Sums.of_equal_periods(count: u64, length: u64) -> Sums {
  claim result.periods.value() == count and result.lengths.value() == count * length
  claim result.squares.value() == count * length * length

  (periods, each_length) = (Nat.from_u64(count), Nat.from_u64(length))
  lengths = periods.mul(each_length)
  squares = lengths.mul(each_length)
  Sums { periods, lengths, squares }
}

pub fn Sums.add(edit self, other: Sums) {
  claim @periods.value() == old @periods.value() + other.periods.value()
  claim @lengths.value() == old @lengths.value() + other.lengths.value()
  claim @squares.value() == old @squares.value() + other.squares.value()

  proof variances_add_up(
    @periods.value(),
    @lengths.value(),
    @squares.value(),
    other.periods.value(),
    other.lengths.value(),
    other.squares.value(),
  )

  @periods = @periods.add(other.periods)
  @lengths = @lengths.add(other.lengths)
  @squares = @squares.add(other.squares)
}

// Both are in thousandths of a picosecond, with halves rounded up.
pub data Statistics { mean: Nat, rms: Nat }

// The RMS is left out, since nothing is proved about the library's square root.
pub spec fn Sums.has_mean(self, found: Statistics?) -> Bool {
  statistics = found else return @periods.value() == 0
  is_nearest(statistics.mean.value(), 1000 * @lengths.value(), @periods.value())
}

// Whether `whole` is at most a half above `halves / 2 / periods`, and less than a half below it.
spec fn is_nearest(whole: Int, halves: Int, periods: Int) -> Bool {
  (2 * whole - 1) * periods <= halves < (2 * whole + 1) * periods
}

// Returns none if there are no periods.
pub fn Sums.statistics(self) -> Statistics? {
  claim @has_mean(result)

  // This is the variance, times the square of the number of periods.
  scatter = @periods.mul(@squares).checked_sub(@lengths.mul(@lengths))
    else panic("a variance is never negative")

  // Rounding the root down first can't change the result, since it's then divided by a whole
  // number.
  Statistics {
    mean: try per_period(@lengths.mul(Nat.from_u64(1000)), @periods),
    rms: try per_period(scatter.mul(Nat.from_u64(1_000_000)).sqrt(), @periods),
  }
}

// Shares out an amount that's in halves, and rounds to the nearest whole, or up from a half.
fn per_period(halves: Nat, periods: Nat) -> Nat? {
  claim match result {
    some(whole) => is_nearest(whole.value(), halves.value(), periods.value())
    none => periods.value() == 0
  }

  division = try halves.add(periods).div_rem(periods.add(periods))
  division.quotient
}
