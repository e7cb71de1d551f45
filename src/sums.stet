// The sums that give the mean and the RMS jitter of any number of periods, with no rounding until
// the end. A period is put halfway between its bucket's edge and its top, so lengths are kept in
// half picoseconds.
import big { Nat }
import ./histogram { Histogram }

pub type Sums {
  pub readonly periods: Nat = Nat.zero(),
  lengths: Nat = Nat.zero(),
  squares: Nat = Nat.zero(),
}

pub fn Sums.new() -> Sums { Sums {} }

pub fn Sums.of(histogram: Histogram) -> Sums {
  var lengths = Nat.zero(), squares = Nat.zero()
  for edge, count in histogram.counts {
    length = Nat.from_u64(u64(edge) + u64(edge.saturating_add(histogram.width - 1)))
    bucket_length = length.mul(Nat.from_u64(u64(count)))
    lengths = lengths.add(bucket_length)
    squares = squares.add(bucket_length.mul(length))
  }

  Sums { periods: Nat.from_u64(u64(histogram.total)), lengths, squares }
}

pub fn Sums.add(edit self, other: Sums) {
  @periods = @periods.add(other.periods)
  @lengths = @lengths.add(other.lengths)
  @squares = @squares.add(other.squares)
}

// Both are in thousandths of a picosecond, with halves rounded up.
pub data Statistics { mean: Nat, rms: Nat }

// Returns none if there are no periods.
pub fn Sums.statistics(self) -> Statistics? {
  // This is the variance, times the square of the number of periods.
  scatter = @periods.mul(@squares).checked_sub(@lengths.mul(@lengths))
    else panic("a variance is never negative")

  // Rounding the root down first can't change the result, since it's then divided by a whole
  // number.
  Statistics {
    mean: try per_period(@lengths.mul(Nat.from_u64(1000)), @periods),
    rms: try per_period(scatter.mul(Nat.from_u64(1_000_000)).sqrt(), @periods),
  }
}

// Shares out an amount that's in halves, and rounds to the nearest whole, or up from a half.
fn per_period(halves: Nat, periods: Nat) -> Nat? {
  division = try halves.add(periods).div_rem(periods.add(periods))
  division.quotient
}
