// What one run has missed, any of which keeps it from passing.
must not panic

// A result lists them in this order.
pub type Miss =
  | backlog    // When it ended, reports may still have been waiting on their connections.
  | gap        // It went too long without counting a period.
  | malformed  // A line that may have been a report couldn't be read.

pub type Misses {
  pub readonly max_gap: Duration,
  pub readonly counted_at: MonotonicTime,  // the latest period, or else the run's beginning
  pub readonly has_earlier_gap: Bool = false,
  pub readonly has_lost_report: Bool = false,
}
  claim every method { @keeps(old self) }

// Nothing undoes a miss. A gap that's still going on can only end by becoming an earlier one.
pub spec fn Misses.keeps(self, earlier: Misses) -> Bool {
  @max_gap == earlier.max_gap
    and (if earlier.has_lost_report { @has_lost_report })
    and (if earlier.has_earlier_gap { @has_earlier_gap })
    and (@counted_at == earlier.counted_at or @has_earlier_gap == earlier.has_gap(@counted_at))
}

pub fn Misses.new(max_gap: Duration, now: MonotonicTime) -> Misses {
  claim result.max_gap == max_gap and result.counted_at == now
  claim not result.has_earlier_gap and not result.has_lost_report

  Misses { max_gap, counted_at: now }
}

pub fn Misses.has_gap(self, now: MonotonicTime) -> Bool {
  @has_earlier_gap or now - @counted_at > @max_gap
}

pub fn Misses.count_period(edit self, now: MonotonicTime) {
  claim @counted_at == now and @has_lost_report == old @has_lost_report

  @has_earlier_gap = @has_gap(now)
  @counted_at = now
}

pub fn Misses.lose_report(edit self) {
  claim identical(self, Misses { ..old self, has_lost_report: true })

  @has_lost_report = true
}

// A backlog is only known as a run ends, so it isn't kept.
pub fn Misses.list(self, now: MonotonicTime, has_backlog: Bool) -> List<Miss> {
  claim result.has(:backlog) == has_backlog
  claim result.has(:gap) == @has_gap(now) and result.has(:malformed) == @has_lost_report

  var missed = List<Miss>()
  if has_backlog { missed.push(:backlog) }
  if @has_gap(now) { missed.push(:gap) }
  if @has_lost_report { missed.push(:malformed) }
  missed
}
