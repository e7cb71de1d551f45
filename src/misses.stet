// What one run has missed, any of which keeps it from passing.
must not panic

// A result lists them in this order.
pub type Miss =
  | malformed  // A line that may have been a report couldn't be read.

pub type Misses { pub readonly has_lost_report: Bool = false }
  // Nothing undoes a miss.
  claim every method {
    if old @has_lost_report { @has_lost_report }
  }

pub fn Misses.new() -> Misses {
  claim not result.has_lost_report

  Misses {}
}

pub fn Misses.lose_report(edit self) {
  claim identical(self, Misses { ..old self, has_lost_report: true })

  @has_lost_report = true
}

pub fn Misses.list(self) -> List<Miss> {
  claim result.has(:malformed) == @has_lost_report

  if @has_lost_report { [:malformed] } else { [] }
}
