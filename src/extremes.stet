// A run's lowest edge and highest top, and the first report to reach each.
must not panic

import ./arrivals { Arrival, is_max_of, is_min_of }
import ./histogram { Picoseconds, Spread }
import ./reading { Reading, Source }

pub data Extremes { spread: Spread, min_from: Source, max_from: Source }

pub fn widened(take found: Extremes?, reading: Reading) -> Extremes? {
  spread = reading.spread else return found
  var extremes = found
    else return Extremes { spread, min_from: reading.source, max_from: reading.source }
  if spread.min < extremes.spread.min {
    extremes.spread.min = spread.min
    extremes.min_from = reading.source
  }

  if spread.max > extremes.spread.max {
    extremes.spread.max = spread.max
    extremes.max_from = reading.source
  }

  extremes
}

pub spec fn are_extremes_of(found: Extremes?, arrivals: [Arrival]) -> Bool {
  extremes = found else return every arrival in arrivals {
    every edge: Picoseconds { not arrival.shows(edge) }
  }

  is_min_of(extremes.spread.min, extremes.min_from, arrivals)
    and is_max_of(extremes.spread.max, extremes.max_from, arrivals)
}

pub proof fn widening_keeps_extremes(found: Extremes?, arrivals: [Arrival], reading: Reading) {
  require are_extremes_of(found, arrivals)
  claim are_extremes_of(widened(found, reading), arrivals + [reading.arrival])

  all = arrivals + [reading.arrival]
  if widened(found, reading) is some(extremes) {
    prove is_min_of(extremes.spread.min, extremes.min_from, all)
    prove is_max_of(extremes.spread.max, extremes.max_from, all)
  }
}
