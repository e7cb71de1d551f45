// The terms in which claims speak of all the reports that have arrived during a run. None of this
// runs.
must not panic

import ./histogram { Picoseconds }
import ./monitor { Receipt, Report }
import ./reading { Source }
import ./sums { Sums, lengths_in, squares_in }

// A well-formed report, and what the monitor made of it. Only the proofs keep these.
pub data Arrival { report: Report, receipt: Receipt }

pub spec fn Arrival.is_from(self, source: Source) -> Bool {
  source.probe == @report.probe and source.sequence == @report.sequence
}

// Whether it has a populated bucket here that takes part in a run's extremes.
pub spec fn Arrival.shows(self, edge: Picoseconds) -> Bool {
  @receipt is not :duplicate and @report.histogram.counts.has(edge)
}

pub spec fn Arrival.is_above(self, limit: Int) -> Bool {
  @receipt is :duplicate or every edge, _ in @report.histogram.counts { edge > limit }
}

pub spec fn Arrival.is_below(self, limit: Int) -> Bool {
  histogram = @report.histogram
  @receipt is :duplicate or every edge, _ in histogram.counts { histogram.top_of(edge) < limit }
}

// No edge is lower, the source has this one, and no report before it does.
pub spec fn is_min_of(low: Picoseconds, source: Source, arrivals: [Arrival]) -> Bool {
  (every arrival in arrivals { arrival.is_above(low - 1) }) and any first in 0..arrivals.size {
    arrivals[first].is_from(source)
      and not arrivals[first].is_above(low)
      and every earlier in 0..first { arrivals[earlier].is_above(low) }
  }
}

pub spec fn is_max_of(high: Picoseconds, source: Source, arrivals: [Arrival]) -> Bool {
  (every arrival in arrivals { arrival.is_below(high + 1) }) and any first in 0..arrivals.size {
    arrivals[first].is_from(source)
      and not arrivals[first].is_below(high)
      and every earlier in 0..first { arrivals[earlier].is_below(high) }
  }
}

// It's 0 until there's a populated bucket.
pub spec fn is_highest_edge_of(highest: Picoseconds, arrivals: [Arrival]) -> Bool {
  (highest == 0 or any arrival in arrivals { arrival.shows(highest) })
    and every arrival in arrivals {
      every edge: Picoseconds {
        if arrival.shows(edge) { edge <= highest }
      }
    }
}

// A glitch is two populated buckets whose edges are more than the bound apart.
pub spec fn has_glitch(arrivals: [Arrival], bound: Picoseconds) -> Bool {
  any first in arrivals, second in arrivals {
    any low: Picoseconds, high: Picoseconds {
      first.shows(low) and second.shows(high) and high - low > bound
    }
  }
}

pub spec fn are_sums_of(sums: Sums, arrivals: [Arrival]) -> Bool {
  sums.periods.value() == arrivals.sum(arrival => arrival.counted_periods())
    and sums.lengths.value() == arrivals.sum(arrival => arrival.counted_lengths())
    and sums.squares.value() == arrivals.sum(arrival => arrival.counted_squares())
}

pub spec fn Arrival.counted_periods(self) -> Int {
  if @receipt is :accepted { @report.histogram.total } else { 0 }
}

spec fn Arrival.counted_lengths(self) -> Int {
  histogram = @report.histogram
  if @receipt is :accepted { lengths_in(histogram, histogram.counts.entry_list()) } else { 0 }
}

spec fn Arrival.counted_squares(self) -> Int {
  histogram = @report.histogram
  if @receipt is :accepted { squares_in(histogram, histogram.counts.entry_list()) } else { 0 }
}
