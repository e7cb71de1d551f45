// What a report gives to a run. It's worked out once, however many runs there are.
must not panic

import ./arrivals { Arrival }
import ./histogram { Count, Extent, Spread }
import ./monitor { Receipt, Report }
import ./sums { Sums }

pub data Source { probe: Text, sequence: Count }

pub type Reading {
  pub readonly arrival: ProofOnly<Arrival>,
  pub readonly source: Source,
  pub readonly extent: Extent?,
  pub readonly spread: Spread?,
  pub readonly counted: Sums?,
}
  claim @arrival.is_from(@source)
  claim if @arrival.receipt is :duplicate {
    @extent is none and @spread is none
  } else {
    @arrival.report.histogram.has_extent(@extent) and @arrival.report.histogram.has_spread(@spread)
  }
  claim (@counted is not none) == (@arrival.receipt is :accepted)
  claim if @counted is some(sums) { sums.are_of(@arrival.report.histogram) }

// A report that's late or refused isn't counted, but it may hold the only glitch.
pub fn Reading.new(report: Report, receipt: Receipt) -> Reading {
  claim identical(result.arrival, Arrival { report, receipt })

  histogram = report.histogram
  extent = if receipt is :duplicate { none } else { histogram.extent() }
  Reading {
    arrival: proof_only(Arrival { report, receipt }),
    source: Source { probe: report.probe, sequence: report.sequence },
    extent,
    spread: extent?.spread(histogram.width),
    counted: if receipt is :accepted { Sums.of(histogram) } else { none },
  }
}
