// The latest report from each probe, the histogram that merges them, and the jitter alarm.
must not panic

import maps
import ./histogram { Count, Extent, Histogram, Picoseconds, Spread, Width, bucket_edge }
import ./percentiles { Permille, are_percentiles, percentiles }

pub const max_probes = 256  // This is a quota on memory, since a probe that has gone still counts.

// Of two reports from one probe, the one with the higher sequence number is the later.
pub data Report { probe: Text, sequence: Count, histogram: Histogram }

// What became of a report, which its answer puts into words.
pub type Receipt = accepted | duplicate | late(latest: Count) | refused(ReportRefusal)

pub table ReportRefusal | message: Str {
  sequence_reused       | "a different report already has this sequence number"
  too_many_probes       | "there are too many probes"
  too_many_periods      | "the merged counts would be too large"
}

type Reports = Map<Text, Report>

// The extent of each probe's latest report, unless that's empty. The merged extent is found from
// these, since there may be millions of merged buckets.
type Extents = Map<Text, Extent>

pub type Monitor {
  pub readonly bound: Picoseconds,
  pub readonly latest: Reports = Map(),
  extents: Extents = Map(),
  pub readonly merged: Histogram = Histogram(1),
  pub readonly is_alarm_raised: Bool = false,
}
  claim every probe, report in @latest { report.probe == probe }
  claim are_extents_of(@extents, @latest)
  claim is_common_width(@merged.width, @latest)
  claim is_sum_of(@merged, @latest)
  claim @is_alarm_raised == may_exceed(@merged, @bound)

spec fn are_extents_of(extents: Extents, reports: Reports) -> Bool {
  (every probe, _ in extents { reports.has(probe) })
    and every probe, report in reports { report.histogram.has_extent(extents.get(probe)) }
}

// The common width is the widest among the reports that have periods, or 1 if none has.
spec fn is_common_width(width: Width, reports: Reports) -> Bool {
  (every _, report in reports {
    report.histogram.total == 0 or report.histogram.width <= width
  })
    and (width == 1 or any _, report in reports {
      report.histogram.total > 0 and report.histogram.width == width
    })
}

spec fn is_sum_of(merged: Histogram, reports: Reports) -> Bool {
  merged.total == maps.sum(reports, report => report.histogram.total) and every edge: Int {
    merged.count_at(edge)
      == maps.sum(reports, report => report.histogram.count_within(edge, merged.width))
  }
}

// Whether two of the periods that it has counted could be more than the bound apart.
spec fn may_exceed(histogram: Histogram, bound: Picoseconds) -> Bool {
  any low, _ in histogram.counts {
    any high, _ in histogram.counts { histogram.top_of(high) - low > bound }
  }
}

pub fn Monitor.new(bound: Picoseconds) -> Monitor {
  claim result.bound == bound and result.latest.is_empty()

  Monitor { bound }
}

fn Monitor.judge(self, report: Report) -> Receipt {
  var other_periods = @merged.total
  if @latest.get(report.probe) is some(previous) {
    if report.sequence < previous.sequence { return :late(previous.sequence) }
    if report.sequence == previous.sequence {
      return if report.histogram == previous.histogram {
        :duplicate
      } else {
        :refused(:sequence_reused)
      }
    }

    other_periods -= previous.histogram.total
  } else if @latest.size >= max_probes {
    return :refused(:too_many_probes)
  }

  if report.histogram.total > Int.max_value() - other_periods { return :refused(:too_many_periods) }
  :accepted
}

// What each receipt tells the probe. Of those that turn a report down, at most one is true of it.
spec fn is_true_receipt(monitor: Monitor, report: Report, receipt: Receipt) -> Bool {
  previous = monitor.latest.get(report.probe)
  match receipt {
    :accepted => if previous is some(held) { held.sequence < report.sequence }
    :duplicate => previous is some(held)
      and held.sequence == report.sequence
      and held.histogram == report.histogram
    :late(latest) => previous is some(held) and held.sequence == latest and report.sequence < latest
    :refused(:sequence_reused) => previous is some(held)
      and held.sequence == report.sequence
      and held.histogram != report.histogram
    :refused(:too_many_probes) => previous is none and monitor.latest.size >= max_probes
    :refused(:too_many_periods) => match previous {
      some(held) => held.sequence < report.sequence
      none => monitor.latest.size < max_probes
    }
  }
}

// An accepted report takes the place of its probe's previous one.
pub fn Monitor.submit(edit self, report: Report) -> Receipt {
  // A report is accepted exactly when it's its probe's newest, and there's room for it.
  claim (result is :accepted) == match (old @latest).get(report.probe) {
    some(previous) => report.sequence > previous.sequence
      and old @merged.total - previous.histogram.total + report.histogram.total <= Int.max_value()
    none => old @latest.size < max_probes
      and old @merged.total + report.histogram.total <= Int.max_value()
  }

  claim is_true_receipt(old self, report, result)

  // A probe that's told "accepted" or "duplicate" can forget its report, so it has to be counted.
  claim if result is :accepted | :duplicate { @latest.get(report.probe) == some(report) }

  claim if result is :accepted {
    identical(@latest.get(report.probe), some(report))
  } else {
    identical(self, old self)
  }

  claim @bound == old @bound
  claim every probe: Text {
    probe == report.probe or identical(@latest.get(probe), (old @latest).get(probe))
  }

  receipt = @judge(report)
  if receipt is not :accepted { return receipt }

  if @latest.get(report.probe) is some(previous) {
    @merged.subtract(previous.histogram.rebinned(@merged.width))
  }

  @latest[report.probe] = report
  match report.histogram.extent() {
    some(extent) => @extents[report.probe] = extent
    none => _ = @extents.swap_remove(report.probe)
  }

  width = common_width(@latest)
  if width == @merged.width {
    @merged.add(report.histogram.rebinned(width))
  } else {
    @merged = merge(@latest, width)
  }

  proof extents_give_merged_extent(@extents, @latest, @merged)
  @is_alarm_raised = span_exceeds(@extents, width, @bound)
  :accepted
}

// Leaves the monitor as if this probe had never reported. Returns whether it was held.
pub fn Monitor.forget(edit self, probe: Str) -> Bool {
  claim result == (old @latest).has(probe)
  claim result or identical(self, old self)

  // The type's claims tie the counts, the width and the alarm to the reports that are left.
  claim not @latest.has(probe) and @bound == old @bound
  claim every other: Text {
    other == probe or identical(@latest.get(other), (old @latest).get(other))
  }

  forgotten = @latest.swap_remove(probe) else return false
  _ = @extents.swap_remove(probe)
  width = common_width(@latest)
  if width == @merged.width {
    @merged.subtract(forgotten.histogram.rebinned(width))
  } else {
    @merged = merge(@latest, width)
  }

  proof extents_give_merged_extent(@extents, @latest, @merged)
  @is_alarm_raised = span_exceeds(@extents, width, @bound)
  true
}

// Returns the bound that it replaced.
pub fn Monitor.set_bound(edit self, bound: Picoseconds) -> Picoseconds {
  claim result == old @bound and @bound == bound

  // The type's claims tie the alarm to the new bound.
  claim identical(@latest, old @latest) and identical(@merged, old @merged)

  proof extents_give_merged_extent(@extents, @latest, @merged)
  @is_alarm_raised = span_exceeds(@extents, @merged.width, bound)
  replace(edit @bound, bound)
}

fn span_exceeds(extents: Extents, width: Width, bound: Picoseconds) -> Bool {
  merged_extent(extents, width) is some(extent) and extent.spread(width).span() > bound
}

fn merged_extent(extents: Extents, width: Width) -> Extent? {
  lowest = try extents.map((_, extent) => extent.lowest).min()
  highest = try extents.map((_, extent) => extent.highest).max()
  Extent { lowest: bucket_edge(lowest, width), highest: bucket_edge(highest, width) }
}

proof fn extents_give_merged_extent(extents: Extents, reports: Reports, merged: Histogram) {
  require are_extents_of(extents, reports) and is_sum_of(merged, reports)
  claim merged.has_extent(merged_extent(extents, merged.width))

  width = merged.width
  prove every probe, extent in extents {
    merged.counts.has(bucket_edge(extent.lowest, width))
      and merged.counts.has(bucket_edge(extent.highest, width))
  } by {
    reported_period_is_merged(reports, merged, probe, extent.lowest)
    reported_period_is_merged(reports, merged, probe, extent.highest)
  }

  prove every edge, _ in merged.counts {
    any _, extent in extents { extent.lowest < edge + width and edge <= extent.highest }
  } by {
    prove merged.count_at(edge) > 0
    prove any _, report in reports { report.histogram.count_within(edge, width) > 0 }
  }
}

fn common_width(reports: Reports) -> Width {
  claim is_common_width(result, reports)

  widths = reports.map((_, report) => {
    if report.histogram.total > 0 { report.histogram.width } else { 1 }
  })

  widths.max() else 1
}

// This starts from the reports as they were sent. Rebinning the old merged histogram would misplace
// counts whenever the new width isn't a multiple of the old one.
fn merge(reports: Reports, width: Width) -> Histogram {
  proved require is_common_width(width, reports)
  proved require maps.sum(reports, report => report.histogram.total) <= Int.max_value()
  claim result.width == width and is_sum_of(result, reports)

  var merged = Histogram(width)
  for _, report in reports {
    invariant merged.width == width
    invariant merged.total + _rest.entry_list().sum(each => each.value.histogram.total)
      == maps.sum(reports, each => each.histogram.total)
    invariant every edge: Int {
      merged.count_at(edge)
          + _rest.entry_list().sum(each => each.value.histogram.count_within(edge, width))
        == maps.sum(reports, each => each.histogram.count_within(edge, width))
    }

    merged.add(report.histogram.rebinned(width))
  }

  merged
}

pub fn Monitor.held_probes(self) -> List<Text> { @latest.keys() }

pub fn Monitor.is_raised(self) -> Bool {
  claim result == may_exceed(@merged, @bound)

  @is_alarm_raised
}

pub data Alarm { is_raised: Bool, spread: Spread?, bound: Picoseconds }

pub spec fn Monitor.has_alarm(self, alarm: Alarm) -> Bool {
  alarm.is_raised == may_exceed(@merged, @bound)
    and @merged.has_spread(alarm.spread)
    and alarm.bound == @bound
}

pub fn Monitor.alarm(self) -> Alarm {
  claim @has_alarm(result)

  // An engineer never sees a state that the figures beside it contradict.
  claim result.is_raised == (result.spread is some(spread) and spread.span() > result.bound)

  proof extents_give_merged_extent(@extents, @latest, @merged)
  spread = merged_extent(@extents, @merged.width)?.spread(@merged.width)
  Alarm { is_raised: @is_alarm_raised, spread, bound: @bound }
}

pub data Summary {
  probes: Size,
  periods: Count,
  width: Width,
  percentiles: List<Picoseconds>?,
  alarm: Alarm,
}

pub fn Monitor.summary(self, shares: [Permille]) -> Summary {
  claim result.probes == @latest.size
  claim result.periods == maps.sum(@latest, report => report.histogram.total)
  claim result.width == @merged.width
  claim are_percentiles(@merged, shares, result.percentiles)
  claim @has_alarm(result.alarm)

  // No percentile is shown outside the min and the max, or below that of a smaller share.
  claim if result.percentiles is some(edges) {
    result.alarm.spread is some(spread) and every edge in edges { spread.min <= edge <= spread.max }
  }

  claim if result.percentiles is some(edges) {
    every i in 0..shares.size, j in 0..shares.size {
      if shares[i] <= shares[j] { edges[i] <= edges[j] }
    }
  }

  Summary {
    probes: @latest.size,
    periods: @merged.total,
    width: @merged.width,
    percentiles: percentiles(@merged, shares),
    alarm: @alarm(),
  }
}

// No width can hide jitter that passes the bound, whichever probes saw it.
pub proof fn jitter_is_not_missed(
  monitor: Monitor,
  first: Text,
  low: Picoseconds,
  second: Text,
  high: Picoseconds,
) {
  require monitor.latest.has(first) and monitor.latest[first].histogram.count_at(low) > 0
  require monitor.latest.has(second) and monitor.latest[second].histogram.count_at(high) > 0
  require high - low > monitor.bound
  claim monitor.is_alarm_raised

  reported_period_is_merged(monitor.latest, monitor.merged, first, low)
  reported_period_is_merged(monitor.latest, monitor.merged, second, high)
}

proof fn reported_period_is_merged(
  reports: Reports,
  merged: Histogram,
  probe: Text,
  period: Picoseconds,
) {
  require is_sum_of(merged, reports)
  require reports.has(probe) and reports[probe].histogram.count_at(period) > 0
  claim merged.counts.has(bucket_edge(period, merged.width))

  edge = bucket_edge(period, merged.width)
  prove reports[probe].histogram.count_within(edge, merged.width) > 0
}

// Wide buckets can raise the alarm for a good clock, but each end adds less than one width to the
// span, and a replaced report adds nothing.
pub proof fn alarm_is_not_false(monitor: Monitor, low: Picoseconds, high: Picoseconds) {
  require every _, report in monitor.latest {
    every edge, _ in report.histogram.counts { low <= edge <= high }
  }

  require high - low <= monitor.bound - 2 * (monitor.merged.width - 1)
  claim not monitor.is_alarm_raised

  width = monitor.merged.width
  prove every edge, _ in monitor.merged.counts { low - width < edge <= high } by {
    prove monitor.merged.count_at(edge) > 0
    prove any _, report in monitor.latest { report.histogram.count_within(edge, width) > 0 }
  }
}
