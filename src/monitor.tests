import ./helpers { Draft, expected_counts, expected_width, expects_alarm, histogram_of, report_of }

test "probes add up, and a newer report replaces its probe's last one" {
  var monitor = Monitor(bound: 10)
  expect monitor.submit(report_of("a", 1, 2, [(100, 5), (102, 1)])) is :accepted
  expect monitor.submit(report_of("b", 1, 2, [(100, 2)])) is :accepted
  expect monitor.merged == histogram_of(2, [(100, 7), (102, 1)])

  expect monitor.submit(report_of("a", 2, 2, [(98, 3)])) is :accepted
  expect monitor.merged == histogram_of(2, [(98, 3), (100, 2)])
}

test "duplicated, late and conflicting reports aren't counted" {
  var monitor = Monitor(bound: 10)
  expect monitor.submit(report_of("a", 7, 1, [(100, 5), (101, 1)])) is :accepted
  expect monitor.submit(report_of("a", 7, 1, [(101, 1), (100, 5)])) is :duplicate
  expect monitor.submit(report_of("a", 6, 9, [(0, 1)])) == :late(7)
  expect monitor.submit(report_of("a", 7, 1, [(100, 6)])) == :refused(:sequence_reused)
  expect monitor.merged == histogram_of(1, [(100, 5), (101, 1)])
}

test "the same counts at another width aren't a duplicate" {
  var monitor = Monitor(bound: 10)
  buckets: List<(Picoseconds, Count)> = each([(100, 5)], [])
  expect monitor.submit(report_of("a", 1, 1, buckets)) is :accepted
  expect monitor.submit(report_of("a", 1, 2, buckets)) == :refused(:sequence_reused)
}

test "the common width widens and narrows without moving counts twice" {
  var monitor = Monitor(bound: 10)
  _ = monitor.submit(report_of("a", 1, 1, [(11, 1)]))
  for sequence, (width, edge) in [(4, 8), (10, 10), (1, 11)] {
    _ = monitor.submit(report_of("b", sequence, width, [(0, 1)]))
    expect monitor.merged == histogram_of(width, [(0, 1), (edge, 1)])
  }
}

test "a report that would overflow the counts is refused, but one that replaces them fits" {
  var monitor = Monitor(bound: 10)
  expect monitor.submit(report_of("a", 1, 1, [(5, Int.max_value())])) is :accepted
  expect monitor.submit(report_of("b", 1, 1, [(6, 1)])) == :refused(:too_many_periods)
  expect monitor.submit(report_of("a", 2, 1, [(7, Int.max_value())])) is :accepted
}

test "at the quota, known probes still report, and forgetting one makes room for another" {
  var monitor = Monitor(bound: 10)
  for n in 0..256 {
    expect monitor.submit(report_of("p{n}", 1, 1, [(5, 1)])) is :accepted
  }

  expect monitor.submit(report_of("extra", 1, 1, [])) == :refused(:too_many_probes)
  expect monitor.submit(report_of("p0", 2, 1, [])) is :accepted

  expect monitor.forget("p0")
  expect monitor.submit(report_of("extra", 1, 1, [])) is :accepted
  expect monitor.submit(report_of("p0", 3, 1, [])) == :refused(:too_many_probes)
}

test "the alarm is raised just past the bound, and clears when the outlier is replaced" {
  var monitor = Monitor(bound: 10)
  _ = monitor.submit(report_of("a", 1, 1, [(100, 1)]))
  for sequence, (edge, is_raised) in [(110, false), (111, true), (90, false), (89, true)] {
    _ = monitor.submit(report_of("b", sequence, 1, [(edge, 1)]))
    expect monitor.is_alarm_raised == is_raised
  }

  _ = monitor.submit(report_of("b", 9, 1, []))
  expect not monitor.is_alarm_raised
}

test "the alarm goes by the merged buckets, and not by the probe's own" {
  var monitor = Monitor(bound: 10)
  _ = monitor.submit(report_of("a", 1, 1, [(109, 1), (110, 1)]))
  expect not monitor.is_alarm_raised
  _ = monitor.submit(report_of("b", 1, 10, [(100, 1)]))
  expect monitor.is_alarm_raised
}

test "a new bound moves the alarm at once, by the top of the highest bucket" {
  var monitor = Monitor(bound: 10)
  expect monitor.set_bound(0) == 10 and not monitor.is_alarm_raised
  _ = monitor.submit(report_of("a", 1, 4, [(100, 1), (104, 1)]))
  for (bound, was, is_raised) in [(7, 0, false), (6, 7, true), (6, 6, true), (8, 6, false)] {
    expect monitor.set_bound(bound) == was
    expect monitor.is_alarm_raised == is_raised
  }
}

test "the bound takes no part in an answer or the counts" (steps: List<(Picoseconds, Draft)>) {
  var monitor = Monitor(bound: 10), plain = Monitor(bound: 10)
  for (bound, draft) in steps {
    _ = monitor.set_bound(bound)
    expect monitor.submit(draft.report()) == plain.submit(draft.report())
    expect monitor.latest == plain.latest and monitor.merged == plain.merged
  }
}

test "the answer, the merged counts and the alarm match a model" (drafts: List<Draft>) {
  var monitor = Monitor(bound: 10), newest = Map<Int, Report>()
  for draft in drafts {
    report = draft.report()
    receipt = monitor.submit(report)
    newest_sequence = newest.get(draft.probe)?.sequence else 0
    if draft.sequence > newest_sequence {
      expect receipt is :accepted
      newest[draft.probe] = report
    } else if draft.sequence < newest_sequence {
      expect receipt == :late(newest_sequence)
    } else {
      expect receipt
        == if newest[draft.probe] == report { :duplicate } else { :refused(:sequence_reused) }
    }

    expect monitor.merged.width == expected_width(newest.values())
    expect monitor.merged.counts == expected_counts(newest.values())
    expect monitor.is_alarm_raised == expects_alarm(newest.values(), 10)
  }
}
