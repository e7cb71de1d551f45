import sim
import ./helpers { expected_counts, expects_alarm, report_of }

const bound = 10

with Board = Monitor(bound), Runs = OpenRuns(bound, silence: 30s), Notices = Backlog()

fn merged_is_sum_of_probes() -> Bool {
  Board.merged.counts == expected_counts(Board.latest.values())
}

fn alarm_matches_span() -> Bool {
  Board.is_raised() == expects_alarm(Board.latest.values(), bound)
}

// The changes go raised, clear, raised and so on, and end at the alarm's present state.
fn every_change_is_noted() -> Bool {
  states = Notices.waiting.filter_map(notice => {
    if notice.event is :alarm_changed(_, alarm) { alarm.is_raised } else { none }
  })

  states == List.filled_by(states.size, n => n % 2 == 0)
    and Board.is_raised() == (states.size % 2 == 1)
}

fn rules_hold() -> Bool {
  merged_is_sum_of_probes() and alarm_matches_span() and every_change_is_noted()
}

// The widths don't divide each other, and only some of the reports pass the bound.
fn reports_of(probe: Str) -> List<Report> {
  [
    report_of(probe, 1, 1, [(100, 5), (103, 2)]),
    report_of(probe, 2, 4, [(100, 3), (120, 1)]),
    report_of(probe, 3, 3, [(99, 1), (102, 7)]),
  ]
}

test "the rules hold at every step, while probes send late and duplicated reports at once" {
  sent = reports_of("a") + reports_of("b") + reports_of("c")
  verdicts = always(rules_hold, () => simulate(only: [], () => {
    tasks.map(sent + sent, report => {
      _ = tasks.sleep(1ms * Sim.below(20))
      (copy report.probe, report.sequence, submit(report))
    })
  }))

  for report in sent {
    accepted = verdicts.count(verdict => verdict == (report.probe, report.sequence, :accepted))
    expect if report.sequence == 3 { accepted == 1 } else { accepted <= 1 }
  }

  expect Board.merged.counts == Map.of_pairs([(99, 3), (102, 21)])
}

test "the rules hold at every step, while probes are forgotten as they report" {
  probes: List<Text> = ["a", "b", "c"]
  sent = probes.flat_map(probe => reports_of(probe))
  always(rules_hold, () => simulate(only: [], () => {
    _ = tasks.all(
      () => tasks.map(sent, report => {
        _ = tasks.sleep(1ms * Sim.below(20))
        submit(report)
      }),
      () => tasks.map(probes + probes, probe => {
        _ = tasks.sleep(1ms * Sim.below(20))
        was_held = Board.latest.has(probe)
        expect forget(probe) == was_held and not Board.latest.has(probe)
      }),
    )
  }))

  for probe in probes { _ = forget(probe) }
  expect rules_hold() and Board.merged == Monitor(bound).merged
}
