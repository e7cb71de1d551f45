import clock { FakeClock }
import sim
import system { FakeLog }
import tasks
import ./connection_id { ConnectionId }
import ./ending
import ./helpers {
  Draft, Few, RunName, any_connection, end_at_once, expected_counts, expects_alarm, noted_results,
  report_of,
}
import ./notices { NoticeQueue, Notices }
import ./protocol { outcome_answer }
import ./run_model { RunModel }

const bound = 10

with Board = Monitor(bound), Runs = RunTable(bound, silence: 30s), Notices = NoticeQueue()

fn merged_is_sum_of_probes() -> Bool {
  Board.merged.counts == expected_counts(Board.latest.values())
}

fn alarm_matches_span() -> Bool {
  Board.is_raised() == expects_alarm(Board.latest.values(), Board.bound)
}

// The changes go raised, clear, raised and so on, and end at the alarm's present state.
fn every_change_is_noted() -> Bool {
  states = Notices.waiting.filter_map(notice => {
    if notice.event is :alarm_changed(_, alarm) { alarm.is_raised } else { none }
  })

  states == List.filled_by(states.size, n => n % 2 == 0)
    and Board.is_raised() == (states.size % 2 == 1)
}

fn rules_hold() -> Bool {
  merged_is_sum_of_probes() and alarm_matches_span() and every_change_is_noted()
}

// The widths don't divide each other, and only some of the reports pass the bound.
fn reports_of(probe: Str) -> List<Report> {
  [
    report_of(probe, 1, 1, [(100, 5), (103, 2)]),
    report_of(probe, 2, 4, [(100, 3), (120, 1)]),
    report_of(probe, 3, 3, [(99, 1), (102, 7)]),
  ]
}

test "the rules hold at every step, while probes send late and duplicated reports at once" {
  sent = reports_of("a") + reports_of("b") + reports_of("c")
  receipts = always(rules_hold, () => simulate(only: [], () => {
    tasks.map(sent + sent, report => {
      _ = tasks.sleep(1ms * Sim.below(20))
      (copy report.probe, report.sequence, submit(report))
    })
  }))

  for report in sent {
    accepted = receipts.count(receipt => receipt == (report.probe, report.sequence, :accepted))
    expect if report.sequence == 3 { accepted == 1 } else { accepted <= 1 }
  }

  expect Board.merged.counts == Map.of_pairs([(99, 3), (102, 21)])
}

test "the rules hold at every step, while probes are forgotten as they report" {
  probes: List<Text> = ["a", "b", "c"]
  sent = probes.flat_map(probe => reports_of(probe))
  always(rules_hold, () => simulate(only: [], () => {
    _ = tasks.all(
      () => tasks.map(sent, report => {
        _ = tasks.sleep(1ms * Sim.below(20))
        submit(report)
      }),
      () => tasks.map(probes + probes, probe => {
        _ = tasks.sleep(1ms * Sim.below(20))
        was_held = Board.latest.has(probe)
        expect forget(probe) == was_held and not Board.latest.has(probe)
      }),
    )
  }))

  for probe in probes { _ = forget(probe) }
  expect rules_hold() and Board.merged == Monitor(bound).merged
}

test "the rules hold at every step, while engineers change the bound as probes report" {
  sent = reports_of("a") + reports_of("b")
  bounds: List<Picoseconds> = [0, 4, 5, 22, 23, 30]
  expect begin_run("r", any_connection) is none
  (_, replaced) = always(
    () => rules_hold() and Runs.open[0].bound == Board.bound,
    () => simulate(
      only: [],
      () => tasks.all(
        () => tasks.map(sent, report => {
          _ = tasks.sleep(1ms * Sim.below(20))
          submit(report)
        }),
        () => tasks.map(bounds, new_bound => {
          _ = tasks.sleep(1ms * Sim.below(20))
          set_bound(new_bound)
        }),
      ),
    ),
  )

  // Each bound but the last was replaced once.
  expect (replaced + [Board.bound]).sorted() == (bounds + [bound]).sorted()
  expect Board.merged.counts == Map.of_pairs([(99, 2), (102, 14)])
}

test "each report is in just the runs that are open, while engineers and probes act at once" {
  probes: List<Text> = ["a", "b", "c"]
  sent = probes.flat_map(probe => reports_of(probe))
  for name in ["whole", "part"] { expect begin_run(name, any_connection) is none }
  (counted, _, _) = always(
    rules_hold,
    () => simulate(
      only: [],
      () => tasks.all(
        () => tasks.map(sent + sent, report => {
          _ = tasks.sleep(1ms * Sim.below(20))
          if submit(report) is :accepted { report.histogram.total } else { 0 }
        }),
        () => tasks.map(probes, probe => {
          _ = tasks.sleep(1ms * Sim.below(20))
          forget(probe)
        }),
        () => tasks.map_index(3, _ => {
          _ = tasks.sleep(1ms * Sim.below(20))
          expect end_at_once("part") is not none and begin_run("part", any_connection) is none
        }),
      ),
    ),
  )

  // The parts follow each other with no gap, so they add up to the whole.
  ending.finish_all_runs(:caught_up)
  var periods = Map<Text, Int>()
  for notice in Notices.waiting {
    if notice.event is :run_ended(outcome) {
      periods.get_or_insert(outcome.name, 0) += "{outcome.periods}".to_int()
        else panic("it's small")
    }
  }

  expect noted_results().size == 5
  expect periods == Map.of_pairs([("whole", counted.sum()), ("part", counted.sum())])
}

type Action =
  | report(Draft)
  | steady(probe: Few)
  | lose_report
  | forget(probe: Few)
  | bound(u8)
  | near_bound(Few)  // This is near the span of the steady reports.
  | begin(RunName)
  | end(RunName, has_backlog: Bool)
  | slow_end(RunName)  // This leaves it ending.
  | finish(Few, has_backlog: Bool)
  | wait(seconds: Few)

type Actions = List<Action> where it.size <= 40

const all_probes: List<Text> = ["p1", "p2", "p3", "p4", "p5"]

fn find_open(models: [RunModel], run: RunName) -> Size? {
  models.find_where(model => model.name == run.name and not model.is_ending())
}

fn submit_to_all(report: Report, edit plain: Monitor, edit models: List<RunModel>, now: Int) {
  receipt = plain.submit(report)
  expect submit(report) == receipt
  for edit model in models { model.note(now, :arrival(report, receipt)) }
}

fn set_bound_of_all(next: Picoseconds, edit plain: Monitor, edit models: List<RunModel>, now: Int) {
  expect set_bound(next) == plain.set_bound(next)
  for edit model in models { model.note(now, :new_bound(next)) }
}

test "runs match a model, and leave the monitor as it would be without them" (
  span: u8,
  actions: Actions,
) with Board = Monitor(span), Runs = RunTable(span, silence: 4s) {
  sim.set_max_delay(0s)
  var plain = Monitor(span), models = List<RunModel>(), results = List<Text>(), now = 0

  // These are of the runs that are ending, which come first in `models`.
  var enders = List<Ender>()
  for step, action in [Action.begin(:r)] + actions {
    ender = Ender.connection(ConnectionId(step))
    match action {
      :report(draft) => submit_to_all(draft.report(), edit plain, edit models, now)
      :steady(n) => {
        sequence = (plain.latest.get("p{n}")?.sequence else 0) + 1
        submit_to_all(report_of("p{n}", sequence, 1, [(n, 1)]), edit plain, edit models, now)
      }
      :lose_report => {
        Runs.lose_report()
        for edit model in models { model.note(now, :lost_report) }
      }
      :forget(n) => {
        expect forget("p{n}") == plain.forget("p{n}")
        for edit model in models { model.note(now, :forgetting("p{n}")) }
      }
      :bound(next) => set_bound_of_all(next, edit plain, edit models, now)
      :near_bound(next) => set_bound_of_all(next - 1, edit plain, edit models, now)
      :begin(run) => {
        is_open = find_open(models, run) is not none
        refused = begin_run(run.name, any_connection)
        expect refused
          == if is_open { :already_open } else if models.size == 16 { :too_many_runs } else { none }
        if refused is none {
          held_at_first = plain.latest.keys()
          models.push(RunModel {
            name: run.name,
            first_bound: plain.bound,
            silence: 4,
            began: now,
            held_at_first,
          })
        }
      }
      :end(run, has_backlog) => if find_open(models, run) is some(at) {
        results.push(models.remove(at).line(all_probes, now, has_backlog))
        expect end_run(run.name, ender)
        expect outcome_answer(finish_run(ender, has_backlog)) == results.last()
      } else {
        expect not end_run(run.name, ender) and finish_run(ender, has_backlog) is none
      }
      :slow_end(run) => if find_open(models, run) is some(at) {
        expect end_run(run.name, ender)
        var model = models.remove(at)
        model.note(now, :end)
        models.insert(enders.size, model)
        enders.push(ender)
      }
      :finish(n, has_backlog) => if not enders.is_empty() {
        at = n % enders.size
        results.push(models.remove(at).line(all_probes, now, has_backlog))
        expect outcome_answer(finish_run(enders.remove(at), has_backlog)) == results.last()
      }
      :wait(seconds) => {
        now += seconds
        _ = tasks.sleep(1s * seconds)
      }
    }

    expect Board.latest == plain.latest and Board.merged == plain.merged
    expect Board.alarm() == plain.alarm() and every_change_is_noted()
    for run in RunName.all {
      expected = find_open(models, run).map(at => models[at].line(all_probes, now))
      expect outcome_answer(show_run(run.name)) == (expected else "unknown")
    }
  }

  ending.finish_all_runs(:caught_up)
  results.append(models.map(model => model.line(all_probes, now)))
  expect noted_results() == results
  expect Runs.have_all_passed() == results.all(line => line.contains(" pass "))
}

test "setting the date doesn't make a probe silent" with Clock = FakeClock {} {
  _ = begin_run("r", any_connection)
  _ = submit(report_of("a", 1, 1, [(5, 1)]))
  Clock.ms += 3_600_000
  expect show_run("r")?.verdict == :passed
}

// The log would quote a name of over 63 bytes, and cut short a text of over 1,000.
type NameSize = Int where 1 <= it <= 100

test "every run that ends is logged once, just as it's printed, however long its line" (
  run_names: List<NameSize>,
  probe_names: List<NameSize>,
) with Log = FakeLog.new() {
  for size in probe_names + each([], [91, 92, 93, 94, 95, 96, 97, 98, 99, 100]) {
    _ = submit(report_of("-".repeat(size), 1, 1, []))
  }

  for at, size in run_names {
    name = ".".repeat(size)
    _ = begin_run(name, any_connection)
    _ = submit(report_of(name, at, 1, [(size, 1)]))
    if at % 2 == 0 { _ = end_at_once(name) } else { _ = show_run(name) }
  }

  ending.finish_all_runs(:caught_up)
  expect Log.lines == noted_results()
}
