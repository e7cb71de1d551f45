import ./helpers { any_connection }
import ./monitor { Receipt, ReportRefusal }
import ./outcome { Outcome, Verdict }
import ./protocol { describe_outcome, parse_report }

const now = MonotonicTime.distant_past()

fn new_run(held: [Text] = []) -> Run {
  Run("r", any_connection, bound: 10, Silences(30s, held, now), Misses(30s, now))
}

fn Run.receive(edit self, line: Str, receipt: Receipt = :accepted) {
  @record(Reading(parse_report(line), receipt), now)
}

fn Run.shown(self) -> Text { describe_outcome(Outcome(self, now)) }

test "a run with no periods is incomplete, though it counts empty reports" {
  var run = new_run()
  expect run.shown() == "RUN r incomplete reports=0 periods=0 bound=10"
  run.receive("a 1 1000")
  run.receive("a 2 1 5:0")
  expect run.shown() == "RUN r incomplete reports=2 periods=0 bound=10 silent=a"
}

test "a run fails just past the bound, and a later report doesn't undo that" {
  var run = new_run()
  for (line, verdict) in [
    ("a 1 1 100:1", Verdict.passed),
    ("a 2 1 110:1", :passed),
    ("a 3 1 111:1", :failed),
    ("a 4 1 105:1", :failed),
    ("a 5 1", :failed),
  ] {
    run.receive(line)
    expect Outcome(run, now).verdict == verdict
  }
}

fn Run.judged(self) -> (Verdict, Picoseconds) {
  outcome = Outcome(self, now)
  (outcome.verdict, outcome.bound)
}

test "a looser bound covers the reports that come after it" {
  var run = new_run()
  run.receive("a 1 1 100:1 110:1")
  run.set_bound(20)
  run.receive("a 2 1 120:1")
  expect run.judged() == (:passed, 20)
  run.receive("a 3 1 121:1")
  expect run.judged() == (:failed, 20)
}

test "a tighter bound fails a run for its earlier reports, for good" {
  var run = new_run()
  run.receive("a 1 1 100:1 108:1")
  for (bound, verdict, shown) in [(8, Verdict.passed, 8), (7, :failed, 7), (10, :failed, 7)] {
    run.set_bound(bound)
    expect run.judged() == (verdict, shown)
  }
}

test "no looser bound undoes a glitch, and the result shows a bound that the span exceeds" {
  receipt: Receipt = each(:accepted, :late(9), :refused(:sequence_reused))
  var run = new_run()
  run.receive("a 1 1 100:1")
  run.receive("a 2 5 115:1", receipt)

  // The edges are 15 apart, and the span is 19.
  for (bound, shown) in [(19, 10), (14, 14), (15, 15), (18, 18), (Int.max_value(), 14), (20, 14)] {
    run.set_bound(bound)
    expect run.judged() == (:failed, shown)
  }

  run.receive("a 3 1 121:1")
  expect run.judged() == (:failed, 20)
}

test "a run that failed only by the top of a bucket takes a looser bound" {
  var run = new_run()
  run.receive("a 1 10 100:1 110:1")
  run.receive("b 1 1 200:1", :duplicate)
  expect run.judged() == (:failed, 10)
  run.set_bound(19)
  expect run.judged() == (:passed, 19)
}

test "each bucket keeps its own width, and an extreme belongs to the first report to reach it" {
  var run = new_run()
  for line in ["a 1 1 2:1", "b 7 1 0:1", "c 8 4 4:1", "a 2 1 0:1 7:1"] { run.receive(line) }
  expect run.shown()
    == "RUN r pass reports=4 periods=5 mean=2.900 rms=2.871 min_from=b:7 max_from=c:8 "
      + "min=0 max=7 span=7 bound=10"
}

test "a late or refused report can fail a run, but isn't counted" {
  receipt: Receipt = each(:late(9), :refused(each(ReportRefusal.all)))
  var run = new_run()
  run.receive("a 1 1 100:1", receipt)
  expect run.shown()
    == "RUN r incomplete reports=0 periods=0 min_from=a:1 max_from=a:1 "
      + "min=100 max=100 span=0 bound=10"

  run.receive("a 2 1 111:1", receipt)
  expect Outcome(run, now).verdict is :failed
}

test "a duplicate takes no part" {
  var run = new_run()
  run.receive("a 1 1 100:1 200:1", :duplicate)
  expect run.shown() == "RUN r incomplete reports=0 periods=0 bound=10"
}

test "the first ten silent probes are listed, and a failure comes before silence" {
  var run = new_run(held: List.filled_by(12, n => "p{n}"))
  run.receive("p0 1 1 100:1")
  expect Outcome(run, now).verdict is :incomplete
  expect run.shown().ends_with(" silent=p1,p10,p11,p2,p3,p4,p5,p6,p7,p8")

  // A late report doesn't break its probe's silence.
  run.receive("p1 1 1 111:1", :late(2))
  expect Outcome(run, now).verdict is :failed
  expect Outcome(run, now).silent.first() == "p1"
}
