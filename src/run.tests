import ./protocol { describe_outcome, parse_report }

fn Run.receive(edit self, line: Str, verdict: Verdict = :accepted) {
  @record(Reading(parse_report(line), verdict))
}

fn Run.shown(self) -> Text { describe_outcome(@outcome()) }

test "a run with no periods is incomplete, though it counts empty reports" {
  var run = Run("r", bound: 10)
  expect run.shown() == "RUN r incomplete reports=0 periods=0 bound=10"
  run.receive("a 1 1000")
  run.receive("a 2 1 5:0")
  expect run.shown() == "RUN r incomplete reports=2 periods=0 bound=10"
}

test "a run fails just past the bound, and a later report doesn't undo that" {
  var run = Run("r", bound: 10)
  for (line, grade) in [
    ("a 1 1 100:1", Grade.passed),
    ("a 2 1 110:1", :passed),
    ("a 3 1 111:1", :failed),
    ("a 4 1 105:1", :failed),
    ("a 5 1", :failed),
  ] {
    run.receive(line)
    expect run.outcome().grade == grade
  }
}

test "each bucket keeps its own width, and an extreme belongs to the first report to reach it" {
  var run = Run("r", bound: 10)
  for line in ["a 1 1 2:1", "b 7 1 0:1", "c 8 4 4:1", "a 2 1 0:1 7:1"] { run.receive(line) }
  expect run.shown()
    == "RUN r pass reports=4 periods=5 mean=2.900 rms=2.871 min_from=b:7 max_from=c:8 "
      + "min=0 max=7 span=7 bound=10"
}

test "a late or refused report can fail a run, but isn't counted" {
  verdict: Verdict = each(:late(9), :refused(each(monitor.Refusal.all)))
  var run = Run("r", bound: 10)
  run.receive("a 1 1 100:1", verdict)
  expect run.shown()
    == "RUN r incomplete reports=0 periods=0 min_from=a:1 max_from=a:1 "
      + "min=100 max=100 span=0 bound=10"

  run.receive("a 2 1 111:1", verdict)
  expect run.outcome().grade is :failed
}

test "a duplicate takes no part" {
  var run = Run("r", bound: 10)
  run.receive("a 1 1 100:1 200:1", :duplicate)
  expect run.shown() == "RUN r incomplete reports=0 periods=0 bound=10"
}
