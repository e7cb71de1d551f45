import clock { FakeClock }
import sim
import ./board { Runs }
import ./helpers { any_connection, end_at_once, report_of }
import ./histogram { Count, Picoseconds }
import ./monitor { Monitor }
import ./notices { NoticeQueue, Notices }
import ./run_table { RunTable }

with Runs = RunTable(bound: 10, silence: 30s)

test "each percentile has its own label" {
  var monitor = Monitor(bound: 10)
  _ = monitor.submit(report_of("a", 1, 1, List.filled_by(10_000, n => (n + 1, 1))))
  expect describe_summary(monitor.summary(shares))
    == "probes=1 periods=10000 width=1 p0.1=10 p1=100 p50=5000 p99=9900 p99.9=9990 "
      + "min=1 max=10000 span=9999 bound=10 alarm=raised"
}

test "an unread queue keeps the newest changes, and says how many it dropped"
    with Board = Monitor(bound: 0), Notices = NoticeQueue(), Clock = FakeClock { frozen: true } {
  set_time_limit(120s)
  for n in 0..10_003 {
    Clock.ms = 1000 * n
    _ = board.submit(report_of("a", n, 1, [(5, 1), (6, (n + 1) % 2)]))
  }

  lines = describe_notices(Notices.take_all())
  expect lines.lines().size == 10_001
  expect lines.lines()[0] == "1970-01-01T00:00:03.000Z ALARM changes dropped=3"
  expect lines.lines()[1].starts_with("1970-01-01T00:00:03.000Z ALARM clear probe=a sequence=3 ")
  expect lines.lines()[10_000]
    .starts_with("1970-01-01T02:46:42.000Z ALARM raised probe=a sequence=10002 ")
  expect describe_notices(Notices.take_all()) == ""
}

test "a run's result waits in order among the changes of the alarm"
    with Board = Monitor(bound: 10),
      Notices = NoticeQueue(),
      Clock = FakeClock { ms: 0, frozen: true } {
  _ = board.submit(report_of("a", 1, 20, [(0, 1)]))
  _ = board.begin_run("r", any_connection)
  Clock.ms = 5
  _ = end_at_once("r")
  Clock.ms = 9
  _ = board.forget("a")
  expect describe_notices(Notices.take_all()).lines() == [
    "1970-01-01T00:00:00.000Z ALARM raised probe=a sequence=1 min=0 max=19 span=19 bound=10",
    "1970-01-01T00:00:00.005Z RUN r incomplete reports=0 periods=0 bound=10 silent=a",
    "1970-01-01T00:00:00.009Z ALARM clear forgot=a bound=10",
  ]
}

test "a line that's waiting keeps the bound that it had"
    with Board = Monitor(bound: 10),
      Notices = NoticeQueue(),
      Clock = FakeClock { ms: 0, frozen: true } {
  _ = board.begin_run("r", any_connection)
  _ = board.submit(report_of("a", 1, 20, [(0, 1)]))
  _ = end_at_once("r")
  Clock.ms = 5
  expect board.set_bound(19) == 10
  Clock.ms = 9
  expect board.set_bound(30) == 19
  expect describe_notices(Notices.take_all()).lines() == [
    "1970-01-01T00:00:00.000Z ALARM raised probe=a sequence=1 min=0 max=19 span=19 bound=10",
    "1970-01-01T00:00:00.000Z RUN r fail reports=1 periods=1 mean=9.500 rms=0.000 "
      + "min_from=a:1 max_from=a:1 min=0 max=19 span=19 bound=10",
    "1970-01-01T00:00:00.005Z ALARM clear was=10 min=0 max=19 span=19 bound=19",
  ]
}

test "results and changes share the queue's limit, and a dropped result still counts"
    with Board = Monitor(bound: 0), Notices = NoticeQueue() {
  set_time_limit(120s)
  _ = board.begin_run("first", any_connection)
  _ = end_at_once("first")
  for n in 0..10_001 {
    _ = board.submit(report_of("a", n, 1, [(5, 1), (6, (n + 1) % 2)]))
  }

  _ = board.begin_run("last", any_connection)
  _ = board.submit(report_of("a", 10_001, 1, [(5, 1)]))
  _ = end_at_once("last")

  text = describe_notices(Notices.take_all())
  lines = text.lines()
  expect lines.size == 10_001 and lines[0].ends_with(" ALARM changes dropped=4")
  expect lines[9999].contains(" ALARM clear probe=a sequence=10001 ")
  expect lines[10_000].contains(" RUN last pass ")
  expect not Runs.have_all_passed()
}

// Standard output, with a reader that takes nothing until `stalled_until` on the simulated clock.
shared type SlowStdout { stalled_until: Int, text: Text = "" }

SlowStdout is Stdout {
  fn write(edit self, _data: [u8]) { panic("a write that blocks would hold up the probes") }
  fn flush(edit self) -> Stdout.flush { :done }

  fn write_unbuffered(edit self, data: [u8], _more_ms: Int) -> Stdout.write_unbuffered {
    Sim.delay(max(@stalled_until - Sim.now(), 0))
    @text.add(data.utf8_lossy())
    :done
  }
}

fn submit_at(ms: Int, sequence: Count, highest: Picoseconds) {
  _ = tasks.sleep(Duration.from_ms(ms - Sim.now()))
  _ = board.submit(report_of("a", sequence, 1, [(100, 9), (highest, 1)]))
}

test "a change that's printed late shows when it happened, and the missed summaries are skipped"
    with Board = Monitor(bound: 10),
      Notices = NoticeQueue(),
      Clock = FakeClock { ms: 0 },
      Stdout = SlowStdout { stalled_until: 60_000 } {
  sim.set_max_delay(0s)
  tasks.cancel_when(
    () => run(2s),
    () => {
      submit_at(1000, 1, 111)
      submit_at(15_250, 2, 110)
      submit_at(30_500, 3, 120)
      _ = tasks.sleep(30s)
    },
  )

  expect Stdout.text.lines() == [
    "1970-01-01T00:00:01.000Z ALARM raised probe=a sequence=1 min=100 max=111 span=11 bound=10",
    "1970-01-01T00:00:15.250Z ALARM clear probe=a sequence=2 min=100 max=110 span=10 bound=10",
    "1970-01-01T00:00:30.500Z ALARM raised probe=a sequence=3 min=100 max=120 span=20 bound=10",
    "1970-01-01T00:01:00.000Z probes=1 periods=10 width=1 p0.1=100 p1=100 p50=100 p99=120 p99.9=120 "
      + "min=100 max=120 span=20 bound=10 alarm=raised",
  ]
}

test "stopping while the reader is slow loses no change"
    with Board = Monitor(bound: 10),
      Notices = NoticeQueue(),
      Clock = FakeClock { ms: 0 },
      Stdout = SlowStdout { stalled_until: 5000 } {
  sim.set_max_delay(0s)
  tasks.cancel_when(
    () => run(1m),
    () => {
      submit_at(1000, 1, 111)
      submit_at(2000, 2, 110)
    },
  )

  finish()
  expect Stdout.text.lines() == [
    "1970-01-01T00:00:01.000Z ALARM raised probe=a sequence=1 min=100 max=111 span=11 bound=10",
    "1970-01-01T00:00:02.000Z ALARM clear probe=a sequence=2 min=100 max=110 span=10 bound=10",
    "1970-01-01T00:00:05.000Z probes=1 periods=10 width=1 p0.1=100 p1=100 p50=100 p99=110 p99.9=110 "
      + "min=100 max=110 span=10 bound=10 alarm=clear",
  ]
}

// Standard output, with each write kept apart.
shared type SeparateWrites { writes: List<Text> = [] }

SeparateWrites is Stdout {
  fn write(edit self, _data: [u8]) { panic("a write that blocks would hold up the probes") }
  fn flush(edit self) -> Stdout.flush { :done }

  fn write_unbuffered(edit self, data: [u8], _more_ms: Int) -> Stdout.write_unbuffered {
    @writes.push(data.utf8_lossy())
    :done
  }
}

// POSIX lets another writer, such as the log, into the middle of a longer write to a pipe.
const max_atomic_write = 512

test "every write is whole lines that a pipe won't split" (early: u8, late: u8)
    with Board = Monitor(bound: 1 << 61), Notices = NoticeQueue(), Stdout = SeparateWrites {} {
  // The name and all the numbers are as long as they can be.
  huge = 1 << 60
  flicker = List.filled_by(Int(early) + late, n => {
    report_of("p".repeat(100), huge + n, huge, [(huge, huge), (7 * huge, (n + 1) % 2)])
  })

  for report in flicker[..early] { _ = board.submit(report) }
  tasks.cancel_when(() => run(2s), () => { _ = tasks.sleep(3s) })
  for report in flicker[early..] { _ = board.submit(report) }
  finish()

  expect Stdout.writes.join("").lines().size == flicker.size + 2
  for text in Stdout.writes {
    expect text.ends_with("\n") and text.size <= max_atomic_write
  }
}
