// A run's end waits for the reports that have been delivered, and no run passes while one is still
// waiting (rule 13 of NOTES.md).
import net
import sim
import tasks
import ../board { Runs }
import ../probes {
  Slow, answers_to, ask, begin_runs, busywork, connect, logged_results, read_until_quiet, reports,
  result_of, room_for_a_flood, signal, start_flood, with_server,
}

with probes

test "a flood delays an end or a stop by 2 s, and the run has missed a backlog"
    with Clock, Log = Slow {} {
  var flooders = List<net.Conn>(), began = Clock.monotonic()
  with_server(buffer_bytes: room_for_a_flood, () => {
    begin_runs(["r", "s", "t"])
    flooders.push(start_flood())
    engineer = connect()
    engineer.add("end r\n")
    _ = tasks.sleep(1900ms)
    expect ask("a 9999 1 1000:1") == "accepted"
    expect ask("show s").starts_with("RUN s pass ")
    expect ask("show r") == "unknown" and result_of("r") == ""
    _ = tasks.sleep(110ms)
    expect result_of("r") != "" and read_until_quiet(engineer) == "{result_of("r")}\n"
    began = Clock.monotonic()
  })

  expect 2s <= Clock.monotonic() - began < 2010ms
  for run in ["r", "s", "t"] {
    expect result_of(run).starts_with("RUN {run} incomplete ")
    expect result_of(run).ends_with(" bound=10 missed=backlog")
  }
}

test "ends that are sent at once don't wait for each other, unless both have reports behind them" {
  behind = each("", "show x\n\nbegin x\n", "x 1 1 1060:")
  has_left = each(false, true)
  with_server(() => {
    begin_runs(["r", "s"])
    (first, second) = (connect(), connect())
    first.add("end r\n{behind}")
    second.add("end s\np 2 1 1060:1\n")
    if has_left { Net.shutdown(first) }
    _ = tasks.sleep(10ms)

    // The glitch came after `end s`, but may have come before `end r`.
    expect result_of("r").starts_with("RUN r fail ") and result_of("s").starts_with("RUN s pass ")
  })
}

test "a full monitor ends a run without the connections that it isn't serving" {
  with_server(max_connections: 1, () => {
    engineer = connect()
    expect answers_to("begin r\na 1 1 1000:1\n", engineer) == ["begun", "accepted"]
    waiting = connect()
    waiting.add("b 1 1 1060:1\n")
    expect answers_to("end r\n", engineer)[0].starts_with("RUN r pass ")
  })
}

test "an end that comes after a signal waits for its own reports, until the signal's 2 s are up"
    with Clock = Slow {} {
  (ahead, verdict, ending) =
    each((1000, "fail", "span=60 bound=10"), (6000, "incomplete", "span=0 bound=10 missed=backlog"))
  with_server(buffer_bytes: room_for_a_flood, () => {
    begin_runs(["r", "s"])
    (busy, probe, engineer) = (connect(), connect(), connect())
    busy.add(busywork(300))
    signal.wake_all()
    _ = tasks.sleep(100ms)
    probe.add(busywork(ahead) + "p 2 1 1060:1\n")
    engineer.add("end r\n")
    _ = tasks.sleep(1910ms)
    expect result_of("r").starts_with("RUN r {verdict} ") and result_of("r").ends_with(ending)

    // This one has all that was delivered before the signal.
    expect result_of("s").ends_with(" bound=10")
  })
}

test "a signal doesn't spoil the results of ends that follow each other" {
  pause = 500us * each(0..8)
  with_server(() => {
    begin_runs(["r", "s", "t"])
    engineer = connect()
    engineer.add("end r\nend s\nend t\n")
    _ = tasks.sleep(pause)
    signal.wake_all()
    _ = tasks.sleep(100ms)
    expect logged_results().size == 3 and Runs.have_all_passed()
  })
}

test "a run has its result even if the connection that ended it is stopped" {
  sim.allow_panics(1)
  with_server(() => {
    begin_runs(["r", "s"])

    // A connection reads this way while it waits at an `end`. The impossible count makes its task
    // panic, which stands for whatever may stop it, such as a lack of memory.
    Net.read_some.answer_next(:ok(-1))
    expect answers_to("end r\n", connect()).is_empty()
    expect logged_results() == [result_of("r")] and Runs.enders().is_empty()
    expect result_of("r").starts_with("RUN r incomplete ")
    expect result_of("r").ends_with(" bound=10 missed=backlog")
    expect ask("show s").starts_with("RUN s pass ")
  })
}

// What a connection has sent ahead of its reports.
type Obstacle = nothing | blank_lines | mistyped_commands | unread_answers | own_end
type Reports = Int where 1 <= it <= 64
data Sender { obstacle: Obstacle, reports: Reports, is_new: Bool, has_left: Bool }
type Senders = List<Sender> where 1 <= it.size <= 4

// Returns the lines, which end with a glitch, and how many answers they get.
fn Sender.lines(self, n: Int) -> (Text, Int) {
  (ahead, answers) = match @obstacle {
    :nothing => ("", 0)
    :blank_lines => ("\n".repeat(100), 0)
    :mistyped_commands => ("shwo r\n".repeat(20), 20)
    :unread_answers => ("show r\n".repeat(100), 100)
    :own_end => ("end own{n}\n", 1)
  }

  sent = List.filled_by(@reports, at => "p{n} {at} 1 1000:1 1060:{Int(at == @reports - 1)}\n")
  (ahead + sent.join(""), answers + @reports)
}

type Ending = end | stop | end_then_stop | stop_then_end

test "a run ends with every report that had been delivered, whatever it was waiting behind" (
  senders: Senders,
  ending: Ending,
) with Clock, Log = Slow {} {
  var connections = List<net.Conn>()
  with_server(buffer_bytes: 4096, () => {
    for n in 0..senders.size { _ = ask("begin own{n}") }
    engineer = connect()
    engineer.add("begin r\na 1 1 1000:1\n")
    var early = senders.map(_ => connect())
    _ = read_until_quiet(engineer)

    // The signal's wait is for this alone, so it may be over before the senders' lines are handled.
    if ending is :stop_then_end {
      connections.push(connect())
      connections[0].add(busywork(10))
      signal.wake_all()
      _ = tasks.sleep(5ms)
    }

    for n, sender in senders {
      connection = if sender.is_new { connect() } else { early.remove(0) }
      connection.add(sender.lines(n).0)
      if sender.has_left { Net.shutdown(connection) }
      connections.push(connection)
    }

    if ending is :stop { return }
    engineer.add("end r\n")
    _ = tasks.sleep(if ending is :end_then_stop { 10ms } else { 2.1s })
    if ending is not :end { return }
    expect read_until_quiet(engineer) == "{result_of("r")}\n"

    // Nobody has lost an answer by it.
    _ = tasks.sleep(10s)
    for n, connection in connections {
      expect read_until_quiet(connection).lines().size == senders[n].lines(n).1
    }
  })

  outcome = result_of("r")

  // Two that each have reports behind an `end` can't tell which came first, and so wait it out.
  may_be_unsure = senders.count(sender => sender.obstacle is :own_end) > 1
  if may_be_unsure and outcome.contains(" missed=backlog") {
    expect not outcome.contains(" pass ")
  } else {
    expect outcome.starts_with("RUN r fail reports={1 + senders.sum(sender => sender.reports)} ")
    expect outcome.ends_with(" span=60 bound=10")
  }
}
