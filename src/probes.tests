// Connections on a simulated network. A probe that misbehaves doesn't hold up the others (rule 6 of
// NOTES.md), no run passes on a report that's lost or waiting (rules 2 and 13), and no command
// changes a run that's ending (rule 14).
import sim
import ./board { Runs }
import ./helpers { Few, RunName, report_of }
import ./run_model { Happening, RunModel }

with probes

// What a connection has sent ahead of its reports.
type Obstacle = nothing | blank_lines | mistyped_commands | unread_answers | own_end
type Reports = Int where 1 <= it <= 64
data Sender { obstacle: Obstacle, reports: Reports, is_new: Bool, has_left: Bool }
type Senders = List<Sender> where 1 <= it.size <= 4

// Returns the lines, which end with a glitch, and how many answers they get.
fn Sender.lines(self, n: Int) -> (Text, Int) {
  (ahead, answers) = match @obstacle {
    :nothing => ("", 0)
    :blank_lines => ("\n".repeat(100), 0)
    :mistyped_commands => ("shwo r\n".repeat(20), 20)
    :unread_answers => ("show r\n".repeat(100), 100)
    :own_end => ("end own{n}\n", 1)
  }

  sent = List.filled_by(@reports, at => "p{n} {at} 1 1000:1 1060:{Int(at == @reports - 1)}\n")
  (ahead + sent.join(""), answers + @reports)
}

type Ending = end | stop | end_then_stop | stop_then_end

test "a run ends with every report that had been delivered, whatever it was waiting behind" (
  senders: Senders,
  ending: Ending,
) with Clock, Log = Slow {} {
  var connections = List<net.Conn>()
  with_server(buffer_bytes: 4096, () => {
    for n in 0..senders.size { _ = ask("begin own{n}") }
    engineer = connect()
    engineer.add("begin r\na 1 1 1000:1\n")
    var early = senders.map(_ => connect())
    _ = read_until_quiet(engineer)

    // The signal's wait is for this alone, so it may be over before the senders' lines are handled.
    if ending is :stop_then_end {
      connections.push(connect())
      connections[0].add(busywork(10))
      signal.wake_all()
      _ = tasks.sleep(5ms)
    }

    for n, sender in senders {
      connection = if sender.is_new { connect() } else { early.remove(0) }
      connection.add(sender.lines(n).0)
      if sender.has_left { Net.shutdown(connection) }
      connections.push(connection)
    }

    if ending is :stop { return }
    engineer.add("end r\n")
    _ = tasks.sleep(if ending is :end_then_stop { 10ms } else { 2.1s })
    if ending is not :end { return }
    expect read_until_quiet(engineer) == "{result_of("r")}\n"

    // Nobody has lost an answer by it.
    _ = tasks.sleep(10s)
    for n, connection in connections {
      expect read_until_quiet(connection).lines().size == senders[n].lines(n).1
    }
  })

  outcome = result_of("r")

  // Two that each have reports behind an `end` can't tell which came first, and so wait it out.
  may_be_unsure = senders.count(sender => sender.obstacle is :own_end) > 1
  if may_be_unsure and outcome.contains(" missed=backlog") {
    expect not outcome.contains(" pass ")
  } else {
    expect outcome.starts_with("RUN r fail reports={1 + senders.sum(sender => sender.reports)} ")
    expect outcome.ends_with(" span=60 bound=10")
  }
}

test "a flood delays an end or a stop by 2 s, and the run has missed a backlog"
    with Clock, Log = Slow {} {
  var flooders = List<net.Conn>(), began = Clock.monotonic()
  with_server(buffer_bytes: room_for_a_flood, () => {
    begin_runs(["r", "s", "t"])
    flooders.push(start_flood())
    engineer = connect()
    engineer.add("end r\n")
    _ = tasks.sleep(1900ms)
    expect ask("a 9999 1 1000:1") == "accepted"
    expect ask("show s").starts_with("RUN s pass ")
    expect ask("show r") == "unknown" and result_of("r") == ""
    _ = tasks.sleep(110ms)
    expect result_of("r") != "" and read_until_quiet(engineer) == "{result_of("r")}\n"
    began = Clock.monotonic()
  })

  expect 2s <= Clock.monotonic() - began < 2010ms
  for run in ["r", "s", "t"] {
    expect result_of(run).starts_with("RUN {run} incomplete ")
    expect result_of(run).ends_with(" bound=10 missed=backlog")
  }
}

test "a second end of a run is unknown, and leaves alone the next run of that name"
    with Clock, Log = Slow {} {
  with_server(buffer_bytes: room_for_a_flood, () => {
    begin_runs(["r"])
    _flooder = start_flood()
    (first, second) = (connect(), connect())
    first.add("end r\nbegin r\n")
    _ = tasks.sleep(1.5s)
    expect answers_to("end r\n", second) == ["unknown"]
    expect answers_to("", first) == [result_of("r"), "begun"]
    expect Runs.names() == ["r"]
  })
}

test "ends that are sent at once don't wait for each other, unless both have reports behind them" {
  behind = each("", "show x\n\nbegin x\n", "x 1 1 1060:")
  has_left = each(false, true)
  with_server(() => {
    begin_runs(["r", "s"])
    (first, second) = (connect(), connect())
    first.add("end r\n{behind}")
    second.add("end s\np 2 1 1060:1\n")
    if has_left { Net.shutdown(first) }
    _ = tasks.sleep(10ms)

    // The glitch came after `end s`, but may have come before `end r`.
    expect result_of("r").starts_with("RUN r fail ") and result_of("s").starts_with("RUN s pass ")
  })
}

test "a full monitor ends a run without the connections that it isn't serving" {
  with_server(max_connections: 1, () => {
    engineer = connect()
    expect answers_to("begin r\na 1 1 1000:1\n", engineer) == ["begun", "accepted"]
    waiting = connect()
    waiting.add("b 1 1 1060:1\n")
    expect answers_to("end r\n", engineer)[0].starts_with("RUN r pass ")
  })
}

test "a run that's ending counts toward the sixteen until it has its result"
    with Clock, Log = Slow {} {
  with_server(buffer_bytes: room_for_a_flood, () => {
    for n in 1..=16 { expect ask("begin r{n}") == "begun" }
    _flooder = start_flood()
    engineer = connect()
    engineer.add("end r1\n")
    _ = tasks.sleep(1s)
    for name in ["r1", "x"] {
      expect ask("begin {name}") == "refused there are too many open runs"
    }

    expect next_answer(engineer).starts_with("RUN r1 ")
    expect ask("begin r1") == "begun"
  })
}

// Ends r during a flood, and moves on to the next grade a second later. Returns the connections of
// the `end` and of the flood.
fn move_on_while_ending() -> (net.Conn, net.Conn) {
  expect ask("begin r") == "begun"
  flooder = start_flood()
  engineer = connect()
  engineer.add("end r\n")
  _ = tasks.sleep(1s)
  expect ask("show r") == "unknown"
  expect ask("end r") == "unknown"
  expect ask("bound 100") == "was 10"
  expect ask("begin r") == "begun"
  expect ask("b 1 1 1060:1") == "accepted"
  (engineer, flooder)
}

test "a run that's ending keeps its bound and gives up its name, but still takes reports"
    with Clock = Slow {} {
  with_server(buffer_bytes: room_for_a_flood, () => {
    (engineer, _flooder) = move_on_while_ending()
    ended = next_answer(engineer)
    expect ended.starts_with("RUN r fail ")
    expect ended.ends_with(" max_from=b:1 min=1000 max=1060 span=60 bound=10 missed=backlog")
    next = ask("show r")
    expect next.starts_with("RUN r pass ")
    expect next.ends_with(" max_from=b:1 min=1000 max=1060 span=60 bound=100")
  })
}

test "a stop gives one result for a run that's ending, and one for the next of its name"
    with Clock = Slow {} {
  var connections = List<(net.Conn, net.Conn)>()
  with_server(buffer_bytes: room_for_a_flood, () => connections.push(move_on_while_ending()))

  logged = logged_results()
  expect logged.size == 2 and logged.join("\n") == result_of("r")
  expect logged[0].starts_with("RUN r fail ")
  expect logged[0].ends_with(" span=60 bound=10 missed=backlog")
  expect logged[1].starts_with("RUN r incomplete ")
  expect logged[1].ends_with(" span=60 bound=100 missed=backlog")
  expect not Runs.have_all_passed()
}

type ProbeName = a | b

type Order =
  | report(ProbeName, offset: Few)
  | empty_report(ProbeName)
  | spoiled_report
  | forget(ProbeName)
  | bound(Few)
  | begin(RunName)
  | show(RunName)
  | end(RunName)
  | signal

type Orders = List<Order> where it.size <= 10

// What an engineer's script expects. Each `end` that's waiting has its connection, and its run's
// position in `runs`.
type Script {
  bound: Int = 10,
  held: Set<Text> = Set(),
  sequence: Size = 0,
  runs: List<RunModel> = [],
  ends: List<(net.Conn, Int)> = [],
}

fn Script.note(edit self, happening: Happening) {
  for edit run in @runs { run.note(0, happening) }
}

fn Script.report(edit self, probe: ProbeName, edge: Size, count: Size) {
  @sequence += 1
  expect ask("{probe.name} {@sequence} 1 {edge}:{count}") == "accepted"
  @held.add(probe.name)
  @note(:arrival(report_of(probe.name, @sequence, 1, [(edge, count)]), :accepted))
}

fn Script.find_open(self, name: RunName) -> Size? {
  @runs.find_where(run => run.name == name.name and not run.is_ending())
}

fn Script.result(self, at: Int) -> Text { @runs[at].line(["a", "b"], now: 0) }

// Only the `end` of an open run may wait for its answer.
fn Script.follow(edit self, order: Order) {
  match order {
    :report(probe, offset) => @report(probe, 1000 + 3 * offset, count: 1)
    :empty_report(probe) => @report(probe, 1000, count: 0)
    :spoiled_report => {
      expect ask("a 1 1 1060:").starts_with("refused ")
      @note(:lost_report)
    }
    :forget(probe) => {
      was_held = @held.swap_remove(probe.name)
      expect ask("forget {probe.name}") == if was_held { "forgotten" } else { "unknown" }
      @note(:forgetting(probe.name))
    }
    :bound(step) => {
      expect ask("bound {3 * step - 1}") == "was {@bound}"
      @bound = 3 * step - 1
      @note(:new_bound(@bound))
    }
    :begin(name) => if @find_open(name) is none {
      expect ask("begin {name.name}") == "begun"
      @runs.push(RunModel {
        name: name.name,
        first_bound: @bound,
        silence: 30,
        began: 0,
        held_at_first: @held.keys(),
      })
    } else {
      expect ask("begin {name.name}") == "refused that run is already open"
    }
    :show(name) => {
      expected = if @find_open(name) is some(at) { @result(at) } else { "unknown" }
      expect ask("show {name.name}") == expected
    }
    :end(name) => if @find_open(name) is some(at) {
      connection = connect()
      connection.add("end {name.name}\n")
      _ = tasks.sleep(5ms)
      @ends.push((connection, at))
      @runs[at].note(0, :end)
    } else {
      expect ask("end {name.name}") == "unknown"
    }
    :signal => signal.wake_all()
  }
}

test "whatever is sent while ends wait, each run has one result, which no later command changed" (
  earlier: Orders,
  later: Orders,
) with Clock = Slow {} {
  orders = [Order.begin(:r)] + earlier + [Order.end(:r)] + later
  var script = Script {}
  with_server(() => {
    busy = connect()
    busy.add(busywork(200))
    for order in orders { script.follow(order) }
    expect logged_results().is_empty()

    _ = tasks.sleep(1s)
    for (connection, at) in script.ends { expect next_answer(connection) == script.result(at) }
  })

  expected = List.filled_by(script.runs.size, at => script.result(at))
  expect logged_results().sorted() == expected.sorted()
  for name in ["r", "s"] {
    expect result_of(name)
      == logged_results().filter(line => line.starts_with("RUN {name} ")).join("\n")
  }

  expect Runs.have_all_passed() == expected.all(line => line.contains(" pass "))
}

test "an end that comes after a signal waits for its own reports, until the signal's 2 s are up"
    with Clock = Slow {} {
  (ahead, grade, ending) =
    each((1000, "fail", "span=60 bound=10"), (6000, "incomplete", "span=0 bound=10 missed=backlog"))
  with_server(buffer_bytes: room_for_a_flood, () => {
    begin_runs(["r", "s"])
    (busy, probe, engineer) = (connect(), connect(), connect())
    busy.add(busywork(300))
    signal.wake_all()
    _ = tasks.sleep(100ms)
    probe.add(busywork(ahead) + "p 2 1 1060:1\n")
    engineer.add("end r\n")
    _ = tasks.sleep(1910ms)
    expect result_of("r").starts_with("RUN r {grade} ") and result_of("r").ends_with(ending)

    // This one has all that was delivered before the signal.
    expect result_of("s").ends_with(" bound=10")
  })
}

test "a signal doesn't spoil the results of ends that follow each other" {
  pause = 500us * each(0..8)
  with_server(() => {
    begin_runs(["r", "s", "t"])
    engineer = connect()
    engineer.add("end r\nend s\nend t\n")
    _ = tasks.sleep(pause)
    signal.wake_all()
    _ = tasks.sleep(100ms)
    expect logged_results().size == 3 and Runs.have_all_passed()
  })
}

test "a run has its result even if the connection that ended it is stopped" {
  sim.allow_panics(1)
  with_server(() => {
    begin_runs(["r", "s"])

    // A connection reads this way while it waits at an `end`. The impossible count makes its task
    // panic, which stands for whatever may stop it, such as a lack of memory.
    Net.read_some.answer_next(:ok(-1))
    expect answers_to("end r\n", connect()).is_empty()
    expect logged_results() == [result_of("r")] and Runs.enders().is_empty()
    expect result_of("r").starts_with("RUN r incomplete ")
    expect result_of("r").ends_with(" bound=10 missed=backlog")
    expect ask("show s").starts_with("RUN s pass ")
  })
}
