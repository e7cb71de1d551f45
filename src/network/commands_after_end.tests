// No command changes a run that's ending (rule 14 of NOTES.md).
import net
import tasks
import ../board { Runs }
import ../helpers { noted_results }
import ../probes {
  Slow, answers_to, ask, begin_runs, busywork, connect, logged_results, next_answer, result_of,
  room_for_a_flood, start_flood, with_server,
}
import ../run_table { RunTable }

with probes

// Ends r during a flood, and moves on to the next grade a second later. Returns the connections of
// the `end` and of the flood.
fn move_on_while_ending() -> (net.Conn, net.Conn) {
  expect ask("begin r") == "begun"
  flooder = start_flood()
  engineer = connect()
  engineer.add("end r\n")
  _ = tasks.sleep(1s)
  expect ask("show r") == "unknown"
  expect ask("end r") == "unknown"
  expect ask("bound 100") == "was 10"
  expect ask("begin r") == "begun"
  expect ask("b 1 1 1060:1") == "accepted"
  (engineer, flooder)
}

test "a run that's ending keeps its bound and gives up its name, but still takes reports"
    with Clock = Slow {} {
  with_server(buffer_bytes: room_for_a_flood, () => {
    (engineer, _flooder) = move_on_while_ending()
    ended = next_answer(engineer)
    expect ended.starts_with("RUN r fail ")
    expect ended.ends_with(" max_from=b:1 min=1000 max=1060 span=60 bound=10 missed=backlog")
    next = ask("show r")
    expect next.starts_with("RUN r pass ")
    expect next.ends_with(" max_from=b:1 min=1000 max=1060 span=60 bound=100")
  })
}

test "a second end of a run is unknown, and leaves alone the next run of that name"
    with Clock, Log = Slow {} {
  with_server(buffer_bytes: room_for_a_flood, () => {
    begin_runs(["r"])
    _flooder = start_flood()
    (first, second) = (connect(), connect())
    first.add("end r\nbegin r\n")
    _ = tasks.sleep(1.5s)
    expect answers_to("end r\n", second) == ["unknown"]
    expect answers_to("", first) == [result_of("r"), "begun"]
    expect Runs.names() == ["r"]
  })
}

test "a run that's ending counts toward the sixteen until it has its result"
    with Clock, Log = Slow {} {
  with_server(buffer_bytes: room_for_a_flood, () => {
    for n in 1..=16 { expect ask("begin r{n}") == "begun" }
    _flooder = start_flood()
    engineer = connect()
    engineer.add("end r1\n")
    _ = tasks.sleep(1s)
    for name in ["r1", "x"] {
      expect ask("begin {name}") == "refused there are too many open runs"
    }

    expect next_answer(engineer).starts_with("RUN r1 ")
    expect ask("begin r1") == "begun"
  })
}

test "a stop gives one result for a run that's ending, and one for the next of its name"
    with Clock = Slow {} {
  var connections = List<(net.Conn, net.Conn)>()
  with_server(buffer_bytes: room_for_a_flood, () => connections.push(move_on_while_ending()))

  logged = logged_results()
  expect logged.size == 2 and logged.join("\n") == result_of("r")
  expect logged[0].starts_with("RUN r fail ")
  expect logged[0].ends_with(" span=60 bound=10 missed=backlog")
  expect logged[1].starts_with("RUN r incomplete ")
  expect logged[1].ends_with(" span=60 bound=100 missed=backlog")
  expect not Runs.have_all_passed()
}

test "a forgotten probe becomes silent in a run that's ending, whose result comes first at a stop"
    with Clock = Slow {}, Runs = RunTable(bound: 10, silence: 1s) {
  var connections = List<net.Conn>()
  with_server(buffer_bytes: room_for_a_flood, () => {
    for line in ["begin r", "begin s", "a 1 1 1000:5", "a 2 1 1000:x"] { _ = ask(line) }
    connections = [connect(), connect()]
    connections[0].add(busywork(6000))
    _ = tasks.sleep(100ms)
    connections[1].add("end s\n")
    _ = tasks.sleep(200ms)
    expect ask("forget a") == "forgotten"
  })

  incomplete = "incomplete reports=1 periods=5 mean=1000.000 rms=0.000 min_from=a:1 max_from=a:1 "
    + "min=1000 max=1000 span=0 bound=10 missed=backlog,gap,malformed"
  expect logged_results() == ["RUN s {incomplete} silent=a", "RUN r {incomplete}"]
  expect noted_results() == logged_results() and not Runs.have_all_passed()
}
