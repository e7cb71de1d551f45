// Compares runs with their slow model, whatever is sent while ends wait (rules 7 and 14 of
// NOTES.md).
import net
import tasks
import ../board { Runs }
import ../helpers { Few, RunName, report_of }
import ../probes {
  Slow, ask, busywork, connect, logged_results, next_answer, result_of, signal, with_server,
}
import ../run_model { Happening, RunModel }

with probes

type ProbeName = a | b

type Order =
  | report(ProbeName, offset: Few)
  | empty_report(ProbeName)
  | spoiled_report
  | forget(ProbeName)
  | bound(Few)
  | begin(RunName)
  | show(RunName)
  | end(RunName)
  | signal

type Orders = List<Order> where it.size <= 10

// What an engineer's script expects. Each `end` that's waiting has its connection, and its run's
// position in `runs`.
type Script {
  bound: Int = 10,
  held: Set<Text> = Set(),
  sequence: Size = 0,
  runs: List<RunModel> = [],
  ends: List<(net.Conn, Int)> = [],
}

fn Script.note(edit self, happening: Happening) {
  for edit run in @runs { run.note(0, happening) }
}

fn Script.report(edit self, probe: ProbeName, edge: Size, count: Size) {
  @sequence += 1
  expect ask("{probe.name} {@sequence} 1 {edge}:{count}") == "accepted"
  @held.add(probe.name)
  @note(:arrival(report_of(probe.name, @sequence, 1, [(edge, count)]), :accepted))
}

fn Script.find_open(self, name: RunName) -> Size? {
  @runs.find_where(run => run.name == name.name and not run.is_ending())
}

fn Script.result(self, at: Int) -> Text { @runs[at].line(["a", "b"], now: 0) }

// Only the `end` of an open run may wait for its answer.
fn Script.follow(edit self, order: Order) {
  match order {
    :report(probe, offset) => @report(probe, 1000 + 3 * offset, count: 1)
    :empty_report(probe) => @report(probe, 1000, count: 0)
    :spoiled_report => {
      expect ask("a 1 1 1060:").starts_with("refused ")
      @note(:lost_report)
    }
    :forget(probe) => {
      was_held = @held.swap_remove(probe.name)
      expect ask("forget {probe.name}") == if was_held { "forgotten" } else { "unknown" }
      @note(:forgetting(probe.name))
    }
    :bound(step) => {
      expect ask("bound {3 * step - 1}") == "was {@bound}"
      @bound = 3 * step - 1
      @note(:new_bound(@bound))
    }
    :begin(name) => if @find_open(name) is none {
      expect ask("begin {name.name}") == "begun"
      @runs.push(RunModel {
        name: name.name,
        first_bound: @bound,
        silence: 30,
        began: 0,
        held_at_first: @held.keys(),
      })
    } else {
      expect ask("begin {name.name}") == "refused that run is already open"
    }
    :show(name) => {
      expected = if @find_open(name) is some(at) { @result(at) } else { "unknown" }
      expect ask("show {name.name}") == expected
    }
    :end(name) => if @find_open(name) is some(at) {
      connection = connect()
      connection.add("end {name.name}\n")
      _ = tasks.sleep(5ms)
      @ends.push((connection, at))
      @runs[at].note(0, :end)
    } else {
      expect ask("end {name.name}") == "unknown"
    }
    :signal => signal.wake_all()
  }
}

test "whatever is sent while ends wait, each run has one result, which no later command changed" (
  earlier: Orders,
  later: Orders,
) with Clock = Slow {} {
  orders = [Order.begin(:r)] + earlier + [Order.end(:r)] + later
  var script = Script {}
  with_server(() => {
    busy = connect()
    busy.add(busywork(200))
    for order in orders { script.follow(order) }
    expect logged_results().is_empty()

    _ = tasks.sleep(1s)
    for (connection, at) in script.ends { expect next_answer(connection) == script.result(at) }
  })

  expected = List.filled_by(script.runs.size, at => script.result(at))
  expect logged_results().sorted() == expected.sorted()
  for name in ["r", "s"] {
    expect result_of(name)
      == logged_results().filter(line => line.starts_with("RUN {name} ")).join("\n")
  }

  expect Runs.have_all_passed() == expected.all(line => line.contains(" pass "))
}
