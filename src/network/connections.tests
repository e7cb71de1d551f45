// How many connections are served, and for how long.
import tasks
import ../board { Board }
import ../helpers { RunName }
import ../probes { ask, connect, read_until_quiet, reports, with_server }

with probes

fn times_said_full(count: Int) -> Int {
  line = "the monitor is full: it's serving all the connections that it can, which is {count}"
  Log.lines.count(logged => logged == line)
}

test "the log says when the monitor becomes full, at most once a minute" {
  count = each(1, 2, 5)
  with_server(max_connections: count, () => {
    idle = List.filled_by(count - 1, _ => connect())
    _ = tasks.sleep(2m)
    expect Log.lines.is_empty()

    // Each of these fills it for a moment.
    for (pause, expected) in [(0s, 1), (30s, 1), (29s, 1), (1s, 2), (59s, 2), (1s, 3)] {
      _ = tasks.sleep(pause)
      expect ask("a 1 1") is "accepted" | "duplicate"
      expect times_said_full(count) == expected
    }

    // Staying full isn't news, and nor is a probe that waits meanwhile.
    _ = tasks.sleep(1m)
    held = connect()
    waiting = connect()
    waiting.add("b 1 1\n")
    _ = tasks.sleep(3m)
    expect times_said_full(count) == 4 and not Board.latest.has("b")

    _ = take held
    expect read_until_quiet(waiting) == "accepted\n"
    expect times_said_full(count) == 5
    _ = take idle
  })
}

type Engineer = Int where 0 <= it <= 2
type Minutes = Int where 1 <= it <= 12

type Move =
  | begin(Engineer, RunName)
  | show(Engineer, RunName)
  | end(Engineer, RunName)
  | wait(Minutes)

type Moves = List<Move> where it.size <= 12

test "an idle connection is closed exactly when no run that it began is open" (moves: Moves) {
  with_server(() => {
    connections = List.filled_by(3, _ => connect())
    var idle = List.filled(3, 0), is_open = List.filled(3, true), began = Map<Text, Engineer>()
    for move in moves {
      match move {
        :begin(n, run) | :show(n, run) | :end(n, run) => if is_open[n] {
          verb = if move is :begin(..) {
            "begin"
          } else if move is :end(..) {
            "end"
          } else {
            "show"
          }

          connections[n].add("{verb} {run.name}\n")
          expect read_until_quiet(connections[n]).ends_with("\n")
          idle[n] = 0
          if verb == "begin" and not began.has(run.name) { began[run.name] = n }
          if verb == "end" { _ = began.swap_remove(run.name) }
        }
        :wait(minutes) => {
          _ = tasks.sleep(1m * minutes)
          for edit so_far in idle { so_far += minutes }
        }
      }

      _ = tasks.sleep(1s)
      for n, connection in connections {
        if idle[n] >= 10 and not began.any((_, owner) => owner == n) { is_open[n] = false }
        expect (Net.peek(connection) is :quiet) == is_open[n]
      }
    }
  })
}

test "ends don't put off the closing of an idle connection, or the end of a stall" {
  room = "accepted\n".repeat(455)
  with_server(buffer_bytes: room.size, () => {
    (idle, deaf) = (connect(), connect())
    deaf.add(reports(600))
    for tens_of_seconds in 1..=61 {
      _ = tasks.sleep(10s - 50ms)
      expect ask("begin r") == "begun" and ask("end r").starts_with("RUN r ")
      expect Board.latest["a"].sequence == 600
      expect (Net.peek(idle) is :quiet) == (tens_of_seconds < 61)
      if tens_of_seconds == 4 { expect read_until_quiet(deaf) == room }
    }
  })
}
