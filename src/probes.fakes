// Providers and helpers for the tests in network/, which serve connections on a simulated network,
// and look at the monitor's state from inside.
import fake_net { FakeNet, Faults, Network, new_fake_network, no_faults }
import net
import sim
import system { FakeLog }
import tasks
import ./board { Board, Runs }
import ./capacity { Capacity }
import ./helpers { noted_results }
import ./monitor { Monitor }
import ./notices { NoticeQueue, Notices }
import ./run_table { RunTable }

with Network = new_fake_network(no_faults), Net = FakeNet {}

with Board = Monitor(bound: 10),
  Runs = replaceable(RunTable(bound: 10, silence: 30s)),
  Notices = NoticeQueue(),
  Log = replaceable(FakeLog.new())

// Simulated work takes no time. This keeps the core for 1 ms whenever a report is given its time,
// or a line is logged.
pub data Slow {}

pub Slow is Clock {
  forward monotonic, monotonic_micros

  fn now(self) -> Moment {
    Sim.delay(1)
    Clock.now()
  }
}

pub Slow is Log {
  forward record, is_enabled

  fn line(self, _text: LogLine) { Sim.delay(1) }
}

pub const port = 7400

pub const signal = tasks.Notify.new()

// The server is stopped when the scene ends, or earlier if that wakes `signal`. Each connection
// holds `buffer_bytes` in each direction.
pub fn with_server(
  max_connections: Capacity = 512,
  buffer_bytes: Int = no_faults.buffer_bytes,
  scene: fn(),
) {
  sim.set_max_delay(0s)
  Network.set_faults(Faults { ..no_faults, buffer_bytes })
  listener = net.listen("127.0.0.1", port)
  tasks.cancel_when(scene, () => {
    tasks.cancel_on_wake(signal, () => serve(listener, max_connections))
    _ = tasks.sleep(forever)
  })
}

pub fn connect() -> net.Conn { net.connect("127.0.0.1", port) }

// Sends a line on a new connection, and returns the answer unless it takes over 50 ms.
pub fn ask(line: Str) -> Text {
  tasks.limit_waits(50ms, () => {
    connection = connect()
    connection.add("{line}\n")
    next_answer(connection)
  })
}

pub fn next_answer(connection: net.Conn) -> Text {
  copy (connection.next() else []).utf8_lossy().trim()
}

pub fn read_until_quiet(connection: net.Conn) -> Text {
  var text = ""
  loop {
    chunk = tasks.limit_waits(1s, () => connection.next()) catch _ { return text }
    text.add((chunk else return text).utf8_lossy())
  }
}

pub fn answers_to(lines: Str, connection: net.Conn) -> List<Text> {
  connection.add(lines)
  read_until_quiet(connection).lines().map(line => copy line)
}

pub fn begin_runs(names: [Str]) {
  for name in names { expect ask("begin {name}") == "begun" }
  expect ask("p 1 1 1000:1") == "accepted"
}

pub fn reports(sequences: Int) -> Text { List.filled_by(sequences, n => "a {n + 1} 1\n").join("") }

// These take `ms` to handle on a slow clock, and change nothing.
pub fn busywork(ms: Size) -> Text { "forget nobody\n".repeat(ms) }

// A flood doesn't fit in the usual buffer. With this one it's all delivered at once, and the test
// goes on while the monitor handles it.
pub const room_for_a_flood = 1 << 20

// Its reports take 6 s to handle on a slow clock.
pub fn start_flood() -> net.Conn {
  flooder = connect()
  flooder.add(List.filled_by(6000, n => "a {n + 1} 1 1000:5\n").join(""))
  _ = tasks.sleep(10ms)
  flooder
}

// There's a line for each result of that name that's waiting to be printed.
pub fn result_of(run: Str) -> Text {
  noted_results().filter(line => line.starts_with("RUN {run} ")).join("\n")
}

pub fn logged_results() -> List<Text> { Log.lines.filter(line => line.starts_with("RUN ")) }
