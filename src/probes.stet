// Serves the probes' connections, each in a task of its own.
import error
import net
import semaphore { Semaphore }
import streams
import tasks
import ./board { Runs }
import ./capacity { Capacity, Occupancy, Places }
import ./monitor { Report, Verdict }
import ./protocol { Command }
import ./run { Origin }

const max_line_bytes = 256 << 10

// Probes report every few seconds, so one that's silent for this long has gone without closing.
const max_silence = 10m

shared port Turn = Semaphore

// Runs until it's canceled. While `max_connections` are open, new ones wait.
pub fn serve(listener: net.Conn, max_connections: Capacity) {
  // Standard output may block, so it's left to the printer.
  claim never uses Stdout

  with Turn = Semaphore.new(1), Places = Occupancy(max_connections) {
    tasks.workers(max_tasks: max_connections, () => listener.next_client(), serve_connection)
  }
}

fn serve_connection(take connection: net.Conn) {
  // A probe that doesn't read its answers stalls only once, and no answer follows a torn one.
  claim before net.Conn.add { net.Conn.add never failed }

  place = Places.enter(Clock.monotonic())
  var lines = streams.LineReader.new(max_line_bytes), is_listening = true

  // Yielding keeps a probe with a backlog from holding up the others.
  while tasks.yield_now() {
    answer = match receive(connection, place.number, edit lines) {
      :line => {
        origin = Origin { connection: place.number, line: lines.number }
        in_turn(() => handle_line(lines.line(), origin)) catch _ { return }
      }
      :long_line => lose_report(:too_long, sender: none)
      :blank_line => continue
      :ended => return
    }

    // A probe may send its reports and leave without reading the answers. They still count.
    if is_listening {
      connection.add("{answer}\n") catch _ { is_listening = false }
    }
  }
}

// Probes wait here, and not among the tasks that are ready to run. So however many are busy, the
// printer and a signal wait for one line at most. Fails without calling `handle` once it's
// canceled.
fn in_turn(handle: fn() -> Text) -> Text {
  semaphore.with_permit(Turn, () => {
    answer = handle()
    _ = tasks.yield_now()
    answer
  })
}

type Received = line | long_line | blank_line | ended

// A line that's cut off by the end of its connection is never returned, since its last count may
// have lost digits.
fn receive(connection: net.Conn, number: Int, edit lines: streams.LineReader) -> Received {
  has_line = unless_idle(number, () => connection.next_line(edit lines)) catch e {
    if e.cause is :long_line(..) { return :long_line }
    if not tasks.is_canceled() { Log.line("a probe's connection was dropped: {e}") }
    return :ended
  }

  if not has_line { return :ended }
  if is_host_header(lines.line()) {
    Log.line("a connection was closed, since it sent an HTTP request")
    return :ended
  }

  if lines.line().trim().is_empty() { :blank_line } else { :line }
}

// An engineer may wait out a long run on the connection that began it. Another can end that run, so
// once the time is up this looks again every second.
fn unless_idle(connection: Int, read: fn() -> Bool fails error.Error) -> Bool {
  var patience = max_silence
  loop {
    return tasks.limit_waits(patience, read) catch e {
      if e.cause is not :timed_out or not Runs.has_one_from(connection) { fail e }
      patience = 1s
      continue
    }
  }
}

// Any web page can have a browser post reports, even to a loopback port, but this header always
// comes before them. No report begins this way, since a name has no colon.
fn is_host_header(line: [u8]) -> Bool { line.first_items(5).equals_no_case_ascii("host:") }

fn refuse(problem: protocol.Malformed) -> Text {
  Log.line("a line was refused: {problem.message}")
  protocol.refusal(problem.message)
}

// Refuses a line that may have held a glitch.
fn lose_report(problem: protocol.Malformed, sender: Str?) -> Text {
  Runs.lose_report()
  probe = sender else return refuse(problem)
  Log.line("a line from probe {probe} was refused: {problem.message}")
  protocol.refusal(problem.message)
}

fn handle_line(line: [u8], origin: Origin) -> Text {
  // A command is carried out once, and only by a line that asks for it.
  claim protocol.parse_command.calls.size == 1 and protocol.parse_command(line) called
  claim obey.calls.size == if protocol.parse_command returned some(_) { 1 } else { 0 }
  claim before obey(given) {
    last protocol.parse_command returned parsed and parsed is some(command) and given == command
  }

  claim obey called
    or board.forget never called and board.begin_run never called and board.end_run never called
  claim obey called or board.set_bound never called

  // Any other line is submitted once, as it was parsed, unless it's malformed.
  claim protocol.parse_report.calls.size == if protocol.parse_command returned none { 1 } else { 0 }
  claim before protocol.parse_report(given) { given == line }
  claim board.submit.calls.size == if protocol.parse_report returned _ { 1 } else { 0 }
  claim before board.submit(given) {
    last protocol.parse_report returned parsed and identical(given, parsed)
  }

  // The runs hear of it exactly if it's malformed, and long enough to have had a bucket.
  claim Runs.lose_report.calls.size
    == if protocol.parse_report failed _ and line.words().remaining().size >= 4 { 1 } else { 0 }

  // The sender is told what really became of it.
  claim every board.submit returned verdict { result == protocol.answer(verdict) }
  claim every obey returned answer { result == answer }
  claim every protocol.parse_report failed problem { result == protocol.refusal(problem.message) }
  claim every protocol.parse_command failed problem { result == protocol.refusal(problem.message) }

  // No report is ignored, probe forgotten, bound set or run ended in silence, and every refusal is
  // logged.
  claim Log.line.calls.size
    == if board.submit returned :accepted
        or board.submit returned :duplicate
        or board.forget returned false
        or board.begin_run returned none
        or board.show_run called
        or board.end_run returned none {
          0
        } else {
          1
        }

  parsed_command = protocol.parse_command(line) catch problem { return refuse(problem) }
  if parsed_command is some(command) { return obey(command, origin) }

  report = protocol.parse_report(line) catch problem {
    if not protocol.may_have_periods(line) { return refuse(problem) }
    return lose_report(problem, protocol.parse_sender(line))
  }

  verdict = board.submit(report)
  log_verdict(report, verdict)
  protocol.answer(verdict)
}

fn obey(command: Command, origin: Origin) -> Text {
  // Only the command that was given is carried out, once and on that name or number.
  claim board.submit never called
  claim board.forget.calls.size == if command is :named(:forget, _) { 1 } else { 0 }
  claim board.begin_run.calls.size == if command is :named(:begin, _) { 1 } else { 0 }
  claim board.show_run.calls.size == if command is :named(:show, _) { 1 } else { 0 }
  claim board.end_run.calls.size == if command is :named(:end, _) { 1 } else { 0 }
  claim board.set_bound.calls.size == if command is :bound(_) { 1 } else { 0 }
  claim before board.forget(given) { command is :named(_, name) and given == name }
  claim before board.begin_run(given) { command is :named(_, name) and given == name }
  claim before board.show_run(given) { command is :named(_, name) and given == name }
  claim before board.end_run(given) { command is :named(_, name) and given == name }
  claim before board.set_bound(given) { command == :bound(given) }

  // The sender is told what really became of it.
  claim every board.forget returned was_held { result == protocol.forget_answer(was_held) }
  claim every board.begin_run returned refused { result == protocol.begin_answer(refused) }
  claim every board.show_run returned found { result == protocol.outcome_answer(found) }
  claim every board.end_run returned found { result == protocol.outcome_answer(found) }
  claim every board.set_bound returned was { result == protocol.bound_answer(was) }

  match command {
    :named(:forget, name) => {
      was_held = board.forget(name)
      if was_held { Log.line("probe {name} was forgotten") }
      protocol.forget_answer(was_held)
    }
    :named(:begin, name) => {
      refused = board.begin_run(name, origin)
      if refused is some(reason) { Log.line("run {name} was refused: {reason.message}") }
      protocol.begin_answer(refused)
    }
    :named(:show, name) => protocol.outcome_answer(board.show_run(name))
    :named(:end, name) => protocol.outcome_answer(board.end_run(name, has_backlog: false))
    :bound(bound) => {
      was = board.set_bound(bound)
      Log.line("the bound is now {bound}, and was {was}")
      protocol.bound_answer(was)
    }
  }
}

// A probe that restarts its numbering is late from then on, which its engineer needs to see.
fn log_verdict(report: Report, verdict: Verdict) {
  match verdict {
    :accepted | :duplicate => {}
    :late(latest) => Log.line("report {report.sequence} of {report.probe} came after {latest}")
    :refused(reason) =>
      Log.line("report {report.sequence} of {report.probe} was refused: {reason.message}")
  }
}
