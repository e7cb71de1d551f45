// Serves the probes' connections, each in a task of its own.
import net
import semaphore { Semaphore }
import tasks
import ./board { Runs }
import ./capacity { Capacity, Occupancy, Places }
import ./connection_id { ConnectionId }
import ./intake { Intake, Rounds }
import ./link { Link }
import ./logbook { Subject }
import ./outbox { Outbox }
import ./outcome { Outcome }
import ./protocol { Command, Malformed }
import ./stopping

shared port Turn = Semaphore

// Runs until it's canceled, and then gives every run its result. While `max_connections` are open,
// new ones wait.
pub fn serve(listener: net.Conn, max_connections: Capacity) {
  // Standard output may block, so it's left to the printer.
  claim never uses Stdout
  claim never uses Net.write except [Outbox.send]

  with Turn = Semaphore.new(1), Places = Occupancy(max_connections), Intake = Rounds() {
    (is_sure, are_ends_over) = stopping.keep_running(
      () => tasks.workers(
        max_tasks: max_connections,
        () => link.accept(listener),
        serve_connection,
      ),
      catch_up_when_canceled,
    )

    if not are_ends_over { board.finish_ending_runs(has_backlog: true) }
    board.end_all_runs(has_backlog: not is_sure)
  }
}

// Returns whether the runs are sure to have the reports that were delivered before the cancel, and
// whether every `end` has had its result. One that came after the cancel waits for later reports
// too, but only for what's left of the same 2 s.
fn catch_up_when_canceled() -> (Bool, Bool) {
  _ = tasks.sleep(forever)
  deadline = Clock.monotonic() + intake.max_wait
  tasks.uncanceled(forever, () => {
    is_sure = intake.catch_up(ender: none, gives_up: () => Runs.is_empty())
    are_ends_over =
      intake.progress.wait_until(deadline - Clock.monotonic(), () => Runs.enders().is_empty())
    (is_sure, are_ends_over)
  })
}

// A connection's task can be stopped at any wait, such as for lack of memory. If it has ended a
// run, that would otherwise keep its place and have no result.
unique type Safeguard { ender: ConnectionId } cleanup finish_without_waiting(ender)

fn finish_without_waiting(ender: ConnectionId) {
  // No run can pass this way.
  claim before board.finish_run(_, has_backlog) { has_backlog }

  _ = board.finish_run(ender, has_backlog: true)
}

fn serve_connection(take client: Link) {
  safeguard = Safeguard { ender: client.id() }
  loop {
    match client.receive() {
      :line if is_host_header(client.line()) => {
        logbook.http_request()
        break
      }
      :line if client.line().trim().is_empty() => {}
      :line => {
        answer = respond(edit client) catch _ { break }
        client.add_answer(answer)
      }
      :long_line => client.add_answer(lose_report(:line, :too_long))
      :nothing => {}
      :ended => break
    }

    // Yielding keeps a probe with a backlog from holding up the others. Before a connection's first
    // line, it would let later connections overtake this one.
    if not tasks.yield_now() { break }
  }

  safeguard.cancel_cleanup()  // Only a cancel leaves a run ending here, and `serve` finishes those.
  client.close()
}

// An `end` takes effect in its line's turn. Its result comes later, since it waits for other lines.
type Reply = answer(Text) | ending

// Fails if it's canceled before the line has had its effect.
fn respond(edit client: Link) -> Text {
  // A run is finished just when the line ended it, and the answer is what became of it.
  claim before finish_when_caught_up { last in_turn returned :ending }
  claim finish_when_caught_up.calls.size == if in_turn returned :ending { 1 } else { 0 }
  claim every in_turn returned reply {
    if reply is :answer(answer) { succeeds and result == answer }
  }

  claim every finish_when_caught_up returned found {
    succeeds and result == protocol.outcome_answer(found)
  }

  match in_turn(() => handle_line(client.line(), client.id())) {
    :answer(answer) => answer
    :ending => protocol.outcome_answer(finish_when_caught_up(edit client))
  }
}

// Probes wait here, and not among the tasks that are ready to run. So however many are busy, the
// printer and a signal wait for one line at most. Fails without calling `handle` once it's
// canceled.
fn in_turn(handle: fn() -> Reply) -> Reply {
  semaphore.with_permit(Turn, () => {
    reply = handle()
    _ = tasks.yield_now()
    reply
  })
}

// Gives the result of the run that this connection has ended. If it's canceled first, it fails, and
// leaves that to `serve`.
fn finish_when_caught_up(edit client: Link) -> Outcome? {
  // Just that run is finished, once, and it has a backlog unless the wait made sure that it hasn't.
  claim board.finish_run.calls.size == if succeeds { 1 } else { 0 }
  claim before board.finish_run(ender, has_backlog) {
    ender == (old client).id()
      and last intake.catch_up returned is_sure
      and has_backlog == not is_sure
  }

  claim every board.finish_run returned found { succeeds and identical(result, found) }

  ender = client.id()
  is_sure = intake.catch_up(ender, gives_up: () => {
    client.answer_round_if_no_report()
    false
  })

  if tasks.cancel_reason() is some(reason) { fail reason }
  intake.progress.wake_all()  // A signal may be waiting for this run too.
  board.finish_run(ender, has_backlog: not is_sure)
}

// Any web page can have a browser post reports, even to a loopback port, but this header always
// comes before them. No report begins this way, since a name has no colon.
fn is_host_header(line: [u8]) -> Bool { line.first_items(5).equals_no_case_ascii("host:") }

fn handle_line(line: [u8], id: ConnectionId) -> Reply {
  // A command is carried out once, and only by a line that asks for it.
  claim protocol.parse_command.calls.size == 1 and protocol.parse_command(line) called
  claim obey.calls.size == if protocol.parse_command returned some(_) { 1 } else { 0 }
  claim before obey(given) {
    last protocol.parse_command returned parsed and parsed is some(command) and given == command
  }

  claim obey called or board.forget never called and board.begin_run never called
  claim obey called or board.set_bound never called and board.end_run never called
  claim obey called or result is :answer(_)

  // Any other line is submitted once, as it was parsed, unless it's malformed.
  claim protocol.parse_report.calls.size == if protocol.parse_command returned none { 1 } else { 0 }
  claim before protocol.parse_report(given) { given == line }
  claim board.submit.calls.size == if protocol.parse_report returned _ { 1 } else { 0 }
  claim before board.submit(given) {
    last protocol.parse_report returned parsed and identical(given, parsed)
  }

  // The runs hear of it exactly if it's malformed, and long enough to have had a bucket.
  claim Runs.lose_report.calls.size
    == if protocol.parse_report failed _ and line.words().remaining().size >= 4 { 1 } else { 0 }

  // The sender is told what really became of it.
  claim every board.submit returned receipt { result == :answer(protocol.answer(receipt)) }
  claim every obey returned reply { result == reply }
  claim every protocol.parse_report failed problem {
    result == :answer(protocol.refusal(problem.message))
  }

  claim every protocol.parse_command failed problem {
    result == :answer(protocol.refusal(problem.message))
  }

  // No report is ignored, probe forgotten or bound set in silence, and every refusal is logged.
  claim Log.line.calls.size
    == if board.submit returned :accepted
        or board.submit returned :duplicate
        or board.forget returned false
        or board.begin_run returned none
        or board.show_run called
        or board.end_run called {
          0
        } else {
          1
        }

  parsed_command = protocol.parse_command(line) catch problem {
    return :answer(refuse(:line, problem))
  }

  if parsed_command is some(command) { return obey(command, id) }

  report = protocol.parse_report(line) catch problem {
    if not protocol.could_hide_glitch(line) { return :answer(refuse(:line, problem)) }
    subject: Subject = if protocol.parse_probe(line) is some(probe) {
      :line_from(probe)
    } else {
      :line
    }

    return :answer(lose_report(subject, problem))
  }

  receipt = board.submit(report)
  logbook.judged(report, receipt)
  :answer(protocol.answer(receipt))
}

fn obey(command: Command, id: ConnectionId) -> Reply {
  // Only the command that was given is carried out, once and on that name or number.
  claim board.submit never called
  claim board.forget.calls.size == if command is :forget(_) { 1 } else { 0 }
  claim board.begin_run.calls.size == if command is :begin(_) { 1 } else { 0 }
  claim board.show_run.calls.size == if command is :show(_) { 1 } else { 0 }
  claim board.end_run.calls.size == if command is :end(_) { 1 } else { 0 }
  claim board.set_bound.calls.size == if command is :bound(_) { 1 } else { 0 }
  claim before board.forget(given) { command is :forget(name) and given == name }
  claim before board.begin_run(given) { command is :begin(name) and given == name }
  claim before board.show_run(given) { command is :show(name) and given == name }
  claim before board.end_run(given, ender) {
    command is :end(name) and given == name and ender == id
  }

  claim before board.set_bound(given) { command == :bound(given) }

  // The sender is told what really became of it.
  claim every board.forget returned was_held { result == :answer(protocol.forget_answer(was_held)) }
  claim every board.begin_run returned refused { result == :answer(protocol.begin_answer(refused)) }
  claim every board.show_run returned found { result == :answer(protocol.outcome_answer(found)) }
  claim every board.set_bound returned was { result == :answer(protocol.bound_answer(was)) }
  claim every board.end_run returned was_open {
    result == if was_open { Reply.ending } else { :answer(protocol.outcome_answer(none)) }
  }

  answer = match command {
    :forget(name) => {
      was_held = board.forget(name)
      if was_held { logbook.forgotten(name) }
      protocol.forget_answer(was_held)
    }
    :begin(name) => {
      refused = board.begin_run(name, id)
      if refused is some(reason) { logbook.refused(:run(name), reason.message) }
      protocol.begin_answer(refused)
    }
    :show(name) => protocol.outcome_answer(board.show_run(name))
    :end(name) => {
      if board.end_run(name, id) { return :ending }
      protocol.outcome_answer(none)
    }
    :bound(bound) => {
      was = board.set_bound(bound)
      logbook.new_bound(bound, was)
      protocol.bound_answer(was)
    }
  }

  :answer(answer)
}

// Refuses a line that may have held a glitch.
fn lose_report(subject: Subject, problem: Malformed) -> Text {
  Runs.lose_report()
  refuse(subject, problem)
}

fn refuse(subject: Subject, problem: Malformed) -> Text {
  logbook.refused(subject, problem.message)
  protocol.refusal(problem.message)
}
