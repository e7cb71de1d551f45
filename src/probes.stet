// Serves the probes' connections, each in a task of its own.
import net
import tasks
import ./board { Runs }
import ./capacity { Capacity, Occupancy, Places }
import ./connection_id { ConnectionId }
import ./dispatch { Reply }
import ./intake { Intake, Rounds }
import ./link { Link }
import ./logbook
import ./outbox { Outbox }
import ./outcome { Outcome }
import ./protocol
import ./stopping
import ./turns { Turn, in_turn }

// Runs until it's canceled, and then gives every run its result. While `max_connections` are open,
// new ones wait.
pub fn serve(listener: net.Conn, max_connections: Capacity) {
  // Standard output may block, so it's left to the printer.
  claim never uses Stdout
  claim never uses Net.write except [Outbox.send]

  with Turn = turns.one_at_a_time(), Places = Occupancy(max_connections), Intake = Rounds() {
    (is_sure, are_ends_over) = stopping.keep_running(
      () => tasks.workers(
        max_tasks: max_connections,
        () => link.accept(listener),
        serve_connection,
      ),
      catch_up_when_canceled,
    )

    if not are_ends_over { board.finish_ending_runs(has_backlog: true) }
    board.end_all_runs(has_backlog: not is_sure)
  }
}

// Returns whether the runs are sure to have the reports that were delivered before the cancel, and
// whether every `end` has had its result. One that came after the cancel waits for later reports
// too, but only for what's left of the same 2 s.
fn catch_up_when_canceled() -> (Bool, Bool) {
  _ = tasks.sleep(forever)
  deadline = Clock.monotonic() + intake.max_wait
  tasks.uncanceled(forever, () => {
    is_sure = intake.catch_up(ender: none, gives_up: () => Runs.is_empty())
    are_ends_over =
      intake.progress.wait_until(deadline - Clock.monotonic(), () => Runs.enders().is_empty())
    (is_sure, are_ends_over)
  })
}

// A connection's task can be stopped at any wait, such as for lack of memory. If it has ended a
// run, that would otherwise keep its place and have no result.
unique type Safeguard { ender: ConnectionId } cleanup finish_without_waiting(ender)

fn finish_without_waiting(ender: ConnectionId) {
  // No run can pass this way.
  claim before board.finish_run(_, has_backlog) { has_backlog }

  _ = board.finish_run(ender, has_backlog: true)
}

fn serve_connection(take client: Link) {
  safeguard = Safeguard { ender: client.id() }
  loop {
    match client.receive() {
      :line if is_host_header(client.line()) => {
        logbook.http_request()
        break
      }
      :line if client.line().trim().is_empty() => {}
      :line => {
        answer = respond(edit client) catch _ { break }
        client.add_answer(answer)
      }
      :long_line => client.add_answer(dispatch.refuse_overlong_line())
      :nothing => {}
      :ended => break
    }

    // Yielding keeps a probe with a backlog from holding up the others. Before a connection's first
    // line, it would let later connections overtake this one.
    if not tasks.yield_now() { break }
  }

  safeguard.cancel_cleanup()  // Only a cancel leaves a run ending here, and `serve` finishes those.
  client.close()
}

// Fails if it's canceled before the line has had its effect.
fn respond(edit client: Link) -> Text {
  // A run is finished just when the line ended it, and the answer is what became of it.
  claim before finish_when_caught_up { last in_turn<Reply> returned :ending }
  claim finish_when_caught_up.calls.size == if in_turn<Reply> returned :ending { 1 } else { 0 }
  claim every in_turn<Reply> returned reply {
    if reply is :answer(answer) { succeeds and result == answer }
  }

  claim every finish_when_caught_up returned found {
    succeeds and result == protocol.outcome_answer(found)
  }

  match in_turn(() => dispatch.handle_line(client.line(), client.id())) {
    :answer(answer) => answer
    :ending => protocol.outcome_answer(finish_when_caught_up(edit client))
  }
}

// Gives the result of the run that this connection has ended. If it's canceled first, it fails, and
// leaves that to `serve`.
fn finish_when_caught_up(edit client: Link) -> Outcome? {
  // Just that run is finished, once, and it has a backlog unless the wait made sure that it hasn't.
  claim board.finish_run.calls.size == if succeeds { 1 } else { 0 }
  claim before board.finish_run(ender, has_backlog) {
    ender == (old client).id()
      and last intake.catch_up returned is_sure
      and has_backlog == not is_sure
  }

  claim every board.finish_run returned found { succeeds and identical(result, found) }

  ender = client.id()
  is_sure = intake.catch_up(ender, gives_up: () => {
    client.answer_round_if_no_report()
    false
  })

  if tasks.cancel_reason() is some(reason) { fail reason }
  intake.progress.wake_all()  // A signal may be waiting for this run too.
  board.finish_run(ender, has_backlog: not is_sure)
}

// Any web page can have a browser post reports, even to a loopback port, but this header always
// comes before them. No report begins this way, since a name has no colon.
fn is_host_header(line: [u8]) -> Bool { line.first_items(5).equals_no_case_ascii("host:") }
