// Serves the probes' connections, each in a task of its own.
import net
import tasks
import ./capacity { Capacity, Occupancy, Places }
import ./dispatch { Reply }
import ./ending { finish_when_caught_up }
import ./intake { Intake, Rounds }
import ./link { Link }
import ./logbook
import ./outbox { Outbox }
import ./protocol
import ./stopping
import ./turns { Turn, in_turn }

// Runs until it's canceled, and then gives every run its result. While `max_connections` are open,
// new ones wait.
pub fn serve(listener: net.Conn, max_connections: Capacity) {
  // Standard output may block, so it's left to the printer.
  claim never uses Stdout
  claim never uses Net.write except [Outbox.send]

  with Turn = turns.one_at_a_time(), Places = Occupancy(max_connections), Intake = Rounds() {
    wait = stopping.keep_running(
      () => tasks.workers(
        max_tasks: max_connections,
        () => link.accept(listener),
        serve_connection,
      ),
      ending.wait_at_stop,
    )

    ending.finish_all_runs(wait)
  }
}

fn serve_connection(take client: Link) {
  ending.with_safeguard(client.id(), () => serve_lines(edit client))
  client.close()
}

fn serve_lines(edit client: Link) {
  loop {
    match client.receive() {
      :line if is_host_header(client.line()) => {
        logbook.http_request()
        break
      }
      :line if client.line().trim().is_empty() => {}
      :line => {
        answer = respond(edit client) catch _ { break }
        client.add_answer(answer)
      }
      :long_line => client.add_answer(dispatch.refuse_overlong_line())
      :nothing => {}
      :ended => break
    }

    // Yielding keeps a busy probe from holding up the others. Before a connection's first
    // line, it would let later connections overtake this one.
    if not tasks.yield_now() { break }
  }
}

// Fails if it's canceled before the line has had its effect.
fn respond(edit client: Link) -> Text {
  // A run is finished just when the line ended it, and the answer is what became of it.
  claim before finish_when_caught_up { last in_turn<Reply> returned :ending }
  claim finish_when_caught_up.calls.size == if in_turn<Reply> returned :ending { 1 } else { 0 }
  claim every in_turn<Reply> returned reply {
    if reply is :answer(answer) { succeeds and result == answer }
  }

  claim every finish_when_caught_up returned found {
    succeeds and result == protocol.outcome_answer(found)
  }

  match in_turn(() => dispatch.handle_line(client.line(), client.id())) {
    :answer(answer) => answer
    :ending => protocol.outcome_answer(finish_when_caught_up(edit client))
  }
}

// Any web page can have a browser post reports, even to a loopback port, but this header always
// comes before them. No report begins this way, since a name has no colon.
fn is_host_header(line: [u8]) -> Bool { line.first_items(5).equals_no_case_ascii("host:") }
