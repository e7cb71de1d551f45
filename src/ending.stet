// How a run ends. It takes two steps:
//
// 1. `board.end_run` makes it an ending run. That still takes reports, but no command reaches it.
// 2. `board.finish_run` takes its result, for the output and the log.
//
// A report that was delivered before the end may still be waiting on its connection, so the result
// waits up to 2 s for the intake to catch up. Unless that's sure, the run has missed a backlog.
//
// Only this module takes the second step, and it has three routes to it:
//
// - `finish_when_caught_up` is the usual one, for an `end` that a connection has sent.
// - `finish_without_waiting` stands in for that if the connection's task is stopped.
// - `finish_all_runs` is for those that are left when the monitor stops, by a signal or because its
//   output is lost. The wait comes before both steps there, so open runs stay open during it.
import tasks
import ./board { Runs }
import ./connection_id { ConnectionId }
import ./intake { Intake, is_caught_up, max_wait, progress }
import ./link { Link }
import ./notices { Notices }
import ./outcome { Outcome }

// Gives the result of the run that this connection has ended. If it's canceled first, it fails, and
// leaves that to `finish_all_runs`.
pub fn finish_when_caught_up(edit client: Link) -> Outcome? {
  // Just that run is finished, once, and it has a backlog unless the wait made sure that it hasn't.
  claim board.finish_run.calls.size == if succeeds { 1 } else { 0 }
  claim before board.finish_run(ender, has_backlog) {
    ender == :connection((old client).id())
      and last wait_at_end returned is_sure
      and has_backlog == not is_sure
  }

  claim every board.finish_run returned found { succeeds and identical(result, found) }

  id = client.id()
  is_sure = wait_at_end(edit client)
  if tasks.cancel_reason() is some(reason) { fail reason }
  found = board.finish_run(:connection(id), has_backlog: not is_sure)
  progress.wake_all()  // `wait_at_stop` may be waiting for this result.
  found
}

// Returns whether the reports that were delivered before this connection's `end` have been handled.
fn wait_at_end(edit client: Link) -> Bool {
  round = Intake.begin()
  _ = progress.wait_until(max_wait, () => {
    // The connection isn't being read meanwhile, so other ends would wait for it in vain.
    client.answer_round_if_no_report()
    is_caught_up(round, client.id())
  })

  is_caught_up(round, client.id())
}

// A connection's task can be stopped at any wait, such as for lack of memory. If it has ended a
// run, that would otherwise keep its place and have no result.
pub fn with_safeguard(id: ConnectionId, serve: fn()) {
  safeguard = Safeguard { id }
  serve()

  // Only a cancel leaves a run ending here, and `finish_all_runs` comes after that.
  safeguard.cancel_cleanup()
}

unique type Safeguard { id: ConnectionId } cleanup finish_without_waiting(id)

fn finish_without_waiting(id: ConnectionId) {
  // No run can pass this way.
  claim before board.finish_run(_, has_backlog) { has_backlog }

  _ = board.finish_run(:connection(id), has_backlog: true)
}

// How the wait at the monitor's stop turned out, and so which runs have missed a backlog.
pub table StopWait      | ending_runs_miss: Bool | open_runs_miss: Bool {
  caught_up             | false                  | false
  ends_still_waiting    | true                   | false
  reports_still_waiting | true                   | true
}

// Waits until it's canceled, and then for the reports that were delivered before that. The
// connections have to be served until it returns.
pub fn wait_at_stop() -> StopWait {
  _ = tasks.sleep(forever)
  deadline = Clock.monotonic() + max_wait
  tasks.uncanceled(forever, () => {
    round = Intake.begin()
    _ = progress.wait_until(max_wait, () => Runs.is_empty() or is_caught_up(round, ender: none))
    is_sure = is_caught_up(round, ender: none)

    // An `end` that came after the cancel waits for later reports too, but only for what's left of
    // the same 2 s.
    are_ends_over =
      progress.wait_until(deadline - Clock.monotonic(), () => Runs.enders().is_empty())
    if not is_sure {
      :reports_still_waiting
    } else if are_ends_over {
      :caught_up
    } else {
      :ends_still_waiting
    }
  })
}

// Gives every run its result, once no connection is being served. Those that are ending come first,
// and then the open ones, oldest first.
pub fn finish_all_runs(wait: StopWait) uses Runs, Notices, Clock, Log {
  for ender in Runs.enders() {
    _ = board.finish_run(ender, has_backlog: wait.ending_runs_miss)
  }

  for name in Runs.names() {
    _ = board.end_run(name, :stop)
    _ = board.finish_run(:stop, has_backlog: wait.open_runs_miss)
  }
}
