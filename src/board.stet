// The state that the probes' tasks and the printer share.
import ./connection_id { ConnectionId }
import ./histogram { Picoseconds }
import ./logbook
import ./monitor { Monitor, Receipt, Report }
import ./notices { Cause, Notice, Notices }
import ./outcome { Outcome }
import ./run_table { BeginRefusal, Ender, RunTable }

pub shared port Board = Monitor {
  submit,
  forget,
  set_bound,
  held_probes,
  alarm,
  is_raised,
  summary,
}

pub shared port Runs = RunTable {
  begin,
  record,
  lose_report,
  forget,
  set_bound,
  show,
  end,
  finish,
  is_empty,
  has_one_begun_by,
  names,
  enders,
  have_all_passed,
}

// Makes one change to the monitor, and notes it if that raises or clears the alarm.
//
// Each caller does that and tells the runs in one step. So each change of the alarm is noted once,
// in order, and against its cause, and the alarm and the runs never go by different bounds. Their
// claims are about one call alone, so they rely on nothing in their `uses` lists being able to
// wait.
fn noting_alarm<R>(change: nonblocking fn() -> R, cause: pure fn(R) -> Cause) -> R {
  at = Clock.now()
  was_raised = Board.is_raised()
  effect = change()
  if Board.is_raised() != was_raised {
    Notices.push(Notice { at, event: :alarm_changed(cause(effect), Board.alarm()) })
  }

  effect
}

// The alarm's state is read twice, and there's a notice exactly if the two differ.
spec fn is_any_change_noted() -> Bool {
  Board.is_raised.calls.size == 2
    and Notices.push.calls.size
      == if Board.is_raised returned true and Board.is_raised returned false { 1 } else { 0 }
}

// This is when to make the change: between those two reads, and before the notice's figures are
// read.
spec fn is_time_for_change() -> Bool {
  Board.is_raised.calls.size == 1 and Board.alarm never called
}

// It has this cause, the time of this call, and the alarm as the change left it.
spec fn is_notice_of(notice: Notice, cause: Cause) -> Bool {
  last Clock.now returned now
    and last Board.alarm returned alarm
    and notice.at == now
    and notice.event is :alarm_changed(noted_cause, noted_alarm)
    and noted_cause == cause
    and noted_alarm == alarm
}

pub fn submit(report: Report) -> Receipt uses Board, Runs, Notices, Clock {
  // The monitor and the runs each get this report once, and the monitor's receipt is the result.
  claim Board.submit.calls.size == 1
  claim last Board.submit(given) returned receipt and identical(given, report) and receipt == result
  claim Runs.record.calls.size == 1
  claim before Runs.record(given, given_receipt, _) {
    identical(given, report) and last Board.submit returned receipt and given_receipt == receipt
  }

  claim is_any_change_noted()
  claim before Board.submit { is_time_for_change() }
  claim before Notices.push(notice) { is_notice_of(notice, :report(report.probe, report.sequence)) }

  atomic Board {
    receipt = noting_alarm(() => Board.submit(report), _ => :report(report.probe, report.sequence))
    Runs.record(report, receipt, Clock.monotonic())
    receipt
  }
}

// Returns whether the probe was held.
pub fn forget(probe: Str) -> Bool uses Board, Runs, Notices, Clock {
  // The monitor and the runs each forget this probe once, and the monitor's answer is the result.
  claim Board.forget.calls.size == 1
  claim last Board.forget(given) returned was_held and given == probe and was_held == result
  claim Runs.forget.calls.size == 1 and Runs.forget(probe) called

  claim is_any_change_noted()
  claim before Board.forget { is_time_for_change() }
  claim before Notices.push(notice) { is_notice_of(notice, :forgetting(probe)) }

  atomic Board {
    was_held = noting_alarm(() => Board.forget(probe), _ => :forgetting(probe))
    Runs.forget(probe)
    was_held
  }
}

// Returns the bound that it replaced.
pub fn set_bound(bound: Picoseconds) -> Picoseconds uses Board, Runs, Notices, Clock {
  // The monitor and the runs each get this bound once, and the monitor's old one is the result.
  claim Board.set_bound.calls.size == 1
  claim last Board.set_bound(given) returned was and given == bound and was == result
  claim Runs.set_bound.calls.size == 1 and Runs.set_bound(bound) called

  claim is_any_change_noted()
  claim before Board.set_bound { is_time_for_change() }
  claim before Notices.push(notice) {
    last Board.set_bound returned was and is_notice_of(notice, :new_bound(was))
  }

  atomic Board {
    was = noting_alarm(() => Board.set_bound(bound), replaced => :new_bound(replaced))
    Runs.set_bound(bound)
    was
  }
}

// Returns none if the run has begun.
pub fn begin_run(name: Str, begun_by: ConnectionId) -> BeginRefusal? uses Board, Runs, Clock {
  claim Runs.begin.calls.size == 1
  claim last Runs.begin(given, _, _, _) returned refused and given == name and refused == result

  atomic Board {
    Runs.begin(name, begun_by, Board.held_probes(), Clock.monotonic())
  }
}

// Returns none if no such run is open.
pub fn show_run(name: Str) -> Outcome? uses Runs, Clock {
  claim last Runs.show(given, _) returned found and given == name and identical(found, result)

  Runs.show(name, Clock.monotonic())
}

// Returns whether the run was open. If so, it's ending until `finish_run` gives its result.
pub fn end_run(name: Str, ender: Ender) -> Bool uses Runs {
  claim Runs.end.calls.size == 1
  claim last Runs.end(given, by) returned was_open
    and given == name
    and by == ender
    and was_open == result

  Runs.end(name, ender)
}

// Returns none if this ender has no run that's ending. Taking a result and noting it are one step.
pub fn finish_run(ender: Ender, has_backlog: Bool) -> Outcome? uses Runs, Notices, Clock, Log {
  claim Runs.finish.calls.size == 1
  claim last Runs.finish(given, _, _) returned found and given == ender and identical(found, result)
  claim before Runs.finish(_, given, _) { given == has_backlog }

  // The result that's noted is the one that's returned, with the time of this call.
  claim Notices.push.calls.size == if result is none { 0 } else { 1 }
  claim before Notices.push(notice) { last Clock.now returned now and notice.at == now }
  claim before Notices.push(notice) {
    last Runs.finish returned found
      and notice.event is :run_ended(noted)
      and identical(found, some(noted))
  }

  // The output may be lost, so each result is logged too.
  claim Log.line.calls.size == if result is none { 0 } else { 1 }
  claim before logbook.outcome_line(logged) {
    last Runs.finish returned found and identical(found, some(logged))
  }

  at = Clock.now()
  atomic Runs {
    ended = Runs.finish(ender, has_backlog, Clock.monotonic())
    if ended is some(outcome) {
      Notices.push(Notice { at, event: :run_ended(outcome) })
      logbook.run_ended(outcome)
    }

    ended
  }
}
