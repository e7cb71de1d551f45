// The state that the probes' tasks and the printer share.
import ./connection_id { ConnectionId }
import ./histogram { Picoseconds }
import ./logbook
import ./monitor { Monitor, Receipt, Report }
import ./notices { Cause, Notice, Notices }
import ./outcome { Outcome }
import ./run_table { BeginRefusal, Ender, RunTable }

pub shared port Board = Monitor {
  submit,
  forget,
  set_bound,
  held_probes,
  alarm,
  is_raised,
  summary,
}

pub shared port Runs = RunTable {
  begin,
  record,
  lose_report,
  forget,
  set_bound,
  show,
  end,
  finish,
  is_empty,
  has_one_begun_by,
  names,
  enders,
  have_all_passed,
}

// Replacing the report, merging it and noting what it did to the alarm are one step, so each change
// is noted once, in order, and against the report that caused it. The claims are about this call
// alone, so they rely on nothing in its `uses` list being able to wait.
pub fn submit(report: Report) -> Receipt uses Board, Runs, Notices, Clock {
  // The monitor gets this report once, and its receipt is the result.
  claim Board.submit.calls.size == 1
  claim last Board.submit(given) returned receipt and identical(given, report) and receipt == result

  // A change is noted exactly when the alarm is different before and after that.
  claim Board.is_raised.calls.size == 2
  claim before Board.submit { Board.is_raised.calls.size == 1 }
  claim Notices.push.calls.size
    == if Board.is_raised returned true and Board.is_raised returned false { 1 } else { 0 }

  // It has this report's name, the time of this call, and the alarm as the report left it.
  claim before Notices.push(notice) {
    notice.event is :alarm_changed(cause, _) and cause == :report(report.probe, report.sequence)
  }

  claim before Notices.push(notice) { last Clock.now returned now and notice.at == now }
  claim before Notices.push(notice) {
    last Board.alarm returned alarm and notice.event is :alarm_changed(_, noted) and noted == alarm
  }

  claim before Board.alarm { Board.submit returned _ }

  // The runs get it once too, with that receipt.
  claim Runs.record.calls.size == 1
  claim before Runs.record(given, given_receipt, _) {
    identical(given, report) and last Board.submit returned receipt and given_receipt == receipt
  }

  at = Clock.now()
  atomic Board {
    was_raised = Board.is_raised()
    receipt = Board.submit(report)
    if Board.is_raised() != was_raised { note_change(at, :report(report.probe, report.sequence)) }
    Runs.record(report, receipt, Clock.monotonic())
    receipt
  }
}

// Returns whether the probe was held. Like `submit`, this is one step.
pub fn forget(probe: Str) -> Bool uses Board, Runs, Notices, Clock {
  // The monitor is asked once, to forget this probe, and its answer is the result.
  claim Board.forget.calls.size == 1
  claim last Board.forget(given) returned was_held and given == probe and was_held == result

  // A change is noted exactly when the alarm is different before and after that.
  claim Board.is_raised.calls.size == 2
  claim before Board.forget { Board.is_raised.calls.size == 1 }
  claim Notices.push.calls.size
    == if Board.is_raised returned true and Board.is_raised returned false { 1 } else { 0 }

  // It has this probe's name, the time of this call, and the alarm as it was left.
  claim before Notices.push(notice) {
    notice.event is :alarm_changed(cause, _) and cause == :forgetting(probe)
  }

  claim before Notices.push(notice) { last Clock.now returned now and notice.at == now }
  claim before Notices.push(notice) {
    last Board.alarm returned alarm and notice.event is :alarm_changed(_, noted) and noted == alarm
  }

  claim before Board.alarm { Board.forget returned _ }

  claim Runs.forget.calls.size == 1 and Runs.forget(probe) called

  at = Clock.now()
  atomic Board {
    was_raised = Board.is_raised()
    was_held = Board.forget(probe)
    if Board.is_raised() != was_raised { note_change(at, :forgetting(probe)) }
    Runs.forget(probe)
    was_held
  }
}

// Returns the bound that it replaced. This is one step too, so the alarm and the runs never go by
// different bounds.
pub fn set_bound(bound: Picoseconds) -> Picoseconds uses Board, Runs, Notices, Clock {
  // The monitor and the runs each get this bound once, and the monitor's old one is the result.
  claim Board.set_bound.calls.size == 1
  claim last Board.set_bound(given) returned was and given == bound and was == result
  claim Runs.set_bound.calls.size == 1 and Runs.set_bound(bound) called

  // A change is noted exactly when the alarm is different before and after that.
  claim Board.is_raised.calls.size == 2
  claim before Board.set_bound { Board.is_raised.calls.size == 1 }
  claim Notices.push.calls.size
    == if Board.is_raised returned true and Board.is_raised returned false { 1 } else { 0 }

  // It has the old bound, the time of this call, and the alarm as it was left.
  claim before Notices.push(notice) {
    last Board.set_bound returned was
      and notice.event is :alarm_changed(cause, _)
      and cause == :new_bound(was)
  }

  claim before Notices.push(notice) { last Clock.now returned now and notice.at == now }
  claim before Notices.push(notice) {
    last Board.alarm returned alarm and notice.event is :alarm_changed(_, noted) and noted == alarm
  }

  claim before Board.alarm { Board.set_bound returned _ }

  at = Clock.now()
  atomic Board {
    was_raised = Board.is_raised()
    was = Board.set_bound(bound)
    if Board.is_raised() != was_raised { note_change(at, :new_bound(was)) }
    Runs.set_bound(bound)
    was
  }
}

// Returns none if the run has begun.
pub fn begin_run(name: Str, begun_by: ConnectionId) -> BeginRefusal? uses Board, Runs, Clock {
  claim Runs.begin.calls.size == 1
  claim last Runs.begin(given, _, _, _) returned refused and given == name and refused == result

  atomic Board {
    Runs.begin(name, begun_by, Board.held_probes(), Clock.monotonic())
  }
}

// Returns none if no such run is open.
pub fn show_run(name: Str) -> Outcome? uses Runs, Clock {
  claim last Runs.show(given, _) returned found and given == name and identical(found, result)

  Runs.show(name, Clock.monotonic())
}

// Returns whether the run was open. If so, it's ending until `finish_run` gives its result.
pub fn end_run(name: Str, ender: Ender) -> Bool uses Runs {
  claim Runs.end.calls.size == 1
  claim last Runs.end(given, by) returned was_open
    and given == name
    and by == ender
    and was_open == result

  Runs.end(name, ender)
}

// Returns none if this ender has no run that's ending. Taking a result and noting it are one step.
pub fn finish_run(ender: Ender, has_backlog: Bool) -> Outcome? uses Runs, Notices, Clock, Log {
  claim Runs.finish.calls.size == 1
  claim last Runs.finish(given, _, _) returned found and given == ender and identical(found, result)
  claim before Runs.finish(_, given, _) { given == has_backlog }

  // The result that's noted is the one that's returned, with the time of this call.
  claim Notices.push.calls.size == if result is none { 0 } else { 1 }
  claim before Notices.push(notice) { last Clock.now returned now and notice.at == now }
  claim before Notices.push(notice) {
    last Runs.finish returned found
      and notice.event is :run_ended(noted)
      and identical(found, some(noted))
  }

  // The output may be lost, so each result is logged too.
  claim Log.line.calls.size == if result is none { 0 } else { 1 }
  claim before logbook.run_ended(logged) {
    last Runs.finish returned found and identical(found, some(logged))
  }

  at = Clock.now()
  atomic Runs {
    ended = Runs.finish(ender, has_backlog, Clock.monotonic())
    if ended is some(outcome) {
      Notices.push(Notice { at, event: :run_ended(outcome) })
      logbook.run_ended(outcome)
    }

    ended
  }
}

fn note_change(at: Moment, take cause: Cause) {
  Notices.push(Notice { at, event: :alarm_changed(cause, Board.alarm()) })
}
