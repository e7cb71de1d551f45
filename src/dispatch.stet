// Carries out one line, whether it's a report, a command or neither.
import ./board { Runs }
import ./connection_id { ConnectionId }
import ./logbook { Subject }
import ./protocol { Command, Malformed }

// An `end` takes effect at once. Its result waits for other lines, and so is left to ending.stet.
pub type Reply = answer(Text) | ending

pub fn handle_line(line: [u8], id: ConnectionId) -> Reply {
  // A command is carried out once, and only by a line that asks for it.
  claim protocol.parse_command.calls.size == 1 and protocol.parse_command(line) called
  claim obey.calls.size == if protocol.parse_command returned some(_) { 1 } else { 0 }
  claim before obey(given) {
    last protocol.parse_command returned parsed and parsed is some(command) and given == command
  }

  claim obey called or board.forget never called and board.begin_run never called
  claim obey called or board.set_bound never called and board.end_run never called
  claim obey called or result is :answer(_)

  // Any other line is submitted once, as it was parsed, unless it's malformed.
  claim protocol.parse_report.calls.size == if protocol.parse_command returned none { 1 } else { 0 }
  claim before protocol.parse_report(given) { given == line }
  claim board.submit.calls.size == if protocol.parse_report returned _ { 1 } else { 0 }
  claim before board.submit(given) {
    last protocol.parse_report returned parsed and identical(given, parsed)
  }

  // The runs hear of it exactly if it's malformed, and long enough to have had a bucket.
  claim Runs.lose_report.calls.size
    == if protocol.parse_report failed _ and line.words().remaining().size >= 4 { 1 } else { 0 }

  // The sender is told what really became of it.
  claim every board.submit returned receipt { result == :answer(protocol.answer(receipt)) }
  claim every obey returned reply { result == reply }
  claim every protocol.parse_report failed problem {
    result == :answer(protocol.refusal(problem.message))
  }

  claim every protocol.parse_command failed problem {
    result == :answer(protocol.refusal(problem.message))
  }

  // No report is ignored, probe forgotten or bound set in silence, and every refusal is logged.
  claim Log.line.calls.size
    == if board.submit returned :accepted
        or board.submit returned :duplicate
        or board.forget returned false
        or board.begin_run returned none
        or board.show_run called
        or board.end_run called {
          0
        } else {
          1
        }

  parsed_command = protocol.parse_command(line) catch problem {
    return :answer(refuse(:line, problem))
  }

  if parsed_command is some(command) { return obey(command, id) }

  report = protocol.parse_report(line) catch problem {
    if not protocol.could_hide_glitch(line) { return :answer(refuse(:line, problem)) }
    subject: Subject = if protocol.parse_probe(line) is some(probe) {
      :line_from(probe)
    } else {
      :line
    }

    return :answer(lose_report(subject, problem))
  }

  receipt = board.submit(report)
  logbook.judged(report, receipt)
  :answer(protocol.answer(receipt))
}

fn obey(command: Command, id: ConnectionId) -> Reply {
  // Only the command that was given is carried out, once and on that name or number.
  claim board.submit never called
  claim board.forget.calls.size == if command is :forget(_) { 1 } else { 0 }
  claim board.begin_run.calls.size == if command is :begin(_) { 1 } else { 0 }
  claim board.show_run.calls.size == if command is :show(_) { 1 } else { 0 }
  claim board.end_run.calls.size == if command is :end(_) { 1 } else { 0 }
  claim board.set_bound.calls.size == if command is :bound(_) { 1 } else { 0 }
  claim before board.forget(given) { command is :forget(name) and given == name }
  claim before board.begin_run(given) { command is :begin(name) and given == name }
  claim before board.show_run(given) { command is :show(name) and given == name }
  claim before board.end_run(given, ender) {
    command is :end(name) and given == name and ender == :connection(id)
  }

  claim before board.set_bound(given) { command == :bound(given) }

  // The sender is told what really became of it.
  claim every board.forget returned was_held { result == :answer(protocol.forget_answer(was_held)) }
  claim every board.begin_run returned refused { result == :answer(protocol.begin_answer(refused)) }
  claim every board.show_run returned found { result == :answer(protocol.outcome_answer(found)) }
  claim every board.set_bound returned was { result == :answer(protocol.bound_answer(was)) }
  claim every board.end_run returned was_open {
    result == if was_open { Reply.ending } else { :answer(protocol.outcome_answer(none)) }
  }

  answer = match command {
    :forget(name) => {
      was_held = board.forget(name)
      if was_held { logbook.forgotten(name) }
      protocol.forget_answer(was_held)
    }
    :begin(name) => {
      refused = board.begin_run(name, id)
      if refused is some(reason) { logbook.refused(:run(name), reason.message) }
      protocol.begin_answer(refused)
    }
    :show(name) => protocol.outcome_answer(board.show_run(name))
    :end(name) => {
      if board.end_run(name, :connection(id)) { return :ending }
      protocol.outcome_answer(none)
    }
    :bound(bound) => {
      was = board.set_bound(bound)
      logbook.new_bound(bound, was)
      protocol.bound_answer(was)
    }
  }

  :answer(answer)
}

// An overlong line is never read whole, so it may have been anything.
pub fn refuse_overlong_line() -> Text { lose_report(:line, :too_long) }

// Refuses a line that may have held a glitch.
fn lose_report(subject: Subject, problem: Malformed) -> Text {
  Runs.lose_report()
  refuse(subject, problem)
}

fn refuse(subject: Subject, problem: Malformed) -> Text {
  logbook.refused(subject, problem.message)
  protocol.refusal(problem.message)
}
