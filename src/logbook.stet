// Words what the monitor logs while it serves.
must not panic

import error
import ./histogram { Count, Picoseconds }
import ./monitor { Receipt, Report }
import ./outcome { Outcome }
import ./protocol

// What can be refused.
pub type Subject =
  | line
  | line_from(probe: Str)
  | report(probe: Str, sequence: Count)
  | run(name: Str)

pub fn refused(subject: Subject, reason: Str) {
  Log.line("{describe(subject)} was refused: {reason}")
}

fn describe(subject: Subject) -> LogLine {
  match subject {
    :line => "a line"
    :line_from(probe) => "a line from probe {probe}"
    :report(probe, sequence) => "report {sequence} of {probe}"
    :run(name) => "run {name}"
  }
}

// A probe that restarts its numbering is late from then on, which its engineer needs to see.
pub fn judged(report: Report, receipt: Receipt) {
  match receipt {
    :accepted | :duplicate => {}
    :late(latest) => Log.line("report {report.sequence} of {report.probe} came after {latest}")
    :refused(reason) => refused(:report(report.probe, report.sequence), reason.message)
  }
}

pub fn forgotten(probe: Str) { Log.line("probe {probe} was forgotten") }

pub fn new_bound(bound: Picoseconds, was: Picoseconds) {
  Log.line("the bound is now {bound}, and was {was}")
}

pub fn run_ended(outcome: Outcome) { Log.line(outcome_line(outcome)) }

// The log would quote a result, or a name of over 63 bytes, and cut it off at 1,000, so
// it's added a character at a time. One that no name can have would still be quoted.
fn outcome_line(outcome: Outcome) -> LogLine {
  var line: LogLine = ""
  for c in protocol.describe_outcome(outcome).chars {
    line.add(match c {
      ' ' => " "
      '=' => "="
      ',' => ","
      else => any_unquoted_line("{c}")
    })
  }

  line
}

pub fn monitor_full(connections: Int) {
  Log.line(
    "the monitor is full: it's serving all the connections that it can, which is {connections}"
  )
}

pub fn connection_dropped(cause: error.Error) {
  Log.line("a probe's connection was dropped: {cause}")
}

pub fn http_request() {
  Log.line("a connection was closed, since it sent an HTTP request")
}
