// Writes standard output. Only this task does, so a slow reader never holds up a probe.
import io
import tasks
import time
import ./board { Board }
import ./monitor { Alarm, Summary }
import ./notices { Cause, Event, NoticeQueue, Notices, notice_added }
import ./percentiles { Permille }
import ./protocol

// Jitter shows in both tails.
const shares: List<Permille> = [1, 10, 500, 990, 999]

// Runs until it's canceled, or fails if the output can't be written.
pub fn run(interval: Duration) {
  var summary_due = Clock.monotonic() + interval
  loop {
    _ = notice_added.wait_until(summary_due - Clock.monotonic(), () => not Notices.is_empty())
    if tasks.is_canceled() { return }

    // Nothing waits between taking the notices and the summary, so the two agree.
    var output = describe_notices(Notices.take_all())
    if Clock.monotonic() >= summary_due {
      output.add(current_summary())
      summary_due = Clock.monotonic() + interval
    }

    write(output)
  }
}

// Prints what's left once the probes' tasks have ended.
pub fn finish() {
  write(describe_notices(Notices.take_all()) + current_summary())
}

// A signal mustn't cancel this, since the notices in it have already left the queue.
fn write(output: Str) {
  as_cleanup(() => {
    // The log may share this pipe, which only keeps short writes whole.
    for line in output.lines() { io.write_stdout("{line}\n") }
  })
}

fn current_summary() -> Text {
  stamped(Clock.now(), describe_summary(Board.summary(shares)))
}

fn stamped(at: Moment, line: Str) -> Text { "{time.format_ms(at)} {line}\n" }

// A notice may be printed long after it happened, so this mustn't read the clock.
fn describe_notices(queue: NoticeQueue) -> Text uses nothing {
  var lines = ""
  if queue.dropped > 0 {
    lines.add(stamped(queue.waiting[0].at, "ALARM changes dropped={queue.dropped}"))
  }

  for notice in queue.waiting { lines.add(stamped(notice.at, describe_event(notice.event))) }
  lines
}

fn describe_event(event: Event) -> Text {
  match event {
    :alarm_changed(cause, alarm) =>
      "ALARM {state(alarm)} {describe_cause(cause)} {describe_spread(alarm)}"
    :run_ended(outcome) => protocol.describe_outcome(outcome)
  }
}

fn describe_cause(cause: Cause) -> Text {
  match cause {
    :report(probe, sequence) => "probe={probe} sequence={sequence}"
    :forgetting(probe) => "forgot={probe}"
    :new_bound(was) => "was={was}"
  }
}

fn describe_summary(summary: Summary) -> Text {
  var line = "probes={summary.probes} periods={summary.periods} width={summary.width}"
  if summary.percentiles is some(edges) {
    for at, share in shares { line.add(" p{F64(share) / 10.0}={edges[at]}") }
  }

  "{line} {describe_spread(summary.alarm)} alarm={state(summary.alarm)}"
}

fn describe_spread(alarm: Alarm) -> Text {
  spread = alarm.spread else return "bound={alarm.bound}"
  "min={spread.min} max={spread.max} span={spread.span()} bound={alarm.bound}"
}

fn state(alarm: Alarm) -> Str {
  if alarm.is_raised { "raised" } else { "clear" }
}
