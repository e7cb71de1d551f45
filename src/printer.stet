// Writes standard output. Only this task does, so a slow reader never holds up a probe.
import io
import tasks
import time
import ./board { Board }
import ./monitor { Alarm, Summary }
import ./percentiles { Permille }

// Jitter shows in both tails.
const shares: List<Permille> = [1, 10, 500, 990, 999]

// Runs until it's canceled, or fails if the output can't be written.
pub fn run(interval: Duration) {
  while tasks.sleep(interval) is :woke { io.write_stdout(current_summary()) }
}

fn current_summary() -> Text {
  stamped(Clock.now(), describe_summary(Board.summary(shares)))
}

fn stamped(at: Moment, line: Str) -> Text { "{time.format_ms(at)} {line}\n" }

fn describe_summary(summary: Summary) -> Text {
  var line = "probes={summary.probes} periods={summary.periods} width={summary.width}"
  if summary.percentiles is some(edges) {
    for at, share in shares { line.add(" p{F64(share) / 10.0}={edges[at]}") }
  }

  "{line} {describe_spread(summary.alarm)} alarm={state(summary.alarm)}"
}

fn describe_spread(alarm: Alarm) -> Text {
  extent = alarm.extent else return "bound={alarm.bound}"
  "min={extent.lowest} max={extent.highest} span={extent.span()} bound={alarm.bound}"
}

fn state(alarm: Alarm) -> Str {
  if alarm.is_raised { "raised" } else { "clear" }
}
