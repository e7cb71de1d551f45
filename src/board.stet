// The state that the probes' tasks and the printer share.
import tasks
import ./histogram { Count }
import ./monitor { Alarm, Monitor, Report, Verdict }

pub shared port Board = Monitor { submit, alarm, is_raised, summary }
pub shared port Changes = Backlog { push, is_empty, take_all }

pub const alarm_changed = tasks.Notify.new()

// This is a quota on memory, for when nobody is reading the output.
const max_backlog = 10_000

// The alarm was raised or cleared by this report.
pub data Change { at: Moment, probe: Text, sequence: Count, alarm: Alarm }

// The changes that haven't been printed, oldest first, and how many older ones were dropped.
pub data Backlog { waiting: Deque<Change> = Deque(), dropped: Int = 0 }

fn Backlog.push(edit self, take change: Change) {
  if @waiting.size >= max_backlog {
    _ = @waiting.pop_front()
    @dropped += 1
  }

  @waiting.push_back(change)
  alarm_changed.wake_all()
}

fn Backlog.is_empty(self) -> Bool { @waiting.is_empty() }

fn Backlog.take_all(edit self) -> Backlog { replace(edit self, Backlog {}) }

// Replacing the report, merging it and noting what it did to the alarm are one step, so each change
// is noted once, in order, and against the report that caused it.
pub fn submit(report: Report) -> Verdict {
  at = Clock.now()
  atomic Board {
    was_raised = Board.is_raised()
    verdict = Board.submit(report)
    if Board.is_raised() != was_raised {
      Changes.push(Change {
        at,
        probe: report.probe,
        sequence: report.sequence,
        alarm: Board.alarm(),
      })
    }

    verdict
  }
}
