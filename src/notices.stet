// The changes of the alarm and the runs' results that are waiting for the printer.
import tasks
import ./histogram { Count, Picoseconds }
import ./monitor { Alarm }
import ./outcome { Outcome }

pub shared port Notices = NoticeQueue { push, is_empty, take_all }

pub const notice_added = tasks.Notify.new()

// This is a quota on memory, for when nobody is reading the output.
const max_notices = 10_000

// Something to print, and when it happened.
pub data Notice { at: Moment, event: Event }

pub type Event = alarm_changed(Cause, Alarm) | run_ended(Outcome)

pub type Cause =
  | report(probe: Text, sequence: Count)
  | forgetting(probe: Text)
  | new_bound(was: Picoseconds)

// The notices that haven't been printed, oldest first, and how many older ones were dropped.
pub type NoticeQueue {
  pub readonly waiting: Deque<Notice> = Deque(),
  pub readonly dropped: Int = 0,
}
  claim @waiting.size <= max_notices
  claim @dropped == 0 or @dropped > 0 and @waiting.size == max_notices

pub fn NoticeQueue.new() -> NoticeQueue {
  claim result.waiting.is_empty()

  NoticeQueue {}
}

fn NoticeQueue.push(edit self, take notice: Notice) {
  claim @waiting.items()
    == if old @waiting.size < max_notices {
      (old @waiting).items() + [notice]
    } else {
      (old @waiting).items()[1..] + [notice]
    }

  // No notice goes missing without being counted.
  claim @dropped + @waiting.size == old @dropped + old @waiting.size + 1

  if @waiting.size >= max_notices {
    _ = @waiting.pop_front()
    @dropped += 1
  }

  @waiting.push_back(notice)
  notice_added.wake_all()
}

fn NoticeQueue.is_empty(self) -> Bool { @waiting.is_empty() }

fn NoticeQueue.take_all(edit self) -> NoticeQueue {
  claim identical(result, old self) and @waiting.is_empty() and @dropped == 0

  replace(edit self, NoticeQueue {})
}
