// Tells a run's end when the reports that have been delivered have been handled (see ending.stet).
//
// Each wait for that begins a round. A connection answers it when it next finds that it has no
// report left, and the listener when it finds that no connection is waiting to be accepted.
import tasks
import ./capacity { Places }
import ./connection_id { ConnectionId }

pub const max_wait = 2s

// This interrupts the waits of the listener and the connections.
pub const round_began = tasks.Notify.new()

// This has the ends that are waiting look again.
pub const progress = tasks.Notify.new()

pub shared port Intake = Rounds {
  begin,
  join,
  leave,
  awaits,
  answer,
  awaits_listener,
  answer_for_listener,
  is_answered,
}

pub type Round = Int

// An answer to a round is also one to those before it, so only each one's latest is kept.
pub type Rounds {
  latest: Round = 0,
  deadline: MonotonicTime = MonotonicTime.distant_past(),
  listener: Round = 0,
  connections: Map<ConnectionId, Round> = Map(),
}

pub fn Rounds.new() -> Rounds { Rounds {} }

fn Rounds.begin(edit self) -> Round {
  @latest += 1
  @deadline = Clock.monotonic() + max_wait
  round_began.wake_all()
  progress.wake_all()
  @latest
}

// Each connection holds one for as long as it's read.
pub unique type Member { pub readonly id: ConnectionId } cleanup Intake.leave(id)

// It may have been waiting, with its reports, ever since the listener last found nobody.
fn Rounds.join(edit self, id: ConnectionId) -> Member {
  @connections[id] = @listener
  Member { id }
}

fn Rounds.leave(edit self, id: ConnectionId) {
  _ = @connections.swap_remove(id)
  progress.wake_all()
}

fn Rounds.is_open_after(self, answered: Round) -> Bool {
  answered < @latest and Clock.monotonic() < @deadline
}

fn Rounds.awaits(self, id: ConnectionId) -> Bool {
  @connections.get(id) is some(answered) and @is_open_after(answered)
}

// The caller mustn't have waited since it found that it had no report left.
fn Rounds.answer(edit self, id: ConnectionId) {
  @connections[id] = @latest
  progress.wake_all()
}

fn Rounds.awaits_listener(self) -> Round? {
  if @is_open_after(@listener) { @latest } else { none }
}

fn Rounds.answer_for_listener(edit self, round: Round) {
  @listener = round
  progress.wake_all()
}

// A full monitor accepts nothing. And what follows an `end` on its own connection came after it.
fn Rounds.is_answered(self, round: Round, is_full: Bool, ender: ConnectionId?) -> Bool {
  (is_full or @listener >= round)
    and @connections.all((id, answered) => answered >= round or ender == id)
}

// Whether the reports that had been delivered when the round began have all been handled. `ender`
// is the connection whose `end` began it, unless the monitor's stop did.
pub fn is_caught_up(round: Round, ender: ConnectionId?) -> Bool {
  Intake.is_answered(round, Places.is_full(), ender)
}
