// The answers that one connection hasn't had room for yet.
import net
import tasks
import ./connection_id { ConnectionId }
import ./intake { Intake, round_began }

const max_stall = 30s

// This is a quota on memory. It's over 900,000 answers of `accepted`.
const max_unsent_bytes = 8 << 20

pub type Outbox {
  unsent: List<u8> = [],
  moved_at: MonotonicTime = MonotonicTime.distant_past(),
  is_listening: Bool = true,
}
  // A probe that doesn't read its answers stalls only once, and no answer follows a torn one.
  claim @is_listening or @unsent.is_empty()
  claim every method { old @is_listening or not @is_listening }

pub fn Outbox.new() -> Outbox { Outbox {} }

pub fn Outbox.is_empty(self) -> Bool { @unsent.is_empty() }

// A probe may send its reports and leave without reading the answers. They still count.
pub fn Outbox.add(edit self, answer: Str) {
  if not @is_listening { return }
  if @unsent.is_empty() { @moved_at = Clock.monotonic() }
  @unsent.extend(answer)
  @unsent.push('\n')
}

// Waits until the answers have been sent, or the probe has taken none for too long. But while a
// run's end awaits this connection, they're kept for later, so that its reports can be read.
pub fn Outbox.send(edit self, connection: net.Conn, id: ConnectionId) {
  claim old @is_listening or Net.write_some never called
  claim before Net.write_some { Net.write_some never returned :closed }
  claim if Net.write_some returned :closed { not @is_listening }

  while not @unsent.is_empty() {
    :sent(size) = Net.write_some(connection, @unsent) else return @give_up()
    if size == @unsent.size {
      @unsent = []
      return
    }

    @unsent.remove_range(0, size)
    if size > 0 { @moved_at = Clock.monotonic() }
    if Intake.awaits(id) and @unsent.size < max_unsent_bytes { return }

    patience = @moved_at + max_stall - Clock.monotonic()
    if patience <= 0s { return @give_up() }
    waited = tasks.cancel_on_wake(round_began, () => {
      tasks.limit_waits(patience, () => Net.wait_for_any([], [connection.id()]))
    })

    if waited is :timed_out | :malformed or tasks.is_canceled() { return @give_up() }
  }
}

fn Outbox.give_up(edit self) {
  @is_listening = false
  @unsent = []
}
