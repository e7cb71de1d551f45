// One connection, with the lines that it has sent and the answers that it's owed.
import error
import net
import streams
import tasks
import ./board { Runs }
import ./capacity { Place, Places }
import ./connection_id { ConnectionId }
import ./intake { Intake, Member, round_began }
import ./logbook
import ./outbox { Outbox }
import ./protocol

const max_line_bytes = 256 << 10

// Probes report every few seconds, so one that's idle for this long has gone without closing.
const max_idle = 10m

// How far to look for a report behind an `end`.
const max_lookahead_bytes = 64 << 10

pub unique type Link {
  connection: net.Conn,
  place: Place,
  member: Member?,
  input: List<u8> = [],
  taken: Int = 0,  // `lines` is given a line at a time, so that the rest can still be looked at.
  lines: streams.LineReader = streams.LineReader.new(max_line_bytes),
  outbox: Outbox = Outbox(),
}

// Waits for the next connection. It joins the intake before the listener can answer a round.
pub fn accept(listener: net.Conn) -> tasks.Next<Link> {
  loop {
    awaited = Intake.awaits_listener()
    accepted = if awaited is none {
      tasks.cancel_on_wake(round_began, () => Net.accept(listener))
    } else {
      tasks.limit_waits(1ms, () => Net.accept(listener))
    }

    match take accepted {
      :ok(connection) => {
        place = Places.enter(Clock.monotonic())
        member = Intake.join(place.id)
        return :ok(Link { connection, place, member })
      }
      :timed_out => if awaited is some(round) { Intake.answer_for_listener(round) }
      :canceled => {}
      :closed | :malformed => return :done
    }

    if tasks.is_canceled() { return :done }
  }
}

pub type Received = line | long_line | nothing | ended

// Sends the answers so far, and waits for the next line. The one before must have been handled.
pub fn Link.receive(edit self) -> Received {
  @outbox.send(@connection, @place.id)
  var patience = max_idle
  loop {
    return tasks.limit_waits(patience, () => @read_line()) catch e {
      if e.cause is :long_line(..) { return :long_line }
      if tasks.is_canceled() { return :ended }

      // An engineer may wait out a long run on the connection that began it. Another can end that
      // run, so once the time is up this looks again every second.
      if e.cause is :timed_out | :stopped and Runs.has_one_begun_by(@place.id) {
        patience = 1s
        continue
      }

      logbook.connection_dropped(e)
      :ended
    }
  }
}

fn Link.read_line(edit self) -> Received fails error.Error {
  id = @place.id
  loop {
    has_line = @take_line() catch _ { return :long_line }
    if has_line { return :line }
    if Intake.awaits(id) and Net.peek(@connection) is :quiet { Intake.answer(id) }

    // The answers that were kept for a run's sake come next, once it no longer waits.
    if not @outbox.is_empty() and not Intake.awaits(id) { return :nothing }
    chunk = tasks.cancel_on_wake(round_began, () => @connection.next()) catch e {
      if e.cause is :stopped and not tasks.is_canceled() { continue }
      fail e
    }

    // This fails for a line that's cut off, whose last count may have lost digits.
    @input = chunk else return if @connection.next_line(edit @lines) { :line } else { :ended }
  }
}

// Moves to the next line if all of it has been read.
fn Link.take_line(edit self) -> Bool {
  end = min(@taken + @input[@taken..].find_or_end('\n') + 1, @input.size)
  var piece = copy @input[@taken..end]
  @taken = end
  if @taken == @input.size {
    @input = []
    @taken = 0
  }

  @lines.next_from_buffer(edit piece, ended: false)
}

pub fn Link.line(self) -> [u8] { @lines.line() }

pub fn Link.id(self) -> ConnectionId { @place.id }

pub fn Link.add_answer(edit self, answer: Str) { @outbox.add(answer) }

// This is for a connection that's waiting at an `end`, and so can't handle what follows it. Unless
// that has a report, other ends needn't wait for it.
pub fn Link.answer_round_if_no_report(edit self) {
  claim before Net.read_some(_, held, more) { held.size + more <= max_lookahead_bytes }

  if not Intake.awaits(@place.id) { return }
  @input.remove_range(0, @taken)
  @taken = 0
  loop {
    room = max_lookahead_bytes - @input.size
    if room <= 0 { return }
    if Net.read_some(@connection, edit @input, room) is :ok(0) | :closed | :broken { break }
  }

  (whole_lines, unfinished) = @input.cut_last('\n')
  if unfinished is none or not whole_lines.split('\n').any(line => protocol.may_be_report(line)) {
    Intake.answer(@place.id)
  }
}

// Sends the last answers, which no run's end waits for.
pub fn Link.close(take self) {
  @member = none
  @outbox.send(@connection, @place.id)

  // After a signal, just dropping it would reset it, and discard answers that are on their way.
  Net.close(@connection)
}
