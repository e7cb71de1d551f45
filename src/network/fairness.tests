// A probe that misbehaves doesn't hold up the others (rule 6 of NOTES.md).
import tasks
import ../board { Board }
import ../probes { Slow, ask, connect, read_until_quiet, reports, with_server }

with probes

test "a probe that never reads its answers stalls once, alone, and all its reports count" {
  // The connection has room for 455 answers exactly, or for a piece of the next as well.
  room = "accepted\n".repeat(455) + each("", "acc")
  with_server(buffer_bytes: room.size, () => {
    deaf = connect()
    deaf.add(reports(600))
    _ = tasks.sleep(29s)
    expect Board.latest["a"].sequence == 456
    expect ask("b 1 1") == "accepted"

    _ = tasks.sleep(2s)
    expect Board.latest["a"].sequence == 600

    // Once it does read, it finds the answers that fit, and no more.
    deaf.add("a 601 1\n")
    expect read_until_quiet(deaf) == room
    expect Board.latest["a"].sequence == 601
  })
}

test "a stalled connection for every probe doesn't keep out a new one" {
  with_server(() => {
    stalled = List.filled_by(256, _ => connect())
    for n, connection in stalled { connection.add("p{n} 1 1 100:") }
    expect ask("b 1 1") == "accepted"
    expect Board.latest.keys() == ["b"]
  })
}

test "a flood of reports or of nonsense doesn't hold up another probe" with Clock, Log = Slow {} {
  flood = each(reports(400), "nonsense\n".repeat(400))
  with_server(() => {
    began = Clock.monotonic()
    flooder = connect()
    flooder.add(flood)
    _ = tasks.sleep(5ms)
    expect ask("b 1 1") == "accepted"
    expect Clock.monotonic() - began < 50ms

    // The flood was still being served meanwhile, and none of it is lost.
    expect read_until_quiet(flooder).lines().size == 400
    expect Clock.monotonic() - began > 1400ms
  })
}

type Crowd = Int where 1 <= it <= 64

// The test's own task stands for the printer, and for the one that waits for a signal.
test "other tasks and a stop wait for one line, however many probes are flooding" (crowd: Crowd)
    with Clock, Log = Slow {} {
  flood = each(reports(20), "nonsense\n".repeat(20))
  var stopped_at = Clock.monotonic()
  with_server(() => {
    flooders = List.filled_by(crowd, _ => connect())
    _ = tasks.sleep(10ms)
    for flooder in flooders { flooder.add(flood) }
    for _ in 0..5 {
      began = Clock.monotonic()
      _ = tasks.sleep(1ms)
      expect Clock.monotonic() - began <= 3ms
    }

    stopped_at = Clock.monotonic()
  })

  expect Clock.monotonic() - stopped_at <= 3ms
}
