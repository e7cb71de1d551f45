// What a connection may send, and when it's closed.
import server/scenarios { close, wait, write_bytes }
import ./harness { is_closed, printed, send, steady_figures, stop, with_monitor }

test "half a report holds nobody up, and isn't counted when its probe dies" with scenarios {
  with_monitor(_ => {
    _ = write_bytes("a", "a 1 1 100:1", 10ms)
    expect send("b", "b 1 1 100:1") == "accepted"
    close("a")
    expect send("a", "a 1 1 100:12") == "accepted"
  })
}

test "a line that's cut off is logged, and no run misses it" with scenarios {
  with_monitor("--every 1h", process => {
    expect send("a", "begin r") == "begun"
    expect send("a", "a 1 1 1000:5") == "accepted"
    _ = write_bytes("other", "a 2 1 1060:1", 10ms)
    close("other")
    wait(10ms)
    expect stop(process) == 0
    expect printed(process)[0] == "RUN r pass {steady_figures(1)}"
    log = process.stderr()
    expect log.lines().count(line => line.starts_with("a probe's connection was dropped: ")) == 1
  })
}

test "a line over 256 KiB with its newline is refused, and the next one is read" with scenarios {
  with_monitor(process => {
    expect send("a", "a 1 1".pad_end((256 << 10) - 1)) == "accepted"
    expect send("a", "a 2 1".pad_end(256 << 10)) == "refused the line is too long"
    expect send("a", "a 2 1") == "accepted"
    expect process.stderr().lines()[1..] == [`a line was refused: "the line is too long"`]
  })
}

test "a very long line gets one answer, and its tail isn't taken for a report" with scenarios {
  with_monitor(_ => {
    reply = write_bytes("a", "{" ".repeat(600 << 10)}a 5 1\na 1 1\n", 1s)
    expect reply.bytes() == "refused the line is too long\naccepted\n".bytes
  })
}

test "a web page can't clear the alarm by posting lines" with scenarios {
  with_monitor(process => {
    expect send("a", "a 1 1 100:1 200:1") == "accepted"
    head = "POST / HTTP/1.1\r\nHost: 127.0.0.1:8090\r\nContent-Type: text/plain\r\n\r\n"
    reply = write_bytes("browser", "{head}a 9 1\nforget a\nbound 100\n", 1s)
    expect printed(process) == ["ALARM raised probe=a sequence=1 min=100 max=200 span=100 bound=10"]
    expect reply.is_closed()
    expect process.stderr().contains("a connection was closed, since it sent an HTTP request")
    expect send("a", "a 2 1") == "accepted"
  })
}

test "a connection that's idle for ten minutes is closed" with scenarios {
  with_monitor(_ => {
    expect send("a", "a 1 1") == "accepted"
    wait(9m)
    expect not is_closed("a")
    wait(2m)
    expect is_closed("a")
  })
}

test "a line that trickles in doesn't keep its connection open" with scenarios {
  with_monitor(_ => {
    expect send("a", "a 1 1") == "accepted"
    for _ in 0..3 {
      wait(3m)
      expect not write_bytes("a", "a", 10ms).is_closed()
    }

    wait(2m)
    expect is_closed("a")
  })
}

test "an engineer's connection lasts as long as the run that it began" with scenarios {
  set_time_limit(120s)
  with_monitor("--every 10m", process => {
    expect send("first", "begin r") == "begun"
    expect send("second", "show r") == "RUN r incomplete reports=0 periods=0 bound=10"
    for sequence in 1..=720 {
      expect send("third", "a {sequence} 1 1000:5") == "accepted"
      wait(4.9s)  // A send takes another 100 ms.
      if sequence is 118 | 122 { expect is_closed("second") == (sequence == 122) }
    }

    expect not is_closed("first")
    expect send("first", "end r") == "RUN r pass {steady_figures(720)}"
    wait(9m + 55s)
    expect not is_closed("first")
    wait(10s)
    expect is_closed("first")
    expect stop(process) == 0
  })
}
