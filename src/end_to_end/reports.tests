// A report's answer and its log line, and forgetting a probe.
import tasks
import server/scenarios { close, write_bytes }
import ./harness { play, printed, send, with_monitor }

// Sends three reports, then reconnects and sends them all again, as a probe that missed its answers
// would.
fn report_twice(probe: Str) -> List<Text> {
  lines = ["{probe} 1 1 100:5", "{probe} 2 4 100:3 120:1", "{probe} 3 3 99:1 102:7"]
  answers = lines.map(line => send(probe, line))
  close(probe)
  answers + lines.map(line => send(probe, line))
}

test "a probe is known by its name, on any connection" with scenarios {
  with_monitor(_ => {
    expect send("first", "a 2 1 100:5") == "accepted"
    close("first")
    expect send("second", "a 2 1 100:5") == "duplicate"
    expect send("second", "a 1 1 100:9") == "late 2"
    expect send("second", "b 1 1 100:9\r") == "accepted"
  })
}

test "probes that report and reconnect at the same time are each counted once" with scenarios {
  with_monitor(process => {
    answers = simulate(only: [], () => tasks.map(["a", "b", "c"], probe => report_twice(probe)))
    for each_probe in answers {
      expect each_probe == ["accepted", "accepted", "accepted", "late 3", "late 3", "duplicate"]
    }

    process.signal(:term)
    expect process.wait_for_exit(10s) == 0
    expect printed(process).last()
      == "probes=3 periods=24 width=3 p0.1=99 p1=99 p50=102 p99=102 p99.9=102 "
        + "min=99 max=104 span=5 bound=10 alarm=clear"
  })
}

test "late and refused reports are logged with their probe's name, and no others are"
    with scenarios {
  with_monitor(process => {
    expect send("a", "a 7 1 100:5") == "accepted"
    expect send("a", "a 7 1 100:5") == "duplicate"
    expect send("a", "a 1 1 100:5") == "late 7"
    expect send("a", "a 7 2 100:5") == "refused a different report already has this sequence number"
    expect send("a", "b 3 1 100:{Int.max_value()}")
      == "refused the merged counts would be too large"
    _ = write_bytes("a", List.filled_by(255, n => "p{n} 1 1\n").join(""), 1s)
    expect send("a", "extra 4 1") == "refused there are too many probes"
    expect process.stderr().lines() == [
      "listening on 127.0.0.1:8090",
      "report 1 of a came after 7",
      `report 7 of a was refused: "a different report already has this sequence number"`,
      `report 3 of b was refused: "the merged counts would be too large"`,
      `report 4 of extra was refused: "there are too many probes"`,
    ]
  })
}

test "a bad line is refused and logged, and a blank one is skipped" with scenarios {
  with_monitor(process => {
    expect send("a", "a 1 4 10:1") == "refused an edge isn't a multiple of the width"
    expect send("a", "\n \na 1 4 12:1") == "accepted"
    expect process.stderr().contains("an edge isn't a multiple of the width")
  })
}

test "a stuck probe can be forgotten, and then it starts afresh" with scenarios {
  (answers, output) = play([
    "a 9999999999 1 1000:5 1040:5",
    "a 1 1 1000:5",
    "forget a",
    "forget a",
    "a 1 1 1000:5",
    "forget a/b",
    "forget 1 1 1002:1",
  ])

  expect answers == [
    "accepted",
    "late 9999999999",
    "forgotten",
    "unknown",
    "accepted",
    "refused a name has to be up to 100 letters, digits, dots, underscores and hyphens",
    "accepted",
  ]

  expect output == [
    "ALARM raised probe=a sequence=9999999999 min=1000 max=1040 span=40 bound=10",
    "ALARM clear forgot=a bound=10",
    "probes=2 periods=6 width=1 p0.1=1000 p1=1000 p50=1000 p99=1002 p99.9=1002 "
      + "min=1000 max=1002 span=2 bound=10 alarm=clear",
  ]
}

test "a forgotten probe and a bad name are logged, and an unknown probe isn't" with scenarios {
  with_monitor(process => {
    expect send("a", "osc-1 1 1") == "accepted"
    expect send("engineer", "forget osc-1\r") == "forgotten"
    expect send("engineer", "forget osc-1") == "unknown"
    expect send("engineer", "forget a/b") == send("a", "a/b 1 1")
    bad_name = "a name has to be up to 100 letters, digits, dots, underscores and hyphens"
    expect process.stderr().lines()[1..] == [
      "probe osc-1 was forgotten",
      "a line was refused: \"{bad_name}\"",
      "a line was refused: \"{bad_name}\"",
    ]
  })
}
