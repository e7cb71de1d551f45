// Changing the bound while the monitor runs.
import server/scenarios { close }
import ./harness { play, printed, send, stop, with_monitor }

test "a new bound raises or clears the alarm at once, and each is logged" with scenarios {
  with_monitor(process => {
    expect send("a", "a 1 1 1000:1 1015:1") == "accepted"
    expect send("a", "bound 15") == "was 10"
    expect printed(process).size == 2
    expect send("a", "bound 14") == "was 15"
    expect send("a", "bound 14") == "was 14"
    expect process.stderr().lines()[1..] == [
      "the bound is now 15, and was 10",
      "the bound is now 14, and was 15",
      "the bound is now 14, and was 14",
    ]

    expect stop(process) == 0
    expect printed(process) == [
      "ALARM raised probe=a sequence=1 min=1000 max=1015 span=15 bound=10",
      "ALARM clear was=10 min=1000 max=1015 span=15 bound=15",
      "ALARM raised was=15 min=1000 max=1015 span=15 bound=14",
      "probes=1 periods=2 width=1 p0.1=1000 p1=1000 p50=1000 p99=1015 p99.9=1015 "
        + "min=1000 max=1015 span=15 bound=14 alarm=raised",
    ]
  })
}

test "later reports and forgettings go by a new bound, even one of 0" with scenarios {
  (answers, output) = play(["bound 0", "a 1 1 1000:5", "b 1 4 1000:5", "forget b"])
  expect answers == ["was 10", "accepted", "accepted", "forgotten"]
  expect output == [
    "ALARM raised probe=b sequence=1 min=1000 max=1003 span=3 bound=0",
    "ALARM clear forgot=b min=1000 max=1000 span=0 bound=0",
    "probes=1 periods=5 width=1 p0.1=1000 p1=1000 p50=1000 p99=1000 p99.9=1000 "
      + "min=1000 max=1000 span=0 bound=0 alarm=clear",
  ]
}

test "the bound can be 2^63 - 1" with scenarios {
  top = 9223372036854775807
  (answers, output) = play(["a 1 1 0:1 {top}:1", "bound {top}", "bound {top - 1}"])
  expect answers == ["accepted", "was 10", "was {top}"]
  expect output[..output.size - 1] == [
    "ALARM raised probe=a sequence=1 min=0 max={top} span={top} bound=10",
    "ALARM clear was=10 min=0 max={top} span={top} bound={top}",
    "ALARM raised was={top} min=0 max={top} span={top} bound={top - 1}",
  ]
}

test "a new bound outlives its connection, and changes no report's answer" with scenarios {
  with_monitor(process => {
    expect send("a", "a 2 2 998:1 1002:3") == "accepted"
    expect send("engineer", "bound 4") == "was 10"
    close("engineer")
    expect send("a", "a 2 2 998:1 1002:3") == "duplicate"
    expect send("a", "a 1 1 1000:1") == "late 2"
    expect send("a", "a 3 2 1000:1 1002:3") == "accepted"
    expect stop(process) == 0
    expect printed(process) == [
      "ALARM raised was=10 min=998 max=1003 span=5 bound=4",
      "ALARM clear probe=a sequence=3 min=1000 max=1003 span=3 bound=4",
      "probes=1 periods=4 width=2 p0.1=1000 p1=1000 p50=1002 p99=1002 p99.9=1002 "
        + "min=1000 max=1003 span=3 bound=4 alarm=clear",
    ]
  })
}

test "a bad bound is refused and logged, and a probe may be called bound" with scenarios {
  bad_bound = "the bound has to be from 0 to 2^63 - 1"
  incomplete = "expected PROBE SEQUENCE WIDTH EDGE:COUNT ..."
  with_monitor(process => {
    for number in ["-1", "+5", "1.5", "20ps", "9223372036854775808"] {
      expect send("a", "bound {number}") == "refused {bad_bound}"
    }

    for line in ["bound", "Bound 20"] { expect send("a", line) == "refused {incomplete}" }
    expect send("a", "bound 1 1 1000:1") == "accepted"
    expect process.stderr().lines()[1..].map(line => copy line)
      == List.filled(5, "a line was refused: \"{bad_bound}\"")
        + List.filled(2, "a line was refused: \"{incomplete}\"")

    expect stop(process) == 0
    expect printed(process) == [
      "probes=1 periods=1 width=1 p0.1=1000 p1=1000 p50=1000 p99=1000 p99.9=1000 "
        + "min=1000 max=1000 span=0 bound=10 alarm=clear",
    ]
  })
}

test "two grades are run one after the other, each with its own bound" with scenarios {
  (answers, output) = play(
    [
      "bound 020",
      "begin loose",
      "a 1 1 1000:1 1020:1",
      "end loose",
      "bound 5",
      "begin tight",
      "a 2 1 1000:1 1006:1",
      "end tight",
    ],
    exit_code: 1,
  )

  loose = "RUN loose pass reports=1 periods=2 mean=1010.000 rms=10.000 min_from=a:1 max_from=a:1 "
    + "min=1000 max=1020 span=20 bound=20"
  tight = "RUN tight fail reports=1 periods=2 mean=1003.000 rms=3.000 min_from=a:2 max_from=a:2 "
    + "min=1000 max=1006 span=6 bound=5"
  expect answers == ["was 10", "begun", "accepted", loose, "was 20", "begun", "accepted", tight]
  expect output == [
    loose,
    "ALARM raised was=20 min=1000 max=1020 span=20 bound=5",
    tight,
    "probes=1 periods=2 width=1 p0.1=1000 p1=1000 p50=1000 p99=1006 p99.9=1006 "
      + "min=1000 max=1006 span=6 bound=5 alarm=raised",
  ]
}

test "a looser bound applies to an open run, but doesn't rescue one with a glitch" with scenarios {
  (_, output) = play(
    ["begin early", "a 1 1 1000:1 1015:1", "begin late", "bound 20", "a 2 1 1000:1 1015:1"],
    exit_code: 1,
  )

  expect output[..output.size - 1] == [
    "ALARM raised probe=a sequence=1 min=1000 max=1015 span=15 bound=10",
    "ALARM clear was=10 min=1000 max=1015 span=15 bound=20",
    "RUN early fail reports=2 periods=4 mean=1007.500 rms=7.500 min_from=a:1 max_from=a:1 "
      + "min=1000 max=1015 span=15 bound=10",
    "RUN late pass reports=1 periods=2 mean=1007.500 rms=7.500 min_from=a:2 max_from=a:2 "
      + "min=1000 max=1015 span=15 bound=20",
  ]
}
