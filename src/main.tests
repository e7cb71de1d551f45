// These tests run the real main on a simulated machine.
import unix
import server/scenarios { close, run_command, wait }
import ./end_to_end/harness { play, printed, send, steady_figures, stop, with_monitor }

test "a run fails for a glitch that the alarm has forgotten" with scenarios {
  (answers, output) = play(
    [
      "begin soak",
      "a 1 1 999:25 1000:50 1001:25",
      "a 2 1 1000:99 1060:1",
      "a 3 1 1000:100",
      "end soak",
      "end soak",
    ],
    exit_code: 1,
  )

  outcome = "RUN soak fail reports=3 periods=300 mean=1000.200 rms=3.482 min_from=a:1 max_from=a:2 "
    + "min=999 max=1060 span=61 bound=10"
  expect answers == ["begun", "accepted", "accepted", "accepted", outcome, "unknown"]
  expect output == [
    "ALARM raised probe=a sequence=2 min=1000 max=1060 span=60 bound=10",
    "ALARM clear probe=a sequence=3 min=1000 max=1000 span=0 bound=10",
    outcome,
    "probes=1 periods=100 width=1 p0.1=1000 p1=1000 p50=1000 p99=1000 p99.9=1000 "
      + "min=1000 max=1000 span=0 bound=10 alarm=clear",
  ]
}

test "a run ignores the previous oscillator, duplicates and the alarm" with scenarios {
  (answers, output) = play([
    "a 1 1 1200:5",
    "b 1 1 1200:5",
    "begin r",
    "a 1 1 1200:5",
    "a 2 2 998:10 1000:80 1002:10",
    "b 2 4 1000:99 1004:1",
    "b 2 4 1000:99 1004:1",
    "end r",
  ])

  outcome = "RUN r pass reports=2 periods=200 mean=1001.020 rms=0.866 min_from=a:2 max_from=b:2 "
    + "min=998 max=1007 span=9 bound=10"
  expect answers
    == ["accepted", "accepted", "begun", "duplicate", "accepted", "accepted", "duplicate", outcome]
  expect output == [
    "ALARM raised probe=a sequence=2 min=998 max=1201 span=203 bound=10",
    outcome,
    "probes=2 periods=200 width=4 p0.1=996 p1=996 p50=1000 p99=1000 p99.9=1004 "
      + "min=996 max=1007 span=11 bound=10 alarm=raised",
  ]
}

test "late and refused reports widen a run's span, and a malformed line doesn't" with scenarios {
  (answers, output) = play(
    [
      "begin r",
      "a 2 1 1000:1999 1001:1",
      "a 2 1 990:1 991:x",
      "a 2 1 995:1",
      "show r",
      "a 1 1 1006:1",
      "end r",
    ],
    exit_code: 1,
  )

  counted = "reports=1 periods=2000 mean=1000.001 rms=0.022"
  outcome = "RUN r fail {counted} min_from=a:2 max_from=a:1 min=995 max=1006 span=11 bound=10"
    + " missed=malformed"
  expect answers == [
    "begun",
    "accepted",
    "refused a bucket has to be EDGE:COUNT, each from 0 to 2^63 - 1",
    "refused a different report already has this sequence number",
    "RUN r incomplete {counted} min_from=a:2 max_from=a:2 min=995 max=1001 span=6 bound=10"
      + " missed=malformed",
    "late 2",
    outcome,
  ]

  expect output[..output.size - 1] == [outcome]
}

test "a malformed report leaves the open runs incomplete, and the log names its probe"
    with scenarios {
  misaligned = "an edge isn't a multiple of the width"
  with_monitor(process => {
    for (line, answer) in [
      ("begin r", "begun"),
      ("a 1 1 1000:5", "accepted"),
      ("b 1 4 1002:5 1062:5", "refused an edge isn't a multiple of the width"),
      ("forget b", "unknown"),
      ("begin s", "begun"),
      ("a 2 1 1000:5", "accepted"),
    ] {
      expect send("a", line) == answer
    }

    expect send("a", "end s") == "RUN s pass {steady_figures(1).replace("a:1", "a:2")}"
    expect send("a", "show r") == "RUN r incomplete {steady_figures(2)} missed=malformed"
    expect send("a", "a 3 1 1011:5") == "accepted"
    expect send("a", "end r")
      == "RUN r fail reports=3 periods=15 mean=1003.667 rms=5.185 min_from=a:1 max_from=a:3 "
        + "min=1000 max=1011 span=11 bound=10 missed=malformed"
    expect process.stderr().lines()[1] == "a line from probe b was refused: \"{misaligned}\""
    expect stop(process) == 1
  })
}

test "a mistyped command leaves a run alone, but an overlong line doesn't" with scenarios {
  (answers, _) = play(
    [
      "begin r",
      "a 1 1 1000:5",
      "shwo r",
      "bound 10 ps",
      "begin a/b",
      "show r",
      "x".repeat(300_000),
      "end r",
    ],
    exit_code: 1,
  )

  expect answers[2..5].all(answer => answer.starts_with("refused "))
  expect answers[5..] == [
    "RUN r pass {steady_figures(1)}",
    "refused the line is too long",
    "RUN r incomplete {steady_figures(1)} missed=malformed",
  ]
}

test "a held probe with no periods leaves a run incomplete until it's forgotten" with scenarios {
  (answers, _) = play([
    "b 1 1 1000:1",
    "B 1 1 1000:1",
    "begin r",
    "show r",
    "a 1 1 1000:1 1010:1",
    "b 2 1",
    "show r",
    "forget b",
    "forget B",
    "forget a",
    "end r",
  ])

  figures = "reports=2 periods=2 mean=1005.000 rms=5.000 min_from=a:1 max_from=a:1 "
    + "min=1000 max=1010 span=10 bound=10"
  expect answers.filter(answer => answer.starts_with("RUN ")) == [
    "RUN r incomplete reports=0 periods=0 bound=10 silent=B,b",
    "RUN r incomplete {figures} silent=B,b",
    "RUN r pass {figures}",
  ]
}

test "a probe that pauses for longer than --silence leaves a run incomplete" with scenarios {
  (option, grade, silent, exit_code) =
    each(("--silence 1s", "incomplete", " silent=b", 1), ("", "pass", "", 0))
  with_monitor(option, process => {
    expect send("a", "begin r") == "begun"
    for probe in ["a", "b"] { expect send("a", "{probe} 1 1 1000:1") == "accepted" }
    for sequence in 2..=7 {
      wait(150ms)  // A send takes another 100 ms.
      expect send("a", "a {sequence} 1 1000:1") == "accepted"
    }

    for line in ["b 2 1 1000:1", "c 1 1 1000:1"] { expect send("a", line) == "accepted" }
    expect send("a", "end r")
      == "RUN r {grade} reports=10 periods=10 mean=1000.000 rms=0.000 min_from=a:1 max_from=a:1 "
        + "min=1000 max=1000 span=0 bound=10{silent}"
    expect stop(process) == exit_code
  })
}

test "a probe that dies is silent after 30 seconds, counting from no earlier than the run"
    with scenarios {
  with_monitor(process => {
    expect send("a", "a 1 1 5:1") == "accepted"
    wait(1m)
    expect send("a", "begin r") == "begun"
    wait(29s)
    expect send("a", "a 2 1 5:1") == "accepted"
    wait(29.5s)
    expect send("a", "show r").starts_with("RUN r pass ")
    wait(0.5s)
    expect stop(process) == 1
    expect printed(process).last_items(2)[0].ends_with(" bound=10 missed=gap silent=a")
  })
}

test "a run that goes too long without a period has missed a gap, whichever probes are held"
    with scenarios {
  figures = steady_figures(1)
  with_monitor("--silence 500ms", process => {
    expect send("a", "begin r") == "begun"
    wait(1s)
    expect send("a", "begin s") == "begun"
    expect send("a", "a 1 1 1000:5") == "accepted"
    expect send("a", "end r") == "RUN r incomplete {figures} missed=gap"
    expect send("a", "show s") == "RUN s pass {figures}"
    wait(1s)
    expect send("a", "a 2 1 1000:x").starts_with("refused ")
    expect send("a", "show s") == "RUN s incomplete {figures} missed=gap,malformed silent=a"
    expect send("a", "forget a") == "forgotten"
    expect send("a", "end s") == "RUN s incomplete {figures} missed=gap,malformed"
    expect stop(process) == 1
  })
}

test "a run's totals are exact past 2^63 - 1" with scenarios {
  (answers, output) = play([
    "begin r",
    "a 1 1 9223372036854775797:9223372036854775807",
    "a 2 10 9223372036854775800:9223372036854775807",
    "end r",
  ])

  outcome = "RUN r pass reports=2 periods=18446744073709551614 mean=9223372036854775800.250 "
    + "rms=3.250 min_from=a:1 max_from=a:2 min=9223372036854775797 max=9223372036854775807 "
    + "span=10 bound=10"
  expect answers == ["begun", "accepted", "accepted", outcome]
  expect output[..output.size - 1] == [outcome]
}

test "runs overlap and outlive their connections, and a signal ends them" with scenarios {
  signal = each(unix.SignalKind.int, :term, :hup)
  cold = "RUN cold pass reports=1 periods=2 mean=1001.000 rms=1.000 min_from=a:1 max_from=a:1 "
    + "min=1000 max=1002 span=2 bound=10"
  with_monitor(process => {
    for (line, answer) in [
      ("begin whole", "begun"),
      ("begin cold", "begun"),
      ("a 1 1 1000:1 1002:1", "accepted"),
      ("end cold", cold[..]),
      ("begin hot", "begun"),
      ("a 2 1 1020:1 1022:1", "accepted"),
    ] {
      expect send("brief", line) == answer
      close("brief")
    }

    process.signal(signal)
    expect process.wait_for_exit(1s) == 1
    expect printed(process) == [
      cold,
      "RUN whole fail reports=2 periods=4 mean=1011.000 rms=10.050 min_from=a:1 max_from=a:2 "
        + "min=1000 max=1022 span=22 bound=10",
      "RUN hot pass reports=1 periods=2 mean=1021.000 rms=1.000 min_from=a:2 max_from=a:2 "
        + "min=1020 max=1022 span=2 bound=10",
      "probes=1 periods=2 width=1 p0.1=1020 p1=1020 p50=1020 p99=1022 p99.9=1022 "
        + "min=1020 max=1022 span=2 bound=10 alarm=clear",
    ]
  })
}

test "sixteen runs can be open, and one that didn't pass sets the exit code for good"
    with scenarios {
  bad_name = "a name has to be up to 100 letters, digits, dots, underscores and hyphens"
  passed = "pass reports=1 periods=1 mean=1000.000 rms=0.000 min_from=end:1 max_from=end:1 "
    + "min=1000 max=1000 span=0 bound=10"
  with_monitor(process => {
    for n in 1..=16 { expect send("a", "begin r{n}") == "begun" }
    expect send("a", "begin r17") == "refused there are too many open runs"
    expect send("a", "begin r1") == "refused that run is already open"
    expect send("a", "show a/b") == "refused {bad_name}"
    expect send("a", "show r17") == "unknown"
    expect send("a", "end r1") == "RUN r1 incomplete reports=0 periods=0 bound=10"
    expect send("a", "begin r1") == "begun"
    expect send("a", "end 1 1 1000:1") == "accepted"
    expect send("a", "show r1") == "RUN r1 {passed}"
    expect process.stderr().lines()[1..] == [
      `run r17 was refused: "there are too many open runs"`,
      `run r1 was refused: "that run is already open"`,
      "a line was refused: \"{bad_name}\"",
      "RUN r1 incomplete reports=0 periods=0 bound=10",
    ]

    expect stop(process) == 1
    expect printed(process).filter(line => not line.starts_with("probes="))
      == ["RUN r1 incomplete reports=0 periods=0 bound=10"]
        + List.filled_by(15, n => "RUN r{n + 2} {passed}")
        + ["RUN r1 {passed}"]
  })
}

test "only a run that ends sets the exit code, and a probe may share its name" with scenarios {
  (answers, _) = play(["begin a", "show a", "a 1 1 5:1", "forget a", "end b"], exit_code: 0)
  expect answers[1] == "RUN a incomplete reports=0 periods=0 bound=10"
  expect answers[2..] == ["accepted", "forgotten", "unknown"]
}

test "lost output comes before a run that didn't pass" with scenarios {
  with_monitor(process => {
    expect send("a", "begin r") == "begun"
    expect send("a", "end r") == "RUN r incomplete reports=0 periods=0 bound=10"
    process.close_output()
    process.signal(:term)
    expect process.wait_for_exit(5s) == 3
  })
}

test "each result is logged, whether or not the output is lost" with scenarios {
  (is_lost, exit_code) = each((false, 1), (true, 3))
  with_monitor(process => {
    for line in ["begin q", "end q", "begin r", "a 1 1 1000:5", "show r"] { _ = send("a", line) }
    if is_lost { process.close_output() }
    process.signal(:int)
    expect process.wait_for_exit(1s) == exit_code
    expect process.stderr().lines().filter(line => line.contains("RUN")).map(line => copy line)
      == ["RUN q incomplete reports=0 periods=0 bound=10", "RUN r pass {steady_figures(1)}"]
  })
}

test "a new bound raises or clears the alarm at once, and each is logged" with scenarios {
  with_monitor(process => {
    expect send("a", "a 1 1 1000:1 1015:1") == "accepted"
    expect send("a", "bound 15") == "was 10"
    expect printed(process).size == 2
    expect send("a", "bound 14") == "was 15"
    expect send("a", "bound 14") == "was 14"
    expect process.stderr().lines()[1..] == [
      "the bound is now 15, and was 10",
      "the bound is now 14, and was 15",
      "the bound is now 14, and was 14",
    ]

    expect stop(process) == 0
    expect printed(process) == [
      "ALARM raised probe=a sequence=1 min=1000 max=1015 span=15 bound=10",
      "ALARM clear was=10 min=1000 max=1015 span=15 bound=15",
      "ALARM raised was=15 min=1000 max=1015 span=15 bound=14",
      "probes=1 periods=2 width=1 p0.1=1000 p1=1000 p50=1000 p99=1015 p99.9=1015 "
        + "min=1000 max=1015 span=15 bound=14 alarm=raised",
    ]
  })
}

test "later reports and forgettings go by a new bound, even one of 0" with scenarios {
  (answers, output) = play(["bound 0", "a 1 1 1000:5", "b 1 4 1000:5", "forget b"])
  expect answers == ["was 10", "accepted", "accepted", "forgotten"]
  expect output == [
    "ALARM raised probe=b sequence=1 min=1000 max=1003 span=3 bound=0",
    "ALARM clear forgot=b min=1000 max=1000 span=0 bound=0",
    "probes=1 periods=5 width=1 p0.1=1000 p1=1000 p50=1000 p99=1000 p99.9=1000 "
      + "min=1000 max=1000 span=0 bound=0 alarm=clear",
  ]
}

test "two grades are run one after the other, each with its own bound" with scenarios {
  (answers, output) = play(
    [
      "bound 020",
      "begin loose",
      "a 1 1 1000:1 1020:1",
      "end loose",
      "bound 5",
      "begin tight",
      "a 2 1 1000:1 1006:1",
      "end tight",
    ],
    exit_code: 1,
  )

  loose = "RUN loose pass reports=1 periods=2 mean=1010.000 rms=10.000 min_from=a:1 max_from=a:1 "
    + "min=1000 max=1020 span=20 bound=20"
  tight = "RUN tight fail reports=1 periods=2 mean=1003.000 rms=3.000 min_from=a:2 max_from=a:2 "
    + "min=1000 max=1006 span=6 bound=5"
  expect answers == ["was 10", "begun", "accepted", loose, "was 20", "begun", "accepted", tight]
  expect output == [
    loose,
    "ALARM raised was=20 min=1000 max=1020 span=20 bound=5",
    tight,
    "probes=1 periods=2 width=1 p0.1=1000 p1=1000 p50=1000 p99=1006 p99.9=1006 "
      + "min=1000 max=1006 span=6 bound=5 alarm=raised",
  ]
}

test "a looser bound applies to an open run, but doesn't rescue one with a glitch" with scenarios {
  (_, output) = play(
    ["begin early", "a 1 1 1000:1 1015:1", "begin late", "bound 20", "a 2 1 1000:1 1015:1"],
    exit_code: 1,
  )

  expect output[..output.size - 1] == [
    "ALARM raised probe=a sequence=1 min=1000 max=1015 span=15 bound=10",
    "ALARM clear was=10 min=1000 max=1015 span=15 bound=20",
    "RUN early fail reports=2 periods=4 mean=1007.500 rms=7.500 min_from=a:1 max_from=a:1 "
      + "min=1000 max=1015 span=15 bound=10",
    "RUN late pass reports=1 periods=2 mean=1007.500 rms=7.500 min_from=a:2 max_from=a:2 "
      + "min=1000 max=1015 span=15 bound=20",
  ]
}

test "a bad bound is refused and logged, and a probe may be called bound" with scenarios {
  bad_bound = "the bound has to be from 0 to 2^63 - 1"
  incomplete = "expected PROBE SEQUENCE WIDTH EDGE:COUNT ..."
  with_monitor(process => {
    for number in ["-1", "+5", "1.5", "20ps", "9223372036854775808"] {
      expect send("a", "bound {number}") == "refused {bad_bound}"
    }

    for line in ["bound", "Bound 20"] { expect send("a", line) == "refused {incomplete}" }
    expect send("a", "bound 1 1 1000:1") == "accepted"
    expect process.stderr().lines()[1..].map(line => copy line)
      == List.filled(5, "a line was refused: \"{bad_bound}\"")
        + List.filled(2, "a line was refused: \"{incomplete}\"")

    expect stop(process) == 0
    expect printed(process) == [
      "probes=1 periods=1 width=1 p0.1=1000 p1=1000 p50=1000 p99=1000 p99.9=1000 "
        + "min=1000 max=1000 span=0 bound=10 alarm=clear",
    ]
  })
}

test "the bound can be 2^63 - 1" with scenarios {
  top = 9223372036854775807
  (answers, output) = play(["a 1 1 0:1 {top}:1", "bound {top}", "bound {top - 1}"])
  expect answers == ["accepted", "was 10", "was {top}"]
  expect output[..output.size - 1] == [
    "ALARM raised probe=a sequence=1 min=0 max={top} span={top} bound=10",
    "ALARM clear was=10 min=0 max={top} span={top} bound={top}",
    "ALARM raised was={top} min=0 max={top} span={top} bound={top - 1}",
  ]
}

test "a new bound outlives its connection, and changes no report's answer" with scenarios {
  with_monitor(process => {
    expect send("a", "a 2 2 998:1 1002:3") == "accepted"
    expect send("engineer", "bound 4") == "was 10"
    close("engineer")
    expect send("a", "a 2 2 998:1 1002:3") == "duplicate"
    expect send("a", "a 1 1 1000:1") == "late 2"
    expect send("a", "a 3 2 1000:1 1002:3") == "accepted"
    expect stop(process) == 0
    expect printed(process) == [
      "ALARM raised was=10 min=998 max=1003 span=5 bound=4",
      "ALARM clear probe=a sequence=3 min=1000 max=1003 span=3 bound=4",
      "probes=1 periods=4 width=2 p0.1=1000 p1=1000 p50=1002 p99=1002 p99.9=1002 "
        + "min=1000 max=1003 span=3 bound=4 alarm=clear",
    ]
  })
}

test "a signal ends the monitor with a last summary, while a probe is connected" with scenarios {
  signal = each(unix.SignalKind.int, :term, :hup)
  with_monitor(process => {
    expect send("a", "a 1 5 100:3") == "accepted"
    process.signal(signal)
    expect process.wait_for_exit(1s) == 0
    expect printed(process) == [
      "probes=1 periods=3 width=5 p0.1=100 p1=100 p50=100 p99=100 p99.9=100 "
        + "min=100 max=104 span=4 bound=10 alarm=clear",
    ]
  })
}

test "the monitor exits with 3 when its output is closed" with scenarios {
  with_monitor(process => {
    process.close_output()
    expect process.wait_for_exit(5s) == 3
  })
}

test "a bad option or a port that's taken exits with 2" with scenarios {
  with_monitor(_ => {
    expect run_command("--listen 127.0.0.1:8091").exit_code == 2
    expect run_command("--listen 127.0.0.1:8091 --bound=-1").exit_code == 2
    expect run_command("--listen 127.0.0.1:8091 --bound 1 --every 0s").exit_code == 2
    expect run_command("--listen 127.0.0.1:8091 --bound 1 --silence 0s").exit_code == 2
    expect run_command("--listen 127.0.0.1:8090 --bound 10").exit_code == 2
  })
}
