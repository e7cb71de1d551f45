// Beginning and ending runs, their figures, and when they fail.
import unix
import server/scenarios { close }
import ./harness { play, printed, send, steady_figures, stop, with_monitor }

test "the example in README.md passes" with scenarios {
  (answers, _) = play([
    "begin osc-1",
    "a 1 1 999:25 1000:50 1001:25",
    "b 1 2 998:10 1000:80 1002:10",
    "end osc-1",
  ])
  outcome = "RUN osc-1 pass reports=2 periods=200 mean=1000.250 rms=0.844 min_from=b:1 "
    + "max_from=b:1 min=998 max=1003 span=5 bound=10"
  expect answers == ["begun", "accepted", "accepted", outcome]
}

test "a run fails for a glitch that the alarm has forgotten" with scenarios {
  (answers, output) = play(
    [
      "begin soak",
      "a 1 1 999:25 1000:50 1001:25",
      "a 2 1 1000:99 1060:1",
      "a 3 1 1000:100",
      "end soak",
      "end soak",
    ],
    exit_code: 1,
  )

  outcome = "RUN soak fail reports=3 periods=300 mean=1000.200 rms=3.482 min_from=a:1 max_from=a:2 "
    + "min=999 max=1060 span=61 bound=10"
  expect answers == ["begun", "accepted", "accepted", "accepted", outcome, "unknown"]
  expect output == [
    "ALARM raised probe=a sequence=2 min=1000 max=1060 span=60 bound=10",
    "ALARM clear probe=a sequence=3 min=1000 max=1000 span=0 bound=10",
    outcome,
    "probes=1 periods=100 width=1 p0.1=1000 p1=1000 p50=1000 p99=1000 p99.9=1000 "
      + "min=1000 max=1000 span=0 bound=10 alarm=clear",
  ]
}

test "mixed widths hide jitter from the alarm, and not from a run" with scenarios {
  (_, output) = play(["begin r", "a 1 4 1000:5 1008:5", "b 1 5 1000:5", "end r"], exit_code: 1)
  expect output == [
    "ALARM raised probe=a sequence=1 min=1000 max=1011 span=11 bound=10",
    "ALARM clear probe=b sequence=1 min=1000 max=1009 span=9 bound=10",
    "RUN r fail reports=2 periods=15 mean=1004.333 rms=3.659 min_from=a:1 max_from=a:1 "
      + "min=1000 max=1011 span=11 bound=10",
    "probes=2 periods=15 width=5 p0.1=1000 p1=1000 p50=1000 p99=1005 p99.9=1005 "
      + "min=1000 max=1009 span=9 bound=10 alarm=clear",
  ]
}

test "a run ignores the previous oscillator, duplicates and the alarm" with scenarios {
  (answers, output) = play([
    "a 1 1 1200:5",
    "b 1 1 1200:5",
    "begin r",
    "a 1 1 1200:5",
    "a 2 2 998:10 1000:80 1002:10",
    "b 2 4 1000:99 1004:1",
    "b 2 4 1000:99 1004:1",
    "end r",
  ])

  outcome = "RUN r pass reports=2 periods=200 mean=1001.020 rms=0.866 min_from=a:2 max_from=b:2 "
    + "min=998 max=1007 span=9 bound=10"
  expect answers
    == ["accepted", "accepted", "begun", "duplicate", "accepted", "accepted", "duplicate", outcome]
  expect output == [
    "ALARM raised probe=a sequence=2 min=998 max=1201 span=203 bound=10",
    outcome,
    "probes=2 periods=200 width=4 p0.1=996 p1=996 p50=1000 p99=1000 p99.9=1004 "
      + "min=996 max=1007 span=11 bound=10 alarm=raised",
  ]
}

test "a report that's resent after a forgetting counts twice in a run, and once in the summary"
    with scenarios {
  report = "a 1 1 1000:3 1004:1"
  (answers, output) = play(["begin r", report, report, "forget a", report, "end r"])
  outcome = "RUN r pass reports=2 periods=8 mean=1001.000 rms=1.732 min_from=a:1 max_from=a:1 "
    + "min=1000 max=1004 span=4 bound=10"
  expect answers == ["begun", "accepted", "duplicate", "forgotten", "accepted", outcome]
  expect output == [
    outcome,
    "probes=1 periods=4 width=1 p0.1=1000 p1=1000 p50=1000 p99=1004 p99.9=1004 "
      + "min=1000 max=1004 span=4 bound=10 alarm=clear",
  ]
}

test "late and refused reports widen a run's span, and a malformed line doesn't" with scenarios {
  (answers, output) = play(
    [
      "begin r",
      "a 2 1 1000:1999 1001:1",
      "a 2 1 990:1 991:x",
      "a 2 1 995:1",
      "show r",
      "a 1 1 1006:1",
      "end r",
    ],
    exit_code: 1,
  )

  counted = "reports=1 periods=2000 mean=1000.001 rms=0.022"
  outcome = "RUN r fail {counted} min_from=a:2 max_from=a:1 min=995 max=1006 span=11 bound=10"
    + " missed=malformed"
  expect answers == [
    "begun",
    "accepted",
    "refused a bucket has to be EDGE:COUNT, each from 0 to 2^63 - 1",
    "refused a different report already has this sequence number",
    "RUN r incomplete {counted} min_from=a:2 max_from=a:2 min=995 max=1001 span=6 bound=10"
      + " missed=malformed",
    "late 2",
    outcome,
  ]

  expect output[..output.size - 1] == [outcome]
}

test "a run's totals are exact past 2^63 - 1" with scenarios {
  (answers, output) = play([
    "begin r",
    "a 1 1 9223372036854775797:9223372036854775807",
    "a 2 10 9223372036854775800:9223372036854775807",
    "end r",
  ])

  outcome = "RUN r pass reports=2 periods=18446744073709551614 mean=9223372036854775800.250 "
    + "rms=3.250 min_from=a:1 max_from=a:2 min=9223372036854775797 max=9223372036854775807 "
    + "span=10 bound=10"
  expect answers == ["begun", "accepted", "accepted", outcome]
  expect output[..output.size - 1] == [outcome]
}

test "runs overlap and outlive their connections, and a signal ends them" with scenarios {
  signal = each(unix.SignalKind.int, :term, :hup)
  cold = "RUN cold pass reports=1 periods=2 mean=1001.000 rms=1.000 min_from=a:1 max_from=a:1 "
    + "min=1000 max=1002 span=2 bound=10"
  with_monitor(process => {
    for (line, answer) in [
      ("begin whole", "begun"),
      ("begin cold", "begun"),
      ("a 1 1 1000:1 1002:1", "accepted"),
      ("end cold", cold[..]),
      ("begin hot", "begun"),
      ("a 2 1 1020:1 1022:1", "accepted"),
    ] {
      expect send("brief", line) == answer
      close("brief")
    }

    process.signal(signal)
    expect process.wait_for_exit(1s) == 1
    expect printed(process) == [
      cold,
      "RUN whole fail reports=2 periods=4 mean=1011.000 rms=10.050 min_from=a:1 max_from=a:2 "
        + "min=1000 max=1022 span=22 bound=10",
      "RUN hot pass reports=1 periods=2 mean=1021.000 rms=1.000 min_from=a:2 max_from=a:2 "
        + "min=1020 max=1022 span=2 bound=10",
      "probes=1 periods=2 width=1 p0.1=1020 p1=1020 p50=1020 p99=1022 p99.9=1022 "
        + "min=1020 max=1022 span=2 bound=10 alarm=clear",
    ]
  })
}

test "runs may have the commands' names" with scenarios {
  (answers, _) = play([
    "begin end",
    "begin bound",
    "bound 1 1 1000:5",
    "bound 4",
    "end end",
    "forget bound",
    "end bound",
  ])

  passed = "pass reports=1 periods=5 mean=1000.000 rms=0.000 min_from=bound:1 max_from=bound:1 "
    + "min=1000 max=1000 span=0 bound=4"
  expect answers == [
    "begun",
    "begun",
    "accepted",
    "was 10",
    "RUN end {passed}",
    "forgotten",
    "RUN bound {passed}",
  ]
}

test "sixteen runs can be open, and one that didn't pass sets the exit code for good"
    with scenarios {
  bad_name = "a name has to be up to 100 letters, digits, dots, underscores and hyphens"
  passed = "pass reports=1 periods=1 mean=1000.000 rms=0.000 min_from=end:1 max_from=end:1 "
    + "min=1000 max=1000 span=0 bound=10"
  with_monitor(process => {
    for n in 1..=16 { expect send("a", "begin r{n}") == "begun" }
    expect send("a", "begin r17") == "refused there are too many open runs"
    expect send("a", "begin r1") == "refused that run is already open"
    expect send("a", "show a/b") == "refused {bad_name}"
    expect send("a", "show r17") == "unknown"
    expect send("a", "end r1") == "RUN r1 incomplete reports=0 periods=0 bound=10"
    expect send("a", "begin r1") == "begun"
    expect send("a", "end 1 1 1000:1") == "accepted"
    expect send("a", "show r1") == "RUN r1 {passed}"
    expect process.stderr().lines()[1..] == [
      `run r17 was refused: "there are too many open runs"`,
      `run r1 was refused: "that run is already open"`,
      "a line was refused: \"{bad_name}\"",
      "RUN r1 incomplete reports=0 periods=0 bound=10",
    ]

    expect stop(process) == 1
    expect printed(process).filter(line => not line.starts_with("probes="))
      == ["RUN r1 incomplete reports=0 periods=0 bound=10"]
        + List.filled_by(15, n => "RUN r{n + 2} {passed}")
        + ["RUN r1 {passed}"]
  })
}

test "each result is logged, whether or not the output is lost" with scenarios {
  (is_lost, exit_code) = each((false, 1), (true, 3))
  with_monitor(process => {
    for line in ["begin q", "end q", "begin r", "a 1 1 1000:5", "show r"] { _ = send("a", line) }
    if is_lost { process.close_output() }
    process.signal(:int)
    expect process.wait_for_exit(1s) == exit_code
    expect process.stderr().lines().filter(line => line.contains("RUN")).map(line => copy line)
      == ["RUN q incomplete reports=0 periods=0 bound=10", "RUN r pass {steady_figures(1)}"]
  })
}
