// What keeps a run from passing, short of failing it: a malformed line, a silent probe or a gap.
import server/scenarios { wait }
import ./harness { play, printed, send, steady_figures, stop, with_monitor }

test "a malformed report leaves the open runs incomplete, and the log names its probe"
    with scenarios {
  misaligned = "an edge isn't a multiple of the width"
  with_monitor(process => {
    for (line, answer) in [
      ("begin r", "begun"),
      ("a 1 1 1000:5", "accepted"),
      ("b 1 4 1002:5 1062:5", "refused an edge isn't a multiple of the width"),
      ("forget b", "unknown"),
      ("begin s", "begun"),
      ("a 2 1 1000:5", "accepted"),
    ] {
      expect send("a", line) == answer
    }

    expect send("a", "end s") == "RUN s pass {steady_figures(1).replace("a:1", "a:2")}"
    expect send("a", "show r") == "RUN r incomplete {steady_figures(2)} missed=malformed"
    expect send("a", "a 3 1 1011:5") == "accepted"
    expect send("a", "end r")
      == "RUN r fail reports=3 periods=15 mean=1003.667 rms=5.185 min_from=a:1 max_from=a:3 "
        + "min=1000 max=1011 span=11 bound=10 missed=malformed"
    expect process.stderr().lines()[1] == "a line from probe b was refused: \"{misaligned}\""
    expect stop(process) == 1
  })
}

test "a mistyped command leaves a run alone, but an overlong line doesn't" with scenarios {
  (answers, _) = play(
    [
      "begin r",
      "a 1 1 1000:5",
      "shwo r",
      "bound 10 ps",
      "begin a/b",
      "show r",
      "x".repeat(300_000),
      "end r",
    ],
    exit_code: 1,
  )

  expect answers[2..5].all(answer => answer.starts_with("refused "))
  expect answers[5..] == [
    "RUN r pass {steady_figures(1)}",
    "refused the line is too long",
    "RUN r incomplete {steady_figures(1)} missed=malformed",
  ]
}

test "a run misses a report with too many periods of its own, but not one with too many to merge"
    with scenarios {
  figures = "reports=1 periods=5 mean=1000.000 rms=0.000 min_from=a:1 max_from=b:1 "
    + "min=1000 max=1004 span=4 bound=10"
  outcome = "RUN r incomplete {figures} missed=malformed"
  with_monitor("--every 1h", process => {
    expect send("a", "begin r") == "begun"
    expect send("a", "a 1 1 1000:5") == "accepted"
    expect send("a", "b 1 1 1004:9223372036854775807")
      == "refused the merged counts would be too large"
    expect send("a", "show r") == "RUN r pass {figures}"
    expect send("a", "b 1 1 1060:9223372036854775807 1061:1")
      == "refused the counts add up to more than 2^63 - 1"
    expect send("a", "end r") == outcome
    expect stop(process) == 1
    expect process.stderr().lines()[1..] == [
      `report 1 of b was refused: "the merged counts would be too large"`,
      `a line from probe b was refused: "the counts add up to more than 2^63 - 1"`,
      outcome,
    ]
  })
}

test "a held probe with no periods leaves a run incomplete until it's forgotten" with scenarios {
  (answers, _) = play([
    "b 1 1 1000:1",
    "B 1 1 1000:1",
    "begin r",
    "show r",
    "a 1 1 1000:1 1010:1",
    "b 2 1",
    "show r",
    "forget b",
    "forget B",
    "forget a",
    "end r",
  ])

  figures = "reports=2 periods=2 mean=1005.000 rms=5.000 min_from=a:1 max_from=a:1 "
    + "min=1000 max=1010 span=10 bound=10"
  expect answers.filter(answer => answer.starts_with("RUN ")) == [
    "RUN r incomplete reports=0 periods=0 bound=10 silent=B,b",
    "RUN r incomplete {figures} silent=B,b",
    "RUN r pass {figures}",
  ]
}

test "a probe that pauses for longer than --silence leaves a run incomplete" with scenarios {
  (option, verdict, silent, exit_code) =
    each(("--silence 1s", "incomplete", " silent=b", 1), ("", "pass", "", 0))
  with_monitor(option, process => {
    expect send("a", "begin r") == "begun"
    for probe in ["a", "b"] { expect send("a", "{probe} 1 1 1000:1") == "accepted" }
    for sequence in 2..=7 {
      wait(150ms)  // A send takes another 100 ms.
      expect send("a", "a {sequence} 1 1000:1") == "accepted"
    }

    for line in ["b 2 1 1000:1", "c 1 1 1000:1"] { expect send("a", line) == "accepted" }
    expect send("a", "end r")
      == "RUN r {verdict} reports=10 periods=10 mean=1000.000 rms=0.000 min_from=a:1 max_from=a:1 "
        + "min=1000 max=1000 span=0 bound=10{silent}"
    expect stop(process) == exit_code
  })
}

test "a probe that dies is silent after 30 seconds, counting from no earlier than the run"
    with scenarios {
  with_monitor(process => {
    expect send("a", "a 1 1 5:1") == "accepted"
    wait(1m)
    expect send("a", "begin r") == "begun"
    wait(29s)
    expect send("a", "a 2 1 5:1") == "accepted"
    wait(29.5s)
    expect send("a", "show r").starts_with("RUN r pass ")
    wait(0.5s)
    expect stop(process) == 1
    expect printed(process).last_items(2)[0].ends_with(" bound=10 missed=gap silent=a")
  })
}

test "a run that goes too long without a period has missed a gap, whichever probes are held"
    with scenarios {
  figures = steady_figures(1)
  with_monitor("--silence 500ms", process => {
    expect send("a", "begin r") == "begun"
    wait(1s)
    expect send("a", "begin s") == "begun"
    expect send("a", "a 1 1 1000:5") == "accepted"
    expect send("a", "end r") == "RUN r incomplete {figures} missed=gap"
    expect send("a", "show s") == "RUN s pass {figures}"
    wait(1s)
    expect send("a", "a 2 1 1000:x").starts_with("refused ")
    expect send("a", "show s") == "RUN s incomplete {figures} missed=gap,malformed silent=a"
    expect send("a", "forget a") == "forgotten"
    expect send("a", "end s") == "RUN s incomplete {figures} missed=gap,malformed"
    expect stop(process) == 1
  })
}
