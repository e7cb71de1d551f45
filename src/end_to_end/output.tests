// The summaries and the ALARM lines that are printed.
import server/scenarios { close, wait, write_bytes }
import ./harness { play, printed, send, with_monitor }

fn output_after(reports: [Str], bound: Int = 10) -> List<Text> {
  (answers, output) = play(reports, bound)
  expect answers.all(answer => answer == "accepted")
  output
}

test "a summary is printed every two seconds, and a probe that has left still counts"
    with scenarios {
  with_monitor(process => {
    wait(2s)
    expect send("a", "a 1 2 998:10 1000:80 1002:10") == "accepted"
    expect send("b", "b 1 4 1000:99 1004:1") == "accepted"
    close("b")
    wait(2s)
    expect process.stdout().starts_with("2027-03-01T09:00:0")
    expect printed(process) == [
      "probes=0 periods=0 width=1 bound=10 alarm=clear",
      "ALARM raised probe=b sequence=1 min=996 max=1007 span=11 bound=10",
      "probes=2 periods=200 width=4 p0.1=996 p1=996 p50=1000 p99=1000 p99.9=1004 "
        + "min=996 max=1007 span=11 bound=10 alarm=raised",
    ]
  })
}

test "--every sets the time between summaries" with scenarios {
  with_monitor("--every 10s", process => {
    wait(35s)
    expect printed(process).size == 3
  })
}

test "a flickering alarm doesn't put off the summary" with scenarios {
  with_monitor(process => {
    for n in 0..10 {
      _ = send("a", "a {n} 1 100:1 200:{n % 2}")
      wait(400ms)  // With the 100 ms that a send takes, the loop lasts 5 s.
    }

    expect printed(process).count(line => line.starts_with("probes=")) == 2
  })
}

test "each change of the alarm is printed at once, however briefly it lasts" with scenarios {
  with_monitor(process => {
    _ = send("a", "a 1 1 100:1 110:1")
    _ = write_bytes("b", "b 1 1 111:1\nb 1 1 111:1\nb 2 1 112:1\nb 3 1 105:1\nb 2 1 112:1\n", 100ms)
    expect printed(process) == [
      "ALARM raised probe=b sequence=1 min=100 max=111 span=11 bound=10",
      "ALARM clear probe=b sequence=3 min=100 max=110 span=10 bound=10",
    ]
  })
}

test "a coarse report doesn't clear a real alarm" with scenarios {
  expect output_after(["a 1 1 1000:5 1900:5", "b 1 1000 1000:1"]) == [
    "ALARM raised probe=a sequence=1 min=1000 max=1900 span=900 bound=10",
    "probes=2 periods=11 width=1000 p0.1=1000 p1=1000 p50=1000 p99=1000 p99.9=1000 "
      + "min=1000 max=1999 span=999 bound=10 alarm=raised",
  ]
}

test "a report with no periods takes no part in the common width" with scenarios {
  expect output_after(["a 1 1 1000:5 1900:5", "b 1 1000", "b 2 1000 1000:0"]) == [
    "ALARM raised probe=a sequence=1 min=1000 max=1900 span=900 bound=10",
    "probes=2 periods=10 width=1 p0.1=1000 p1=1000 p50=1000 p99=1900 p99.9=1900 "
      + "min=1000 max=1900 span=900 bound=10 alarm=raised",
  ]
}

test "one wide bucket raises the alarm, and with no periods the width is 1" with scenarios {
  expect output_after(["a 1 20 1000:7", "a 2 20"]) == [
    "ALARM raised probe=a sequence=1 min=1000 max=1019 span=19 bound=10",
    "ALARM clear probe=a sequence=2 bound=10",
    "probes=1 periods=0 width=1 bound=10 alarm=clear",
  ]
}

test "a span that's just the bound, up to the top of the highest bucket, is clear" with scenarios {
  expect output_after(["a 1 2 998:10 1000:80 1002:10", "b 1 4 1000:99 1004:1"], bound: 11) == [
    "probes=2 periods=200 width=4 p0.1=996 p1=996 p50=1000 p99=1000 p99.9=1004 "
      + "min=996 max=1007 span=11 bound=11 alarm=clear",
  ]
}

test "the max stops at 2^63 - 1" with scenarios {
  edge = 9223372036854775800
  expect output_after(["a 1 10 {edge}:1"]) == [
    "probes=1 periods=1 width=10 p0.1={edge} p1={edge} p50={edge} p99={edge} p99.9={edge} "
      + "min={edge} max=9223372036854775807 span=7 bound=10 alarm=clear",
  ]
}

test "forgetting a probe can raise the alarm, by moving the buckets' edges" with scenarios {
  lines: List<Str> = ["b 1 6 1002:1", "a 1 1 1003:1 1004:1", "c 1 4 1004:1", "forget b"]
  (answers, output) = play(lines, bound: 6)
  expect answers == ["accepted", "accepted", "accepted", "forgotten"]
  expect output == [
    "ALARM raised forgot=b min=1000 max=1007 span=7 bound=6",
    "probes=2 periods=3 width=4 p0.1=1000 p1=1000 p50=1004 p99=1004 p99.9=1004 "
      + "min=1000 max=1007 span=7 bound=6 alarm=raised",
  ]
}
