const start = MonotonicTime.distant_past()

test "a held probe is silent until a period is counted, and again once the limit has passed" {
  var silences = Silences(30s, ["b", "a", "B"], start)
  expect silences.silent_probes(start) == ["B", "a", "b"]
  silences.hear("a", has_periods: true, start + 1s)
  silences.hear("b", has_periods: false, start + 1s)
  expect silences.silent_probes(start + 31s) == ["B", "b"]
  expect silences.silent_probes(start + 31s + 1us) == ["B", "a", "b"]
}

test "a gap that's longer than the limit lasts, wherever it is in the run" {
  (gap, silent) = each((30s, ""), (30s + 1us, "early empty middle"))
  var silences = Silences(30s, ["early"], start)
  silences.hear("middle", has_periods: true, start)
  silences.hear("empty", has_periods: false, start)
  for probe in ["early", "empty", "middle"] {
    silences.hear(probe, has_periods: false, start + 20s)
    silences.hear(probe, has_periods: true, start + gap)
    silences.hear(probe, has_periods: true, start + gap + 1s)
  }

  expect silences.silent_probes(start + 32s).join(" ") == silent
}

test "the time before a probe is held isn't silence" {
  var silences = Silences(30s, [], start)
  silences.hear("a", has_periods: false, start + 1h)
  silences.hear("a", has_periods: true, start + 1h + 30s)
  expect silences.silent_probes(start + 1h + 1m).is_empty()
}

test "a forgotten probe starts afresh, whether or not it was silent" {
  var silences = Silences(30s, ["a"], start)
  silences.hear("a", has_periods: true, start + each(1s, 1m))
  silences.forget("a")
  expect silences.silent_probes(start + 1m).is_empty()
  silences.hear("a", has_periods: false, start + 1m)
  expect silences.silent_probes(start + 1m) == ["a"]
  silences.hear("a", has_periods: true, start + 1m)
  expect silences.silent_probes(start + 1m).is_empty()
}
