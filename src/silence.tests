const start = MonotonicTime.distant_past()

test "a held probe is silent until a period is counted, and again once the limit has passed" {
  var watch = Watch(30s, ["b", "a", "B"], start)
  expect watch.silent_probes(start) == ["B", "a", "b"]
  watch.hear("a", has_periods: true, start + 1s)
  watch.hear("b", has_periods: false, start + 1s)
  expect watch.silent_probes(start + 31s) == ["B", "b"]
  expect watch.silent_probes(start + 31s + 1us) == ["B", "a", "b"]
}

test "a gap that's longer than the limit lasts, wherever it is in the run" {
  (gap, silent) = each((30s, ""), (30s + 1us, "early empty middle"))
  var watch = Watch(30s, ["early"], start)
  watch.hear("middle", has_periods: true, start)
  watch.hear("empty", has_periods: false, start)
  for probe in ["early", "empty", "middle"] {
    watch.hear(probe, has_periods: false, start + 20s)
    watch.hear(probe, has_periods: true, start + gap)
    watch.hear(probe, has_periods: true, start + gap + 1s)
  }

  expect watch.silent_probes(start + 32s).join(" ") == silent
}

test "the time before a probe is held isn't silence" {
  var watch = Watch(30s, [], start)
  watch.hear("a", has_periods: false, start + 1h)
  watch.hear("a", has_periods: true, start + 1h + 30s)
  expect watch.silent_probes(start + 1h + 1m).is_empty()
}

test "a forgotten probe starts afresh, whether or not it was silent" {
  var watch = Watch(30s, ["a"], start)
  watch.hear("a", has_periods: true, start + each(1s, 1m))
  watch.forget("a")
  expect watch.silent_probes(start + 1m).is_empty()
  watch.hear("a", has_periods: false, start + 1m)
  expect watch.silent_probes(start + 1m) == ["a"]
  watch.hear("a", has_periods: true, start + 1m)
  expect watch.silent_probes(start + 1m).is_empty()
}
