const start = MonotonicTime.distant_past()

test "a gap of exactly the limit isn't too long, at the beginning, in the middle or at the end" {
  (extra, is_missed) = each((0s, false), (1us, true))
  long_one = each(0..3)
  var misses = Misses(30s, start), now = start
  for stretch in 0..3 {
    if stretch > 0 { misses.count_period(now) }
    now = now + 30s + if stretch == long_one { extra } else { 0s }
  }

  expect misses.list(now, has_backlog: false).has(:gap) == is_missed
}
