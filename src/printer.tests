import ./board
import ./helpers { report_of }
import ./monitor { Monitor }

test "each percentile has its own label" {
  var monitor = Monitor(bound: 10)
  _ = monitor.submit(report_of("a", 1, 1, List.filled_by(10_000, n => (n + 1, 1))))
  expect describe_summary(monitor.summary(shares))
    == "probes=1 periods=10000 width=1 p0.1=10 p1=100 p50=5000 p99=9900 p99.9=9990 "
      + "min=1 max=10000 span=9999 bound=10 alarm=raised"
}

test "an unread backlog keeps the newest changes, and says how many it dropped"
    with Board = Monitor(bound: 0), Changes = Backlog() {
  set_time_limit(120s)
  for n in 0..10_003 {
    _ = board.submit(report_of("a", n, 1, [(5, 1), (6, (n + 1) % 2)]))
  }

  lines = describe_backlog(Changes.take_all())
  expect lines.lines().size == 10_001
  expect lines.lines()[0].ends_with(" ALARM changes dropped=3")
  expect lines.lines()[1].contains(" ALARM clear probe=a sequence=3 ")
  expect lines.lines()[10_000].contains(" ALARM raised probe=a sequence=10002 ")
  expect describe_backlog(Changes.take_all()) == ""
}
