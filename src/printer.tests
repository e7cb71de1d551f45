import ./helpers { report_of }
import ./monitor { Monitor }

test "each percentile has its own label" {
  var monitor = Monitor(bound: 10)
  _ = monitor.submit(report_of("a", 1, 1, List.filled_by(10_000, n => (n + 1, 1))))
  expect describe_summary(monitor.summary(shares))
    == "probes=1 periods=10000 width=1 p0.1=10 p1=100 p50=5000 p99=9900 p99.9=9990 "
      + "min=1 max=10000 span=9999 bound=10 alarm=raised"
}
