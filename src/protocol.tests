import ./helpers { report_of }

test "a report may have any spacing, any order, empty buckets or none at all" {
  expect parse_report("osc-1.A 7 2 1000:5 998:1")
    == report_of("osc-1.A", 7, 2, [(998, 1), (1000, 5)])
  expect parse_report("  a\t0  5 10:0 15:1 ") == report_of("a", 0, 5, [(15, 1)])
  expect parse_report("a 1 5") == report_of("a", 1, 5, [])
}

test "the largest numbers are read" {
  top = Int.max_value()
  expect parse_report("a {top} {top} {top}:{top}") == report_of("a", top, top, [(top, top)])
}

expect parse_report(each("", "a", "a 1")) fails :incomplete
expect parse_report(each("a/b 1 1", "é 1 1", "\u{1b}[2J 1 1")) fails :bad_name
expect parse_report("{"a".repeat(101)} 1 1") fails :bad_name
expect parse_report("{"a".repeat(100)} 1 1").probe.size == 100
expect parse_report(each("a -1 1", "a x 1", "a 9223372036854775808 1")) fails :bad_sequence
expect parse_report(each("a 1 0", "a 1 -2", "a 1 1.5", "a 1 10:3")) fails :bad_width
expect parse_report("a 1 1 {each("5", "5:", ":5", "5:-1", "-5:1", "5:1:1")}") fails :bad_bucket
expect parse_report("a 1 1 5:9223372036854775808") fails :bad_bucket
expect parse_report("a 1 4 10:1") fails :misaligned_edge
expect parse_report(each("a 1 1 5:1 5:1", "a 1 1 5:0 05:1")) fails :repeated_edge
expect parse_report("a 1 1 5:9223372036854775807 6:1") fails :too_many_periods

expect parse_command(each("forget a", " forget\ta ")) == :forget("a")
expect parse_command("forget forget") == :forget("forget")
expect parse_command("begin 1") == :begin("1")
expect parse_command("show end") == :show("end")
expect parse_command("end R.1") == :end("R.1")
expect parse_command(each("", "Forget a", "Begin a", "SHOW a", "eNd a")) is none

test "a command has just two words, and the second has to be a name" {
  verb = each("forget", "begin", "show", "end")
  for line in ["{verb}", "{verb}s a", "a {verb}", "{verb} 1 1"] {
    expect parse_command(line) is none
  }

  for name in ["a/b", "é", "a,b", "a".repeat(101)] {
    expect parse_command("{verb} {name}") fails :bad_name
  }
}

expect parse_command(each("bound 20", " bound\t020 ", "bound {"0".repeat(200)}20")) == :bound(20)
expect parse_command("forget bound") == :forget("bound")
expect parse_command(each("bound", "Bound 20", "bounds 20", "20 bound", "bound 1 1")) is none
expect parse_command("bound {each("-0", "+5", "1.5", "1_0", "1e3", "0x10", "٢")}") fails :bad_bound
expect parse_command("bound {each("9223372036854775808", "18446744073709551621")}") fails :bad_bound

test "a bound reads back as it was written" (bound: Picoseconds) {
  expect parse_command("bound {bound}") == :bound(bound)
}

test "a report reads back as it was written" (sequence: Count, histogram: Histogram) {
  buckets = histogram.counts.map((edge, count) => " {edge}:{count}").join("")
  expect parse_report("a {sequence} {histogram.width}{buckets}")
    == Report { probe: "a", sequence, histogram }
}

test "each receipt has its answer" {
  expect answer(:accepted) == "accepted"
  expect answer(:duplicate) == "duplicate"
  expect answer(:late(12)) == "late 12"
  expect answer(:refused(:too_many_probes)) == "refused there are too many probes"
}
