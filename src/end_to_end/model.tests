// Compares all that the monitor prints with a slow model, which calls none of its code.
import server/scenarios
import ./harness { printed, send, stop, with_monitor }
import ../helpers { Step, expected_counts, expected_min_and_max, expected_width, expects_alarm }
import ../histogram { Picoseconds }
import ../monitor { Report }

data Model { bound: Int, newest: Map<Text, Report> = Map() }

// The merged bucket of each period, in ascending order.
fn Model.periods(self) -> List<Picoseconds> {
  buckets = expected_counts(@newest.values()).entry_list()
  buckets.flat_map(bucket => List.filled(bucket.value, bucket.key)).sorted()
}

fn Model.state(self) -> Str {
  if expects_alarm(@newest.values(), @bound) { "raised" } else { "clear" }
}

fn Model.spread(self) -> Text {
  (low, high) = expected_min_and_max(@newest.values()) else return "bound={@bound}"
  "min={low} max={high} span={high - low} bound={@bound}"
}

fn Model.summary(self) -> Text {
  periods = @periods()
  width = expected_width(@newest.values())
  var line = "probes={@newest.size} periods={periods.size} width={width}"
  for (label, share) in [("0.1", 1), ("1", 10), ("50", 500), ("99", 990), ("99.9", 999)] {
    if periods.size > 0 {
      line.add(" p{label}={periods[(periods.size * share).ceil_div(1000) - 1]}")
    }
  }

  "{line} {@spread()} alarm={@state()}"
}

// Sends the step's line, checks its answer and follows it. Returns the cause for an ALARM line.
fn Model.follow(edit self, step: Step) -> Text {
  match step {
    :report(draft) => {
      report = draft.report()
      buckets = report.histogram.counts.map((edge, count) => " {edge}:{count}").join("")
      answer = send(report.probe, "{report.probe} {draft.sequence} {draft.width}{buckets}")
      is_newest = draft.sequence > (@newest.get(report.probe)?.sequence else 0)
      expect (answer == "accepted") == is_newest
      if is_newest { @newest[report.probe] = report }
      "probe={report.probe} sequence={draft.sequence}"
    }
    :forget(n) => {
      was_held = @newest.swap_remove("p{n}") is not none
      expect send("engineer", "forget p{n}") == if was_held { "forgotten" } else { "unknown" }
      "forgot=p{n}"
    }
    :bound(bound) => {
      was = replace(edit @bound, bound)
      expect send("engineer", "bound {bound}") == "was {was}"
      "was={was}"
    }
  }
}

type Steps = List<Step> where it.size <= 24

test "all that's printed matches a model, for any bound" (bound: u8, steps: Steps) with scenarios {
  with_monitor("--every 1h", bound, process => {
    var model = Model { bound }, expected = List<Text>()
    for step in steps {
      state_before = copy model.state()
      cause = model.follow(step)
      if model.state() != state_before {
        expected.push("ALARM {model.state()} {cause} {model.spread()}")
      }
    }

    expect stop(process) == 0
    expect printed(process) == expected + [model.summary()]
  })
}
