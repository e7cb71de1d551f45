// What one run knows about the silence of the probes that are held.
must not panic

type Standing =
  | awaited(since: MonotonicTime)  // None of its periods has been counted.
  | heard(at: MonotonicTime)       // This is when the latest was counted.
  | lapsed                         // It went too long without one, which no report can undo.

pub type Silences { limit: Duration, probes: Map<Text, Standing> }

pub fn Silences.new(limit: Duration, held: [Text], now: MonotonicTime) -> Silences {
  var probes = Map<Text, Standing>()
  for probe in held { probes[probe] = :awaited(now) }
  Silences { limit, probes }
}

// A report of this probe's was accepted, so it's held from now on if it wasn't before.
pub fn Silences.hear(edit self, probe: Str, has_periods: Bool, now: MonotonicTime) {
  edit standing = @probes.get_or_insert(probe, :awaited(now))
  if not has_periods { return }
  standing = match standing {
    :awaited(since) | :heard(since) => if now - since > @limit { :lapsed } else { :heard(now) }
    :lapsed => :lapsed
  }
}

pub fn Silences.forget(edit self, probe: Str) { _ = @probes.swap_remove(probe) }

pub spec fn Silences.has_silent_probe(self, now: MonotonicTime) -> Bool {
  any _, standing in @probes { not (standing is :heard(at) and now - at <= @limit) }
}

// Returns their names in byte order.
pub fn Silences.silent_probes(self, now: MonotonicTime) -> List<Text> {
  claim result.is_empty() == not @has_silent_probe(now)

  var silent = List<Text>()
  for probe, standing in @probes {
    if not (standing is :heard(at) and now - at <= @limit) { silent.push(probe) }
  }

  silent.sorted()
}
