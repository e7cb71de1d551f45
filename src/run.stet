// What a run keeps of all the reports that arrive while it's open or ending.
must not panic

import big { Nat }
import ./arrivals { Arrival, are_sums_of, has_glitch, is_highest_edge_of }
import ./connection_id { ConnectionId }
import ./extremes { Extremes, are_extremes_of, widened, widening_keeps_extremes }
import ./histogram { Picoseconds }
import ./misses { Misses }
import ./reading { Reading }
import ./silence { Silences }
import ./sums { Sums }

pub type Run {
  pub readonly name: Text,
  pub readonly begun_by: ConnectionId,
  pub readonly bound: Picoseconds,
  pub readonly broken_bound: Picoseconds? = none,  // the latest earlier one that saw a glitch
  pub readonly arrivals: ProofOnly<List<Arrival>> = proof_only([]),
  pub readonly silences: Silences,
  pub readonly misses: Misses,
  pub readonly reports: Nat = Nat.zero(),
  pub readonly sums: Sums = Sums(),
  pub readonly extremes: Extremes? = none,
  highest_edge: Picoseconds = 0,
}
  claim @reports.value() == @arrivals.count(arrival => arrival.receipt is :accepted)
  claim are_sums_of(@sums, @arrivals)
  claim are_extremes_of(@extremes, @arrivals)
  claim is_highest_edge_of(@highest_edge, @arrivals)
  claim if @broken_bound is some(broken) { has_glitch(@arrivals, broken) }

  // Nothing that comes later undoes a glitch.
  claim every method {
    if (old self).has_had_glitch() { @has_had_glitch() }
  }

  claim every method { @misses.keeps(old @misses) }

pub spec fn Run.has_had_glitch(self) -> Bool {
  @broken_bound is not none or has_glitch(@arrivals, @bound)
}

pub fn Run.new(
  name: Str,
  begun_by: ConnectionId,
  bound: Picoseconds,
  take silences: Silences,
  misses: Misses,
) -> Run {
  claim result.name == name and result.bound == bound and result.arrivals.is_empty()
  claim result.broken_bound is none and identical(result.misses, misses)

  Run { name, begun_by, bound, silences, misses }
}

pub fn Run.record(edit self, reading: Reading, now: MonotonicTime) {
  claim @name == old @name and @bound == old @bound and @broken_bound == old @broken_bound
  claim identical(@arrivals, old @arrivals + [reading.arrival])

  // Only a period that's counted can end a gap.
  claim @misses.counted_at
    == if reading.arrival.counted_periods() > 0 { now } else { old @misses.counted_at }

  proof widening_keeps_extremes(@extremes, @arrivals, reading)
  @arrivals = proof_only(@arrivals + [reading.arrival])
  @extremes = widened(@extremes.take(), reading)
  if reading.extent is some(extent) { @highest_edge = max(@highest_edge, extent.highest) }
  if reading.counted is some(sums) {
    @reports = @reports.add(Nat.from_u64(1))
    @sums.add(sums)
    has_periods = not sums.periods.is_zero()
    @silences.hear(reading.source.probe, has_periods, now)
    if has_periods { @misses.count_period(now) }
  }
}

pub fn Run.lose_report(edit self) {
  claim identical(self, Run { ..old self, misses: @misses }) and @misses.has_lost_report

  @misses.lose_report()
}

// The probe's reports stay in the figures.
pub fn Run.forget(edit self, probe: Str) {
  claim identical(self, Run { ..old self, silences: @silences })

  @silences.forget(probe)
}

// The new bound judges all that the run has seen, but can't undo a glitch under the old one.
pub fn Run.set_bound(edit self, bound: Picoseconds) {
  claim identical(self, Run { ..old self, bound, broken_bound: @broken_bound })
  claim @broken_bound == (old self).latest_broken_bound()

  if @extremes is some(extremes) and @highest_edge - extremes.spread.min > @bound {
    @broken_bound = @bound
  }

  @bound = bound
}

pub spec fn Run.latest_broken_bound(self) -> Picoseconds? {
  if has_glitch(@arrivals, @bound) { @bound } else { @broken_bound }
}
