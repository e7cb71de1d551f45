# Notes

## Open questions about the spec
None.

## Rules that must always hold
1. Each merged bucket holds the sum of that bucket over the latest accepted report of every probe
   that hasn't been forgotten since.
2. A duplicated report or a malformed line changes nothing, and nor does an unknown or refused
   `forget`, `begin`, `end` or `bound`. A report that's late, or well formed but refused, changes only
   the `min`, `max` and `span` of the runs that are open or ending, and where those came from. The one
   exception is a malformed line that's overlong or has four or more words, which each of those runs has
   then missed.
3. The alarm is raised exactly when the merged span, up to the top of the highest bucket, exceeds the
   bound. So it's raised if two populated buckets in the probes' latest reports have edges more than
   the bound apart, whatever widths any probes use. It's clear if the reported edges spread over no
   more than the bound minus 2 × (common width - 1).
4. Rebinning loses no count, and moves each to the bucket that contains its original lower edge.
5. A percentile is always the lower edge of a populated bucket.
6. A probe that stalls, floods, disconnects or sends nonsense doesn't hold up the others. However
   many are busy, they don't hold up the output, or a signal beyond the 2 s that runs may wait.
   Connections and changes of width aren't rationed, so this has two limits:
   - If a probe leaks all the connections that the monitor can serve, new ones wait until one closes.
   - Connections take turns between lines, so a probe waits for one line from each busy one. A change
     of the common width takes about a second at the quotas, so 40 connections that each change it
     keep a probe waiting 30 s.
7. Every change of the alarm is noted once, in order, with the report, the forgetting or the new bound
   that caused it. So is the result of every run that ends, in the same order of events, and each
   result is logged once too.
8. A run fails if two populated buckets in the well-formed reports that arrived during it, duplicates
   aside, have edges more than the bound apart. Nothing that comes later undoes that, not even a looser
   bound.
9. A run's periods are the sum over just the reports accepted while it was open or ending, each counted
   once. Its memory doesn't grow with its length.
10. Neither a run nor a new bound ever changes the merged histogram, which probes are held, or a report's
    answer. A run never changes the alarm either.
11. A run passes only if it has counted a period, has missed nothing, and no probe is silent. Those are
    the probes that are held, and any that were forgotten after its `end`. Nothing undoes what a run has
    missed, not even a forgetting.
12. The monitor never exits with 0 once a run has ended without passing, even if that result was
    dropped from the output.
13. A run never passes while a report, delivered before its `end` or the signal, waits on a connection
    that's being served.
14. No `bound`, `forget`, `begin` or `end` that's handled after a run's `end` changes that run's bound,
    wipes its silence or takes its result away.

## Other rules
### Lines and connections
- A report with no periods is valid, and withdraws its probe's counts. It's still that probe's latest
  report, with its sequence number and place in the quota.
- Blank lines get no answer, and a refused line leaves its connection open. `Forget a`, or `end` alone, is
  refused as an incomplete report.
- A line that's cut off by a disconnect is logged as a dropped connection. No run misses it, unless it was
  already overlong.
- A line that begins with `Host:`, in any case, closes its connection, so that a web page can't post
  lines through a browser.
- Once a probe's unread answers have stalled it for the full 30 s, its reports are taken without answers.
- If a run kept its connection open past 10 idle minutes, and another connection ends it, the idle one
  is closed within a second.
- The monitor is full once its last connection is taken, whether or not another is waiting. If that
  happens within a minute of the last log line about it, nothing is logged, then or later.

### Silence and gaps
- Only an accepted report with periods breaks a probe's silence, or ends a run's gap. Exactly `--silence`
  isn't too long for either. Both are timed by when the monitor handles each line, on a clock that setting
  the date doesn't move.
- A probe's time without a period starts at `begin`, or when it's first held if that's later. One that's
  forgotten and reports again is new to the open runs, so it's silent until they count another of its
  periods.
- A run that's ending ignores a forgetting altogether, so that probe can still become silent in it.

### Ending and stopping
- An `end` holds up the later lines on its own connection, so several in a row can each wait 2 s. If two
  connections have each sent a report behind an `end` at the same moment, the monitor can't tell which came
  first, and a run that ends then can miss a `backlog`.
- If a stalled connection's unread answers reach their limit during a run's wait, it stalls again, and the
  run misses a `backlog`.
- If the connection that sent an `end` is dropped for lack of memory while it waits, the run has its result
  at once, and misses a `backlog`.
- When the monitor stops, it waits once for all the runs, even if the output is stalled. An `end` that's
  handled meanwhile waits for its own reports, but only for what's left of those 2 s, and the open runs stay
  open that long. If it's still waiting then, it gets no answer, and its run misses a `backlog`.
- At a stop, the results of the runs that are ending come first, and then those of the open runs, oldest
  first. A report that hasn't been answered when a signal comes may be left out of the last summary.
- Output that's still unread 5 seconds after a signal is lost.

### The output and the log
- With no periods at all, the alarm is clear, and the summary has no percentiles, min, max or span.
- An ALARM or RUN line has the time and the figures of when it happened, even if it's printed later.
- While nobody reads standard output, summaries are skipped, and the newest 10,000 changes of the alarm
  and results are kept between them. An `ALARM changes dropped=N` line stands for any older ones, of
  either kind.
- A result is logged as the same line that's printed, without its time. A new bound is logged with the old
  one, even if they're equal. An unknown probe or run isn't logged, and nor is a run that begins or is shown.
- The log names the probe of a malformed line that the runs miss, if its first word is a valid name and it
  isn't overlong.
- Log lines that nobody reads may be dropped, even a result's.
- If the output and the log share a pipe, a log line never lands inside a line of output. A RUN line
  with long names can pass 512 bytes, so for those it takes a pipe that keeps 4 KiB whole, as Linux's do.
  On a terminal that falls behind, one line can run on from another.
