# Notes

## Open questions about the spec
- **What makes a report late or a duplicate?** Each report has a sequence number, which its probe
  has to keep raising across reconnects and restarts. A timestamp will do. One number that's far too
  high makes that probe late, with its old counts kept, until the monitor restarts. The alternative
  is a line that makes the monitor forget a probe.
- **Does a probe that has gone away still count?** Yes, since the spec sums over every probe. Its
  latest report stays in the histogram until the monitor stops.
- **Should a probe's connections or work be rationed?** They aren't, so rule 6 has two limits. The
  monitor serves about half as many connections as its hard limit on open files, and if a probe
  leaks that many, new ones wait until one closes, and nothing is logged. And connections take turns
  between lines, so a probe waits for one line from each busy one. A change of the common width takes
  about a second at the quotas, so 40 connections that each change it keep a probe waiting 30 s. The
  alternatives are to close the longest silent connection when full, and to limit changes of width.
- **Does a probe have to read its answers?** If it closes with some unread, TCP resets the connection
  and discards what hasn't arrived. Of 20 reports of 150 KB that were sent that way at once, only
  the first 3 were counted, and the log said only that a connection was dropped. The alternative is
  a mode with no answers.

## Rules that must always hold
1. Each merged bucket holds the sum of that bucket over every probe's latest accepted report.
2. A duplicated, late or refused report changes nothing.
3. The alarm is raised exactly when the merged span, up to the top of the highest bucket, exceeds the
   bound. So it's raised if two populated buckets in the probes' latest reports have edges more than
   the bound apart, whatever widths any probes use. It's clear if the reported edges spread over no
   more than the bound minus 2 × (common width - 1).
4. Rebinning loses no count, and moves each to the bucket that contains its original lower edge.
5. A percentile is always the lower edge of a populated bucket.
6. A probe that stalls, floods, disconnects or sends nonsense doesn't hold up the others, within the
   two limits above. However many are busy, they don't hold up the output or a signal.

## Other rules
- The common width is the widest, since a bucket can't be split. It narrows again when that probe
  goes back to a finer width.
- A report with no periods is valid, and withdraws its probe's counts. It takes no part in the common
  width, but it's still its probe's latest report, with its sequence number and place in the quota.
- With no periods at all, the alarm is clear, and the summary has no percentiles, min, max or span.
- The alarm doesn't latch. It clears as soon as the span is back within the bound.
- Numbers are whole and from 0 to 2^63 - 1, and a width is at least 1. A report is refused if its
  counts, or the merged ones, would add up to more.
- Blank lines get no answer. A line that's cut off by a disconnect isn't counted.
- A refused line leaves its connection open. A connection with no whole line for 10 minutes is closed.
- A line that begins with `Host:`, in any case, closes its connection, so that a web page can't post
  reports through a browser.
- A probe that stops reading its answers stalls for 30 seconds once they fill the connection. After
  that its reports are taken without answers.
- Late and refused reports are logged on standard error. Log lines that nobody reads may be dropped.
- If the output and the log share a pipe, a log line never lands inside a line of output.
- While nobody reads standard output, summaries are skipped and the newest 10,000 changes of the
  alarm are kept. An `ALARM changes dropped=N` line stands for any older ones.
- An ALARM line has the time of its change, even if it's printed later.
- A report that hasn't been answered when a signal comes may be left out of the last summary.
- Output that's still unread 5 seconds after a signal is lost, so the monitor exits with 3.
