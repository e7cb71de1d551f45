# jitter

A monitor for qualifying oscillators. Clock probes connect over TCP and report histograms of period
lengths. It merges the latest report from every probe, prints a rolling summary with percentiles,
and raises an alarm while the merged span exceeds a bound. A run gives one verdict for a whole test.
All lengths are in picoseconds.

## Running it
Build it with `stet build`, and start it:

    tmp/main --listen 127.0.0.1:7400 --bound 10

Then play two probes from another bash shell:

    exec 3<>/dev/tcp/127.0.0.1/7400
    echo 'a 1 2 998:10 1000:80 1002:10' >&3
    echo 'b 1 4 1000:99 1012:1' >&3
    echo 'b 1 4 1000:99 1012:1' >&3
    head -n 3 <&3    # accepted, accepted, duplicate

The monitor prints each change of the alarm at once, and a summary every 2 seconds, or as often as
`--every 500ms` says. Each line begins with the time in UTC, which is left out here.

    ALARM raised probe=b sequence=1 min=996 max=1015 span=19 bound=10
    probes=2 periods=200 width=4 p0.1=996 p1=996 p50=1000 p99=1000 p99.9=1012 min=996 max=1015 span=19 bound=10 alarm=raised

`min` is the lower edge of the lowest populated bucket, and `max` is the top of the highest: its
lower edge plus the common width minus 1, or 2^63 - 1 if that's less. The span is `max` minus `min`.
Percentiles are lower edges.

The alarm is sure to be raised when the reported edges spread over more than the bound, whatever the
widths. It's sure to be clear when they spread over no more than the bound minus
2 × (common width - 1). Between those, **wide buckets can raise the alarm for a good clock,** so keep
every probe's width well below the bound.

**Mixed widths can also hide a little jitter from the alarm,** since a bucket is rebinned by its lower
edge. With a bound of 10, `a 1 4 1000:5 1008:5` raises it, and `b 1 5 1000:5` then clears it, though a's
periods may be 11 apart. To avoid that, use widths that all divide the widest. Runs aren't affected.

Ctrl-C, SIGTERM or SIGHUP ends the open runs, oldest first, which can take 2 s. A run that's already
ending still gets its result. Then the monitor prints a last summary.

The monitor exits with 2 if it can't start, and with 3 if its output is lost. Otherwise it exits
with 1 if any run ended without passing, and else with 0, whatever the alarm's state. It saves nothing.
Anyone who can reach the port can report as any probe, forget it, end a run or change the bound, so
listen only on a network that you trust.

To keep the output, use `| tee -i FILE`, since Ctrl-C ends a plain `tee` before the last results reach it.
Each result is also in the log, on standard error, as the same line without its time.

## What a probe sends
A report is one line, which ends with a newline and replaces that probe's previous report:

    PROBE SEQUENCE WIDTH EDGE:COUNT EDGE:COUNT ...

PROBE is a name of up to 100 letters, digits, dots, underscores and hyphens. SEQUENCE has to rise
with each new report, even across restarts. Each EDGE is a bucket's lower edge, and a multiple of
WIDTH. The buckets may come in any order, each at most once. Reports are rebinned to the widest
width among the probes' latest reports that have periods, or to 1 if none has.

| The answer | Meaning |
|-|-|
| `accepted` | This is now the probe's latest report. |
| `duplicate` | It already was, so it's safe to resend a report whose answer was lost. |
| `late N` | The probe's report N is newer, so this one is ignored. |
| `refused REASON` | The line is malformed or over a quota, or a different report has its number. |

**Resend only a probe's latest report.** An older one is late, and can fail a run even if it was first
accepted before that run began. A report that's resent after its probe was forgotten is accepted again,
so it counts twice in a run.

A probe should read its answers before it closes, or its last reports may be lost. A connection with no
whole line for 10 minutes is closed, unless a run that it began is still open.

The quotas are 256 probes, and 256 KiB for a line with its newline. With both full and no bucket
shared, the monitor takes about 700 MB. Each open connection can hold another 256 KiB, and up to 8 MiB of
unread answers if a run ended while it was stalled. A run that's ending remembers the probes that are
forgotten meanwhile, so a flood of new names that are each forgotten can add about 40 MB to it for those 2 s.

The monitor serves half as many connections as its hard limit on open files, or fewer if it's short
of memory or free files. Any more wait until one closes. When it becomes full, the log says so and
gives the number, at most once a minute.

## Forgetting a probe
A probe that has gone still counts, and one that restarts its numbering is late from then on. To
forget it, send just these two words, on any connection:

    forget PROBE

The answer is `forgotten`, and the log names the probe. The monitor is then as if it had never
reported: its counts, width, sequence number and place in the quota go. If that raises or clears the
alarm, the ALARM line has `forgot=PROBE` in place of `probe=` and `sequence=`. If no such probe is
held, the answer is `unknown`, and a bad name is refused. A longer line is a report, so a probe may
be called `forget`.

## Runs
The summary shows only each probe's latest report. For one result over a whole test, send these
lines, on any connection. A run is named like a probe, and outlives its connection.

| The line | What it does |
|-|-|
| `begin RUN` | Opens a run, and answers `begun`. It's refused if that run is already open, or if 16 are open or ending. |
| `show RUN` | Answers with the result so far, or with `unknown` if no such run is open. |
| `end RUN` | Frees the name, and waits for delivered reports. Then it answers in the same way, and prints and logs the result. |

    RUN soak fail reports=3 periods=300 mean=1000.200 rms=3.482 min_from=a:1 max_from=a:2 min=999 max=1060 span=61 bound=10

The verdict is `fail` if `span` exceeds `bound`. Otherwise it's `incomplete` if the run has missed
anything, a probe is silent or no period was counted, and else `pass`. It doesn't depend on the alarm.

- `reports` and `periods` count every report that's accepted while the run is open or ending, with no limit.
- Nothing is rebinned. `mean` and `rms`, the standard deviation, put each period halfway between its
  bucket's edge and its top. They have three decimals, with halves rounded up, and are left out if
  there are no periods.
- `min` is the lowest edge of a populated bucket, and `max` is the highest top. `min_from` and
  `max_from` give the probe and number of the first report to reach each. A report that's late, or
  well formed but refused, takes part in these and in `span`, since it may hold the only glitch. A
  duplicate or a malformed line doesn't. With no populated bucket, all five are left out.
- `missed=` follows `bound=` if the run has missed anything, which nothing undoes:
  - `backlog`: when it ended, the monitor couldn't be sure within 2 s that no report was still waiting.
  - `gap`: it went longer than `--silence` without counting any period, whichever probes were held. That
    includes the time after `begin`, and the time up to `show` or `end`.
  - `malformed`: a line was malformed and had four or more words, or was over 256 KiB with its newline.
    It may have been a report, so every run that's open or ending has missed it. That includes a report
    whose own counts add up to more than 2^63 - 1. The log names the probe if the first word is a valid
    name, unless the line is overlong. **A malformed line of up to three words changes nothing,** so a
    mistyped command is harmless unless it's longer.
- `silent=` ends the line if any probes are silent, with the first ten in byte order. A held probe is
  silent if the run has counted none of its periods. It's also silent if it has ever gone longer than
  `--silence` without one during the run, which is 30s by default. Silence from before `begin` doesn't
  count.

So forget a probe that you've unplugged, or no run will pass. That wipes what open runs know about its
silence, but not a gap, and its reports stay in their figures.

### Reports that are waiting when a run ends
At `end` or a signal, a run has no result until the monitor has handled every whole report that had been
delivered, even on a connection that's stalled on its answers. That usually takes a millisecond. Others
are answered meanwhile, so a report that comes just afterward may count too. `show` doesn't wait. The wait
counts toward a gap and toward silence, which matters mostly with a `--silence` under 2 s.

After 2 s, and the line that's then being handled, the run ends with `missed=backlog`. That happens if
there's too much to handle, or if lines or new connections keep coming without a pause.

**A run can still pass without a report that was:**
- still in the probe or on the network, or without its newline
- cut off by a disconnect, or discarded because its probe closed with answers unread
- on a connection that was waiting for a place in a full monitor, or was dropped for lack of memory
- sent after the `end`, on the same connection

To be sure of a report, wait for its answer before you end the run.

### Commands that come after `end`
From when the monitor handles `end RUN` until it gives the result, that run is *ending*.
- It keeps the bound that it had at its `end`, and forgetting a probe doesn't wipe its silence there. `bound`
  and `forget` don't wait for it, and apply at once to the alarm and to the open runs.
- Its name is free. `begin` opens a new run of that name, and `show` and `end` mean the new one. With no new
  one, they're answered `unknown` at once.
- It still takes in each report and malformed line, as any new run does too. So **wait for the answer to
  `end` before the next oscillator reports.**
- It counts toward the 16 runs.

Runs that are open at a signal stay open while they wait, and so take the commands that are handled meanwhile.

**Lines on different connections count in the order that the monitor handles them,** which may not be the
order in which they were sent. A line waits behind those on its own connection, so another can overtake it.
To be sure of the order, send the commands on one connection, or wait for each answer.

## Changing the bound
To move to another grade or correct `--bound` without a restart, send just these two words, on any
connection:

    bound PS

PS is digits only, from 0 to 2^63 - 1, and anything else is refused. The answer is `was N`, where N is
the bound that it replaced, and the log gives both. A longer line is a report, so a probe may be called
`bound`. Nothing is saved, so a restart goes back to `--bound`.

**Anyone who can reach the port can send this line,** and so clear the alarm, or decide whether a run
passes.

The new bound applies at once. If that raises or clears the alarm, the ALARM line has `was=N` in place
of `probe=` and `sequence=`. Lines that are already waiting to be printed stay as they were.

    ALARM clear was=10 min=1000 max=1015 span=15 bound=15

Open runs take it too, for all that they've seen, so **end a run before you move to the next grade.**
- A tighter bound can fail a run for its earlier reports.
- A looser one doesn't undo a glitch. Once a run's bucket edges have been more than the bound apart,
  even for a moment, it fails. If its span is within the present bound, its `bound=` is the latest one
  that those edges exceeded. So begin such a run again after a bound that was mistyped too low.
- A run that failed only by the top of a wide bucket can pass under a looser bound.

## What's proved
For any series of reports, forgettings and new bounds:
- Each merged bucket holds the sum of that bucket over the latest accepted report of every probe that
  hasn't been forgotten since. The width is the widest among those that have periods, or 1 if none has.
- A report is accepted exactly when it's its probe's newest, the probe fits in the quota, and the
  merged total fits in 63 bits. It then replaces only that probe's report.
- A report that isn't accepted leaves the held reports, the merged histogram and the alarm as they
  were, though a late or refused one can still fail a run.
- Its answer is true. It's a duplicate only if its number, width and counts all match the report that's
  counted. `late N` names that report, and a refusal has the right reason.
- Forgetting a probe removes its report and no other. If it isn't held, nothing changes.
- A new bound replaces the old one, and leaves the held reports and the merged histogram as they were.
- The alarm is raised exactly when the merged span, up to the top of the highest bucket, exceeds the bound.
- It's raised if two populated buckets in the latest reports have lower edges more than the bound apart,
  whatever widths any probes use. It's clear if those edges spread over no more than the bound minus
  2 × (common width - 1).
- Rebinning keeps the total, and moves each count to the bucket that contains its lower edge.
- A percentile is the lower edge of a populated bucket: the lowest by which that share of the
  periods has been counted.
- The figures for a summary or an ALARM line are those of the merged histogram. Their span and bound
  always agree with the alarm's state, and the percentiles are in order between the min and the max.

For a run, and the reports that the monitor handles while it's open or ending:
- It begins with no reports, and gets each of those once. Forgetting a probe takes none away, and nor
  does a new bound.
- It fails if two populated buckets in those reports, duplicates aside, have lower edges more than the
  bound apart. Nothing later undoes that, not even a looser bound.
- Otherwise it fails only if its span exceeds the present bound. So it doesn't fail if all its buckets
  fit within each bound that it has had.
- Its result says `fail` exactly when the span in it exceeds the bound in it.
- If it doesn't fail, it passes exactly when it has counted a period, missed nothing and found no probe
  silent. Finding the silent probes, timing a gap and finding a backlog are only tested.
- Only a counted period ends a gap. Nothing undoes a gap or a malformed line that it has missed.
- `reports` and `periods` are the exact totals of the accepted reports, and `mean` is their exact mean,
  rounded as above. The sums behind `rms` are exact too, but the last step, with its square root, is
  only tested.
- `min` and `max` are the extremes of the populated buckets, duplicates aside, and each names the first
  report to reach it.
- Each new bound applies to the alarm, to every open run and to those that begin later.
- `begin` is refused exactly when the name is open, or the runs that are open or ending are at their quota.
  `show` gives the result of the open run with that name.
- `end` makes just the open run with that name an ending one, as it stands. After that, a forgetting, a new
  bound, a `begin` or another `end` changes nothing in it, and a report or a malformed line leaves its bound.
- Taking an ending run's result removes just that run, queues the result for printing once, and makes one
  log line. That each one's result is taken, even after a signal or a dropped connection, is only tested.
- `begin`, `show` and `end` never change the merged histogram or the alarm.
- The monitor never chooses exit code 0 once a run has ended without passing. That a signal ends the
  open runs first is only tested.

For each line that the monitor handles:
- It's taken for a command exactly when it has two words and the first is `forget`, `begin`, `show`,
  `end` or `bound`. If its name or number is refused, nothing is carried out. Otherwise just that command
  is, on that name or number.
- If it's taken for a report, that report has just the name, number, width and buckets that the line
  gave, and is judged once.
- If it's malformed and has four or more words, every run that's open or ending has missed it. None hears
  of a shorter one.
- If it's an `end`, it makes its run an ending one before it waits. When it then takes the result, the run has
  missed a backlog unless the wait for delivered reports said that it was sure.
- Its answer comes from what really became of it.
- A probe's or a run's name is printable ASCII with no space or `=`, so it can't forge a line or a field.
- A line that's late, malformed or refused makes one log line, and so does one that forgets a probe or
  sets the bound. No other report or command makes any, apart from the result of a run that it ends.
- Nothing but such a line can submit a report, forget a probe or set the bound.
- Parsing a line, merging a report, forgetting a probe, setting the bound, keeping a run, and working
  out a summary or a result can't overflow or panic.

For the output:
- An ALARM line is queued exactly when a report, a forgetting or a new bound raises or clears the alarm.
  It has that cause, its time, and the figures that it left.
- ALARM and RUN lines wait in order, and only the printer takes them. One is dropped only when the queue
  is full, and then it's the oldest and is counted.
- The code that serves the probes never writes to standard output. Once a probe's connection has refused
  a write, or its answers have been given up, nothing more is written to it.

### Where the proofs stop
- They begin when the monitor handles a whole line. Reading lines from a connection, handling each of
  them once, and all that's done about an overlong one are only tested.
- **That a run's end waits for the reports that have been delivered is only tested.**
- They end with the values that are put into words. Nothing is proved about the printer, the wording of
  an answer or a log line, or its delivery.
- That `--bound` and `--silence` are the values in use, and that the chosen exit code is the one
  returned, are only tested.
- They cover one step at a time. That the ALARM lines alternate, and end at the alarm's present state,
  is only tested.
- They take the quotas from the code, so the numbers themselves are only tested.
- They say nothing about time, so that one probe doesn't hold up another is only tested.

## What's only tested
- That every well-formed line is parsed, and which reason a malformed one gets.
- That the printed lines show the monitor's state, by comparing the ALARM lines and the last summary
  with a model's on generated reports, forgettings and bounds.
- Which probes are silent, which runs have a gap, and the wording of a result, by comparing runs with a
  model's on generated reports, commands and pauses. `mean` and `rms` are also compared with Python's, for
  numbers of any size.
- That an ALARM or RUN line has the time when it happened, however late it's printed, and what the
  log says. A result is logged whole, with names of any length, even if the output is lost.
- That `end` and a signal count every delivered report, or else say `backlog` after 2 s, and that no probe
  loses an answer to an `end`. This is tried on generated connections that are stalled, new, half closed or
  ending runs themselves, and on real sockets.
- That no later command changes a run that's ending, from the lines that are sent to the results that are
  logged. This is compared with the model on generated commands and signals, and tried from bash.
- That the first lines of new connections which are all waiting at once are handled in order.
- Which idle connections are closed, on generated commands and pauses.
- Probes that report and are forgotten at the same time. A simulation reorders them, and checks the
  sums and the alarm at every step. Others begin and end runs among them, or change the bound.
- That others are answered while a probe floods the monitor, stalls or never reads its answers, on a
  simulated network. The floods and the unread answers are also tried on real sockets.
- That a crowd of busy connections doesn't hold up the other tasks or a signal, and that a report
  which keeps the width takes no longer when other probes have many buckets.
- That nothing in an HTTP request is taken for a report, and that the log doesn't split a line.
- That a full monitor says so, with the right number, under real limits on files and memory, and that
  it does so at most once a minute.
- Reconnects, cut-off and overlong lines, signals, output that nobody reads, and the largest input.

That a run's memory doesn't grow with its length was measured by hand. It keeps four totals, which gain
a digit for each tenfold, two extremes, its highest edge, two bounds, what it has missed, and one time for
each held probe, or one that was forgotten after its `end`.

## What's checked at run time
The options are checked as they're read. In the printer and the rest of the code around the proved
parts, an index or a sum that went out of range would panic, and not give a wrong figure.
