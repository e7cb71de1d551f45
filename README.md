# jitter

This monitor tells you whether an oscillator's jitter stays within a bound. Clock probes connect to it
over TCP, and report histograms of the periods that they've timed. You begin a *run* when a test starts,
and when you end it you get one verdict on all that was reported. Meanwhile, the monitor prints a summary
of the probes' latest reports, and raises an alarm while those spread too far. All lengths are in
picoseconds.

## Qualifying an oscillator
Paste this into bash, in the project's folder. It starts a monitor with a bound of 10, and plays both the
engineer and two probes, `a` and `b`.

    stet build
    tmp/main --listen 127.0.0.1:7400 --bound 10 > tmp/output.txt 2> tmp/log.txt &
    sleep 1
    exec 3<>/dev/tcp/127.0.0.1/7400
    ask() { echo "$1" >&3; head -n 1 <&3; }

    ask 'begin osc-1'
    ask 'a 1 1 999:25 1000:50 1001:25'
    ask 'b 1 2 998:10 1000:80 1002:10'
    ask 'end osc-1'
    kill $!; wait $!; echo "exit code $?"

The line that begins `a 1 1` is probe a's report number 1. Its buckets are 1 wide, and it saw 25 periods
of 999, 50 of 1000 and 25 of 1001. These are the answers, and the monitor's exit code.

    begun
    accepted
    accepted
    RUN osc-1 pass reports=2 periods=200 mean=1000.250 rms=0.844 min_from=b:1 max_from=b:1 min=998 max=1003 span=5 bound=10
    exit code 0

If you also send `a 2 1 1000:99 1060:1` before the `end`, that one long period fails the run, and the exit
code is 1.

| Verdict | Meaning |
|-|-|
| `fail` | The `span`, from the shortest period that its buckets could hold to the longest, exceeds the `bound`. |
| `incomplete` | It didn't fail, but it counted no period, it missed something, or a probe was silent. |
| `pass` | It neither failed nor was incomplete. |

| Exit code | Meaning |
|-|-|
| 0 | Every run passed, or there were none. The alarm's state doesn't matter. |
| 1 | A run ended without passing. |
| 2 | The monitor couldn't start. |
| 3 | Its output was lost, whatever the verdicts were. |

For a verdict that you can trust, keep to these rules.
- **Listen only on a network that you trust.** Anyone who can reach the port can report as any probe,
  forget it, end a run or change the bound, and so clear the alarm or decide a verdict.
- **Wait for the last report's answer before you send `end`,** and for the answer to `end` before the next
  oscillator reports.
- **Send commands on one connection, or wait for each answer.** Lines count in the order that the monitor
  handles them, and a line on one connection can overtake a line on another.
- **Keep the output,** since the monitor saves nothing. In a pipe, use `| tee -i FILE`, because Ctrl-C ends
  a plain `tee` before the last results reach it.

## Details
### Options and stopping
The monitor needs `--listen HOST:PORT` and `--bound PS`. `--every` sets the time between summaries, which
is 2s by default. `--silence` sets how long a run or a probe may go without a period, which is 30s by
default.

Ctrl-C, SIGTERM or SIGHUP gives every run its result, which can take 2 s, and then prints a last summary.
Lost output ends the runs too. A second Ctrl-C kills the monitor, with no results.

The log, on standard error, has each result, late report, refused line, forgotten probe and new bound.

### Reports
A report is one line, which ends with a newline and replaces that probe's previous report.

    PROBE SEQUENCE WIDTH EDGE:COUNT EDGE:COUNT ...

PROBE is a name of up to 100 letters, digits, dots, underscores and hyphens. Numbers are digits only, from
0 to 2^63 - 1, and WIDTH is at least 1. SEQUENCE has to rise with each new report, even across restarts,
so a timestamp will do. Each EDGE is a bucket's lower edge, and a multiple of WIDTH. The buckets may come
in any order, each at most once.

| Answer | Meaning |
|-|-|
| `accepted` | This is now the probe's latest report. |
| `duplicate` | It already was, so it's safe to resend a report whose answer was lost. |
| `late N` | The probe's report N is newer, so this one isn't counted. |
| `refused REASON` | The line is malformed or over a limit, or a different report has its number. |

**Resend only a probe's latest report.** An older one is late, and can fail a run even if it was first
accepted before that run began.

**A probe has to read its answers.** If they fill its connection, it stalls for 30 s, which can leave it
silent in a run. If it closes with some unread, its last reports may be lost, and the log says only that a
connection was dropped.

### Commands
A command is just two words, on any connection, and the first is in lower case. A longer line is a report,
so a probe may be called `end`. A run is named like a probe, and outlives its connection.

| Command | What it does |
|-|-|
| `begin RUN` | It opens a run, and answers `begun`. It's refused if that run is already open. |
| `show RUN` | It answers at once with the result so far, or with `unknown` if no such run is open. |
| `end RUN` | It ends the run, and answers in the same way. The result is also printed and logged. |
| `forget PROBE` | It answers `forgotten`, or `unknown` if the monitor holds no report from that probe. |
| `bound PS` | It sets the bound, and answers `was N` with the one that it replaced. A restart goes back to `--bound`. |

**Forget a probe that you've unplugged, or no run will pass.** Also forget one that has restarted its
numbering, which is otherwise late from then on. Its counts, width, sequence number and place in the quota
all go. Open runs drop what they knew of its silence, but keep its reports. Its next report is taken
whatever its number, so one that's resent counts twice in a run. Stop a probe before you forget it for good.

**End a run before you change the bound.** A new bound applies at once to the alarm, and to all that the
open runs have seen. So a tighter one can fail a run for its earlier reports. A looser one can rescue a run
that failed only by the top of a wide bucket. But once a run's bucket edges have been more than the bound
apart, it fails for good, so begin it again after a bound that was mistyped too low.

### A run's result
A run rebins nothing, and its verdict doesn't depend on the alarm.

- `reports` and `periods` count every report that's accepted during the run, with no limit.
- `mean` and `rms`, the standard deviation, put each period halfway between its bucket's edge and its top.
  They have three decimals, with halves rounded up, and are left out if there are no periods.
- `min` is the lowest edge of a populated bucket, `max` is the highest top, and `span` is their difference.
  `min_from` and `max_from` name the first report to reach each. A report that's late, or well formed but
  refused, takes part in these five, since it may hold the only glitch. A duplicate doesn't. With no
  populated bucket, they're left out.
- `bound` is the run's present bound. If only an earlier one failed it, it's the latest that the run's edges
  exceeded.
- `missed` lists what the run has missed, if anything.
  - `backlog` means that it ended before the monitor was sure that no report was still waiting.
  - `gap` means that it went longer than `--silence` without counting any period, even just after `begin`
    or just before `show` or `end`.
  - `malformed` means that a line which may have held a glitch couldn't be read. That's an overlong line, or
    a malformed one of four or more words, such as a report whose own counts add up to more than 2^63 - 1.
    A shorter one changes nothing, so most mistyped commands are harmless.
- `silent` lists the first ten silent probes in byte order, if there are any. A probe that the monitor holds
  is silent if the run has counted none of its periods, or if it has ever gone longer than `--silence`
  without one during the run.

### The wait at a run's end
At `end` or a signal, a run has no result until the monitor has handled every whole report that had been
delivered, even on a stalled connection. That usually takes a millisecond. After 2 s, and the line that's
then being handled, the run misses a `backlog`. That happens if there's too much to handle, or if lines or
new connections keep coming without a pause.

The run still takes in reports and malformed lines while it waits, and the wait counts toward a gap and
toward silence. At a signal it stays open, and takes commands too. After an `end` it's *ending*, and no
command reaches it. It keeps its bound and what it knows of each probe's silence, and its name is free for
a new run.

**A run can still pass without a report** in these cases.
- The report was still in the probe or on the network, or had no newline yet.
- A disconnect cut it off, or its probe closed with answers unread.
- Its connection was waiting for a place in a full monitor, or was dropped for lack of memory.
- It was sent after the `end`, on the same connection.

### The summary and the alarm
The monitor merges the latest report from every probe, including one that has gone. It rebins them to a
*common width*, which is the widest among those that have periods, or 1 if none has. It prints each change
of the alarm at once. Each line of output begins with the time in UTC, which is left out here.

    ALARM raised probe=b sequence=1 min=996 max=1015 span=19 bound=10
    probes=2 periods=200 width=4 p0.1=996 p1=996 p50=1000 p99=1000 p99.9=1012 min=996 max=1015 span=19 bound=10 alarm=raised

Percentiles and `min` are lower edges of merged buckets. `max` is the top of the highest, which is its edge
plus the width minus 1, or 2^63 - 1 if that's less. If a command changed the alarm, its line has
`forgot=PROBE` or the old bound, as `was=N`, in place of `probe` and `sequence`.

**Wide buckets can raise the alarm for a good clock,** so keep every probe's width well below the bound.

**Mixed widths can hide a little jitter from the alarm,** so use widths that all divide the widest. With a
bound of 10, `a 1 4 1000:5 1008:5` raises it, and `b 1 5 1000:5` then clears it, though a's periods may be
11 apart.

### Limits
- The monitor holds up to 256 probes and 16 runs, whether open or ending. The merged counts may add up to
  2^63 - 1. A line may have 256 KiB with its newline.
- With every probe sending the longest line, and no bucket shared, it takes about 700 MB. Each connection
  can hold another 256 KiB, and 8 MiB of unread answers if a run ended while it was stalled. A flood of new
  probes that are each forgotten can add about 40 MB to each run that's ending.
- It serves half as many connections as its hard limit on open files, or fewer if it's short of memory or
  free files. Any more wait until one closes. When it becomes full, the log says so and gives the number,
  at most once a minute.
- It closes a connection that has sent no whole line for 10 minutes, unless a run that it began is open.

NOTES.md has the finer rules.

## What's proved
The compiler proves these for any series of reports and commands.

**The merged histogram and the alarm**
- Each merged bucket is the sum of that bucket over the latest accepted report of every probe that hasn't
  been forgotten since, at the common width. Rebinning keeps the total, and moves each count to the bucket
  that contains its lower edge.
- A report is accepted exactly when it's its probe's newest and within the limits on probes and counts. Any
  other leaves the merged histogram and the alarm as they were, and its answer gives the true reason.
- A report or a `forget` changes no other probe's report. No other command changes the merged histogram.
- The alarm is raised exactly when the merged span exceeds the bound. So it's raised if the reported edges
  spread over more than the bound, whatever the widths. It's clear if they spread over no more than the
  bound minus 2 × (common width - 1).
- A percentile is the lower edge of the lowest populated bucket by which that share has been counted. The
  figures for a summary or an ALARM line are the merged histogram's, and agree with the alarm's state.

**Runs**
- A run begins empty, and gets each report that's handled during it once. Its `reports`, `periods`, `mean`,
  `min`, `max`, `min_from` and `max_from` are exact, and so are the sums behind `rms`.
- It fails for good once two populated buckets in those reports, duplicates aside, have edges more than its
  bound apart. Otherwise it fails only if its span exceeds its present bound. Its result says `fail` exactly
  when the span in it exceeds the bound in it.
- If it doesn't fail, it passes exactly when it has counted a period, missed nothing and found no probe
  silent. Nothing undoes a gap or a malformed line that it has missed.
- `begin` is refused only for a name that's open, or at the limit on runs. `show` and `end` act on the open
  run of that name. A new bound reaches every open run and every later one. No command changes a run that's
  ending.
- At an `end`, the run misses a `backlog` unless the wait said that it was sure. It always misses one if its
  result is taken because that connection's task was stopped.
- Taking a run's result removes just that run, queues the result for printing once, and makes one log line.
  The monitor never chooses exit code 0 after a result that isn't `pass`.

**Lines and output**
- Handling a line carries out its command or report once, just as the line gave it. Its answer comes from
  what became of it. Nothing else can submit a report, forget a probe, begin a run or set the bound.
- Overlong lines aside, every run that's open or ending misses a malformed line of four or more words, and
  none misses a shorter one.
- A late or refused line, a forgotten probe and a new bound each make one log line. A name is printable
  ASCII with no space or `=`, so it can't forge a line or a field.
- An ALARM line is queued exactly when the alarm changes, with its cause, time and figures. ALARM and RUN
  lines wait in order. Only a full queue drops one, and it drops and counts the oldest.
- The code that serves connections never writes to standard output, or to a connection whose answers it has
  given up.
- Parsing a line, merging a report, keeping a run and working out a summary or a result can't overflow or
  panic. Elsewhere that's checked at run time, so a number out of range can't give a wrong figure.

## What's only tested
The proofs begin when the monitor handles a whole line, and end with the values that it puts into words.
They cover one step at a time, and say nothing about how long anything takes. So these are only tested,
against slow models, on a simulated network, and on real sockets and pipes.

- **That a run's end waits for the reports that have been delivered,** and that every run gets its result,
  even after a signal or a dropped connection.
- Which probes are silent, when a run has a gap, and the square root in `rms`.
- Reading lines and handling each once, including overlong and cut-off lines and HTTP requests. That every
  well-formed line is parsed, and which reason a malformed one gets.
- The wording and delivery of answers, output and the log. That the ALARM lines alternate, and end at the
  alarm's present state.
- That the options are the values in use, that the chosen exit code is returned, and the limits' numbers.
- That probes and engineers can act at once, that new connections are handled in order, and that a probe
  which floods or stalls doesn't hold up the others.
- Idle connections, a full monitor, output that nobody reads, and the largest input.

Memory was measured by hand, including that a run's doesn't grow with its length.

## Working on it
Run `stet prove --thorough` and `stet test --thorough --scripts` before you commit. Each module begins by
saying what it's for.

A line comes in through src/probes.stet, and src/dispatch.stet carries it out on the shared state in
src/board.stet. That state is the merged histogram in src/monitor.stet, the runs in src/run_table.stet, and
the lines in src/notices.stet that wait for the printer. src/ending.stet tells how a run ends.

A module's own tests are beside it. Those in src/end_to_end/ run the whole program on a simulated machine,
and those in src/network/ serve connections on a simulated network. The scripts in test/ try the built
program.
