# jitter

A monitor for qualifying oscillators. Clock probes connect over TCP and report histograms of period
lengths. It merges the latest report from every probe, prints a rolling summary with percentiles,
and raises an alarm while the merged span exceeds a bound. All lengths are in picoseconds.

## Running it
Build it with `stet build`, and start it:

    tmp/main --listen 127.0.0.1:7400 --bound 10

Then play two probes from another bash shell:

    exec 3<>/dev/tcp/127.0.0.1/7400
    echo 'a 1 2 998:10 1000:80 1002:10' >&3
    echo 'b 1 4 1000:99 1012:1' >&3
    echo 'b 1 4 1000:99 1012:1' >&3
    head -n 3 <&3    # accepted, accepted, duplicate

The monitor prints each change of the alarm at once, and a summary every 2 seconds, or as often as
`--every 500ms` says. Each line begins with the time in UTC, which is left out here.

    ALARM raised probe=b sequence=1 min=996 max=1012 span=16 bound=10
    probes=2 periods=200 width=4 p0.1=996 p1=996 p50=1000 p99=1000 p99.9=1012 min=996 max=1012 span=16 bound=10 alarm=raised

Ctrl-C, SIGTERM or SIGHUP prints a last summary and exits with 0, whatever the alarm's state. It
exits with 2 if it can't start, and with 3 if its output is lost. It saves nothing. Anyone who can
reach the port can report as any probe, so listen only on a network that you trust.

## What a probe sends
A report is one line, which ends with a newline and replaces that probe's previous report:

    PROBE SEQUENCE WIDTH EDGE:COUNT EDGE:COUNT ...

PROBE is a name of up to 100 letters, digits, dots, underscores and hyphens. SEQUENCE has to rise
with each new report, even across restarts. Each EDGE is a bucket's lower edge, and a multiple of
WIDTH. The buckets may come in any order, each at most once. Reports are rebinned to the widest
width among the probes' latest reports.

| The answer | Meaning |
|-|-|
| `accepted` | This is now the probe's latest report. |
| `duplicate` | It already was, so it's safe to resend a report whose answer was lost. |
| `late N` | The probe's report N is newer, so this one is ignored. |
| `refused REASON` | The line is malformed or over a quota, or a different report has its number. |

The quotas are 256 probes, and 256 KiB for a line with its newline. With both full and no bucket
shared, the monitor takes about 700 MB.

## What's proved
For any series of reports, once they've been parsed:
- Each merged bucket holds the sum of that bucket over every probe's latest accepted report.
- A report is accepted exactly when it's its probe's newest, the probe fits in the quota, and the
  merged total fits in 63 bits. It then replaces only that probe's report. Any other changes nothing.
- The alarm is raised exactly when two populated merged buckets' lower edges are more than the
  bound apart.
- Rebinning shifts the alarm by at most one common width. It's raised if the reported edges spread
  over the bound plus that width or more, and clear if they stay within the bound minus that width.
- Rebinning keeps the total, and moves each count to the bucket that contains its lower edge.
- A percentile is the lower edge of a populated bucket: the lowest by which that share of the
  periods has been counted.
- Parsing a report, merging it and computing percentiles can't overflow or panic.

## What's only tested
- That a line is parsed as it was meant, which answer an unaccepted report gets, and that the
  printed lines show the monitor's state.
- Probes that report at the same time. A simulation reorders them, and checks the sums and the
  alarm at every step.
- Reconnects, cut-off lines, signals, output that nobody reads, and the largest input.
