# Reviews

## 2027-01-07, at b3cf978
One bug, and five gaps for the owner to decide. The bound is 10 throughout.

### What I tried
All of this was on the built program, and went as the documents say:
- 2,000 random sessions against a model written for this review, comparing every answer, ALARM and RUN
  line, last summary and exit code. They had mixed widths, late and repeated reports, forgettings, new
  bounds, overlapping runs and numbers near 2^63.
- Odd bytes and numbers, lines on both sides of 256 KiB, cut-off lines, half-closed connections, bad
  options, and the monitor's own output sent back to it.
- 16 connections that report, repeat and change the bound at once, floods of blank and endless lines,
  and a monitor with no connections left.
- Output that's closed, on a full disk, on a stopped terminal or unread for 100 s.
- The full quotas with 16 runs open (640 MB, and about 1 s for a change of width), and a 70 s pause there.

### Bug: a run passes though a glitch arrived during it, if the report is still waiting
**Input.** Start `tmp/main --listen 127.0.0.1:7400 --bound 10`, and run this. The probe stays connected
and doesn't read its answers, which NOTES.md allows at the price of one stall.

    import socket, time
    engineer = socket.create_connection(("127.0.0.1", 7400)).makefile("rw")
    def ask(line):
        print(line, file=engineer, flush=True)
        return engineer.readline()
    def is_counted(n):
        deadline = time.monotonic() + 1
        while time.monotonic() < deadline:
            if f"reports={n} " in ask("show r"): return True

    probe = socket.socket()
    probe.setsockopt(socket.SOL_SOCKET, socket.SO_RCVBUF, 8192)
    probe.setsockopt(socket.IPPROTO_TCP, socket.TCP_NODELAY, 1)
    probe.connect(("127.0.0.1", 7400))
    ask("begin r")
    for n in range(1, 1_000_000):  # until the stall, after about 30,000
        probe.sendall(b"a %d 1 1000:5\n" % n)
        if not is_counted(n): break
    probe.sendall(b"a %d 1 1000:5 1060:1\n" % (n + 1))
    time.sleep(10)
    print(ask("end r"))

**Right answer.** The run fails, and the exit code is 1. Rule 8 in NOTES.md covers "the well-formed reports
that arrived during it". This one has edges 60 apart, and was delivered whole 10 s before the run ended,
since the probe's send queue was empty by then. At the very least the run mustn't pass.

**What it did.** The exit code was 0, and the log had nothing about it by the time of the verdict.

    RUN r pass reports=30555 periods=152775 mean=1000.000 rms=0.000 min_from=a:1 max_from=a:1 min=1000 max=1000 span=0 bound=10

With SIGTERM in place of `end r`, the result is the same, and the glitch shows nowhere. NOTES.md says
that an unanswered report may be left out of the last summary, but not out of a verdict. With the default
buffer and reports sent 1,000 at a time, the stall came after about 42,000.

It also happens with no stall, in a window of milliseconds. After `begin r`, send `a 1 1 1000:5` to
`a 1000 1 1000:5` and `a 1001 1 1000:5 1060:1` in one write. Read the first answer, and send SIGTERM, or
`end r` on another connection. The run passed with exit code 0 in 20 tries of 20 each way, having counted
only a few hundred. The owner may accept that window, and then rule 8 should say what "arrived" means.

### For the owner to decide
1. **A wider report can still clear an alarm, if its width isn't a multiple of the other's.**
   `a 1 4 1000:5 1008:5` raises it, with `max=1011 span=11`. Then `b 1 5 1000:5` clears it, with
   `max=1009 span=9`, though a's periods may be 1000 and 1011. After `a 1 10 990:5 1000:5`,
   `b 1 11 990:5` takes the span from 19 to 10. That's the formula that was asked for, and rule 3 holds,
   but README.md said "no width can hide jitter". A run fails as it should.
2. **A probe whose every line is malformed doesn't stop a run from passing.** Send `begin r`,
   `a 1 1 1000:5`, `b 1 4 1002:5 1062:5` (refused, for edges that aren't multiples of 4) and `end r`. It
   passes, since b was never held and so isn't silent. Only b's answer and the log tell of it, and the log
   doesn't name b. Nor does a result show that a held probe's glitch was lost to a malformed or cut-off
   line, or to closing with answers unread: of 20,001 reports sent that way, 10,107 counted, and the run
   passed without the glitch in the last.
3. **The 30 s stall is as long as the default `--silence`.** A good probe that never reads its answers,
   and kept reporting every 2 s through its stall, left its run `incomplete` with `silent=a`.
4. **A resent report can fail the next oscillator.** Send `a 1 1 1200:5`, `a 2 1 1000:5`, `begin r`,
   `a 1 1 1200:5` (`late 2`), `a 3 1 1000:5` and `end r`. It fails with `span=200`. NOTES.md gives this
   rule, but README.md, which calls resending safe, doesn't warn of it.
5. **Whether a looser bound rescues a failed run depends on the bucket width.** With `bound 20`,
   `begin r` and `a 1 4 1000:1 1020:1`, `show r` fails, and after `bound 30` it passes with no sign of the
   change. With `a 1 1 1000:1 1023:1`, the same span, it stays failed. This is the open question in NOTES.md.

## 2027-01-07, at a78da96
No new bug, and five more gaps for the owner to decide. The code hasn't changed since the review above, so
its bug is still open. The bound is 10 throughout.

### What I tried
This was on the built program, where the review above didn't look. Apart from the gaps, I found nothing wrong.
- `--every` and `--silence` from 1us to 292 years, IPv6 and odd addresses, a second monitor on the same
  port, and a restart at once.
- Output and log on files, pipes, sockets and terminals: shared, closed, slow or never read. Also `nohup`,
  and 200,000 changes of the alarm in a burst, which were all printed.
- 256 probes that report at once, break off in the middle of a line or before the answer, reconnect and
  resend. The run counted each of their 25,600 reports once.
- Connections that are idle or trickle for over 10 minutes, and 1,200 lines of up to 768 KiB that arrive
  in awkward pieces.
- 20,000 values of `rms` against exact fractions, aimed at rounding ties and powers of two.
- Edges that might collide in a hash table, and 400,000 probes and runs that come and go. Memory stayed
  at 2 MB for those.
- Memory limits from 16 MB to 1 GB, filled by reports or by unfinished lines. The monitor stayed up, and
  cut off and logged the connections that didn't fit.
- 256 probes that keep sending the longest line. The longest wait for an answer was 7 s by default, and
  28 s with `--every 100ms`.

### For the owner to decide
1. **A run can pass though nothing was measured for most of it.** Both ways follow the rules, but the result
   shows neither the gap nor the run's length. With `--silence 500ms`, each of these passes, with exit code 0:
   - `begin r`, a wait of 3 s, `a 1 1 1000:5` and `end r`. A probe's silence starts only once it's held.
   - `begin r`, `a 1 1 1000:5`, a wait of 3 s, `forget a` and `end r`, though `show r` said `incomplete`
     before the forgetting. A probe that crashes and restarts its numbering has to be forgotten, so the
     usual cure also hides its outage.
2. **A run's result can be missing from both the output and the log.**
   - Start the monitor with `| tee FILE`, send `begin r` and `a 1 1 1000:5`, and press Ctrl-C. That ends `tee`
     too, so the result was lost in 5 tries of 5. The exit code is 3, and the log says that output was lost,
     but not the verdict. README.md could suggest `tee -i`.
   - With the output unread, a failed run that ended before 11,000 more changes of the alarm was never
     printed. `ALARM changes dropped=2272` stood for it, and doesn't say that a result was among them. `end`
     did get its answer, and the exit code was 1.
3. **An engineer's connection doesn't outlast a long run.** Send `begin r` and wait. After 10 minutes the
   connection is closed, so an `end r` on it can't arrive, and the run stays open. The log says "a probe's
   connection was dropped". NOTES.md gives this rule, but README.md doesn't, and its example keeps one
   connection open in a shell.
4. **A report that's resent after a forgetting counts twice in a run.** `begin r`, `a 1 1 1000:5`, `forget a`,
   `a 1 1 1000:5` and `end r` give `reports=2 periods=10`. It was accepted twice, so rule 9 holds, but SPEC.md
   says that a duplicated report is counted once.
5. **On a terminal that falls behind, a log line can run on from an ALARM line.** NOTES.md rules that out only
   for a pipe. With the output and the log on one slow terminal, and 20,000 changes of the alarm that
   alternate with malformed lines, it happened about 90 times, as in `bound=10a line was refused: …`.
