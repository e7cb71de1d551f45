# Reviews

## 2027-01-07, at b3cf978
One bug, and five gaps for the owner to decide. The bound is 10 throughout.

### What I tried
All of this was on the built program, and went as the documents say:
- 2,000 random sessions against a model written for this review, comparing every answer, ALARM and RUN
  line, last summary and exit code. They had mixed widths, late and repeated reports, forgettings, new
  bounds, overlapping runs and numbers near 2^63.
- Odd bytes and numbers, lines on both sides of 256 KiB, cut-off lines, half-closed connections, bad
  options, and the monitor's own output sent back to it.
- 16 connections that report, repeat and change the bound at once, floods of blank and endless lines,
  and a monitor with no connections left.
- Output that's closed, on a full disk, on a stopped terminal or unread for 100 s.
- The full quotas with 16 runs open (640 MB, and about 1 s for a change of width), and a 70 s pause there.

### Bug: a run passes though a glitch arrived during it, if the report is still waiting
**Input.** Start `tmp/main --listen 127.0.0.1:7400 --bound 10`, and run this. The probe stays connected
and doesn't read its answers, which NOTES.md allows at the price of one stall.

    import socket, time
    engineer = socket.create_connection(("127.0.0.1", 7400)).makefile("rw")
    def ask(line):
        print(line, file=engineer, flush=True)
        return engineer.readline()
    def is_counted(n):
        deadline = time.monotonic() + 1
        while time.monotonic() < deadline:
            if f"reports={n} " in ask("show r"): return True

    probe = socket.socket()
    probe.setsockopt(socket.SOL_SOCKET, socket.SO_RCVBUF, 8192)
    probe.setsockopt(socket.IPPROTO_TCP, socket.TCP_NODELAY, 1)
    probe.connect(("127.0.0.1", 7400))
    ask("begin r")
    for n in range(1, 1_000_000):  # until the stall, after about 30,000
        probe.sendall(b"a %d 1 1000:5\n" % n)
        if not is_counted(n): break
    probe.sendall(b"a %d 1 1000:5 1060:1\n" % (n + 1))
    time.sleep(10)
    print(ask("end r"))

**Right answer.** The run fails, and the exit code is 1. Rule 8 in NOTES.md covers "the well-formed reports
that arrived during it". This one has edges 60 apart, and was delivered whole 10 s before the run ended,
since the probe's send queue was empty by then. At the very least the run mustn't pass.

**What it did.** The exit code was 0, and the log had nothing about it by the time of the verdict.

    RUN r pass reports=30555 periods=152775 mean=1000.000 rms=0.000 min_from=a:1 max_from=a:1 min=1000 max=1000 span=0 bound=10

With SIGTERM in place of `end r`, the result is the same, and the glitch shows nowhere. NOTES.md says
that an unanswered report may be left out of the last summary, but not out of a verdict. With the default
buffer and reports sent 1,000 at a time, the stall came after about 42,000.

It also happens with no stall, in a window of milliseconds. After `begin r`, send `a 1 1 1000:5` to
`a 1000 1 1000:5` and `a 1001 1 1000:5 1060:1` in one write. Read the first answer, and send SIGTERM, or
`end r` on another connection. The run passed with exit code 0 in 20 tries of 20 each way, having counted
only a few hundred. The owner may accept that window, and then rule 8 should say what "arrived" means.

### For the owner to decide
1. **A wider report can still clear an alarm, if its width isn't a multiple of the other's.**
   `a 1 4 1000:5 1008:5` raises it, with `max=1011 span=11`. Then `b 1 5 1000:5` clears it, with
   `max=1009 span=9`, though a's periods may be 1000 and 1011. After `a 1 10 990:5 1000:5`,
   `b 1 11 990:5` takes the span from 19 to 10. That's the formula that was asked for, and rule 3 holds,
   but README.md said "no width can hide jitter". A run fails as it should.
2. **A probe whose every line is malformed doesn't stop a run from passing.** Send `begin r`,
   `a 1 1 1000:5`, `b 1 4 1002:5 1062:5` (refused, for edges that aren't multiples of 4) and `end r`. It
   passes, since b was never held and so isn't silent. Only b's answer and the log tell of it, and the log
   doesn't name b. Nor does a result show that a held probe's glitch was lost to a malformed or cut-off
   line, or to closing with answers unread: of 20,001 reports sent that way, 10,107 counted, and the run
   passed without the glitch in the last.
3. **The 30 s stall is as long as the default `--silence`.** A good probe that never reads its answers,
   and kept reporting every 2 s through its stall, left its run `incomplete` with `silent=a`.
4. **A resent report can fail the next oscillator.** Send `a 1 1 1200:5`, `a 2 1 1000:5`, `begin r`,
   `a 1 1 1200:5` (`late 2`), `a 3 1 1000:5` and `end r`. It fails with `span=200`. NOTES.md gives this
   rule, but README.md, which calls resending safe, doesn't warn of it.
5. **Whether a looser bound rescues a failed run depends on the bucket width.** With `bound 20`,
   `begin r` and `a 1 4 1000:1 1020:1`, `show r` fails, and after `bound 30` it passes with no sign of the
   change. With `a 1 1 1000:1 1023:1`, the same span, it stays failed. This is the open question in NOTES.md.
