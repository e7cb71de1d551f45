#!/usr/bin/env python3
"""Runs the built program, $PROGRAM, on real sockets and pipes."""
import random
import re
import subprocess
import time
from concurrent.futures import ThreadPoolExecutor

from harness import MAX_PROBES, PROGRAM, Monitor, fields, longest_report, run_tests


def test_usage():
    assert "usage" in subprocess.check_output([PROGRAM, "--help"], text=True)
    run = subprocess.run([PROGRAM, "--listen", "127.0.0.1:0"], capture_output=True, text=True)
    assert run.returncode == 2 and "--bound" in run.stderr, run


def test_probe_that_reads_no_answers():
    with Monitor() as monitor:
        with monitor.connect() as connection:
            connection.sendall("".join(f"a {n} 1 100:{n}\n" for n in range(1, 501)).encode())
        deadline = time.monotonic() + 20
        while monitor.ask_all(["a 0 1"]) != ["late 500"]:
            assert time.monotonic() < deadline, "the last report was lost"
            time.sleep(0.05)
        assert fields(monitor.stop()[-1])["periods"] == "500"


def test_unread_output_and_log():
    """Both pipes fill up, but probes are still answered and no change of the alarm is lost."""
    with Monitor("--every", "10ms") as monitor:
        assert all(answer.startswith("refused") for answer in monitor.ask_all(["nonsense"] * 5000))
        flickers = [f"a {n} 1 100:1 200:{n % 2}" for n in range(1, 5001)]
        assert monitor.ask_all(flickers) == ["accepted"] * 5000
        changes = [fields(line)["sequence"] for line in monitor.stop() if line.startswith("ALARM ")]
        assert changes == [str(n) for n in range(1, 5001)], len(changes)


def test_output_and_log_in_one_slow_pipe():
    """As after `2>&1 | slow-reader`. Lines are logged while the ALARM lines wait for room."""
    sent = []
    for n in range(1, 8001):
        sent += [f"a {n} 1 100:1 200:{n % 2}"] + ["a 0 1"] * (n % 10 == 0)

    with Monitor("--every", "1h", log=subprocess.STDOUT) as monitor, ThreadPoolExecutor(1) as pool:
        pool.submit(monitor.ask_all, sent)
        lines = monitor.read_slowly(lambda output: output.count(b"\n") >= len(sent))

    alarm = r"\S+Z ALARM \w+ probe=a sequence=\d+ min=100 max=\d+ span=\d+ bound=10"
    late = r"report 0 of a came after \d+"
    torn = [line for line in lines if not re.fullmatch(f"{alarm}|{late}", line)]
    assert not torn, torn[:4]


def test_output_still_unread_at_a_signal():
    with Monitor() as monitor:
        flickers = [f"a {n} 1 100:1 200:{n % 2}" for n in range(1, 5001)]
        assert monitor.ask_all(flickers) == ["accepted"] * 5000
        monitor.process.terminate()
        assert monitor.process.wait(60) == 3, monitor.process.returncode
        assert "output was lost" in monitor.process.stderr.read()


def time_short_reports(crowd):
    """Times drawn reports of one width, after the crowd's. They may be late, duplicated or empty,
    and many move an end of the merged histogram, or raise or clear the alarm."""
    draw = random.Random(1)
    lines = []
    for n in range(2000):
        edges = draw.sample([0, 1_000_000, 1_500_000, 9_000_000], draw.randrange(3))
        buckets = "".join(f" {edge}:1" for edge in edges)
        line = f"s{draw.randrange(2)} {n + draw.randrange(5)} 1{buckets}"
        lines += [line] * draw.choice([1, 1, 2])

    with Monitor("--every", "1h", bound=5_000_000) as monitor:
        assert monitor.ask_all(crowd) == ["accepted"] * len(crowd)
        began = time.monotonic()
        answers = monitor.ask_all(lines)
        took = time.monotonic() - began
        assert {"accepted", "duplicate", "late"} <= {answer.split()[0] for answer in answers}
        assert sum(line.startswith("ALARM ") for line in monitor.stop()) > 100
        return took


def test_time_of_a_report_ignores_other_probes_buckets():
    few = time_short_reports([f"p{n} 1 1 1000000:1" for n in range(64)])
    many = time_short_reports([longest_report(n, 1, 1_000_000 + n * 30_000)[0] for n in range(64)])
    assert many < 5 * few + 1, f"{many:.2f} s among many buckets, and {few:.2f} s among few"


def test_largest_input():
    """Every probe sends the longest line, and no two share a bucket."""
    reports = [longest_report(n, 1, 1_000_000 + n * 30_000) for n in range(MAX_PROBES)]
    with Monitor() as monitor:
        with ThreadPoolExecutor(MAX_PROBES) as pool:
            answers = list(pool.map(lambda report: monitor.ask_all([report[0]]), reports))
        assert answers == [["accepted"]] * MAX_PROBES
        assert monitor.ask_all(["extra 1 1"]) == ["refused there are too many probes"]
        assert monitor.ask_all(["p0 2 7 1050000:1", "p0 3 1"]) == ["accepted"] * 2

        # Probes report every few seconds, so a round of short reports mustn't take longer.
        began = time.monotonic()
        short_reports = [f"p0 {4 + n} 1 1030000:{n % 2}" for n in range(MAX_PROBES + 1)]
        assert monitor.ask_all(short_reports) == ["accepted"] * len(short_reports)
        took = time.monotonic() - began
        assert took < 5, f"a round took {took:.1f} s"

        # Forgetting p0 narrows the width again, and forgetting the last probe keeps it.
        lines = ["p0 999 7 1050000:1", "forget p0", f"forget p{MAX_PROBES - 1}", "extra 1 1"]
        assert monitor.ask_all(lines) == ["accepted", "forgotten", "forgotten", "accepted"]
        summary = fields(monitor.stop()[-1])

    size = reports[0][1]
    assert summary["periods"] == str(size * (MAX_PROBES - 2)), summary
    assert summary["min"] == "1030000", summary
    assert summary["max"] == str(1_000_000 + (MAX_PROBES - 2) * 30_000 + size - 1), summary


run_tests(test_usage, test_probe_that_reads_no_answers, test_unread_output_and_log,
          test_output_and_log_in_one_slow_pipe, test_output_still_unread_at_a_signal,
          test_time_of_a_report_ignores_other_probes_buckets, test_largest_input)
