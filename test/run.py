#!/usr/bin/env python3
"""Runs the built program, $PROGRAM, on real sockets and pipes."""
import re
import subprocess
import time
from concurrent.futures import ThreadPoolExecutor

from harness import PROGRAM, Monitor, fields, run_tests


def test_usage():
    assert "usage" in subprocess.check_output([PROGRAM, "--help"], text=True)
    run = subprocess.run([PROGRAM, "--listen", "127.0.0.1:0"], capture_output=True, text=True)
    assert run.returncode == 2 and "--bound" in run.stderr, run


def test_probe_that_reads_no_answers():
    with Monitor() as monitor:
        with monitor.connect() as connection:
            connection.sendall("".join(f"a {n} 1 100:{n}\n" for n in range(1, 501)).encode())
        deadline = time.monotonic() + 20
        while monitor.ask_all(["a 0 1"]) != ["late 500"]:
            assert time.monotonic() < deadline, "the last report was lost"
            time.sleep(0.05)
        assert fields(monitor.stop()[-1])["periods"] == "500"


def test_unread_output_and_log():
    """Both pipes fill up, but probes are still answered and no change of the alarm is lost."""
    with Monitor("--every", "10ms") as monitor:
        assert all(answer.startswith("refused") for answer in monitor.ask_all(["nonsense"] * 5000))
        flickers = [f"a {n} 1 100:1 200:{n % 2}" for n in range(1, 5001)]
        assert monitor.ask_all(flickers) == ["accepted"] * 5000
        changes = [fields(line)["sequence"] for line in monitor.stop() if line.startswith("ALARM ")]
        assert changes == [str(n) for n in range(1, 5001)], len(changes)


def test_output_and_log_in_one_slow_pipe():
    """As after `2>&1 | slow-reader`. Lines are logged while the ALARM lines wait for room."""
    sent = []
    for n in range(1, 8001):
        sent += [f"a {n} 1 100:1 200:{n % 2}"] + ["a 0 1"] * (n % 10 == 0)

    with Monitor("--every", "1h", log=subprocess.STDOUT) as monitor, ThreadPoolExecutor(1) as pool:
        pool.submit(monitor.ask_all, sent)
        lines = monitor.read_slowly(lambda output: output.count(b"\n") >= len(sent))

    alarm = r"\S+Z ALARM \w+ probe=a sequence=\d+ min=100 max=\d+ span=\d+ bound=10"
    late = r"report 0 of a came after \d+"
    torn = [line for line in lines if not re.fullmatch(f"{alarm}|{late}", line)]
    assert not torn, torn[:4]


def test_output_still_unread_at_a_signal():
    with Monitor() as monitor:
        flickers = [f"a {n} 1 100:1 200:{n % 2}" for n in range(1, 5001)]
        assert monitor.ask_all(flickers) == ["accepted"] * 5000
        monitor.process.terminate()
        assert monitor.process.wait(60) == 3, monitor.process.returncode
        assert "output was lost" in monitor.process.stderr.read()


run_tests(test_usage, test_probe_that_reads_no_answers, test_unread_output_and_log,
          test_output_and_log_in_one_slow_pipe, test_output_still_unread_at_a_signal)
