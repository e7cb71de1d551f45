#!/usr/bin/env python3
"""The output and the log on real pipes, which are slow, unread or closed."""
import re
import signal
import subprocess
import time
from concurrent.futures import ThreadPoolExecutor

from harness import MAX_NUMBER, Monitor, fields, results, run_tests, untimed


def test_unread_output_and_log():
    """Both pipes fill up, but probes are still answered and no change of the alarm is lost."""
    with Monitor("--every", "10ms") as monitor:
        assert all(answer.startswith("refused") for answer in monitor.ask_all(["nonsense"] * 5000))
        flickers = [f"a {n} 1 100:1 200:{n % 2}" for n in range(1, 5001)]
        assert monitor.ask_all(flickers) == ["accepted"] * 5000
        changes = [fields(line)["sequence"] for line in monitor.stop() if line.startswith("ALARM ")]
        assert changes == [str(n) for n in range(1, 5001)], len(changes)


def test_output_and_log_in_one_slow_pipe():
    """As after `2>&1 | slow-reader`. Lines are logged while the ALARM lines wait for room."""
    sent = []
    for n in range(1, 8001):
        sent += [f"a {n} 1 100:1 200:{n % 2}"] + ["a 0 1"] * (n % 10 == 0)

    with Monitor("--every", "1h", log=subprocess.STDOUT) as monitor, ThreadPoolExecutor(1) as pool:
        pool.submit(monitor.ask_all, sent)
        lines = monitor.read_slowly(lambda output: output.count(b"\n") >= len(sent))

    alarm = r"\S+Z ALARM \w+ probe=a sequence=\d+ min=100 max=\d+ span=\d+ bound=10"
    late = r"report 0 of a came after \d+"
    torn = [line for line in lines if not re.fullmatch(f"{alarm}|{late}", line)]
    assert not torn, torn[:4]


def test_longest_results_and_log_in_one_slow_pipe():
    """As after `2>&1 | slow-reader`. Lines are logged while the RUN lines wait for room."""
    names = [f"{n:0100}" for n in range(12)]
    sent = [f"{name} 1 1" for name in names]
    for n in range(500):
        sent += [f"begin {names[0]}", f"{names[0]} 0 1 0:1 {MAX_NUMBER}:1", f"end {names[0]}"]

    with Monitor("--every", "1h", log=subprocess.STDOUT) as monitor, ThreadPoolExecutor(1) as pool:
        pool.submit(monitor.ask_all, sent)
        lines = monitor.read_slowly(  # Each result is both printed and logged.
            lambda output: output.count(b"RUN ") >= 2 * 500 and output.endswith(b"\n"))

    result = r"(\S+Z )?RUN 0{100} fail( \w+=[\d:]+){8} silent=(\d{100},){9}\d{100}"
    late = r'report 0 of "0{100}" came after 1'
    torn = [line for line in lines if not re.fullmatch(f"{result}|{late}", line)]
    assert not torn, torn[:2]


def test_output_still_unread_at_a_signal():
    with Monitor() as monitor:
        flickers = [f"a {n} 1 100:1 200:{n % 2}" for n in range(1, 5001)]
        assert monitor.ask_all(flickers) == ["accepted"] * 5000
        monitor.process.terminate()
        assert monitor.process.wait(60) == 3, monitor.process.returncode
        assert "output was lost" in monitor.process.stderr.read()


def test_stalled_output_at_a_signal_is_not_silence():
    with Monitor("--silence", "2s") as monitor:
        flickers = [f"a {n} 1 100:1 200:{n % 2}" for n in range(1, 5001)]
        assert monitor.ask_all(flickers) == ["accepted"] * 5000
        assert monitor.ask_all(["begin r", "a 5001 1 100:1"]) == ["begun", "accepted"]
        monitor.process.terminate()
        time.sleep(2.5)
        lines = untimed(monitor.process.communicate(timeout=60)[0])
        assert lines[-2].startswith("RUN r pass ") and monitor.process.returncode == 0, lines[-2:]


def test_ctrl_c_under_tee():
    with Monitor("--every", "1h") as monitor:
        tee = subprocess.Popen(["tee"], stdin=monitor.process.stdout, stdout=subprocess.DEVNULL)
        monitor.process.stdout.close()
        answers = monitor.ask_all(["begin q", "end q", "begin r", "a 1 1 1000:5", "show r"])
        tee.kill()  # A script may have been started with SIGINT ignored.
        tee.wait()
        monitor.process.send_signal(signal.SIGINT)
        log = monitor.process.stderr.read().splitlines()
        assert monitor.process.wait(60) == 3, monitor.process.returncode
        assert results(log) == [answers[1], answers[4]], log


run_tests(test_unread_output_and_log, test_output_and_log_in_one_slow_pipe,
          test_longest_results_and_log_in_one_slow_pipe, test_output_still_unread_at_a_signal,
          test_stalled_output_at_a_signal_is_not_silence, test_ctrl_c_under_tee)
