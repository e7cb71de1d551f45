#!/usr/bin/env python3
"""Runs, on the built program: the largest numbers, and real pipes and signals."""
import decimal
import random
import re
import signal
import subprocess
import time
from concurrent.futures import ThreadPoolExecutor
from fractions import Fraction

from harness import MAX_NUMBER, Monitor, fields, results, run_tests, untimed


def three_decimals(square):
    """Returns the square root of a fraction, with halves rounded up."""
    with decimal.localcontext(decimal.Context(prec=300, rounding=decimal.ROUND_HALF_UP)):
        root = (decimal.Decimal(square.numerator) / square.denominator).sqrt()
        return str(root.quantize(decimal.Decimal("0.001")))


def test_mean_and_rms_of_any_size():
    draw = random.Random(1)

    def number():
        small = draw.getrandbits(draw.choice([2, 10, 40, 63]))
        return draw.choice([small, MAX_NUMBER - small])

    with Monitor() as monitor:
        for _ in range(200):
            lines, buckets = ["begin r"], []
            for sequence in range(draw.randrange(1, 6)):
                width, size = max(number(), 1), draw.randrange(1, 5)
                counts = {number() // width * width: number() // size or 1 for _ in range(size)}
                listed = " ".join(f"{edge}:{count}" for edge, count in counts.items())
                lines.append(f"a {sequence} {width} {listed}")
                buckets += [(Fraction(edge + min(edge + width - 1, MAX_NUMBER), 2), count)
                            for edge, count in counts.items()]

            result = fields(monitor.ask_all(lines + ["forget a", "end r"])[-1])
            periods = sum(count for _, count in buckets)
            mean = sum(middle * count for middle, count in buckets) / periods
            variance = sum((middle - mean)**2 * count for middle, count in buckets) / periods
            assert result["periods"] == str(periods), (lines, result)
            assert result["mean"] == three_decimals(mean**2), (lines, result)
            assert result["rms"] == three_decimals(variance), (lines, result)


def test_longest_results_and_log_in_one_slow_pipe():
    """As after `2>&1 | slow-reader`. Lines are logged while the RUN lines wait for room."""
    names = [f"{n:0100}" for n in range(12)]
    sent = [f"{name} 1 1" for name in names]
    for n in range(500):
        sent += [f"begin {names[0]}", f"{names[0]} 0 1 0:1 {MAX_NUMBER}:1", f"end {names[0]}"]

    with Monitor("--every", "1h", log=subprocess.STDOUT) as monitor, ThreadPoolExecutor(1) as pool:
        pool.submit(monitor.ask_all, sent)
        lines = monitor.read_slowly(  # Each result is both printed and logged.
            lambda output: output.count(b"RUN ") >= 2 * 500 and output.endswith(b"\n"))

    result = r"(\S+Z )?RUN 0{100} fail( \w+=[\d:]+){8} silent=(\d{100},){9}\d{100}"
    late = r'report 0 of "0{100}" came after 1'
    torn = [line for line in lines if not re.fullmatch(f"{result}|{late}", line)]
    assert not torn, torn[:2]


def test_stalled_output_at_a_signal_is_not_silence():
    with Monitor("--silence", "2s") as monitor:
        flickers = [f"a {n} 1 100:1 200:{n % 2}" for n in range(1, 5001)]
        assert monitor.ask_all(flickers) == ["accepted"] * 5000
        assert monitor.ask_all(["begin r", "a 5001 1 100:1"]) == ["begun", "accepted"]
        monitor.process.terminate()
        time.sleep(2.5)
        lines = untimed(monitor.process.communicate(timeout=60)[0])
        assert lines[-2].startswith("RUN r pass ") and monitor.process.returncode == 0, lines[-2:]


def test_ctrl_c_under_tee():
    with Monitor("--every", "1h") as monitor:
        tee = subprocess.Popen(["tee"], stdin=monitor.process.stdout, stdout=subprocess.DEVNULL)
        monitor.process.stdout.close()
        answers = monitor.ask_all(["begin q", "end q", "begin r", "a 1 1 1000:5", "show r"])
        tee.kill()  # A script may have been started with SIGINT ignored.
        tee.wait()
        monitor.process.send_signal(signal.SIGINT)
        log = monitor.process.stderr.read().splitlines()
        assert monitor.process.wait(60) == 3, monitor.process.returncode
        assert results(log) == [answers[1], answers[4]], log


run_tests(test_mean_and_rms_of_any_size, test_longest_results_and_log_in_one_slow_pipe,
          test_stalled_output_at_a_signal_is_not_silence, test_ctrl_c_under_tee)
