#!/usr/bin/env python3
"""The largest input: every probe sends the longest line, and no two share a bucket."""
import contextlib
import random
import time
from concurrent.futures import ThreadPoolExecutor

from harness import MAX_NUMBER, Monitor, Peer, fields, results, run_tests, untimed

MAX_PROBES = 256
MAX_RUNS = 16
MAX_LINE_BYTES = 256 << 10
BUCKETS = (MAX_LINE_BYTES - 20) // len(" 1000000:1")


def first_edge(probe):
    return 1_000_000 + probe * 30_000


REPORTS = [f"p{probe} 1 1" + "".join(f" {first_edge(probe) + n}:1" for n in range(BUCKETS))
           for probe in range(MAX_PROBES)]


def test_summary():
    """The merged histogram is right, and short reports and forgettings go on working."""
    with Monitor() as monitor:
        with ThreadPoolExecutor(MAX_PROBES) as pool:
            answers = list(pool.map(lambda report: monitor.ask_all([report]), REPORTS))
        assert answers == [["accepted"]] * MAX_PROBES
        assert monitor.ask_all(["extra 1 1"]) == ["refused there are too many probes"]
        assert monitor.ask_all(["p0 2 7 1050000:1", "p0 3 1"]) == ["accepted"] * 2

        # Probes report every few seconds, so a round of short reports mustn't take longer.
        began = time.monotonic()
        short_reports = [f"p0 {4 + n} 1 1030000:{n % 2}" for n in range(MAX_PROBES + 1)]
        assert monitor.ask_all(short_reports) == ["accepted"] * len(short_reports)
        took = time.monotonic() - began
        assert took < 5, f"a round took {took:.1f} s"

        # Forgetting p0 narrows the width again, and forgetting the last probe keeps it.
        lines = ["p0 999 7 1050000:1", "forget p0", f"forget p{MAX_PROBES - 1}", "extra 1 1"]
        assert monitor.ask_all(lines) == ["accepted", "forgotten", "forgotten", "accepted"]
        summary = fields(monitor.stop()[-1])

    assert summary["periods"] == str(BUCKETS * (MAX_PROBES - 2)), summary
    assert summary["min"] == "1030000", summary
    assert summary["max"] == str(first_edge(MAX_PROBES - 2) + BUCKETS - 1), summary


def test_open_runs():
    """Every run is open while every probe sends the longest line."""
    with Monitor("--every", "1h", "--silence", "1h") as monitor:
        assert monitor.ask_all([f"begin r{n}" for n in range(MAX_RUNS)]) == ["begun"] * MAX_RUNS
        assert monitor.ask_all(REPORTS) == ["accepted"] * MAX_PROBES

        # None of these lines may take longer for all the buckets that the monitor holds.
        began = time.monotonic()
        for n in range(MAX_PROBES):
            answers = monitor.ask_all(["end r0", "begin r0", f"p0 {2 + n} 1 1030000:1", "show r1"])
            assert answers[1:3] == ["begun", "accepted"], answers
        took = time.monotonic() - began
        assert took < 5, f"a round took {took:.1f} s"
        *whole, last = map(fields, results(monitor.stop(exit_code=1))[-MAX_RUNS:])

    for result in whole:
        assert result["periods"] == str((BUCKETS + 1) * MAX_PROBES), result
        assert (result["min_from"], result["max_from"]) == ("p0:1", "p255:1"), result
        assert "silent" not in result, result
    assert last["silent"] == "p1,p10,p100,p101,p102,p103,p104,p105,p106,p107", last


def test_new_bounds():
    """A new bound takes no longer for all the buckets that the monitor and its runs have seen."""
    with Monitor("--every", "1h", "--silence", "1h") as monitor:
        assert monitor.ask_all([f"begin r{n}" for n in range(MAX_RUNS)]) == ["begun"] * MAX_RUNS
        assert monitor.ask_all(REPORTS) == ["accepted"] * MAX_PROBES

        began = time.monotonic()
        answers = monitor.ask_all([f"bound {MAX_NUMBER}", "bound 10"] * 500)
        took = time.monotonic() - began
        assert answers == ["was 10", f"was {MAX_NUMBER}"] * 500, answers[:4]
        assert took < 5, f"a round took {took:.1f} s"

        longest = "bound " + str(MAX_NUMBER).zfill(MAX_LINE_BYTES - len("bound \n"))
        assert monitor.ask_all([longest]) == ["was 10"]
        output = monitor.stop(exit_code=1)

    assert sum(" was=" in line for line in output) == 1001
    assert len(results(output)) == MAX_RUNS, output[-1 - MAX_RUNS:]
    for line in results(output):
        assert " fail " in line and line.endswith(" bound=10"), line
    assert output[-1].endswith(f" bound={MAX_NUMBER} alarm=clear"), output[-1]
    assert fields(output[-1])["periods"] == str(BUCKETS * MAX_PROBES), output[-1]


def test_end_that_waits():
    """Every probe has sent the longest line, with no answer yet, when the run is ended."""
    for by_signal in [False, True]:
        with Monitor("--every", "1h", bound=10**9) as monitor:
            engineer, probes = Peer(monitor), [Peer(monitor) for _ in REPORTS]
            engineer.ask("begin r")
            for probe, line in zip(probes, REPORTS):
                probe.send(line)
            if by_signal:
                monitor.process.terminate()
            else:
                engineer.ask("end r")
                assert [probe.read() for probe in probes] == ["accepted"] * MAX_PROBES
                monitor.process.terminate()
            [result] = results(untimed(monitor.process.stdout.read()))
            is_whole = " pass reports=256 " in result
            assert is_whole or " incomplete " in result and " missed=backlog" in result, result
            assert monitor.process.wait(60) == (0 if is_whole else 1), monitor.process.returncode


def test_commands_after_every_end():
    """Every run is ended behind every probe's longest line. A new bound and a signal follow."""
    names = [f"r{n}" for n in range(MAX_RUNS)]
    with Monitor("--every", "1h", "--silence", "1h") as monitor, contextlib.ExitStack() as stack:
        monitor.ask_all([f"begin {name}" for name in names] + ["p0 0 1 0:1 11:1"])
        connections = [stack.enter_context(monitor.connect()) for _ in REPORTS + names]
        lines = REPORTS + [f"end {name}" for name in names]
        for connection, line in zip(connections, lines):
            connection.sendall(f"{line}\n".encode())
        while monitor.ask_all([f"show {name}" for name in names]) != ["unknown"] * len(names):
            pass
        assert monitor.ask_all(["bound 5"]) == ["was 10"]
        printed = results(monitor.stop_and_check_log(exit_code=1))
    assert sorted(line.split()[1] for line in printed) == sorted(names), printed
    for line in printed:
        result = fields(line)
        assert " fail " in line and result["bound"] == "10", line
        assert result["reports"] == "257" or result["missed"] == "backlog", line


def time_short_reports(crowd):
    """Times drawn reports of one width, after the crowd's. They may be late, duplicated or empty,
    and many move an end of the merged histogram, or raise or clear the alarm."""
    draw = random.Random(1)
    lines = []
    for n in range(2000):
        edges = draw.sample([0, 1_000_000, 1_500_000, 9_000_000], draw.randrange(3))
        buckets = "".join(f" {edge}:1" for edge in edges)
        line = f"s{draw.randrange(2)} {n + draw.randrange(5)} 1{buckets}"
        lines += [line] * draw.choice([1, 1, 2])

    with Monitor("--every", "1h", bound=5_000_000) as monitor:
        assert monitor.ask_all(crowd) == ["accepted"] * len(crowd)
        began = time.monotonic()
        answers = monitor.ask_all(lines)
        took = time.monotonic() - began
        assert {"accepted", "duplicate", "late"} <= {answer.split()[0] for answer in answers}
        assert sum(line.startswith("ALARM ") for line in monitor.stop()) > 100
        return took


def test_time_of_a_report_ignores_other_probes_buckets():
    few = time_short_reports([f"p{n} 1 1 1000000:1" for n in range(64)])
    many = time_short_reports(REPORTS[:64])
    assert many < 5 * few + 1, f"{many:.2f} s among many buckets, and {few:.2f} s among few"


run_tests(test_summary, test_open_runs, test_new_bounds, test_end_that_waits,
          test_commands_after_every_end, test_time_of_a_report_ignores_other_probes_buckets)
