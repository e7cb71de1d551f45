#!/usr/bin/env python3
"""Commands that come after an `end` leave its run alone, on real sockets."""
import contextlib
import os
import random
import signal
import subprocess
import time

from harness import Monitor, busy_connection, fields, results, run_tests

STEADY = "reports=1 periods=5 mean=1000.000 rms=0.000 min_from=a:1 max_from=a:1 min=1000 max=1000"


def fire(monitor, *lines):
    """Sends each on a connection of its own, as a test script would, and reads no answer."""
    script = "\n".join(f"echo '{line}' > /dev/tcp/127.0.0.1/{monitor.port}" for line in lines)
    subprocess.run(["bash", "-ec", script], check=True)
    time.sleep(0.1)


def test_clearing_up_after_a_dead_probe():
    for fired, expected, exit_code in [
        (["end r", "forget b"], f"RUN r incomplete {STEADY} span=0 bound=10 silent=b", 1),
        (["forget b", "end r"], f"RUN r pass {STEADY} span=0 bound=10", 0),
    ]:
        with Monitor() as monitor:
            monitor.ask_all(["b 1 1 1000:5", "begin r", "a 1 1 1000:5"])
            fire(monitor, *fired)
            printed = monitor.stop_and_check_log(exit_code)
        assert results(printed) == [expected] and printed[-1].startswith("probes=1 "), printed


def test_next_run_with_the_same_name():
    with Monitor() as monitor:
        monitor.ask_all(["begin r", "a 1 1 1000:5"])
        fire(monitor, "end r", "begin r")
        monitor.ask_all(["a 2 1 1000:5 1060:1", "end r"])
        printed = monitor.stop_and_check_log(exit_code=1)
    assert "refused" not in monitor.log, monitor.log
    assert results(printed) == [
        f"RUN r pass {STEADY} span=0 bound=10",
        "RUN r fail reports=1 periods=6 mean=1010.000 rms=22.361 min_from=a:2 max_from=a:2 "
        "min=1000 max=1060 span=60 bound=10",
    ], printed


def test_looser_bound_for_the_next_grade():
    with Monitor() as monitor:
        monitor.ask_all(["begin r", "begin s", "a 1 4 1000:5 1008:5"])
        fire(monitor, "end r", "bound 20")
        monitor.ask_all(["end s"])
        printed = monitor.stop_and_check_log(exit_code=1)
    figures = ("reports=1 periods=10 mean=1005.500 rms=4.000 min_from=a:1 max_from=a:1 "
               "min=1000 max=1011 span=11")
    expected = [f"RUN r fail {figures} bound=10", f"RUN s pass {figures} bound=20"]
    assert results(printed) == expected, printed


def test_tighter_bound_for_the_next_grade():
    figures = ("reports=1 periods=10 mean=1004.000 rms=4.000 min_from=a:1 max_from=a:1 "
               "min=1000 max=1008 span=8")
    alarm = "ALARM raised was=10 min=1000 max=1008 span=8 bound=5"
    for fired, expected, exit_code in [
        (["end r", "bound 5"], f"RUN r pass {figures} bound=10", 0),
        (["bound 5", "end r"], f"RUN r fail {figures} bound=5", 1),
    ]:
        with Monitor("--every", "1h") as monitor:
            monitor.ask_all(["begin r", "a 1 1 1000:5 1008:5"])
            fire(monitor, *fired)
            printed = monitor.stop_and_check_log(exit_code)
        assert sorted(printed[:-1]) == [alarm, expected], printed


def test_forgotten_probe_becomes_silent_during_the_wait():
    with Monitor("--every", "1h", "--silence", "1s") as monitor:
        monitor.ask_all(["begin r", "begin s", "a 1 1 1000:5", "a 2 1 1000:x"])
        with busy_connection(monitor):
            time.sleep(0.1)
            fire(monitor, "end s")
            assert monitor.ask_all(["show s", "forget a"]) == ["unknown", "forgotten"]
            printed = monitor.stop_and_check_log(exit_code=1)
    incomplete = f"incomplete {STEADY} span=0 bound=10 missed=backlog,gap,malformed"
    assert results(printed) == [f"RUN s {incomplete} silent=a", f"RUN r {incomplete}"], printed


def test_commands_that_are_fired_at_a_monitor_with_no_core():
    """On a busy machine, the monitor only wakes once both connections are waiting."""
    with Monitor("--every", "1h") as monitor:
        for n in range(30):
            monitor.ask_all(["bound 10", "begin r", f"a {n} 1 1000:5"])
            time.sleep(0.02)
            monitor.process.send_signal(signal.SIGSTOP)
            fire(monitor, "end r", "bound 20")
            monitor.process.send_signal(signal.SIGCONT)
            time.sleep(0.1)
        printed = monitor.stop_and_check_log(exit_code=0)
    bounds = [fields(line)["bound"] for line in results(printed)]
    assert bounds == ["10"] * 30, bounds


def test_order_of_new_connections():
    """Each answer to `bound` gives the one before, so together they show the order of the lines."""
    draw = random.Random(1)
    with Monitor("--every", "1h") as monitor:
        for _ in range(100):
            crowd = draw.choice([2, 3, 10, 50])
            monitor.ask_all(["bound 0"])
            time.sleep(draw.choice([0, 0.002, 0.02]))
            with contextlib.ExitStack() as stack:
                monitor.process.send_signal(signal.SIGSTOP)
                os.waitpid(monitor.process.pid, os.WUNTRACED)
                readers = []
                for n in range(crowd):
                    connection = stack.enter_context(monitor.connect())
                    behind = "show x\n" * draw.choice([0, 0, 1, 100])
                    connection.sendall(f"bound {n + 1}\n{behind}".encode())
                    readers.append(stack.enter_context(connection.makefile()))
                monitor.process.send_signal(signal.SIGCONT)
                answers = [reader.readline().strip() for reader in readers]
            assert answers == [f"was {n}" for n in range(crowd)], answers


run_tests(test_clearing_up_after_a_dead_probe, test_next_run_with_the_same_name,
          test_looser_bound_for_the_next_grade, test_tighter_bound_for_the_next_grade,
          test_forgotten_probe_becomes_silent_during_the_wait,
          test_commands_that_are_fired_at_a_monitor_with_no_core, test_order_of_new_connections)
