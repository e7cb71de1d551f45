#!/usr/bin/env python3
"""A run doesn't pass while a report waits on its connection, on real sockets."""
import contextlib
import signal
import socket
import threading
import time
from concurrent.futures import ThreadPoolExecutor

from harness import Monitor, Peer, busy_connection, fields, results, run_tests


def finish(monitor, engineer, by_signal):
    """Ends run r, which mustn't pass, and returns its result."""
    answer = None if by_signal else engineer.ask("end r")
    [printed] = results(monitor.stop(exit_code=1))
    assert by_signal or answer == printed, (answer, printed)
    return printed


def glitch_behind_a_stall(by_signal):
    def is_counted(n):
        deadline = time.monotonic() + 2
        while time.monotonic() < deadline:
            if f"reports={n} " in engineer.ask("show r"):
                return True
            time.sleep(0.001)

    with Monitor("--silence", "1h") as monitor, socket.socket() as probe:
        engineer = Peer(monitor)
        probe.setsockopt(socket.SOL_SOCKET, socket.SO_RCVBUF, 8192)
        probe.setsockopt(socket.IPPROTO_TCP, socket.TCP_NODELAY, 1)
        probe.connect(("127.0.0.1", monitor.port))
        engineer.ask("begin r")
        for sent in range(100, 1_000_000, 100):
            probe.sendall(b"".join(b"a %d 1 1000:5\n" % n for n in range(sent - 99, sent + 1)))
            if not is_counted(sent):
                break
        probe.sendall(b"a %d 1 1000:5 1060:1\n" % (sent + 1))
        time.sleep(10)
        assert engineer.ask("show r").startswith("RUN r pass "), "the probe didn't stall"
        result = finish(monitor, engineer, by_signal)

    assert result.startswith(f"RUN r fail reports={sent + 1} "), (sent, result)
    assert result.endswith(" min=1000 max=1060 span=60 bound=10"), result


def test_glitch_behind_a_stall():
    with ThreadPoolExecutor(2) as pool:
        list(pool.map(glitch_behind_a_stall, [False, True]))


def test_glitch_behind_a_burst():
    for by_signal in [False, True] * 10:
        with Monitor() as monitor:
            engineer, probe = Peer(monitor), Peer(monitor)
            engineer.ask("begin r")
            probe.send(*[f"a {n} 1 1000:5" for n in range(1, 1001)], "a 1001 1 1000:5 1060:1")
            assert probe.read() == "accepted"
            assert finish(monitor, engineer, by_signal) == (
                "RUN r fail reports=1001 periods=5006 mean=1000.012 rms=0.848 min_from=a:1 "
                "max_from=a:1001 min=1000 max=1060 span=60 bound=10")
            assert by_signal or [probe.read() for _ in range(1000)] == ["accepted"] * 1000


def test_glitch_on_a_connection_that_is_not_yet_accepted():
    for by_signal in [False, True] * 10:
        with Monitor() as monitor:
            engineer = Peer(monitor)
            assert [engineer.ask("begin r"), engineer.ask("a 1 1 1000:5")] == ["begun", "accepted"]
            monitor.process.send_signal(signal.SIGSTOP)
            probes = [Peer(monitor) for _ in range(50)]
            probes[-1].send("b 1 1 1060:1")
            if by_signal:
                monitor.process.terminate()
            else:
                engineer.send("end r")
            monitor.process.send_signal(signal.SIGCONT)
            assert by_signal or engineer.read().startswith("RUN r fail ")
            [result] = results(monitor.stop(exit_code=1))
            assert result.startswith("RUN r fail "), result


def timed(ask, line):
    began = time.monotonic()
    return ask(line), time.monotonic() - began


def test_busy_and_idle_connections_do_not_hold_up_an_end():
    is_flooding, is_over = threading.Event(), threading.Event()

    def report(name):
        probe, sent = Peer(monitor), 0
        while not is_over.is_set():
            size = 1000 if name == "a" and is_flooding.is_set() else 1
            probe.send(*[f"{name} {sent + n} 1 1000:5" for n in range(size)])
            sent += size
            if size == 1:
                assert probe.read() == "accepted"
                time.sleep(0.01)
            elif sent < 2 * size:  # The answers are read beside the flood, so that it never pauses.
                pool.submit(lambda: all(probe.reader))

    with ThreadPoolExecutor(8) as pool, Monitor() as monitor, contextlib.ExitStack() as stack:
        stack.callback(is_over.set)
        first, second, _idle, unfinished = [Peer(monitor) for _ in range(4)]
        assert [first.ask(f"begin {name}") for name in "rst"] == ["begun"] * 3
        unfinished.socket.sendall(b"x 1 1 1060:1")
        for name in "abcd":
            pool.submit(report, name)
        time.sleep(0.5)
        for answer, took in pool.map(timed, [first.ask, second.ask], ["end r", "end s"]):
            assert " pass " in answer and "missed" not in answer and took < 1, (answer, took)

        is_flooding.set()
        time.sleep(0.2)
        answer, took = timed(first.ask, "end t")
        verdict = (answer.split()[2], fields(answer).get("missed"))
        assert verdict in [("pass", None), ("incomplete", "backlog")] and took < 3, (answer, took)


def test_flood_that_reads_no_answers():
    """Its long answers are only kept up to their quota, so it stalls again, and the runs say so."""
    with Monitor() as monitor:
        engineer, flooder = Peer(monitor), Peer(monitor)
        names = ["r", "s", "x" * 100]
        assert [engineer.ask(f"begin {name}") for name in names] == ["begun"] * 3
        assert engineer.ask(f"{names[2]} 1 1 1000:5") == "accepted"
        flooder.socket.settimeout(2)
        with ThreadPoolExecutor(1) as pool:
            pool.submit(flooder.send, *[f"show {names[2]}"] * 300_000)
            time.sleep(0.5)
            answer, took = timed(engineer.ask, "end r")
        assert answer.endswith(" bound=10 missed=backlog") and took < 3, (answer, took)
        with open(f"/proc/{monitor.process.pid}/status") as status:
            [peak] = [int(line.split()[1]) for line in status if line.startswith("VmHWM")]
        assert peak < 60_000, f"it took {peak} kB"

        output, took = timed(monitor.stop, 1)
        assert sum(line.endswith(" missed=backlog") for line in output) == 3 and took < 5, output


def test_second_ctrl_c_during_the_wait():
    # A script may have been started with SIGINT ignored, which the monitor would inherit.
    signal.signal(signal.SIGINT, signal.default_int_handler)
    with Monitor("--every", "1h") as monitor:
        assert monitor.ask_all(["begin r"]) == ["begun"]
        with busy_connection(monitor):
            monitor.process.send_signal(signal.SIGINT)
            time.sleep(0.5)
            assert monitor.process.poll() is None, "the run didn't wait"
            monitor.process.send_signal(signal.SIGINT)
            assert monitor.process.wait(1) == -signal.SIGINT, monitor.process.returncode
        output, log = monitor.process.communicate()
    assert output == "" and results(log.splitlines()) == [], (output, log)


run_tests(test_glitch_behind_a_burst, test_glitch_on_a_connection_that_is_not_yet_accepted,
          test_busy_and_idle_connections_do_not_hold_up_an_end, test_flood_that_reads_no_answers,
          test_second_ctrl_c_during_the_wait, test_glitch_behind_a_stall)
