#!/usr/bin/env python3
"""A monitor that's serving all the connections that it can says so, under real limits."""
import contextlib
import os
import random
import select

from harness import Monitor, run_tests

# A connection with no answer after this many seconds isn't being served. Each full monitor costs a
# wait this long.
PATIENCE = 3


def fill(monitor, stack):
    """Opens connections, with a report on each, until one gets no answer. That's the last."""
    connections = []
    while True:
        connection = stack.enter_context(monitor.connect())
        connections.append(connection)
        connection.sendall(f"a {len(connections)} 1\n".encode())
        if not select.select([connection], [], [], PATIENCE)[0]:
            return connections
        assert connection.recv(100) == b"accepted\n"


def full_line(count):
    return f"the monitor is full: it's serving all the connections that it can, which is {count}"


def test_full_monitor_says_so_once():
    with Monitor(max_files=256) as monitor, contextlib.ExitStack() as stack:
        connections = fill(monitor, stack)
        assert len(connections) == 129, len(connections)
        assert select.select([monitor.process.stderr], [], [], 0)[0], "the log is empty"

        connections[0].close()
        assert connections[-1].recv(100) == b"accepted\n"
        monitor.stop()
        assert monitor.log.splitlines() == [full_line(128)], monitor.log


def test_no_limit_leaves_a_probe_waiting_in_silence():
    """Whatever runs out first, the log has the number of connections that really were answered."""
    draw = random.Random(1)
    for scarce in ["files", "memory", "files that the parent left free"] * 2:
        max_files = draw.randrange(12, 300) if scarce == "files" else 900
        megabytes = draw.randrange(16, 40) if scarce == "memory" else 1000
        inherited = draw.randrange(500, 800) if "parent" in scarce else 0
        with contextlib.ExitStack() as stack:
            files = [stack.enter_context(open(os.devnull)) for _ in range(inherited)]
            monitor = stack.enter_context(Monitor(
                "--every", "100ms", max_files=max_files, pass_fds=[file.fileno() for file in files],
                env={**os.environ, "STET_MEMORY": f"{megabytes}M"}))
            served = len(fill(monitor, stack)) - 1
            monitor.stop()
            assert monitor.log.splitlines() == [full_line(served)], (scarce, served, monitor.log)


run_tests(test_no_limit_leaves_a_probe_waiting_in_silence, test_full_monitor_says_so_once)
