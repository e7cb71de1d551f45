#!/usr/bin/env python3
"""A monitor that's serving all the connections that it can says so, under real limits."""
import contextlib
import select

from harness import Monitor, run_tests

# An answer takes a millisecond or so. This leaves room for a busy machine.
MAX_WAIT = 3


def fill(monitor, stack):
    """Opens connections, with a report on each, until one gets no answer. That's the last."""
    connections = []
    while True:
        connection = stack.enter_context(monitor.connect())
        connections.append(connection)
        connection.sendall(f"a {len(connections)} 1\n".encode())
        if not select.select([connection], [], [], MAX_WAIT)[0]:
            return connections
        assert connection.recv(100) == b"accepted\n"


def full_line(count):
    return f"the monitor is full: it's serving all the connections that it can, which is {count}"


def test_full_monitor_says_so_once():
    with Monitor(max_files=256) as monitor, contextlib.ExitStack() as stack:
        connections = fill(monitor, stack)
        assert len(connections) == 129, len(connections)
        assert select.select([monitor.process.stderr], [], [], 0)[0], "the log is empty"

        connections[0].close()
        assert connections[-1].recv(100) == b"accepted\n"
        monitor.stop()
        assert monitor.log.splitlines() == [full_line(128)], monitor.log


run_tests(test_full_monitor_says_so_once)
