#!/usr/bin/env python3
"""Rule 6 of NOTES.md, on real sockets: a probe that misbehaves doesn't hold up the others."""
import contextlib
import socket
import threading
import time

from harness import Monitor, fields, run_tests

# An answer or a stop that takes more seconds than this was held up, even on a busy machine.
MAX_DELAY = 5


@contextlib.contextmanager
def sending(monitor, chunks):
    """Sends the chunks from another thread, until they or the block end, and reads no answers."""
    def send():
        with contextlib.suppress(OSError):
            for chunk in chunks:
                connection.sendall(chunk)

    with monitor.connect() as connection:
        sender = threading.Thread(target=send)
        sender.start()
        try:
            yield
        finally:
            with contextlib.suppress(OSError):  # A monitor that has stopped has reset it already.
                connection.shutdown(socket.SHUT_RDWR)
            sender.join()


def latest_sequence(monitor, probe):
    """Asks on a new connection, as another probe would, and checks that it isn't kept waiting."""
    began = time.monotonic()
    [answer] = monitor.ask_all([f"{probe} 0 1"])
    waited = time.monotonic() - began
    assert waited < MAX_DELAY, f"an answer took {waited:.1f} s"
    assert answer.startswith("late "), answer
    return int(answer.split()[1])


def test_flood_of_costly_reports():
    """Each short line changes the width, so one read holds many seconds of rebinning. The probe
    leaves at once, since writing its answers would give the others a turn anyway."""
    buckets = " ".join(f"{edge}:1" for edge in range(25_000))
    with Monitor() as monitor:
        assert monitor.ask_all([f"p{n} 1 1 {buckets}" for n in range(64)]) == ["accepted"] * 64
        assert monitor.ask_all(["a 1 1"]) == ["accepted"]
        with monitor.connect() as connection:
            lines = [f"a {n} {1 + n % 2} 0:1\n" for n in range(2, 5000)]
            connection.sendall("".join(lines).encode())
        deadline = time.monotonic() + 20
        while latest_sequence(monitor, "a") < 5:
            assert time.monotonic() < deadline, "the flood was lost"
        seen = [latest_sequence(monitor, "a") for _ in range(5)]
        assert seen[0] < seen[-1], f"the flood had ended: {seen}"
        assert fields(monitor.stop()[-1])["periods"] == "1600001"


def test_signal_during_a_flood_on_many_connections():
    """Each connection in turn changes the width, so one round of them takes many seconds."""
    reports = [f"p{n} 1 1" + "".join(f" {edge}:1" for edge in range(n, 1_280_000, 64))
               for n in range(64)]
    with Monitor() as monitor, contextlib.ExitStack() as stack:
        assert monitor.ask_all(reports) == ["accepted"] * 64
        connections = [stack.enter_context(monitor.connect()) for _ in range(190)]
        for connection in connections:
            connection.sendall(b"p0 0 1\n")
            assert connection.recv(100) == b"late 1\n"
        for n, connection in enumerate(connections):
            lines = [f"a {1000 * turn + n} {1 + (turn + n) % 2} 0:1\n" for turn in range(10)]
            connection.sendall("".join(lines).encode())
        time.sleep(1)
        began = time.monotonic()
        assert fields(monitor.stop()[-1])["periods"] == "1280001"
        waited = time.monotonic() - began
        assert waited < MAX_DELAY, f"stopping took {waited:.1f} s"


def test_flood_that_gets_no_answers():
    """Blank lines, or one line that never ends, can be sent for ever without reading anything."""
    for byte in [b"\n", b"x"]:
        with Monitor() as monitor, sending(monitor, iter(lambda: byte * 65_536, None)):
            assert monitor.ask_all(["b 1 1"]) == ["accepted"]
            for _ in range(20):
                assert latest_sequence(monitor, "b") == 1
                time.sleep(0.02)
            assert fields(monitor.stop()[-1])["probes"] == "1"


def test_probe_that_leaves_and_never_reads():
    with Monitor() as monitor:
        with monitor.connect() as connection:
            connection.sendall("".join(f"a {n} 1 100:{n}\n" for n in range(1, 501)).encode())
        deadline = time.monotonic() + 20
        while monitor.ask_all(["a 0 1"]) != ["late 500"]:
            assert time.monotonic() < deadline, "the last report was lost"
            time.sleep(0.05)
        assert fields(monitor.stop()[-1])["periods"] == "500"


def test_probe_that_stays_and_never_reads():
    """Its 30 MB of refusals fill the connection. It stalls for 30 s, once, and then it counts."""
    with Monitor() as monitor:
        assert monitor.ask_all(["a 1 1"]) == ["accepted"]
        began = time.monotonic()
        with sending(monitor, [b"nonsense\n" * 600_000, b"a 2 1 100:7\n"]):
            while latest_sequence(monitor, "a") == 1:
                assert time.monotonic() - began < 120, "the last report was lost"
                time.sleep(0.1)
            assert time.monotonic() - began > 30, "the connection never filled"
            assert fields(monitor.stop()[-1])["periods"] == "7"


run_tests(test_flood_of_costly_reports, test_signal_during_a_flood_on_many_connections,
          test_flood_that_gets_no_answers, test_probe_that_leaves_and_never_reads,
          test_probe_that_stays_and_never_reads)
