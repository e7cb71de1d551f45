"""What the scripts share, to run the built program, $PROGRAM."""
import contextlib
import os
import resource
import signal
import socket
import subprocess
import time
from concurrent.futures import ThreadPoolExecutor

PROGRAM = os.environ["PROGRAM"]
MAX_NUMBER = 2**63 - 1


class Monitor:
    """Nothing reads its output or its log until it's stopped."""

    def __init__(self, *options, bound=10, log=subprocess.PIPE, max_files=None, **popen):
        def limit_files():
            resource.setrlimit(resource.RLIMIT_NOFILE, (max_files, max_files))

        self.process = subprocess.Popen(
            [PROGRAM, "--listen", "127.0.0.1:0", "--bound", str(bound), *options],
            stdout=subprocess.PIPE, stderr=log, text=True,
            preexec_fn=limit_files if max_files else None, **popen)
        greeting = (self.process.stderr or self.process.stdout).readline()
        self.port = int(greeting.rsplit(":", 1)[1])

    def __enter__(self):
        return self

    def __exit__(self, *_):
        self.process.kill()
        self.process.wait()

    def connect(self):
        return socket.create_connection(("127.0.0.1", self.port), timeout=120)

    def ask_all(self, lines):
        """Asks each in turn on one new connection, and returns the answers."""
        with contextlib.closing(Peer(self)) as peer:
            return [peer.ask(line) for line in lines]

    def read_slowly(self, is_done):
        """Returns the lines of output, once `is_done` is true of the bytes so far."""
        output = b""
        while not is_done(output):
            piece = os.read(self.process.stdout.fileno(), 1000)
            assert piece, "the monitor ended"
            output += piece
            time.sleep(0.002)
        return output.decode().splitlines()

    def stop(self, exit_code=0):
        """Returns what was printed, without the times."""
        self.process.send_signal(signal.SIGTERM)
        output, self.log = self.process.communicate(timeout=60)
        assert self.process.returncode == exit_code, (self.process.returncode, self.log[-500:])
        return untimed(output)

    def stop_and_check_log(self, exit_code):
        """Like `stop`, but each result has to be logged too."""
        printed = self.stop(exit_code)
        assert results(self.log.splitlines()) == results(printed), (self.log, printed)
        return printed


class Peer:
    """A connection to the monitor, as a probe or an engineer has."""

    def __init__(self, monitor):
        self.socket = monitor.connect()
        self.reader = self.socket.makefile()

    def send(self, *lines):
        self.socket.sendall("".join(f"{line}\n" for line in lines).encode())

    def read(self):
        return self.reader.readline().strip()

    def ask(self, line):
        self.send(line)
        return self.read()

    def close(self):
        self.reader.close()
        self.socket.close()


@contextlib.contextmanager
def busy_connection(monitor):
    """Sends `forget x` without a pause, and reads the answers, until the block ends."""
    def flood():
        with contextlib.suppress(OSError):
            while True:
                peer.socket.sendall(b"forget x\n" * 100_000)

    with contextlib.closing(Peer(monitor)) as peer, ThreadPoolExecutor(2) as pool:
        try:
            pool.submit(flood)
            assert peer.read() == "unknown"
            pool.submit(all, peer.reader)
            yield
        finally:
            with contextlib.suppress(OSError):  # A monitor that has stopped has reset it already.
                peer.socket.shutdown(socket.SHUT_RDWR)


def untimed(output):
    return [line.split(" ", 1)[1] for line in output.splitlines()]


def results(lines):
    return [line for line in lines if line.startswith("RUN ")]


def fields(line):
    return dict(word.split("=") for word in line.split() if "=" in word)


def run_tests(*tests):
    for test in tests:
        began = time.monotonic()
        test()
        print(f"{test.__name__}: {time.monotonic() - began:.1f} s", flush=True)
