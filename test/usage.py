#!/usr/bin/env python3
"""The built program's help, and what it says about a missing option."""
import subprocess

from harness import PROGRAM, run_tests


def test_usage():
    assert "usage" in subprocess.check_output([PROGRAM, "--help"], text=True)
    run = subprocess.run([PROGRAM, "--listen", "127.0.0.1:0"], capture_output=True, text=True)
    assert run.returncode == 2 and "--bound" in run.stderr, run


run_tests(test_usage)
