#!/usr/bin/env python3
"""Checks that the service starts on a free port, and not on one that another copy is listening on.

slow/many_restarts.py does so often enough to meet a rare failure.
"""
import os
import subprocess
import sys

sys.dont_write_bytecode = True
from service import URL, WRITER, fetch, start


def check_restarts(count):
    for _ in range(count):
        with start() as server:
            try:
                fetch("GET", "/healthz")
            finally:
                server.kill()
        os.remove("log")


def check_taken_port_is_refused():
    settings = dict(os.environ, WRITER_TOKENS=f"wendy:{WRITER}", PUBLIC_URL=URL, DATA="other")
    with start() as server:
        try:
            second = subprocess.run([os.environ["PROGRAM"]], env=settings, capture_output=True, timeout=60)
            assert second.returncode == 1 and b"the address is already in use" in second.stderr, second
            fetch("GET", "/healthz")
        finally:
            server.kill()


if __name__ == "__main__":
    check_restarts(20)
    check_taken_port_is_refused()
