#!/usr/bin/env python3
"""Checks that the service starts on a free port, and not on one that another copy is listening on.

slow/many_restarts.py does so often enough to meet a rare failure.
"""
import os
import sys

sys.dont_write_bytecode = True
from service import Server, failed_start, fetch


def check_restarts(count):
    for _ in range(count):
        with Server():
            fetch("GET", "/healthz")
        os.remove("log")


def check_taken_port_is_refused():
    with Server():
        exit_code, log = failed_start(DATA="other")
        assert exit_code == 1 and "the address is already in use" in log, (exit_code, log)
        fetch("GET", "/healthz")


if __name__ == "__main__":
    check_restarts(20)
    check_taken_port_is_refused()
