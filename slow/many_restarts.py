#!/usr/bin/env python3
"""Kills and starts the service 20,000 times, on a port that Linux may also give out as a free one.

That takes minutes, so the gate doesn't run it. Run `stet build` first.
"""
import os
import pathlib
import sys
import tempfile

PROJECT = pathlib.Path(__file__).resolve().parent.parent

os.environ.update(PROGRAM=str(PROJECT / "tmp/main"), PORT="37391", URL="http://127.0.0.1:37391")
sys.dont_write_bytecode = True
sys.path.insert(0, str(PROJECT / "test"))
from restarts import check_restarts, check_taken_port_is_refused

with tempfile.TemporaryDirectory() as folder:
    os.chdir(folder)
    os.environ["DATA"] = "data"
    check_restarts(20_000)
    check_taken_port_is_refused()
print("each of 20,000 starts answered")
