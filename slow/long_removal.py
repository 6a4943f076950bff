#!/usr/bin/env python3
"""Removes 150,000 versions at once, which takes more CPU time than a change gets by default.

Uploading them takes minutes, so the gate doesn't run it. Run `stet build` first.
"""
import os
import pathlib
import socket
import sys
import tempfile

PROJECT = pathlib.Path(__file__).resolve().parent.parent

with socket.create_server(("127.0.0.1", 0)) as spare:
    port = spare.getsockname()[1]
os.environ.update(PROGRAM=str(PROJECT / "tmp/main"), PORT=str(port), URL=f"http://127.0.0.1:{port}")
sys.dont_write_bytecode = True
sys.path.insert(0, str(PROJECT / "test"))
from large_removal import check_removal

with tempfile.TemporaryDirectory() as folder:
    os.chdir(folder)
    os.environ["DATA"] = "data"
    check_removal(approved_issues=0, sent_issues=100)
print("150,000 versions were removed in one change")
