#!/usr/bin/env python3
"""Checks that a missing or unusable PUBLIC_URL stops the service before it makes its data folder."""
import os
import sys

sys.dont_write_bytecode = True
from service import Server, failed_start, fetch

LONGEST = "https://news.example/" + "a" * 479
assert len(LONGEST) == 500

for url in [None, "https://news.example/?a=1", LONGEST + "a"]:
    exit_code, log = failed_start(PUBLIC_URL=url, DATA="data")
    assert exit_code == 2 and "PUBLIC_URL" in log, (url, exit_code, log)
    assert not os.path.exists("data")

with Server(PUBLIC_URL=LONGEST, DATA="data"):
    fetch("GET", "/healthz")
    assert os.path.exists("data")
