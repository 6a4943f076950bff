#!/usr/bin/env python3
"""Kills and starts the service 20,000 times, on a port that Linux may also give out as a free one.

That takes minutes, so the gate doesn't run it. Run `stet build` first.
"""
import sys

sys.dont_write_bytecode = True
from by_hand import empty_folder
from restarts import check_restarts, check_taken_port_is_refused

with empty_folder(port=37391):
    check_restarts(20_000)
    check_taken_port_is_refused()
print("each of 20,000 starts answered")
