#!/usr/bin/env python3
"""Removes 150,000 versions at once, which takes more CPU time than a change gets by default.

Uploading them takes minutes, so the gate doesn't run it. Run `stet build` first.
"""
import sys

sys.dont_write_bytecode = True
from by_hand import empty_folder
from large_removal import check_removal

with empty_folder():
    check_removal(approved_issues=0, sent_issues=100)
print("150,000 versions were removed in one change")
