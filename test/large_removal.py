#!/usr/bin/env python3
"""Removes a key's uploads from more issues than one change to the store could rewrite by default.

slow/long_removal.py tries one that needs more than the default CPU time.
"""
import sys
from concurrent.futures import ThreadPoolExecutor

sys.dont_write_bytecode = True
from service import Server, add_version, call, new_issue, set_text


def approve_issue(token, assets, versions):
    issue = new_issue(1 << 40, 0)
    for number in range(assets):
        for score in range(versions):
            add_version(issue, f"{number:0123}", b"0123456789", score, token)
    set_text(issue, "Week 1", "é" * 100_000, "é" * 100_000)
    return call("POST", f"{issue}/approval")["id"]


def send_largest_issue(token):
    id = approve_issue(token, 100, 16)
    call("POST", f"/issues/{id}/send", {"own_bytes": 0})
    return id


def check_removal(approved_issues, sent_issues):
    """Each issue has the longest text, and each sent one has the most assets and versions."""
    with Server() as server:
        key = call("POST", "/keys", {"name": "ann", "role": "contributor"})
        approved = [approve_issue(key["token"], 1, 1) for _ in range(approved_issues)]
        with ThreadPoolExecutor(3) as pool:  # A fourth would take the key past its limit.
            sent = list(pool.map(lambda _: send_largest_issue(key["token"]), range(sent_issues)))

        versions = approved_issues + sent_issues * 100 * 15
        expected = {"versions_removed": versions, "bytes_freed": 10 * versions, "reopened": approved}
        expected |= {"versions_kept": sent_issues * 100, "kept_in": sorted(sent)}
        assert call("DELETE", f"/keys/{key['id']}/uploads") == expected

        server.crash_and_restart()
        assert call("GET", "/outbox")["issues"] == []
        for id in approved + sent:
            left = [len(asset["versions"]) for asset in call("GET", f"/issues/{id}/assets")["assets"]]
            assert left == ([1] * 100 if id in sent else [])


if __name__ == "__main__":
    check_removal(approved_issues=200, sent_issues=1)  # Their texts alone are over 64 MiB.
