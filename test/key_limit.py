#!/usr/bin/env python3
"""Gives a key the most versions that it may have, and removes them all with STET_MEMORY=64M."""
import sys
from concurrent.futures import ThreadPoolExecutor

sys.dont_write_bytecode = True
from service import Server, add_version, call, fetch, new_issue, refusal_of, upload

LONGEST_TYPE = f"{'a' * 127}/{'b' * 127}; charset={'c' * 127}"


def upload_with_longest_names(token, issue, number, content_type):
    upload(issue, f"{number:0127}", b"x", token, content_type, file_name=f"{number:0127}")


def fill_draft(token, content_type):
    issue = new_issue(10_000, 500)
    for number in range(100):
        upload_with_longest_names(token, issue, number, content_type)


def check_flood(content_type):
    ann, bob = [call("POST", "/keys", {"name": name, "role": "contributor"}) for name in ["ann", "bob"]]
    bobs = new_issue(10_000, 500)
    add_version(bobs, "fete", bytes(5700), 80, bob["token"])
    call("POST", f"{bobs}/approval")

    with ThreadPoolExecutor(8) as pool:
        list(pool.map(lambda _: fill_draft(ann["token"], content_type), range(50)))
    refusal = refusal_of(upload_with_longest_names, ann["token"], new_issue(10_000, 500), 0, content_type)
    assert refusal == (409, "too_many")
    call("POST", f"{bobs}/send", {"own_bytes": 50})
    assert fetch("DELETE", f"/keys/{ann['id']}/uploads") == (
        b'{"versions_removed":5000,"bytes_freed":5000,"reopened":[],"versions_kept":0,"kept_in":[]}'
    )


for folder, content_type in [("pictures", "image/jpeg"), ("longest", LONGEST_TYPE)]:
    with Server(STET_MEMORY="64M", DATA=folder):
        check_flood(content_type)
