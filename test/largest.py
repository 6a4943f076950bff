#!/usr/bin/env python3
"""Runs the largest issue and the largest file that the limits allow through the built service."""
import base64
import hashlib
import sys
import time
from concurrent.futures import ThreadPoolExecutor

sys.dont_write_bytecode = True
from service import Server, add_version, call, fetch, fetch_link, new_issue, refusal_of, set_text, upload

ASSETS, VERSIONS, FILE_BYTES = 100, 16, 256 << 20


def fill_asset(issue, number):
    # Each step up costs ten more lines of base64, which is 780 bytes, and earns one more point.
    for step in range(VERSIONS):
        add_version(issue, f"{number:0123}", bytes(570 * (step + 1)), 985 + step)


def plan_largest_issue():
    issue = new_issue(1 << 40, 0)
    with ThreadPoolExecutor(8) as pool:
        list(pool.map(lambda number: fill_asset(issue, number), range(ASSETS)))
    assert len(call("GET", f"{issue}/assets")["assets"]) == ASSETS
    # Every byte of this takes six in JSON, and three in the mail.
    set_text(issue, "🎉" * 200, "\0" * 200_000, "\0" * 200_000)

    began = time.monotonic()
    roomy = call("GET", f"{issue}/plan")
    print(f"the largest plan took {time.monotonic() - began:.2f} s")
    assert roomy["total_score"] == 1000 * ASSETS

    call("PATCH", issue, {"limit_bytes": roomy["message_bytes"] - 780 * 10 - 1})
    with ThreadPoolExecutor(8) as pool:
        plans = list(pool.map(lambda _: call("GET", f"{issue}/plan"), range(8)))
    assert all(plan["total_score"] == 1000 * ASSETS - 11 for plan in plans)
    with ThreadPoolExecutor(8) as pool:
        [mail] = set(pool.map(lambda _: fetch("GET", f"{issue}/mail"), range(8)))
    assert len(mail) == plans[0]["message_bytes"]

    assert call("POST", f"{issue}/approval") == plans[0]
    [waiting] = call("GET", "/outbox")["issues"]
    assert waiting["room_bytes"] == 779  # That's one byte short of another step.
    assert call("POST", f"{issue}/send", {"own_bytes": 779}) == plans[0]
    assert [it["id"] for it in call("GET", "/outbox")["unconfirmed"]] == [waiting["id"]]
    fetch("POST", f"{issue}/mailed")
    assert call("GET", "/outbox") == {"issues": [], "unconfirmed": []}
    assert call("POST", f"{issue}/cleanup")["versions_removed"] == ASSETS * (VERSIONS - 1)
    assert fetch("GET", f"{issue}/mail") == mail


def link_largest_file():
    issue, contents = new_issue(25_000_000, 0), bytes(range(256)) * (FILE_BYTES // 256)
    add_version(issue, "film", contents, 1)
    call("POST", f"{issue}/approval")
    [link] = call("POST", f"{issue}/send", {"own_bytes": 0})["links"]
    assert link["sha256"] == hashlib.sha256(contents).hexdigest()
    assert fetch_link(link["url"]) == contents


def attach_largest_file():
    # This mail is larger than the 256 MiB of memory that a request may use.
    issue, contents = new_issue(1 << 40, 0), bytes(range(256)) * (FILE_BYTES // 256)
    add_version(issue, "film", contents, 1)
    set_text(issue, "Week 1", "Dear reader")
    plan = call("GET", f"{issue}/plan")
    before = (plan["opening"] + plan["attachments"][0]["head"]).encode()
    encoded = base64.encodebytes(contents).replace(b"\n", b"\r\n")
    assert fetch("GET", f"{issue}/mail") == before + encoded + plan["closing"].encode()


def refuse_larger_file():
    issue, contents = new_issue(25_000_000, 0), bytes(FILE_BYTES + 1)
    for body in [contents, iter([contents])]:
        assert refusal_of(upload, issue, "film", body) == (413, "too_large")
    assert call("GET", f"{issue}/assets")["assets"] == []


with Server():
    plan_largest_issue()
    link_largest_file()
    attach_largest_file()
    refuse_larger_file()
