#!/usr/bin/env python3
"""Fills an issue with 8 GiB of files, checks that one more byte is refused, sends it and fetches its mail.

It needs that much room in the temporary folder, so the gate doesn't run it. Run `stet build` first.
"""
import sys
import time
from concurrent.futures import ThreadPoolExecutor

sys.dont_write_bytecode = True
from by_hand import empty_folder
from service import Server, add_version, call, new_issue, open_reply, refusal_of, set_text, upload

FILES, FILE_BYTES = 32, 256 << 20


def send_beside_other_writes(issue):
    began, waits = time.monotonic(), []
    with ThreadPoolExecutor(1) as pool:
        sending = pool.submit(call, "POST", f"{issue}/send", {"own_bytes": 0, "has_text": True})
        while not sending.done():
            asked = time.monotonic()
            new_issue(0, 0)
            waits.append(time.monotonic() - asked)
            time.sleep(0.01)
    print(f"the send took {time.monotonic() - began:.0f} s, and another write at most {max(waits):.2f} s")
    assert max(waits) < 1
    return sending.result()


with empty_folder(), Server():
    issue = new_issue(1 << 40, 0)
    for number in range(FILES):
        add_version(issue, f"film{number}", bytes([number]) * FILE_BYTES, 1)

    assert refusal_of(upload, issue, "extra", b"x") == (403, "over_quota")
    assert len(call("GET", f"{issue}/assets")["assets"]) == FILES
    upload(new_issue(25_000_000, 0), "extra", b"x")

    set_text(issue, "Week 1", "é" * 100_000, "é" * 100_000)
    manifest = call("POST", f"{issue}/approval")
    assert len(manifest["attachments"]) == FILES
    assert send_beside_other_writes(issue) == manifest
    with open_reply("GET", f"{issue}/mail") as reply:
        mail_bytes = sum(map(len, iter(lambda: reply.read(1 << 20), b"")))
        assert mail_bytes == int(reply.headers["Content-Length"]) == manifest["message_bytes"]
print(f"an issue holds 8 GiB, and no more, and its mail has {mail_bytes:,} bytes")
