#!/usr/bin/env python3
"""Checks the second server, from which the service reads stored files.

It's private to the service, and it lasts through a shutdown until a mail that has begun is whole.
"""
import os
import pathlib
import sys
import time

sys.dont_write_bytecode = True
from service import Server, WRITER, add_version, call, fetch, new_issue, open_reply, refusal_of, set_text


def listening_addresses(pid):
    """Returns each as its host, in the kernel's hex, and its port."""
    process = pathlib.Path(f"/proc/{pid}")
    files = {os.readlink(link) for link in (process / "fd").iterdir()}
    rows = [line.split() for line in (process / "net/tcp").read_text().splitlines()[1:]]
    addresses = [row[1].split(":") for row in rows if row[3] == "0A" and f"socket:[{row[9]}]" in files]
    return {(host, int(port, 16)) for host, port in addresses}


def check_is_private(addresses, path):
    [(host, port)] = [it for it in addresses if it[1] != int(os.environ["PORT"])]
    assert host == "0100007F"  # That is 127.0.0.1.
    for token in [None, WRITER]:
        assert refusal_of(fetch, "GET", path, token=token, port=port) == (400, "bad_request")
    for guess in ["", "0" * 64, WRITER]:
        refusal = refusal_of(fetch, "GET", path, token=None, headers={"X-Secret": guess}, port=port)
        assert refusal == (403, "forbidden")
    assert refusal_of(fetch, "GET", path, token=None, headers={"X-Secret": "0" * 64}) == (404, "no_route")


def check_mail_outlasts_sigterm(server, issue):
    whole = fetch("GET", f"{issue}/mail")
    with open_reply("GET", f"{issue}/mail") as reply:
        beginning = reply.read(1000)
        server.process.terminate()
        time.sleep(0.5)
        assert beginning + reply.read() == whole
    assert server.process.wait(30) == 0


if not os.path.exists("/proc/net/tcp"):
    pathlib.Path(os.environ["SKIP_FILE"]).write_text("it finds the second server's port in /proc")
    sys.exit()

with Server() as server:
    addresses = listening_addresses(server.process.pid)
    issue = new_issue(1 << 40, 0)
    set_text(issue, "Week 1", "Dear reader")
    for number in range(3):  # Each is more than the sockets can buffer.
        add_version(issue, f"film{number}", bytes([number]) * (20 << 20), 1)
    manifest = call("POST", f"{issue}/approval")
    version_id = manifest["attachments"][0]["version_id"]
    check_is_private(addresses, f"/stored/{manifest['id']}/film0/{version_id}")
    check_mail_outlasts_sigterm(server, issue)
