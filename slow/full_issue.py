#!/usr/bin/env python3
"""Fills an issue with 8 GiB of files, and checks that one more byte is refused.

It needs that much room in the temporary folder, so the gate doesn't run it. Run `stet build` first.
"""
import os
import pathlib
import socket
import sys
import tempfile

FILES, FILE_BYTES = 32, 256 << 20
PROJECT = pathlib.Path(__file__).resolve().parent.parent

with socket.create_server(("127.0.0.1", 0)) as spare:
    port = spare.getsockname()[1]
os.environ.update(PROGRAM=str(PROJECT / "tmp/main"), PORT=str(port), URL=f"http://127.0.0.1:{port}")
sys.dont_write_bytecode = True
sys.path.insert(0, str(PROJECT / "test"))
from service import call, new_issue, start, try_upload

with tempfile.TemporaryDirectory() as folder:
    os.chdir(folder)
    os.environ["DATA"] = "data"
    server = start()
    try:
        issue = new_issue(25_000_000, 0)
        for number in range(FILES):
            status, reply = try_upload(issue, f"film{number}", bytes([number]) * FILE_BYTES)
            assert status == 201, (number, status, reply)

        status, reply = try_upload(issue, "extra", b"x")
        assert (status, reply.get("error")) == (403, "over_quota"), (status, reply)
        assert len(call("GET", f"{issue}/assets")["assets"]) == FILES
        assert try_upload(new_issue(25_000_000, 0), "extra", b"x")[0] == 201
    finally:
        server.kill()
        server.wait()
print("an issue holds 8 GiB, and no more")
