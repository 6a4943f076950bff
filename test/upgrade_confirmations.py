#!/usr/bin/env python3
"""Starts the service on data that was saved before a mailing could be confirmed.

before_confirmations.tar.gz is the data folder that the build of commit a683204 wrote. It has a sent
issue that links a handout, and then an approved one like fete_issue in src/scene.tests.
"""
import pathlib
import shutil
import sys

sys.dont_write_bytecode = True
from service import Server, call, fetch_link

shutil.unpack_archive(pathlib.Path(__file__).with_name("before_confirmations.tar.gz"))
with Server() as server:
    fete, sent = call("GET", "/issues")["issues"]
    assert sent["stage"] == "sent" and sent["mailed"] is True
    [link] = call("GET", f"/issues/{sent['id']}/manifest")["links"]
    assert fetch_link(link["url"], "https://news.example") == b"the handout\n" * 100

    outbox = call("GET", "/outbox")
    assert [(it["id"], it["room_bytes"]) for it in outbox["issues"]] == [(fete["id"], 2005)]
    assert outbox["unconfirmed"] == [] and "mailed" not in fete

    call("POST", f"/issues/{fete['id']}/send", {"own_bytes": 2005})
    server.crash_and_restart()
    assert [it["id"] for it in call("GET", "/outbox")["unconfirmed"]] == [fete["id"]]
    assert [it["mailed"] for it in call("GET", "/issues")["issues"]] == [False, True]
