#!/usr/bin/env python3
"""Starts the service on data that was saved before an issue could have a text.

before_texts.tar.gz has the data folder that the build of commit 98613a3 wrote, and the manifests
that it showed. Those are of a sent issue that links a handout, and of an approved fete_issue.
"""
import json
import pathlib
import shutil
import sys
import urllib.error

sys.dont_write_bytecode = True
from service import call, fetch, set_text, start


def refusal_of(path):
    try:
        fetch("GET", path)
    except urllib.error.HTTPError as refusal:
        return refusal.code, json.load(refusal)["error"]


shutil.unpack_archive(pathlib.Path(__file__).with_name("before_texts.tar.gz"))
manifests = [pathlib.Path(name).read_bytes() for name in ["sent.json", "fete.json"]]
sent, fete = [f"/issues/{json.loads(manifest)['id']}" for manifest in manifests]
server = start()
try:
    assert [fetch("GET", f"{sent}/manifest"), fetch("GET", f"{fete}/plan")] == manifests
    [link] = call("GET", f"{sent}/manifest")["links"]
    path = link["url"].removeprefix("https://news.example")
    assert fetch("GET", path, token=None) == b"the handout\n" * 100
    assert refusal_of(f"{sent}/mail") == refusal_of(f"{fete}/mail") == (404, "no_text")

    [waiting] = call("GET", "/outbox")["issues"]
    assert waiting["has_text"] is False and waiting["room_bytes"] == 2005

    fetch("DELETE", f"{fete}/approval")
    set_text(fete, "Week 1", "Dear reader,\nSee you at the fête.\n")
    assert call("GET", f"{fete}/plan")["message_bytes"] == 8780
    assert len(fetch("GET", f"{fete}/mail")) == 8280
finally:
    server.kill()
