#!/usr/bin/env python3
"""Starts the service on data that was saved before an issue could have a text.

before_texts.tar.gz has the data folder that the build of commit 98613a3 wrote, and the manifests
that it showed. Those are of a sent issue that links a handout, and of an approved fete_issue.
"""
import json
import pathlib
import shutil
import sys

sys.dont_write_bytecode = True
from service import Server, call, fetch, fetch_link, refusal_of, set_text

shutil.unpack_archive(pathlib.Path(__file__).with_name("before_texts.tar.gz"))
manifests = [pathlib.Path(name).read_bytes() for name in ["sent.json", "fete.json"]]
sent, fete = [f"/issues/{json.loads(manifest)['id']}" for manifest in manifests]
with Server():
    assert [fetch("GET", f"{sent}/manifest"), fetch("GET", f"{fete}/plan")] == manifests
    [link] = call("GET", f"{sent}/manifest")["links"]
    assert fetch_link(link["url"], "https://news.example") == b"the handout\n" * 100
    for issue in [sent, fete]:
        assert refusal_of(fetch, "GET", f"{issue}/mail") == (404, "no_text")

    [waiting] = call("GET", "/outbox")["issues"]
    assert waiting["has_text"] is False and waiting["room_bytes"] == 2005

    fetch("DELETE", f"{fete}/approval")
    set_text(fete, "Week 1", "Dear reader,\nSee you at the fête.\n")
    assert call("GET", f"{fete}/plan")["message_bytes"] == 8780
    assert len(fetch("GET", f"{fete}/mail")) == 8280
