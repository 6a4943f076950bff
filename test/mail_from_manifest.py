#!/usr/bin/env python3
"""Acts as a sending program, and checks the mail with Python's own encoder and parser."""
import base64
import email
import email.policy
import hashlib
import random
import sys

sys.dont_write_bytecode = True
from service import Server, add_version, call, fetch, fetch_link, new_issue

LIMIT, RESERVED = 5_000_000, 2_000


def build_own_part(boundary):
    return (
        "From: news@example.com\r\nTo: reader@example.com\r\nMIME-Version: 1.0\r\n"
        f'Content-Type: multipart/mixed; boundary="{boundary}"\r\n\r\n'
        f"--{boundary}\r\nContent-Type: text/plain\r\n\r\nDear reader,\r\n"
    ).encode()


def build_mail(own_part, manifest, token):
    rest = (manifest["links_head"] + "".join(link["line"] for link in manifest["links"])).encode()
    for attachment in manifest["attachments"]:
        path = f"/issues/{manifest['id']}/files/{attachment['version_id']}"
        contents = fetch("GET", path, token=token)
        assert attachment["sha256"] == hashlib.sha256(contents).hexdigest()
        encoded = base64.encodebytes(contents).replace(b"\n", b"\r\n")
        rest += attachment["head"].encode() + encoded
    rest += manifest["closing"].encode()

    assert manifest["reserved_bytes"] + len(rest) == manifest["message_bytes"] <= LIMIT
    return own_part + rest


with Server() as server:
    issue, files = new_issue(LIMIT, RESERVED), {}
    for asset, size, score in [
        ("form", 400_001, 1),
        ("photo", 900_002, 40),
        ("photo", 3_500_000, 90),  # This only fits beside the form if encoding is ignored.
        ("talk", 6_000_000, 70),
    ]:
        files[asset, score] = random.Random(size).randbytes(size)
        add_version(issue, asset, files[asset, score], score)
    call("PATCH", f"{issue}/assets/form", {"must_attach": True})
    call("POST", f"{issue}/approval")

    token = call("POST", "/keys", {"name": "mailer", "role": "sender"})["token"]
    [waiting] = call("GET", "/outbox", token=token)["issues"]
    own_part = build_own_part(waiting["boundary"])
    form = {"own_bytes": len(own_part), "has_text": waiting["has_text"]}
    manifest = call("POST", f"/issues/{waiting['id']}/send", form, token)
    message = build_mail(own_part, manifest, token)
    assert LIMIT - len(message) == waiting["room_bytes"] - len(own_part) >= 0
    mail = email.message_from_bytes(message, policy=email.policy.SMTP)

    assert not any(part.defects for part in mail.walk())
    _, links, *attached = mail.iter_parts()
    assert [(part.get_filename(), part.get_content()) for part in attached] == [
        ("form.jpg", files["form", 1]),
        ("photo.jpg", files["photo", 40]),
    ]

    assert call("POST", f"{issue}/cleanup")["bytes_freed"] == 3_500_000
    server.crash_and_restart()
    assert fetch_link(links.get_content().removeprefix("talk: ")) == files["talk", 70]
    server.process.terminate()
    assert server.process.wait() == 0
