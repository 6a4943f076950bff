#!/usr/bin/env python3
"""Fetches finished mails, and checks them with Python's own parser and a plain model of the text."""
import email
import email.policy
import random
import re
import sys

sys.dont_write_bytecode = True
from service import Server, add_version, call, fetch, new_issue, set_text

HEADERS = b"From: news@example.com\r\nTo: reader@example.com\r\n"
IN_SUBJECTS = [" ", "a", "=", "?", "_", "=?", "=?utf-8?B?SGk=?=", "Bcc: x"]
IN_SUBJECTS += ["é", "€", "🎉", "\x85", "\ufeff"]


def quoted_printable(text):
    lines = []
    for line in re.split(rb"\r?\n", text.encode()):
        pieces = [chr(c) if 32 <= c <= 126 and c != ord("=") else f"={c:02X}" for c in line]
        if line.endswith(b" "):
            pieces[-1] = "=20"
        lines.append("")
        for piece in pieces:
            if len(lines[-1] + piece) > 75:
                lines[-1] += "="
                lines.append("")
            lines[-1] += piece
    return "\r\n".join(lines)


def random_text(rng, snippets, most):
    return "".join(rng.choices(snippets, k=rng.randint(1, most)))


def check_mail(issue, subject, bodies, picture):
    set_text(issue, subject, *bodies)
    plan, served = call("GET", f"{issue}/plan"), fetch("GET", f"{issue}/mail")
    assert len(HEADERS + served) == plan["message_bytes"]
    mail = email.message_from_bytes(HEADERS + served, policy=email.policy.SMTP)

    assert not any(part.defects for part in mail.walk())
    assert mail.keys() == ["From", "To", "Subject", "MIME-Version", "Content-Type"]
    assert mail["Subject"] == subject, (mail["Subject"], subject)
    first, links, attached = mail.iter_parts()
    parts = list(first.iter_parts()) or [first]
    assert [part.get_content_subtype() for part in parts] == ["plain", "html"][: len(bodies)]
    for part, body in zip(parts, bodies):
        assert part.get_payload() == quoted_printable(body), body
        assert part.get_content() == re.sub("\r?\n", "\r\n", body), body
    assert links.get_content() + "\r\n" == plan["links"][0]["line"]
    assert (attached.get_filename(), attached.get_content()) == ("fete.jpg", picture)


with Server():
    rng, issue = random.Random(1), new_issue(100_000, len(HEADERS))
    picture = rng.randbytes(5700)
    add_version(issue, "fete", picture, 80)
    add_version(issue, "talk", bytes(100_000), 90)

    boundaries = [f"\n--=_{kind}{issue.removeprefix('/issues/')}" for kind in ["", "alt"]]
    in_bodies = IN_SUBJECTS + boundaries + ["--", "\r", "\n", "\t", "\0", "\x7f", "a" * 70]
    for _ in range(300):
        bodies = [random_text(rng, in_bodies, 60) for _ in range(rng.randint(1, 2))]
        check_mail(issue, random_text(rng, IN_SUBJECTS, 12), bodies, picture)
