"""Starts the built service and calls it, for the scripts beside this file."""
import hashlib
import http.client
import json
import os
import subprocess
import urllib.request

URL = os.environ["URL"]
WRITER = "the-writers-long-secret-token"


def start():
    settings = dict(os.environ, WRITER_TOKENS=f"wendy:{WRITER}", PUBLIC_URL=URL)
    server = subprocess.Popen(
        [os.environ["PROGRAM"]], env=settings, stdout=subprocess.PIPE, stderr=open("log", "a")
    )
    assert server.stdout.readline(), open("log").read()
    return server


def open_reply(method, path, body=None, content_type="application/json", token=WRITER):
    headers = {"Content-Type": content_type}
    if token:
        headers["Authorization"] = f"Bearer {token}"
    request = urllib.request.Request(URL + path, body, headers, method=method)
    return urllib.request.urlopen(request, timeout=60)


def fetch(method, path, body=None, content_type="application/json", token=WRITER):
    with open_reply(method, path, body, content_type, token) as reply:
        return reply.read()


def call(method, path, value=None, token=WRITER):
    body = None if value is None else json.dumps(value).encode()
    return json.loads(fetch(method, path, body, token=token))


def new_issue(limit_bytes, reserved_bytes):
    form = {"title": "Week 1", "limit_bytes": limit_bytes, "reserved_bytes": reserved_bytes}
    return "/issues/" + call("POST", "/issues", form)["id"]


def set_text(issue, subject, plain, html=None):
    text = {"subject": subject, "plain": plain, "html": html}
    fetch("PUT", f"{issue}/text", json.dumps(text).encode())


def add_version(issue, asset, contents, score, token=WRITER):
    versions = f"{issue}/assets/{asset}/versions"
    path = f"{versions}?file_name={asset}.jpg"
    version = json.loads(fetch("POST", path, contents, "image/jpeg", token))
    assert version["sha256"] == hashlib.sha256(contents).hexdigest()
    call("PUT", f"{versions}/{version['id']}/score", {"score": score})


def try_upload(issue, asset, contents):
    """Returns an upload's status and reply. An iterator of bytes is sent in chunks, with no size."""
    connection = http.client.HTTPConnection(URL.removeprefix("http://"), timeout=60)
    headers = {"Content-Type": "image/jpeg", "Authorization": f"Bearer {WRITER}"}
    try:
        connection.request("POST", f"{issue}/assets/{asset}/versions?file_name=a", contents, headers)
    except ConnectionError:
        pass  # The service may refuse, and hang up, before it has been sent everything.
    reply = connection.getresponse()
    return reply.status, json.load(reply)
