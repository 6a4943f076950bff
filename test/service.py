"""Starts the built service and calls it, for the scripts beside this file and those in slow/."""
import contextlib
import hashlib
import http.client
import json
import os
import subprocess

WRITER = "the-writers-long-secret-token"


def environment(settings):
    """The usual settings, but for those that are given. One that's given as None is left unset."""
    usual = {"WRITER_TOKENS": f"wendy:{WRITER}", "PUBLIC_URL": os.environ["URL"]}
    return {name: value for name, value in (os.environ | usual | settings).items() if value is not None}


class Server:
    """Runs the service for the length of a `with`, and then kills it and waits for it to end."""

    def __init__(self, **settings):
        self.settings = settings

    def __enter__(self):
        self.start()
        return self

    def __exit__(self, *_):
        self.kill()

    def start(self):
        with open("log", "a") as log:
            self.process = subprocess.Popen(
                [os.environ["PROGRAM"]], env=environment(self.settings), stdout=subprocess.PIPE, stderr=log
            )
        if not self.process.stdout.readline():
            self.kill()
            raise AssertionError(open("log").read())

    def kill(self):
        self.process.kill()
        self.process.wait()
        self.process.stdout.close()

    def crash_and_restart(self):
        self.kill()
        self.start()


def failed_start(**settings):
    """Runs a service that shouldn't start, and returns its exit code and what it logged."""
    ended = subprocess.run(
        [os.environ["PROGRAM"]], env=environment(settings), capture_output=True, text=True, timeout=60
    )
    return ended.returncode, ended.stderr


class Refused(Exception):
    """Its arguments are a reply's status and its error code."""


def refusal_of(request, *args, **options):
    """Calls one of the functions below, and returns its refusal's status and code, or else None."""
    try:
        request(*args, **options)
    except Refused as refusal:
        return refusal.args


@contextlib.contextmanager
def open_reply(method, path, body=None, token=WRITER, headers=None, port=None):
    """A `body` that's an iterator of bytes is sent in chunks, with no size."""
    headers = {"Content-Type": "application/json", "Connection": "close"} | (headers or {})
    if token:
        headers["Authorization"] = f"Bearer {token}"
    connection = http.client.HTTPConnection("127.0.0.1", port or int(os.environ["PORT"]), timeout=60)
    with contextlib.closing(connection):
        connection.connect()
        with contextlib.suppress(ConnectionError):  # The service may refuse a long body, and hang up.
            connection.request(method, path, body, headers)
        with connection.getresponse() as reply:
            if reply.status >= 300:
                raise Refused(reply.status, json.load(reply)["error"])
            yield reply


def fetch(method, path, body=None, **options):
    with open_reply(method, path, body, **options) as reply:
        return reply.read()


def call(method, path, value=None, token=WRITER):
    body = None if value is None else json.dumps(value).encode()
    return json.loads(fetch(method, path, body, token=token))


def fetch_link(url, public_url=None):
    """Follows a link as a reader would. It was made when the service's address was `public_url`."""
    public_url = public_url or os.environ["URL"]
    assert url.startswith(public_url), url
    return fetch("GET", url.removeprefix(public_url), token=None)


def new_issue(limit_bytes, reserved_bytes):
    form = {"title": "Week 1", "limit_bytes": limit_bytes, "reserved_bytes": reserved_bytes}
    return "/issues/" + call("POST", "/issues", form)["id"]


def set_text(issue, subject, plain, html=None):
    text = {"subject": subject, "plain": plain, "html": html}
    fetch("PUT", f"{issue}/text", json.dumps(text).encode())


def upload(issue, asset, contents, token=WRITER, content_type="image/jpeg", file_name=None):
    path = f"{issue}/assets/{asset}/versions?file_name={file_name or asset + '.jpg'}"
    with open_reply("POST", path, contents, token, {"Content-Type": content_type}) as reply:
        assert reply.status == 201
        return json.load(reply)


def add_version(issue, asset, contents, score, token=WRITER):
    version = upload(issue, asset, contents, token)
    assert version["sha256"] == hashlib.sha256(contents).hexdigest()
    call("PUT", f"{issue}/assets/{asset}/versions/{version['id']}/score", {"score": score})
