"""Gives a script in this folder what `stet test --scripts` gives those in test/.

Import it before anything from test/, since it puts that folder on the path.
"""
import contextlib
import os
import pathlib
import socket
import sys
import tempfile

PROJECT = pathlib.Path(__file__).resolve().parent.parent
sys.path.insert(0, str(PROJECT / "test"))


def free_port():
    with socket.create_server(("127.0.0.1", 0)) as spare:
        return spare.getsockname()[1]


@contextlib.contextmanager
def empty_folder(port=None):
    """Moves to a temporary folder, and sets PROGRAM, PORT, URL and DATA."""
    port = port or free_port()
    os.environ.update(
        PROGRAM=str(PROJECT / "tmp/main"), PORT=str(port), URL=f"http://127.0.0.1:{port}", DATA="data"
    )
    with tempfile.TemporaryDirectory() as folder:
        os.chdir(folder)
        yield
