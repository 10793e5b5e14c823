"""Starts the built service, and calls it."""
import contextlib
import json
import os
import pathlib
import subprocess
import tempfile
import time
import urllib.error
import urllib.request

PROJECT = pathlib.Path(__file__).resolve().parents[2]
PASSWORD = "a long enough password"  # Everyone has the same one.
opener = urllib.request.build_opener(urllib.request.ProxyHandler({}))


@contextlib.contextmanager
def running(operator="olga", log=None, then_kill=False):
    """Runs PROGRAM until the block ends. It then has to stop cleanly, unless it's to be killed."""
    settings = dict(os.environ, OPERATOR_NAME=operator, OPERATOR_PASSWORD=PASSWORD)
    program = [os.environ["PROGRAM"]]
    service = subprocess.Popen(program, env=settings, stdout=subprocess.PIPE, stderr=log)
    try:
        assert service.stdout.readline(), "the service didn't start"
        yield
        if not then_kill:
            service.terminate()
            assert service.wait(30) == 0, "the service didn't stop cleanly"
    finally:
        service.kill()
        service.wait()


@contextlib.contextmanager
def run_by_hand(port):
    """Sets what `stet test --scripts` would, for a script in slow/, and gives it empty data."""
    os.environ.setdefault("PROGRAM", str(PROJECT / "tmp/main"))
    with tempfile.TemporaryDirectory() as folder:
        os.environ.update(PORT=str(port), URL=f"http://127.0.0.1:{port}", DATA=folder + "/data")
        yield


def call(token, path, body=None, status=200, method=None):
    """The method is GET by default, or POST if there's a body."""
    headers = {"content-type": "application/json"}
    if token:
        headers["authorization"] = "Bearer " + token
    data = None if body is None else json.dumps(body, separators=(",", ":")).encode()
    request = urllib.request.Request(os.environ["URL"] + path, data, headers, method=method)
    began = time.monotonic()
    try:
        reply = opener.open(request)
    except urllib.error.HTTPError as refusal:
        reply = refusal
    text = reply.read()
    print(f"{time.monotonic() - began:5.2f} s {len(data or ''):8} in {len(text):9} out {path}")
    assert reply.status == status, (path, reply.status, text[:300])
    return json.loads(text) if text else None
