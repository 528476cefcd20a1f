"""Starts the built server for a script, and calls it as the admin."""
import contextlib
import json
import os
import subprocess
import time
import urllib.error
import urllib.request

TOKEN = "the-admin-token-for-this-script"


def call(method, path, body=None):
    request = urllib.request.Request(
        os.environ["URL"] + path,
        method=method,
        data=None if body is None else json.dumps(body).encode(),
        headers={"Authorization": f"Bearer {TOKEN}", "Content-Type": "application/json"},
    )
    with urllib.request.urlopen(request, timeout=60) as reply:
        return json.loads(reply.read() or "null")


def wait_until_up(server):
    for _ in range(600):
        assert server.poll() is None, "the server ended"
        try:
            return call("GET", "/wheels")
        except urllib.error.URLError:
            time.sleep(0.1)
    raise TimeoutError("the server didn't start")


@contextlib.contextmanager
def running_server():
    settings = {**os.environ, "ADMIN_TOKEN": TOKEN}
    with subprocess.Popen([os.environ["PROGRAM"]], env=settings) as server:
        try:
            wait_until_up(server)
            yield
        finally:
            server.terminate()
