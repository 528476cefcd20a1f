"""Starts the built server for a script, and calls it, by default as the admin."""
import contextlib
import json
import os
import subprocess
import time
import urllib.error
import urllib.request

TOKEN = "the-admin-token-for-this-script"
PORT = int(os.environ["PORT"])


def call(method, path, body=None, token=TOKEN, port=PORT):
    request = urllib.request.Request(
        f"http://127.0.0.1:{port}{path}",
        method=method,
        data=None if body is None else json.dumps(body).encode(),
        headers={"Authorization": f"Bearer {token}", "Content-Type": "application/json"},
    )
    with urllib.request.urlopen(request, timeout=60) as reply:
        return json.loads(reply.read() or "null")


def wait_until_up(server, port):
    for _ in range(600):
        assert server.poll() is None, "the server ended"
        try:
            return call("GET", "/wheels", port=port)
        except urllib.error.URLError:
            time.sleep(0.1)
    raise TimeoutError("the server didn't start")


@contextlib.contextmanager
def running_server(port=PORT):
    settings = {**os.environ, "ADMIN_TOKEN": TOKEN, "PORT": str(port)}
    with subprocess.Popen([os.environ["PROGRAM"]], env=settings) as server:
        try:
            wait_until_up(server, port)
            yield
        finally:
            server.terminate()
