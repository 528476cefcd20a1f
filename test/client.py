"""Starts the built server for a script, and calls it, by default as the admin."""
import contextlib
import json
import os
import subprocess
import time
import urllib.error
import urllib.request
from collections import namedtuple

TOKEN = "the-admin-token-for-this-script"
PORT = int(os.environ["PORT"])

Reply = namedtuple("Reply", "status body")


def send(method, path, body=None, token=TOKEN, port=PORT):
    """Returns the reply, whether it's a success or a refusal."""
    request = urllib.request.Request(
        f"http://127.0.0.1:{port}{path}",
        method=method,
        data=None if body is None else json.dumps(body).encode(),
        headers={"Authorization": f"Bearer {token}", "Content-Type": "application/json"},
    )
    try:
        response = urllib.request.urlopen(request, timeout=60)
    except urllib.error.HTTPError as refused:
        response = refused
    with response:
        return Reply(response.status, json.loads(response.read() or "null"))


def call(method, path, body=None):
    """Returns the body of the reply, which has to be a success."""
    reply = send(method, path, body)
    assert reply.status < 300, (method, path, body, reply)
    return reply.body


def refusal(method, path, body=None):
    """Returns the body of the reply, which has to be a 409."""
    reply = send(method, path, body)
    assert reply.status == 409, (method, path, body, reply)
    return reply.body


def wait_until_up(server, port):
    for _ in range(600):
        assert server.poll() is None, "the server ended"
        with contextlib.suppress(urllib.error.URLError):
            if send("GET", "/wheels", port=port).status == 200:
                return
        time.sleep(0.1)
    raise TimeoutError("the server didn't start")


@contextlib.contextmanager
def running_server(port=PORT):
    settings = {**os.environ, "ADMIN_TOKEN": TOKEN, "PORT": str(port)}
    with subprocess.Popen([os.environ["PROGRAM"]], env=settings) as server:
        try:
            wait_until_up(server, port)
            yield
        finally:
            server.terminate()
