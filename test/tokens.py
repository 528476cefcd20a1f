#!/usr/bin/env python3
"""Ends a token on one copy of the built server, while its holder keeps using it on another."""
import contextlib
import itertools
import os
import random
import subprocess
import threading
import time
from concurrent.futures import ThreadPoolExecutor

from client import PORT, call, running_server, send

OTHER_PORT = PORT + 1
PATH = "/accounts/2/token"
rng = random.Random(1)


def call_as(token, method, path, body=None):
    """Calls the other copy, and returns none for a 401."""
    reply = send(method, path, body, token, OTHER_PORT)
    assert reply.status < 300 or reply.status == 401, (method, path, reply)
    return None if reply.status == 401 else reply.body


@contextlib.contextmanager
def ended_during(jobs, ending, after=0.01):
    """Repeats each job until it's refused, and ends or replaces the token in the midst of them.
    The block runs as soon as the admin is told, and the jobs have finished when it's left."""
    stop, deadline = threading.Event(), time.monotonic() + 10

    def repeat(job):
        while not stop.is_set() and time.monotonic() < deadline and job():
            pass

    with ThreadPoolExecutor(len(jobs)) as pool:
        running = [pool.submit(repeat, job) for job in jobs]
        try:
            time.sleep(after + rng.uniform(0, 0.02))
            reply = call(ending, PATH)
            assert time.monotonic() < deadline, "the holder kept the admin waiting"
            yield reply
        finally:
            stop.set()
        for job in running:
            job.result()


def renewing_in_a_loop_keeps_nobody_in(ending):
    tokens = [call("POST", PATH)["token"]]

    def renew():
        reply = call_as(tokens[-1], "POST", PATH)
        tokens.extend([reply["token"]] if reply else [])
        return reply

    with ended_during([renew], ending) as replacement:
        pass
    assert not call_as(tokens[-1], "GET", "/wheels"), "an earlier token still works"
    assert not replacement or call_as(replacement["token"], "GET", "/wheels")


def nothing_is_saved_once_the_admin_is_told(ending):
    token, counts = call("POST", PATH)["token"], itertools.cycle(range(1, 1001))

    def writer(teeth):
        return lambda: call_as(token, "PUT", f"/wheels/{teeth}", {"copies": next(counts)})

    with ended_during([writer(teeth) for teeth in range(20, 32)], ending):
        when_told = call("GET", "/wheels")
    assert call("GET", "/wheels") == when_told, "an earlier token changed a wheel"


def a_stream_of_slow_writes_keeps_nobody_in():
    """A name that's taken is compared with every other, so these writes overlap with no gap."""
    stock = """insert into cutter (name, module_mm, angle_degrees)
        select 'Hob number ' || number, 2, 20 from generate_series(1, 10000) number"""
    subprocess.run(["psql", "-q", os.environ["DATABASE_URL"], "-c", stock], check=True)
    cutter = {"name": "Hob number 10000", "module_mm": 2, "angle_degrees": 20}
    token = call("POST", PATH)["token"]

    def add_twin():
        reply = send("POST", "/cutters", cutter, token, OTHER_PORT)
        assert reply.status in [401, 409], reply
        return reply.status == 409

    with ended_during([add_twin] * 48, "DELETE", after=1):
        assert not call_as(token, "GET", "/wheels")


with running_server(), running_server(OTHER_PORT):
    assert call("POST", "/accounts", {"name": "Max", "role": "admin"})["id"] == 2
    for ending in ["DELETE", "POST"]:
        for _ in range(100):
            renewing_in_a_loop_keeps_nobody_in(ending)
        for _ in range(30):
            nothing_is_saved_once_the_admin_is_told(ending)
    a_stream_of_slow_writes_keeps_nobody_in()
