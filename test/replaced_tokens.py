#!/usr/bin/env python3
"""Replaces tokens while they're being used, on two copies of the built server.

Real locks decide who waits for whom, and for how long, which the simulated scenes can't show.
"""
import http.client
import json
import os
import subprocess
import threading
import time
from concurrent.futures import ThreadPoolExecutor

ADMIN_TOKEN = "the-admin-token-for-this-script"
PORTS = [int(os.environ["PORT"]), int(os.environ["PORT"]) + 1]
ANN, SAM, TESS = 2, 3, 4


def call(token, path, body=None, copy=0, before_last_byte=lambda: None):
    """Sends a POST if there's a body, and otherwise a GET. Returns the status and the JSON."""
    data = b"" if body is None else json.dumps(body).encode()
    connection = http.client.HTTPConnection("127.0.0.1", PORTS[copy % 2], timeout=60)
    headers = {
        "authorization": f"Bearer {token}",
        "content-type": "application/json",
        "content-length": len(data),
    }
    connection.request("POST" if data else "GET", path, data[:-1], headers)
    before_last_byte()
    connection.send(data[-1:])
    reply = connection.getresponse()
    answer = reply.status, json.load(reply)
    connection.close()
    return answer


def accepted(*request, **options):
    status, reply = call(*request, **options)
    assert status in (200, 201), (request, status, reply)
    return reply


def new_token(account, copy=0):
    return accepted(ADMIN_TOKEN, f"/accounts/{account}/token", {}, copy=copy)["token"]


def pools_of(token):
    listed, page = [], {"next": ""}
    while "next" in page:
        page = accepted(token, f"/pools?after={page['next']}")
        listed += page["items"]
    return listed


def hold_back_a_byte(path, body, admin_copy):
    ann, tokens = new_token(ANN), [new_token(SAM)]

    def replace():
        time.sleep(0.2)
        tokens.append(new_token(SAM, copy=admin_copy))

    status, reply = call(tokens[0], path, body, before_last_byte=replace)
    assert status == 401 and "token" not in reply, (path, status, reply)
    assert pools_of(tokens[1]) == pools_of(ann) == []
    assert len(accepted(ADMIN_TOKEN, "/accounts")["items"]) == 4


def replace_each_other(threads, rounds):
    accounts, tokens = [SAM, TESS], [new_token(SAM), new_token(TESS)]
    both_sent = threading.Barrier(2, timeout=60)

    def replace_the_other(i):
        path = f"/accounts/{accounts[1 - i]}/token"
        return call(tokens[i], path, {}, copy=i, before_last_byte=both_sent.wait)

    began = time.monotonic()
    for _ in range(rounds):
        replies = list(threads.map(replace_the_other, range(2)))
        statuses = [status for status, _ in replies]
        assert sorted(statuses) == [201, 401], replies
        tokens[statuses.index(401)] = replies[statuses.index(201)][1]["token"]

    # A deadlock would cost a second each time.
    assert time.monotonic() - began < rounds / 4


def replace_in_a_stream(threads, callers):
    token, stop = new_token(SAM), threading.Event()
    earlier = len(pools_of(token))

    def make_pools(i):
        statuses = []
        while not stop.is_set():
            statuses.append(call(token, "/pools", {"name": "North"}, copy=i)[0])
        return statuses

    streams = threads.map(make_pools, range(callers))
    threading.Timer(6, stop.set).start()
    time.sleep(0.5)
    began = time.monotonic()
    replacement = new_token(SAM)
    took = time.monotonic() - began
    when_answered = pools_of(replacement)
    stop.set()

    statuses = [status for stream in streams for status in stream]
    print(f"a token was replaced in {took:.3f} s, amid {len(statuses)} writes")
    assert took < 5 and pools_of(replacement) == when_answered
    assert set(statuses) <= {201, 401} and statuses.count(201) == len(when_answered) - earlier > 0


def replace_behind_a_stuck_pool(threads):
    token = new_token(ANN)
    pool = f"/pools/{accepted(token, '/pools', {'name': 'South'})['id']}"
    ids = [accepted(token, f"{pool}/parties", {"name": n, "kind": "carrier"})["id"] for n in "AB"]
    transfer = {"from_id": ids[0], "to_id": ids[1], "pallets": 1}

    steps = ["begin", "lock table pool in share mode", r"\warn locked", "select pg_sleep(3)"]
    command = ["psql", os.environ["DATABASE_URL"]] + [f"--command={step}" for step in steps]
    with subprocess.Popen(command, stdout=subprocess.DEVNULL, stderr=subprocess.PIPE) as session:
        assert session.stderr.readline() == b"locked\n"
        waiting = threads.submit(call, token, f"{pool}/transfers", transfer, copy=1)
        time.sleep(1)
        replacement = new_token(ANN)
        when_answered = accepted(replacement, f"{pool}/transfers")["items"]

    status, reply = waiting.result()
    assert (status, when_answered) in [(201, [reply]), (401, [])], (status, when_answered)
    assert accepted(replacement, f"{pool}/transfers")["items"] == when_answered


def wait_until_up(copy):
    for _ in range(600):
        try:
            return accepted(ADMIN_TOKEN, "/accounts", copy=copy)
        except OSError:
            time.sleep(0.1)
    raise TimeoutError("the server didn't start")


def check(threads):
    for name, role in ("Ann", "manager"), ("Sam", "staff"), ("Tess", "staff"):
        accepted(ADMIN_TOKEN, "/accounts", {"name": name, "role": role})

    for admin_copy in range(2):
        hold_back_a_byte(f"/accounts/{SAM}/token", {}, admin_copy)
        hold_back_a_byte(f"/accounts/{ANN}/token", {}, admin_copy)
        hold_back_a_byte("/accounts", {"name": "Mole", "role": "staff"}, admin_copy)

    replace_each_other(threads, 100)
    for callers in 8, 64:  # That's more than the two copies have connections to the database.
        replace_in_a_stream(threads, callers)
    replace_behind_a_stuck_pool(threads)


servers = [
    subprocess.Popen(
        [os.environ["PROGRAM"]], env={**os.environ, "PORT": str(port), "ADMIN_TOKEN": ADMIN_TOKEN}
    )
    for port in PORTS
]
try:
    for copy in range(2):
        wait_until_up(copy)
    with ThreadPoolExecutor(64) as threads:
        check(threads)
finally:
    for server in servers:
        server.terminate()
        server.wait()
