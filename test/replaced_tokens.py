#!/usr/bin/env python3
"""Replaces tokens while they're being used, on two copies of the built server.

Real locks decide who waits for whom, and for how long, which the simulated scenes can't show.
"""
import os
import subprocess
import threading
import time
from concurrent.futures import ThreadPoolExecutor

from servers import ADMIN_TOKEN, add_account, add_pool, all_pages, call, new_token, send, two_copies

ANN, SAM, TESS = 2, 3, 4


def pools_of(token):
    return all_pages(token, "/pools")


def hold_back_a_byte(path, body, admin_copy):
    ann, tokens = new_token(ANN), [new_token(SAM)]

    def replace():
        time.sleep(0.2)
        tokens.append(new_token(SAM, copy=admin_copy))

    status, reply = send(tokens[0], path, body, before_last_byte=replace)
    assert status == 401 and "token" not in reply, (path, status, reply)
    assert pools_of(tokens[1]) == pools_of(ann) == []
    assert len(call(ADMIN_TOKEN, "/accounts")["items"]) == 4


def replace_each_other(threads, rounds):
    accounts, tokens = [SAM, TESS], [new_token(SAM), new_token(TESS)]
    both_sent = threading.Barrier(2, timeout=60)

    def replace_the_other(i):
        path = f"/accounts/{accounts[1 - i]}/token"
        return send(tokens[i], path, {}, copy=i, before_last_byte=both_sent.wait)

    began = time.monotonic()
    for _ in range(rounds):
        replies = list(threads.map(replace_the_other, range(2)))
        statuses = [status for status, _ in replies]
        assert sorted(statuses) == [201, 401], replies
        tokens[statuses.index(401)] = replies[statuses.index(201)][1]["token"]

    # A deadlock would cost a second each time.
    assert time.monotonic() - began < rounds / 4


def replace_in_a_stream(threads, callers):
    token, stop = new_token(SAM), threading.Event()
    earlier = len(pools_of(token))

    def make_pools(i):
        statuses = []
        while not stop.is_set():
            statuses.append(send(token, "/pools", {"name": "North"}, copy=i)[0])
        return statuses

    streams = threads.map(make_pools, range(callers))
    threading.Timer(6, stop.set).start()
    time.sleep(0.5)
    began = time.monotonic()
    replacement = new_token(SAM)
    took = time.monotonic() - began
    when_answered = pools_of(replacement)
    stop.set()

    statuses = [status for stream in streams for status in stream]
    print(f"a token was replaced in {took:.3f} s, amid {len(statuses)} writes")
    assert took < 5 and pools_of(replacement) == when_answered
    assert set(statuses) <= {201, 401} and statuses.count(201) == len(when_answered) - earlier > 0


def replace_behind_a_stuck_pool(threads):
    token = new_token(ANN)
    pool = add_pool(token, "South")
    ids = [call(token, f"{pool}/parties", {"name": n, "kind": "carrier"})["id"] for n in "AB"]
    transfer = {"from_id": ids[0], "to_id": ids[1], "pallets": 1}

    steps = ["begin", "lock table pool in share mode", r"\warn locked", "select pg_sleep(3)"]
    command = ["psql", os.environ["DATABASE_URL"]] + [f"--command={step}" for step in steps]
    with subprocess.Popen(command, stdout=subprocess.DEVNULL, stderr=subprocess.PIPE) as session:
        assert session.stderr.readline() == b"locked\n"
        waiting = threads.submit(send, token, f"{pool}/transfers", transfer, copy=1)
        time.sleep(1)
        replacement = new_token(ANN)
        when_answered = call(replacement, f"{pool}/transfers")["items"]

    status, reply = waiting.result()
    assert (status, when_answered) in [(201, [reply]), (401, [])], (status, when_answered)
    assert call(replacement, f"{pool}/transfers")["items"] == when_answered


def check(threads):
    for name, role in ("Ann", "manager"), ("Sam", "staff"), ("Tess", "staff"):
        add_account(name, role)

    for admin_copy in range(2):
        hold_back_a_byte(f"/accounts/{SAM}/token", {}, admin_copy)
        hold_back_a_byte(f"/accounts/{ANN}/token", {}, admin_copy)
        hold_back_a_byte("/accounts", {"name": "Mole", "role": "staff"}, admin_copy)

    replace_each_other(threads, 100)
    for callers in 8, 64:  # That's more than the two copies have connections to the database.
        replace_in_a_stream(threads, callers)
    replace_behind_a_stuck_pool(threads)


with two_copies(), ThreadPoolExecutor(64) as threads:
    check(threads)
