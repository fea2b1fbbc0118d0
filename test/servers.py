"""Starts two copies of the built server on one database, and calls them, for the scripts here."""
import http.client
import json
import os
import subprocess
import time
from concurrent.futures import ThreadPoolExecutor
from contextlib import closing, contextmanager

ADMIN_TOKEN = "the-admin-token-for-these-scripts"
PORTS = [int(os.environ["PORT"]), int(os.environ["PORT"]) + 1]


@contextmanager
def two_copies():
    settings = {**os.environ, "ADMIN_TOKEN": ADMIN_TOKEN}
    servers = [
        subprocess.Popen([os.environ["PROGRAM"]], env={**settings, "PORT": str(port)})
        for port in PORTS
    ]
    try:
        for copy in range(2):
            wait_until_up(copy)
        yield
    finally:
        for server in servers:
            server.terminate()
            server.wait()


def wait_until_up(copy):
    for _ in range(600):
        try:
            if send(None, "/healthz", copy=copy)[0] == 200:
                return
        except OSError:
            pass
        time.sleep(0.1)
    raise TimeoutError("the server didn't start")


def send(token, path, body=None, copy=0, method=None, key=None, before_last_byte=lambda: None):
    """Returns the status, and the JSON or text. By default, it's a POST just if there's a body."""
    data = b"" if body is None else json.dumps(body).encode()
    headers = {"content-type": "application/json", "content-length": len(data)}
    if token:
        headers["authorization"] = f"Bearer {token}"
    if key:
        headers["idempotency-key"] = key

    connection = http.client.HTTPConnection("127.0.0.1", PORTS[copy % 2], timeout=60)
    with closing(connection):
        connection.request(method or ("POST" if data else "GET"), path, data[:-1], headers)
        before_last_byte()
        connection.send(data[-1:])
        reply = connection.getresponse()
        text = reply.read().decode("utf-8-sig")
    return reply.status, json.loads(text) if "json" in reply.headers["content-type"] else text


def call(token, path, body=None, status=None, **options):
    """Sends a request that has to get `status`, or one of a tuple, and returns what it's sent."""
    wanted = status if isinstance(status, tuple) else (status or (200 if body is None else 201),)
    found, reply = send(token, path, body, **options)
    assert found in wanted, (path, found, reply)
    return reply


def all_pages(token, path):
    listed, page = [], {"next": ""}
    while "next" in page:
        page = call(token, f"{path}?after={page['next']}")
        listed += page["items"]
    return listed


def at_once(work, count):
    with ThreadPoolExecutor(4) as threads:
        return list(threads.map(work, range(count)))


def add_account(name, role):
    return call(ADMIN_TOKEN, "/accounts", {"name": name, "role": role})["id"]


def new_token(account, copy=0):
    return call(ADMIN_TOKEN, f"/accounts/{account}/token", {}, copy=copy)["token"]


def add_pool(token, name):
    """Returns the new pool's path."""
    return f"/pools/{call(token, '/pools', {'name': name})['id']}"


def set_retired(token, pool, party_id, retired, copy=0, status=200):
    path = f"{pool}/parties/{party_id}/retired"
    return call(token, path, {"retired": retired}, copy=copy, status=status, method="PUT")
