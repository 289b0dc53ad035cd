"""Runs two copies of the built server on one database, and calls their routes."""
import contextlib
import http.client
import json
import os
import secrets
import subprocess
import time
from concurrent.futures import ThreadPoolExecutor

ADMIN = secrets.token_hex(16)
PORTS = [int(os.environ["PORT"]), int(os.environ["PORT"]) + 1]


def send(token, method, path, body=None, port=None):
    connection = http.client.HTTPConnection("127.0.0.1", port or secrets.choice(PORTS), timeout=60)
    headers = {"Authorization": f"Bearer {token}", "Content-Type": "application/json"}
    connection.request(method, path, None if body is None else json.dumps(body), headers)
    response = connection.getresponse()
    text = response.read()
    connection.close()
    return response.status, json.loads(text) if text else None


def call(token, method, path, body=None):
    status, reply = send(token, method, path, body)
    assert status < 300, (method, path, status, reply)
    return reply


def call_within(seconds, token, method, path, body=None):
    started = time.monotonic()
    reply = call(token, method, path, body)
    took = time.monotonic() - started
    assert took < seconds, f"{method} {path} took {took:.1f} s"
    return reply


def together(function, items):
    with ThreadPoolExecutor(32) as pool:
        return list(pool.map(function, items))


def list_all(token, path):
    page = call(token, "GET", path)
    items = page["items"]
    while "next" in page:
        assert len(page["items"]) == 100
        page = call(token, "GET", f"{path}?after={page['next']}")
        items += page["items"]
    return items


def add_library(name):
    library = call(ADMIN, "POST", "/libraries", {"name": name})["id"]
    account = {"name": name, "role": "librarian", "library_id": library}
    account_id = call(ADMIN, "POST", "/accounts", account)["id"]
    return library, call(ADMIN, "POST", f"/accounts/{account_id}/token")["token"]


def add_title(library, number, heading="A work"):
    record = {"library_id": library, "record_number": number, "name": heading, "author": heading}
    return call(ADMIN, "POST", "/titles", record)["id"]


def add_volume(barcode, owner, titles):
    volume = {"barcode": barcode, "owner_id": owner, "tray": "T" * 64, "title_ids": titles}
    return call(ADMIN, "POST", "/volumes", volume)


def add_hold(desk, title, reader, port=None):
    status, hold = send(desk, "POST", f"/titles/{title}/holds", {"reader": reader}, port)
    assert status == 201, (status, hold)
    return hold["id"]


def wait_until_up(port):
    for _ in range(300):
        try:
            connection = http.client.HTTPConnection("127.0.0.1", port, timeout=5)
            connection.request("GET", "/healthz")
            if connection.getresponse().status == 200:
                return
        except OSError:
            pass
        time.sleep(0.1)
    raise SystemExit(f"no server came up on port {port}")


@contextlib.contextmanager
def running_servers():
    servers = []
    with open("server.log", "w") as log:
        try:
            for port in PORTS:
                settings = dict(os.environ, PORT=str(port), ADMIN_TOKEN=ADMIN)
                servers.append(subprocess.Popen([os.environ["PROGRAM"]], env=settings, stderr=log))
            for port in PORTS:
                wait_until_up(port)
            yield
        finally:
            for server in servers:
                server.terminate()
                server.wait()


def run(checks, set_up=None):
    """Adds a library, and calls `set_up` and then each check with its id and its librarian's token."""
    with running_servers():
        library, desk = add_library("North")
        if set_up:
            set_up(library, desk)
        for check in checks:
            started = time.monotonic()
            check(library, desk)
            print(f"{check.__name__}: {time.monotonic() - started:.1f} s")
