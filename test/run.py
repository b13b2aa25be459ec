#!/usr/bin/env python3
"""Tries the built server with real sockets and files."""
import contextlib
import json
import os
import subprocess
import urllib.error
import urllib.request
from decimal import Decimal

ADMIN = {"name": "root", "password": "a long password"}
BRANCH = {"name": "Salmiya", "currency": "KWD", "time_zone": "Asia/Kuwait"}


@contextlib.contextmanager
def running_server():
    settings = dict(os.environ, ADMIN_NAME=ADMIN["name"], ADMIN_PASSWORD=ADMIN["password"])
    server = subprocess.Popen([os.environ["PROGRAM"]], env=settings, stdout=subprocess.PIPE)
    try:
        assert server.stdout.readline(), "the server didn't start"
        yield server
    finally:
        server.kill()
        server.wait()


def call(token, method, path, body=None, status=200):
    headers = {"Content-Type": "application/json"}
    if token:
        headers["Authorization"] = "Bearer " + token
    data = None if body is None else json.dumps(body).encode()
    request = urllib.request.Request(os.environ["URL"] + path, data, headers, method=method)
    try:
        reply = urllib.request.build_opener(urllib.request.ProxyHandler({})).open(request, timeout=60)
    except urllib.error.HTTPError as refusal:
        reply = refusal
    text = reply.read()
    assert reply.status == status, (method, path, reply.status, text[:500])
    return json.loads(text, parse_float=Decimal)


def main():
    with running_server():
        token = call(None, "POST", "/login", ADMIN)["token"]
        call(token, "PUT", "/branches/salmiya", BRANCH, 201)

    # The first server was killed, so this shows what reached the disk.
    with running_server() as server:
        call(token, "PUT", "/branches/salmiya", BRANCH, 200)
        server.terminate()
        assert server.wait(10) == 0, "the server didn't stop cleanly"


main()
