"""What every script shares: starting the built server, calling it, and its largest inputs."""
import contextlib
import json
import os
import subprocess
import time
import urllib.error
import urllib.request
from decimal import Decimal

ADMIN = {"name": "root", "password": "a long password"}
CLIENT = urllib.request.build_opener(urllib.request.ProxyHandler({}))


@contextlib.contextmanager
def running_server(**more):
    settings = dict(os.environ, ADMIN_NAME=ADMIN["name"], ADMIN_PASSWORD=ADMIN["password"], **more)
    server = subprocess.Popen([os.environ["PROGRAM"]], env=settings, stdout=subprocess.PIPE)
    try:
        assert server.stdout.readline(), "the server didn't start"
        yield server
    finally:
        server.kill()
        server.wait()


def send(token, method, path, body=None):
    headers = {"Content-Type": "application/json"}
    if token:
        headers["Authorization"] = "Bearer " + token
    data = None if body is None else json.dumps(body).encode()
    request = urllib.request.Request(os.environ["URL"] + path, data, headers, method=method)
    try:
        reply = CLIENT.open(request, timeout=60)
    except urllib.error.HTTPError as refusal:
        reply = refusal
    return reply.status, reply.read()


def call(token, method, path, body=None, status=200):
    began = time.monotonic()
    got, text = send(token, method, path, body)
    if method != "PUT":
        print(f"{method} {path}: {time.monotonic() - began:.2f} s, {len(text)} bytes")
    assert got == status, (method, path, got, text[:500])
    return text if ".html" in path else json.loads(text, parse_float=Decimal)


def largest_table(fee_rise):
    """Has every list at its limit, with all of its promotions running now. Each adds two periods
    and two boundaries, and gives nothing, so only `fee_rise` can make a backward step."""
    bands = [{"from": 10**6 * (i + 1), "fee": fee_rise * i, "rate": 10_000} for i in range(50)]
    promotions = [
        {
            "name": str(i).ljust(200, "p"),
            "from": 10**6 + 1 + i,
            "up_to": 10**9 - 1 - i,
            "starts": f"{1990 + i}-01-01T00:00:00Z",
            "ends": f"{9000 + i}-01-01T00:00:00Z",
        }
        for i in range(20)
    ]
    method = {"max_payment": 10**9, "bands": bands, "promotions": promotions}
    bands[0].update({"from": 1, "rate": 190})
    return {
        "name": "n" * 200,
        "currency": "KWD",
        "smallest_coin": 0.001,
        "example_pesos": [10**9 - i for i in range(15)] + [10**8 - i for i in range(15)],
        "methods": [dict(method, name=str(i).ljust(200, "m")) for i in range(20)],
    }


def longest_codes(count=5_000):
    """Returns branch codes of the greatest length, by default as many as a release may list."""
    return [str(i).ljust(64, "b") for i in range(count)]
