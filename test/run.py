#!/usr/bin/env python3
"""Tries the built server with real sockets and files, at the largest sizes that it allows."""
import contextlib
import json
import os
import subprocess
import time
import urllib.error
import urllib.request
from concurrent.futures import ThreadPoolExecutor
from decimal import Decimal

ADMIN = {"name": "root", "password": "a long password"}
BRANCH = {"name": "Salmiya", "currency": "KWD", "time_zone": "Asia/Kuwait"}
CLIENT = urllib.request.build_opener(urllib.request.ProxyHandler({}))


@contextlib.contextmanager
def running_server(**more):
    settings = dict(os.environ, ADMIN_NAME=ADMIN["name"], ADMIN_PASSWORD=ADMIN["password"], **more)
    server = subprocess.Popen([os.environ["PROGRAM"]], env=settings, stdout=subprocess.PIPE)
    try:
        assert server.stdout.readline(), "the server didn't start"
        yield server
    finally:
        server.kill()
        server.wait()


def send(token, method, path, body=None):
    headers = {"Content-Type": "application/json"}
    if token:
        headers["Authorization"] = "Bearer " + token
    data = None if body is None else json.dumps(body).encode()
    request = urllib.request.Request(os.environ["URL"] + path, data, headers, method=method)
    try:
        reply = CLIENT.open(request, timeout=60)
    except urllib.error.HTTPError as refusal:
        reply = refusal
    return reply.status, reply.read()


def call(token, method, path, body=None, status=200):
    began = time.monotonic()
    got, text = send(token, method, path, body)
    if method != "PUT":
        print(f"{method} {path}: {time.monotonic() - began:.2f} s, {len(text)} bytes")
    assert got == status, (method, path, got, text[:500])
    return text if ".html" in path else json.loads(text, parse_float=Decimal)


def largest_table(fee_rise):
    """Has every list at its limit, with all of its promotions running now. Each adds two periods
    and two boundaries, and gives nothing, so only `fee_rise` can make a backward step."""
    bands = [{"from": 10**6 * (i + 1), "fee": fee_rise * i, "rate": 10_000} for i in range(50)]
    promotions = [
        {
            "name": str(i).ljust(200, "p"),
            "from": 10**6 + 1 + i,
            "up_to": 10**9 - 1 - i,
            "starts": f"{1990 + i}-01-01T00:00:00Z",
            "ends": f"{9000 + i}-01-01T00:00:00Z",
        }
        for i in range(20)
    ]
    method = {"max_payment": 10**9, "bands": bands, "promotions": promotions}
    bands[0].update({"from": 1, "rate": 190})
    return {
        "name": "n" * 200,
        "currency": "KWD",
        "smallest_coin": 0.001,
        "example_pesos": [10**9 - i for i in range(15)] + [10**8 - i for i in range(15)],
        "methods": [dict(method, name=str(i).ljust(200, "m")) for i in range(20)],
    }


def main():
    codes = [str(i).ljust(64, "b") for i in range(5_000)]
    card_path = f"/branches/{codes[-1]}/card"
    quote_path = f"/branches/{codes[-1]}/quote"

    with running_server():
        token = call(None, "POST", "/login", ADMIN)["token"]
        with ThreadPoolExecutor(16) as pool:
            list(pool.map(lambda code: call(token, "PUT", f"/branches/{code}", BRANCH, 201), codes))

        call(token, "PUT", "/currencies/KWD", {"smallest_coin": 0.001}, 201)
        assert len(call(token, "POST", "/drafts", largest_table(1), 422)["steps"]) == 20 * 48
        draft = call(token, "POST", "/drafts", largest_table(0), 201)["id"]
        preview = call(token, "GET", f"/drafts/{draft}/preview")
        plan = {"draft": draft, "revision": 1, "branches": codes, "ends": "9999-01-01T00:00:00Z"}
        release = call(token, "POST", "/releases", plan, 201)["id"]

        prices = call(token, "GET", card_path)["prices"]
        assert prices == preview["prices"]
        assert prices["methods"][19]["examples"][15]["quote"]["payment"] == Decimal("526315.790")
        page = call(token, "GET", card_path + ".html")
        assert b"KWD 526,315.790" in page and b"in multiples of KWD 0.001." in page

        quote = call(token, "GET", quote_path + "?cash=1000000000")
        assert [answer["quote"]["delivers"] for answer in quote["methods"]] == [10**13] * 20
        answer = call(token, "GET", quote_path + "?pesos=1000000000&method=19" + "M" * 198)
        assert answer["methods"][0]["quote"] == prices["methods"][19]["examples"][0]["quote"]
        slip = call(token, "GET", quote_path + ".html?cash=1000000000")
        assert slip.decode().count("₱10,000,000,000,000.00") == 20

        later = {"ends": "9999-12-31T23:59:59.000Z"}
        extended = call(token, "POST", f"/releases/{release}/extend", later)
        assert extended["ends"] == later["ends"]

    # The first server was killed, so this shows what reached the disk.
    with running_server() as server:
        assert call(token, "GET", card_path)["prices"] == prices
        assert call(token, "GET", f"/releases/{release}")["branches"] == codes
        assert call(token, "GET", "/releases")["items"] == [extended]
        call(token, "POST", f"/releases/{release}/withdraw")
        call(token, "GET", card_path, status=404)
        past = call(token, "GET", f"{quote_path}?cash=1000000000&at={quote['issued_at']}")
        assert past.pop("withdrawn_at") and past == quote
        server.terminate()
        assert server.wait(10) == 0, "the server didn't stop cleanly"


if __name__ == "__main__":
    main()
