#!/usr/bin/env python3
"""Tries the built server with real sockets and files, at the largest sizes that it allows."""
from concurrent.futures import ThreadPoolExecutor
from decimal import Decimal

from harness import ADMIN, call, largest_table, longest_codes, running_server

BRANCH = {"name": "Salmiya", "currency": "KWD", "time_zone": "Asia/Kuwait"}


def main():
    codes = longest_codes()
    card_path = f"/branches/{codes[-1]}/card"
    quote_path = f"/branches/{codes[-1]}/quote"

    with running_server():
        token = call(None, "POST", "/login", ADMIN)["token"]
        with ThreadPoolExecutor(16) as pool:
            list(pool.map(lambda code: call(token, "PUT", f"/branches/{code}", BRANCH, 201), codes))

        call(token, "PUT", "/currencies/KWD", {"smallest_coin": 0.001}, 201)
        assert len(call(token, "POST", "/drafts", largest_table(1), 422)["steps"]) == 20 * 48
        draft = call(token, "POST", "/drafts", largest_table(0), 201)["id"]
        preview = call(token, "GET", f"/drafts/{draft}/preview")
        plan = {"draft": draft, "revision": 1, "branches": codes, "ends": "9999-01-01T00:00:00Z"}
        release = call(token, "POST", "/releases", plan, 201)["id"]

        prices = call(token, "GET", card_path)["prices"]
        assert prices == preview["prices"]
        assert prices["methods"][19]["examples"][15]["quote"]["payment"] == Decimal("526315.790")
        page = call(token, "GET", card_path + ".html")
        assert b"KWD 526,315.790" in page and b"in multiples of KWD 0.001." in page

        quote = call(token, "GET", quote_path + "?cash=1000000000")
        assert [answer["quote"]["delivers"] for answer in quote["methods"]] == [10**13] * 20
        answer = call(token, "GET", quote_path + "?pesos=1000000000&method=19" + "M" * 198)
        assert answer["methods"][0]["quote"] == prices["methods"][19]["examples"][0]["quote"]
        slip = call(token, "GET", quote_path + ".html?cash=1000000000")
        assert slip.decode().count("₱10,000,000,000,000.00") == 20

        later = {"ends": "9999-12-31T23:59:59.000Z"}
        extended = call(token, "POST", f"/releases/{release}/extend", later)
        assert extended["ends"] == later["ends"]

    # The first server was killed, so this shows what reached the disk.
    with running_server() as server:
        assert call(token, "GET", card_path)["prices"] == prices
        assert call(token, "GET", f"/releases/{release}")["branches"] == codes
        assert call(token, "GET", "/releases")["items"] == [extended]
        call(token, "POST", f"/releases/{release}/withdraw")
        call(token, "GET", card_path, status=404)
        past = call(token, "GET", f"{quote_path}?cash=1000000000&at={quote['issued_at']}")
        assert past.pop("withdrawn_at") and past == quote
        server.terminate()
        assert server.wait(10) == 0, "the server didn't stop cleanly"


if __name__ == "__main__":
    main()
