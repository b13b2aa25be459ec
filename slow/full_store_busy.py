#!/usr/bin/env python3
"""Withdraws the largest releases from a full store of 512 MB, while 32 clients fetch prices.

From an empty folder, with the built server's path in PROGRAM:

    PORT=8095 URL=http://127.0.0.1:8095 full_store_busy.py
"""
import sys
import threading
import time
from concurrent.futures import ThreadPoolExecutor
from pathlib import Path

sys.path.insert(0, str(Path(__file__).parent.parent / "test"))
from filling import fill, midnight, open_office
from harness import call, largest_table, longest_codes, running_server, send

CLIENTS = 32


def withdraw_while_fetching(token, ids, paths):
    """Returns the withdrawals' statuses. The clients share out the paths."""
    is_done = threading.Event()

    def fetch(path):
        while not is_done.is_set():
            status, text = send(token, "GET", path)
            assert status == 200, (path, status, text)

    with ThreadPoolExecutor(CLIENTS) as pool:
        clients = [pool.submit(fetch, paths[i % len(paths)]) for i in range(CLIENTS)]
        try:
            time.sleep(1)
            statuses = [send(token, "POST", f"/releases/{id}/withdraw")[0] for id in ids]
        finally:
            is_done.set()

    for client in clients:
        client.result()
    return statuses


def main():
    codes = longest_codes()
    with running_server(STET_MEMORY="512M"):
        token, plan = open_office(largest_table(0), codes)
        call(token, "POST", "/releases", dict(plan, ends=midnight(0)), 201)
        pages = ["card.html", "card", "quote?cash=1000000000", "quote.html?pesos=1000000000"]
        prices = [f"/branches/{codes[0]}/{page}" for page in pages]
        prices.append(f"/drafts/{plan['draft']}/preview")

        # These are each route alone, all of them together, and more of the heaviest.
        loads = [[path] for path in prices] + [prices, prices[:1]] * 5

        # A withdrawal makes room, so each run fills the store again. They write enough to have the
        # store rewrite its journal during some of them.
        days, standing, runs = iter(range(10_000)), [], []
        for paths in loads:
            standing += fill(token, plan, days)
            chosen = [standing.pop(-1 - 10 * i) for i in range(10)]
            runs.append(withdraw_while_fetching(token, chosen, paths))
            print(runs[-1])

        assert runs == [[200] * 10] * len(loads)


if __name__ == "__main__":
    main()
