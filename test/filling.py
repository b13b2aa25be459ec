"""What the scripts about a full store share: filling it with releases, and withdrawing one."""
import json
from concurrent.futures import ThreadPoolExecutor
from datetime import date, timedelta

from harness import ADMIN, call, running_server, send

# The store lets an admin's small changes through anyway, so an admin would show nothing.
MANAGER = {"name": "mara", "password": "another long password"}


def midnight(day):
    return f"{date(2100, 1, 1) + timedelta(day)}T00:00:00Z"


def fill(token, plan, days):
    """Releases the plan for each of the days in turn until one gets 507, and returns the ids."""
    ids = []
    for day in days:
        times = {"starts": midnight(day), "ends": midnight(day + 1)}
        status, text = send(token, "POST", "/releases", plan | times)
        if status == 507:
            print(f"The store was full after {day} releases.")
            return ids
        # Just short of full, the server may turn a large release away as low on memory.
        assert status in (201, 503), (status, text)
        if status == 201:
            ids.append(json.loads(text)["id"])
    raise AssertionError("the store never filled")


def open_office(table, codes):
    """Returns a manager's token, and a plan to release the table to these new branches."""
    currency = table["currency"]
    branch = {"name": "Deira", "currency": currency, "time_zone": "Asia/Dubai"}
    admin = call(None, "POST", "/login", ADMIN)["token"]
    call(admin, "POST", "/users", dict(MANAGER, role="manager"), 201)
    token = call(None, "POST", "/login", MANAGER)["token"]
    with ThreadPoolExecutor(4) as pool:
        list(pool.map(lambda code: call(token, "PUT", f"/branches/{code}", branch, 201), codes))

    coin = {"smallest_coin": table["smallest_coin"]}
    call(token, "PUT", f"/currencies/{currency}", coin, 201)
    draft = call(token, "POST", "/drafts", table, 201)["id"]
    return token, {"draft": draft, "revision": 1, "branches": codes}


def withdraw_when_full(memory, table, codes):
    card_path = f"/branches/{codes[0]}/card"

    with running_server(STET_MEMORY=memory):
        token, plan = open_office(table, codes)
        release = call(token, "POST", "/releases", dict(plan, ends=midnight(-20)), 201)["id"]
        for day in range(-19, 1):
            call(token, "POST", f"/releases/{release}/extend", {"ends": midnight(day)})
        assert call(token, "GET", card_path)["release"] == release

        fill(token, plan, range(10_000))
        call(token, "POST", f"/releases/{release}/withdraw")
        assert call(token, "GET", card_path, status=404)["error"] == "no_release"

    with running_server():
        assert call(token, "GET", card_path, status=404)["error"] == "no_release"
