#!/usr/bin/env python3
"""Extends a release in a store that the last build without extensions saved. It has the sample
table, less Pasko, at the branches b0 to b4999 from 8 January 2027 until 8 March 2500."""
import tarfile
from pathlib import Path

from harness import ADMIN, call, running_server

STORE = Path("older").resolve()


def check_cards(token, release, expiry):
    for code in ["b0", "b4999"]:
        card = call(token, "GET", f"/branches/{code}/card")
        assert (card["release"], card["expires_at"]) == (release, expiry), card


def main():
    STORE.mkdir()
    with tarfile.open(Path(__file__).parent / "before_extensions.tar.xz") as archive:
        for name in archive.getnames():
            (STORE / name).write_bytes(archive.extractfile(name).read())

    new_end = "2500-03-08T20:00:00.000Z"
    with running_server(DATA=str(STORE)):
        token = call(None, "POST", "/login", ADMIN)["token"]
        [before] = call(token, "GET", "/releases")["items"]
        release = before["id"]
        assert "extended" not in before
        check_cards(token, release, "2500-03-07T20:00:00.000Z")

        after = call(token, "POST", f"/releases/{release}/extend", {"ends": new_end})
        assert after == dict(before, ends=new_end, extended=after["extended"])
        check_cards(token, release, new_end)

    with running_server(DATA=str(STORE)):
        assert call(token, "GET", "/releases")["items"] == [after]
        check_cards(token, release, new_end)


if __name__ == "__main__":
    main()
