#!/usr/bin/env python3
"""Makes a ruling, and then a sale, while a year of 20,000 books of 20 editions is being decided.

It takes minutes, so the gate leaves it out. After `stet build`, run:

    PROGRAM=tmp/main URL=http://127.0.0.1:8080 kit/bin/with-database slow/late_changes.py
"""
import concurrent.futures
import pathlib
import sys
import time

sys.path.append(str(pathlib.Path(__file__).resolve().parent.parent / "test"))
from helpers.prize import (
    MAX_ENTRIES, add_houses, book, call, enter_numbered, open_year, path_of, reasons, serving, timed,
)


def race(year, houses, change, reason):
    def new_book(n):
        return book(f"Book {n}", range(n * 20, n * 20 + 20), day=f"{year - 1}-09-01")

    open_year(year)
    enter_numbered(year, houses, new_book, first=year % 10 * len(houses) * MAX_ENTRIES)

    with concurrent.futures.ThreadPoolExecutor() as pool:
        decision = pool.submit(timed, "POST", f"/years/{year}/decision")
        time.sleep(2)
        timed(*change)
        was_in_time = not call("GET", f"/years/{year}")["is_decided"]
        decision.result()
    assert not was_in_time or reasons(call("GET", path_of(year, houses[0], "results")))[0] == [reason]


with serving():
    houses = add_houses(100)
    ruling = {"title": "Book 0", "author": "Ann Lee", "first_published": "1990-01-01"}
    race(2020, houses, ("POST", "/rulings", ruling), "published_too_early")
    race(2021, houses, ("PUT", "/imprints/1/sales/2021-01-01", {"buyer_id": 2}), "imprint_not_owned")
