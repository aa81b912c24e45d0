#!/usr/bin/env python3
"""Has one publisher's refused entries join 4,000 past books, and then asks about one of them."""
import time

from helpers.prize import (
    add_house, add_houses, book, call, enter, enter_numbered, open_year, path_of, reasons, serving, timed,
)
from helpers.workloads import check_every_route

BOOKS, EDITIONS, PER_LIST = 4000, 100, 40


def enter_books(year, houses):
    """Book n has ISBNs of its own, from n * EDITIONS."""
    open_year(year)
    enter_numbered(
        year, houses, lambda n: book(f"Book {n}", range(n * EDITIONS, (n + 1) * EDITIONS)), per_list=PER_LIST
    )


def check_requests(house, shortlisted):
    """Returns how long they took."""
    began = time.monotonic()
    own = timed("GET", path_of(2022, house, "results"), token=house.token, within=10)
    assert reasons(own) == [["already_eligible", "published_too_early"], []]
    record = {"year": 2020, "imprint_id": house.imprint, "title": shortlisted, "author": "Ann Lee"}
    timed("POST", "/shortlistings", record, status=201, within=10)
    return time.monotonic() - began


with serving():
    houses = add_houses(BOOKS // PER_LIST)
    rival = add_house("Rival")
    enter_books(2020, houses)
    timed("POST", "/years/2020/decision")

    enter_books(2021, houses)
    firsts = range(0, BOOKS * EDITIONS, EDITIONS)
    enter(2021, rival, [
        book("Omnibus", firsts[at:at + EDITIONS], ["Zed"], "2020-09-01", residence=[])
        for at in range(0, BOOKS, EDITIONS)
    ])
    timed("POST", "/years/2021/decision")

    open_year(2022)
    enter(2022, houses[0], [book("Book 1", day="2021-09-01"), book("Fresh", (), ["Bo Day"], "2021-09-01")])
    check_every_route(2022, houses[0], "Book 1")
    joined = check_requests(houses[0], "Book 0")
    for rank in range(1, BOOKS // EDITIONS + 1):
        call("PUT", path_of(2021, rival, f"entries/{rank}/disregard"), {"reason": "Wrong ISBNs"})
    # What only disregarded entries join isn't even read.
    assert check_requests(houses[0], "Book 2") < joined / 2
