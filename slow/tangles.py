#!/usr/bin/env python3
"""Joins years of 20,000 entries into one book, each in another way, and asks every route about it.

It takes minutes, so the gate leaves it out. After `stet build`, run:

    PROGRAM=tmp/main URL=http://127.0.0.1:8080 kit/bin/with-database slow/tangles.py
"""
import pathlib
import random
import sys

sys.path.append(str(pathlib.Path(__file__).resolve().parent.parent / "test"))
from helpers.prize import MAX_ENTRIES, add_houses, book, call, enter, enter_numbered, open_year, serving, timed
from helpers.workloads import check_every_route

EDITIONS = 20

# Each gives the earlier book that book n shares an ISBN with.
SHAPES = {
    "star": lambda n: 0,
    "chain": lambda n: n - 1,
    "tree": lambda n: n // 2,
    "drawn": lambda n: random.Random(n).randrange(n),
}


def linked_book(n, earlier):
    own = range(n * EDITIONS, (n + 1) * EDITIONS - 1)
    return book(f"Book {n}", [*own, earlier(n) * EDITIONS] if n else own)


with serving():
    houses = add_houses(100)
    open_year(2026)
    enter(2026, houses[0], [book("Book 1", day="2025-09-01")])
    for number, (name, earlier) in enumerate(SHAPES.items()):
        print(name, flush=True)
        year = 2020 + number
        open_year(year)
        enter_numbered(year, houses, lambda n: linked_book(n, earlier), first=number * len(houses) * MAX_ENTRIES)
        timed("POST", f"/years/{year}/decision")
        check_every_route(2026, houses[0], "Book 1")
    timed("POST", "/years/2026/decision")
    assert call("GET", "/years/2026/eligible")["books"] == []
