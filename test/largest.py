#!/usr/bin/env python3
"""Runs years of the prize through the built server, with every list at the size limit."""
import os
import random
import time

from helpers.prize import (
    ALLOWANCE, MAX_ENTRIES, add_houses, book, call, encode, enter, enter_numbered, open_year, path_of,
    ranking, serving, timed,
)

PUBLISHERS = int(os.environ.get("PUBLISHERS", 20))
MAX_BODY = 256 << 10


def largest_list(house, year):
    """Books whose titles change each year, and whose ISBNs don't."""
    periods = [{"country": "GB", "from": f"2019-0{month}-01"} for month in range(1, 10)]
    books = []
    for rank in range(MAX_ENTRIES):
        first = (house.id * MAX_ENTRIES + rank) * 20
        books.append(book(f"Book {rank} of {house.id} in {year}", range(first, first + 16), residence=periods))
    return books


def run_largest():
    houses = add_houses(PUBLISHERS)
    for year, eligible_each in [(2021, ALLOWANCE), (2022, MAX_ENTRIES - ALLOWANCE)]:
        open_year(year, like=2020, base_entries=ALLOWANCE, closes_on="9999-12-31")
        for house in houses:
            books = largest_list(house, year)
            size = len(encode(ranking(house, books)))
            assert 0.95 * MAX_BODY < size <= MAX_BODY, size
            enter(year, house, books, token=house.token)

        assert timed("GET", path_of(year, house, "entries"), token=house.token) == ranking(house, books)
        enter(year, house, [book(f"Book {n}") for n in range(MAX_ENTRIES + 1)], token=house.token, status=400)
        provisional = timed("GET", path_of(year, house, "results"), token=house.token)

        open_year(year, like=2020, base_entries=ALLOWANCE)
        timed("GET", f"/years/{year}/results")
        timed("POST", f"/years/{year}/decision")
        assert timed("GET", f"/years/{year}/results")["publishers"][-1] == dict(provisional, is_final=True)
        assert len(timed("GET", f"/years/{year}/eligible")["books"]) == PUBLISHERS * eligible_each


# Ways for entries to be linked. Each gives the title and the ISBNs of a year's entry n, of 600.
SHAPES = {
    "apart": lambda n: (n, [n * 12 + at for at in range(12)]),
    "one book": lambda n: (0, range(12)),
    "one title": lambda n: (0, [n * 12 + at for at in range(12)]),
    "chain": lambda n: (n, [n * 11 + at for at in range(12)]),
    "drawn": lambda n: (random.Random(n).randrange(30), random.Random(n).sample(range(100), 12)),
}


def run_linked():
    """However entries are linked, they take about as long as ones that aren't."""
    houses = add_houses(3, "Linker")
    slowest = {}
    for number, name in enumerate(SHAPES, 1):
        years = range(2000 + 100 * number, 2003 + 100 * number)
        slowest[name] = max(run_shape(year, houses, name, number * 10**7) for year in years)
        print(f"{name}: {slowest[name]:.2f} s", flush=True)
    assert max(slowest.values()) < 5 * slowest["apart"] + 3, slowest


def run_shape(year, houses, name, first_isbn):
    """Returns how long a publisher's results and the decision took."""
    def shaped(n):
        title, numbers = SHAPES[name](n)
        authors = [f"A{at}" for at in range(20)]
        return book(f"{name} {title}", [first_isbn + number for number in numbers], authors, residence=[])

    open_year(year, like=2020, base_entries=ALLOWANCE)
    enter_numbered(year, houses, shaped)

    began = time.monotonic()
    call("GET", path_of(year, houses[-1], "results"), token=houses[-1].token)
    call("POST", f"/years/{year}/decision")
    return time.monotonic() - began


def run_long_chain():
    """A refusal names every entry of a chain that runs through all of a year's lists."""
    open_year(2023, like=2020, base_entries=ALLOWANCE)
    houses = add_houses(PUBLISHERS, "Chainer")
    enter_numbered(2023, houses, lambda n: book(f"Link {n}", [10**8 + n, 10**8 + n + 1], residence=[]))
    places = [f"year 2023, publisher {house.id}, rank {at + 1}" for house in houses for at in range(MAX_ENTRIES)]

    record = {"year": 2000, "imprint_id": houses[-1].imprint, "author": "Ann Lee"}
    ends = [call("POST", "/shortlistings", dict(record, title=f"Link {n}")) for n in (0, len(places) - 1)]
    refusal = timed("POST", "/years/2023/decision", status=409)["error"]
    assert refusal.endswith(f": {'; '.join(places)}."), refusal[-200:]
    call("DELETE", f"/shortlistings/{ends[1]['id']}")


with serving():
    run_largest()
    run_linked()
    run_long_chain()
