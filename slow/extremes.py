#!/usr/bin/env python3
"""Times the largest years of editions, lookalikes and findings.

It takes minutes, so the gate leaves it out. After `stet build`, run:

    PROGRAM=tmp/main URL=http://127.0.0.1:8080 kit/bin/with-database slow/extremes.py
"""
import itertools
import pathlib
import string
import sys

sys.path.append(str(pathlib.Path(__file__).resolve().parent.parent / "test"))
from helpers.prize import (
    ALLOWANCE, MAX_ENTRIES, add_houses, book, call, enter, enter_numbered, open_year, path_of, serving, timed,
)
from helpers.workloads import enter_sagas

PAIRS = ["".join(pair) for pair in itertools.product(string.ascii_lowercase, repeat=2)]


def in_twenty_editions(n):
    return book(f"Book {n}", range(n * 20, n * 20 + 20))


def run_editions(year, houses):
    """20,000 entries of 20 editions each."""
    open_year(year, like=2020, base_entries=ALLOWANCE)
    enter_numbered(year, houses, in_twenty_editions)
    timed("GET", path_of(year, houses[0], "entries/1/book"))
    timed("POST", f"/years/{year}/decision")


def run_sagas(year, houses, authors_of, listed):
    """20,000 eligible entries of one short title."""
    enter_sagas(year, houses, MAX_ENTRIES, authors_of)
    assert len(timed("GET", f"/years/{year}/lookalikes")["entries"]) == listed
    timed("POST", f"/years/{year}/decision", status=409 if listed else 204)


def run_findings(year, house, count):
    """A chain of findings, through books of a decided year."""
    for n in range(count):
        first, second = ({"title": f"Book {n + at}", "author": "Ann Lee"} for at in (0, 1))
        send = timed if n == count - 1 else call
        send("POST", "/findings", {"first": first, "second": second, "same": True, "reason": "Asked"})
    open_year(year, like=2020, base_entries=ALLOWANCE)
    enter(year, house, [in_twenty_editions(n) for n in range(MAX_ENTRIES)])
    timed("GET", path_of(year, house, "results"), token=house.token)
    assert len(timed("GET", path_of(year, house, "entries/1/book"))["finding_ids"]) == count
    timed("POST", f"/years/{year}/decision")


def run_long_findings(count):
    """Findings in the text that's costliest to compare. Each is compared with all the others."""
    text = "\ufdfa" * 290
    for n in range(count):
        first, second = ({"title": f"{n}{side}{text}", "author": text} for side in "ab")
        call("POST", "/findings", {"first": first, "second": second, "same": True, "reason": "Asked"})


def own_name(n):
    return ["".join(string.ascii_lowercase[int(digit)] for digit in str(n))]


def many_words(_):
    return [" ".join(PAIRS[at:at + 100]) for at in (0, 100, 200)]


with serving():
    houses = add_houses(100)
    run_editions(2001, houses)
    run_editions(2002, houses)
    run_sagas(2003, houses, own_name, listed=0)
    run_sagas(2004, houses, many_words, listed=20_000)
    run_findings(2005, houses[0], 3000)
    run_long_findings(300)
