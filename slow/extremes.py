#!/usr/bin/env python3
"""Times the largest years of editions, lookalikes and findings.

It takes minutes, so the gate leaves it out. After `stet build`, run:

    PROGRAM=tmp/main URL=http://127.0.0.1:8080 kit/bin/with-database slow/extremes.py
"""
import itertools
import pathlib
import string
import sys

sys.path.append(str(pathlib.Path(__file__).resolve().parent.parent / "test"))
from largest import MAX_ENTRIES, add_publisher, call, isbn, rules, serving, timed
from sagas import enter_sagas

PAIRS = ["".join(pair) for pair in itertools.product(string.ascii_lowercase, repeat=2)]


def run_editions(year, publishers):
    """20,000 entries of 20 editions each."""
    call("PUT", f"/years/{year}", rules("2021-01-31"))
    for publisher, imprint, _ in publishers:
        entries = [{
            "title": f"Book {n}",
            "imprint_id": imprint,
            "editions": [{"isbn": isbn(n * 20 + at), "published_on": "2020-06-01"} for at in range(20)],
            "authors": [{"name": "Ann Lee", "residence": [{"country": "GB", "from": "2020-01-01"}]}],
        } for n in range(publisher * MAX_ENTRIES, (publisher + 1) * MAX_ENTRIES)]
        call("PUT", f"/years/{year}/publishers/{publisher}/entries", {"entries": entries})
    timed("GET", f"/years/{year}/publishers/1/entries/1/book")
    timed("POST", f"/years/{year}/decision")


def run_sagas(year, publishers, authors_of, listed):
    """20,000 eligible entries of one short title."""
    enter_sagas(year, publishers, MAX_ENTRIES, authors_of)
    assert len(timed("GET", f"/years/{year}/lookalikes")["entries"]) == listed
    timed("POST", f"/years/{year}/decision", status=409 if listed else 204)


def run_findings(year, publisher, token, count):
    """A chain of findings, through books of a decided year."""
    for n in range(MAX_ENTRIES, MAX_ENTRIES + count):
        first, second = ({"title": f"Book {n + at}", "author": "Ann Lee"} for at in (0, 1))
        send = timed if n == MAX_ENTRIES + count - 1 else call
        send("POST", "/findings", body={"first": first, "second": second, "same": True, "reason": "Asked"})
    call("PUT", f"/years/{year}", rules("2021-01-31"))
    own = f"/years/{year}/publishers/{publisher}"
    call("PUT", f"{own}/entries", {"entries": call("GET", own.replace(str(year), "2001") + "/entries")["entries"]})
    timed("GET", f"{own}/results", token=token)
    assert len(timed("GET", f"{own}/entries/1/book")["finding_ids"]) == count
    timed("POST", f"/years/{year}/decision")


def run_long_findings(count):
    """Findings in the text that's costliest to compare. Each is compared with all the others."""
    text = "\ufdfa" * 290
    for n in range(count):
        first, second = ({"title": f"{n}{side}{text}", "author": text} for side in "ab")
        call("POST", "/findings", {"first": first, "second": second, "same": True, "reason": "Asked"})


def own_name(n):
    return ["".join(string.ascii_lowercase[int(digit)] for digit in str(n))]


def many_words(_):
    return [" ".join(PAIRS[at:at + 100]) for at in (0, 100, 200)]


with serving():
    publishers = [add_publisher(f"House {number}") for number in range(100)]
    run_editions(2001, publishers)
    run_editions(2002, publishers)
    run_sagas(2003, publishers, own_name, listed=0)
    run_sagas(2004, publishers, many_words, listed=20_000)
    publisher, _, token = publishers[0]
    run_findings(2005, publisher, token, 3000)
    run_long_findings(300)
