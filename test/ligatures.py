#!/usr/bin/env python3
"""Decides a year of forty full lists in U+FDFA, which is compared as 18 characters."""
from largest import ALLOWANCE, MAX_ENTRIES, add_publisher, call, rules, serving, timed


def run_year(year, publishers, letter):
    """Each publisher sends a full list, with its titles and names written in that letter."""
    call("PUT", f"/years/{year}", rules("2021-01-31"))
    for publisher, imprint, token in publishers:
        entries = [{
            "title": f"{publisher * MAX_ENTRIES + rank}{letter * 290}",
            "imprint_id": imprint,
            "editions": [{"published_on": "2020-06-01"}],
            "authors": [{"name": letter * 80, "residence": [{"country": "GB", "from": "2020-01-01"}]}],
        } for rank in range(MAX_ENTRIES)]
        call("PUT", f"/years/{year}/publishers/{publisher}/entries", {"entries": entries})

    timed("GET", f"/years/{year}/publishers/{publisher}/results", token=token)
    timed("GET", f"/years/{year}/results")
    timed("POST", f"/years/{year}/decision")
    assert len(timed("GET", f"/years/{year}/eligible")["books"]) == len(publishers) * ALLOWANCE


if __name__ == "__main__":
    with serving():
        run_year(2021, [add_publisher(f"House {number}") for number in range(40)], "\ufdfa")
