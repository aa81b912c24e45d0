#!/usr/bin/env python3
"""Enters 20,000 books that were all eligible the year before, and reads what each refusal names."""
import time

from largest import MAX_ENTRIES, add_publisher, call, rules, serving, timed


def title(publisher, rank):
    return f"Book {publisher * MAX_ENTRIES + rank}"


def enter_all(year, publishers):
    call("PUT", f"/years/{year}", dict(rules("2021-01-31"), base_entries=MAX_ENTRIES))
    for publisher, imprint, _ in publishers:
        entries = [{
            "title": title(publisher, rank),
            "imprint_id": imprint,
            "editions": [{"published_on": "2020-06-01"}],
            "authors": [{"name": "Ann Lee", "residence": [{"country": "GB", "from": "2020-01-01"}]}],
        } for rank in range(1, MAX_ENTRIES + 1)]
        call("PUT", f"/years/{year}/publishers/{publisher}/entries", {"entries": entries})


def within(seconds, path, **options):
    began = time.monotonic()
    reply = timed("GET", path, **options)
    assert time.monotonic() - began < seconds
    return reply


def check_results(publishers):
    reports = within(30, "/years/2021/results")["publishers"]
    assert [report["publisher_id"] for report in reports] == [one[0] for one in publishers]
    for report in reports:
        named = [[(why["code"], why.get("same_as")) for why in line["reasons"]] for line in report["entries"]]
        assert named == [
            [("already_eligible", {"year": 2020, "rank": rank, "title": title(report["publisher_id"], rank)})]
            for rank in range(1, MAX_ENTRIES + 1)
        ]

    publisher, _, token = publishers[-1]
    assert within(5, f"/years/2021/publishers/{publisher}/results", token=token) == reports[-1]


if __name__ == "__main__":
    with serving():
        publishers = [add_publisher(f"House {number}") for number in range(100)]
        enter_all(2020, publishers)
        timed("POST", "/years/2020/decision")
        enter_all(2021, publishers)
        check_results(publishers)
        timed("POST", "/years/2021/decision")
        check_results(publishers)
