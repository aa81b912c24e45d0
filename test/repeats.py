#!/usr/bin/env python3
"""Enters 20,000 books that were all eligible the year before, and reads what each refusal names."""
from helpers.prize import MAX_ENTRIES, add_houses, book, enter, open_year, path_of, serving, timed

RANKS = range(1, MAX_ENTRIES + 1)


def title(publisher, rank):
    return f"Book {publisher * MAX_ENTRIES + rank}"


def enter_all(year, houses):
    open_year(year, like=2020)
    for house in houses:
        enter(year, house, [book(title(house.id, rank)) for rank in RANKS])


def check_results(houses):
    reports = timed("GET", "/years/2021/results", within=30)["publishers"]
    assert [report["publisher_id"] for report in reports] == [house.id for house in houses]
    for report in reports:
        named = [[(why["code"], why.get("same_as")) for why in line["reasons"]] for line in report["entries"]]
        assert named == [
            [("already_eligible", {"year": 2020, "rank": rank, "title": title(report["publisher_id"], rank)})]
            for rank in RANKS
        ]

    last = houses[-1]
    assert timed("GET", path_of(2021, last, "results"), token=last.token, within=5) == reports[-1]


with serving():
    houses = add_houses(100)
    enter_all(2020, houses)
    timed("POST", "/years/2020/decision")
    enter_all(2021, houses)
    check_results(houses)
    timed("POST", "/years/2021/decision")
    check_results(houses)
