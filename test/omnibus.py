#!/usr/bin/env python3
"""Has one publisher's refused entries join 4,000 past books, and then asks about one of them."""
import time

from largest import MAX_ENTRIES, add_publisher, call, isbn, serving, timed

BOOKS, EDITIONS, PER_LIST = 4000, 100, 40


def open_year(year):
    call("PUT", f"/years/{year}", {
        "closes_on": f"{year}-03-31", "published_from": f"{year - 1}-04-01", "published_to": f"{year}-03-31",
        "countries": ["GB"], "resident_from": f"{year - 1}-01-01", "resident_to": f"{year - 1}-12-31",
        "min_resident_days": 183, "base_entries": MAX_ENTRIES, "entries_per_shortlisting": 1,
        "lookback_years": 5,
    })


def book(title, numbers=(), author="Ann Lee", day="2019-09-01", is_resident=True):
    """It has an edition for each ISBN, or else one without any."""
    editions = [{"isbn": isbn(10**6 + number), "published_on": day} for number in numbers]
    residence = [{"country": "GB", "from": "2000-01-01"}] if is_resident else []
    return {
        "title": title,
        "editions": editions or [{"published_on": day}],
        "authors": [{"name": author, "residence": residence}],
    }


def enter(year, house, books):
    publisher, imprint, _ = house
    entries = [dict(one, imprint_id=imprint) for one in books]
    call("PUT", f"/years/{year}/publishers/{publisher}/entries", {"entries": entries})


def enter_books(year, houses, per_list, editions):
    """Book n has ISBNs of its own, from n * editions."""
    open_year(year)
    for at, house in enumerate(houses):
        own = range(at * per_list, (at + 1) * per_list)
        enter(year, house, [book(f"Book {n}", range(n * editions, (n + 1) * editions)) for n in own])


def promptly(method, path, **options):
    began = time.monotonic()
    reply = timed(method, path, **options)
    assert time.monotonic() - began < 10
    return reply


def reasons(report):
    return [[why["code"] for why in line["reasons"]] for line in report["entries"]]


def check_requests(house, shortlisted):
    """Returns how long they took."""
    publisher, imprint, token = house
    began = time.monotonic()
    own = promptly("GET", f"/years/2022/publishers/{publisher}/results", token=token)
    assert reasons(own) == [["already_eligible", "published_too_early"], []]
    record = {"year": 2020, "imprint_id": imprint, "title": shortlisted, "author": "Ann Lee"}
    promptly("POST", "/shortlistings", body=record, status=201)
    return time.monotonic() - began


def check_every_route(year, house, title):
    """However large the book of the house's first entry is, each route that names it answers."""
    publisher, imprint, token = house
    own = f"/years/{year}/publishers/{publisher}"
    for what in ["entries", "allowance", "results"]:
        timed("GET", f"{own}/{what}", token=token)
    for path in [f"{own}/entries/1/book", f"/years/{year}/results", f"/years/{year}/lookalikes"]:
        timed("GET", path)

    name = {"title": title, "author": "Ann Lee"}
    for path, body in [
        ("/rulings", dict(name, first_published="2000-01-01")),
        ("/findings", {"first": name, "second": dict(name, title="Other"), "same": True, "reason": "Asked"}),
        ("/shortlistings", dict(name, year=2000, imprint_id=imprint)),
    ]:
        call("DELETE", f"{path}/{timed('POST', path, body=body)['id']}")


def run():
    houses = [add_publisher(f"House {number}") for number in range(BOOKS // PER_LIST)]
    rival = add_publisher("Rival")
    enter_books(2020, houses, PER_LIST, EDITIONS)
    timed("POST", "/years/2020/decision")

    enter_books(2021, houses, PER_LIST, EDITIONS)
    firsts = range(0, BOOKS * EDITIONS, EDITIONS)
    enter(2021, rival, [
        book("Omnibus", firsts[at:at + EDITIONS], "Zed", "2020-09-01", is_resident=False)
        for at in range(0, BOOKS, EDITIONS)
    ])
    timed("POST", "/years/2021/decision")

    open_year(2022)
    enter(2022, houses[0], [book("Book 1", day="2021-09-01"), book("Fresh", (), "Bo Day", "2021-09-01")])
    check_every_route(2022, houses[0], "Book 1")
    joined = check_requests(houses[0], "Book 0")
    for rank in range(1, BOOKS // EDITIONS + 1):
        call("PUT", f"/years/2021/publishers/{rival[0]}/entries/{rank}/disregard", {"reason": "Wrong ISBNs"})
    # What only disregarded entries join isn't even read.
    assert check_requests(houses[0], "Book 2") < joined / 2


if __name__ == "__main__":
    with serving():
        run()
