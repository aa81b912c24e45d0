#!/usr/bin/env python3
"""Lists the lookalikes of a year whose 20,000 entries all look alike, and tries to decide it."""
import time

from largest import MAX_ENTRIES, add_publisher, call, rules, serving, timed


def enter_sagas(year, publishers, base_entries, authors_of):
    """Each publisher sends a full list. Every title is "Saga: " and a number of its own."""
    call("PUT", f"/years/{year}", dict(rules("2021-01-31"), base_entries=base_entries))
    residence = [{"country": "GB", "from": "2020-01-01"}]
    for publisher, imprint, _ in publishers:
        first = (year * 1000 + publisher) * MAX_ENTRIES
        entries = [{
            "title": f"Saga: {n}",
            "imprint_id": imprint,
            "editions": [{"published_on": "2020-06-01"}],
            "authors": [{"name": name, "residence": residence} for name in authors_of(n)],
        } for n in range(first, first + MAX_ENTRIES)]
        call("PUT", f"/years/{year}/publishers/{publisher}/entries", {"entries": entries})


def promptly(method, path, **options):
    began = time.monotonic()
    reply = timed(method, path, **options)
    assert time.monotonic() - began < 30
    return reply


if __name__ == "__main__":
    with serving():
        enter_sagas(2020, [add_publisher(f"House {n}") for n in range(100)], 2, lambda _: ["Ann Lee"])
        listed = promptly("GET", "/years/2020/lookalikes")["entries"]
        assert [(one["publisher_id"], one["rank"], len(one["like"])) for one in listed] == [
            (publisher, rank, 20) for publisher in range(1, 101) for rank in (1, 2)
        ]
        assert promptly("POST", "/years/2020/decision", status=409)["code"] == "lookalikes"
