"""Work that a script in test/ runs, and that one in slow/ runs at a larger size."""
from .prize import ALLOWANCE, MAX_ENTRIES, book, call, enter_numbered, open_year, path_of, timed


def run_year_in_letter(year, houses, letter):
    """Each house sends a full list, with its titles and names written in that letter."""
    open_year(year, like=2020, base_entries=ALLOWANCE)
    enter_numbered(year, houses, lambda n: book(f"{n}{letter * 290}", authors=[letter * 80]))

    timed("GET", path_of(year, houses[-1], "results"), token=houses[-1].token)
    timed("GET", f"/years/{year}/results")
    timed("POST", f"/years/{year}/decision")
    assert len(timed("GET", f"/years/{year}/eligible")["books"]) == len(houses) * ALLOWANCE


def enter_sagas(year, houses, base_entries, authors_of):
    """Each house sends a full list. Every title is "Saga: " and a number that no other year has."""
    open_year(year, like=2020, base_entries=base_entries)
    first = year * 1000 * MAX_ENTRIES
    enter_numbered(year, houses, lambda n: book(f"Saga: {n}", authors=authors_of(n)), first)


def check_every_route(year, house, title):
    """However large the book of the house's first entry is, each route that names it answers."""
    for what in ["entries", "allowance", "results"]:
        timed("GET", path_of(year, house, what), token=house.token)
    for path in [path_of(year, house, "entries/1/book"), f"/years/{year}/results", f"/years/{year}/lookalikes"]:
        timed("GET", path)

    name = {"title": title, "author": "Ann Lee"}
    for path, body in [
        ("/rulings", dict(name, first_published="2000-01-01")),
        ("/findings", {"first": name, "second": dict(name, title="Other"), "same": True, "reason": "Asked"}),
        ("/shortlistings", dict(name, year=2000, imprint_id=house.imprint)),
    ]:
        call("DELETE", f"{path}/{timed('POST', path, body)['id']}")
