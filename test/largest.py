#!/usr/bin/env python3
"""Runs years of the prize through the built server, with every list at the size limit."""
import contextlib
import json
import os
import random
import subprocess
import time
import urllib.error
import urllib.request

URL = os.environ["URL"]
ADMIN = "the admin's token for this script"
PUBLISHERS = int(os.environ.get("PUBLISHERS", 20))
MAX_BODY = 256 << 10
MAX_ENTRIES = 200
ALLOWANCE = 150


def encode(body):
    return json.dumps(body, separators=(",", ":"), ensure_ascii=False).encode()


def call(method, path, body=None, token=ADMIN, status=None):
    headers = {"authorization": f"Bearer {token}", "content-type": "application/json"}
    data = None if body is None else encode(body)
    try:
        reply = urllib.request.urlopen(urllib.request.Request(URL + path, data, headers, method=method))
    except urllib.error.HTTPError as refusal:
        reply = refusal
    text = reply.read()
    assert reply.status == status if status else reply.status < 300, (method, path, reply.status, text)
    return json.loads(text) if text else None


def timed(method, path, **options):
    began = time.monotonic()
    reply = call(method, path, **options)
    print(f"{method} {path}: {time.monotonic() - began:.2f} s", flush=True)
    return reply


def isbn(number):
    stem = f"978{number:09}"
    return stem + str(-sum(int(digit) * (3 if at % 2 else 1) for at, digit in enumerate(stem)) % 10)


def ranking(publisher, imprint, year):
    """Books whose titles change each year, and whose ISBNs don't."""
    periods = [{"country": "GB", "from": f"2020-0{month}-01"} for month in range(1, 10)]
    return {"entries": [{
        "title": f"Book {rank} of {publisher} in {year}",
        "imprint_id": imprint,
        "editions": [
            {"isbn": isbn((publisher * MAX_ENTRIES + rank) * 20 + edition), "published_on": "2020-06-01"}
            for edition in range(16)
        ],
        "authors": [{"name": "Ann Lee", "residence": periods}],
    } for rank in range(MAX_ENTRIES)]}


def rules(closes_on):
    return {
        "closes_on": closes_on, "published_from": "2020-01-01", "published_to": "2020-12-31",
        "countries": ["GB"], "resident_from": "2020-01-01", "resident_to": "2020-12-31",
        "min_resident_days": 366, "base_entries": ALLOWANCE, "entries_per_shortlisting": 1,
        "lookback_years": 3,
    }


def add_publisher(name):
    publisher = call("POST", "/publishers", {"name": name})["id"]
    imprint = call("POST", "/imprints", {"name": name, "first_owner_id": publisher})["id"]
    account = call("POST", "/accounts", {"name": name, "role": "publisher", "publisher_id": publisher})
    return publisher, imprint, call("POST", f"/accounts/{account['id']}/token")["token"]


def run():
    publishers = [add_publisher(f"House {number}") for number in range(PUBLISHERS)]
    for year, eligible_each in [(2021, ALLOWANCE), (2022, MAX_ENTRIES - ALLOWANCE)]:
        call("PUT", f"/years/{year}", rules("9999-12-31"))
        for publisher, imprint, token in publishers:
            body = ranking(publisher, imprint, year)
            assert 0.95 * MAX_BODY < len(encode(body)) <= MAX_BODY, len(encode(body))
            call("PUT", f"/years/{year}/publishers/{publisher}/entries", body, token)

        own = f"/years/{year}/publishers/{publisher}"
        assert timed("GET", f"{own}/entries", token=token) == body
        too_many = [dict(entry, editions=entry["editions"][:1]) for entry in body["entries"] * 2]
        call("PUT", f"{own}/entries", {"entries": too_many[:MAX_ENTRIES + 1]}, token, status=400)
        provisional = timed("GET", f"{own}/results", token=token)

        call("PUT", f"/years/{year}", rules("2021-01-31"))
        timed("GET", f"/years/{year}/results")
        timed("POST", f"/years/{year}/decision")
        assert timed("GET", f"/years/{year}/results")["publishers"][-1] == dict(provisional, is_final=True)
        assert len(timed("GET", f"/years/{year}/eligible")["books"]) == PUBLISHERS * eligible_each


# Ways for entries to be linked. Each gives the title and the ISBNs of a year's entry n, of 600.
SHAPES = {
    "apart": lambda n: (n, [n * 12 + at for at in range(12)]),
    "one book": lambda n: (0, range(12)),
    "one title": lambda n: (0, [n * 12 + at for at in range(12)]),
    "chain": lambda n: (n, [n * 11 + at for at in range(12)]),
    "drawn": lambda n: (random.Random(n).randrange(30), random.Random(n).sample(range(100), 12)),
}


def run_linked():
    """However entries are linked, they take about as long as ones that aren't."""
    publishers = [add_publisher(f"Linker {number}") for number in range(3)]
    slowest = {}
    for number, name in enumerate(SHAPES, 1):
        years = range(2000 + 100 * number, 2003 + 100 * number)
        slowest[name] = max(run_shape(year, publishers, name, number * 10**7) for year in years)
        print(f"{name}: {slowest[name]:.2f} s", flush=True)
    assert max(slowest.values()) < 5 * slowest["apart"] + 3, slowest


def run_shape(year, publishers, name, first_isbn):
    """Returns how long a publisher's results and the decision took."""
    call("PUT", f"/years/{year}", rules("2021-01-31"))
    for at, (publisher, imprint, token) in enumerate(publishers):
        entries = [{
            "title": f"{name} {title}",
            "imprint_id": imprint,
            "editions": [{"isbn": isbn(first_isbn + n), "published_on": "2020-06-01"} for n in isbns],
            "authors": [{"name": f"A{n}", "residence": []} for n in range(20)],
        } for title, isbns in map(SHAPES[name], range(at * MAX_ENTRIES, (at + 1) * MAX_ENTRIES))]
        call("PUT", f"/years/{year}/publishers/{publisher}/entries", {"entries": entries})

    began = time.monotonic()
    call("GET", f"/years/{year}/publishers/{publisher}/results", token=token)
    call("POST", f"/years/{year}/decision")
    return time.monotonic() - began


def run_long_chain():
    """A refusal names every entry of a chain that runs through all of a year's lists."""
    call("PUT", "/years/2023", rules("2021-01-31"))
    places = []
    for number in range(PUBLISHERS):
        publisher, imprint, _ = add_publisher(f"Chainer {number}")
        entries = [{
            "title": f"Link {n}",
            "imprint_id": imprint,
            "editions": [{"isbn": isbn(10**8 + n + at), "published_on": "2020-06-01"} for at in (0, 1)],
            "authors": [{"name": "Ann Lee", "residence": []}],
        } for n in range(len(places), len(places) + MAX_ENTRIES)]
        call("PUT", f"/years/2023/publishers/{publisher}/entries", {"entries": entries})
        places += [f"year 2023, publisher {publisher}, rank {at + 1}" for at in range(MAX_ENTRIES)]

    record = {"year": 2000, "imprint_id": imprint, "author": "Ann Lee"}
    ends = [call("POST", "/shortlistings", dict(record, title=f"Link {n}")) for n in (0, len(places) - 1)]
    refusal = timed("POST", "/years/2023/decision", status=409)["error"]
    assert refusal.endswith(f": {'; '.join(places)}."), refusal[-200:]
    call("DELETE", f"/shortlistings/{ends[1]['id']}")


def wait_until_ready():
    for _ in range(300):
        try:
            return urllib.request.urlopen(f"{URL}/healthz")
        except OSError:
            time.sleep(0.1)
    raise SystemExit("the server didn't start")


@contextlib.contextmanager
def serving():
    server = subprocess.Popen([os.environ["PROGRAM"]], env=dict(os.environ, ADMIN_TOKEN=ADMIN))
    try:
        wait_until_ready()
        yield
    finally:
        server.terminate()
        server.wait()


if __name__ == "__main__":
    with serving():
        run()
        run_linked()
        run_long_chain()
