#!/usr/bin/env python3
"""Runs two years of the prize through the built server, with every list at the size limit."""
import json
import os
import subprocess
import time
import urllib.error
import urllib.request

URL = os.environ["URL"]
ADMIN = "the admin's token for this script"
PUBLISHERS = int(os.environ.get("PUBLISHERS", 20))
MAX_BODY = 256 << 10
MAX_ENTRIES = 200
ALLOWANCE = 150


def encode(body):
    return json.dumps(body, separators=(",", ":")).encode()


def call(method, path, body=None, token=ADMIN, status=None):
    headers = {"authorization": f"Bearer {token}", "content-type": "application/json"}
    data = None if body is None else encode(body)
    try:
        reply = urllib.request.urlopen(urllib.request.Request(URL + path, data, headers, method=method))
    except urllib.error.HTTPError as refusal:
        reply = refusal
    text = reply.read()
    assert reply.status == status if status else reply.status < 300, (method, path, reply.status, text)
    return json.loads(text) if text else None


def timed(method, path, **options):
    began = time.monotonic()
    reply = call(method, path, **options)
    print(f"{method} {path}: {time.monotonic() - began:.2f} s", flush=True)
    return reply


def isbn(number):
    stem = f"978{number:09}"
    return stem + str(-sum(int(digit) * (3 if at % 2 else 1) for at, digit in enumerate(stem)) % 10)


def ranking(publisher, imprint, year):
    """Books whose titles change each year, and whose ISBNs don't."""
    periods = [{"country": "GB", "from": f"2020-0{month}-01"} for month in range(1, 10)]
    return {"entries": [{
        "title": f"Book {rank} of {publisher} in {year}",
        "imprint_id": imprint,
        "editions": [
            {"isbn": isbn((publisher * MAX_ENTRIES + rank) * 20 + edition), "published_on": "2020-06-01"}
            for edition in range(16)
        ],
        "authors": [{"name": "Ann Lee", "residence": periods}],
    } for rank in range(MAX_ENTRIES)]}


def rules(closes_on):
    return {
        "closes_on": closes_on, "published_from": "2020-01-01", "published_to": "2020-12-31",
        "countries": ["GB"], "resident_from": "2020-01-01", "resident_to": "2020-12-31",
        "min_resident_days": 366, "base_entries": ALLOWANCE, "entries_per_shortlisting": 1,
        "lookback_years": 3,
    }


def add_publisher(name):
    publisher = call("POST", "/publishers", {"name": name})["id"]
    imprint = call("POST", "/imprints", {"name": name, "first_owner_id": publisher})["id"]
    account = call("POST", "/accounts", {"name": name, "role": "publisher", "publisher_id": publisher})
    return publisher, imprint, call("POST", f"/accounts/{account['id']}/token")["token"]


def run():
    publishers = [add_publisher(f"House {number}") for number in range(PUBLISHERS)]
    for year, eligible_each in [(2021, ALLOWANCE), (2022, MAX_ENTRIES - ALLOWANCE)]:
        call("PUT", f"/years/{year}", rules("9999-12-31"))
        for publisher, imprint, token in publishers:
            body = ranking(publisher, imprint, year)
            assert 0.95 * MAX_BODY < len(encode(body)) <= MAX_BODY, len(encode(body))
            call("PUT", f"/years/{year}/publishers/{publisher}/entries", body, token)

        own = f"/years/{year}/publishers/{publisher}"
        assert timed("GET", f"{own}/entries", token=token) == body
        too_many = [dict(entry, editions=entry["editions"][:1]) for entry in body["entries"] * 2]
        call("PUT", f"{own}/entries", {"entries": too_many[:MAX_ENTRIES + 1]}, token, status=400)
        provisional = timed("GET", f"{own}/results", token=token)

        call("PUT", f"/years/{year}", rules("2021-01-31"))
        timed("GET", f"/years/{year}/results")
        timed("POST", f"/years/{year}/decision")
        assert timed("GET", f"/years/{year}/results")["publishers"][-1] == dict(provisional, is_final=True)
        assert len(timed("GET", f"/years/{year}/eligible")["books"]) == PUBLISHERS * eligible_each


def run_one_book():
    """Three publishers fill their lists with one book, three years running."""
    publishers = [add_publisher(f"Copier {number}") for number in range(3)]
    for year in [2023, 2024, 2025]:
        call("PUT", f"/years/{year}", rules("2021-01-31"))
        for publisher, imprint, token in publishers:
            entry = {
                "title": "Copied",
                "imprint_id": imprint,
                "editions": [{"isbn": isbn(10**8 + at), "published_on": "2020-06-01"} for at in range(12)],
                "authors": [{"name": f"A{at}", "residence": []} for at in range(20)],
            }
            call("PUT", f"/years/{year}/publishers/{publisher}/entries", {"entries": [entry] * MAX_ENTRIES})

        timed("GET", f"/years/{year}/publishers/{publisher}/results", token=token)
        timed("POST", f"/years/{year}/decision")


def wait_until_ready():
    for _ in range(300):
        try:
            return urllib.request.urlopen(f"{URL}/healthz")
        except OSError:
            time.sleep(0.1)
    raise SystemExit("the server didn't start")


server = subprocess.Popen([os.environ["PROGRAM"]], env=dict(os.environ, ADMIN_TOKEN=ADMIN))
try:
    wait_until_ready()
    run()
    run_one_book()
finally:
    server.terminate()
    server.wait()
