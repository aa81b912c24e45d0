"""Starts the built server, and makes the calls that the scripts in test/ and slow/ share."""
import collections
import contextlib
import json
import os
import subprocess
import time
import urllib.error
import urllib.request

URL = os.environ["URL"]
ADMIN = "the admin's token for this script"
MAX_ENTRIES = 200

# An allowance that leaves some of a full list over.
ALLOWANCE = 150

RESIDENT = [{"country": "GB", "from": "2000-01-01"}]

# A publisher, with an imprint and an account of its own.
House = collections.namedtuple("House", "id imprint token")


@contextlib.contextmanager
def serving():
    server = subprocess.Popen([os.environ["PROGRAM"]], env=dict(os.environ, ADMIN_TOKEN=ADMIN))
    try:
        wait_until_ready()
        yield
    finally:
        server.terminate()
        server.wait()


def wait_until_ready():
    for _ in range(300):
        try:
            return urllib.request.urlopen(f"{URL}/healthz")
        except OSError:
            time.sleep(0.1)
    raise SystemExit("the server didn't start")


def encode(body):
    return json.dumps(body, separators=(",", ":"), ensure_ascii=False).encode()


def call(method, path, body=None, token=ADMIN, status=None):
    """Fails unless the reply has that status, or else any of success."""
    headers = {"authorization": f"Bearer {token}", "content-type": "application/json"}
    data = None if body is None else encode(body)
    try:
        reply = urllib.request.urlopen(urllib.request.Request(URL + path, data, headers, method=method))
    except urllib.error.HTTPError as refusal:
        reply = refusal
    text = reply.read()
    assert reply.status == status if status else reply.status < 300, (method, path, reply.status, text)
    return json.loads(text) if text else None


def timed(method, path, body=None, within=float("inf"), **options):
    """Prints how long the call took, and fails unless that's within so many seconds."""
    began = time.monotonic()
    reply = call(method, path, body, **options)
    took = time.monotonic() - began
    print(f"{method} {path}: {took:.2f} s", flush=True)
    assert took < within, (method, path, took)
    return reply


def add_house(name):
    publisher = call("POST", "/publishers", {"name": name})["id"]
    imprint = call("POST", "/imprints", {"name": name, "first_owner_id": publisher})["id"]
    account = call("POST", "/accounts", {"name": name, "role": "publisher", "publisher_id": publisher})
    return House(publisher, imprint, call("POST", f"/accounts/{account['id']}/token")["token"])


def add_houses(count, name="House"):
    return [add_house(f"{name} {number}") for number in range(count)]


def open_year(year, like=None, **changes):
    """It closes on 31 March, and takes the books of the twelve months up to then.

    With `like`, it has that year's dates in place of its own.
    """
    dated = like or year
    rules = {
        "closes_on": f"{dated}-03-31", "published_from": f"{dated - 1}-04-01", "published_to": f"{dated}-03-31",
        "countries": ["GB"], "resident_from": f"{dated - 1}-01-01", "resident_to": f"{dated - 1}-12-31",
        "min_resident_days": 365, "base_entries": MAX_ENTRIES, "entries_per_shortlisting": 1,
        "lookback_years": 5,
    }
    call("PUT", f"/years/{year}", dict(rules, **changes))


def isbn(number):
    stem = f"978{10**6 + number:09}"  # Nine zeros would be a placeholder.
    return stem + str(-sum(int(digit) * (3 if at % 2 else 1) for at, digit in enumerate(stem)) % 10)


def book(title, numbers=(), authors=("Ann Lee",), day="2019-09-01", residence=RESIDENT):
    """It has an edition for each number's ISBN, or else one without any. Its usual date suits 2020."""
    return {
        "title": title,
        "editions": [{"isbn": isbn(n), "published_on": day} for n in numbers] or [{"published_on": day}],
        "authors": [{"name": name, "residence": residence} for name in authors],
    }


def ranking(house, books):
    return {"entries": [dict(one, imprint_id=house.imprint) for one in books]}


def path_of(year, house, what):
    return f"/years/{year}/publishers/{house.id}/{what}"


def enter(year, house, books, **options):
    """The administrator sends the list, unless another token is given."""
    call("PUT", path_of(year, house, "entries"), ranking(house, books), **options)


def enter_numbered(year, houses, book_of, first=0, per_list=MAX_ENTRIES):
    """Fills the houses' lists in turn, with book_of(first), book_of(first + 1) and so on."""
    for at, house in enumerate(houses):
        start = first + at * per_list
        enter(year, house, [book_of(n) for n in range(start, start + per_list)])


def reasons(report):
    return [[why["code"] for why in line["reasons"]] for line in report["entries"]]
