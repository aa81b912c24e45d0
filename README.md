# Book prize entry allowances

An HTTP service on Postgres that decides which books are eligible for a prize, and how many each publisher may enter. SPEC.md has the brief, and NOTES.md the rules.

Administrators record publishers, imprints and their sales, past shortlistings and each year's rules. Publishers submit ranked entries until the closing date, and can see provisional results. An administrator then reviews the year and decides it. That's final: judges receive the eligible list, and publishers the reasons for each refusal.

## Running it
Build it with `stet build`, and run it on Postgres 14 or later. It creates its own tables, and listens on `HOST` and `PORT`, which are 127.0.0.1 and 8080 unless they're set.

    export ADMIN_TOKEN=$(openssl rand -hex 16)
    DATABASE_URL=postgres://user:password@localhost/prize tmp/main

To try it on a development database, run `kit/bin/with-database tmp/main` instead. In another shell with the same `ADMIN_TOKEN`, this runs a year that has already closed, so the administrator enters the publisher's list:

    call() { curl -s -X "$1" "127.0.0.1:8080$2" -H "Authorization: Bearer $ADMIN_TOKEN" ${3:+--json "$3"}; echo; }
    call POST /publishers '{"name": "Alder"}'
    call POST /publishers '{"name": "Birch"}'
    call POST /imprints '{"name": "Wren", "first_owner_id": 1}'
    call POST /shortlistings '{"year": 2024, "imprint_id": 1, "title": "Smoke", "author": "Bo Day"}'
    call PUT /imprints/1/sales/2026-02-01 '{"buyer_id": 2}'
    call PUT /years/2026 '{"closes_on": "2026-03-31",
      "published_from": "2025-04-01", "published_to": "2026-03-31",
      "countries": ["GB", "IE"], "resident_from": "2025-01-01", "resident_to": "2025-12-31", "min_resident_days": 183,
      "base_entries": 1, "entries_per_shortlisting": 1, "lookback_years": 5}'
    call PUT /years/2026/publishers/2/entries '{"entries": [
      {"title": "Salt", "imprint_id": 1,
       "editions": [{"isbn": "978-0-8044-2957-3", "published_on": "2025-09-01"}],
       "authors": [{"name": "Ann Lee", "residence": [{"country": "GB", "from": "2019-05-01"}]}]},
      {"title": "Stone", "imprint_id": 1,
       "editions": [{"published_on": "2024-11-01"}, {"published_on": "2025-11-01"}],
       "authors": [{"name": "Cy Roe", "residence": [{"country": "IE", "from": "2025-01-01", "to": "2025-03-31"}]}]}]}'
    call POST /years/2026/decision
    call GET /years/2026/publishers/2/results
    call GET /years/2026/eligible

Birch has an allowance of 2, since it bought Wren before the closing date. Salt is eligible, and Stone is refused for both its first publication and its author's residence.

## Routes
Every route but `GET /healthz` needs a bearer token. `ADMIN_TOKEN` is the first administrator's.

| Route | Who | What |
|-|-|-|
| `POST /accounts` | admin | `{name, role, publisher_id}`. The role is `admin`, `judge` or `publisher`, and only the last has a `publisher_id` |
| `POST /accounts/:id/token` | admin | Shows a new token once, and ends the last |
| `GET /accounts`, `DELETE /accounts/:id` | admin | |
| `GET /me` | anyone | The caller's role and publisher |
| `POST /publishers` | admin | `{name}` |
| `POST /imprints`, `PUT /imprints/:id` | admin | `{name, first_owner_id}` |
| `PUT`, `DELETE /imprints/:id/sales/:date` | admin | `{buyer_id}`, who owns it from that day |
| `POST /shortlistings`, `DELETE /shortlistings/:id` | admin | `{year, imprint_id, title, author}`, with the book's first author |
| `PUT /years/:year` | admin | The rules, as above |
| `GET /publishers`, `/imprints`, `/imprints/:id`, `/shortlistings`, `/years`, `/years/:year` | anyone | |
| `PUT`, `GET /years/:year/publishers/:id/entries` | that publisher, admin | The whole list, first choice first |
| `GET /years/:year/publishers/:id/allowance` | that publisher, admin | The allowance, and the shortlistings behind it |
| `GET /years/:year/publishers/:id/results` | that publisher, admin | The allowance, and each entry's outcome and reasons |
| `GET /years/:year/results` | admin | The same for every publisher, as deciding now would leave it |
| `POST /rulings`, `GET /rulings`, `DELETE /rulings/:id` | admin | `{title, author, first_published}`, which overrides the dates that publishers state |
| `POST /years/:year/decision` | admin | Decides the year, once its closing date has passed |
| `GET /years/:year/eligible` | judge, admin | The eligible books, by title, once the year is decided |

A reason has a `message`, and one of these as its `code`: `imprint_not_owned`, `already_eligible`, `published_too_early`, `published_too_late`, `not_resident`, `duplicate` or `over_allowance`.

A list with `items` takes `?limit=`, and `?after=` with the last reply's `next`. A write that's repeated with the same `Idempotency-Key` header is done once, apart from making a token. A failed request gets `{error, code}`, though not every error has a code.

## What's proved
These are proved of the functions that apply the rules, for every input:
- An imprint's owner on a day is the buyer in its latest sale on or before that day, or its first owner if there's none.
- An allowance is the base, and one share for each recent shortlisting whose imprint the publisher owns on the closing date. Each recent shortlisting adds its share to that publisher and to no other.
- An author's days of residence are the days of the rules' range that some period in one of their countries covers, each counted once.
- An entry passes its own checks exactly when its publisher owns the imprint, its book hasn't been eligible before, its first publication is in range and every author has enough days. Finding the book's first publication and past eligibility is only tested.
- Among a year's entries, no book is taken twice, no publisher gets more than its allowance, and an entry that passes its checks is refused only if its book is taken or the allowance is full. None is dropped as excess while one that comes later in its publisher's list is taken. Telling which entries are one book, and putting them in order of rank, are only tested.

## What's only tested, or checked at run time
- **Tested:** recognizing a book across editions, publishers and years; joining the proved steps together, against a model; the reasons given; the routes, the SQL and the closing date; who may see and change what; and decisions that race or meet crashes. test/largest.py runs lists at the size limit through the built server.
- **Checked by the database on every write:** no ISBN, and no title with its author, is eligible twice; and a decided year's rules, reports and eligible books aren't changed or deleted.
- **Not checked:** whether the dates and residence that publishers state are true.
