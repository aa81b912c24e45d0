# Book prize entry allowances

This is an HTTP service on Postgres that decides which books are eligible for a prize, and how many each publisher may enter. SPEC.md has the brief, and NOTES.md has the rules that must always hold.

Administrators record publishers, imprints and their sales, past shortlistings and each year's rules. Publishers submit ranked entries until the closing date, and can see provisional results. An administrator then reviews the year, settles any entry that looks like another book or whose date is disputed, and decides it. That decision is final. Judges receive the eligible list, and publishers receive the reasons for each refusal.

## Deciding a year: an example
Run this in bash, from the project's folder. It builds the server, starts it on a new development database, and decides 2026. That year has already closed, so the administrator enters the publisher's list.

    stet build
    export ADMIN_TOKEN=$(openssl rand -hex 16)
    DATA=$(mktemp -d) kit/bin/with-database tmp/main &
    until curl -sf -o /dev/null 127.0.0.1:8080/healthz; do sleep 1; done

    call() { curl -s -X "$1" "127.0.0.1:8080$2" -H "Authorization: Bearer $ADMIN_TOKEN" ${3:+--json "$3"}; echo; }
    call POST /publishers '{"name": "Alder"}'
    call POST /publishers '{"name": "Birch"}'
    call POST /imprints '{"name": "Wren", "first_owner_id": 1}'
    call POST /shortlistings '{"year": 2024, "imprint_id": 1, "title": "Smoke", "author": "Bo Day"}'
    call PUT /imprints/1/sales/2026-02-01 '{"buyer_id": 2}'
    call PUT /years/2026 '{"closes_on": "2026-03-31",
      "published_from": "2025-04-01", "published_to": "2026-03-31",
      "countries": ["GB", "IE"], "resident_from": "2025-01-01", "resident_to": "2025-12-31", "min_resident_days": 183,
      "base_entries": 1, "entries_per_shortlisting": 1, "lookback_years": 5}'
    call PUT /years/2026/publishers/2/entries '{"entries": [
      {"title": "Salt", "imprint_id": 1,
       "editions": [{"isbn": "978-0-8044-2957-3", "published_on": "2025-09-01"}],
       "authors": [{"name": "Ann Lee", "residence": [{"country": "GB", "from": "2019-05-01"}]}]},
      {"title": "Stone", "imprint_id": 1,
       "editions": [{"published_on": "2024-11-01"}, {"published_on": "2025-11-01"}],
       "authors": [{"name": "Cy Roe", "residence": [{"country": "IE", "from": "2025-01-01", "to": "2025-03-31"}]}]}]}'
    call POST /years/2026/decision
    call GET /years/2026/publishers/2/results
    call GET /years/2026/eligible
    kill $!

The results give Birch an allowance of 2, since it bought Wren before the closing date. Stone is refused for both its first publication and its author's residence. The last call prints the judges' list:

    {"books":[{"title":"Salt","authors":["Ann Lee"],"imprint":"Wren","isbns":["9780804429573"],"first_published":"2025-09-01"}]}

## Routes
Every route but `GET /healthz` needs a bearer token, and `ADMIN_TOKEN` is the first administrator's. A failed request gets `{error, code}`, though not every error has a code. A list with `items` takes `?limit=`, and `?after=` with the last reply's `next`. A write that's repeated with the same `Idempotency-Key` header is done once, apart from making a token.

### Accounts and the register
| Route | Who | Body or reply |
|-|-|-|
| `POST /accounts` | admin | `{name, role, publisher_id}` |
| `POST /accounts/:id/token` | admin | A new token |
| `GET /accounts`, `DELETE /accounts/:id` | admin | |
| `GET /me` | anyone | The caller's role and publisher |
| `POST /publishers` | admin | `{name}` |
| `POST /imprints`, `PUT /imprints/:id` | admin | `{name, first_owner_id}` |
| `PUT`, `DELETE /imprints/:id/sales/:date` | admin | `{buyer_id}`, who owns it from that day |
| `POST /shortlistings`, `DELETE /shortlistings/:id` | admin | `{year, imprint_id, title, author}` |
| `PUT /years/:year` | admin | The rules, as in the example |
| `GET /publishers`, `/imprints`, `/imprints/:id`, `/shortlistings`, `/years`, `/years/:year` | anyone | |

An account's role is `admin`, `judge` or `publisher`, and only the last has a `publisher_id`. A new token is shown once, and ends the account's last one. A token outlasts the administrator who made it.

A shortlisting gives its book's first author. Anyone who's signed in can read the register, including a sale that's still to come.

### Entries and results
| Route | Who | Body or reply |
|-|-|-|
| `PUT`, `GET /years/:year/publishers/:id/entries` | that publisher, admin | The whole list, first choice first |
| `GET /years/:year/publishers/:id/allowance` | that publisher, admin | The allowance, and the shortlistings behind it |
| `GET /years/:year/publishers/:id/results` | that publisher, admin | The allowance, and each entry's outcome and reasons |
| `GET /years/:year/results` | admin | Every publisher's results, as deciding now would leave them |

A reason has a `message`, and one of these as its `code`: `imprint_not_owned`, `already_eligible`, `published_too_early`, `published_too_late`, `not_resident`, `duplicate` or `over_allowance`.

`duplicate` and `already_eligible` also have `same_as`, which names the record behind the refusal. It's `{year, rank, title}` for an entry, and `{year, shortlisting_id, title}` for a shortlisting, with the title as that record spells it.
- For `duplicate`, it's the entry that took the book.
- For `already_eligible`, it's the book's shortlisting or eligible entry from the year in the message. Of several, shortlistings come first, by id, and then entries by publisher and rank.
- **A publisher's own results never name a rival's entry,** since its title and rank are private. They name the first of the other records, and leave the field out if there's none. `GET /years/:year/results` names any publisher's entry.
- A decision saves it with the results, so it stays if the record is later removed. Years that were decided before there was a `same_as` don't have it.

### Reviewing a year
Only administrators may use these.

| Route | Body or reply |
|-|-|
| `GET /years/:year/publishers/:id/entries/:rank/book` | `{records, ruling_ids, finding_ids}` |
| `GET /years/:year/lookalikes` | `{entries}`, each a `{publisher_id, rank, title, like}` |
| `POST /rulings`, `GET /rulings`, `DELETE /rulings/:id` | `{title, author, first_published}` |
| `POST /findings`, `GET /findings`, `DELETE /findings/:id` | `{first, second, same, reason}` |
| `PUT`, `DELETE /years/:year/publishers/:id/entries/:rank/disregard` | `{reason}` |
| `GET /disregards` | `{year, publisher_id, rank, title, reason}` for each |

An entry's **book** has every record of that book, and its rulings and findings of "same". The **lookalikes** list each entry that deciding now would make eligible, and that has an unsettled lookalike. `like` has its first 20 such records. Both routes are refused with `decided` once the year is.

A **ruling** says when a book was first published, and overrides the dates that publishers state.

A **finding** says that two names are of the same book, or of different ones. `first` and `second` are each a `{title, author}`. Two equal names get 400, and a pair that has a finding, in either order, gets `already_found`.

A **disregarded** entry joins no books and gives no date, though its own year stays as it was. Only a refused entry of a decided year can be disregarded, and any other gets `not_decided` or `was_eligible`. A repeat replaces the reason. `DELETE` undoes it, or gets 404 if there's nothing to undo. Disregards are listed by year, publisher and rank.

The `reason` of a finding or a disregard is limited as a title is.

### Deciding a year
| Route | Who | Body or reply |
|-|-|-|
| `POST /years/:year/decision` | admin | |
| `GET /years/:year/eligible` | judge, admin | The eligible books, by title, once the year is decided |

A year can be decided once its closing date has passed. The decision is then refused with the first of these that applies, and changes nothing.
1. It gets `shortlisted_twice` while entries or findings show two shortlistings to be one book. The message names each link of one shortest chain between them: an entry by year, publisher id and rank, and a finding by id. An administrator has to remove one of the two, correct or disregard an entry, or remove a finding.
2. It gets `disputed` while any entry's date is disputed.
3. It gets `lookalikes` while an entry that it would take has an unsettled lookalike.

A sale, shortlisting, ruling or finding that's recorded after a decision affects only undecided years.

## Recognizing a book
Two entries are one book if they share an ISBN, or a title and an author, directly or through other entries. A finding of "same" joins its two names in that way too, and gives no date. A finding of "different" only settles a lookalike. It never parts what's joined, and changes no result.

A year's records are its own entries, decided years' entries that aren't disregarded, and other years' shortlistings. An entry is shown as `{year, publisher_id, rank, title, authors, isbns, published_on, is_eligible}`, with its own earliest edition's date, and a shortlisting as `{year, shortlisting_id, title, authors}`. They're in order of year, with shortlistings first.

An ISBN is a placeholder if the nine digits before its check digit are all the same, as in 0000000000 or 9789999999991. It's accepted and shown, and its edition's date counts, but it joins nothing, even from a year that's already decided.

Titles and names are compared without case, accents, spaces, punctuation or symbols, and that has limits. "Salt: A Novel" isn't recognized as "Salt", nor "Lee, Ann" as "Ann Lee", so an administrator has to record a finding that they're the same. And one author's "C" and "C++" are taken as one book. ™, ℠, Ⓒ, ⓒ, Ⓡ and ⓡ are ignored, as © and ® are. But other symbols that stand for letters, such as № and ℃, count as those letters, and so does a typed "TM". So "Route №9" is "Route No 9", and "Happiness TM" isn't recognized as "Happiness".

Some wrong joins can't be undone.
- A wrong ISBN in an eligible entry joins that ISBN's real book for good, since an eligible entry can't be disregarded. 9781234567897 isn't a placeholder, though it's an obvious one to type.
- Two books with one title and a shared author, such as "Various", can't be parted.

## Disputed dates
The service can't know whose date is true, so it won't let a rival's date alone refuse a book. An entry is disputed if all of these hold, as deciding now would leave it:
- Its only reason is `published_too_early`.
- Its book has no ruling.
- Every record of its book that's dated too early is another publisher's entry for this year.

The decision then gets 409 `disputed`, and changes nothing. The message names two entries, by publisher id and rank: the first disputed one, and the one with its book's earliest date. The first, and any tie, go by publisher and then rank. An administrator settles it with a ruling, or by correcting a list. Provisional results don't show a dispute.

**It doesn't catch** these, so an administrator should still read the refusals.
- A rival's wrong ISBN, or a copied title, that makes a book a `duplicate` or `already_eligible`, or joins it to a decided year's early entry or to another book's ruling.
- A rival's false date from a year that's already decided, which is mended by a disregard or a ruling. That includes one that was entered for a year in which nobody else entered the book.
- A false date that's within the year's range, which only changes `first_published`. It may let in a book that was published too late.
- A false date for an entry that also has another reason. Later years remember that date.

## Lookalikes
An entry looks like a record if their short titles are equal, and an author of one equals an author of the other, or shares a word of two or more letters with them. A short title is cut at the first ":" or "(", and then loses a leading "The", "A" or "An" that a space follows. A step that would leave it blank is skipped. An invisible character that isn't a space, such as U+FEFF or U+200B, makes no difference. The pair is settled if they're one book, or if a finding of "different" has one name in each of their books. Looking alike never joins books or refuses an entry.

The rule has limits, so an administrator should still read the lists.
- **It misses** a wholly new title, a translation, a misspelling or a pen name. It misses a subtitle that follows a dash, a comma or a full-width "：", a series' name in front ("Saga: Dawn" and "Dawn"), "Glass Road, The", an article after a quotation mark, and other languages' articles. It misses "(Un)settled: A Novel" after "(Un)settled", and "Stone [Large print]" after "Stone". It misses names that share only initials, or only part of a word, which includes names written without spaces and one-character Chinese surnames.
- **It warns needlessly** of the volumes of a series ("Saga: Dawn" and "Saga: Dusk"), and of books of one title whose authors share a first name, or a word such as "de" or "Dr". Each pair of books needs a finding of its own.
- **It doesn't search rulings, or compare shortlistings with each other.** So a subtitle gets round a ruling, and "Smoke" and "Smoke: Stories" can both earn entries.
- **It only knows this service's records,** and not another undecided year's entries. Those count once their year is decided.

## Running it for real
The server needs Postgres 14 or later, and creates its own tables. It listens on `HOST` and `PORT`, which are 127.0.0.1 and 8080 unless they're set. With `ADMIN_TOKEN` set as in the example, start it like this:

    DATABASE_URL=postgres://user:password@localhost/prize tmp/main

**To upgrade,** stop every copy of the older build first, since it may not be able to run on the new tables. If the upgrade changes how titles are compared, the first start takes a few seconds for each large decided year.

**While a large year is being decided,** other writes may wait for up to 15 seconds. A change that counts in a running decision makes it start again. A decision that takes over 15 seconds can lose to other writes. It then gets 503 and changes nothing, so send it again at a quiet time. A publisher that keeps saving a list can keep a very large year from being decided.

**False ISBNs can join thousands of past entries into one book.** Results and shortlistings that touch it then take seconds, and hundreds of megabytes, until the entries that join them are disregarded.

## What's proved
`stet prove` shows that these hold for every input. The numbers are those of the rules in NOTES.md. "The history" is what's loaded from the database about a year's books: decided years' entries, other years' shortlistings, rulings and findings of "same".
- **Ownership and allowances (1).** An imprint's owner on a day is the buyer in its latest sale on or before that day, or its first owner if there's none. An allowance is the base, and one share for each recent shortlisting on record whose imprint the publisher owns on the closing date. Each such record adds its share to that publisher and to no other.
- **Recognizing a book (2).** An entry is known by each of its ISBNs that isn't a placeholder, by its title with each of its authors, and by nothing else. Two entries are one book exactly when they share one of those, directly or through other entries or the history. A book has the earliest edition, ruling and year of eligibility that any of its records gives.
- **No book twice (2).** No two of a year's eligible entries are one book, even through a finding. None is a book that the history says was eligible.
- **Residence (3).** An author's days are the days of the rules' range on which they live in one of the rules' countries, each counted once.
- **Who is eligible (4).** Entries are taken in order of rank. One passes its own checks exactly when its publisher owns the imprint, its book hasn't been eligible before, its first publication is in range and every author has enough days. It's then refused only if an eligible entry ahead of it has its book, or the allowance is full. No publisher gets more than its allowance, and no entry is dropped as excess while one that its publisher ranked lower is taken.
- **One verdict each (5).** Each entry is either eligible or refused, and only refused on grounds that apply. A publisher's results have one line for each of its entries and for no other, with as many reasons as it has grounds. The judges' list has just the eligible entries, under their own titles. Each reason's code and message, and the other details on the judges' list, are only tested.
- **The record behind a refusal (7, 10).** `same_as` only appears when an entry is a duplicate or was already eligible. It names a record of the entry's own book: an eligible entry of this year, or a record that the history says was eligible. That's from the first year in which the book was eligible. A publisher's results never name a rival's entry, provided that the history says rightly whose each entry is. That a record is named whenever one can be, and which of several, are only tested.
- **Lookalikes (9), in part.** Given which records look alike and which book each is of, the search lists only an entry's unsettled lookalikes, and at least one if it has any. A decision is refused if its check for lookalikes reports any. What joins the two is only tested: that the check searches every eligible entry against all the year's records, and reports what it finds. So are which titles and names look alike, which book each record and finding is placed in, and that those listed are the first 20.
- **Disputes (9), in part.** A decision is refused unless the verdicts that it saves pass the check for disputes. That check fails exactly when an entry's only reason is `published_too_early`, its book has no ruling, and neither its own publisher's entries nor the history dates the book too early. Finding the book's dates in the history is only tested, and so are which two entries are named, and the order of the refusals.

**Where the proofs stop.** They cover working out a year's results and its judges' list, in `assessment.assess`, `Assessment.reports`, `disputes.check_none` and `decisions.judges_list`. They don't cover:
- loading the entries, imprints, sales, shortlistings and history from the database, or what a route passes in, saves or sends;
- which spellings of a title, a name or an ISBN are equal, so a book whose spellings aren't recognized can still be eligible twice;
- which ISBNs are placeholders, or that a ruling overrides the editions' dates;
- that a request gets an answer, and isn't stopped by an error or a limit on its time.

## What's only tested
`stet test` runs the real server on Postgres, with a file for each subject in src/scenes/. Those tests cover all that the proofs leave out, and these in particular.
- **A book's history is found in the database,** and leaves out disregarded entries and stored placeholders. An entry's book lists the right records.
- **An entry is given every reason that applies,** and a publisher can't change its list after the closing date.
- **A book is shortlisted once,** and `shortlisted_twice` names a shortest chain.
- **The right spellings are equal.** That's tried on whole alphabets.
- **A change during a decision counts in it (11).** Each kind of write that can change a result is raced against a decision. Other requests are raced too, and a decision is tried with crashes.
- **A token that has ended changes nothing (8).** Every write checks its token in its own transaction. That each route does so is tested by ending a token while the request is arriving.
- **Lists stay private (7),** and a publisher is sent the report that was made for it. Every route is called as a rival, and those for findings, lookalikes and an entry's book as a judge too. Scenes are also played twice, with lists that differ in what has to stay hidden, and a rival or a judge has to get the same replies. Timing isn't compared.
- **What older builds saved still counts** after an upgrade.
- **The rules work together.** Drawn years of lists, sales, shortlistings, rulings, disputes, disregards and findings are compared with a plain model, src/model.tests.

Scripts try the largest years on the built server. `stet test --scripts` runs those in test/. Those in slow/ take minutes, and each says at its top how to run it.

| What's tried | In test/ | In slow/ |
|-|-|-|
| Lists at the size limit, with their books linked in several ways | largest.py | |
| The text that's costliest to compare | ligatures.py | alphabets.py |
| 20,000 entries that all look alike | sagas.py | extremes.py |
| The largest years of editions and of findings | | extremes.py |
| 20,000 entries that were all eligible before | repeats.py | |
| A book that thousands of past entries are joined to | omnibus.py | tangles.py |
| A ruling and a sale during a large decision | | late_changes.py |

## What the database checks
The database checks parts of rules 2 and 6 on every write, even another program's, short of a change to the schema.
- No ISBN other than a placeholder, and no title with its author, is eligible twice, whatever is disregarded.
- Only a refused entry of a decided year can be disregarded.
- A decided year's rules, entries, reports and eligible books can't be added to, changed or deleted. Nor can what it stored of its entries for later years.

Nothing checks whether the dates and residence that publishers state are true. Administrators have to verify those when they review a year.
