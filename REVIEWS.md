# Reviews

## 2027-01-07, of bb32510
Three bugs, each seen in the built server on Postgres. Years have the rules of TICKET.md's cases, and authors are resident, unless it's said otherwise.

### Bugs, worst first
**1. A book is eligible twice if one edition's title has "™".**
- Input: for 2022, enter "Happiness™" by Will Ferguson, with ISBN 9780000000057, dated 2021-09-01, and decide the year. For 2023, enter "Happiness" by Will Ferguson, with ISBN 9780000000064, dated 2022-09-01, and decide that.
- Right answer: `already_eligible` and `published_too_early`. NOTES.md and README.md say that titles are compared without symbols, and SPEC.md that a new edition never makes a book eligible twice. "Lego® Days" is recognized as "Lego Days".
- What it did: it listed no lookalike, and put the book on the judges' list in both years. "℠" does the same. "Joy™" and "Joy" by one author were also both taken as shortlistings, and earned two extra entries.

**2. One rival's refused entries can make a publisher's results fail with 500, and disregarding them doesn't help.** It takes very large years, though every list is within the limits.
- Input: 2020 gives 200 base entries. A hundred publishers each enter 40 books, "Book 0" to "Book 3999" by Ann Lee, each with 100 ISBNs of its own, and the year is decided. For 2021 they send the same lists. Publisher 101 adds 40 entries of "Omnibus" by Zed, with no residence, which between them have the first ISBN of every book. That year is decided too. For 2022, publisher 1 enters just "Book 1" by Ann Lee and "Fresh" by Bo Day, and asks for its results. The administrator records "Book 0" as shortlisted in 2020. The administrator then disregards all 40 of publisher 101's entries, and both try again.
- Right answer: 200, with "Book 1" `already_eligible` and "Fresh" eligible, and 201 for the shortlisting. Each took 0.3 s before 2021 was decided. And by rule 6, a disregarded entry joins no books.
- What it did: every try, before and after the disregards, got 500 in about 4 s, with "this needs more CPU time than a request's limit of 250 ms". The shortlisting wasn't recorded. The administrator's results and the decision still worked.
- The size that it takes will depend on the machine. Without the repeated lists of 2021, 2 of 12 tries of the results failed. It also happened with two years of 20,000 books of 20 editions, once one publisher's lists had joined 12,000 of them.

**3. After an upgrade from the first build, a book can lose one of its eligible entries.** This only affects a book that that build took under two spellings.
- Input: with the build of 4fc3c3c, rank "Søren" and then "Soren", both by Ann Lee, for 2020, and decide the year. Both are eligible. Upgrade, and enter "soren" by Ann Lee for 2021.
- Right answer: `same_as` is `{"year": 2020, "rank": 1, "title": "Søren"}`, since ø is o and entries come by rank. `GET …/entries/1/book` has both entries, since it gives every record of the book.
- What it did: `same_as` named rank 2, and the book's records left out rank 1. The entry was still refused.

### For the owner to decide
These follow from README.md and NOTES.md, but could hurt someone. Each was tried.
- **A wrong ISBN in an eligible entry bars the real book for good.** Birch's "Other Book" was taken with another book's ISBN. A later entry with that ISBN was `already_eligible`, whatever its title and author. A finding of "different" changes nothing, and an eligible entry can't be disregarded, so the only way out is to leave the ISBN off.
- **A wrong ISBN can also take a rival's place, with no warning.** Birch ranked "Other Book" first, with the ISBN of Alder's second choice, "Salt". Alder's provisional results had "Salt" eligible, no lookalike was listed, and the decision made it a `duplicate`. Should entries that share an ISBN, but no title or author, hold up a decision?
- **A publisher isn't told which book is meant when the record is a rival's,** as in both cases above. That's the open question in NOTES.md.
- **A subtitle after a dash makes a book new.** "Tide" was eligible in 2020, and "Tide - A Novel" by the same author in 2021, with no lookalike.
- **One shortlisting can earn two extra entries.** "Smoke" and "Smoke: Stories" by Bo Day were both recorded and both counted in a decided year. Shortlistings aren't searched for lookalikes of each other.
- **A ruling or a sale that's answered while a decision is running is left out of it.** Each was answered 3 s before the decision was, and the entry that it should have refused was eligible for good. A finding, a new shortlisting or a disregard starts the decision again, and these don't.

### What else was tried, with nothing found
- 400 drawn years, decided in any order, against a separate model of sales, allowances, residence, rulings, findings of "same", disregards and `same_as`. It compared provisional and final results for publishers and the administrator, and the judges' list.
- Odd text, ISBNs, ids and paging, the years 0 and 9999, a year with no entries, and the closing date and the day after.
- A stranger, a judge and a rival on 14 routes, and a repeated `Idempotency-Key`.
- A hundred publishers saving at once, two copies of the server deciding the same books at once, and a server killed during a decision.
- Years of 20,000 entries, with 20 editions, 20 authors or long titles, and one with 1,800 findings, 1,500 rulings and 600 shortlistings.
- Truncating a decided year's tables, and deleting its entries, in SQL.

## 2027-01-07, a second review, of ce97bb1
One more bug, seen in the built server on Postgres. The code hasn't changed since the review above, so its three bugs still stand, and this one looked where it didn't. Years and authors are as they were there.

### Bug
**4. An invisible character in front of "The" hides a lookalike, and the book is eligible twice.** Such a character can come with a title that's pasted from a web page or a file.
- Input: for 2020, enter "The Ember" by Bea Kim, with no ISBN, dated 2019-09-01, and decide the year. For 2021, enter `"\ufeffThe Ember: A Novel"` by Bea Kim, with no ISBN, dated 2020-09-01. Ask for the lookalikes, and decide the year.
- Right answer: the entry is listed, and the decision gets 409 `lookalikes`, as it does without the U+FEFF. The title reads as "The Ember: A Novel", so README.md's rule gives both the short title "Ember", and this isn't among the misses that it lists. The service ignores such characters elsewhere: it takes `"\u200eThe Ember"` as the same book as "The Ember", and lists `"\u200eEmber: A Novel"` as like "Ember".
- What it did: it listed no lookalike, answered 204, and put the book on the judges' list in both years. U+200B does the same, and so does U+200E in front of the 2020 title.

Bug 1 also happens with "ⓒ": "Salt" and then "Saltⓒ" were both eligible, though "©" is ignored.

### For the owner to decide
These follow from README.md and NOTES.md, but could hurt someone. Each was tried.
- **Any publisher can knock out a rival's book with a false date, at no cost.** Birch entered Alder's "Salt", under Alder's imprint, dated 1990. Birch's entry was refused, so it used no place. Alder's provisional results had "Salt" eligible, no lookalike was listed, and the decision made it `published_too_early`. Disregarding Birch's entry afterward doesn't mend that year. Only an administrator who checks each refusal beforehand would notice. Should entries that disagree on a book's date hold up a decision?
- **A publisher can get round a ruling by adding a subtitle.** A ruling dated "Salt" by Ann Lee to 1990, and the publisher's provisional results showed the refusal. "Salt: A Novel" was then eligible, with no lookalike, and reached the judges. Rulings aren't among the records that are searched.
- **Two books with one title and a shared author can never be parted.** "Poems" by Ed Poe and "Various" was `already_eligible` because of "Poems" by Cy Roe and "Various". So was one author's "C++" after "C". A finding of "different" on "C" and "C++" gets 400, and the second's shortlisting gets `already_shortlisted`, so its publisher loses an extra entry too.
- **9781234567897, or 123456789X, isn't a placeholder,** though it's an obvious one to type. Two unrelated books gave it, and the later was `already_eligible` and `published_too_early`.
- **Two more retitlings are eligible twice with no lookalike,** and README.md's list of misses has neither: "(Un)settled" and then "(Un)settled: A Novel", and "Stone" and then "Stone [Large print]".
- **A removed administrator can keep a publisher's access.** It made a new token for Alder's account before it was removed, and that token still read Alder's entries. `GET /accounts` doesn't show who made a token, or when.
- **Every publisher can read a sale before it takes effect.** A third publisher saw the buyer and the date of a sale in 2031, in `GET /imprints/:id`.
- **One publisher can keep a very large year from being decided.** With 40,000 entries of 20 editions, the decision got 503 after 77 s while one publisher saved another year's list every 2 s. It took 26 s once that stopped.

### What else was tried, with nothing found
- 800 drawn years against a separate model of the lookalikes, each entry's `book`, findings of both kinds and their removal, disregards, and which refusal a decision gets. Only four of its decisions were refused as `shortlisted_twice`.
- Upgrades from the builds of 92dbb44, 5915095 and 4c66369, with three copies starting at once, stored placeholders and an earlier `Idempotency-Key`. Each older build then refused to start.
- A dump and a restore, and then `update`, `merge` and an upsert on a decided year in SQL. Database connections that were cut at five points of a decision.
- Missing, misspelled and repeated JSON fields, odd dates, NUL, names that look like SQL arrays, and one `Idempotency-Key` on different requests.
- Twelve callers at once on one year's rules, list, decision, disregard and sale. Eleven of the decisions lose with a 409 that has no `decided` code.
- Publishers saving and reading while an administrator reviews or decides 20,000 entries, through the same copy and through a second one.
- The judges' list of 80,000 books, and a server that kept running from a year of three entries through three years of 20,000 and 2,500 findings.
