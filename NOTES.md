# Notes

## Rules that must always hold
1. Each past shortlisting benefits exactly one publisher: whoever owns its imprint on the closing date.
2. No book is eligible twice, whatever its edition, its publisher or the year. Whatever is disregarded, no decision takes an entry that shares its title and an author, or an ISBN other than a placeholder, with an entry that was eligible. Nor does it take a book twice under names that a finding then joins.
3. A day of residence counts once, however many periods cover it.
4. No publisher has more eligible entries than its allowance, and the excess is dropped from the bottom of its ranking.
5. Every entry is either on the judges' list or refused with its reasons.
6. Once a year is decided, its rules, entries and results never change, and nor does its judges' list, whatever finding is recorded or removed. What later years remember of its entries changes only in these ways:
   - An administrator may disregard a refused entry, or undo that. It then joins no books and gives no date, in any undecided year or when shortlistings are compared.
   - A placeholder ISBN joins nothing, even if it did when its year was decided.
   - A finding of "same" may join them, in any undecided year and when shortlistings are compared.
   - An upgrade may add other spellings of their titles and authors, and their short titles.
7. A publisher never sees or changes another's entries, and judges see no rankings, residence or refusals. Until a year is decided, nothing of a list shows outside its publisher and the administrators. After that, a rival's list shows in a publisher's results only for books that the publisher has entered too, in that year or another, and only as:
   - the book's first publication, and the year in which it was eligible;
   - that another entry took the book, which must have ranked it at least as high;
   - that two entries, or an entry and a ruling or shortlisting, are one book.

   It never shows whose entry it was, or its title, authors, ISBNs, other dates, residence, imprint or reasons. Only administrators see a finding, a lookalike, the records of an entry's book, or why an entry is disregarded.
8. A token that has ended changes nothing. Once an account's removal or its new token has been answered, a write under the old token gets 401, even if it had begun to arrive.
9. No year is decided while an entry that it takes has an unsettled lookalike, or while any entry is disputed. README.md defines both.
10. `same_as` only names a record of the entry's own book, and never a refused entry. In a publisher's results it's a shortlisting or that publisher's own entry, and never a rival's.
11. A change to lists, rulings, sales, imprints, shortlistings, findings or disregards that's answered before a decision is saved counts in that decision, and in its checks.

## Other rules
### Dates and owners
- The closing date ends at midnight UTC.
- Every range of dates includes both ends. A period of residence with no end runs through the rules' whole range, even days still to come.
- Entries don't move with a sale, so the buyer enters the book itself. To record the sale of a whole publisher, record a sale of each imprint.
- First publication is the earliest date of any edition in any entry of the book, this year or in a decided year, even a refused entry, unless it's disregarded. A ruling replaces that, and of several rulings the earliest does.

### Places and shortlistings
- A refused entry doesn't use up a place. Entries that break a rule are set aside first, and the allowance is then filled from the top of what's left. So an entry can be disputed even if it would otherwise be a duplicate or over the allowance.
- Of several entries of one book that meet the rules, the one that's ranked highest is taken, in one list or across lists. A tie goes to the publisher that was registered first, and the other keeps that place for its next entry.
- A book that was only ever refused may be entered again.
- A shortlisting is recent if its year is one of the `lookback_years` before the prize's year. There's no cap on an allowance.
- A book can be recorded as shortlisted only once, under any title or author that decided years' entries or findings give it. It then counts as eligible in that year, even one from before this service.
- Two shortlistings that later turn out to be one book both count in provisional results. Counting them once would let a false entry cost a rival a place.

### Spelling
- "&" is compared as "and", ø as o, ł as l and æ as ae. Hebrew and Arabic are compared without their vowel marks. A ten-digit ISBN equals its thirteen-digit form.
- An entry that an older build decided keeps the spellings that that build knew it by (rule 6). So its "Happiness™" is recognized both as "Happiness" and as "Happiness TM". If a book was taken under two spellings that are now equal, both entries are its records.
- An invisible character is a control character, or one that Unicode calls default ignorable. A tab or a line break counts as a space.
- In the search for lookalikes, symbols separate the words of a name, as spaces and punctuation do. So O´Brien has the words that O'Brien has, and "&" isn't the word "and". A word's letters are counted as it's compared, so "Æ" has two and "É" has one. Digits aren't letters.

### Before and after a decision
- Until a year is decided, an administrator may change its rules, including the closing date, and any publisher's list.
- Until then, a publisher's own results leave out other publishers' entries for that year, so the final ones can differ. They do use findings, and what decided years say of the same books. They read the same when an administrator asks for them.
- A publisher may look up a rival's book from a decided year, within rule 7. By entering a guessed title and author, or ISBN, for an open year, it can learn that the book was entered, and the earliest date that anyone stated, even in a refused entry. One list can try about 4,500 ISBNs.
- A publisher that's registered after a decision has no results for that year.

### Waits and sizes
- Removing an account, or replacing its token, waits for that account's writes that are already running, such as a decision.
- If a copy of the server freezes during a decision, another try may get 503 for three seconds, and a second more for each of that year's lists, each decided list that shares a short title with them, and each 100,000 ISBNs and titles of decided years that it reads.
- A list has at most 200 entries and 256 KiB, an entry 100 editions and 20 authors, and an author 200 periods. A name or title has at most 300 characters. The rules' counts of entries and years are at most 1,000.
