# Notes

## Open questions for the owner
None.

## Rules that must always hold
1. Each past shortlisting benefits exactly one publisher: whoever owns its imprint on the closing date.
2. No book is eligible twice, whatever its edition, its publisher or the year. Whatever is disregarded, no decision takes an entry that shares its title and an author, or an ISBN other than a placeholder, with an entry that was eligible. Nor does it take a book twice under names that a finding then joins.
3. A day of residence counts once, however many periods cover it.
4. No publisher has more eligible entries than its allowance, and the excess is dropped from the bottom of its ranking.
5. Every entry is either on the judges' list or refused with its reasons.
6. Once a year is decided, its rules, entries and results never change, and nor does its judges' list, whatever finding is recorded or removed. What later years remember of its entries changes only in these ways:
   - An administrator may disregard a refused entry, or undo that. It then joins no books and gives no date, in any undecided year or when shortlistings are compared.
   - A placeholder ISBN joins nothing, even if it did when its year was decided.
   - A finding of "same" may join them, in any undecided year and when shortlistings are compared.
   - An upgrade may add other spellings of their titles and authors, and their short titles.
7. A publisher never sees or changes another's entries, and judges see no rankings, residence or refusals. Until a year is decided, nothing of a list shows outside its publisher and the administrators. After that, a rival's list shows in a publisher's results only for books that the publisher has entered too, in that year or another, and only as:
   - the book's first publication, and the year in which it was eligible;
   - that another entry took the book, which must have ranked it at least as high;
   - that two entries, or an entry and a ruling or shortlisting, are one book.

   It never shows whose entry it was, or its title, authors, ISBNs, other dates, residence, imprint or reasons. Only administrators see a finding, a lookalike, the records of an entry's book, or why an entry is disregarded. The one record that `same_as` names in a publisher's results is a shortlisting or that publisher's own entry, and never a rival's.
8. A token that has ended changes nothing. Once an account's removal or its new token has been answered, a write under the old token gets 401, even if it had begun to arrive.
9. No year is decided while an entry that it takes has an unsettled lookalike, even if a list or a finding changes during the decision.
10. `same_as` only names a record of the entry's own book, and never a refused entry.
11. No year is decided while an entry is disputed: its book has no ruling, and its only reason is an early date that only rivals' entries for that year give.
12. A change to rulings, sales, imprints, shortlistings, findings or disregards that's answered before a decision is saved counts in that decision.

## Other rules
- A refused entry doesn't use up a place. Entries that break a rule are set aside first, and the allowance is then filled from the top of what's left.
- A book that two publishers enter goes to the one that ranks it higher, and on a tie to the one that was registered first. The other keeps that place for its next entry.
- Every co-author has to be resident.
- Administrators verify what publishers state, by reviewing a year before they decide it. A false edition date in one publisher's entry counts against another's entry of the same book until they correct it, disregard it or rule on the date. It only holds up the decision if that entry is disputed, even one that would otherwise be a duplicate or over the allowance.
- A publisher may look up a rival's book from a decided year, within rule 7. By entering a guessed title and author, or ISBN, for an open year, it can learn that the book was entered, and the earliest date that anyone stated, even in a refused entry. One list can try about 4,500 ISBNs.
- The closing date ends at midnight UTC.
- Every range of dates includes both ends. A period of residence with no end runs through the rules' whole range, even days still to come.
- An imprint's first owner owns it on every day before its first sale. To record the sale of a whole publisher, record a sale of each imprint.
- A shortlisting is recent if its year is one of the `lookback_years` before the prize's year. There's no cap on an allowance.
- A book can be recorded as shortlisted only once, under any title or author that decided years' entries or findings give it. It then counts as eligible in that year, even one from before this service.
- Two records that nothing has yet joined both count in provisional results. But a year can't be decided (409, `shortlisted_twice`) while its entries, earlier ones or findings join them, so an administrator has to remove one, correct or disregard an entry, or remove a finding. Counting them once would let a false entry cost a rival a place. The refusal names two shortlistings, and the entries and findings on one shortest chain from the first to the second. Each is one link.
- An entry has to be under an imprint that its publisher owns on the closing date. Entries don't move with a sale, so the buyer enters the book itself.
- First publication is the earliest date of any edition in any entry of the book, this year or in a decided year, even a refused entry, unless it's disregarded. A ruling replaces that, and of several rulings the earliest does.
- A finding of "same" makes its two names one book, and gives no date. It chains with entries and other findings, and counts in a publisher's own results too. A finding of "different" only settles a lookalike: it never parts what's joined, and changes no result.
- Looking alike never joins books or refuses an entry. It only holds up the decision, and only for an entry that the decision would take. Every other refusal of a decision comes first.
- A book that was only ever refused may be entered again.
- Titles and names are compared without case, accents, spaces, punctuation or symbols, and with "&" as "and". So ø is o, ł is l and æ is ae, and Hebrew and Arabic are compared without their vowel marks. A ten-digit ISBN equals its thirteen-digit form.
- An entry that an older build decided keeps the spellings that that build knew it by (rule 6). So its "Happiness™" is recognized both as "Happiness" and as "Happiness TM". If a book was taken under two spellings that are now equal, both entries are its records.
- An invisible character is a control character, or one that Unicode calls default ignorable. A tab or a line break counts as a space.
- Symbols separate the words of an author's name, as spaces and punctuation do, so O´Brien has the words that O'Brien has. "&" only separates words, and isn't the word "and".
- A word's "two or more letters" are counted as it's compared, so "Æ" has two and "É" has one. Digits aren't letters.
- Of two entries of one book in the same list, the higher that meets the rules is taken.
- Until a year is decided, a publisher's own results leave out other publishers' entries for that year, so the final ones can differ. They do use what decided years say of the same books.
- Until then an administrator may also change the rules, including the closing date, and any publisher's list.
- A publisher's own results choose `same_as` as if rivals' entries couldn't be named at all. So they name its own entry even where a rival's comes first, since leaving that out would show that the rival was registered earlier. They read the same when an administrator asks for them.
- Removing an account, or replacing its token, waits for that account's writes that are already running, such as a decision. Tokens that an administrator handed out outlast that administrator's account.
- If a copy of the server freezes during a decision, another try may get 503 for three seconds, and a second more for each of that year's lists, each decided list that shares a short title with them, and each 100,000 ISBNs and titles of decided years that it reads.
- A sale, shortlisting, ruling or finding that's recorded after a decision affects only undecided years. A publisher that's registered after it has no results for that year.
- A list has at most 200 entries and 256 KiB, an entry 100 editions and 20 authors, and an author 200 periods. A name or title has at most 300 characters. The rules' counts of entries and years are at most 1,000.
