# Notes

## Open questions for the owner
- **Does a refused entry use up a place?** Taken as no. Entries that break a rule are set aside first, and the allowance is then filled from the top of what's left.
- **What makes two entries the same book?** Taken as a shared ISBN, or the same title with an author in common, directly or through other entries. A new title with a new ISBN, and no mention of an older edition, can't be recognized, so an administrator has to add the older edition to the entry.
- **Who has a book that two publishers enter?** Taken as the one that ranks it higher, and on a tie the one that was registered first. The other keeps that place for its next entry.
- **Must every co-author be resident?** Taken as yes.
- **Who verifies what publishers state?** Taken as the administrators, who review a year before they decide it. A false edition date in one publisher's entry counts against another's entry of the same book until they correct it, or rule on the date. A false ISBN that gets into a decided year joins two books for good: should there be a way to part them?
- **When does the closing date end?** Taken as midnight UTC.

## Rules that must always hold
1. Each past shortlisting benefits exactly one publisher: whoever owns its imprint on the closing date.
2. No book is eligible twice, whatever its edition, its publisher or the year.
3. A day of residence counts once, however many periods cover it.
4. No publisher has more eligible entries than its allowance, and the excess is dropped from the bottom of its ranking.
5. Every entry is either on the judges' list or refused with its reasons.
6. Once a year is decided, its results never change.
7. A publisher never sees or changes another's entries, and judges see no rankings, residence or refusals.
