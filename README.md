# Book prize entry allowances

An HTTP service on Postgres that decides which books are eligible for a prize, and how many each publisher may enter. SPEC.md has the brief, and NOTES.md the rules.
