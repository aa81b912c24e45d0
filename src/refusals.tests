import ./residence { Period }
import ./samples { date, usual_rules }

fn first_published(day: Str) -> Circumstances {
  Circumstances { publisher_id: 1, owner_id: 1, first_published: date(day), eligible_in: none }
}

fn resident_until(name: Str, day: Str) -> Author {
  Author { name, residence: [Period { country: "GB", from: date("2020-01-01"), to: date(day) }] }
}

test "the first and last days of publication count, and so does the least residence" {
  found = first_published(each("2026-04-01", "2027-03-31"))
  expect broken_rules(found, [resident_until("Ann", "2026-07-02")], usual_rules()).is_empty()
}

test "a day too late is refused" {
  expect broken_rules(first_published("2027-04-01"), [], usual_rules())
    == [:published_too_late(date("2027-04-01"))]
}

test "an entry is given every reason that applies" {
  found = Circumstances { ..first_published("2026-03-31"), owner_id: 2, eligible_in: 2026 }
  authors = [resident_until("Ann", "2026-07-02"), resident_until("Bo", "2026-07-01")]
  broken = broken_rules(found, authors, usual_rules())
  expect broken.map(refusal => refusal.reason(usual_rules()).message) == [
    "Another publisher owns the imprint on the closing date, 2027-03-31.",
    "The book was eligible in 2026, and no edition of it can be again.",
    "The book was first published on 2026-03-31, which is before 2026-04-01.",
    "Bo is resident for 182 of the 183 days needed between 2026-01-01 and 2026-12-31.",
  ]
}
