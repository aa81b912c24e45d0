import ./samples { date, usual_rules }

fn days(periods: [(Str, Str, Str)]) -> Int {
  listed = periods.map(((country, from, to)) => {
    Period { country, from: date(from), to: Date.parse(to) }
  })

  days_resident(listed, usual_rules())
}

test "a day in several periods counts once" {
  january = ("GB", "2026-01-01", "2026-01-31")
  expect days([january, january]) == 31
  expect days([("IE", "2026-01-31", "2026-02-02"), january]) == 33
  expect days([january, ("GB", "2026-01-05", "2026-01-06"), ("GB", "2026-01-20", "2026-02-01")])
    == 32
  expect days([january, ("GB", "2026-03-01", "2026-03-01")]) == 32
}

test "only the rules' days and countries count" {
  expect days([]) == 0
  expect days([("FR", "2026-01-01", "")]) == 0
  expect days([("GB", "1970-01-01", "2026-01-01"), ("GB", "2026-12-31", "9999-12-31")]) == 2
  expect days([("GB", "1970-01-01", "")]) == 365
  expect days([("GB", "2027-01-01", "")]) == 0
}
