// Values that the tests of the rules share.
import time { Date }
import ./rules { Rules }

pub fn date(text: Str) -> Date { Date.parse(text) else panic("a test's date is valid") }

// For the prize of 2027.
pub fn usual_rules() -> Rules {
  Rules {
    closes_on: date("2027-03-31"),
    published_from: date("2026-04-01"),
    published_to: date("2027-03-31"),
    countries: ["GB", "IE"],
    resident_from: date("2026-01-01"),
    resident_to: date("2026-12-31"),
    min_resident_days: 183,
    base_entries: 1,
    entries_per_shortlisting: 1,
    lookback_years: 3,
  }
}
