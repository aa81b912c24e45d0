// One year's rules. Every range of dates includes both of its ends.
import error
import json { Json }
import sql { Row }
import time { Date }

pub type Year = Int where 1 <= it <= 9999
pub type Count = Int where 0 <= it <= 1000

pub type Country = Text
  where it.size == 2 and it.bytes.all(letter => letter is 'A'..='Z'),
    "must be two capital letters, such as GB"

pub data Rules {
  closes_on: Date,

  // A book has to be first published in this range.
  published_from: Date,
  published_to: Date,

  // Each author has to live in these countries for enough days of this range.
  countries: List<Country>,
  resident_from: Date,
  resident_to: Date,
  min_resident_days: Size,

  // A publisher has the base, and more for each shortlisting in so many years before this one.
  base_entries: Count,
  entries_per_shortlisting: Count,
  lookback_years: Count,
}

pub Rules is Json
pub Rules is Row

// Rejects rules that no book could meet.
pub fn Rules.check(self) {
  error.check(@published_from <= @published_to, "published_to is before published_from.")
  error.check(@resident_from <= @resident_to, "resident_to is before resident_from.")
  error.check(not @countries.is_empty(), "countries is empty.")
  error.check(
    @min_resident_days <= time.days_between(@resident_from, @resident_to) + 1,
    "min_resident_days is more than the days from resident_from to resident_to.",
  )
}

pub fn Rules.is_closed(self, today: Date) -> Bool { today > @closes_on }
