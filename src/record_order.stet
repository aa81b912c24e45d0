// The order of records, both where they're listed and where `same_as` names the first of several.
import ./rules { Year }

pub type Key = (Int, Int, Int, Int)

// They go by year. Ids start at 1, so a year's shortlistings come first, by id, and then its
// entries, by publisher and rank.
pub fn key(year: Year, shortlisting_id: Int?, publisher_id: Int?, rank: Int?) -> Key {
  (year, publisher_id else 0, rank else 0, shortlisting_id else 0)
}
