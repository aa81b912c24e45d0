// The record behind a refusal as `duplicate` or `already_eligible`, which is an eligible entry or a
// shortlisting of the same book.
import json { Json }
import ./rules { Year }

// All that results show of a record. A shortlisting has an id, and an entry has a rank.
pub data SameAs { year: Year, shortlisting_id: Int? = none, rank: Int? = none, title: Text }
pub SameAs is Json

// Only an entry has a publisher.
pub data Source { publisher_id: Int?, shown: SameAs }

pub fn of_entry(year: Year, publisher_id: Int, rank: Int, title: Str) -> Source {
  Source { publisher_id, shown: SameAs { year, rank, title } }
}

// Shortlistings are public, and an entry is private to its publisher.
pub fn Source.is_open_to(self, publisher_id: Int) -> Bool {
  @publisher_id is none or @publisher_id == publisher_id
}
