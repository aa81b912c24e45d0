// The record behind a refusal as `duplicate` or `already_eligible`, which is an eligible entry or a
// shortlisting of the same book.
import json { Json }
import ./record_order
import ./rules { Year }

// All that results show of a record. A shortlisting has an id, and an entry has a rank.
pub data SameAs { year: Year, shortlisting_id: Int? = none, rank: Int? = none, title: Text }
pub SameAs is Json

// Only an entry has a publisher.
pub data Source { publisher_id: Int?, shown: SameAs }

pub fn of_entry(year: Year, publisher_id: Int, rank: Int, title: Str) -> Source {
  Source { publisher_id, shown: SameAs { year, rank, title } }
}

pub fn of_shortlisting(year: Year, id: Int, title: Str) -> Source {
  Source { publisher_id: none, shown: SameAs { year, shortlisting_id: id, title } }
}

fn Source.sort_key(self) -> record_order.Key {
  record_order.key(@shown.year, @shown.shortlisting_id, @publisher_id, @shown.rank)
}

// Shortlistings are public, and an entry is private to its publisher.
pub fn Source.is_open_to(self, publisher_id: Int) -> Bool {
  @publisher_id is none or @publisher_id == publisher_id
}

// Keeps just the first record of each book and year, and each publisher's first, since entries and
// findings may join thousands. A key has a book's number, a year, and a publisher or none for all.
pub type Index { pub readonly firsts: Map<(Size, Year, Int?), Source> }
  claim every key, source in @firsts { key.1 == source.shown.year }

pub fn Index.new() -> Index { Index { firsts: Map() } }

pub fn Index.add(edit self, book: Size, source: Source) {
  claim every key, kept in @firsts {
    (old @firsts).get(key) == kept or (key.0 == book and kept == source)
  }

  for among in [none, source.publisher_id] {
    key = (book, source.shown.year, among)
    if @firsts.get(key) is some(first) and first.sort_key() <= source.sort_key() { continue }
    @firsts[key] = source
  }
}

// Returns the book's first record of that year, and then that publisher's first.
pub fn Index.find(self, book: Size, year: Year, publisher_id: Int) -> List<Source> {
  claim every source in result {
    source.shown.year == year and any key, kept in @firsts { key.0 == book and kept == source }
  }

  [none, some(publisher_id)].filter_map(among => @firsts.get((book, year, among)))
}
