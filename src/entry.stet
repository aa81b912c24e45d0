// What a publisher states about a book that it enters.
import json { Json }
import time { Date }
import ./books { Mention }
import ./isbn { Isbn }
import ./marks { Mark }
import ./residence { Period }
import ./wire { Name }

// An edition that has no ISBN still counts toward first publication.
pub data Edition { isbn: Isbn?, published_on: Date }
  // A decision saves this date in a column, and Postgres has no year 0.
  where published_on.year >= 1, "can't be published in the year 0"

pub Edition is Json { is_saved = true }

pub type Periods = List<Period> where it.size <= 200, "must have at most 200 periods"

pub data Author { name: Name, residence: Periods }
pub Author is Json { is_saved = true }

pub type Editions = List<Edition> where 1 <= it.size <= 100, "must have 1 to 100 editions"
pub type Authors = List<Author> where 1 <= it.size <= 20, "must have 1 to 20 authors"

pub data Entry is Json { title: Name, imprint_id: Int, editions: Editions, authors: Authors }

// Each mark is listed once.
pub fn Entry.marks(self) -> List<Mark> {
  var found = Set.of(marks.of_authors(@title, @authors.map(author => author.name[..])))
  for edition in @editions {
    if edition.isbn is some(number) { found.add(marks.of_isbn(number)) }
  }

  found.keys()
}

pub fn Entry.earliest_edition(self) -> Date {
  @editions.map(edition => edition.published_on).min() else panic("an entry has an edition")
}

pub fn Entry.mention(self) -> Mention {
  Mention { marks: @marks(), fact: :published(@earliest_edition()) }
}
