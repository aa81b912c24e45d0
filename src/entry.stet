// What a publisher states about a book that it enters.
import json { Json }
import time { Date }
import ./books { Mention }
import ./isbn { Isbn }
import ./marks { Mark }
import ./residence { Period }
import ./wire { Name }

// An edition that has no ISBN still counts toward first publication.
pub data Edition { isbn: Isbn?, published_on: Date }
  // A decision saves this date in a column, and Postgres has no year 0.
  where published_on.year >= 1, "can't be published in the year 0"

pub Edition is Json { is_saved = true }

// A placeholder says nothing of which book this is.
fn Edition.real_isbn(self) -> Isbn? {
  if @isbn is some(number) and not number.is_placeholder() { @isbn } else { none }
}

pub type Periods = List<Period> where it.size <= 200, "must have at most 200 periods"

pub data Author { name: Name, residence: Periods }
pub Author is Json { is_saved = true }

pub type Editions = List<Edition> where 1 <= it.size <= 100, "must have 1 to 100 editions"
pub type Authors = List<Author> where 1 <= it.size <= 20, "must have 1 to 20 authors"

pub data Entry is Json { title: Name, imprint_id: Int, editions: Editions, authors: Authors }

pub fn Entry.author_names(self) -> List<Text> { @authors.map(author => Text(author.name)) }
pub fn Entry.isbns(self) -> List<Text> { @editions.filter_map(edition => edition.isbn?.text()) }

// Each mark is listed once.
pub fn Entry.marks(self) -> List<Mark> {
  // It has one for its title with each author, one for each real ISBN, and no other.
  claim every author in @authors { result.has(marks.of_title(@title, author.name)) }
  claim every edition in @editions {
    if edition.real_isbn() is some(number) { result.has(marks.of_isbn(number)) }
  }

  claim every mark in result {
    (any author in @authors { mark == marks.of_title(@title, author.name) })
      or any edition in @editions {
        edition.real_isbn() is some(number) and mark == marks.of_isbn(number)
      }
  }

  by_author = marks.of_authors(@title, @authors.map(author => author.name[..]))
  var found = Set.of(by_author)
  for at, edition in @editions {
    invariant every author in @authors { found.has(marks.of_title(@title, author.name)) }
    invariant every done in @editions[..at] {
      if done.real_isbn() is some(number) { found.has(marks.of_isbn(number)) }
    }

    invariant every mark in found {
      (any author in @authors { mark == marks.of_title(@title, author.name) })
        or any other in @editions {
          other.real_isbn() is some(number) and mark == marks.of_isbn(number)
        }
    }

    if edition.real_isbn() is some(number) { found.add(marks.of_isbn(number)) }
  }

  found.keys()
}

pub fn Entry.earliest_edition(self) -> Date {
  claim every edition in @editions { result <= edition.published_on }
  claim any edition in @editions { result == edition.published_on }

  @editions.map(edition => edition.published_on).min() else panic("an entry has an edition")
}

pub fn Entry.mention(self) -> Mention {
  claim result.marks == @marks() and result.fact == :published(@earliest_edition())

  Mention { marks: @marks(), fact: :published(@earliest_edition()) }
}
