// Works out which mentions are of the same book, and pools what they say about it.
import time { Date }
import ./marks { Mark }
import ./rules { Year }

pub type Fact = published(Date) | ruled_first_published(Date) | eligible_in(Year)

// Something that's known of whichever book has these marks.
pub data Mention { marks: List<Mark>, fact: Fact }

pub data Book {
  number: Size,
  earliest_edition: Date? = none,
  ruling: Date? = none,
  eligible_in: Year? = none,
}

pub fn Book.first_published(self) -> Date? { @ruling else @earliest_edition }

// Returns each mention's book. Two mentions are of one book if they share a mark, or if a chain of
// other mentions joins them, as one that lists both the hardback and a retitled paperback does.
pub fn identify(mentions: [Mention]) -> List<Book> {
  numbers = number_books(mentions)
  var books = List.filled_by(mentions.size, number => Book { number })
  for at, mention in mentions { books[numbers[at]].learn(mention.fact) }
  numbers.map(number => books[number])
}

fn Book.learn(edit self, fact: Fact) {
  match fact {
    :published(date) => @earliest_edition = min(@earliest_edition else date, date)
    :ruled_first_published(date) => @ruling = min(@ruling else date, date)
    :eligible_in(year) => @eligible_in = min(@eligible_in else year, year)
  }
}

// A book's number is the position of its first mention.
fn number_books(mentions: [Mention]) -> List<Size> {
  var unvisited = Map<Mark, List<Size>>()  // Each mark's mentions, until that mark is followed.
  for at, mention in mentions {
    for mark in mention.marks { unvisited.get_or_insert(mark, []).push(at) }
  }

  var numbers = List<Size?>.filled(mentions.size, none)
  for first in 0..mentions.size {
    var waiting: List<Size> = [first]
    while waiting.pop() is some(at) {
      if numbers[at] is not none { continue }
      numbers[at] = first
      for mark in mentions[at].marks {
        if unvisited.swap_remove(mark) is some(others) { waiting.append(others) }
      }
    }
  }

  numbers.map(number => number else panic("every mention was visited"))
}
