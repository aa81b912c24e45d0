// Works out which mentions are of the same book, and pools what they say about it.
part proofs/books

import time { Date }
import ./marks { Mark }
import ./rules { Year }
import ./sources { Source }

pub type Fact =
  | published(Date)
  | ruled_first_published(Date)
  | eligible_in(Year)
  | named  // It only says that these are one book's marks.

// Something that's known of whichever book has these marks. If that's a year in which it was
// eligible, `source` is the record that says so, unless the caller can't read it.
pub data Mention { marks: List<Mark>, fact: Fact, source: Source? = none }

pub fn named(marks: [Mark]) -> Mention { Mention { marks, fact: :named } }

pub data Book {
  number: Size,
  earliest_edition: Date? = none,
  ruling: Date? = none,
  eligible_in: Year? = none,
}

pub fn Book.first_published(self) -> Date? { @ruling else @earliest_edition }

// Returns each mention's book. Two mentions are of one book if they share a mark, or if a chain of
// other mentions joins them, as one that lists both the hardback and a retitled paperback does.
pub fn identify(mentions: [Mention]) -> List<Book> {
  claim result.size == mentions.size

  // Mentions that share a mark are of one book, and so are all those along a chain.
  claim every i, one in mentions {
    every j, other in mentions {
      if share_a_mark(one.marks, other.marks) { result[i] == result[j] }
    }
  }

  // No others are: a chain leads to each mention from the one whose position is its book's number.
  claim every at, book in result { is_chained(mentions, book.number, at) }

  // A book has the earliest date or year of each kind that its mentions give, and nothing else.
  claim every book in result {
    every at, mention in mentions {
      if result[at].number == book.number { book.takes_in(mention.fact) }
    }
  }

  claim every book in result {
    book.is_drawn_from(mentions, result.map(each => each.number))
  }

  numbers = number_books(mentions)
  var books = List.filled_by(mentions.size, number => Book { number })
  for at, mention in mentions {
    invariant every number, book in books {
      book.number == number and book.is_drawn_from(mentions, numbers)
    }

    invariant every done in 0..at { books[numbers[done]].takes_in(mentions[done].fact) }

    books[numbers[at]].learn(mention.fact)
  }

  found = numbers.map(number => books[number])
  prove found.map(each => each.number) == numbers
  found
}

// Returns every mark of the first mention's book.
pub fn marks_of_first(mentions: [Mention]) -> Set<Mark> {
  numbers = number_books(mentions)
  var found = Set<Mark>()
  for at, mention in mentions {
    if numbers[at] == numbers[0] { found.extend(mention.marks) }
  }

  found
}

// Returns the number of each asked mark's book. Two have one number if the mentions join them.
pub fn numbers_by_mark(asked: [Mark], take mentions: List<Mention>) -> Map<Mark, Size> {
  numbers = number_books(asked.map(mark => named([mark])) + mentions)
  var by_mark = Map<Mark, Size>()
  for at, mark in asked { by_mark[mark] = numbers[at] }
  by_mark
}

pub spec fn share_a_mark(a: [Mark], b: [Mark]) -> Bool {
  any mark in a { b.has(mark) }
}

// Positions of mentions, each of which shares a mark with the one before.
pub spec data Chain { steps: List<Int> }

spec fn is_chain(mentions: [Mention], steps: [Int], from: Int, to: Int) -> Bool {
  steps.size > 0
    and steps[0] == from
    and steps[steps.size - 1] == to
    and (every step in steps { 0 <= step < mentions.size })
    and every i in 1..steps.size {
      share_a_mark(mentions[steps[i - 1]].marks, mentions[steps[i]].marks)
    }
}

pub spec fn is_chained(mentions: [Mention], from: Int, to: Int) -> Bool {
  any chain: Chain { is_chain(mentions, chain.steps, from, to) }
}

pub spec fn Book.takes_in(self, fact: Fact) -> Bool {
  match fact {
    :published(date) => @earliest_edition is some(earliest) and earliest <= date
    :ruled_first_published(date) => @ruling is some(earliest) and earliest <= date
    :eligible_in(year) => @eligible_in is some(earliest) and earliest <= year
    :named => true
  }
}

// `numbers` has each mention's book.
pub spec fn Book.is_drawn_from(self, mentions: [Mention], numbers: [Size]) -> Bool {
  (if @earliest_edition is some(date) { is_stated(mentions, numbers, @number, :published(date)) })
    and (if @ruling is some(date) {
      is_stated(mentions, numbers, @number, :ruled_first_published(date))
    })
    and (if @eligible_in is some(year) {
      is_stated(mentions, numbers, @number, :eligible_in(year))
    })
}

spec fn is_stated(mentions: [Mention], numbers: [Size], number: Int, fact: Fact) -> Bool {
  any at, mention in mentions { numbers.get(at) == number and mention.fact == fact }
}

fn Book.learn(edit self, fact: Fact) {
  match fact {
    :published(date) => @earliest_edition = min(@earliest_edition else date, date)
    :ruled_first_published(date) => @ruling = min(@ruling else date, date)
    :eligible_in(year) => @eligible_in = min(@eligible_in else year, year)
    :named => {}
  }
}

// A book's number is the position of its first mention.
fn number_books(mentions: [Mention]) -> List<Size> {
  claim result.size == mentions.size
  claim every i, one in mentions {
    every j, other in mentions {
      if share_a_mark(one.marks, other.marks) { result[i] == result[j] }
    }
  }

  claim every at, number in result { number < mentions.size and is_chained(mentions, number, at) }

  var unvisited = index_by_mark(mentions)  // Each mark's mentions, until that mark is followed.
  var numbers = List<Size?>.filled(mentions.size, none)
  for first in 0..mentions.size {
    invariant is_followed(mentions, unvisited, numbers, [], first)

    if numbers[first] is not none { continue }
    var waiting: List<Size> = [first]
    proof chain_starts(mentions, first)
    while waiting.pop() is some(at) {
      // The search starts at `first`, so that mention is never left without a number.
      invariant numbers[first] is not none or waiting.has(first)
      invariant lists_mentions(unvisited, mentions)
      invariant is_followed(mentions, unvisited, numbers, waiting, first)

      // It never strays into another book.
      invariant every next in waiting { next < mentions.size and is_chained(mentions, first, next) }

      if numbers[at] is not none { continue }
      numbers[at] = first
      spec earlier = waiting
      follow(mentions, at, edit unvisited, edit waiting)
      prove every next in waiting {
        next < mentions.size and is_chained(mentions, first, next)
      } by {
        if not earlier.has(next) { chain_grows(mentions, first, at, next) }
      }
    }
  }

  numbers.map(number => number else panic("every mention was visited"))
}

fn index_by_mark(mentions: [Mention]) -> Map<Mark, List<Size>> {
  claim lists_mentions(result, mentions)
  claim every mention in mentions {
    every mark in mention.marks { result.has(mark) }
  }

  var index = Map<Mark, List<Size>>()
  for at, mention in mentions {
    invariant every mark, listed in index {
      every i in listed { i < mentions.size and mentions[i].marks.has(mark) }
    }

    invariant every i in 0..at {
      every mark in mentions[i].marks { index.get(mark) is some(listed) and listed.has(i) }
    }

    for k, mark in mention.marks {
      invariant every key, listed in index {
        every i in listed { i < mentions.size and mentions[i].marks.has(key) }
      }

      invariant every i in 0..at {
        every key in mentions[i].marks { index.get(key) is some(listed) and listed.has(i) }
      }

      invariant every key in mention.marks[..k] {
        index.get(key) is some(listed) and listed.has(at)
      }

      index.get_or_insert(mark, []).push(at)
    }
  }

  index
}

// Takes a mention's marks out of `unvisited`, and adds the mentions that have them to `waiting`.
fn follow(
  mentions: [Mention],
  at: Size,
  edit unvisited: Map<Mark, List<Size>>,
  edit waiting: List<Size>,
) {
  proved require at < mentions.size
  claim every key: Mark {
    unvisited.get(key) == if mentions[at].marks.has(key) { none } else { (old unvisited).get(key) }
  }

  claim every i: Size {
    waiting.has(i)
      == ((old waiting).has(i) or any key in mentions[at].marks {
        (old unvisited).get(key) is some(listed) and listed.has(i)
      })
  }

  for k, mark in mentions[at].marks {
    invariant every key: Mark {
      unvisited.get(key)
        == if mentions[at].marks[..k].has(key) { none } else { (old unvisited).get(key) }
    }

    invariant every i: Size {
      waiting.has(i)
        == ((old waiting).has(i) or any key in mentions[at].marks[..k] {
          (old unvisited).get(key) is some(listed) and listed.has(i)
        })
    }

    if unvisited.swap_remove(mark) is some(others) { waiting.append(others) }
  }
}
