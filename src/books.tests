import ./samples { date }

test "a chain of editions is one book, first published on its earliest date" {
  books = identify([
    Mention { marks: ["paperback"], fact: :published(date("2027-01-01")) },
    Mention { marks: ["another"], fact: :published(date("2020-01-01")) },
    Mention { marks: ["hardback"], fact: :published(date("2025-01-01")) },
    Mention { marks: ["hardback", "paperback"], fact: :eligible_in(2026) },
  ])
  joined = Book { number: 0, earliest_edition: date("2025-01-01"), eligible_in: 2026 }
  expect books == [joined, Book { number: 1, earliest_edition: date("2020-01-01") }, joined, joined]
}

type SmallMark = Int where 0 <= it <= 11

test "books are joined exactly when a chain of marks joins them" (
  pairs: List<(SmallMark, SmallMark)>,
) {
  mentions = pairs.map(((a, b)) => Mention { marks: ["{a}", "{b}"], fact: :eligible_in(2026) })
  books = identify(mentions)
  for i, pair in pairs {
    var reached = Set.of([pair.0])
    for _ in 0..12 {
      for (a, b) in pairs {
        if reached.has(a) or reached.has(b) { reached.extend([a, b]) }
      }
    }

    for j, other in pairs {
      expect (books[i].number == books[j].number) == reached.has(other.0)
    }
  }
}
