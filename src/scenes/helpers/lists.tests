// The books that scenes enter, and the JSON of a list of them.
import json { Json }

// One that has no date is given 1 September of the year before the one that it's entered for.
pub data Edition is Json { isbn: Text? = none, published_on: Text? = none }

pub data Period is Json { country: Text = "GB", from: Text = "2000-01-01", to: Text? = none }

// Unless it's changed, it meets the usual rules of whichever year it's entered for.
pub data Book {
  title: Text,
  authors: List<Text>,
  editions: List<Edition>,
  residence: List<Period> = [Period {}],  // Of each author.
  imprint_id: Int? = none,                // If it's none, the imprint has its publisher's id.
}

// It has an edition for each ISBN, or else one without any.
pub fn Book.new(title: Str, author: Str = "Ann Lee", isbns: [Str] = []) -> Book {
  editions = isbns.map(number => Edition { isbn: number })
  Book {
    title,
    authors: [author],
    editions: if editions.is_empty() { [Edition {}] } else { editions },
  }
}

pub fn Book.written_by(take self, authors: [Str]) -> Book {
  Book { ..self, authors: authors.map(name => Text(name)) }
}

pub fn Book.living(take self, residence: [Period]) -> Book { Book { ..self, residence } }
pub fn Book.under(take self, imprint_id: Int) -> Book { Book { ..self, imprint_id } }
pub fn Book.issued_as(take self, editions: [Edition]) -> Book { Book { ..self, editions } }

pub fn Book.dated(self, published_on: Str) -> Book {
  @issued_as(@editions.map(one => Edition { ..copy one, published_on }))
}

pub const isbn_a: Str = "9780804429573"
pub const isbn_b: Str = "9780306406157"

// The date that suits 2027, and so any year that has its rules.
pub const autumn_2026: Str = "2026-09-01"

pub const hardback = Edition { isbn: isbn_a, published_on: autumn_2026 }
pub const paperback = Edition { isbn: isbn_b, published_on: "2027-09-01" }
pub const abroad: List<Period> = [Period { country: "FR" }]

pub fn edition(published_on: Str) -> Edition { Edition { published_on } }

pub fn duet() -> Book {
  Book("Duet", isbns: [isbn_a]).written_by(["Ed One", "Flo Two"])
}

pub fn glass_road() -> Book { Book("The Glass Road", "Mary Ash") }
pub fn retitled() -> Book { Book("Glass Road: A Novel", "Ash, Mary J.") }

// ## As the server reads them

data Author is Json { name: Text, residence: List<Period> }
data Entry is Json { title: Text, imprint_id: Int, editions: List<Edition>, authors: List<Author> }

pub fn list_json(books: [Book], year: Int, own_imprint: Int) -> Text {
  listed = books.map(book => Entry {
    title: book.title,
    imprint_id: book.imprint_id else own_imprint,
    editions: book.editions.map(one => {
      Edition { isbn: one.isbn, published_on: one.published_on else "{year - 1}-09-01" }
    }),
    authors: book.authors.map(name => Author { name, residence: book.residence }),
  })

  json.object().put("entries", listed).finish()
}
