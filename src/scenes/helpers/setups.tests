// The states that scenes of several subjects start from.
import server/scenarios { day }
import ./calls { Publisher, add_imprint, add_publisher, decide, open_year, shortlist, skip }
import ./lists { Book, glass_road, isbn_a, isbn_b, retitled }

// Alder has entered Salt for 2027, which has closed.
pub fn closed_year() -> Publisher {
  alder = add_publisher("Alder")
  open_year(2027)
  alder.enter(2027, [Book("Salt").under(add_imprint("Wren", alder))])
  skip(day * 31)
  alder
}

// Returns Alder and Birch, whose imprints are 1 and 2. These years allow two entries each.
pub fn two_publishers(years: [Int]) -> (Publisher, Publisher) {
  (alder, birch) = (add_publisher("Alder"), add_publisher("Birch"))
  _ = (add_imprint("Wren", alder), add_imprint("Lark", birch))
  for year in years { open_year(year, base_entries: 2) }
  (alder, birch)
}

// In 2020, which is decided, Birch gave Tide the ISBN of Salt. Both are entered again for 2021.
pub fn wrongly_joined() -> (Publisher, Publisher) {
  (alder, birch) = two_publishers([2020, 2021, 2022])
  birch.by_admin().enter(2020, [Book("Salt", isbns: [isbn_a]), Book("Tide", "Al Roe", [isbn_a])])
  expect decide(2020).status() == 204 and birch.outcomes(2020) == ["eligible", "duplicate"]
  alder.by_admin().enter(2021, [Book("Tide", "Al Roe", [isbn_b])])
  birch.by_admin().enter(2021, [Book("Salt")])
  (alder, birch)
}

// The Glass Road was eligible in 2020, which is decided. Birch has entered it for 2021, retitled.
pub fn retitled_edition() -> Publisher {
  (alder, birch) = two_publishers([2020, 2021])
  alder.by_admin().enter(2020, [glass_road()])
  expect decide(2020).status() == 204
  birch.by_admin().enter(2021, [retitled(), Book("Tide", "Al Roe"), Book("Ember", "Bea Kim")])
  birch
}

// Smoke was shortlisted in 2017, and Smoke: Stories in 2018. Alder has entered The Smoke for 2020.
pub fn two_smokes() -> (Publisher, Publisher) {
  (alder, birch) = two_publishers([2020])
  _ = (shortlist(2017, 1, "Smoke", "Bo Day"), shortlist(2018, 2, "Smoke: Stories", "Bo Day"))
  alder.by_admin().enter(2020, [Book("The Smoke", "Bo Day")])
  (alder, birch)
}

pub fn tide_and(salt: Book) -> List<Book> { [Book("Tide", "Al Roe"), salt] }

// For 2020, Alder has ranked Tide and Salt, and Birch has dated Salt to 1990.
pub fn falsely_dated() -> (Publisher, Publisher) {
  (alder, birch) = two_publishers([2019, 2020])
  alder.by_admin().enter(2020, tide_and(Book("Salt")))
  birch.by_admin().enter(2020, [Book("Salt").under(1).dated("1990-01-01")])
  (alder, birch)
}
