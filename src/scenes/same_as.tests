// The record behind a refusal as `duplicate` or `already_eligible`.
import ../main { with_server }
import ./helpers/calls {
  Publisher, admin, decide, disregard, find_same, open_year, set_rules, shortlist, usual_rules,
}
import ./helpers/lists { Book, isbn_a, isbn_b }
import ./helpers/replies { explained }
import ./helpers/setups { two_publishers }

with main

fn salts() -> List<Book> {
  [
    Book("Salt").living([]),
    Book("SALT!"),
    Book("salt"),
    Book("Tide", "Al Roe"),
    Book("Ember", "Bea Kim"),
  ]
}

test "a duplicate names the entry that took its book, before and after the decision" {
  with_server(() => {
    (alder, _) = two_publishers([2020])
    alder.by_admin().enter(2020, salts())
    expected: List<Text> = [
      "not_resident",
      "eligible",
      `duplicate {"year":2020,"rank":2,"title":"SALT!"}`,
      "eligible",
      "over_allowance",
    ]
    expect alder.explained(2020) == expected
    expect decide(2020).status() == 204 and alder.explained(2020) == expected
  })
}

// In 2020, which is decided, Alder ranked Tide and then The Glass Road.
pub fn expect_winter_crossing_explained(alder: Publisher) {
  open_year(2021)
  alder.by_admin().enter(2021, [Book("Winter Crossing", "Mary Ash", [isbn_a])])
  expect alder.explained(2021)
    == [`already_eligible {"year":2020,"rank":2,"title":"The Glass Road"} published_too_early`]
}

test "a book that was eligible under another title is named" {
  with_server(() => {
    (alder, _) = two_publishers([2020])
    alder.by_admin()
      .enter(2020, [Book("Tide", "Al Roe"), Book("The Glass Road", "Mary Ash", [isbn_a])])
    expect decide(2020).status() == 204
    expect_winter_crossing_explained(alder)
  })
}

test "a shortlisting is named, and stays in the final results once it's removed" {
  with_server(() => {
    (alder, _) = two_publishers([2020])
    (smoke, stories) = (Book("Smoke", "Bo Day"), Book("Smoke: Stories", "Bo Day"))
    _ = shortlist(2017, 1, "Smoke", "Bo Day")
    alder.by_admin().enter(2020, [stories])
    expect alder.explained(2020) == ["eligible"]

    _ = find_same(smoke, stories)
    refused: Text = `already_eligible {"year":2017,"shortlisting_id":1,"title":"Smoke"}`
    expect alder.explained(2020) == [refused]
    expect decide(2020).status() == 204 and alder.explained(2020) == [refused]

    before = admin().get("/years/2020/results").body
    for path in ["/findings/1", "/shortlistings/1"] { expect admin().delete(path).status() == 204 }
    expect alder.explained(2020) == [refused] and admin().get("/years/2020/results").body == before
  })
}

test "the record is from the message's year, is never refused, and is a shortlisting by choice" {
  with_server(() => {
    (alder, _) = two_publishers([2019, 2020, 2021])
    alder.by_admin().enter(2019, [Book("North", "Gil Ray").dated("2019-09-01")])
    expect decide(2019).status() == 204 and alder.explained(2019) == ["published_too_late"]
    alder.by_admin().enter(2020, [Book("NORTH", "Gil Ray")])
    expect decide(2020).status() == 204 and alder.explained(2020) == ["eligible"]

    alder.by_admin().enter(2021, [Book("north", "Gil Ray")])
    expect alder.explained(2021)
      == [`already_eligible {"year":2020,"rank":1,"title":"NORTH"} published_too_early`]
    for year in [2020, 2018] {
      id = shortlist(year, 1, "North.", "Gil Ray").int_at("id")
      record = "\{\"year\":{year},\"shortlisting_id\":{id},\"title\":\"North.\"}"
      expect alder.explained(2021) == ["already_eligible {record} published_too_early"]
      expect alder.client.get(alder.path(2021, "results")).contains("was eligible in {year},")
      expect admin().delete("/shortlistings/{id}").status() == 204
    }
  })
}

test "of one year's records, shortlistings come first by id, and then entries by rank" {
  with_server(() => {
    (alder, _) = two_publishers([2020, 2021])
    alder.by_admin().enter(2020, [Book("Tide", "Al Roe"), Book("Salt")])
    expect decide(2020).status() == 204
    _ = find_same(Book("Salt"), Book("Tide", "Al Roe"))
    alder.by_admin().enter(2021, [Book("Salt")])
    expect alder.explained(2021)
      == [`already_eligible {"year":2020,"rank":1,"title":"Tide"} published_too_early`]

    for title in ["Snow", "Silk"] { _ = shortlist(2020, 2, title) }
    for title in ["Silk", "Snow"] { _ = find_same(Book("Salt"), Book(title)) }

    expect alder.explained(2021)
      == [`already_eligible {"year":2020,"shortlisting_id":1,"title":"Snow"} published_too_early`]
  })
}

test "an entry that only a disregarded one joined isn't named" {
  with_server(() => {
    (alder, _) = two_publishers([2020, 2021])
    (salt, tide) = (Book("Salt", isbns: [isbn_a]), Book("Tide", "Al Roe", [isbn_b]))
    alder.by_admin().enter(2020, [salt, tide])
    expect decide(2020).status() == 204
    set_rules(2022, usual_rules(2020))
    alder.by_admin().enter(2022, [Book("Both", "Cy Roe", [isbn_a, isbn_b])])
    expect decide(2022).status() == 204

    alder.by_admin().enter(2021, [Book("Tide", "Al Roe")])
    expect alder.explained(2021)
      == [`already_eligible {"year":2020,"rank":1,"title":"Salt"} published_too_early`]
    expect disregard(alder.disregard_path(2022, 1)).status() == 204
    expect alder.explained(2021)
      == [`already_eligible {"year":2020,"rank":2,"title":"Tide"} published_too_early`]
  })
}

// What the publisher is told, and then what the administrator is.
fn Publisher.both_explained(self, year: Int) -> (List<Text>, List<Text>) {
  own = @client.get(@path(year, "results")).body
  expect admin().get(@path(year, "results")).body == own
  review = admin().get("/years/{year}/results").json_at("publishers.{@id - 1}")
  (explained(own), explained(review))
}

test "only the administrator is told which of a rival's entries has the book" {
  with_server(() => {
    (alder, birch) = two_publishers([2020, 2021])
    brine = Book("Brine", "Cy Roe", [isbn_a])
    alder.by_admin().enter(2020, [Book("Salt", isbns: [isbn_a])])
    birch.by_admin().enter(2020, [brine])
    salt = `{"year":2020,"rank":1,"title":"Salt"}`
    expect birch.both_explained(2020) == (["eligible"], ["duplicate {salt}"])
    expect decide(2020).status() == 204
    expect birch.both_explained(2020) == (["duplicate"], ["duplicate {salt}"])

    birch.by_admin().enter(2021, [brine])
    for is_final in [false, true] {
      if is_final { expect decide(2021).status() == 204 }
      expect birch.both_explained(2021)
        == (
          ["already_eligible published_too_early"],
          ["already_eligible {salt} published_too_early"],
        )
    }
  })
}

test "a publisher is told of its own entry, even where a rival's comes first" {
  with_server(() => {
    (alder, birch) = two_publishers([2020, 2021])
    (salt, brine) = (Book("Salt"), Book("Brine"))
    alder.by_admin().enter(2020, [Book("Tide", "Al Roe"), salt])
    birch.by_admin().enter(2020, [brine])
    expect decide(2020).status() == 204
    _ = find_same(salt, brine)

    birch.by_admin().enter(2021, [salt])
    for is_final in [false, true] {
      if is_final { expect decide(2021).status() == 204 }
      expect birch.both_explained(2021)
        == (
          [`already_eligible {"year":2020,"rank":1,"title":"Brine"} published_too_early`],
          [`already_eligible {"year":2020,"rank":2,"title":"Salt"} published_too_early`],
        )
    }
  })
}
