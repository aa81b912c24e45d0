// The records of an entry's book.
import ../main { with_server }
import ./helpers/calls { admin, decide, disregard, find_different, find_same, rule, shortlist }
import ./helpers/lists { Book, glass_road, isbn_a, retitled }
import ./helpers/replies { outcomes }
import ./helpers/setups { retitled_edition, two_publishers, two_smokes, wrongly_joined }

with main

pub const glass_road_record: Str =
  `{"year":2020,"publisher_id":1,"rank":1,"title":"The Glass Road",`
    + `"authors":["Mary Ash"],"isbns":[],"published_on":"2019-09-01","is_eligible":true}`

pub const smoke_records: Str =
  `{"year":2017,"shortlisting_id":1,"title":"Smoke","authors":["Bo Day"]},`
    + `{"year":2018,"shortlisting_id":2,"title":"Smoke: Stories","authors":["Bo Day"]}`

test "an entry's book has the records that a finding joins, until the year is decided" {
  with_server(() => {
    birch = retitled_edition()
    _ = find_same(glass_road(), retitled())
    expect birch.book(2021, 1).body
      == `{"records":[`
        + glass_road_record
        + `,`
        + `{"year":2021,"publisher_id":2,"rank":1,"title":"Glass Road: A Novel",`
        + `"authors":["Ash, Mary J."],"isbns":[],"published_on":"2020-09-01","is_eligible":false}],`
        + `"ruling_ids":[],"finding_ids":[1]}`
    expect birch.book(2021, 2).int_at("records.size") == 1 and birch.book(2022, 1).status() == 404

    expect decide(2021).status() == 204
    expect birch.book(2021, 1).status() == 409 and birch.book(2021, 1).text_at("code") == "decided"
    expect birch.book(2021, 4).status() == 404
  })
}

test "an entry's book shows whose date counted, and a finding of different doesn't part it" {
  with_server(() => {
    (alder, birch) = two_publishers([2020])
    (tide, ember) = (Book("Tide", "Al Roe", [isbn_a]), Book("Ember", "Bea Kim", [isbn_a]))
    alder.by_admin().enter(2020, [tide])
    birch.by_admin().enter(2020, [ember.dated("2001-09-01")])

    (review, book) = (admin().get("/years/2020/results"), alder.book(2020, 1))
    for at, published_on in ["2019-09-01", "2001-09-01"] {
      expect outcomes(review.json_at("publishers.{at}")) == ["published_too_early"]
      expect book.int_at("records.{at}.publisher_id") == at + 1
      expect book.text_at("records.{at}.published_on") == published_on
      expect book.json_at("records.{at}.isbns") == `["9780804429573"]`
    }

    expect book.int_at("records.size") == 2 and find_different(tide, ember).status() == 201
    expect admin().get("/years/2020/results").body == review.body
    expect alder.book(2020, 1).body == book.body

    _ = rule("Tide", "2019-09-01", "Al Roe")
    expect alder.book(2020, 1).json_at("ruling_ids") == "[1]"
    expect alder.book(2020, 1).json_at("records.0.is_eligible") == "true"
    expect outcomes(admin().get("/years/2020/results").json_at("publishers.1")) == ["duplicate"]
  })
}

test "an entry's book has other years' shortlistings, and not its own year's" {
  with_server(() => {
    (alder, _) = two_smokes()
    _ = shortlist(2020, 1, "The Smoke", "Bo Day")
    _ = find_same(Book("The Smoke", "Bo Day"), Book("Smoke: Stories", "Bo Day"))
    _ = find_same(Book("Smoke", "Bo Day"), Book("Smoke: Stories", "Bo Day"))
    book = alder.book(2020, 1)
    expect book.json_at("records").starts_with("[{smoke_records},")
    expect book.int_at("records.size") == 3 and book.json_at("finding_ids") == "[1,2]"
  })
}

test "an entry's book leaves out a disregarded entry, and whatever only that joined" {
  with_server(() => {
    (alder, birch) = wrongly_joined()
    expect alder.book(2021, 1).int_at("records.size") == 4
    _ = disregard(birch.disregard_path(2020, 2))
    expect alder.book(2021, 1).int_at("records.size") == 1
    expect birch.book(2021, 1).int_at("records.size") == 2
  })
}
