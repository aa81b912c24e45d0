// What publishers and administrators are told before a year is decided.
import ../main { with_server }
import ./helpers/calls { add_imprint, add_publisher, admin, open_year, sell, shortlist }
import ./helpers/lists { Book, Period, edition }
import ./helpers/replies { outcomes }

with main

test "a publisher is told why each entry is refused, and the excess goes from the bottom" {
  with_server(() => {
    (alder, birch) = (add_publisher("Alder"), add_publisher("Birch"))
    (imprint, sold) = (add_imprint("Wren", alder), add_imprint("Lark", alder))
    sell(sold, "2027-03-31", birch)
    _ = shortlist(2026, imprint, "Smoke")
    open_year(2027)

    spring = Period { from: "2026-01-01", to: "2026-05-31" }
    alder.enter(2027, [
      Book("Moved").living([spring, spring]),
      Book("Salt"),
      Book("Sold").under(sold).dated("2027-04-01"),
      Book("Reissued").issued_as([edition("2026-09-01"), edition("2026-03-31")]),
      Book("SALT"),
      Book("Stone"),
      Book("Snow"),
    ])
    expect alder.outcomes(2027) == [
      "not_resident",
      "eligible",
      "imprint_not_owned published_too_late",
      "published_too_early",
      "duplicate",
      "eligible",
      "over_allowance",
    ]
    expect alder.client.get(alder.path(2027, "results")).contains("for 151 of the 183 days")
  })
}

test "an administrator sees where publishers' entries meet, and a publisher doesn't" {
  with_server(() => {
    (alder, birch) = (add_publisher("Alder"), add_publisher("Birch"))
    _ = (add_imprint("Wren", alder), add_imprint("Lark", birch))
    open_year(2027)
    alder.enter(2027, [Book("Salt")])
    birch.enter(2027, [Book("Salt"), Book("Snow")])

    expect birch.outcomes(2027) == ["eligible", "over_allowance"]
    review = admin().get("/years/2027/results")
    expect outcomes(review.json_at("publishers.0")) == ["eligible"]
    expect outcomes(review.json_at("publishers.1")) == ["duplicate", "eligible"]
    expect birch.client.get("/years/2027/results").status() == 403
  })
}
