// Findings that two names are of the same book, or of different ones.
import tasks
import ../main { with_server }
import ./helpers/calls {
  admin, decide, eligible_titles, find_different, find_same, finding, shortlist,
}
import ./helpers/lists { Book, glass_road, isbn_a, retitled }
import ./helpers/replies { links_named_by, outcomes }
import ./helpers/setups { retitled_edition, two_publishers, two_smokes }

with main

test "a pair of names has one finding, in either order and however it's typed" {
  with_server(() => {
    added = find_same(glass_road(), retitled())
    expect added.status() == 201 and added.body == `{"id":1}`
    for repeat in [
      find_same(glass_road(), retitled()),
      find_different(retitled(), Book("The Glass Road", "MARY ASH")),
    ] {
      expect repeat.status() == 409 and repeat.text_at("code") == "already_found"
    }

    expect admin().delete("/findings/1").status() == 204
    expect admin().delete("/findings/1").status() == 404
    expect find_different(retitled(), glass_road()).status() == 201
  })
}

test "a finding needs two names, a verdict and a reason" {
  with_server(() => {
    (salt, tide) = (Book("Salt"), Book("Tide", "Al Roe"))
    for wrong in [
      finding(salt, Book("SALT!", "ann lee"), same: true),
      finding(salt, salt, same: false),
      finding(salt, Book(" ", "Al Roe"), same: true),
      finding(salt, tide, same: true, reason: ""),
      finding(salt, tide, same: true, reason: "é".repeat(301)),
      finding(salt, tide, same: true).replace(`"same":true,`, ""),
    ] {
      expect admin().post("/findings", wrong).status() == 400
    }

    expect admin().post("/findings", finding(salt, tide, true, "é".repeat(300))).status() == 201
  })
}

test "findings are listed by id, a page at a time" {
  with_server(() => {
    _ = find_same(glass_road(), retitled())
    _ = find_different(glass_road(), Book("Glass", "Bo Ash"))
    page = admin().get("/findings?limit=1")
    expect page.json_at("items")
      == `[{"id":1,"first":{"title":"The Glass Road","author":"Mary Ash"},`
        + `"second":{"title":"Glass Road: A Novel","author":"Ash, Mary J."},`
        + `"same":true,"reason":"Asked the author"}]`
    rest = admin().get("/findings?after={page.text_at("next")}")
    expect rest.int_at("items.size") == 1 and rest.json_at("items.0.same") == "false"
  })
}

test "of two findings on one pair that are sent at once, one is taken" {
  with_server(() => {
    names = [glass_road(), retitled()]
    statuses = simulate(only: [], () => {
      tasks.map_index(2, at => find_same(names[at], names[1 - at]).status())
    })

    expect statuses.sorted() == [201, 409]
  })
}

// ## What a finding of "same" joins

test "a finding of same joins a retitled edition to its book, and changes no decided year" {
  with_server(() => {
    birch = retitled_edition()
    apart: List<Text> = ["eligible", "eligible", "over_allowance"]
    expect birch.outcomes(2021) == apart
    _ = find_same(glass_road(), retitled())
    own = birch.client.get(birch.path(2021, "results"))
    expect outcomes(own.body) == ["already_eligible published_too_early", "eligible", "eligible"]
    expect own.text_at("entries.0.first_published") == "2019-09-01"
    alders = `,"same_as":{"year":2020,"rank":1,"title":"The Glass Road"}`
    expect admin().get("/years/2021/results").json_at("publishers.1")
      == own.body.replace(`can be again."`, `can be again."` + alders)

    expect admin().delete("/findings/1").status() == 204 and birch.outcomes(2021) == apart
    _ = find_same(glass_road(), retitled())
    expect decide(2021).status() == 204 and eligible_titles(2021) == ["Ember", "Tide"]

    decided = [
      "/years/2020/results", "/years/2020/eligible", "/years/2021/results", "/years/2021/eligible",
    ]
    before = decided.map(path => admin().get(path).body)
    expect admin().delete("/findings/2").status() == 204
    expect find_same(Book("Tide", "Al Roe"), glass_road()).status() == 201
    expect decided.map(path => admin().get(path).body) == before
  })
}

test "a finding that joins two publishers' entries doesn't show in their own results" {
  with_server(() => {
    (alder, birch) = two_publishers([2020])
    (salt, novel) = (Book("Salt"), Book("Salt: A Novel"))
    alder.by_admin().enter(2020, [salt])
    birch.by_admin().enter(2020, [novel])
    before = birch.client.get(birch.path(2020, "results")).body
    _ = find_same(salt, novel)

    review = admin().get("/years/2020/results")
    expect outcomes(review.json_at("publishers.0")) == ["eligible"]
    expect outcomes(review.json_at("publishers.1")) == ["duplicate"]
    expect birch.client.get(birch.path(2020, "results")).body == before
    expect outcomes(before) == ["eligible"]
    expect decide(2020).status() == 204 and eligible_titles(2020) == ["Salt"]
  })
}

test "findings join an entry to a shortlisting, and shortlistings to each other" {
  with_server(() => {
    (alder, birch) = two_smokes()
    _ = find_same(Book("The Smoke", "Bo Day"), Book("Smoke", "Bo Day"))
    expect alder.outcomes(2020) == ["already_eligible"]
    expect alder.client.get(alder.path(2020, "results")).contains("eligible in 2017")

    _ = find_same(Book("Smoke", "Bo Day"), Book("Smoke: Stories", "Bo Day"))
    expect links_named_by(decide(2020)) == ["finding 2"]
    expect admin().delete("/shortlistings/2").status() == 204 and decide(2020).status() == 204
    expect (alder.allowance(2020), birch.allowance(2020)) == (3, 2)
    expect shortlist(2018, 2, "Smoke: Stories", "Bo Day").text_at("code") == "already_shortlisted"
  })
}

test "a chain runs through findings and decided years' entries in turn" {
  with_server(() => {
    (alder, birch) = two_publishers([2019, 2020])
    alder.by_admin()
      .enter(2019, [Book("East", "Al Roe", [isbn_a]), Book("West", "Kit Orr", [isbn_a])])
    expect decide(2019).status() == 204
    _ = (shortlist(2017, 1, "North", "Gil Ray"), shortlist(2018, 2, "South", "Hal Ito"))
    _ = find_same(Book("West", "Kit Orr"), Book("South", "Hal Ito"))
    _ = find_same(Book("North", "Gil Ray"), Book("Nord", "Gil Ray"))
    _ = find_same(Book("East", "Al Roe"), Book("Nord", "Gil Ray"))

    birch.by_admin().enter(2020, [Book("North", "Gil Ray")])
    expect birch.outcomes(2020) == ["already_eligible published_too_early"]
    expect decide(2020).text_at("error")
      == "The records show shortlistings 1 and 2 as one book. Remove one, or mend, disregard or "
        + "remove a link between them: finding 2; finding 3; year 2019, publisher 1, rank 1; "
        + "year 2019, publisher 1, rank 2; finding 1."
  })
}

test "a chain of more findings than are read at once counts from end to end" {
  with_server(() => {
    birch = retitled_edition()
    names = [glass_road()] + List.filled_by(100, n => Book("Link {n}", "Mary Ash")) + [retitled()]
    for at in 1..names.size { expect find_same(names[at - 1], names[at]).status() == 201 }
    expect birch.outcomes(2021)[0] == "already_eligible published_too_early"
    expect find_same(names[101], names[100]).text_at("code") == "already_found"
  })
}
