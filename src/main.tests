// These tests run the real server, as main.fakes says.
import server/access_test { Customer }
import server/two_worlds
import ./scenes/helpers/calls {
  Publisher, Rules, add_account, add_imprint, admin, decide, disregard, find_same, open_year, rule,
  sell, set_rules, shortlist, usual_rules,
}
import ./scenes/helpers/lists {
  Book, Period, abroad, autumn_2026, edition, hardback, isbn_a, paperback,
}
import ./scenes/helpers/setups { closed_year, two_publishers }

with main

// ## Who may do what

// The admin's part of the set-up is shared by both customers.
fn with_prize(scene: fn()) {
  with_server(() => {
    open_year(2027)
    scene()
  })
}

fn set_up_publisher(name: Str) -> Customer {
  // The register is public, so only what's private has the customer's name in it.
  number = admin().get("/publishers").int_at("items.size") + 1
  id = admin().post("/publishers", "\{\"name\":\"House {number}\"}").int_at("id")
  publisher = Publisher { id, client: add_account(name, "publisher", id) }
  imprint = add_imprint("Imprint {number}", publisher)
  sell(imprint, "2020-01-01", publisher)
  _ = shortlist(2026, imprint, "Shortlisted {number}")
  _ = rule("Ruled {number}", "2026-09-01")
  _ = find_same(Book("A book by {name}", name), Book("Its paperback", name))

  books = [Book("A book by {name}", name).under(imprint).issued_as([hardback])]
  publisher.enter(2027, books)
  past = 2020 + number
  open_year(past)
  publisher.by_admin().enter(past, books)
  expect decide(past).status() == 204
  expect disregard(publisher.disregard_path(past, 1), "A slip by {name}").status() == 204
  for year in [past, 2027] {
    for what in ["entries", "allowance", "results"] {
      expect publisher.client.get(publisher.path(year, what)).status() == 200
    }
  }

  expect publisher.book(2027, 1).status() == 200
  _ = add_account("Judge {number}", "judge")

  Customer {
    people: [publisher.client],
    staff: [admin(), add_account("Clerk {number}", "admin")],
    staff_only: [
      "/accounts/*", "/rulings/*", "/years/:year/results", "/years/:year/eligible",
      "/years/:year/decision", "/disregards", "/findings/*", "/years/:year/lookalikes",
      "/years/:year/publishers/:publisher/entries/:rank/disregard",
      "/years/:year/publishers/:publisher/entries/:rank/book",
    ],
  }
}

// This finds each route by itself, including any that's added later, and fails if one publisher can
// see or change another's data.
test "each route keeps publishers apart" {
  set_time_limit(5m)
  access_test.run(with_prize, set_up_publisher, [
    :shared("/publishers"),
    :shared("/imprints/*"),
    :shared("/shortlistings/*"),
    :shared("/years"),
    :shared("/years/:year"),
    :shared_input("PUT /years/:year/publishers/:publisher/entries", "imprint_id"),
  ])
}

test "publishers and judges can't administer, and judges can't see entries" {
  with_server(() => {
    (alder, judge) = (closed_year(), add_account("Jo", "judge"))
    for (method, path) in [
      ("POST", "/publishers"),
      ("POST", "/accounts"),
      ("GET", "/accounts"),
      ("DELETE", "/accounts/1"),
      ("POST", "/imprints"),
      ("PUT", "/imprints/1"),
      ("PUT", "/imprints/1/sales/2027-01-01"),
      ("DELETE", "/imprints/1/sales/2027-01-01"),
      ("POST", "/shortlistings"),
      ("DELETE", "/shortlistings/1"),
      ("POST", "/rulings"),
      ("GET", "/rulings"),
      ("DELETE", "/rulings/1"),
      ("POST", "/findings"),
      ("GET", "/findings"),
      ("DELETE", "/findings/1"),
      ("GET", "/years/2027/lookalikes"),
      ("GET", "/years/2027/publishers/1/entries/1/book"),
      ("PUT", "/years/2027"),
      ("GET", "/years/2027/results"),
      ("POST", "/years/2027/decision"),
    ] {
      for client in [alder.client, judge] { expect client.call(method, path, "").status() == 403 }
    }

    expect judge.put(alder.path(2027, "entries"), alder.ranking(2027, [])).status() == 403
    for what in ["entries", "results"] { expect judge.get(alder.path(2027, what)).status() == 403 }
  })
}

// ## What a rival's list gives away
// NOTES.md says how much may show. Each two_worlds test changes everything else about Birch's list,
// and fails if any route then answers an outsider differently.

// Returns Alder and Birch, whose imprints are 1 and 2. 2027 has closed, and allows two entries
// each. In it and in 2028, Alder has entered Salt, Stone and Snow. If Salt's author is abroad in
// 2027, a rival's early date for it doesn't hold up the decision.
fn rivals(is_salt_abroad: Bool = false) -> (Publisher, Publisher) {
  (alder, birch) = two_publishers([])
  for year in [2027, 2028] {
    set_rules(year, Rules { ..usual_rules(2027), closes_on: "2027-02-28", base_entries: 2 })
    salt = if is_salt_abroad and year == 2027 { Book("Salt").living(abroad) } else { Book("Salt") }
    books = [salt, Book("Stone", isbns: [isbn_a]), Book("Snow")]
    alder.by_admin().enter(year, books.map(book => book.dated(autumn_2026)))
  }

  (alder, birch)
}

const old_edition = edition("2025-05-05")

// It takes Stone from Alder, and gives Salt an earlier date.
fn rival_list() -> List<Book> {
  [Book("Stone"), Book("Salt").issued_as([old_edition]), Book("Silk")]
}

test "until the decision, nothing of a rival's list shows, even where it has the same books" {
  set_time_limit(5m)
  two_worlds.run(with_server, worlds => {
    (alder, birch) = rivals()
    outsiders = [alder.client, add_account("Jo", "judge")]
    _ = worlds.secretly(
      birch.client,
      outsiders,
      () => birch.by_admin().try_to_enter(2027, rival_list()),
    )
  })
}

test "after the decision, a shared book shows its first date, and that another entry took it" {
  with_server(() => {
    (alder, birch) = rivals(is_salt_abroad: true)
    birch.by_admin().enter(2027, rival_list())
    expect decide(2027).status() == 204

    expect alder.client.get(alder.path(2027, "results")).body
      == `{"publisher_id":1,"is_final":true,`
        + `"allowance":{"total":2,"base":2,"extra":0,"shortlistings":[]},"entries":[`
        + `{"rank":1,"title":"Salt","first_published":"2025-05-05","is_eligible":false,`
        + `"reasons":[{"code":"published_too_early","message":`
        + `"The book was first published on 2025-05-05, which is before 2026-04-01."},`
        + `{"code":"not_resident","message":"Ann Lee is resident for 0 of the 183 days needed `
        + `between 2026-01-01 and 2026-12-31."}]},`
        + `{"rank":2,"title":"Stone","first_published":"2026-09-01","is_eligible":false,`
        + `"reasons":[{"code":"duplicate","message":`
        + `"Another entry of the same book is eligible this year."}]},`
        + `{"rank":3,"title":"Snow","first_published":"2026-09-01","is_eligible":true,`
        + `"reasons":[]}]}`
    expect alder.outcomes(2028)[..2] == ["published_too_early", "already_eligible"]
  })
}

test "after the decision, nothing else of a rival's list shows, in that year or a later one" {
  set_time_limit(5m)
  two_worlds.run(with_server, worlds => {
    (alder, birch) = rivals(is_salt_abroad: true)

    // This also takes Stone and dates Salt, but with other titles, authors, editions and ranks.
    other_list = [
      Book("Rock", "Cy Roe").issued_as([hardback, paperback]),
      Book("Sand").living(abroad),
      Book("Snow").under(1).dated("2026-12-01"),
      Book("SALT!")
        .under(1)
        .written_by(["Bo Day", "Ann Lee"])
        .issued_as([edition("2025-06-06"), old_edition])
        .living(abroad),
    ]
    _ = worlds.secretly_either(
      birch.client,
      [alder.client],
      () => birch.by_admin().try_to_enter(2027, rival_list()),
      () => birch.by_admin().try_to_enter(2027, other_list),
    )
    expect decide(2027).status() == 204
  })
}

test "judges can't tell a ranking, a residence or a refused entry" {
  set_time_limit(5m)
  two_worlds.run(with_server, worlds => {
    (_, birch) = rivals()
    (silk, sand) = (Book("Silk"), Book("Sand"))
    other_list = [
      Book("Slate").living(abroad),
      sand.living([Period { country: "IE", from: "2026-02-02" }]),
      silk,
      Book("Sleet"),
    ]
    _ = worlds.secretly_either(
      birch.client,
      [add_account("Jo", "judge")],
      () => birch.by_admin().try_to_enter(2027, [silk, sand]),
      () => birch.by_admin().try_to_enter(2027, other_list),
    )
    expect decide(2027).status() == 204
  })
}
