// Who may call each route.
import server/access_test { Customer }
import ../main { with_server }
import ./helpers/calls {
  Publisher, add_account, add_imprint, admin, decide, disregard, find_same, open_year, rule, sell,
  shortlist,
}
import ./helpers/lists { Book, hardback }
import ./helpers/setups { closed_year }

with main

// The admin's part of the set-up is shared by both customers.
fn with_prize(scene: fn()) {
  with_server(() => {
    open_year(2027)
    scene()
  })
}

fn set_up_publisher(name: Str) -> Customer {
  // The register is public, so only what's private has the customer's name in it.
  number = admin().get("/publishers").int_at("items.size") + 1
  id = admin().post("/publishers", "\{\"name\":\"House {number}\"}").int_at("id")
  publisher = Publisher { id, client: add_account(name, "publisher", id) }
  imprint = add_imprint("Imprint {number}", publisher)
  sell(imprint, "2020-01-01", publisher)
  _ = shortlist(2026, imprint, "Shortlisted {number}")
  _ = rule("Ruled {number}", "2026-09-01")
  _ = find_same(Book("A book by {name}", name), Book("Its paperback", name))

  books = [Book("A book by {name}", name).under(imprint).issued_as([hardback])]
  publisher.enter(2027, books)
  past = 2020 + number
  open_year(past)
  publisher.by_admin().enter(past, books)
  expect decide(past).status() == 204
  expect disregard(publisher.disregard_path(past, 1), "A slip by {name}").status() == 204
  for year in [past, 2027] {
    for what in ["entries", "allowance", "results"] {
      expect publisher.client.get(publisher.path(year, what)).status() == 200
    }
  }

  expect publisher.book(2027, 1).status() == 200
  _ = add_account("Judge {number}", "judge")

  Customer {
    people: [publisher.client],
    staff: [admin(), add_account("Clerk {number}", "admin")],
    staff_only: [
      "/accounts/*", "/rulings/*", "/years/:year/results", "/years/:year/eligible",
      "/years/:year/decision", "/disregards", "/findings/*", "/years/:year/lookalikes",
      "/years/:year/publishers/:publisher/entries/:rank/disregard",
      "/years/:year/publishers/:publisher/entries/:rank/book",
    ],
  }
}

// This finds each route by itself, including any that's added later, and fails if one publisher can
// see or change another's data.
test "each route keeps publishers apart" {
  set_time_limit(5m)
  access_test.run(with_prize, set_up_publisher, [
    :shared("/publishers"),
    :shared("/imprints/*"),
    :shared("/shortlistings/*"),
    :shared("/years"),
    :shared("/years/:year"),
    :shared_input("PUT /years/:year/publishers/:publisher/entries", "imprint_id"),
  ])
}

test "publishers and judges can't administer, and judges can't see entries" {
  with_server(() => {
    (alder, judge) = (closed_year(), add_account("Jo", "judge"))
    for (method, path) in [
      ("POST", "/publishers"),
      ("POST", "/accounts"),
      ("GET", "/accounts"),
      ("DELETE", "/accounts/1"),
      ("POST", "/imprints"),
      ("PUT", "/imprints/1"),
      ("PUT", "/imprints/1/sales/2027-01-01"),
      ("DELETE", "/imprints/1/sales/2027-01-01"),
      ("POST", "/shortlistings"),
      ("DELETE", "/shortlistings/1"),
      ("POST", "/rulings"),
      ("GET", "/rulings"),
      ("DELETE", "/rulings/1"),
      ("POST", "/findings"),
      ("GET", "/findings"),
      ("DELETE", "/findings/1"),
      ("GET", "/years/2027/lookalikes"),
      ("GET", "/years/2027/publishers/1/entries/1/book"),
      ("PUT", "/years/2027"),
      ("GET", "/years/2027/results"),
      ("POST", "/years/2027/decision"),
    ] {
      for client in [alder.client, judge] { expect client.call(method, path, "").status() == 403 }
    }

    expect judge.put(alder.path(2027, "entries"), alder.ranking(2027, [])).status() == 403
    for what in ["entries", "results"] { expect judge.get(alder.path(2027, what)).status() == 403 }
  })
}
