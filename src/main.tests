// These tests run the real server, as main.fakes says.
import json
import random { Rng }
import sql
import tasks
import server/access_test { Customer }
import server/scenarios { Reply, set_peer, wait }
import server/test_db
import server/two_worlds
import ./assessment
import ./likeness
import ./model { Draft, Finding, Judged, Names, Record }
import ./scenes/helpers/calls {
  Publisher, Rules, add_account, add_imprint, add_publisher, admin, alike_titles, decide, disregard,
  eligible_titles, find_different, find_same, finding, lookalikes_in, open_overlapping_year,
  open_year, refusal_of, rule, sell, set_rules, shortlist, skip, try_to_set_rules, usual_rules,
}
import ./scenes/helpers/lists {
  Book, Period, abroad, autumn_2026, edition, glass_road, hardback, isbn_a, isbn_b, paperback,
  retitled,
}
import ./scenes/helpers/replies {
  dispute_named_by, explained, links_named_by, numbers_in, outcomes,
}
import ./scenes/helpers/setups {
  closed_year, falsely_dated, retitled_edition, tide_and, two_publishers, two_smokes,
  wrongly_joined,
}

with main

// ## Decisions

test "a correction that races two decisions is either in the results or refused" {
  with_server(() => {
    alder = closed_year()
    statuses = simulate(only: [], () => tasks.map_index(3, at => {
      if at > 0 { return decide(2027).status() }
      alder.by_admin().try_to_enter(2027, [Book("Stone")]).status()
    }))

    expect statuses[1..].sorted() == [204, 409] and statuses[0] is 204 | 409
    title = if statuses[0] == 204 { "Stone" } else { "Salt" }
    expect eligible_titles(2027) == [title]
    expect admin().get(alder.path(2027, "entries")).text_at("entries.0.title") == title
  })
}

// ## Books that come back

// 2026 was decided by a build that told ø from o, and ł from l. Its marks stand for that build's.
const decided_by_first_build: Sql = """
  insert into publisher (name) values ('Alder');
  insert into imprint (name, first_owner_id) values ('Wren', 1);
  insert into prize_year values
    (2026, '2026-03-31', '2025-04-01', '2027-03-31', '\{GB}', '2025-01-01', '2025-12-31', 0, 9, 1, 3);
  insert into entry (year, publisher_id, rank, title, imprint_id, editions, authors)
    select 2026, 1, rank, title, 1, jsonb_build_array(jsonb_build_object('published_on', day)),
      jsonb_build_array(jsonb_build_object('name', name, 'residence', '[]'::jsonb))
    from (values
      (1, 'Snow', 'Jo Nesbø', '2026-09-01'), (2, 'Solaris', 'Stanisław Lem', '1961-01-01'),
      (3, 'Twice', 'Jo Nesbø', '2026-09-01'), (4, 'Twice', 'Jo Nesbo', '2026-09-01')
    ) stated (rank, title, name, day);
  insert into entry_mark
    select 'older ' || id, id, (editions->0->>'published_on')::date, case when rank <> 2 then 2026 end
    from entry;
  update prize_year set is_decided = true;
  insert into shortlisting (year, imprint_id, title, author, mark)
    values (2015, 1, 'Classic', 'Jo Nesbø', 'older');
  insert into ruling (title, author, first_published, mark)
    values ('Ruled', 'Jo Nesbø', '1999-01-01', 'older')
  """

test "what an older build recorded is recognized under either spelling" {
  with_upgrade_from(:first, [decided_by_first_build], () => {
    alder = Publisher { id: 1, client: add_account("Alder", "publisher", 1) }
    open_year(2027)
    for (nesbo, lem) in [("Jo Nesbø", "Stanisław Lem"), ("Jo Nesbo", "Stanislaw Lem")] {
      alder.enter(2027, [
        Book("Snow", nesbo),
        Book("Solaris", lem),
        Book("Twice", nesbo),
        Book("Classic", nesbo),
        Book("Ruled", nesbo),
      ])
      expect alder.outcomes(2027) == [
        "already_eligible",
        "published_too_early",
        "already_eligible",
        "already_eligible",
        "published_too_early",
      ]
      expect shortlist(2016, 1, "Classic", nesbo).text_at("code") == "already_shortlisted"
      expect rule("Ruled", "2026-09-01", nesbo).text_at("code") == "already_ruled"
      skip(1m)
    }

    late: sql.Statement = "insert into entry_mark values ('another', 1, '2026-09-01', null)"
    expect refusal_of([late])?.contains("decided_year_is_closed") == true
  })
}

// ## Placeholder ISBNs

// The older build also knew Snow and Solaris by one placeholder.
const stored_placeholders: Sql = """
  alter table entry_mark disable trigger no_late_insert;
  insert into entry_mark
    select 'isbn:9780000000002', entry_id, published_on, eligible_in from entry_mark
    where entry_id <= 2
  """

test "a placeholder ISBN that an older build stored joins no books" {
  with_upgrade_from(:first, [decided_by_first_build, stored_placeholders], () => {
    alder = Publisher { id: 1, client: add_account("Alder", "publisher", 1) }
    open_year(2027)
    alder.by_admin()
      .enter(2027, [Book("Gale", "Di Fox", ["0000000000"]), Book("Solaris", "Stanisław Lem")])
    expect alder.outcomes(2027) == ["eligible", "published_too_early"]
    expect shortlist(2026, 1, "Snow", "Jo Nesbø").status() == 201
    expect shortlist(1962, 1, "Solaris", "Stanisław Lem").status() == 201
  })
}

// ## An entry's book

const glass_road_record: Str = `{"year":2020,"publisher_id":1,"rank":1,"title":"The Glass Road",`
  + `"authors":["Mary Ash"],"isbns":[],"published_on":"2019-09-01","is_eligible":true}`

const smoke_records: Str = `{"year":2017,"shortlisting_id":1,"title":"Smoke","authors":["Bo Day"]},`
  + `{"year":2018,"shortlisting_id":2,"title":"Smoke: Stories","authors":["Bo Day"]}`

test "an entry's book has the records that a finding joins, until the year is decided" {
  with_server(() => {
    birch = retitled_edition()
    _ = find_same(glass_road(), retitled())
    expect birch.book(2021, 1).body
      == `{"records":[`
        + glass_road_record
        + `,`
        + `{"year":2021,"publisher_id":2,"rank":1,"title":"Glass Road: A Novel",`
        + `"authors":["Ash, Mary J."],"isbns":[],"published_on":"2020-09-01","is_eligible":false}],`
        + `"ruling_ids":[],"finding_ids":[1]}`
    expect birch.book(2021, 2).int_at("records.size") == 1 and birch.book(2022, 1).status() == 404

    expect decide(2021).status() == 204
    expect birch.book(2021, 1).status() == 409 and birch.book(2021, 1).text_at("code") == "decided"
    expect birch.book(2021, 4).status() == 404
  })
}

test "an entry's book shows whose date counted, and a finding of different doesn't part it" {
  with_server(() => {
    (alder, birch) = two_publishers([2020])
    (tide, ember) = (Book("Tide", "Al Roe", [isbn_a]), Book("Ember", "Bea Kim", [isbn_a]))
    alder.by_admin().enter(2020, [tide])
    birch.by_admin().enter(2020, [ember.dated("2001-09-01")])

    (review, book) = (admin().get("/years/2020/results"), alder.book(2020, 1))
    for at, published_on in ["2019-09-01", "2001-09-01"] {
      expect outcomes(review.json_at("publishers.{at}")) == ["published_too_early"]
      expect book.int_at("records.{at}.publisher_id") == at + 1
      expect book.text_at("records.{at}.published_on") == published_on
      expect book.json_at("records.{at}.isbns") == `["9780804429573"]`
    }

    expect book.int_at("records.size") == 2 and find_different(tide, ember).status() == 201
    expect admin().get("/years/2020/results").body == review.body
    expect alder.book(2020, 1).body == book.body

    _ = rule("Tide", "2019-09-01", "Al Roe")
    expect alder.book(2020, 1).json_at("ruling_ids") == "[1]"
    expect alder.book(2020, 1).json_at("records.0.is_eligible") == "true"
    expect outcomes(admin().get("/years/2020/results").json_at("publishers.1")) == ["duplicate"]
  })
}

test "an entry's book has other years' shortlistings, and not its own year's" {
  with_server(() => {
    (alder, _) = two_smokes()
    _ = shortlist(2020, 1, "The Smoke", "Bo Day")
    _ = find_same(Book("The Smoke", "Bo Day"), Book("Smoke: Stories", "Bo Day"))
    _ = find_same(Book("Smoke", "Bo Day"), Book("Smoke: Stories", "Bo Day"))
    book = alder.book(2020, 1)
    expect book.json_at("records").starts_with("[{smoke_records},")
    expect book.int_at("records.size") == 3 and book.json_at("finding_ids") == "[1,2]"
  })
}

test "an entry's book leaves out a disregarded entry, and whatever only that joined" {
  with_server(() => {
    (alder, birch) = wrongly_joined()
    expect alder.book(2021, 1).int_at("records.size") == 4
    _ = disregard(birch.disregard_path(2020, 2))
    expect alder.book(2021, 1).int_at("records.size") == 1
    expect birch.book(2021, 1).int_at("records.size") == 2
  })
}

// ## Lookalikes

// The build before findings decided 2020, with The Glass Road eligible.
const decided_before_findings: Sql = """
  insert into publisher (name) values ('Alder'), ('Birch');
  insert into imprint (name, first_owner_id) values ('Wren', 1), ('Lark', 2);
  insert into prize_year values
    (2020, '2020-03-31', '2019-04-01', '2020-03-31', '\{GB}', '2019-01-01', '2019-12-31', 0, 2, 1, 5);
  insert into entry (year, publisher_id, rank, title, imprint_id, editions, authors) values
    (2020, 1, 1, 'The Glass Road', 1, '[\{"published_on": "2019-09-01"}]',
      '[\{"name": "Mary Ash", "residence": []}]');
  do $$ begin
    insert into eligible_book
      values (1, 2020, 'The Glass Road', '\{Mary Ash}', 'Wren', '\{}', '2019-09-01');
    insert into entry_mark values
      ('title:cc68a689277d2739626c45c4d9a373c4:cba64cb6ce752273568eda44df87c640', 1, '2019-09-01', 2020);
    update prize_year set is_decided = true;
  end $$
  """

test "an upgrade adds the short titles of decided years, and then closes them again" {
  with_upgrade_from(:before_findings, [decided_before_findings], () => {
    expect test_db.rows("select short_title from short_title")
      == [[some(likeness.short_title("Glass Road"))]]
    late: sql.Statement = "insert into short_title values ('another', 1)"
    expect refusal_of([late])?.contains("decided_year_is_closed") == true
  })
}

// Birch has entered the retitled Glass Road for 2021.
fn expect_retitling_caught() {
  listed = `{"entries":[{"publisher_id":2,"rank":1,"title":"Glass Road: A Novel","like":[`
    + glass_road_record
    + `]}]}`
  expect lookalikes_in(2021).body == listed
  before = admin().get("/years/2021/results").body
  refusal = decide(2021)
  expect refusal.status() == 409 and refusal.text_at("code") == "lookalikes"
  expect admin().get("/years/2021/results").body == before

  expect find_same(glass_road(), retitled()).status() == 201 and alike_titles(2021) == []
  expect admin().delete("/findings/1").status() == 204 and lookalikes_in(2021).body == listed
  expect find_same(glass_road(), retitled()).status() == 201
  expect decide(2021).status() == 204 and eligible_titles(2021) == ["Ember", "Tide"]
  expect lookalikes_in(2021).status() == 409 and lookalikes_in(2021).text_at("code") == "decided"
  expect lookalikes_in(2022).status() == 404
}

test "a retitled edition holds up the decision until a finding settles it" {
  with_server(() => {
    _ = retitled_edition()
    expect_retitling_caught()
  })
}

test "a retitled edition of a book that an older build took holds up the decision" {
  with_upgrade_from(:before_findings, [decided_before_findings], () => {
    open_year(2021, base_entries: 2)
    birch = Publisher { id: 2, client: add_account("Birch", "publisher", 2) }
    birch.by_admin().enter(2021, [retitled(), Book("Tide", "Al Roe"), Book("Ember", "Bea Kim")])
    expect_retitling_caught()
  })
}

test "one finding of different settles both entries, under any of their authors" {
  with_server(() => {
    (alder, birch) = two_publishers([2020])
    sagas: List<Text> = ["Saga: Dawn", "Saga: Dusk"]
    alder.by_admin().enter(2020, sagas.map(title => Book(title).written_by(["Ed One", "Flo Two"])))
    birch.by_admin().enter(2020, [Book("Saga", "Gil Ray")])
    expect alike_titles(2020) == [sagas, sagas.reversed()]

    _ = find_different(Book("Saga: Dawn", "Ed One"), Book("Saga: Dusk", "Flo Two"))
    expect alike_titles(2020) == []
    expect decide(2020).status() == 204 and eligible_titles(2020).size == 3
  })
}

test "only an eligible entry is listed, but it may look like a refused one until that's disregarded" {
  with_server(() => {
    (alder, birch) = two_publishers([2020, 2021])
    birch.by_admin().enter(2020, [
      Book("North", "Gil Ray"),
      Book("South", "Hal Ito"),
      Book("West (Poems)", "Kit Orr"),
    ])
    expect decide(2020).status() == 204 and birch.outcomes(2020)[2] == "over_allowance"
    alder.by_admin().enter(2021, [Book("Salt"), Book("Tide", "Al Roe"), Book("A West", "K. Orr")])
    expect alike_titles(2021) == []

    open_year(2021, base_entries: 3)
    expect lookalikes_in(2021).json_at("entries")
      == `[{"publisher_id":1,"rank":3,"title":"A West","like":[`
        + `{"year":2020,"publisher_id":2,"rank":3,"title":"West (Poems)","authors":["Kit Orr"],`
        + `"isbns":[],"published_on":"2019-09-01","is_eligible":false}]}]`
    expect disregard(birch.disregard_path(2020, 3)).status() == 204 and alike_titles(2021) == []
    expect decide(2021).status() == 204 and eligible_titles(2021).size == 3
  })
}

test "an entry looks like other years' shortlistings, and the older refusals come first" {
  with_server(() => {
    _ = two_smokes()
    _ = shortlist(2020, 1, "A Smoke", "Bo Day")
    expect lookalikes_in(2020).json_at("entries.0.like") == "[{smoke_records}]"
    _ = find_same(Book("Smoke", "Bo Day"), Book("Smoke: Stories", "Bo Day"))
    expect alike_titles(2020).size == 1 and decide(2020).text_at("code") == "shortlisted_twice"
    set_rules(2020, Rules { ..usual_rules(2020), closes_on: "2030-03-31" })
    expect alike_titles(2020).size == 1 and decide(2020).text_at("code") == "still_open"

    _ = find_same(Book("The Smoke", "Bo Day"), Book("Smoke", "Bo Day"))
    expect alike_titles(2020) == []
  })
}

test "a finding of different counts under a name that only a decided year gives the book" {
  with_server(() => {
    (alder, birch) = two_publishers([2020, 2021])
    alder.by_admin().enter(2020, [Book("Salt", isbns: [isbn_a]), Book("Brine", "Al Roe", [isbn_a])])
    expect decide(2020).status() == 204
    birch.by_admin().enter(2021, [Book("The Salt", "Bo Lee")])
    expect alike_titles(2021) == [["The Salt", "Salt"]]
    _ = find_different(Book("Brine", "Al Roe"), Book("The Salt", "Bo Lee"))
    expect alike_titles(2021) == []
  })
}

test "an entry's first twenty records are listed, and the rest still hold up the decision" {
  with_server(() => {
    (alder, _) = two_publishers([2020])
    open_year(2020, base_entries: 1)
    sagas = List.filled_by(22, n => Book("Saga: {n}"))
    alder.by_admin().enter(2020, sagas)
    expect alike_titles(2020) == [sagas[..21].map(one => one.title)]
    for other in sagas[1..21] { _ = find_different(sagas[0], other) }
    expect alike_titles(2020) == [["Saga: 0", "Saga: 21"]]
    expect decide(2020).text_at("code") == "lookalikes"
  })
}

test "of two years that are decided at once with entries that look alike, one is held up" {
  with_server(() => {
    (alder, birch) = two_publishers([2020, 2021])
    alder.by_admin().enter(2020, [glass_road()])
    birch.by_admin().enter(2021, [retitled()])
    statuses = simulate(only: [], () => tasks.map_index(2, at => decide(2020 + at).status()))
    expect statuses.sorted() == [204, 409]
  })
}

// ## Changes during a decision

const list_route: Text = "/years/:year/publishers/:publisher/entries"

// The writes that are raced against a decision. One that `repeats` can be sent round after round,
// and one that `unsettles` changes what `barely_settled` has settled.
table Write           | repeats: Bool | unsettles: Bool | route: Text {
  add_publisher       | true          | false           | "POST /publishers"
  correct_imprint     | false         | false           | "PUT /imprints/:id"
  add_sale            | true          | false           | "PUT /imprints/:id/sales/:date"
  remove_sale         | false         | false           | "DELETE /imprints/:id/sales/:date"
  change_rules        | true          | false           | "PUT /years/:year"
  replace_list        | true          | true            | "PUT {list_route}"
  empty_list          | false         | false           | "PUT {list_route}"
  add_shortlisting    | true          | true            | "POST /shortlistings"
  remove_shortlisting | false         | false           | "DELETE /shortlistings/:id"
  add_ruling          | true          | false           | "POST /rulings"
  remove_ruling       | false         | false           | "DELETE /rulings/:id"
  add_finding         | true          | true            | "POST /findings"
  remove_finding      | false         | true            | "DELETE /findings/:id"
  disregard           | false         | true            | "PUT {list_route}/:rank/disregard"
  undo_disregard      | false         | true            | "DELETE {list_route}/:rank/disregard"
}

// Each round after the first is about other books, days and names.
fn Write.send(self, birch: Publisher, year: Int, round: Int = 0) -> Reply {
  number: Text = if round == 0 { "" } else { " {round}" }
  match self {
    :add_publisher =>
      admin().post("/publishers", json.object().put("name", "House{number}").finish())
    :correct_imprint => admin().put("/imprints/2", `{"name":"Lark","first_owner_id":1}`)
    :add_sale => admin().put("/imprints/1/sales/{year + round}-01-01", `{"buyer_id":2}`)
    :remove_sale => admin().delete("/imprints/1/sales/2020-06-01")
    :change_rules => {
      rules = Rules { ..usual_rules(year), countries: ["FR"], min_resident_days: 183 - round }
      try_to_set_rules(year, rules)
    }
    :replace_list => birch.try_to_enter(year, [Book("West{number}", "Jo Orr")])
    :empty_list => birch.try_to_enter(year, [])
    :add_shortlisting => shortlist(2010, 1, "West{number}", "Jo Orr")
    :remove_shortlisting => admin().delete("/shortlistings/1")
    :add_ruling => rule("Salt{number}", "1990-01-01")
    :remove_ruling => admin().delete("/rulings/1")
    :add_finding => find_same(Book("Salt{number}"), Book("North{number}", "Gil Ray"))
    :remove_finding => admin().delete("/findings/1")
    :disregard => disregard(birch.disregard_path(2020, 4))
    :undo_disregard => admin().delete(birch.disregard_path(2020, 3))
  }
}

// This finds each route by itself, including any that's added later.
test "every write that can change an entry's result is raced against a decision" {
  with_server(() => {
    // A new imprint has no entries, and decisions race each other in other tests.
    others = [
      "POST /accounts",
      "POST /accounts/:id/token",
      "DELETE /accounts/:id",
      "POST /imprints",
      "POST /years/:year/decision",
    ]
    writes = scenarios.served_routes()
      .filter(((method, _)) => method != "GET")
      .map(((method, pattern)) => "{method} {pattern}")
    expect Set.of(writes.filter(route => not others.has(route)))
      == Set.of(Write.all.map(write => write.route))
  })
}

test "a slow decision and a stream of other writes all get done" {
  set_time_limit(5m)
  with_server(() => {
    (_, birch) = (closed_year(), add_publisher("Birch"))
    _ = add_imprint("Lark", birch)
    open_year(2028)
    write = each(Write.all.filter(one => one.repeats))

    // So the decision takes seconds, as a large year's does.
    set_peer("sql", :slow(each(100ms, 300ms)))
    _ = tasks.map_index(2, at => {
      if at == 0 {
        expect admin().with_timeout(5m).post("/years/2027/decision", "").status() == 204
      } else {
        for round in 1..=40 { expect write.send(birch, 2028, round).status() is 201 | 204 }
      }
    })

    expect eligible_titles(2027) == ["Salt"]
  })
}

test "a ruling or a sale that's answered during a decision isn't lost" {
  set_time_limit(5m)
  with_server(() => {
    (alder, birch) = two_publishers([2020])
    alder.by_admin().enter(2020, [Book("Book 0")])
    is_ruling = each(true, false)
    set_peer("sql", :slow(100ms))
    _ = tasks.map_index(2, at => {
      if at == 0 {
        expect decide(2020).status() == 204
      } else {
        wait(500ms)
        if is_ruling { _ = rule("Book 0", "1990-01-01") } else { sell(1, "2020-01-01", birch) }
        expect admin().get("/years/2020").json_at("is_decided") == "false"
      }
    })

    expect alder.outcomes(2020)
      == [if is_ruling { "published_too_early" } else { "imprint_not_owned" }]
  })
}

test "a ruling that settles a dispute during a decision lets it succeed" {
  set_time_limit(5m)
  with_server(() => {
    (alder, _) = falsely_dated()
    set_peer("sql", :slow(100ms))
    statuses = tasks.map_index(2, at => {
      if at == 0 { return decide(2020).status() }
      wait(500ms)
      rule("Salt", "2019-09-01").status()
    })

    expect statuses == [204, 201] and alder.outcomes(2020) == ["eligible", "eligible"]
  })
}

// Each write but a new publisher would change the entries' results for 2021, and leave it ready to
// be decided. Returns Birch.
fn finely_balanced() -> Publisher {
  (alder, birch) = two_publishers([2020])
  north = Book("North", "Gil Ray")
  birch.by_admin().enter(2020, [north, Book("South"), Book("Snow"), Book("Tide")])
  expect decide(2020).status() == 204 and disregard(birch.disregard_path(2020, 3)).status() == 204

  open_year(2021)
  titles = ["Tide", "Snow", "Salt", "Silk", "Sand", "Slate"]
  alder.by_admin().enter(2021, titles.map(title => Book(title)) + [Book("West", "Jo Orr")])
  birch.by_admin().enter(2021, [Book("Smoke")])
  sell(1, "2020-01-01", birch)
  sell(1, "2020-06-01", alder)
  _ = (rule("Silk", "1990-01-01"), shortlist(2010, 1, "Slate"), find_same(Book("Sand"), north))
  birch
}

test "whatever is changed during a decision, the results that are read after that are final" {
  set_time_limit(5m)
  with_server(() => {
    birch = finely_balanced()
    write = each(Write.all.filter(one => one is not :add_publisher))
    head_start = each(500ms, 2s, 3500ms, 9s)
    before = admin().get("/years/2021/results").body

    set_peer("sql", :slow(100ms))
    replies = tasks.map_index(2, at => {
      if at == 0 { return decide(2021) }
      wait(head_start)
      sent = write.send(birch.by_admin(), 2021)
      expect sent.status() is 201 | 204 or sent.text_at("code") == "decided"
      admin().get("/years/2021/results")
    })

    // Either the year was decided by then, or the change shows.
    expect replies[0].status() == 204 and replies[1].body != before
    expect admin().get("/years/2021/results").body
      == replies[1].body.replace(`"is_final":false`, `"is_final":true`)
  })
}

// Deciding 2021 would take A West, Salt and Salt: A Novel. All their lookalikes are settled, or
// disregarded. A new finding makes Salt a book that was eligible, and each other write that
// `unsettles` leaves a lookalike. Returns Birch.
fn barely_settled() -> Publisher {
  (alder, birch) = two_publishers([2020, 2021])
  birch.by_admin().enter(2020, [
    Book("North", "Gil Ray"),
    Book("South", "Hal Ito"),
    Book("The Salt"),
    Book("Verse", "Kit Orr", [isbn_a]),
    Book("West (Poems)", "Kit Orr", [isbn_a]),
  ])
  expect decide(2020).status() == 204 and disregard(birch.disregard_path(2020, 3)).status() == 204

  alder.by_admin().enter(2021, [Book("Salt"), Book("A West", "K. Orr")])
  birch.by_admin().enter(2021, [Book("Salt: A Novel")])
  _ = find_different(Book("Salt"), Book("Salt: A Novel"))
  _ = find_different(Book("A West", "K. Orr"), Book("Verse", "Kit Orr"))
  birch
}

test "a change that's answered during a decision counts in its search for lookalikes" {
  set_time_limit(5m)
  with_server(() => {
    (birch, write) = (barely_settled(), each(Write.all.filter(one => one.unsettles)))
    head_start = each(500ms, 1500ms, 2500ms, 6s)
    set_peer("sql", :slow(100ms))
    replies = tasks.map_index(2, at => {
      if at == 0 { return decide(2021) }
      wait(head_start)
      sent = write.send(birch.by_admin(), 2021)
      expect sent.status() is 201 | 204
        or (write is :replace_list and sent.text_at("code") == "decided")
      lookalikes_in(2021)
    })

    was_in_time = replies[1].status() == 200
    if replies[0].status() != 204 {
      expect replies[0].text_at("code") == "lookalikes" and write is not :add_finding
    } else if write is :add_finding {
      expect not (was_in_time and eligible_titles(2021).has("Salt"))
    } else {
      expect not was_in_time and eligible_titles(2021) == ["A West", "Salt", "Salt: A Novel"]
    }
  })
}

// ## The record behind a refusal

fn salts() -> List<Book> {
  [
    Book("Salt").living([]),
    Book("SALT!"),
    Book("salt"),
    Book("Tide", "Al Roe"),
    Book("Ember", "Bea Kim"),
  ]
}

test "a duplicate names the entry that took its book, before and after the decision" {
  with_server(() => {
    (alder, _) = two_publishers([2020])
    alder.by_admin().enter(2020, salts())
    expected: List<Text> = [
      "not_resident",
      "eligible",
      `duplicate {"year":2020,"rank":2,"title":"SALT!"}`,
      "eligible",
      "over_allowance",
    ]
    expect alder.explained(2020) == expected
    expect decide(2020).status() == 204 and alder.explained(2020) == expected
  })
}

// The build before `same_as` saved this for those entries.
const salts_as_decided: Str = """
  \{"publisher_id":1,"is_final":true,"allowance":\{"total":2,"base":2,"extra":0,"shortlistings":[]},
  "entries":[\{"rank":1,"title":"Salt","first_published":"2019-09-01","is_eligible":false,
  "reasons":[\{"code":"not_resident","message":
  "Ann Lee is resident for 0 of the 183 days needed between 2019-01-01 and 2019-12-31."}]},
  \{"rank":2,"title":"SALT!","first_published":"2019-09-01","is_eligible":true,"reasons":[]},
  \{"rank":3,"title":"salt","first_published":"2019-09-01","is_eligible":false,"reasons":
  [\{"code":"duplicate","message":"Another entry of the same book is eligible this year."}]},
  \{"rank":4,"title":"Tide","first_published":"2019-09-01","is_eligible":true,"reasons":[]},
  \{"rank":5,"title":"Ember","first_published":"2019-09-01","is_eligible":false,
  "reasons":[\{"code":"over_allowance","message":
  "The allowance of 2 has no room left after the entries ranked above this one."}]}]}
  """

// The build before `same_as` has decided 2020, for Alder alone. `decision` adds what it saved.
fn with_2020_decided_before(decision: [Sql], scene: fn(Publisher)) {
  register: Sql = """
    insert into publisher (name) values ('Alder');
    insert into imprint (name, first_owner_id) values ('Wren', 1);
    insert into prize_year values
      (2020, '2020-03-31', '2019-04-01', '2020-03-31', '\{GB}', '2019-01-01', '2019-12-31', 183, 2, 1, 5)
    """
  with_upgrade_from(:before_same_as, [register] + decision, () => {
    scene(Publisher { id: 1, client: add_account("Alder", "publisher", 1) })
  })
}

test "a year that was decided before there was a same_as reads as it did" {
  // A report has to be saved with its decision, and a `do` block can't be sent a value.
  decision: List<Sql> = [
    "create table held (report jsonb)",
    "insert into held values ({salts_as_decided}::text::jsonb)",
    """
      do $$ begin
        insert into report select 2020, 1, report from held;
        update prize_year set is_decided = true;
      end $$;
      drop table held
      """,
  ]
  with_2020_decided_before(decision, alder => {
    expect alder.explained(2020)[2] == "duplicate"
    expect alder.client.get(alder.path(2020, "results")).body == salts_as_decided.replace("\n", "")
  })
}

// In 2020, which is decided, Alder ranked Tide and then The Glass Road.
fn expect_winter_crossing_explained(alder: Publisher) {
  open_year(2021)
  alder.by_admin().enter(2021, [Book("Winter Crossing", "Mary Ash", [isbn_a])])
  expect alder.explained(2021)
    == [`already_eligible {"year":2020,"rank":2,"title":"The Glass Road"} published_too_early`]
}

test "a book that was eligible under another title is named" {
  with_server(() => {
    (alder, _) = two_publishers([2020])
    alder.by_admin()
      .enter(2020, [Book("Tide", "Al Roe"), Book("The Glass Road", "Mary Ash", [isbn_a])])
    expect decide(2020).status() == 204
    expect_winter_crossing_explained(alder)
  })
}

test "same_as names an entry from a year that was decided before there was a same_as" {
  decision: Sql = """
    insert into entry (year, publisher_id, rank, title, imprint_id, editions, authors) values
      (2020, 1, 1, 'Tide', 1, '[\{"published_on": "2019-09-01"}]',
        '[\{"name": "Al Roe", "residence": []}]'),
      (2020, 1, 2, 'The Glass Road', 1, '[\{"isbn": "9780804429573", "published_on": "2019-09-01"}]',
        '[\{"name": "Mary Ash", "residence": []}]');
    insert into entry_mark values
      ('older 1', 1, '2019-09-01', 2020), ('isbn:9780804429573', 2, '2019-09-01', 2020);
    update prize_year set is_decided = true
    """
  with_2020_decided_before([decision], alder => expect_winter_crossing_explained(alder))
}

test "a shortlisting is named, and stays in the final results once it's removed" {
  with_server(() => {
    (alder, _) = two_publishers([2020])
    (smoke, stories) = (Book("Smoke", "Bo Day"), Book("Smoke: Stories", "Bo Day"))
    _ = shortlist(2017, 1, "Smoke", "Bo Day")
    alder.by_admin().enter(2020, [stories])
    expect alder.explained(2020) == ["eligible"]

    _ = find_same(smoke, stories)
    refused: Text = `already_eligible {"year":2017,"shortlisting_id":1,"title":"Smoke"}`
    expect alder.explained(2020) == [refused]
    expect decide(2020).status() == 204 and alder.explained(2020) == [refused]

    before = admin().get("/years/2020/results").body
    for path in ["/findings/1", "/shortlistings/1"] { expect admin().delete(path).status() == 204 }
    expect alder.explained(2020) == [refused] and admin().get("/years/2020/results").body == before
  })
}

test "the record is from the message's year, is never refused, and is a shortlisting by choice" {
  with_server(() => {
    (alder, _) = two_publishers([2019, 2020, 2021])
    alder.by_admin().enter(2019, [Book("North", "Gil Ray").dated("2019-09-01")])
    expect decide(2019).status() == 204 and alder.explained(2019) == ["published_too_late"]
    alder.by_admin().enter(2020, [Book("NORTH", "Gil Ray")])
    expect decide(2020).status() == 204 and alder.explained(2020) == ["eligible"]

    alder.by_admin().enter(2021, [Book("north", "Gil Ray")])
    expect alder.explained(2021)
      == [`already_eligible {"year":2020,"rank":1,"title":"NORTH"} published_too_early`]
    for year in [2020, 2018] {
      id = shortlist(year, 1, "North.", "Gil Ray").int_at("id")
      record = "\{\"year\":{year},\"shortlisting_id\":{id},\"title\":\"North.\"}"
      expect alder.explained(2021) == ["already_eligible {record} published_too_early"]
      expect alder.client.get(alder.path(2021, "results")).contains("was eligible in {year},")
      expect admin().delete("/shortlistings/{id}").status() == 204
    }
  })
}

test "of one year's records, shortlistings come first by id, and then entries by rank" {
  with_server(() => {
    (alder, _) = two_publishers([2020, 2021])
    alder.by_admin().enter(2020, [Book("Tide", "Al Roe"), Book("Salt")])
    expect decide(2020).status() == 204
    _ = find_same(Book("Salt"), Book("Tide", "Al Roe"))
    alder.by_admin().enter(2021, [Book("Salt")])
    expect alder.explained(2021)
      == [`already_eligible {"year":2020,"rank":1,"title":"Tide"} published_too_early`]

    for title in ["Snow", "Silk"] { _ = shortlist(2020, 2, title) }
    for title in ["Silk", "Snow"] { _ = find_same(Book("Salt"), Book(title)) }

    expect alder.explained(2021)
      == [`already_eligible {"year":2020,"shortlisting_id":1,"title":"Snow"} published_too_early`]
  })
}

test "an entry that only a disregarded one joined isn't named" {
  with_server(() => {
    (alder, _) = two_publishers([2020, 2021])
    (salt, tide) = (Book("Salt", isbns: [isbn_a]), Book("Tide", "Al Roe", [isbn_b]))
    alder.by_admin().enter(2020, [salt, tide])
    expect decide(2020).status() == 204
    set_rules(2022, usual_rules(2020))
    alder.by_admin().enter(2022, [Book("Both", "Cy Roe", [isbn_a, isbn_b])])
    expect decide(2022).status() == 204

    alder.by_admin().enter(2021, [Book("Tide", "Al Roe")])
    expect alder.explained(2021)
      == [`already_eligible {"year":2020,"rank":1,"title":"Salt"} published_too_early`]
    expect disregard(alder.disregard_path(2022, 1)).status() == 204
    expect alder.explained(2021)
      == [`already_eligible {"year":2020,"rank":2,"title":"Tide"} published_too_early`]
  })
}

// What the publisher is told, and then what the administrator is.
fn Publisher.both_explained(self, year: Int) -> (List<Text>, List<Text>) {
  own = @client.get(@path(year, "results")).body
  expect admin().get(@path(year, "results")).body == own
  review = admin().get("/years/{year}/results").json_at("publishers.{@id - 1}")
  (explained(own), explained(review))
}

test "only the administrator is told which of a rival's entries has the book" {
  with_server(() => {
    (alder, birch) = two_publishers([2020, 2021])
    brine = Book("Brine", "Cy Roe", [isbn_a])
    alder.by_admin().enter(2020, [Book("Salt", isbns: [isbn_a])])
    birch.by_admin().enter(2020, [brine])
    salt = `{"year":2020,"rank":1,"title":"Salt"}`
    expect birch.both_explained(2020) == (["eligible"], ["duplicate {salt}"])
    expect decide(2020).status() == 204
    expect birch.both_explained(2020) == (["duplicate"], ["duplicate {salt}"])

    birch.by_admin().enter(2021, [brine])
    for is_final in [false, true] {
      if is_final { expect decide(2021).status() == 204 }
      expect birch.both_explained(2021)
        == (
          ["already_eligible published_too_early"],
          ["already_eligible {salt} published_too_early"],
        )
    }
  })
}

test "a publisher is told of its own entry, even where a rival's comes first" {
  with_server(() => {
    (alder, birch) = two_publishers([2020, 2021])
    (salt, brine) = (Book("Salt"), Book("Brine"))
    alder.by_admin().enter(2020, [Book("Tide", "Al Roe"), salt])
    birch.by_admin().enter(2020, [brine])
    expect decide(2020).status() == 204
    _ = find_same(salt, brine)

    birch.by_admin().enter(2021, [salt])
    for is_final in [false, true] {
      if is_final { expect decide(2021).status() == 204 }
      expect birch.both_explained(2021)
        == (
          [`already_eligible {"year":2020,"rank":1,"title":"Brine"} published_too_early`],
          [`already_eligible {"year":2020,"rank":2,"title":"Salt"} published_too_early`],
        )
    }
  })
}

// ## Signs and invisible characters

// A build that read ™ as "TM" took Happiness™ in 2020 and Happiness in 2021.
const taken_with_and_without_a_sign: Sql = """
  insert into prize_year values
    (2021, '2021-03-31', '2020-04-01', '2021-03-31', '\{GB}', '2020-01-01', '2020-12-31', 183, 2, 1, 5);
  insert into entry (year, publisher_id, rank, title, imprint_id, editions, authors) values
    (2020, 1, 1, 'Happiness™', 1, '[\{"published_on": "2019-09-01"}]',
      '[\{"name": "Will Ferguson", "residence": []}]'),
    (2021, 1, 1, 'Happiness', 1, '[\{"published_on": "2020-09-01"}]',
      '[\{"name": "Will Ferguson", "residence": []}]');
  do $$ begin
    insert into eligible_book values
      (1, 2020, 'Happiness™', '\{Will Ferguson}', 'Wren', '\{}', '2019-09-01'),
      (2, 2021, 'Happiness', '\{Will Ferguson}', 'Wren', '\{}', '2020-09-01');
    insert into entry_mark values
      ('title:e535f5752353f6060791f596ceaf4737:95375b93a4265f3031b7490e9c4841d0', 1, '2019-09-01', 2020),
      ('title:42f38c12577ba328f23ac4b46572a0ff:95375b93a4265f3031b7490e9c4841d0', 2, '2020-09-01', 2021);
    update prize_year set is_decided = true;
  end $$;
  insert into finding (first, second, same, reason) values
    ('\{"title": "Joy™", "author": "Bo Day"}', '\{"title": "Joy", "author": "Bo Day"}', true, 'Asked')
  """

test "a book that an older build took with and without a sign keeps both entries" {
  with_2020_decided_before([taken_with_and_without_a_sign], alder => {
    expect eligible_titles(2020) == ["Happiness™"] and eligible_titles(2021) == ["Happiness"]
    open_year(2022)
    alder.by_admin().enter(2022, [Book("happiness", "Will Ferguson")])
    expect alder.explained(2022)
      == [`already_eligible {"year":2020,"rank":1,"title":"Happiness™"} published_too_early`]
    expect alder.book(2022, 1).int_at("records.size") == 3
  })
}

// An older build took each of these titles in 2020, and knew each by a mark of its own.
fn taken_apart(titles: [Str]) -> List<Sql> {
  [
    """
      insert into entry (year, publisher_id, rank, title, imprint_id, editions, authors)
        select 2020, 1, rank, title, 1, '[\{"published_on": "2019-09-01"}]',
          '[\{"name": "Ann Lee", "residence": []}]'
        from unnest({titles}::text[]) with ordinality stated (title, rank)
      """,
    """
      insert into entry_mark select 'older ' || id, id, '2019-09-01', 2020 from entry;
      update prize_year set is_decided = true
      """,
  ]
}

test "however an older build spelled a book, an upgrade finds all of its entries" {
  spellings = ["Søren™", "Soren", "SØRENⓒ"]
  titles = [each(spellings), each(spellings), "Søren℠"]
  with_2020_decided_before(taken_apart(titles), alder => {
    open_year(2021)
    alder.by_admin().enter(2021, [Book("soren")])
    record = "\{\"year\":2020,\"rank\":1,\"title\":\"{titles[0]}\"}"
    expect alder.explained(2021) == ["already_eligible {record} published_too_early"]
    expect alder.book(2021, 1).int_at("records.size") == 4
    for rank in 1..=3 {
      expect disregard(alder.disregard_path(2020, rank)).text_at("code") == "was_eligible"
    }
  })
}

test "a finding whose names have become equal is still listed, and bars no other" {
  with_2020_decided_before([taken_with_and_without_a_sign], _ => {
    expect admin().get("/findings").text_at("items.0.first.title") == "Joy™"
    expect find_same(Book("Joy", "Bo Day"), Book("Joy: A Novel", "Bo Day")).status() == 201
  })
}

fn expect_held_up_by(alder: Publisher, earlier: Str, title: Str) {
  open_year(2021)
  alder.by_admin().enter(2021, [Book(title, "Bea Kim")])
  expect alike_titles(2021) == [[Text(title), Text(earlier)]]
  refusal = decide(2021)
  expect refusal.status() == 409 and refusal.text_at("code") == "lookalikes"
}

test "an invisible character doesn't hide a lookalike" {
  with_server(() => {
    (earlier, title) = each(
      ("The Ember", "\u{feff}The Ember: A Novel"),
      ("The Ember", "\u{200b}The Ember: A Novel"),
      ("The Ember", "The\u{200e} Ember: A Novel"),
      ("\u{200e}The Ember", "The Ember: A Novel"),
    )
    (alder, _) = two_publishers([2020])
    alder.by_admin().enter(2020, [Book(earlier, "Bea Kim")])
    expect decide(2020).status() == 204
    expect_held_up_by(alder, earlier, title)
  })
}

test "an invisible character doesn't hide a lookalike in a year that an older build decided" {
  decision: Sql = """
    insert into entry (year, publisher_id, rank, title, imprint_id, editions, authors) values
      (2020, 1, 1, U&'\\200eThe Ember', 1, '[\{"published_on": "2019-09-01"}]',
        '[\{"name": "Bea Kim", "residence": []}]');
    insert into entry_mark values ('older', 1, '2019-09-01', 2020);
    insert into short_title values ('older', 1);
    update prize_year set is_decided = true
    """
  with_2020_decided_before([decision], alder => {
    expect_held_up_by(alder, "\u{200e}The Ember", "The Ember: A Novel")
  })
}

// ## Disputed dates

type Settling = ruled_new | ruled_old | corrected

test "a rival's early date holds up the decision, until a ruling or a correction settles it" {
  with_server(() => {
    (alder, birch) = falsely_dated()
    expect alder.outcomes(2020) == ["eligible", "eligible"]
    before = admin().get("/years/2020/results").body
    expect dispute_named_by(decide(2020)) == [1, 2, 2, 1]
    expect admin().get("/years/2020/results").body == before
    expect admin().get("/years/2020").json_at("is_decided") == "false"

    settling = each(Settling.all)
    match settling {
      :ruled_new => expect rule("Salt", "2019-09-01").status() == 201
      :ruled_old => expect rule("Salt", "1990-01-01").status() == 201
      :corrected => birch.by_admin().enter(2020, [])
    }

    expect decide(2020).status() == 204
    salt = if settling is :ruled_old { "published_too_early" } else { "eligible" }
    expect alder.outcomes(2020) == ["eligible", salt]
    if settling is :ruled_new { expect birch.outcomes(2020) == ["imprint_not_owned"] }
  })
}

test "an entry isn't disputed if it would be refused anyway, or isn't refused" {
  with_server(() => {
    (alder, birch) = falsely_dated()
    salt = Book("Salt")
    (own, rivals_date, outcome) = each(
      (salt.living([]), "1990-01-01", "published_too_early not_resident"),
      (
        salt.issued_as([edition("2019-09-01"), edition("2018-01-01")]),
        "1990-01-01",
        "published_too_early",
      ),
      (salt, "2019-05-01", "eligible"),
    )
    alder.by_admin().enter(2020, tide_and(own))
    birch.by_admin().enter(2020, [Book("Salt").under(1).dated(rivals_date)])
    expect decide(2020).status() == 204 and alder.outcomes(2020) == ["eligible", outcome]
    expect admin().get(alder.path(2020, "results")).text_at("entries.1.first_published")
      == rivals_date
  })
}

test "an entry isn't disputed if a decided year has an early date, unless that's disregarded" {
  with_server(() => {
    (alder, birch) = falsely_dated()
    birch.by_admin().enter(2019, [Book("Salt").under(1).dated("1990-01-01")])
    expect decide(2019).status() == 204
    expect alder.outcomes(2020) == ["eligible", "published_too_early"]
    if each(false, true) {
      expect disregard(birch.disregard_path(2019, 1)).status() == 204
      expect dispute_named_by(decide(2020)) == [1, 2, 2, 1]
    } else {
      if each(false, true) { birch.by_admin().enter(2020, []) }
      expect decide(2020).status() == 204
      expect alder.outcomes(2020) == ["eligible", "published_too_early"]
    }
  })
}

test "a dispute names the first entry and the earliest date, each by publisher and then rank" {
  with_server(() => {
    (alder, birch) = falsely_dated()
    cedar = add_publisher("Cedar")
    birch.by_admin().enter(2020, [
      Book("Snow"),
      Book("Salt").dated("2019-03-31"),
      Book("Salt").dated("1990-01-01"),
      Book("Salt").dated("1990-01-01"),
    ])
    cedar.by_admin()
      .enter(2020, ["Salt", "Snow"].map(title => Book(title).under(2).dated("1990-01-01")))
    expect decide(2020).text_at("error")
      == "The entry of publisher 1, rank 2, is too early only by other publishers' dates. "
        + "The earliest is from publisher 2, rank 3. Rule on the date, or correct a list."
    alder.by_admin().enter(2020, [])
    expect dispute_named_by(decide(2020)) == [2, 1, 3, 2]
  })
}

test "a dispute comes after a repeated shortlisting, and before a lookalike" {
  with_server(() => {
    _ = falsely_dated()
    _ = (shortlist(2017, 1, "The Tide", "Al Roe"), shortlist(2018, 1, "Ebb", "Al Roe"))
    _ = find_same(Book("The Tide", "Al Roe"), Book("Ebb", "Al Roe"))
    expect decide(2020).text_at("code") == "shortlisted_twice"
    expect admin().delete("/findings/1").status() == 204
    expect decide(2020).text_at("code") == "disputed"
    expect rule("Salt", "2019-09-01").status() == 201
    expect decide(2020).text_at("code") == "lookalikes"
  })
}

// ## Several years against the model

data Shortlisted { id: Int, year: Int, imprint_id: Int, names: Names }
data Decided { year: Int, draft: Draft, is_eligible: Bool, is_disregarded: Bool = false }

fn Names.book(self) -> Book { Book(@title, @authors[0]) }

// What the server should have on record.
data Register {
  owners: List<Int> = [1, 2],  // Of each imprint, on the closing date.
  shortlisted: List<Shortlisted> = [],
  rulings: List<Record> = [],
  findings: List<Finding> = [],
  decided: List<Decided> = [],  // The entries of decided years.
}

fn Register.remembered(self) -> List<Record> {
  @decided.filter(past => not past.is_disregarded).map(past => {
    eligible_in: Int? = if past.is_eligible { past.year } else { none }
    Record { ..past.draft.record(), eligible_in }
  }) + @findings.filter(found => found.same).map(found => Record { names: found.names() })
}

fn Register.allowance(self, year: Int, publisher_id: Int) -> Int {
  1 + @shortlisted.count(past => {
    year - 3 <= past.year < year and @owners[past.imprint_id - 1] == publisher_id
  })
}

fn Register.judge(self, year: Int, drafts: [Draft]) -> List<Judged> {
  shortlisted = @shortlisted
    .filter(past => past.year != year)
    .map(past => Record { names: past.names, eligible_in: past.year, shortlisting_id: past.id })
  allowances = [@allowance(year, 1), @allowance(year, 2)]
  model.judge(drafts, @remembered() + @rulings + shortlisted, @owners, allowances)
}

// Returns the shortlistings that the decided years and these entries show to be of this book.
fn Register.shortlistings_of(self, names: Names, drafts: [Draft] = []) -> List<Shortlisted> {
  records = @shortlisted.map(past => Record { names: past.names })
  book = model.records_of(names, records + @remembered() + drafts.map(draft => draft.record()))
  @shortlisted.filter(past => book.has(Record { names: past.names }))
}

fn Register.shortlist_any(edit self, edit rng: Rng) {
  (year, imprint_id, names) = (2023 + rng.below(7), 1 + rng.below(2), model.draw_names(edit rng))
  reply = shortlist(year, imprint_id, names.title, names.authors[0])
  if @shortlistings_of(names).is_empty() {
    @shortlisted.push(Shortlisted { id: reply.int_at("id"), year, imprint_id, names })
  } else {
    expect reply.text_at("code") == "already_shortlisted"
  }
}

fn Register.rule_on_any(edit self, edit rng: Rng) {
  (names, ruling) = (model.draw_names(edit rng), model.draw_date(edit rng))
  is_new = not @rulings.any(other => other.names.meet(names))
  expect rule(names.title, ruling, names.authors[0]).status() == if is_new { 201 } else { 409 }
  if is_new { @rulings.push(Record { names, ruling }) }
}

// Records a finding, or sometimes removes one.
fn Register.change_findings(edit self, edit rng: Rng) {
  if not @findings.is_empty() and rng.below(5) == 0 {
    removed = @findings.remove(rng.below(@findings.size))
    expect admin().delete("/findings/{removed.id}").status() == 204
    return
  }

  (first, second, same) = (model.draw_names(edit rng), model.draw_names(edit rng), rng.below(3) > 0)
  reply = admin().post("/findings", finding(first.book(), second.book(), same))
  if first.meet(second) {
    expect reply.status() == 400
  } else if @findings.any(made => made.names().meet(first) and made.names().meet(second)) {
    expect reply.text_at("code") == "already_found"
  } else {
    @findings.push(Finding { id: reply.int_at("id"), first, second, same })
  }
}

// Tries to disregard about half of the entries, or to undo that.
fn Register.disregard_some(edit self, edit rng: Rng, publishers: [Publisher]) {
  for edit past in @decided {
    if rng.below(2) == 0 { continue }
    path = publishers[past.draft.publisher_id - 1].disregard_path(past.year, past.draft.rank)
    reply = if past.is_disregarded { admin().delete(path) } else { disregard(path) }
    expect reply.status() == if past.is_eligible { 409 } else { 204 }
    if not past.is_eligible { past.is_disregarded = not past.is_disregarded }
  }
}

// Removes each repeated shortlisting that holds up the decision.
fn Register.remove_repeats(edit self, year: Int, drafts: [Draft]) {
  while @shortlisted.first_where(past => @shortlistings_of(past.names, drafts).size > 1)?.id
      is some(id) {
    @expect_shortest_chain(decide(year), year, drafts)
    expect admin().delete("/shortlistings/{id}").status() == 204
    @shortlisted.retain(past => past.id != id)
  }
}

// The refusal's links lead from one of its shortlistings to the other, and no fewer would.
fn Register.expect_shortest_chain(self, refusal: Reply, year: Int, drafts: [Draft]) {
  counted = @decided.filter(past => not past.is_disregarded).map(past => (past.year, past.draft))
    + drafts.map(draft => (year, draft))
  var links = Map.of(counted, ((entered, draft)) => {
    ("year {entered}, publisher {draft.publisher_id}, rank {draft.rank}", draft.names())
  })

  for found in @findings {
    if found.same { links["finding {found.id}"] = found.names() }
  }

  chain = links_named_by(refusal).map(link => links.get(link) else panic("it counts"))
  ends = @shortlisted.filter(past => numbers_in(refusal)[..2].has(past.id)).map(past => past.names)

  steps = ends[..1] + chain + ends[1..]
  for at in 1..steps.size { expect steps[at - 1].meet(steps[at]) }
  expect chain.size == model.fewest_links(ends[0], ends[1], links.values())
}

// One of a year's records, as the server should show it.
data OnRecord { place: (Int, Int, Int), names: Names, json: Text, is_taken: Bool = false }

fn Decided.shown(self) -> OnRecord {
  names = @draft.names()
  shown = json.object()
    .put("year", @year)
    .put("publisher_id", @draft.publisher_id)
    .put("rank", @draft.rank)
    .put("title", names.title)
    .put("authors", names.authors)
    .put("isbns", names.isbns)
    .put("published_on", @draft.record().dates.sorted()[0])
    .put("is_eligible", @is_eligible)
  OnRecord { place: (@year, @draft.publisher_id, @draft.rank), names, json: shown.finish() }
}

fn Register.records(self, year: Int, drafts: [Draft]) -> List<OnRecord> {
  own = @judge(year, drafts).map(one => {
    is_eligible = one.outcome == "eligible"
    OnRecord { ..Decided { year, draft: one.draft, is_eligible }.shown(), is_taken: is_eligible }
  })

  shortlisted = @shortlisted.filter(past => past.year != year).map(past => {
    shown = json.object()
      .put("year", past.year)
      .put("shortlisting_id", past.id)
      .put("title", past.names.title)
      .put("authors", past.names.authors)
    OnRecord { place: (past.year, 0, past.id), names: past.names, json: shown.finish() }
  })

  decided = @decided.filter(past => not past.is_disregarded).map(past => past.shown())
  (own + shortlisted + decided).sorted_by(one => one.place)
}

fn as_list(records: [OnRecord]) -> Text { "[{records.map(one => one.json).join(",")}]" }

fn Register.expect_book(self, year: Int, drafts: [Draft], publisher: Publisher, entered: Draft) {
  links = @remembered() + drafts.map(draft => draft.record())
  (reply, own) = (publisher.book(year, entered.rank), entered.names())
  records = @records(year, drafts).filter(one => model.are_one_book(own, one.names, links))
  findings = @findings.filter(one => one.same and model.are_one_book(own, one.first, links))
  expect reply.json_at("records") == as_list(records)
  expect reply.json_at("finding_ids") == json.encode(findings.map(one => one.id))
  expect reply.int_at("ruling_ids.size")
    == @rulings.count(one => model.are_one_book(own, one.names, links))
}

// Checks the year's lookalikes, and returns one pair if there's any.
fn Register.expect_lookalikes(self, year: Int, drafts: [Draft]) -> (Names, Names)? {
  (records, links) = (@records(year, drafts), @remembered() + drafts.map(draft => draft.record()))
  unsettled = records
    .filter(one => one.is_taken)
    .map(one => {
      (
        one,
        records.filter(other => {
          one.names.look_like(other.names)
            and not model.is_settled(one.names, other.names, links, @findings)
        }),
      )
    })
    .filter(((_, like)) => not like.is_empty())

  reply = lookalikes_in(year)
  expect reply.int_at("entries.size") == unsettled.size
  for at, (one, like) in unsettled {
    expect (year, reply.int_at("entries.{at}.publisher_id"), reply.int_at("entries.{at}.rank"))
      == one.place
    expect reply.json_at("entries.{at}.like") == as_list(like.first_items(20))
  }

  (one, like) = try unsettled.first()
  (one.names, like[0].names)
}

// If an entry is disputed, checks the refusal and rules on its date. Returns whether one was.
fn Register.settle_a_dispute(edit self, edit rng: Rng, year: Int, drafts: [Draft]) -> Bool {
  (entered, earliest) =
    model.dispute(@judge(year, drafts), @remembered() + @rulings) else return false
  expect dispute_named_by(decide(year))
    == [entered.publisher_id, entered.rank, earliest.publisher_id, earliest.rank]

  names = Names { title: entered.title, authors: [entered.authors[0].0] }
  ruling = model.draw_date(edit rng)
  expect rule(names.title, ruling, names.authors[0]).status() == 201
  @rulings.push(Record { names, ruling })
  true
}

// Removes repeated shortlistings, and settles disputes and lookalikes, until nothing holds up the
// decision.
fn Register.clear_the_way(edit self, edit rng: Rng, year: Int, drafts: [Draft]) {
  loop {
    @remove_repeats(year, drafts)
    if @settle_a_dispute(edit rng, year, drafts) { continue }
    (one, other) = @expect_lookalikes(year, drafts) else return
    expect decide(year).text_at("code") == "lookalikes"
    [first, second] = [one, other].map(names => {
      Names { title: names.title, authors: [names.authors[rng.below(names.authors.size)]] }
    }) else panic("there are two")

    same = rng.below(2) == 0
    id = admin().post("/findings", finding(first.book(), second.book(), same)).int_at("id")
    @findings.push(Finding { id, first, second, same })
  }
}

fn Register.expect_report(self, year: Int, publisher: Publisher, judged: [Judged]) {
  body = publisher.client.get(publisher.path(year, "results")).body
  report = json.decode<assessment.Report>(body)
  own = judged.filter(one => one.draft.publisher_id == publisher.id)
  expect report.allowance.total == @allowance(year, publisher.id)
  expect outcomes(body) == own.map(one => one.outcome)
  expect report.entries.map(line => (line.rank, line.title, "{line.first_published}"))
    == own.map(one => (one.draft.rank, one.draft.title, one.first_published))
  expect explained(body) == own.map(one => one.explained(year, is_for_admin: false))
}

// As `explained` should give it.
fn Judged.explained(self, year: Int, is_for_admin: Bool) -> Text {
  record = @same_as(year, is_for_admin) else return @outcome
  code = if @outcome == "duplicate" { "duplicate" } else { "already_eligible" }
  @outcome.replace(code, "{code} {record}")
}

test "three years of drawn lists, sales, shortlistings, rulings and findings agree with the model" (
  seed: u64,
) {
  set_time_limit(5m)
  with_server(() => {
    publishers = [closed_year(), add_publisher("Birch")]
    _ = add_imprint("Lark", publishers[1])
    var rng = random.new(seed), register = Register {}, years: List<Int> = [2027, 2028, 2029]
    var final = List<(Text, Text)>()  // Each path of a decided year, and its reply.
    rng.shuffle(edit years)

    for at, year in years {
      open_overlapping_year(year)
      for _ in 0..rng.below(5) { register.shortlist_any(edit rng) }
      for _ in 0..rng.below(4) { register.rule_on_any(edit rng) }
      for _ in 0..rng.below(6) { register.change_findings(edit rng) }
      if rng.below(2) == 0 {
        register.owners.reverse()
        for i, owner in register.owners { sell(i + 1, "2027-01-0{at + 1}", publishers[owner - 1]) }
      }

      var drafts = List<Draft>()
      for publisher in publishers {
        imprint = if register.owners[0] == publisher.id { 1 } else { 2 }
        own = model.draw_list(edit rng, publisher.id, imprint)
        body = json.object().put("entries", own.map(draft => draft.entry())).finish()
        expect admin().put(publisher.path(year, "entries"), body).status() == 204
        register.expect_report(year, publisher, register.judge(year, own))
        drafts.append(own)
      }

      register.clear_the_way(edit rng, year, drafts)
      if rng.choice(drafts) is some(one) {
        register.expect_book(year, drafts, publishers[one.publisher_id - 1], one)
      }

      review = admin().get("/years/{year}/results")
      expect decide(year).status() == 204
      judged = register.judge(year, drafts)
      for publisher in publishers {
        register.expect_report(year, publisher, judged)
        own = judged.filter(one => one.draft.publisher_id == publisher.id)
        expect explained(review.json_at("publishers.{publisher.id - 1}"))
          == own.map(one => one.explained(year, is_for_admin: true))
      }

      expect eligible_titles(year)
        == judged.filter(one => one.outcome == "eligible").map(one => one.draft.title).sorted()

      final.push(
        ("/years/{year}/results", review.body.replace(`"is_final":false`, `"is_final":true`))
      )
      final.push(("/years/{year}/eligible", admin().get("/years/{year}/eligible").body))
      for one in judged {
        is_eligible = one.outcome == "eligible"

        // Whatever is disregarded, this never happens.
        expect not (is_eligible and register.decided.any(past => {
          past.is_eligible and past.draft.names().meet(one.draft.names())
        }))

        register.decided.push(Decided { year, draft: one.draft, is_eligible })
      }

      register.disregard_some(edit rng, publishers)
    }

    for (path, body) in final { expect admin().get(path).body == body }
  })
}

test "however drawn lists disagree on dates, each dispute holds up the decision" (seed: u64) {
  set_time_limit(5m)
  with_server(() => {
    publishers = [closed_year(), add_publisher("Birch")]
    _ = add_imprint("Lark", publishers[1])
    var rng = random.new(seed), register = Register {}
    for year in [2027, 2028] {
      open_overlapping_year(year)
      var drafts = List<Draft>()
      for publisher in publishers {
        // With one author, the lists often have the same books.
        own = model.draw_list(edit rng, publisher.id, publisher.id)
          .map(draft => Draft { ..copy draft, authors: [("Ann", true)] })
        body = json.object().put("entries", own.map(draft => draft.entry())).finish()
        expect admin().put(publisher.path(year, "entries"), body).status() == 204
        drafts.append(own)
      }

      register.clear_the_way(edit rng, year, drafts)
      expect decide(year).status() == 204
      for one in register.judge(year, drafts) {
        register.decided.push(Decided {
          year,
          draft: one.draft,
          is_eligible: one.outcome == "eligible",
        })
      }
    }
  })
}

test "however a drawn list joins shortlistings, the refusal names a shortest chain" (seed: u64) {
  set_time_limit(5m)
  with_server(() => {
    alder = closed_year()
    _ = add_imprint("Lark", add_publisher("Birch"))
    var rng = random.new(seed), register = Register {}, drafts = List<Draft>()
    for _ in 0..6 { register.shortlist_any(edit rng) }
    for _ in 0..rng.below(12) { register.change_findings(edit rng) }
    for _ in 0..12 { drafts.append(model.draw_list(edit rng, alder.id, 1)) }
    for at in 0..drafts.size { drafts[at].rank = at + 1 }

    body = json.object().put("entries", drafts.map(draft => draft.entry())).finish()
    expect admin().put(alder.path(2027, "entries"), body).status() == 204
    register.clear_the_way(edit rng, 2027, drafts)
    expect decide(2027).status() == 204
  })
}

// ## Who may do what

// The admin's part of the set-up is shared by both customers.
fn with_prize(scene: fn()) {
  with_server(() => {
    open_year(2027)
    scene()
  })
}

fn set_up_publisher(name: Str) -> Customer {
  // The register is public, so only what's private has the customer's name in it.
  number = admin().get("/publishers").int_at("items.size") + 1
  id = admin().post("/publishers", "\{\"name\":\"House {number}\"}").int_at("id")
  publisher = Publisher { id, client: add_account(name, "publisher", id) }
  imprint = add_imprint("Imprint {number}", publisher)
  sell(imprint, "2020-01-01", publisher)
  _ = shortlist(2026, imprint, "Shortlisted {number}")
  _ = rule("Ruled {number}", "2026-09-01")
  _ = find_same(Book("A book by {name}", name), Book("Its paperback", name))

  books = [Book("A book by {name}", name).under(imprint).issued_as([hardback])]
  publisher.enter(2027, books)
  past = 2020 + number
  open_year(past)
  publisher.by_admin().enter(past, books)
  expect decide(past).status() == 204
  expect disregard(publisher.disregard_path(past, 1), "A slip by {name}").status() == 204
  for year in [past, 2027] {
    for what in ["entries", "allowance", "results"] {
      expect publisher.client.get(publisher.path(year, what)).status() == 200
    }
  }

  expect publisher.book(2027, 1).status() == 200
  _ = add_account("Judge {number}", "judge")

  Customer {
    people: [publisher.client],
    staff: [admin(), add_account("Clerk {number}", "admin")],
    staff_only: [
      "/accounts/*", "/rulings/*", "/years/:year/results", "/years/:year/eligible",
      "/years/:year/decision", "/disregards", "/findings/*", "/years/:year/lookalikes",
      "/years/:year/publishers/:publisher/entries/:rank/disregard",
      "/years/:year/publishers/:publisher/entries/:rank/book",
    ],
  }
}

// This finds each route by itself, including any that's added later, and fails if one publisher can
// see or change another's data.
test "each route keeps publishers apart" {
  set_time_limit(5m)
  access_test.run(with_prize, set_up_publisher, [
    :shared("/publishers"),
    :shared("/imprints/*"),
    :shared("/shortlistings/*"),
    :shared("/years"),
    :shared("/years/:year"),
    :shared_input("PUT /years/:year/publishers/:publisher/entries", "imprint_id"),
  ])
}

test "publishers and judges can't administer, and judges can't see entries" {
  with_server(() => {
    (alder, judge) = (closed_year(), add_account("Jo", "judge"))
    for (method, path) in [
      ("POST", "/publishers"),
      ("POST", "/accounts"),
      ("GET", "/accounts"),
      ("DELETE", "/accounts/1"),
      ("POST", "/imprints"),
      ("PUT", "/imprints/1"),
      ("PUT", "/imprints/1/sales/2027-01-01"),
      ("DELETE", "/imprints/1/sales/2027-01-01"),
      ("POST", "/shortlistings"),
      ("DELETE", "/shortlistings/1"),
      ("POST", "/rulings"),
      ("GET", "/rulings"),
      ("DELETE", "/rulings/1"),
      ("POST", "/findings"),
      ("GET", "/findings"),
      ("DELETE", "/findings/1"),
      ("GET", "/years/2027/lookalikes"),
      ("GET", "/years/2027/publishers/1/entries/1/book"),
      ("PUT", "/years/2027"),
      ("GET", "/years/2027/results"),
      ("POST", "/years/2027/decision"),
    ] {
      for client in [alder.client, judge] { expect client.call(method, path, "").status() == 403 }
    }

    expect judge.put(alder.path(2027, "entries"), alder.ranking(2027, [])).status() == 403
    for what in ["entries", "results"] { expect judge.get(alder.path(2027, what)).status() == 403 }
  })
}

// ## What a rival's list gives away
// NOTES.md says how much may show. Each two_worlds test changes everything else about Birch's list,
// and fails if any route then answers an outsider differently.

// Returns Alder and Birch, whose imprints are 1 and 2. 2027 has closed, and allows two entries
// each. In it and in 2028, Alder has entered Salt, Stone and Snow. If Salt's author is abroad in
// 2027, a rival's early date for it doesn't hold up the decision.
fn rivals(is_salt_abroad: Bool = false) -> (Publisher, Publisher) {
  (alder, birch) = two_publishers([])
  for year in [2027, 2028] {
    set_rules(year, Rules { ..usual_rules(2027), closes_on: "2027-02-28", base_entries: 2 })
    salt = if is_salt_abroad and year == 2027 { Book("Salt").living(abroad) } else { Book("Salt") }
    books = [salt, Book("Stone", isbns: [isbn_a]), Book("Snow")]
    alder.by_admin().enter(year, books.map(book => book.dated(autumn_2026)))
  }

  (alder, birch)
}

const old_edition = edition("2025-05-05")

// It takes Stone from Alder, and gives Salt an earlier date.
fn rival_list() -> List<Book> {
  [Book("Stone"), Book("Salt").issued_as([old_edition]), Book("Silk")]
}

test "until the decision, nothing of a rival's list shows, even where it has the same books" {
  set_time_limit(5m)
  two_worlds.run(with_server, worlds => {
    (alder, birch) = rivals()
    outsiders = [alder.client, add_account("Jo", "judge")]
    _ = worlds.secretly(
      birch.client,
      outsiders,
      () => birch.by_admin().try_to_enter(2027, rival_list()),
    )
  })
}

test "after the decision, a shared book shows its first date, and that another entry took it" {
  with_server(() => {
    (alder, birch) = rivals(is_salt_abroad: true)
    birch.by_admin().enter(2027, rival_list())
    expect decide(2027).status() == 204

    expect alder.client.get(alder.path(2027, "results")).body
      == `{"publisher_id":1,"is_final":true,`
        + `"allowance":{"total":2,"base":2,"extra":0,"shortlistings":[]},"entries":[`
        + `{"rank":1,"title":"Salt","first_published":"2025-05-05","is_eligible":false,`
        + `"reasons":[{"code":"published_too_early","message":`
        + `"The book was first published on 2025-05-05, which is before 2026-04-01."},`
        + `{"code":"not_resident","message":"Ann Lee is resident for 0 of the 183 days needed `
        + `between 2026-01-01 and 2026-12-31."}]},`
        + `{"rank":2,"title":"Stone","first_published":"2026-09-01","is_eligible":false,`
        + `"reasons":[{"code":"duplicate","message":`
        + `"Another entry of the same book is eligible this year."}]},`
        + `{"rank":3,"title":"Snow","first_published":"2026-09-01","is_eligible":true,`
        + `"reasons":[]}]}`
    expect alder.outcomes(2028)[..2] == ["published_too_early", "already_eligible"]
  })
}

test "after the decision, nothing else of a rival's list shows, in that year or a later one" {
  set_time_limit(5m)
  two_worlds.run(with_server, worlds => {
    (alder, birch) = rivals(is_salt_abroad: true)

    // This also takes Stone and dates Salt, but with other titles, authors, editions and ranks.
    other_list = [
      Book("Rock", "Cy Roe").issued_as([hardback, paperback]),
      Book("Sand").living(abroad),
      Book("Snow").under(1).dated("2026-12-01"),
      Book("SALT!")
        .under(1)
        .written_by(["Bo Day", "Ann Lee"])
        .issued_as([edition("2025-06-06"), old_edition])
        .living(abroad),
    ]
    _ = worlds.secretly_either(
      birch.client,
      [alder.client],
      () => birch.by_admin().try_to_enter(2027, rival_list()),
      () => birch.by_admin().try_to_enter(2027, other_list),
    )
    expect decide(2027).status() == 204
  })
}

test "judges can't tell a ranking, a residence or a refused entry" {
  set_time_limit(5m)
  two_worlds.run(with_server, worlds => {
    (_, birch) = rivals()
    (silk, sand) = (Book("Silk"), Book("Sand"))
    other_list = [
      Book("Slate").living(abroad),
      sand.living([Period { country: "IE", from: "2026-02-02" }]),
      silk,
      Book("Sleet"),
    ]
    _ = worlds.secretly_either(
      birch.client,
      [add_account("Jo", "judge")],
      () => birch.by_admin().try_to_enter(2027, [silk, sand]),
      () => birch.by_admin().try_to_enter(2027, other_list),
    )
    expect decide(2027).status() == 204
  })
}
