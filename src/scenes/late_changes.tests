// Writes that are made while a year is being decided.
import json
import tasks
import server/scenarios { Reply, set_peer, wait }
import ../main { with_server }
import ./helpers/calls {
  Publisher, Rules, add_imprint, add_publisher, admin, decide, disregard, eligible_titles,
  find_different, find_same, lookalikes_in, open_year, rule, sell, shortlist, try_to_set_rules,
  usual_rules,
}
import ./helpers/lists { Book, isbn_a }
import ./helpers/setups { closed_year, falsely_dated, two_publishers }

with main

const list_route: Text = "/years/:year/publishers/:publisher/entries"

// The writes that are raced against a decision. One that `repeats` can be sent round after round,
// and one that `unsettles` changes what `barely_settled` has settled.
table Write           | repeats: Bool | unsettles: Bool | route: Text {
  add_publisher       | true          | false           | "POST /publishers"
  correct_imprint     | false         | false           | "PUT /imprints/:id"
  add_sale            | true          | false           | "PUT /imprints/:id/sales/:date"
  remove_sale         | false         | false           | "DELETE /imprints/:id/sales/:date"
  change_rules        | true          | false           | "PUT /years/:year"
  replace_list        | true          | true            | "PUT {list_route}"
  empty_list          | false         | false           | "PUT {list_route}"
  add_shortlisting    | true          | true            | "POST /shortlistings"
  remove_shortlisting | false         | false           | "DELETE /shortlistings/:id"
  add_ruling          | true          | false           | "POST /rulings"
  remove_ruling       | false         | false           | "DELETE /rulings/:id"
  add_finding         | true          | true            | "POST /findings"
  remove_finding      | false         | true            | "DELETE /findings/:id"
  disregard           | false         | true            | "PUT {list_route}/:rank/disregard"
  undo_disregard      | false         | true            | "DELETE {list_route}/:rank/disregard"
}

// Each round after the first is about other books, days and names.
fn Write.send(self, birch: Publisher, year: Int, round: Int = 0) -> Reply {
  number: Text = if round == 0 { "" } else { " {round}" }
  match self {
    :add_publisher =>
      admin().post("/publishers", json.object().put("name", "House{number}").finish())
    :correct_imprint => admin().put("/imprints/2", `{"name":"Lark","first_owner_id":1}`)
    :add_sale => admin().put("/imprints/1/sales/{year + round}-01-01", `{"buyer_id":2}`)
    :remove_sale => admin().delete("/imprints/1/sales/2020-06-01")
    :change_rules => {
      rules = Rules { ..usual_rules(year), countries: ["FR"], min_resident_days: 183 - round }
      try_to_set_rules(year, rules)
    }
    :replace_list => birch.try_to_enter(year, [Book("West{number}", "Jo Orr")])
    :empty_list => birch.try_to_enter(year, [])
    :add_shortlisting => shortlist(2010, 1, "West{number}", "Jo Orr")
    :remove_shortlisting => admin().delete("/shortlistings/1")
    :add_ruling => rule("Salt{number}", "1990-01-01")
    :remove_ruling => admin().delete("/rulings/1")
    :add_finding => find_same(Book("Salt{number}"), Book("North{number}", "Gil Ray"))
    :remove_finding => admin().delete("/findings/1")
    :disregard => disregard(birch.disregard_path(2020, 4))
    :undo_disregard => admin().delete(birch.disregard_path(2020, 3))
  }
}

// This finds each route by itself, including any that's added later.
test "every write that can change an entry's result is raced against a decision" {
  with_server(() => {
    // A new imprint has no entries, and decisions race each other in other tests.
    others = [
      "POST /accounts",
      "POST /accounts/:id/token",
      "DELETE /accounts/:id",
      "POST /imprints",
      "POST /years/:year/decision",
    ]
    writes = scenarios.served_routes()
      .filter(((method, _)) => method != "GET")
      .map(((method, pattern)) => "{method} {pattern}")
    expect Set.of(writes.filter(route => not others.has(route)))
      == Set.of(Write.all.map(write => write.route))
  })
}

test "a slow decision and a stream of other writes all get done" {
  set_time_limit(5m)
  with_server(() => {
    (_, birch) = (closed_year(), add_publisher("Birch"))
    _ = add_imprint("Lark", birch)
    open_year(2028)
    write = each(Write.all.filter(one => one.repeats))

    // So the decision takes seconds, as a large year's does.
    set_peer("sql", :slow(each(100ms, 300ms)))
    _ = tasks.map_index(2, at => {
      if at == 0 {
        expect admin().with_timeout(5m).post("/years/2027/decision", "").status() == 204
      } else {
        for round in 1..=40 { expect write.send(birch, 2028, round).status() is 201 | 204 }
      }
    })

    expect eligible_titles(2027) == ["Salt"]
  })
}

test "a correction that races two decisions is either in the results or refused" {
  with_server(() => {
    alder = closed_year()
    statuses = simulate(only: [], () => tasks.map_index(3, at => {
      if at > 0 { return decide(2027).status() }
      alder.by_admin().try_to_enter(2027, [Book("Stone")]).status()
    }))

    expect statuses[1..].sorted() == [204, 409] and statuses[0] is 204 | 409
    title = if statuses[0] == 204 { "Stone" } else { "Salt" }
    expect eligible_titles(2027) == [title]
    expect admin().get(alder.path(2027, "entries")).text_at("entries.0.title") == title
  })
}

test "a ruling or a sale that's answered during a decision isn't lost" {
  set_time_limit(5m)
  with_server(() => {
    (alder, birch) = two_publishers([2020])
    alder.by_admin().enter(2020, [Book("Book 0")])
    is_ruling = each(true, false)
    set_peer("sql", :slow(100ms))
    _ = tasks.map_index(2, at => {
      if at == 0 {
        expect decide(2020).status() == 204
      } else {
        wait(500ms)
        if is_ruling { _ = rule("Book 0", "1990-01-01") } else { sell(1, "2020-01-01", birch) }
        expect admin().get("/years/2020").json_at("is_decided") == "false"
      }
    })

    expect alder.outcomes(2020)
      == [if is_ruling { "published_too_early" } else { "imprint_not_owned" }]
  })
}

test "a ruling that settles a dispute during a decision lets it succeed" {
  set_time_limit(5m)
  with_server(() => {
    (alder, _) = falsely_dated()
    set_peer("sql", :slow(100ms))
    statuses = tasks.map_index(2, at => {
      if at == 0 { return decide(2020).status() }
      wait(500ms)
      rule("Salt", "2019-09-01").status()
    })

    expect statuses == [204, 201] and alder.outcomes(2020) == ["eligible", "eligible"]
  })
}

// Each write but a new publisher would change the entries' results for 2021, and leave it ready to
// be decided. Returns Birch.
fn finely_balanced() -> Publisher {
  (alder, birch) = two_publishers([2020])
  north = Book("North", "Gil Ray")
  birch.by_admin().enter(2020, [north, Book("South"), Book("Snow"), Book("Tide")])
  expect decide(2020).status() == 204 and disregard(birch.disregard_path(2020, 3)).status() == 204

  open_year(2021)
  titles = ["Tide", "Snow", "Salt", "Silk", "Sand", "Slate"]
  alder.by_admin().enter(2021, titles.map(title => Book(title)) + [Book("West", "Jo Orr")])
  birch.by_admin().enter(2021, [Book("Smoke")])
  sell(1, "2020-01-01", birch)
  sell(1, "2020-06-01", alder)
  _ = (rule("Silk", "1990-01-01"), shortlist(2010, 1, "Slate"), find_same(Book("Sand"), north))
  birch
}

test "whatever is changed during a decision, the results that are read after that are final" {
  set_time_limit(5m)
  with_server(() => {
    birch = finely_balanced()
    write = each(Write.all.filter(one => one is not :add_publisher))
    head_start = each(500ms, 2s, 3500ms, 9s)
    before = admin().get("/years/2021/results").body

    set_peer("sql", :slow(100ms))
    replies = tasks.map_index(2, at => {
      if at == 0 { return decide(2021) }
      wait(head_start)
      sent = write.send(birch.by_admin(), 2021)
      expect sent.status() is 201 | 204 or sent.text_at("code") == "decided"
      admin().get("/years/2021/results")
    })

    // Either the year was decided by then, or the change shows.
    expect replies[0].status() == 204 and replies[1].body != before
    expect admin().get("/years/2021/results").body
      == replies[1].body.replace(`"is_final":false`, `"is_final":true`)
  })
}

// Deciding 2021 would take A West, Salt and Salt: A Novel. All their lookalikes are settled, or
// disregarded. A new finding makes Salt a book that was eligible, and each other write that
// `unsettles` leaves a lookalike. Returns Birch.
fn barely_settled() -> Publisher {
  (alder, birch) = two_publishers([2020, 2021])
  birch.by_admin().enter(2020, [
    Book("North", "Gil Ray"),
    Book("South", "Hal Ito"),
    Book("The Salt"),
    Book("Verse", "Kit Orr", [isbn_a]),
    Book("West (Poems)", "Kit Orr", [isbn_a]),
  ])
  expect decide(2020).status() == 204 and disregard(birch.disregard_path(2020, 3)).status() == 204

  alder.by_admin().enter(2021, [Book("Salt"), Book("A West", "K. Orr")])
  birch.by_admin().enter(2021, [Book("Salt: A Novel")])
  _ = find_different(Book("Salt"), Book("Salt: A Novel"))
  _ = find_different(Book("A West", "K. Orr"), Book("Verse", "Kit Orr"))
  birch
}

test "a change that's answered during a decision counts in its search for lookalikes" {
  set_time_limit(5m)
  with_server(() => {
    (birch, write) = (barely_settled(), each(Write.all.filter(one => one.unsettles)))
    head_start = each(500ms, 1500ms, 2500ms, 6s)
    set_peer("sql", :slow(100ms))
    replies = tasks.map_index(2, at => {
      if at == 0 { return decide(2021) }
      wait(head_start)
      sent = write.send(birch.by_admin(), 2021)
      expect sent.status() is 201 | 204
        or (write is :replace_list and sent.text_at("code") == "decided")
      lookalikes_in(2021)
    })

    was_in_time = replies[1].status() == 200
    if replies[0].status() != 204 {
      expect replies[0].text_at("code") == "lookalikes" and write is not :add_finding
    } else if write is :add_finding {
      expect not (was_in_time and eligible_titles(2021).has("Salt"))
    } else {
      expect not was_in_time and eligible_titles(2021) == ["A West", "Salt", "Salt: A Novel"]
    }
  })
}
