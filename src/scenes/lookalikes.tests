// Entries that look like a record of another book.
import tasks
import ../main { with_server }
import ./helpers/calls {
  Publisher, Rules, admin, alike_titles, decide, disregard, eligible_titles, find_different,
  find_same, lookalikes_in, open_year, set_rules, shortlist, usual_rules,
}
import ./helpers/lists { Book, glass_road, isbn_a, retitled }
import ./helpers/setups { retitled_edition, two_publishers, two_smokes }
import ./records { glass_road_record, smoke_records }

with main

// Birch has entered the retitled Glass Road for 2021.
pub fn expect_retitling_caught() {
  listed = `{"entries":[{"publisher_id":2,"rank":1,"title":"Glass Road: A Novel","like":[`
    + glass_road_record
    + `]}]}`
  expect lookalikes_in(2021).body == listed
  before = admin().get("/years/2021/results").body
  refusal = decide(2021)
  expect refusal.status() == 409 and refusal.text_at("code") == "lookalikes"
  expect admin().get("/years/2021/results").body == before

  expect find_same(glass_road(), retitled()).status() == 201 and alike_titles(2021) == []
  expect admin().delete("/findings/1").status() == 204 and lookalikes_in(2021).body == listed
  expect find_same(glass_road(), retitled()).status() == 201
  expect decide(2021).status() == 204 and eligible_titles(2021) == ["Ember", "Tide"]
  expect lookalikes_in(2021).status() == 409 and lookalikes_in(2021).text_at("code") == "decided"
  expect lookalikes_in(2022).status() == 404
}

test "a retitled edition holds up the decision until a finding settles it" {
  with_server(() => {
    _ = retitled_edition()
    expect_retitling_caught()
  })
}

test "one finding of different settles both entries, under any of their authors" {
  with_server(() => {
    (alder, birch) = two_publishers([2020])
    sagas: List<Text> = ["Saga: Dawn", "Saga: Dusk"]
    alder.by_admin().enter(2020, sagas.map(title => Book(title).written_by(["Ed One", "Flo Two"])))
    birch.by_admin().enter(2020, [Book("Saga", "Gil Ray")])
    expect alike_titles(2020) == [sagas, sagas.reversed()]

    _ = find_different(Book("Saga: Dawn", "Ed One"), Book("Saga: Dusk", "Flo Two"))
    expect alike_titles(2020) == []
    expect decide(2020).status() == 204 and eligible_titles(2020).size == 3
  })
}

test "only an eligible entry is listed, but it may look like a refused one until that's disregarded" {
  with_server(() => {
    (alder, birch) = two_publishers([2020, 2021])
    birch.by_admin().enter(2020, [
      Book("North", "Gil Ray"),
      Book("South", "Hal Ito"),
      Book("West (Poems)", "Kit Orr"),
    ])
    expect decide(2020).status() == 204 and birch.outcomes(2020)[2] == "over_allowance"
    alder.by_admin().enter(2021, [Book("Salt"), Book("Tide", "Al Roe"), Book("A West", "K. Orr")])
    expect alike_titles(2021) == []

    open_year(2021, base_entries: 3)
    expect lookalikes_in(2021).json_at("entries")
      == `[{"publisher_id":1,"rank":3,"title":"A West","like":[`
        + `{"year":2020,"publisher_id":2,"rank":3,"title":"West (Poems)","authors":["Kit Orr"],`
        + `"isbns":[],"published_on":"2019-09-01","is_eligible":false}]}]`
    expect disregard(birch.disregard_path(2020, 3)).status() == 204 and alike_titles(2021) == []
    expect decide(2021).status() == 204 and eligible_titles(2021).size == 3
  })
}

test "an entry looks like other years' shortlistings, and the older refusals come first" {
  with_server(() => {
    _ = two_smokes()
    _ = shortlist(2020, 1, "A Smoke", "Bo Day")
    expect lookalikes_in(2020).json_at("entries.0.like") == "[{smoke_records}]"
    _ = find_same(Book("Smoke", "Bo Day"), Book("Smoke: Stories", "Bo Day"))
    expect alike_titles(2020).size == 1 and decide(2020).text_at("code") == "shortlisted_twice"
    set_rules(2020, Rules { ..usual_rules(2020), closes_on: "2030-03-31" })
    expect alike_titles(2020).size == 1 and decide(2020).text_at("code") == "still_open"

    _ = find_same(Book("The Smoke", "Bo Day"), Book("Smoke", "Bo Day"))
    expect alike_titles(2020) == []
  })
}

test "a finding of different counts under a name that only a decided year gives the book" {
  with_server(() => {
    (alder, birch) = two_publishers([2020, 2021])
    alder.by_admin().enter(2020, [Book("Salt", isbns: [isbn_a]), Book("Brine", "Al Roe", [isbn_a])])
    expect decide(2020).status() == 204
    birch.by_admin().enter(2021, [Book("The Salt", "Bo Lee")])
    expect alike_titles(2021) == [["The Salt", "Salt"]]
    _ = find_different(Book("Brine", "Al Roe"), Book("The Salt", "Bo Lee"))
    expect alike_titles(2021) == []
  })
}

test "an entry's first twenty records are listed, and the rest still hold up the decision" {
  with_server(() => {
    (alder, _) = two_publishers([2020])
    open_year(2020, base_entries: 1)
    sagas = List.filled_by(22, n => Book("Saga: {n}"))
    alder.by_admin().enter(2020, sagas)
    expect alike_titles(2020) == [sagas[..21].map(one => one.title)]
    for other in sagas[1..21] { _ = find_different(sagas[0], other) }
    expect alike_titles(2020) == [["Saga: 0", "Saga: 21"]]
    expect decide(2020).text_at("code") == "lookalikes"
  })
}

test "of two years that are decided at once with entries that look alike, one is held up" {
  with_server(() => {
    (alder, birch) = two_publishers([2020, 2021])
    alder.by_admin().enter(2020, [glass_road()])
    birch.by_admin().enter(2021, [retitled()])
    statuses = simulate(only: [], () => tasks.map_index(2, at => decide(2020 + at).status()))
    expect statuses.sorted() == [204, 409]
  })
}

pub fn expect_held_up_by(alder: Publisher, earlier: Str, title: Str) {
  open_year(2021)
  alder.by_admin().enter(2021, [Book(title, "Bea Kim")])
  expect alike_titles(2021) == [[Text(title), Text(earlier)]]
  refusal = decide(2021)
  expect refusal.status() == 409 and refusal.text_at("code") == "lookalikes"
}

test "an invisible character doesn't hide a lookalike" {
  with_server(() => {
    (earlier, title) = each(
      ("The Ember", "\u{feff}The Ember: A Novel"),
      ("The Ember", "\u{200b}The Ember: A Novel"),
      ("The Ember", "The\u{200e} Ember: A Novel"),
      ("\u{200e}The Ember", "The Ember: A Novel"),
    )
    (alder, _) = two_publishers([2020])
    alder.by_admin().enter(2020, [Book(earlier, "Bea Kim")])
    expect decide(2020).status() == 204
    expect_held_up_by(alder, earlier, title)
  })
}
