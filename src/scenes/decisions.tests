// Deciding a year, and the judges' list.
import server/scenarios { day }
import ../main { with_server }
import ./helpers/calls {
  add_account, add_imprint, add_publisher, admin, decide, eligible_titles, open_year, sell,
  shortlist, skip, try_to_set_rules, usual_rules,
}
import ./helpers/lists { Book }
import ./helpers/setups { closed_year, two_publishers }

with main

test "judges receive the eligible books once the year has closed and been decided" {
  with_server(() => {
    (alder, judge) = (add_publisher("Alder"), add_account("Jo", "judge"))
    imprint = add_imprint("Wren", alder)
    _ = shortlist(2026, imprint, "Smoke")
    open_year(2027)
    alder.enter(2027, [
      Book("Stone"),
      Book("Salt", isbns: ["0-8044-2957-X"]).dated("2026-05-01"),
      Book("Snow"),
    ])

    skip(day * 30)
    expect decide(2027).text_at("code") == "still_open"
    skip(day)
    expect judge.get("/years/2027/eligible").text_at("code") == "not_decided"
    expect judge.post("/years/2027/decision", "").status() == 403
    expect decide(2027).status() == 204

    expect judge.get("/years/2027/eligible").json_at("books.0")
      == `{"title":"Salt","authors":["Ann Lee"],"imprint":"Wren","isbns":["9780804429573"],`
        + `"first_published":"2026-05-01"}`
    expect eligible_titles(2027) == ["Salt", "Stone"]
    expect alder.outcomes(2027) == ["eligible", "eligible", "over_allowance"]
    expect alder.client.get("/years/2027/eligible").status() == 403
  })
}

test "the judges' list is by title, whatever its case, and then by author" {
  with_server(() => {
    (alder, birch) = two_publishers([2020])
    alder.by_admin().enter(2020, [Book("Poems", "Cy Roe"), Book("Tide", "Al Fox")])
    birch.by_admin().enter(2020, [Book("salt"), Book("Poems", "Bo Day")])
    expect decide(2020).status() == 204

    expect eligible_titles(2020) == ["Poems", "Poems", "salt", "Tide"]
    list = admin().get("/years/2020/eligible")
    expect [0, 1].map(at => list.text_at("books.{at}.authors.0")) == ["Bo Day", "Cy Roe"]
  })
}

test "nothing that's recorded later changes a decided year" {
  with_server(() => {
    (alder, birch) = (closed_year(), add_publisher("Birch"))
    expect decide(2027).status() == 204
    paths = [
      "/years/2027/eligible",
      "/years/2027/results",
      alder.path(2027, "results"),
      birch.path(2027, "allowance"),
    ]
    before = paths.map(path => admin().get(path).body)

    sell(1, "2020-01-01", birch)
    expect shortlist(2026, 1, "Smoke").status() == 201
    expect admin().put("/imprints/1", `{"name":"Lark","first_owner_id":2}`).status() == 204
    expect try_to_set_rules(2027, usual_rules(2027)).text_at("code") == "decided"
    expect alder.by_admin().try_to_enter(2027, []).text_at("code") == "decided"
    expect decide(2027).text_at("code") == "decided"
    cedar = add_publisher("Cedar")
    expect cedar.client.get(cedar.path(2027, "results")).status() == 404
    expect paths.map(path => admin().get(path).body) == before
    expect admin().get(alder.path(2027, "results")).json_at("is_final") == "true"
  })
}

test "no date that an entry may have can block the decision" {
  with_server(() => {
    alder = closed_year()
    for (date, status) in [("0001-01-01", 204), ("9999-12-31", 204), ("0000-01-01", 400)] {
      year = 2000 + admin().get("/years").int_at("items.size")
      open_year(year)
      entered = alder.by_admin().try_to_enter(year, [Book(date).dated(date)])
      expect decide(year).status() == 204 and entered.status() == status
    }
  })
}

test "a decision is saved whole or not at all, whatever fails" {
  set_time_limit(5m)
  with_server(() => {
    alder = closed_year()
    retrying = admin().with_header("idempotency-key", "once")
    _ = simulate(() => retrying.post("/years/2027/decision", ""))
    expect retrying.post("/years/2027/decision", "").status() == 204
    expect eligible_titles(2027) == ["Salt"] and alder.outcomes(2027) == ["eligible"]
  })
}
