// Disregarding a refused entry of a decided year.
import tasks
import ../main { with_server }
import ./helpers/calls { add_account, admin, decide, disregard, eligible_titles, shortlist }
import ./helpers/replies { entries_named_by, outcomes }
import ./helpers/setups { wrongly_joined }

with main

test "a refused entry stops barring a rival's book while it's disregarded" {
  with_server(() => {
    (alder, birch) = wrongly_joined()
    barred: List<Text> = ["already_eligible published_too_early"]
    expect alder.outcomes(2021) == barred and birch.outcomes(2021) == barred
    decided: List<Text> = [
      "/years/2020",
      birch.path(2020, "entries"),
      "/years/2020/results",
      "/years/2020/eligible",
    ]
    before = decided.map(path => admin().get(path).body)

    tide = birch.disregard_path(2020, 2)
    expect disregard(tide).status() == 204
    own = alder.client.get(alder.path(2021, "results"))
    expect outcomes(own.body) == ["eligible"] and birch.outcomes(2021) == barred
    expect own.text_at("entries.0.first_published") == "2020-09-01"
    expect admin().get("/years/2021/results").json_at("publishers.0") == own.body
    expect decided.map(path => admin().get(path).body) == before
    expect admin().get("/disregards").json_at("items")
      == `[{"year":2020,"publisher_id":2,"rank":2,"title":"Tide","reason":"Wrong ISBN"}]`

    expect admin().delete(tide).status() == 204
    expect admin().get("/disregards").json_at("items") == "[]" and alder.outcomes(2021) == barred
    expect admin().delete(tide).status() == 404
  })
}

test "only an administrator disregards an entry, and only a refused one of a decided year" {
  with_server(() => {
    (alder, birch) = wrongly_joined()
    for (path, code) in [
      (birch.disregard_path(2020, 1), "was_eligible"),
      (alder.disregard_path(2021, 1), "not_decided"),
    ] {
      refusal = disregard(path)
      expect refusal.status() == 409 and refusal.text_at("code") == code
      expect admin().delete(path).status() == 404
    }

    for (year, rank) in [(2020, 3), (2020, 1 << 40), (2021, 2), (2019, 1)] {
      expect disregard(birch.disregard_path(year, rank)).status() == 404
    }

    tide = birch.disregard_path(2020, 2)
    for size in [0, 301] { expect disregard(tide, "é".repeat(size)).status() == 400 }
    for client in [birch.client, add_account("Jo", "judge")] {
      expect client.put(tide, `{"reason":"Mine"}`).status() == 403
      expect client.delete(tide).status() == 403 and client.get("/disregards").status() == 403
    }

    expect admin().get("/disregards").json_at("items") == "[]"
  })
}

test "disregards are listed a page at a time, each with its latest reason" {
  with_server(() => {
    (alder, birch) = wrongly_joined()
    expect decide(2021).status() == 204
    for (publisher, year, rank, reason) in [
      (birch, 2021, 1, "Third"),
      (birch, 2020, 2, "Replaced"),
      (alder, 2021, 1, "Second"),
      (birch, 2020, 2, "First"),
    ] {
      expect disregard(publisher.disregard_path(year, rank), reason).status() == 204
    }

    page = admin().get("/disregards?limit=2")
    rest = admin().get("/disregards?after={page.text_at("next")}")
    expect page.text_at("items.0.reason") == "First" and page.text_at("items.1.reason") == "Second"
    expect rest.int_at("items.size") == 1 and rest.text_at("items.0.reason") == "Third"
  })
}

test "undoing a disregard changes no decision, but joins the books' shortlistings again" {
  with_server(() => {
    (_, birch) = wrongly_joined()
    tide = birch.disregard_path(2020, 2)
    expect disregard(tide).status() == 204
    expect decide(2021).status() == 204 and eligible_titles(2021) == ["Tide"]
    expect shortlist(2020, 2, "Salt").status() == 201
    expect shortlist(2021, 1, "Tide", "Al Roe").status() == 201

    decided = ["/years/2021/results", "/years/2021/eligible"]
    before = decided.map(path => admin().get(path).body)
    expect admin().delete(tide).status() == 204
    expect decided.map(path => admin().get(path).body) == before

    expect entries_named_by(decide(2022)) == [(2020, 2, 1), (2020, 2, 2)]
    expect disregard(tide).status() == 204 and decide(2022).status() == 204
  })
}

test "an undoing that races a decision either stops it, or is no part of its results" {
  with_server(() => {
    (_, birch) = wrongly_joined()
    tide = birch.disregard_path(2020, 2)
    expect disregard(tide).status() == 204
    _ = (shortlist(2020, 2, "Salt"), shortlist(2021, 1, "Tide", "Al Roe"))
    statuses = simulate(only: [], () => tasks.map_index(2, at => {
      if at == 0 { decide(2021).status() } else { admin().delete(tide).status() }
    }))

    expect statuses == [409, 204] or (statuses == [204, 204] and eligible_titles(2021) == ["Tide"])
  })
}
