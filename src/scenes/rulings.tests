// Rulings on when a book was first published.
import tasks
import ../main { with_server }
import ./helpers/calls {
  add_publisher, admin, decide, open_overlapping_year, open_year, rule, shortlist,
}
import ./helpers/lists { Book, autumn_2026 }
import ./helpers/replies { outcomes }
import ./helpers/setups { closed_year }

with main

test "a ruling overrides a rival's false date, until it's removed" {
  with_server(() => {
    (alder, birch) = (closed_year(), add_publisher("Birch"))
    birch.by_admin().enter(2027, [Book("Salt").under(1).dated("1999-01-01")])
    review = "/years/2027/results"
    expect outcomes(admin().get(review).json_at("publishers.0")) == ["published_too_early"]

    id = rule("Salt", "2026-09-01").int_at("id")
    expect outcomes(admin().get(review).json_at("publishers.0")) == ["eligible"]
    expect rule("SALT", "2026-09-02").text_at("code") == "already_ruled"
    expect admin().get("/rulings").int_at("items.size") == 1
    expect alder.client.get("/rulings").status() == 403

    expect admin().delete("/rulings/{id}").status() == 204
    expect outcomes(admin().get(review).json_at("publishers.0")) == ["published_too_early"]
  })
}

test "of two shortlistings or rulings of one title that are sent at once, one is taken" {
  with_server(() => {
    _ = closed_year()
    (titles, is_ruling) = (["Salt", "SALT"], each(true, false))
    statuses = simulate(only: [], () => tasks.map_index(2, at => {
      reply = if is_ruling {
        rule(titles[at], "2026-09-01")
      } else {
        shortlist(2026, 1, titles[at])
      }

      reply.status()
    }))

    expect statuses.sorted() == [201, 409]
  })
}

test "a ruling mends a date from a decided year, but doesn't make a book eligible twice" {
  with_server(() => {
    alder = closed_year()
    alder.by_admin().enter(2027, [Book("Salt"), Book("Mistyped").dated("2017-09-01")])
    expect decide(2027).status() == 204

    open_year(2028)
    titles = ["Salt", "Mistyped"]
    alder.enter(2028, titles.map(title => Book(title)))

    expect alder.outcomes(2028) == ["already_eligible published_too_early", "published_too_early"]
    for title in titles { expect rule(title, "2027-09-01").status() == 201 }
    expect alder.outcomes(2028) == ["already_eligible", "eligible"]
  })
}

test "a ruling that's removed after a decision stays in that year's results, and in no other's" {
  with_server(() => {
    alder = closed_year()
    id = rule("Salt", "2020-01-01").int_at("id")
    expect decide(2027).status() == 204
    expect admin().delete("/rulings/{id}").status() == 204

    open_overlapping_year(2028)
    alder.by_admin().enter(2028, [Book("Salt").dated(autumn_2026)])
    expect alder.outcomes(2027) == ["published_too_early"] and alder.outcomes(2028) == ["eligible"]
  })
}

test "of several rulings on a book the earliest counts, whenever it was made" {
  with_server(() => {
    alder = closed_year()
    alder.by_admin().enter(2027, [Book("Duet").written_by(["Ed One", "Flo Two", "Gil Three"])])
    for (author, ruled, first_published) in [
      ("Ed One", "2026-11-01", "2026-11-01"),
      ("Flo Two", "2026-10-01", "2026-10-01"),
      ("Gil Three", "2026-12-01", "2026-10-01"),
    ] {
      expect rule("Duet", ruled, author).status() == 201
      results = alder.client.get(alder.path(2027, "results"))
      expect results.text_at("entries.0.first_published") == first_published
    }
  })
}

test "a ruling that isn't there can't be removed" {
  with_server(() => { expect admin().delete("/rulings/9").status() == 404 })
}
