// Saving a publisher's list.
import server/scenarios { day }
import ../main { with_server }
import ./helpers/calls { add_imprint, add_publisher, open_year, skip }
import ./helpers/lists { Book, Edition, Period, autumn_2026 }
import ./helpers/setups { two_publishers }

with main

test "a publisher replaces its own ranking, and no other" {
  with_server(() => {
    (alder, birch) = (add_publisher("Alder"), add_publisher("Birch"))
    _ = add_imprint("Wren", alder)
    (salt, stone) = (Book("Salt"), Book("Stone"))
    open_year(2027)
    open_year(2028)
    alder.enter(2027, [salt, stone])
    alder.enter(2027, [stone, salt])
    alder.enter(2028, [])
    birch.enter(2027, [])

    path = alder.path(2027, "entries")
    expect birch.client.get(path).status() == 403
    expect birch.client.put(path, alder.ranking(2027, [])).status() == 403
    expect alder.client.get(path).body == alder.ranking(2027, [stone, salt])
    alder.enter(2027, [])
    expect alder.client.get(path).body == `{"entries":[]}`
  })
}

test "a malformed list is refused, and leaves the last one" {
  with_server(() => {
    alder = add_publisher("Alder")
    salt = Book("Salt").under(add_imprint("Wren", alder))
    open_year(2027)
    alder.enter(2027, [salt])
    for wrong in [
      salt.issued_as([]),
      Book("Salt", isbns: ["9780804429574"]),
      salt.living([Period { from: "2026-02-01", to: "2026-01-31" }]),
      Book("Salt", "a\u{0}"),
    ] {
      expect alder.try_to_enter(2027, [wrong]).status() == 400
    }

    expect alder.try_to_enter(2027, [salt.under(9)]).status() == 422
    expect alder.try_to_enter(2028, [salt.dated(autumn_2026)]).status() == 404
    expect alder.client.get(alder.path(2027, "entries")).body == alder.ranking(2027, [salt])
  })
}

// Each has `more` than an entry may of something, and comes with the field that would be refused.
fn at_the_limits(more: Int) -> List<(Book, Text)> {
  [
    (Book("é".repeat(300 + more)), "title"),
    (Book("Salt").issued_as(List.filled(100 + more, Edition {})), "editions"),
    (Book("Salt").written_by(List.filled(20 + more, "Ann Lee"[..])), "authors"),
    (Book("Salt").living(List.filled(200 + more, Period {})), "authors[0].residence"),
  ]
}

test "an entry may reach each of its limits, and one past any of them leaves the last list" {
  with_server(() => {
    alder = two_publishers([2020]).0.by_admin()
    for at, (largest, _) in at_the_limits(0) {
      alder.enter(2020, [largest])
      (too_large, field) = at_the_limits(1)[at]
      refusal = alder.try_to_enter(2020, [too_large])
      expect refusal.status() == 400 and refusal.text_at("field") == "entries[0].{field}"
      expect alder.client.get(alder.path(2020, "entries")).body == alder.ranking(2020, [largest])
    }
  })
}

test "after the closing date, only an administrator can change a list" {
  with_server(() => {
    alder = add_publisher("Alder")
    open_year(2027)
    skip(day * 30 + 14h + 50m)
    alder.enter(2027, [])
    skip(10m)
    expect alder.try_to_enter(2027, []).text_at("code") == "closed"
    expect alder.by_admin().try_to_enter(2027, []).status() == 204
  })
}
