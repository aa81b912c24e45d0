// Which shortlistings earn a publisher extra entries.
import ../main { with_server }
import ./helpers/calls {
  Rules, add_account, add_imprint, add_publisher, admin, decide, eligible_titles, open_year, sell,
  set_rules, shortlist, usual_rules,
}
import ./helpers/lists { Book }
import ./helpers/setups { two_publishers }

with main

test "a shortlisting benefits whoever owns its imprint on the closing date" {
  with_server(() => {
    (alder, birch) = (add_publisher("Alder"), add_publisher("Birch"))
    wren = add_imprint("Wren", alder)
    open_year(2027)
    _ = shortlist(2026, wren, "Salt")
    sell(wren, "2027-04-01", birch)
    expect (alder.allowance(2027), birch.allowance(2027)) == (2, 1)
    sell(wren, "2027-03-31", birch)
    expect (alder.allowance(2027), birch.allowance(2027)) == (1, 2)
    set_rules(2027, Rules { ..usual_rules(2027), closes_on: "2027-03-30" })
    expect (alder.allowance(2027), birch.allowance(2027)) == (2, 1)
  })
}

test "only recent shortlistings count, and the publisher is told which" {
  with_server(() => {
    (alder, birch) = (add_publisher("Alder"), add_publisher("Birch"))
    wren = add_imprint("Wren", alder)
    set_rules(2027, Rules { ..usual_rules(2027), entries_per_shortlisting: 2 })
    for year in [2023, 2024, 2026, 2027, 2028] { _ = shortlist(year, wren, "Of {year}") }

    path = alder.path(2027, "allowance")
    expect admin().get(path).body
      == `{"total":5,"base":1,"extra":4,"shortlistings":[`
        + `{"year":2024,"title":"Of 2024","imprint_id":1},`
        + `{"year":2026,"title":"Of 2026","imprint_id":1}]}`
    expect birch.client.get(path).status() == 403
    expect add_account("Jo", "judge").get(path).status() == 403
    expect admin().get("/years/2027/publishers/9/allowance").status() == 404
  })
}

test "a publisher that has no allowance doesn't keep a book from one that has" {
  with_server(() => {
    (alder, birch) = two_publishers([])
    open_year(2020, base_entries: 0)
    expect shortlist(2019, 2, "Smoke", "Bo Day").status() == 201
    for publisher in [alder, birch] { publisher.by_admin().enter(2020, [Book("Salt")]) }
    expect decide(2020).status() == 204

    expect alder.allowance(2020) == 0 and alder.outcomes(2020) == ["over_allowance"]
    expect birch.allowance(2020) == 1 and birch.outcomes(2020) == ["eligible"]
    expect eligible_titles(2020) == ["Salt"]
    expect admin().get("/years/2020/eligible").text_at("books.0.imprint") == "Lark"
  })
}
