// What a rival's list gives away. NOTES.md says how much may show. Each two_worlds test changes
// everything else about Birch's list, and fails if any route then answers an outsider differently.
import server/two_worlds
import ../main { with_server }
import ./helpers/calls { Publisher, Rules, add_account, decide, set_rules, usual_rules }
import ./helpers/lists { Book, Period, abroad, autumn_2026, edition, hardback, isbn_a, paperback }
import ./helpers/setups { two_publishers }

with main

// Returns Alder and Birch, whose imprints are 1 and 2. 2027 has closed, and allows two entries
// each. In it and in 2028, Alder has entered Salt, Stone and Snow. If Salt's author is abroad in
// 2027, a rival's early date for it doesn't hold up the decision.
fn rivals(is_salt_abroad: Bool = false) -> (Publisher, Publisher) {
  (alder, birch) = two_publishers([])
  for year in [2027, 2028] {
    set_rules(year, Rules { ..usual_rules(2027), closes_on: "2027-02-28", base_entries: 2 })
    salt = if is_salt_abroad and year == 2027 { Book("Salt").living(abroad) } else { Book("Salt") }
    books = [salt, Book("Stone", isbns: [isbn_a]), Book("Snow")]
    alder.by_admin().enter(year, books.map(book => book.dated(autumn_2026)))
  }

  (alder, birch)
}

const old_edition = edition("2025-05-05")

// It takes Stone from Alder, and gives Salt an earlier date.
fn rival_list() -> List<Book> {
  [Book("Stone"), Book("Salt").issued_as([old_edition]), Book("Silk")]
}

test "until the decision, nothing of a rival's list shows, even where it has the same books" {
  set_time_limit(5m)
  two_worlds.run(with_server, worlds => {
    (alder, birch) = rivals()
    outsiders = [alder.client, add_account("Jo", "judge")]
    _ = worlds.secretly(
      birch.client,
      outsiders,
      () => birch.by_admin().try_to_enter(2027, rival_list()),
    )
  })
}

test "after the decision, a shared book shows its first date, and that another entry took it" {
  with_server(() => {
    (alder, birch) = rivals(is_salt_abroad: true)
    birch.by_admin().enter(2027, rival_list())
    expect decide(2027).status() == 204

    expect alder.client.get(alder.path(2027, "results")).body
      == `{"publisher_id":1,"is_final":true,`
        + `"allowance":{"total":2,"base":2,"extra":0,"shortlistings":[]},"entries":[`
        + `{"rank":1,"title":"Salt","first_published":"2025-05-05","is_eligible":false,`
        + `"reasons":[{"code":"published_too_early","message":`
        + `"The book was first published on 2025-05-05, which is before 2026-04-01."},`
        + `{"code":"not_resident","message":"Ann Lee is resident for 0 of the 183 days needed `
        + `between 2026-01-01 and 2026-12-31."}]},`
        + `{"rank":2,"title":"Stone","first_published":"2026-09-01","is_eligible":false,`
        + `"reasons":[{"code":"duplicate","message":`
        + `"Another entry of the same book is eligible this year."}]},`
        + `{"rank":3,"title":"Snow","first_published":"2026-09-01","is_eligible":true,`
        + `"reasons":[]}]}`
    expect alder.outcomes(2028)[..2] == ["published_too_early", "already_eligible"]
  })
}

test "after the decision, nothing else of a rival's list shows, in that year or a later one" {
  set_time_limit(5m)
  two_worlds.run(with_server, worlds => {
    (alder, birch) = rivals(is_salt_abroad: true)

    // This also takes Stone and dates Salt, but with other titles, authors, editions and ranks.
    other_list = [
      Book("Rock", "Cy Roe").issued_as([hardback, paperback]),
      Book("Sand").living(abroad),
      Book("Snow").under(1).dated("2026-12-01"),
      Book("SALT!")
        .under(1)
        .written_by(["Bo Day", "Ann Lee"])
        .issued_as([edition("2025-06-06"), old_edition])
        .living(abroad),
    ]
    _ = worlds.secretly_either(
      birch.client,
      [alder.client],
      () => birch.by_admin().try_to_enter(2027, rival_list()),
      () => birch.by_admin().try_to_enter(2027, other_list),
    )
    expect decide(2027).status() == 204
  })
}

test "judges can't tell a ranking, a residence or a refused entry" {
  set_time_limit(5m)
  two_worlds.run(with_server, worlds => {
    (_, birch) = rivals()
    (silk, sand) = (Book("Silk"), Book("Sand"))
    other_list = [
      Book("Slate").living(abroad),
      sand.living([Period { country: "IE", from: "2026-02-02" }]),
      silk,
      Book("Sleet"),
    ]
    _ = worlds.secretly_either(
      birch.client,
      [add_account("Jo", "judge")],
      () => birch.by_admin().try_to_enter(2027, [silk, sand]),
      () => birch.by_admin().try_to_enter(2027, other_list),
    )
    expect decide(2027).status() == 204
  })
}
