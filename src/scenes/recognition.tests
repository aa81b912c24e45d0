// Books that come back, in another edition or another spelling.
import tasks
import ../main { with_server }
import ./helpers/calls {
  add_imprint, add_publisher, admin, decide, eligible_titles, open_overlapping_year, open_year,
  shortlist,
}
import ./helpers/lists { Book, autumn_2026, edition, hardback, isbn_a, paperback }
import ./helpers/setups { closed_year, two_publishers }

with main

test "a new edition isn't eligible again, even at another publisher that doesn't mention the old" {
  with_server(() => {
    (alder, birch) = (closed_year(), add_publisher("Birch"))
    _ = add_imprint("Lark", birch)
    alder.by_admin().enter(2027, [Book("Salt", isbns: [isbn_a]), Book("Dropped")])
    expect decide(2027).status() == 204
    _ = shortlist(2015, 1, "Classic")

    open_year(2028)
    birch.enter(2028, [
      Book("salt."),
      Book("Brine", isbns: [isbn_a]),
      Book("Dropped"),
      Book("Classic"),
      Book("Salt", "Bo Day"),
    ])
    expect birch.outcomes(2028) == [
      "already_eligible published_too_early",
      "already_eligible published_too_early",
      "published_too_early",
      "already_eligible",
      "eligible",
    ]
  })
}

test "a book is followed through a change of title, in years whose windows overlap" {
  with_server(() => {
    alder = closed_year()
    for (year, book) in [
      (2027, Book("Salt").issued_as([hardback])),
      (2028, Book("Brine").issued_as([hardback, paperback])),
      (2029, Book("Brine").dated(autumn_2026)),
    ] {
      open_overlapping_year(year)
      alder.by_admin().enter(year, [book])
      expect decide(year).status() == 204
      expect alder.outcomes(year) == [if year == 2027 { "eligible" } else { "already_eligible" }]
    }
  })
}

test "a book is recognized by any one of its authors, or of its ISBNs" {
  with_server(() => {
    alder = closed_year()
    book = Book("Duet").written_by(["Ed One", "Flo Two", "Gil Three"])
    alder.by_admin().enter(2027, [book.issued_as([paperback, hardback])])
    expect decide(2027).status() == 204 and eligible_titles(2027) == ["Duet"]

    // One at a time, or each would be recognized through the others.
    open_overlapping_year(2028)
    for again in [
      Book("Duet", "Ed One").dated(autumn_2026),
      Book("Duet").written_by(["Hal Four", "Flo Two"]).dated(autumn_2026),
      Book("Duet", "Gil Three").dated(autumn_2026),
      Book("Trio").issued_as([hardback]),
      Book("Trio").issued_as([edition(autumn_2026), paperback]),
    ] {
      alder.by_admin().enter(2028, [again])
      expect alder.outcomes(2028) == ["already_eligible"]
    }
  })
}

test "a new edition isn't eligible again for dropping an accent, or being set in capitals" {
  with_server(() => {
    alder = closed_year()
    for year in [2027, 2028] { open_overlapping_year(year, base_entries: 3) }

    alder.by_admin()
      .enter(2027, [Book("Snow", "Jo Nesbø"), Book("Solaris", "Stanisław Lem"), Book("Kırmızı")])
    expect decide(2027).status() == 204 and eligible_titles(2027).size == 3

    again = [Book("Snow", "Jo Nesbo"), Book("Solaris", "Stanislaw Lem"), Book("KIRMIZI")]
    alder.by_admin().enter(2028, again.map(book => book.dated(autumn_2026)))
    expect alder.outcomes(2028) == ["already_eligible", "already_eligible", "already_eligible"]
  })
}

test "a shortlisting rules its book out of every year but its own" {
  with_server(() => {
    alder = closed_year()
    for (year, outcome) in [
      (2026, "already_eligible"),
      (2027, "eligible"),
      (2028, "already_eligible"),
    ] {
      id = shortlist(year, 1, "Salt").int_at("id")
      expect alder.outcomes(2027) == [outcome]
      expect admin().delete("/shortlistings/{id}").status() == 204
    }
  })
}

test "a book that was dropped for want of room may be entered again" {
  with_server(() => {
    alder = closed_year()
    (salt, stone) = (Book("Salt").dated(autumn_2026), Book("Stone").dated(autumn_2026))
    alder.by_admin().enter(2027, [salt, stone])
    expect decide(2027).status() == 204
    open_overlapping_year(2028)
    alder.by_admin().enter(2028, [salt, stone])
    expect alder.outcomes(2028) == ["already_eligible", "eligible"]
  })
}

test "two years that are decided at once don't both take a book" {
  with_server(() => {
    alder = closed_year()
    open_overlapping_year(2028)
    alder.by_admin().enter(2028, [Book("Salt").dated(autumn_2026)])
    expect simulate(only: [], () => tasks.map_index(2, at => decide(2027 + at).status()))
      == [204, 204]
    expect eligible_titles(2027) + eligible_titles(2028) == ["Salt"]
  })
}

test "a trademark or copyright sign doesn't make a book new" {
  with_server(() => {
    (first, again) = each(
      ("Happiness™", "Happiness"),
      ("Care℠", "Care"),
      ("Salt", "Saltⓒ"),
      ("Route №9", "Route No 9"),
    )
    (alder, _) = two_publishers([2020, 2021])
    alder.by_admin().enter(2020, [Book(first, "Will Ferguson")])
    expect decide(2020).status() == 204
    alder.by_admin().enter(2021, [Book(again, "Will Ferguson")])
    record = "\{\"year\":2020,\"rank\":1,\"title\":\"{first}\"}"
    expect alder.explained(2021) == ["already_eligible {record} published_too_early"]
  })
}

test "a placeholder ISBN is shown, and its date counts, but it joins no books" {
  with_server(() => {
    (short, long) = each(("0000000000", "9780000000002"), ("9999999999", "9789999999991"))
    (alder, _) = two_publishers([2022, 2023])
    alder.by_admin()
      .enter(2022, [Book("Ember", "Bea Kim", [short]), Book("Frost", "Cal Wu", [short])])
    expect decide(2022).status() == 204 and eligible_titles(2022) == ["Ember", "Frost"]
    expect admin().get("/years/2022/eligible").text_at("books.1.isbns.0") == long

    alder.by_admin().enter(2023, [Book("Gale", "Di Fox", [long]), Book("Ember", "Bea Kim")])
    expect alder.outcomes(2023) == ["eligible", "already_eligible published_too_early"]
  })
}
