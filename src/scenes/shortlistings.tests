// A book is recorded as shortlisted only once, whatever it's called.
import tasks
import ../main { with_server }
import ./helpers/calls { add_imprint, add_publisher, admin, decide, open_year, shortlist }
import ./helpers/lists { Book, duet, isbn_a, isbn_b }
import ./helpers/setups { closed_year, two_publishers }

with main

test "a book's shortlisting is recorded once" {
  with_server(() => {
    alder = add_publisher("Alder")
    (wren, lark) = (add_imprint("Wren", alder), add_imprint("Lark", alder))
    id = shortlist(2026, wren, "Salt").int_at("id")
    expect shortlist(2025, lark, "SALT!").text_at("code") == "already_shortlisted"
    expect shortlist(2026, 9, "Stone").text_at("code") == "unknown_imprint"
    expect alder.client.get("/shortlistings").text_at("items.0.title") == "Salt"
    expect admin().delete("/shortlistings/{id}").status() == 204
    expect shortlist(2025, lark, "Salt").status() == 201
  })
}

test "a trademark sign doesn't let a book be shortlisted again" {
  with_server(() => {
    _ = two_publishers([])
    expect shortlist(2018, 1, "Joy™", "Bo Day").status() == 201
    again = shortlist(2018, 1, "Joy", "Bo Day")
    expect again.status() == 409 and again.text_at("code") == "already_shortlisted"
  })
}

test "a book isn't shortlisted again under another of its authors or titles" {
  with_server(() => {
    alder = closed_year()
    alder.by_admin().enter(2027, [duet(), Book("Duo", isbns: [isbn_a])])
    expect decide(2027).status() == 204
    open_year(2028)

    expect shortlist(2027, 1, "Duet", "Ed One").status() == 201
    expect shortlist(2027, 1, "Duet", "Flo Two").text_at("code") == "already_shortlisted"
    expect shortlist(2026, 1, "Duo").text_at("code") == "already_shortlisted"
    expect alder.allowance(2028) == 2

    // These are other books.
    expect shortlist(2027, 1, "Duet").status() == 201
    expect shortlist(2027, 1, "Solo", "Flo Two").status() == 201
    expect alder.allowance(2028) == 4
  })
}

test "two records of one book that are sent at once aren't both taken" {
  with_server(() => {
    alder = closed_year()
    alder.by_admin().enter(2027, [duet()])
    expect decide(2027).status() == 204
    statuses = simulate(only: [], () => {
      tasks.map_index(2, at => shortlist(2027, 1, "Duet", duet().authors[at]).status())
    })

    expect statuses.sorted() == [201, 409]
  })
}

test "a shortlisting that isn't there can't be removed" {
  with_server(() => { expect admin().delete("/shortlistings/9").status() == 404 })
}

// ## Two records that turn out to be one book

test "a year isn't decided while its entries show two shortlistings to be of one book" {
  with_server(() => {
    alder = closed_year()
    for author in duet().authors { expect shortlist(2026, 1, "Duet", author).status() == 201 }
    alder.by_admin().enter(2027, [duet()])
    refusal = decide(2027)
    expect refusal.text_at("code") == "shortlisted_twice" and refusal.contains("1 and 2")

    // Either the second record is a repeat, or the entry is false and there are two books.
    is_repeat = each(true, false)
    if is_repeat {
      expect admin().delete("/shortlistings/2").status() == 204
    } else {
      alder.by_admin().enter(2027, [duet().written_by(["Ed One"])])
    }

    expect decide(2027).status() == 204
    expect alder.allowance(2027) == if is_repeat { 2 } else { 3 }
  })
}

test "a refused decision names the entries that join two shortlistings, and no other" {
  with_server(() => {
    (alder, birch) = two_publishers([2018, 2019])
    alder.by_admin().enter(2018, [Book("North", "Gil Ray", [isbn_a])])
    birch.by_admin().enter(2018, [Book("South", "Hal Ito", [isbn_b])])
    expect decide(2018).status() == 204
    _ = (shortlist(2018, 1, "North", "Gil Ray"), shortlist(2018, 2, "South", "Hal Ito"))
    birch.by_admin()
      .enter(2019, [Book("West", "Kit Orr"), Book("Omnibus", "Jo Pym", [isbn_a, isbn_b])])

    expect decide(2019).text_at("error")
      == "Entries show shortlistings 1 and 2 as one book. Remove one, or mend or disregard an "
        + "entry that joins them: year 2018, publisher 1, rank 1; year 2019, publisher 2, rank 2; "
        + "year 2018, publisher 2, rank 1."
  })
}

test "a second record that races the decision which would expose it is refused, or stops it" {
  with_server(() => {
    alder = closed_year()
    alder.by_admin().enter(2027, [duet()])
    expect shortlist(2027, 1, "Duet", "Ed One").status() == 201
    statuses = simulate(only: [], () => tasks.map_index(2, at => {
      if at == 0 { decide(2027).status() } else { shortlist(2027, 1, "Duet", "Flo Two").status() }
    }))

    expect statuses == [204, 409] or statuses == [409, 201]
  })
}
