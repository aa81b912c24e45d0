// Entries that only a rival's date would refuse.
import ../main { with_server }
import ./helpers/calls { add_publisher, admin, decide, disregard, find_same, rule, shortlist }
import ./helpers/lists { Book, edition }
import ./helpers/replies { dispute_named_by, explained }
import ./helpers/setups { falsely_dated, tide_and, two_publishers }

with main

type Settling = ruled_new | ruled_old | corrected

test "a rival's early date holds up the decision, until a ruling or a correction settles it" {
  with_server(() => {
    (alder, birch) = falsely_dated()
    expect alder.outcomes(2020) == ["eligible", "eligible"]
    before = admin().get("/years/2020/results").body
    expect dispute_named_by(decide(2020)) == [1, 2, 2, 1]
    expect admin().get("/years/2020/results").body == before
    expect admin().get("/years/2020").json_at("is_decided") == "false"

    settling = each(Settling.all)
    match settling {
      :ruled_new => expect rule("Salt", "2019-09-01").status() == 201
      :ruled_old => expect rule("Salt", "1990-01-01").status() == 201
      :corrected => birch.by_admin().enter(2020, [])
    }

    expect decide(2020).status() == 204
    salt = if settling is :ruled_old { "published_too_early" } else { "eligible" }
    expect alder.outcomes(2020) == ["eligible", salt]
    if settling is :ruled_new { expect birch.outcomes(2020) == ["imprint_not_owned"] }
  })
}

test "an entry isn't disputed if it would be refused anyway, or isn't refused" {
  with_server(() => {
    (alder, birch) = falsely_dated()
    salt = Book("Salt")
    (own, rivals_date, outcome) = each(
      (salt.living([]), "1990-01-01", "published_too_early not_resident"),
      (
        salt.issued_as([edition("2019-09-01"), edition("2018-01-01")]),
        "1990-01-01",
        "published_too_early",
      ),
      (salt, "2019-05-01", "eligible"),
    )
    alder.by_admin().enter(2020, tide_and(own))
    birch.by_admin().enter(2020, [Book("Salt").under(1).dated(rivals_date)])
    expect decide(2020).status() == 204 and alder.outcomes(2020) == ["eligible", outcome]
    expect admin().get(alder.path(2020, "results")).text_at("entries.1.first_published")
      == rivals_date
  })
}

test "an entry isn't disputed if a decided year has an early date, unless that's disregarded" {
  with_server(() => {
    (alder, birch) = falsely_dated()
    birch.by_admin().enter(2019, [Book("Salt").under(1).dated("1990-01-01")])
    expect decide(2019).status() == 204
    expect alder.outcomes(2020) == ["eligible", "published_too_early"]
    if each(false, true) {
      expect disregard(birch.disregard_path(2019, 1)).status() == 204
      expect dispute_named_by(decide(2020)) == [1, 2, 2, 1]
    } else {
      if each(false, true) { birch.by_admin().enter(2020, []) }
      expect decide(2020).status() == 204
      expect alder.outcomes(2020) == ["eligible", "published_too_early"]
    }
  })
}

test "a dispute names the first entry and the earliest date, each by publisher and then rank" {
  with_server(() => {
    (alder, birch) = falsely_dated()
    cedar = add_publisher("Cedar")
    birch.by_admin().enter(2020, [
      Book("Snow"),
      Book("Salt").dated("2019-03-31"),
      Book("Salt").dated("1990-01-01"),
      Book("Salt").dated("1990-01-01"),
    ])
    cedar.by_admin()
      .enter(2020, ["Salt", "Snow"].map(title => Book(title).under(2).dated("1990-01-01")))
    expect decide(2020).text_at("error")
      == "The entry of publisher 1, rank 2, is too early only by other publishers' dates. "
        + "The earliest is from publisher 2, rank 3. Rule on the date, or correct a list."
    alder.by_admin().enter(2020, [])
    expect dispute_named_by(decide(2020)) == [2, 1, 3, 2]
  })
}

test "a dispute that a finding causes is settled by a ruling on either name" {
  with_server(() => {
    (alder, birch) = two_publishers([2020])
    (salt, brine) = (Book("Salt"), Book("Brine", "Cy Roe").dated("1990-01-01"))
    alder.by_admin().enter(2020, [salt])
    birch.by_admin().enter(2020, [brine])
    expect find_same(salt, brine).status() == 201
    expect dispute_named_by(decide(2020)) == [1, 1, 2, 1]

    expect rule("Brine", "2019-06-01", "Cy Roe").status() == 201 and decide(2020).status() == 204
    review = admin().get("/years/2020/results")
    for at in [0, 1] {
      expect review.text_at("publishers.{at}.entries.0.first_published") == "2019-06-01"
    }

    expect alder.outcomes(2020) == ["eligible"]
    expect explained(review.json_at("publishers.1"))
      == [`duplicate {"year":2020,"rank":1,"title":"Salt"}`]
    expect explained(birch.client.get(birch.path(2020, "results")).body) == ["duplicate"]
  })
}

test "a dispute comes after a repeated shortlisting, and before a lookalike" {
  with_server(() => {
    _ = falsely_dated()
    _ = (shortlist(2017, 1, "The Tide", "Al Roe"), shortlist(2018, 1, "Ebb", "Al Roe"))
    _ = find_same(Book("The Tide", "Al Roe"), Book("Ebb", "Al Roe"))
    expect decide(2020).text_at("code") == "shortlisted_twice"
    expect admin().delete("/findings/1").status() == 204
    expect decide(2020).text_at("code") == "disputed"
    expect rule("Salt", "2019-09-01").status() == 201
    expect decide(2020).text_at("code") == "lookalikes"
  })
}
