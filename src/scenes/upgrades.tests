// What older builds saved, once today's has upgraded their databases.
import sql
import server/test_db
import ../likeness
import ../main { with_upgrade_from }
import ./helpers/calls {
  Publisher, add_account, admin, decide, disregard, eligible_titles, find_same, open_year,
  refusal_of, rule, shortlist, skip,
}
import ./helpers/lists { Book, retitled }
import ./lookalikes { expect_held_up_by, expect_retitling_caught }
import ./same_as { expect_winter_crossing_explained }

with main

// ## From the first build

// 2026 was decided by a build that told ø from o, and ł from l. Its marks stand for that build's.
const decided_by_first_build: Sql = """
  insert into publisher (name) values ('Alder');
  insert into imprint (name, first_owner_id) values ('Wren', 1);
  insert into prize_year values
    (2026, '2026-03-31', '2025-04-01', '2027-03-31', '\{GB}', '2025-01-01', '2025-12-31', 0, 9, 1, 3);
  insert into entry (year, publisher_id, rank, title, imprint_id, editions, authors)
    select 2026, 1, rank, title, 1, jsonb_build_array(jsonb_build_object('published_on', day)),
      jsonb_build_array(jsonb_build_object('name', name, 'residence', '[]'::jsonb))
    from (values
      (1, 'Snow', 'Jo Nesbø', '2026-09-01'), (2, 'Solaris', 'Stanisław Lem', '1961-01-01'),
      (3, 'Twice', 'Jo Nesbø', '2026-09-01'), (4, 'Twice', 'Jo Nesbo', '2026-09-01')
    ) stated (rank, title, name, day);
  insert into entry_mark
    select 'older ' || id, id, (editions->0->>'published_on')::date, case when rank <> 2 then 2026 end
    from entry;
  update prize_year set is_decided = true;
  insert into shortlisting (year, imprint_id, title, author, mark)
    values (2015, 1, 'Classic', 'Jo Nesbø', 'older');
  insert into ruling (title, author, first_published, mark)
    values ('Ruled', 'Jo Nesbø', '1999-01-01', 'older')
  """

test "what an older build recorded is recognized under either spelling" {
  with_upgrade_from(:first, [decided_by_first_build], () => {
    alder = Publisher { id: 1, client: add_account("Alder", "publisher", 1) }
    open_year(2027)
    for (nesbo, lem) in [("Jo Nesbø", "Stanisław Lem"), ("Jo Nesbo", "Stanislaw Lem")] {
      alder.enter(2027, [
        Book("Snow", nesbo),
        Book("Solaris", lem),
        Book("Twice", nesbo),
        Book("Classic", nesbo),
        Book("Ruled", nesbo),
      ])
      expect alder.outcomes(2027) == [
        "already_eligible",
        "published_too_early",
        "already_eligible",
        "already_eligible",
        "published_too_early",
      ]
      expect shortlist(2016, 1, "Classic", nesbo).text_at("code") == "already_shortlisted"
      expect rule("Ruled", "2026-09-01", nesbo).text_at("code") == "already_ruled"
      skip(1m)
    }

    late: sql.Statement = "insert into entry_mark values ('another', 1, '2026-09-01', null)"
    expect refusal_of([late])?.contains("decided_year_is_closed") == true
  })
}

// The older build also knew Snow and Solaris by one placeholder.
const stored_placeholders: Sql = """
  alter table entry_mark disable trigger no_late_insert;
  insert into entry_mark
    select 'isbn:9780000000002', entry_id, published_on, eligible_in from entry_mark
    where entry_id <= 2
  """

test "a placeholder ISBN that an older build stored joins no books" {
  with_upgrade_from(:first, [decided_by_first_build, stored_placeholders], () => {
    alder = Publisher { id: 1, client: add_account("Alder", "publisher", 1) }
    open_year(2027)
    alder.by_admin()
      .enter(2027, [Book("Gale", "Di Fox", ["0000000000"]), Book("Solaris", "Stanisław Lem")])
    expect alder.outcomes(2027) == ["eligible", "published_too_early"]
    expect shortlist(2026, 1, "Snow", "Jo Nesbø").status() == 201
    expect shortlist(1962, 1, "Solaris", "Stanisław Lem").status() == 201
  })
}

// ## From the build before findings

// The build before findings decided 2020, with The Glass Road eligible.
const decided_before_findings: Sql = """
  insert into publisher (name) values ('Alder'), ('Birch');
  insert into imprint (name, first_owner_id) values ('Wren', 1), ('Lark', 2);
  insert into prize_year values
    (2020, '2020-03-31', '2019-04-01', '2020-03-31', '\{GB}', '2019-01-01', '2019-12-31', 0, 2, 1, 5);
  insert into entry (year, publisher_id, rank, title, imprint_id, editions, authors) values
    (2020, 1, 1, 'The Glass Road', 1, '[\{"published_on": "2019-09-01"}]',
      '[\{"name": "Mary Ash", "residence": []}]');
  do $$ begin
    insert into eligible_book
      values (1, 2020, 'The Glass Road', '\{Mary Ash}', 'Wren', '\{}', '2019-09-01');
    insert into entry_mark values
      ('title:cc68a689277d2739626c45c4d9a373c4:cba64cb6ce752273568eda44df87c640', 1, '2019-09-01', 2020);
    update prize_year set is_decided = true;
  end $$
  """

test "an upgrade adds the short titles of decided years, and then closes them again" {
  with_upgrade_from(:before_findings, [decided_before_findings], () => {
    expect test_db.rows("select short_title from short_title")
      == [[some(likeness.short_title("Glass Road"))]]
    late: sql.Statement = "insert into short_title values ('another', 1)"
    expect refusal_of([late])?.contains("decided_year_is_closed") == true
  })
}

test "a retitled edition of a book that an older build took holds up the decision" {
  with_upgrade_from(:before_findings, [decided_before_findings], () => {
    open_year(2021, base_entries: 2)
    birch = Publisher { id: 2, client: add_account("Birch", "publisher", 2) }
    birch.by_admin().enter(2021, [retitled(), Book("Tide", "Al Roe"), Book("Ember", "Bea Kim")])
    expect_retitling_caught()
  })
}

// ## From the build before same_as

// The build before `same_as` has decided 2020, for Alder alone. `decision` adds what it saved.
fn with_2020_decided_before(decision: [Sql], scene: fn(Publisher)) {
  register: Sql = """
    insert into publisher (name) values ('Alder');
    insert into imprint (name, first_owner_id) values ('Wren', 1);
    insert into prize_year values
      (2020, '2020-03-31', '2019-04-01', '2020-03-31', '\{GB}', '2019-01-01', '2019-12-31', 183, 2, 1, 5)
    """
  with_upgrade_from(:before_same_as, [register] + decision, () => {
    scene(Publisher { id: 1, client: add_account("Alder", "publisher", 1) })
  })
}

// That build saved this for a list that had Salt three times.
const salts_as_decided: Str = """
  \{"publisher_id":1,"is_final":true,"allowance":\{"total":2,"base":2,"extra":0,"shortlistings":[]},
  "entries":[\{"rank":1,"title":"Salt","first_published":"2019-09-01","is_eligible":false,
  "reasons":[\{"code":"not_resident","message":
  "Ann Lee is resident for 0 of the 183 days needed between 2019-01-01 and 2019-12-31."}]},
  \{"rank":2,"title":"SALT!","first_published":"2019-09-01","is_eligible":true,"reasons":[]},
  \{"rank":3,"title":"salt","first_published":"2019-09-01","is_eligible":false,"reasons":
  [\{"code":"duplicate","message":"Another entry of the same book is eligible this year."}]},
  \{"rank":4,"title":"Tide","first_published":"2019-09-01","is_eligible":true,"reasons":[]},
  \{"rank":5,"title":"Ember","first_published":"2019-09-01","is_eligible":false,
  "reasons":[\{"code":"over_allowance","message":
  "The allowance of 2 has no room left after the entries ranked above this one."}]}]}
  """

test "a year that was decided before there was a same_as reads as it did" {
  // A report has to be saved with its decision, and a `do` block can't be sent a value.
  decision: List<Sql> = [
    "create table held (report jsonb)",
    "insert into held values ({salts_as_decided}::text::jsonb)",
    """
      do $$ begin
        insert into report select 2020, 1, report from held;
        update prize_year set is_decided = true;
      end $$;
      drop table held
      """,
  ]
  with_2020_decided_before(decision, alder => {
    expect alder.explained(2020)[2] == "duplicate"
    expect alder.client.get(alder.path(2020, "results")).body == salts_as_decided.replace("\n", "")
  })
}

test "same_as names an entry from a year that was decided before there was a same_as" {
  decision: Sql = """
    insert into entry (year, publisher_id, rank, title, imprint_id, editions, authors) values
      (2020, 1, 1, 'Tide', 1, '[\{"published_on": "2019-09-01"}]',
        '[\{"name": "Al Roe", "residence": []}]'),
      (2020, 1, 2, 'The Glass Road', 1, '[\{"isbn": "9780804429573", "published_on": "2019-09-01"}]',
        '[\{"name": "Mary Ash", "residence": []}]');
    insert into entry_mark values
      ('older 1', 1, '2019-09-01', 2020), ('isbn:9780804429573', 2, '2019-09-01', 2020);
    update prize_year set is_decided = true
    """
  with_2020_decided_before([decision], alder => expect_winter_crossing_explained(alder))
}

// A build that read ™ as "TM" took Happiness™ in 2020 and Happiness in 2021.
const taken_with_and_without_a_sign: Sql = """
  insert into prize_year values
    (2021, '2021-03-31', '2020-04-01', '2021-03-31', '\{GB}', '2020-01-01', '2020-12-31', 183, 2, 1, 5);
  insert into entry (year, publisher_id, rank, title, imprint_id, editions, authors) values
    (2020, 1, 1, 'Happiness™', 1, '[\{"published_on": "2019-09-01"}]',
      '[\{"name": "Will Ferguson", "residence": []}]'),
    (2021, 1, 1, 'Happiness', 1, '[\{"published_on": "2020-09-01"}]',
      '[\{"name": "Will Ferguson", "residence": []}]');
  do $$ begin
    insert into eligible_book values
      (1, 2020, 'Happiness™', '\{Will Ferguson}', 'Wren', '\{}', '2019-09-01'),
      (2, 2021, 'Happiness', '\{Will Ferguson}', 'Wren', '\{}', '2020-09-01');
    insert into entry_mark values
      ('title:e535f5752353f6060791f596ceaf4737:95375b93a4265f3031b7490e9c4841d0', 1, '2019-09-01', 2020),
      ('title:42f38c12577ba328f23ac4b46572a0ff:95375b93a4265f3031b7490e9c4841d0', 2, '2020-09-01', 2021);
    update prize_year set is_decided = true;
  end $$;
  insert into finding (first, second, same, reason) values
    ('\{"title": "Joy™", "author": "Bo Day"}', '\{"title": "Joy", "author": "Bo Day"}', true, 'Asked')
  """

test "a book that an older build took with and without a sign keeps both entries" {
  with_2020_decided_before([taken_with_and_without_a_sign], alder => {
    expect eligible_titles(2020) == ["Happiness™"] and eligible_titles(2021) == ["Happiness"]
    open_year(2022)
    alder.by_admin().enter(2022, [Book("happiness", "Will Ferguson")])
    expect alder.explained(2022)
      == [`already_eligible {"year":2020,"rank":1,"title":"Happiness™"} published_too_early`]
    expect alder.book(2022, 1).int_at("records.size") == 3
  })
}

test "a finding whose names have become equal is still listed, and bars no other" {
  with_2020_decided_before([taken_with_and_without_a_sign], _ => {
    expect admin().get("/findings").text_at("items.0.first.title") == "Joy™"
    expect find_same(Book("Joy", "Bo Day"), Book("Joy: A Novel", "Bo Day")).status() == 201
  })
}

// An older build took each of these titles in 2020, and knew each by a mark of its own.
fn taken_apart(titles: [Str]) -> List<Sql> {
  [
    """
      insert into entry (year, publisher_id, rank, title, imprint_id, editions, authors)
        select 2020, 1, rank, title, 1, '[\{"published_on": "2019-09-01"}]',
          '[\{"name": "Ann Lee", "residence": []}]'
        from unnest({titles}::text[]) with ordinality stated (title, rank)
      """,
    """
      insert into entry_mark select 'older ' || id, id, '2019-09-01', 2020 from entry;
      update prize_year set is_decided = true
      """,
  ]
}

test "however an older build spelled a book, an upgrade finds all of its entries" {
  spellings = ["Søren™", "Soren", "SØRENⓒ"]
  titles = [each(spellings), each(spellings), "Søren℠"]
  with_2020_decided_before(taken_apart(titles), alder => {
    open_year(2021)
    alder.by_admin().enter(2021, [Book("soren")])
    record = "\{\"year\":2020,\"rank\":1,\"title\":\"{titles[0]}\"}"
    expect alder.explained(2021) == ["already_eligible {record} published_too_early"]
    expect alder.book(2021, 1).int_at("records.size") == 4
    for rank in 1..=3 {
      expect disregard(alder.disregard_path(2020, rank)).text_at("code") == "was_eligible"
    }
  })
}

test "an invisible character doesn't hide a lookalike in a year that an older build decided" {
  decision: Sql = """
    insert into entry (year, publisher_id, rank, title, imprint_id, editions, authors) values
      (2020, 1, 1, U&'\\200eThe Ember', 1, '[\{"published_on": "2019-09-01"}]',
        '[\{"name": "Bea Kim", "residence": []}]');
    insert into entry_mark values ('older', 1, '2019-09-01', 2020);
    insert into short_title values ('older', 1);
    update prize_year set is_decided = true
    """
  with_2020_decided_before([decision], alder => {
    expect_held_up_by(alder, "\u{200e}The Ember", "The Ember: A Novel")
  })
}

// ## From the last build that read ™ as letters

test "two shortlistings whose titles have become equal both count, and hold up the decision" {
  saved: Sql = """
    insert into publisher (name) values ('Alder');
    insert into imprint (name, first_owner_id) values ('Wren', 1);
    insert into shortlisting (year, imprint_id, title, author)
      values (2018, 1, 'Joy™', 'Bo Day'), (2018, 1, 'Joy', 'Bo Day')
    """
  with_upgrade_from(:before_signs, [saved], () => {
    alder = Publisher { id: 1, client: add_account("Alder", "publisher", 1) }
    open_year(2020, base_entries: 2)
    expect alder.allowance(2020) == 4
    refusal = decide(2020)
    expect refusal.status() == 409 and refusal.text_at("code") == "shortlisted_twice"
    expect refusal.text_at("error") == "Entries show shortlistings 1 and 2 as one book. Remove one."

    expect admin().delete("/shortlistings/2").status() == 204
    expect alder.allowance(2020) == 3 and decide(2020).status() == 204
  })
}
