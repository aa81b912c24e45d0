// What the database itself refuses, whichever program asks.
import sql
import server/test_db
import ../main { with_server }
import ./helpers/calls { add_publisher, decide, open_overlapping_year, open_year, refusal_of }
import ./helpers/lists { Book, autumn_2026 }
import ./helpers/setups { closed_year }

with main

// 2027 is decided. Its entry 2, Salt, is eligible, and its entry 3 is refused. 2028 is undecided,
// and has Salt as entry 4. 2020 was decided before there were any publishers, and Birch is new.
fn one_year_decided() {
  open_year(2020)
  expect decide(2020).status() == 204
  alder = closed_year()
  salt = Book("Salt").dated(autumn_2026)
  alder.by_admin().enter(2027, [salt, Book("Stone")])
  open_overlapping_year(2028)
  alder.by_admin().enter(2028, [salt])
  expect decide(2027).status() == 204
  _ = add_publisher("Birch")
}

test "the database itself refuses to add to, change or delete anything of a decided year" {
  with_server(() => {
    one_year_decided()
    closed: Str = "decided_year_is_closed"
    refused: List<(sql.Statement, Str)> = [
      ("update prize_year set is_decided = false", "decided_year_is_final"),
      ("delete from prize_year where year = 2020", "decided_year_is_kept"),

      ("insert into report select year, 2, report from report", closed),
      ("insert into report select 2028, 1, report from report", "report_needs_decision"),
      ("update report set report = '1'", "report_is_final"),
      ("update report set admin_report = '1'", "report_is_final"),
      ("delete from report", "report_is_kept"),

      ("insert into eligible_book values (3, 2027, '', '\{}', '', '\{}', '2026-09-01')", closed),
      (
        "insert into eligible_book values (4, 2028, '', '\{}', '', '\{}', '2026-09-01')",
        "eligible_book_needs_decision",
      ),
      ("update eligible_book set title = 'Stone'", "eligible_book_is_final"),
      ("delete from eligible_book", "eligible_book_is_kept"),

      ("insert into entry values (9, 2027, 2, 1, 'Snow', 1, '[]', '[]')", closed),
      ("update entry set title = 'Snow' where id = 3", closed),
      ("update entry set year = 2028 where id = 3", closed),
      ("update entry set year = 2027, rank = 3 where id = 4", closed),
      ("delete from entry_mark where entry_id = 3", "entry_mark_is_kept"),

      ("insert into entry_mark values ('another', 3, '2026-09-01', null)", closed),
      ("insert into year_to_respell values (2027)", closed),
      ("insert into entry_mark values ('another', 4, '2026-09-01', 1999)", "eligible_in_own_year"),
      ("insert into entry_mark values ('another', 4, '2026-09-01', 2027)", "eligible_in_own_year"),
      ("update entry_mark set eligible_in = null", "entry_mark_is_final"),
      ("update entry_mark set published_on = '1999-01-01'", "entry_mark_is_final"),

      ("insert into short_title values ('another', 3)", closed),
      ("update short_title set short_title = 'another'", "short_title_is_final"),
      ("delete from short_title", "short_title_is_kept"),
    ]
    for (statement, rule) in refused { expect refusal_of([statement])?.contains(rule) == true }

    // db_rules refuses to empty a table that one of its rules reads, with the code 55000.
    emptying: List<sql.Statement> = [
      "truncate prize_year cascade",
      "truncate entry cascade",
      "truncate report",
      "truncate eligible_book",
      "truncate entry_mark",
      "truncate short_title",
    ]
    for statement in emptying { expect refusal_of([statement])?.contains("55000") == true }

    // With its marks and its short title gone, no foreign key would hold the entry.
    expect refusal_of([
      "delete from entry_mark where entry_id = 3",
      "delete from short_title where entry_id = 3",
      "delete from entry where id = 3",
    ])?.contains(closed) == true
    expect refusal_of(["update entry set title = 'Allowed' where id = 4"]) is none
  })
}

test "the database itself refuses a decision that makes a book eligible again" {
  with_server(() => {
    one_year_decided()
    copy_marks: sql.Statement =
      "insert into entry_mark select mark, 4, published_on, null from entry_mark where entry_id = 2"
    make_eligible: sql.Statement =
      "insert into entry_mark select mark, 4, published_on, 2028 from entry_mark where entry_id = 2"
    close: sql.Statement = "update prize_year set is_decided = true where year = 2028"
    expect refusal_of([make_eligible, close])?.contains("eligible_once") == true
    expect refusal_of([copy_marks, close]) is none
  })
}

test "the database itself refuses to disregard an entry that's eligible or undecided" {
  with_server(() => {
    one_year_decided()
    for id in [2, 4] {
      refusal = refusal_of(["insert into disregard values ({id}, 'Wrong')"])
      expect refusal?.contains("disregard_needs_refusal") == true
    }

    expect refusal_of(["insert into disregard values (3, 'Refused')"]) is none
    moved = refusal_of(["update disregard set entry_id = 2"])
    expect moved?.contains("disregard_keeps_entry") == true
  })
}

// One such trigger made the largest decisions half as slow again.
test "no rule runs a trigger for each mark that a decision saves" {
  with_server(() => {
    for_each_inserted_row = test_db.rows("""
      select tgname from pg_trigger
      where tgrelid = 'entry_mark'::regclass and not tgisinternal and tgtype & 5 = 5
      """)
    expect for_each_inserted_row.is_empty()
  })
}
