// What's on record of a year's books: its own entries, decided years' entries that aren't
// disregarded, and other years' shortlistings. These show rivals' lists, so they're only for
// administrators.
import json { Json }
import sql { Row }
import time { Date }
import server/db { Tx }
import server/http
import server/verbs { Verbs }
import ./access { Admin, Bearer }
import ./assessment
import ./books
import ./eligibility { Submission, Verdict }
import ./entries { SavedEntry }
import ./history
import ./idle_time
import ./marks { Mark }
import ./record_order
import ./rules { Year }
import ./shortlistings
import ./years

pub fn add_routes(edit router: http.Router<Bearer>) {
  router.with(history.route_limits, group => {
    group.query("GET /years/:year/publishers/:publisher/entries/:rank/book", show_book)
  })
}

// A shortlisting has the first of the optional fields, and an entry has the rest.
pub data Record {
  year: Year,
  shortlisting_id: Int? = none,
  publisher_id: Int? = none,
  rank: Int? = none,
  title: Text,
  authors: List<Text>,
  isbns: List<Text>? = none,
  published_on: Date? = none,  // Its own earliest edition's, and not its book's.
  is_eligible: Bool? = none,
}

pub Record is Json

pub fn Record.sort_key(self) -> record_order.Key {
  record_order.key(@year, @shortlisting_id, @publisher_id, @rank)
}

// Any one of its marks is enough to tell which book it's of.
pub fn Record.mark(self) -> Mark { marks.of_title(@title, @authors[0]) }

fn of_submission(year: Year, submission: Submission, is_eligible: Bool) -> Record {
  stated = submission.entry
  Record {
    year,
    publisher_id: submission.publisher_id,
    rank: submission.rank,
    title: stated.title,
    authors: stated.author_names(),
    isbns: stated.isbns(),
    published_on: stated.earliest_edition(),
    is_eligible,
  }
}

pub fn of_verdict(year: Year, verdict: Verdict) -> Record {
  of_submission(year, verdict.submission, verdict.is_eligible())
}

data DecidedEntry is Row { saved: SavedEntry, is_eligible: Bool }

// Returns the records of these decided entries, which have to do with `year`.
pub fn decided(edit tx: Tx, admin: Admin, year: Year, ids: [Int]) -> List<Record> {
  all = access.all_entries(admin)
  idle_time.allow_for_lists(edit tx, all.where("year = {year} or id = any({ids})"))
  rows = tx.all<DecidedEntry>("""
    select entry.*, entry_id is not null as is_eligible
    from {all} left join {access.edit_eligible_books(admin)} on entry_id = id
    where id = any({ids})
    """)
  rows.map(row => of_submission(row.saved.row.year, (copy row.saved).submission(), row.is_eligible))
}

pub fn shortlisted_outside(edit tx: Tx, year: Year) -> List<Record> {
  shortlistings.outside(edit tx, year).map(row => {
    Record { year: row.year, shortlisting_id: row.id, title: row.title, authors: [row.author] }
  })
}

data BookRecords is Json { records: List<Record>, ruling_ids: List<Int>, finding_ids: List<Int> }

fn show_book(admin: Admin, edit tx: Tx, year: Year, publisher: Int, rank: Int) -> BookRecords {
  id = entries.find_id(edit tx, admin, year, publisher, rank)
  prize = years.load(edit tx, year)
  prize.check_undecided()
  assessed = assessment.assess_all(edit tx, admin, prize)
  asked = assessed.verdicts.first_where(one => one.submission.id == id) else panic("it's assessed")
  own = assessed.verdicts.filter(one => one.book.number == asked.book.number)
  known_by = books.marks_of_first(own.map(one => one.submission.entry.mention()) + assessed.history)

  past = history.ids_of(edit tx, known_by)
  var records = own.map(verdict => of_verdict(year, verdict))
    + decided(edit tx, admin, year, past.entry_ids)
    + shortlisted_outside(edit tx, year).filter(record => known_by.has(record.mark()))
  records.sort_by(record => record.sort_key())
  BookRecords { records, ruling_ids: past.ruling_ids, finding_ids: past.finding_ids }
}
