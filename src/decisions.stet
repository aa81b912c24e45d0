// Deciding a year, which saves its results for good, and the list that the judges then receive.
import error
import json { AsText, Json }
import sql { Row }
import time { Date }
import server/db { Tx }
import server/http
import server/verbs { Verbs }
import ./access { Admin, Bearer, Judge }
import ./archive
import ./assessment { Assessment, Report }
import ./disputes
import ./eligibility { Verdict }
import ./history
import ./likeness { ShortTitle }
import ./lookalikes
import ./rules { Year }
import ./shortlisted_twice
import ./years { PrizeYear }

pub fn add_routes(edit router: http.Router<Bearer>) {
  router.with(history.route_limits, group => group.change("POST /years/:year/decision", decide))
  router.query("GET /years/:year/eligible", list_eligible)
}

data ReportRow is Row {
  year: Year,
  publisher_id: Int,
  report: AsText<Report>,
  admin_report: AsText<Report>?,  // This is none if it's the same as the publisher's.
}

// All that a judge is told of a book.
data EligibleBook is Json, Row {
  title: Text,
  authors: List<Text>,
  imprint: Text,
  isbns: List<Text>,
  first_published: Date,
}

data EligibleRow is Row { entry_id: Int, year: Year, book: EligibleBook }

fn decide(admin: Admin, edit tx: Tx, year: Year) {
  // A decision only succeeds if no lookalike was found among the verdicts that it saves.
  claim if succeeds {
    any lookalikes.find(_, _, searched_year, searched, _) returned found {
      searched_year == year
        and found.is_empty()
        and any judges_list(_, saved) returned _ { saved == searched.verdicts }
    }
  }

  // Nor does it succeed unless those verdicts passed the check for disputes, by this year's rules.
  claim if succeeds {
    any disputes.check_none(checked, by_rules) returned _ {
      (any years.load(_, loaded_year) returned loaded {
        loaded_year == year and loaded.rules == by_rules
      }) and any judges_list(_, saved) returned _ { saved == checked.verdicts }
    }
  }

  prize = years.load(edit tx, year)
  prize.check_undecided()
  if not prize.rules.is_closed(time.date(Clock.now())) {
    fail error.conflict("Entries are open until the end of the closing date.", code: "still_open")
  }

  assessed = assessment.assess_all(edit tx, admin, prize)
  titles = assessed.short_titles()

  // This comes before the year's own entries are saved, or they'd count as decided ones too.
  unsettled = lookalikes.find(edit tx, admin, year, assessed, titles)
  save(edit tx, admin, prize, assessed, titles)

  // The checks come last, in the order that their refusals take, and one that fails undoes it all.
  // The first has to see the entries that were just saved. And saving starts the decision again if
  // something has changed, so no refusal is for what's been mended since.
  shortlisted_twice.check_none(edit tx, admin)
  disputes.check_none(assessed, prize.rules)
  lookalikes.check_none(unsettled)
}

fn save(edit tx: Tx, admin: Admin, prize: PrizeYear, assessed: Assessment, titles: [ShortTitle]) {
  year = prize.year
  _ = tx.insert_all(access.all_reports(admin), final_reports(prize, assessed))
  _ = tx.insert_all(access.edit_eligible_books(admin), judges_list(year, assessed.verdicts))
  archive.save(edit tx, admin, year, assessed, titles)

  // After this, the database refuses to add anything to the year.
  tx.must_change("update {access.edit_years(admin)} set is_decided = true where year = {year}")
}

fn final_reports(prize: PrizeYear, assessed: Assessment) -> List<ReportRow> {
  for_admin = assessed.reports(prize, :administrator, is_final: true)
  var rows = List<ReportRow>()
  for at, own in take assessed.reports(prize, :own_publisher, is_final: true) {
    rows.push(ReportRow {
      year: prize.year,
      publisher_id: own.publisher_id,
      admin_report: if for_admin[at] == own { none } else { AsText(for_admin[at]) },
      report: AsText(own),
    })
  }

  rows
}

fn judges_list(year: Year, verdicts: [Verdict]) -> List<EligibleRow> {
  // It has each entry that has no refusal, once, and no other.
  claim result.map(row => (row.entry_id, row.book.title))
    == verdicts
      .filter(one => one.refusals.is_empty())
      .map(one => (one.submission.id, Text(one.submission.entry.title)))

  verdicts.filter(verdict => verdict.is_eligible()).map(verdict => {
    EligibleRow { entry_id: verdict.submission.id, year, book: for_judges(verdict) }
  })
}

fn for_judges(verdict: Verdict) -> EligibleBook {
  stated = verdict.submission.entry
  EligibleBook {
    title: stated.title,
    authors: stated.author_names(),
    imprint: verdict.imprint_name,
    isbns: stated.isbns(),
    first_published: verdict.first_published,
  }
}

data EligibleList is Json { books: List<EligibleBook> }

// It's in order of title, which says nothing of the publishers' rankings.
fn list_eligible(judge: Judge, edit tx: Tx, year: Year) -> EligibleList {
  years.load(edit tx, year).check_decided()
  books = tx.all<EligibleBook>("""
    select * from {access.eligible_books(judge)} where year = {year}
    order by lower(title), authors
    """)
  EligibleList { books }
}
