// What publishers and administrators are told about allowances and entries. Until a year is
// decided that's worked out afresh for each request, and afterward it's read from what was saved.
import error
import json { AsText, Json }
import server/db { Tx }
import server/http
import server/verbs { Verbs }
import ./access { Admin, Bearer, ForPublisher }
import ./allowance { Allowance }
import ./assessment { Report }
import ./entries
import ./history
import ./rules { Year }
import ./shortlistings
import ./years

pub fn add_routes(edit router: http.Router<Bearer>) {
  router.query("GET /years/:year/publishers/:publisher/allowance", show_allowance)
  router.with(history.route_limits, group => {
    group.query("GET /years/:year/publishers/:publisher/results", show_report)
    group.query("GET /years/:year/results", show_all_reports)
  })
}

fn show_allowance(caller: ForPublisher, edit tx: Tx, year: Year) -> Allowance {
  prize = years.load(edit tx, year)
  if prize.is_decided { return final_report(edit tx, caller, year).allowance }
  allowance.calculate(caller.publisher_id, year, prize.rules, shortlistings.load(edit tx))
}

fn show_report(caller: ForPublisher, edit tx: Tx, year: Year) -> Report {
  prize = years.load(edit tx, year)
  if prize.is_decided { return final_report(edit tx, caller, year) }

  // This leaves out other publishers' entries, or a publisher could probe for what they've entered.
  own = access.own_entries(caller)
  submissions = entries.load(edit tx, own, year)
  assessed = assessment.assess(edit tx, prize, [caller.publisher_id], submissions, own)
  assessed.reports(prize, :own_publisher, is_final: false)[0]
}

// Fails with 404 for a publisher that was registered after the decision.
fn final_report(edit tx: Tx, caller: ForPublisher, year: Year) -> Report {
  own = access.own_reports(caller)
  error.found(tx.one<AsText<Report>>("select report from {own} where year = {year}")).value
}

data Reports is Json { publishers: List<Report> }

fn show_all_reports(admin: Admin, edit tx: Tx, year: Year) -> Reports {
  prize = years.load(edit tx, year)
  if prize.is_decided {
    saved = tx.all<AsText<Report>>("""
      select coalesce(admin_report, report) from {access.all_reports(admin)}
      where year = {year} order by publisher_id
      """)
    return Reports { publishers: saved.map(report => report.value) }
  }

  assessed = assessment.assess_all(edit tx, admin, prize)
  Reports { publishers: assessed.reports(prize, :administrator, is_final: false) }
}
