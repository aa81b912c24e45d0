// What publishers and administrators are told about allowances and entries.
import json { Json }
import server/db { Tx }
import server/http
import server/verbs { Verbs }
import ./access { Admin, ForPublisher }
import ./allowance { Allowance }
import ./assessment { Report }
import ./entries
import ./publishers
import ./rules { Year }
import ./shortlistings
import ./years

pub fn add_routes(edit router: http.Router<Text>) {
  router.query("GET /years/:year/publishers/:publisher/allowance", show_allowance)
  router.query("GET /years/:year/publishers/:publisher/results", show_report)
  router.query("GET /years/:year/results", show_all_reports)
}

fn show_allowance(caller: ForPublisher, edit tx: Tx, year: Year) -> Allowance {
  prize = years.load(edit tx, year)
  allowance.calculate(caller.publisher_id, year, prize.rules, shortlistings.load(edit tx))
}

// This leaves out other publishers' entries, or a publisher could probe for what they've entered.
fn show_report(caller: ForPublisher, edit tx: Tx, year: Year) -> Report {
  prize = years.load(edit tx, year)
  submissions = entries.load(edit tx, access.own_entries(caller), year)
  assessed = assessment.assess(edit tx, prize, [caller.publisher_id], submissions)
  assessed.reports(prize, is_final: false)[0]
}

data Reports is Json { publishers: List<Report> }

fn show_all_reports(admin: Admin, edit tx: Tx, year: Year) -> Reports {
  prize = years.load(edit tx, year)
  submissions = entries.load(edit tx, access.all_entries(admin), year)
  assessed = assessment.assess(edit tx, prize, publishers.ids(edit tx), submissions)
  Reports { publishers: assessed.reports(prize, is_final: false) }
}
