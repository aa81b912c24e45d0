// What publishers are told about their allowances.
import server/db { Tx }
import server/http
import server/verbs { Verbs }
import ./access { ForPublisher }
import ./allowance { Allowance }
import ./rules { Year }
import ./shortlistings
import ./years

pub fn add_routes(edit router: http.Router<Text>) {
  router.query("GET /years/:year/publishers/:publisher/allowance", show_allowance)
}

fn show_allowance(caller: ForPublisher, edit tx: Tx, year: Year) -> Allowance {
  prize = years.load(edit tx, year)
  allowance.calculate(caller.publisher_id, year, prize.rules, shortlistings.load(edit tx))
}
