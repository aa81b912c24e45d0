// The prize's years, and the rules of each.
import error
import json { Json }
import sql { Row }
import server/db { Page, Tx }
import server/http { SignedIn }
import server/verbs { Verbs }
import ./access { Admin, Bearer }
import ./rules { Rules, Year }
import ./wire { Paging }

pub fn add_routes(edit router: http.Router<Bearer>) {
  router.change("PUT /years/:year", set_rules)
  router.read("GET /years", list_years)
  router.query("GET /years/:year", show_year)
}

pub data PrizeYear { year: Year, is_decided: Bool, rules: Rules }
pub PrizeYear is Json
pub PrizeYear is Row { keyed_by = ["year"] }

pub fn PrizeYear.check_undecided(self) {
  if @is_decided {
    fail error.conflict("That year has been decided.", code: "decided")
  }
}

pub fn PrizeYear.check_decided(self) {
  if not @is_decided {
    fail error.conflict("That year hasn't been decided.", code: "not_decided")
  }
}

fn set_rules(admin: Admin, edit tx: Tx, year: Year, rules: Rules) {
  rules.check()
  years = access.edit_years(admin)
  if tx.find<PrizeYear>(years, year) is some(prize) {
    prize.check_undecided()
    tx.save(years, prize, PrizeYear { ..copy prize, rules })
  } else {
    tx.insert(years, PrizeYear { year, is_decided: false, rules })
  }
}

fn list_years(_: SignedIn<Bearer>, paging: Paging) -> Page<PrizeYear> {
  db.page<PrizeYear>(access.years(), "year", paging.page())
}

fn show_year(_: SignedIn<Bearer>, edit tx: Tx, year: Year) -> PrizeYear { load(edit tx, year) }

// Fails with 404 if the year has no rules.
pub fn load(edit tx: Tx, year: Year) -> PrizeYear {
  error.found(tx.find<PrizeYear>(access.years(), year))
}
