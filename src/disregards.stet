// An administrator may disregard a refused entry of a decided year that shouldn't be believed. That
// year stays as it is, but history.stet leaves the entry out of what it tells the others.
import error
import json { Json }
import sql { Row }
import server/db { Page, Tx }
import server/http
import server/verbs { Verbs }
import ./access { Admin, Bearer }
import ./entries
import ./history
import ./rules { Year }
import ./wire { Name, Paging }
import ./years

pub fn add_routes(edit router: http.Router<Bearer>) {
  router.change("PUT /years/:year/publishers/:publisher/entries/:rank/disregard", disregard)
  router.change("DELETE /years/:year/publishers/:publisher/entries/:rank/disregard", undo)
  router.read("GET /disregards", list_disregards)
}

data NewDisregard is Json { reason: Name }

fn disregard(admin: Admin, edit tx: Tx, year: Year, publisher: Int, rank: Int, new: NewDisregard) {
  id = entries.find_id(edit tx, admin, year, publisher, rank)
  years.load(edit tx, year).check_decided()
  if history.was_eligible(edit tx, id) {
    fail error.conflict("That entry was eligible.", code: "was_eligible")
  }

  tx.execute("""
    insert into {access.edit_disregards(admin)} (entry_id, reason) values ({id}, {new.reason})
    on conflict (entry_id) do update set reason = excluded.reason
    """)
}

fn undo(admin: Admin, edit tx: Tx, year: Year, publisher: Int, rank: Int) {
  id = entries.find_id(edit tx, admin, year, publisher, rank)
  tx.must_change("delete from {access.edit_disregards(admin)} where entry_id = {id}")
}

data Disregard is Json, Row { year: Year, publisher_id: Int, rank: Int, title: Text, reason: Text }

fn list_disregards(admin: Admin, paging: Paging) -> Page<Disregard> {
  rows: sql.Rows<Disregard> = """
    select year, publisher_id, rank, title, reason
    from {access.edit_disregards(admin)} join {access.all_entries(admin)} on id = entry_id
    """
  db.page<Disregard>(rows, "year, publisher_id, rank", paging.page())
}
