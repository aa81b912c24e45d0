// Brings decided years' marks and short titles up to date, after a change to how they're made. SQL
// can't make them, so the change's migration lists those years in year_to_respell, and this does
// the rest when the server starts.
import server/db { Tx }
import ./access
import ./entries
import ./history { MarkRow }
import ./rules { Year }

pub fn catch_up() {
  while db.transaction(tx => respell_next_year(edit tx)) {}
}

// Returns false if there's none left. The entries keep their old marks too.
fn respell_next_year(edit tx: Tx) -> Bool {
  tables = access.for_respelling()
  year = tx.one<Year>("select year from {tables.years} order by year limit 1") else return false
  submissions = entries.load(edit tx, tables.entries, year)
  ids = submissions.map(one => one.id)
  stored = tx.all<MarkRow>(
    "select distinct on (entry_id) * from {tables.marks} where entry_id = any({ids})"
  )

  by_entry = Map.of(stored, row => (row.entry_id, row))
  rows = submissions.flat_map(one => {
    known = by_entry.get(one.id) else panic("a decided year's entry has marks")
    one.entry.marks().map(mark => MarkRow { ..copy known, mark })
  })

  // This skips the marks that an entry has already. And where a book was eligible under each of two
  // spellings, only one of its entries can have the new mark, which is enough to rule it out.
  _ = tx.insert_all(tables.marks, rows, on_conflict: "do nothing")
  titles = submissions.map(one => history.short_title_of(one))
  _ = tx.insert_all(tables.short_titles, titles, on_conflict: "do nothing")
  tx.execute("delete from {tables.years} where year = {year}")
  true
}
