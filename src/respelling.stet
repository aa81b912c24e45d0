// Brings decided years' marks and short titles up to date, after a change to how they're made. SQL
// can't make them, so the change's migration lists those years in year_to_respell, and this does
// the rest when the server starts.
import server/db { Tx }
import ./access
import ./archive { MarkRow, ShortTitleRow }
import ./entries
import ./history { PastEntry }
import ./likeness
import ./rules { Year }

pub fn catch_up() {
  while db.transaction(tx => respell_next_year(edit tx)) {}
}

// Returns false if there's none left. The entries keep their old marks too.
fn respell_next_year(edit tx: Tx) -> Bool {
  tables = access.for_respelling()
  year = tx.one<Year>("select year from {tables.years} order by year limit 1") else return false
  submissions = entries.load(edit tx, tables.entries, year)
  ids = submissions.map(one => one.id)
  stored = tx.all<PastEntry>("""
    select {history.past_entry} from {tables.marks} where entry_id = any({ids}) group by entry_id
    """)

  by_entry = Map.of(stored, past => (past.entry_id, past))
  rows = submissions.flat_map(one => {
    past = by_entry.get(one.id) else panic("a decided year's entry has marks")
    one.entry.marks().filter(mark => not past.marks.has(mark)).map(mark => {
      MarkRow {
        mark,
        entry_id: one.id,
        published_on: past.published_on,
        eligible_in: past.eligible_in,
      }
    })
  })

  // Where a book was eligible under each of two spellings, the database only lets one entry have
  // the new mark with its year. The other gets it without, and its old marks say that it was
  // eligible.
  _ = tx.insert_all(tables.marks, rows, on_conflict: "do nothing")
  without_year = rows.map(row => MarkRow { ..copy row, eligible_in: none })
  _ = tx.insert_all(tables.marks, without_year, on_conflict: "do nothing")

  titles = submissions.map(one => {
    ShortTitleRow { short_title: likeness.short_title(one.entry.title), entry_id: one.id }
  })

  _ = tx.insert_all(tables.short_titles, titles, on_conflict: "do nothing")
  tx.execute("delete from {tables.years} where year = {year}")
  true
}
