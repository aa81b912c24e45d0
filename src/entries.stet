// Each publisher's ranked list of entries for a year.
import error
import json { AsText, Json }
import sql { Row }
import time
import server/db { Tx }
import server/http
import server/verbs { Verbs }
import ./access { Admin, Bearer, Editable, Entries, ForPublisher }
import ./eligibility { Submission }
import ./entry { Authors, Editions, Entry }
import ./idle_time
import ./imprints
import ./rules { Year }
import ./wire { Name }
import ./years

pub fn add_routes(edit router: http.Router<Bearer>) {
  router.query("GET /years/:year/publishers/:publisher/entries", show_entries)
  router.with(http.Options { max_body: 256 << 10 }, group => {
    group.change("PUT /years/:year/publishers/:publisher/entries", replace_entries)
  })
}

type Ranked = List<Entry> where it.size <= 200, "must have at most 200 entries"

// The publisher's first choice comes first.
data Ranking is Json { entries: Ranked }

pub data EntryRow {
  year: Year,
  publisher_id: Int,
  rank: Int,
  title: Name,
  imprint_id: Int,
  editions: AsText<Editions>,
  authors: AsText<Authors>,
}

pub EntryRow is Row

// A list is only replaced as a whole, so its ranks never have a gap or a tie. An administrator may
// still correct it after the closing date, until the year is decided.
fn replace_entries(caller: ForPublisher, edit tx: Tx, year: Year, ranking: Ranking) {
  prize = years.load(edit tx, year)
  prize.check_undecided()
  if not caller.is_admin and prize.rules.is_closed(time.date(Clock.now())) {
    fail error.conflict("The closing date has passed.", code: "closed")
  }

  imprints.check_exist(edit tx, ranking.entries.map(one => one.imprint_id))

  var rows = List<EntryRow>()
  for at, one in ranking.entries {
    rows.push(EntryRow {
      year,
      publisher_id: caller.publisher_id,
      rank: at + 1,
      title: one.title,
      imprint_id: one.imprint_id,
      editions: AsText(one.editions),
      authors: AsText(one.authors),
    })
  }

  own = access.own_entries(caller)
  tx.execute("delete from {own} where year = {year}")
  _ = tx.insert_all(own, rows)
}

fn show_entries(caller: ForPublisher, edit tx: Tx, year: Year) -> Ranking {
  _ = years.load(edit tx, year)
  Ranking { entries: load(edit tx, access.own_entries(caller), year).map(one => one.entry) }
}

// Returns an entry's id, or fails with 404.
pub fn find_id(edit tx: Tx, admin: Admin, year: Year, publisher_id: Int, rank: Int) -> Int {
  error.found(tx.one<Int>("""
    select id from {access.all_entries(admin)}
    where year = {year} and publisher_id = {publisher_id} and rank = {rank}
    """))
}

pub data SavedEntry { id: Int, row: EntryRow }
pub SavedEntry is Row

pub fn SavedEntry.submission(take self) -> Submission {
  EntryRow { publisher_id, rank, title, imprint_id, editions, authors, .. } = take @row
  stated = Entry { title, imprint_id, editions: editions.value, authors: authors.value }
  Submission { id: @id, publisher_id, rank, entry: stated }
}

pub fn load(edit tx: Tx, rows: Editable<Entries>, year: Year) -> List<Submission> {
  idle_time.allow_for_lists(edit tx, rows.where("year = {year}"))
  var submissions = List<Submission>()
  for saved in take tx.all<SavedEntry>("select * from {rows} where year = {year} order by rank") {
    submissions.push(saved.submission())
  }

  submissions
}
