// The register of past shortlistings, which may go back to before this service was used.
import error { Sentence }
import json { Json }
import sql { Row }
import server/db { Page, Tx }
import server/http { Created, SignedIn }
import server/row
import server/verbs { Verbs }
import ./access { Admin, Bearer }
import ./allowance { Shortlisting }
import ./history
import ./imprints
import ./rules { Year }
import ./wire { Added, Name, Paging }

pub fn add_routes(edit router: http.Router<Bearer>) {
  router.change("POST /shortlistings", add_shortlisting)
  router.read("GET /shortlistings", list_shortlistings)
  router.change("DELETE /shortlistings/:id", remove_shortlisting)
}

// It names an imprint and no publisher, since the credit goes wherever the imprint does. For a book
// with several authors, `author` is the first.
data NewShortlisting is Json { year: Year, imprint_id: Int, title: Name, author: Name }

fn add_shortlisting(admin: Admin, edit tx: Tx, new: NewShortlisting) -> Created<Added> {
  imprints.check_exist(edit tx, [new.imprint_id])
  added = row.required(tx.execute_one<Added>("""
    insert into {access.edit_shortlistings(admin)} (year, imprint_id, title, author)
    values ({new.year}, {new.imprint_id}, {new.title}, {new.author}) returning id
    """))

  if history.repeated_shortlistings(edit tx).any(ids => ids.has(added.id)) {
    fail error.conflict("That book is recorded.", code: "already_shortlisted")
  }

  Created(added)
}

// A year's entries can show that two records are of one book. Only an administrator can tell
// whether a record is repeated or an entry is false, so this doesn't choose between them.
pub fn check_each_book_once(edit tx: Tx, admin: Admin) {
  [[first, second, ..], ..] = history.repeated_shortlistings(edit tx) else return
  ids = history.entries_joining(edit tx, first, second)
  chain = tx.all<Place>("""
    select year, publisher_id, rank from {access.all_entries(admin)}
    where id = any({ids}) order by array_position({ids}::bigint[], id)
    """)

  // An older build may have recorded two spellings that are now equal, with no entry between them.
  advice: Sentence = if chain.is_empty() {
    "Remove one."
  } else {
    "Remove one, or mend or disregard an entry that joins them: {list_places(chain)}."
  }

  fail error.conflict(
    "Entries show shortlistings {first} and {second} as one book. {advice}",
    code: "shortlisted_twice",
  )
}

data Place is Row { year: Year, publisher_id: Int, rank: Int }

// This joins halves, since adding to a Sentence copies it, and a chain may have thousands of
// entries.
fn list_places(places: [Place]) -> Sentence {
  require not places.is_empty()
  claim terminates

  if places is [one] {
    return "year {one.year}, publisher {one.publisher_id}, rank {one.rank}"
  }

  half = places.size / 2

  // allow(deep-input): each call has half as many places.
  "{list_places(places[..half])}; {list_places(places[half..])}"
}

data ShortlistingRow is Json, Row {
  id: Int,
  year: Year,
  imprint_id: Int,
  title: Text,
  author: Text,
}

fn list_shortlistings(_: SignedIn<Bearer>, paging: Paging) -> Page<ShortlistingRow> {
  db.page<ShortlistingRow>(access.shortlistings(), "id", paging.page())
}

fn remove_shortlisting(admin: Admin, edit tx: Tx, id: Int) {
  tx.must_change("delete from {access.edit_shortlistings(admin)} where id = {id}")
}

// Returns all of them, which is a handful for each year.
pub fn load(edit tx: Tx) -> List<Shortlisting> {
  rows = tx.all<ShortlistingRow>("select * from {access.shortlistings()} order by year, id")
  by_id = imprints.load(edit tx, rows.map(one => one.imprint_id))
  rows.map(one => {
    imprint = by_id.get(one.imprint_id) else panic("a shortlisting's imprint exists")
    Shortlisting { year: one.year, title: one.title, imprint }
  })
}
