// The register of past shortlistings, which may go back to before this service was used.
import error
import json { Json }
import sql { Row }
import server/db { Page, Tx }
import server/http { Created, SignedIn }
import server/row
import server/verbs { Verbs }
import ./access { Admin, Bearer }
import ./allowance { Shortlisting }
import ./books { Mention }
import ./history
import ./imprints
import ./marks { Mark }
import ./rules { Year }
import ./shortlisted_twice
import ./sources
import ./wire { Added, Name, Paging }

pub fn add_routes(edit router: http.Router<Bearer>) {
  router.with(history.route_limits, group => group.change("POST /shortlistings", add_shortlisting))
  router.read("GET /shortlistings", list_shortlistings)
  router.change("DELETE /shortlistings/:id", remove_shortlisting)
}

pub data ShortlistingRow { id: Int, year: Year, imprint_id: Int, title: Text, author: Text }
ShortlistingRow is Json
pub ShortlistingRow is Row

pub fn ShortlistingRow.mark(self) -> Mark { marks.of_title(@title, @author) }

// A shortlisted book was eligible, even if that was before this service was used.
pub fn ShortlistingRow.mention(self) -> Mention {
  source = sources.of_shortlisting(@year, @id, @title)
  Mention { marks: [@mark()], fact: :eligible_in(@year), source }
}

// It names an imprint and no publisher, since the credit goes wherever the imprint does. For a book
// with several authors, `author` is the first.
data NewShortlisting is Json { year: Year, imprint_id: Int, title: Name, author: Name }

fn add_shortlisting(admin: Admin, edit tx: Tx, new: NewShortlisting) -> Created<Added> {
  imprints.check_exist(edit tx, [new.imprint_id])
  added = row.required(tx.execute_one<Added>("""
    insert into {access.edit_shortlistings(admin)} (year, imprint_id, title, author)
    values ({new.year}, {new.imprint_id}, {new.title}, {new.author}) returning id
    """))

  if shortlisted_twice.is_repeated(edit tx, added.id) {
    fail error.conflict("That book is recorded.", code: "already_shortlisted")
  }

  Created(added)
}

fn list_shortlistings(_: SignedIn<Bearer>, paging: Paging) -> Page<ShortlistingRow> {
  db.page<ShortlistingRow>(access.shortlistings(), "id", paging.page())
}

fn remove_shortlisting(admin: Admin, edit tx: Tx, id: Int) {
  tx.must_change("delete from {access.edit_shortlistings(admin)} where id = {id}")
}

// Returns those of every other year.
pub fn outside(edit tx: Tx, year: Year) -> List<ShortlistingRow> {
  tx.all<ShortlistingRow>("select * from {access.shortlistings()} where year <> {year}")
}

// Returns all of them, which is a handful for each year.
pub fn load(edit tx: Tx) -> List<Shortlisting> {
  rows = tx.all<ShortlistingRow>("select * from {access.shortlistings()} order by year, id")
  by_id = imprints.load(edit tx, rows.map(one => one.imprint_id))
  rows.map(one => {
    imprint = by_id.get(one.imprint_id) else panic("a shortlisting's imprint exists")
    Shortlisting { year: one.year, title: one.title, imprint }
  })
}
