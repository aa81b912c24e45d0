// The register of past shortlistings, which may go back to before this service was used.
import error { Sentence }
import json { Json }
import sql { Row }
import server/db { Page, Tx }
import server/http { Created, SignedIn }
import server/row
import server/verbs { Verbs }
import ./access { Admin, Bearer }
import ./allowance { Shortlisting }
import ./assessment
import ./books { Mention }
import ./history { Link }
import ./imprints
import ./marks { Mark }
import ./rules { Year }
import ./sources
import ./wire { Added, Name, Paging }

pub fn add_routes(edit router: http.Router<Bearer>) {
  router.with(assessment.whole_year, group => group.change("POST /shortlistings", add_shortlisting))
  router.read("GET /shortlistings", list_shortlistings)
  router.change("DELETE /shortlistings/:id", remove_shortlisting)
}

pub data ShortlistingRow { id: Int, year: Year, imprint_id: Int, title: Text, author: Text }
ShortlistingRow is Json
pub ShortlistingRow is Row

pub fn ShortlistingRow.mark(self) -> Mark { marks.of_title(@title, @author) }

// A shortlisted book was eligible, even if that was before this service was used.
pub fn ShortlistingRow.mention(self) -> Mention {
  source = sources.of_shortlisting(@year, @id, @title)
  Mention { marks: [@mark()], fact: :eligible_in(@year), source }
}

// It names an imprint and no publisher, since the credit goes wherever the imprint does. For a book
// with several authors, `author` is the first.
data NewShortlisting is Json { year: Year, imprint_id: Int, title: Name, author: Name }

fn add_shortlisting(admin: Admin, edit tx: Tx, new: NewShortlisting) -> Created<Added> {
  imprints.check_exist(edit tx, [new.imprint_id])
  added = row.required(tx.execute_one<Added>("""
    insert into {access.edit_shortlistings(admin)} (year, imprint_id, title, author)
    values ({new.year}, {new.imprint_id}, {new.title}, {new.author}) returning id
    """))

  if history.repeated_shortlistings(edit tx).any(ids => ids.has(added.id)) {
    fail error.conflict("That book is recorded.", code: "already_shortlisted")
  }

  Created(added)
}

// A year's entries, or findings, can show that two records are of one book. Only an administrator
// can tell whether a record is repeated or a link is false, so this doesn't choose between them.
pub fn check_each_book_once(edit tx: Tx, admin: Admin) {
  [[first, second, ..], ..] = history.repeated_shortlistings(edit tx) else return
  chain = history.links_joining(edit tx, first, second)
  ids = chain.filter_map(link => if link is :entry(id) { some(id) } else { none })
  places = Map.of(
    tx.all<Place>("select * from {access.all_entries(admin)} where id = any({ids})"),
    place => (place.id, place),
  )

  // An older build may have recorded two spellings that are now equal, with nothing between them.
  advice: Sentence = if chain.is_empty() {
    "Remove one."
  } else if ids.size == chain.size {
    "Remove one, or mend or disregard an entry that joins them: {list_links(chain, places)}."
  } else {
    "Remove one, or mend, disregard or remove a link between them: {list_links(chain, places)}."
  }

  evidence: Sentence = if ids.size == chain.size { "Entries" } else { "The records" }
  fail error.conflict(
    "{evidence} show shortlistings {first} and {second} as one book. {advice}",
    code: "shortlisted_twice",
  )
}

data Place is Row { id: Int, year: Year, publisher_id: Int, rank: Int }

// This joins halves, since adding to a Sentence copies it, and a chain may have thousands of links.
// `places` is by entry.
fn list_links(links: [Link], places: Map<Int, Place>) -> Sentence {
  require not links.is_empty()
  claim terminates

  if links is [link] {
    match link {
      :finding(id) => return "finding {id}"
      :entry(id) => {
        one = places.get(id) else panic("a chain's entry exists")
        return "year {one.year}, publisher {one.publisher_id}, rank {one.rank}"
      }
    }
  }

  half = links.size / 2

  // allow(deep-input): each call has half as many links.
  "{list_links(links[..half], places)}; {list_links(links[half..], places)}"
}

fn list_shortlistings(_: SignedIn<Bearer>, paging: Paging) -> Page<ShortlistingRow> {
  db.page<ShortlistingRow>(access.shortlistings(), "id", paging.page())
}

fn remove_shortlisting(admin: Admin, edit tx: Tx, id: Int) {
  tx.must_change("delete from {access.edit_shortlistings(admin)} where id = {id}")
}

// Returns those of every other year.
pub fn outside(edit tx: Tx, year: Year) -> List<ShortlistingRow> {
  tx.all<ShortlistingRow>("select * from {access.shortlistings()} where year <> {year}")
}

// Returns all of them, which is a handful for each year.
pub fn load(edit tx: Tx) -> List<Shortlisting> {
  rows = tx.all<ShortlistingRow>("select * from {access.shortlistings()} order by year, id")
  by_id = imprints.load(edit tx, rows.map(one => one.imprint_id))
  rows.map(one => {
    imprint = by_id.get(one.imprint_id) else panic("a shortlisting's imprint exists")
    Shortlisting { year: one.year, title: one.title, imprint }
  })
}
