// Finds the shortlistings that are of one book. Where their marks differ, it's findings and decided
// years' entries that show that.
import error { Sentence }
import sql { Row }
import server/db { Tx }
import ./access { Admin }
import ./books
import ./chains
import ./history
import ./marks { Mark }
import ./rules { Year }
import ./shortlistings { ShortlistingRow }

// Whether another shortlisting is of this one's book.
pub fn is_repeated(edit tx: Tx, id: Int) -> Bool {
  find(edit tx).any(rows => rows.any(row => row.id == id))
}

// Fails with 409 if any book has two. Only an administrator can tell whether a record is repeated
// or a link is false, so this doesn't choose between them.
pub fn check_none(edit tx: Tx, admin: Admin) {
  [[first, second, ..], ..] = find(edit tx) else return
  chain = chain_between(edit tx, first.mark(), second.mark())
  message = explain(first.id, second.id, chain, places_in(edit tx, admin, chain))
  fail error.conflict(message, code: "shortlisted_twice")
}

// Returns the shortlistings of each book that has more than one, by id.
fn find(edit tx: Tx) -> List<List<ShortlistingRow>> {
  recorded = tx.all<ShortlistingRow>("select * from {access.shortlistings()} order by id")
  links = history.links_from(edit tx, recorded.map(row => row.mark()))
  found = books.identify(recorded.map(row => row.mention()) + links.mentions())

  var by_book = Map<Size, List<ShortlistingRow>>()
  for at, row in take recorded { by_book.get_or_insert(found[at].number, []).push(row) }
  by_book.filter_map((_, rows) => if rows.size > 1 { some(rows) } else { none })
}

type Link = entry(id: Int) | finding(id: Int)

// Returns the fewest entries and findings that lead from one of a book's marks to another.
fn chain_between(edit tx: Tx, from: Mark, to: Mark) -> List<Link> {
  known = history.links_from(edit tx, [from, to])
  links = known.entries.map(past => (Link.entry(past.entry_id), past.marks))
    + known.findings.map(found => (Link.finding(found.id), found.marks))
  chain = chains.shortest(links.map(link => link.1), from, to) else panic("they're of one book")
  chain.map(at => links[at].0)
}

// ## Wording

data Place is Row { id: Int, year: Year, publisher_id: Int, rank: Int }

// Returns where each of the chain's entries was ranked, by id.
fn places_in(edit tx: Tx, admin: Admin, chain: [Link]) -> Map<Int, Place> {
  ids = chain.filter_map(link => if link is :entry(id) { some(id) } else { none })
  places = tx.all<Place>("select * from {access.all_entries(admin)} where id = any({ids})")
  Map.of(places, place => (place.id, place))
}

fn explain(first_id: Int, second_id: Int, chain: [Link], places: Map<Int, Place>) -> Sentence {
  pair: Sentence = "shortlistings {first_id} and {second_id} as one book"

  // An older build may have recorded two spellings that are now equal, with nothing between them.
  if chain.is_empty() { return "Entries show {pair}. Remove one." }

  links = list_links(chain, places)
  if chain.all(link => link is :entry(_)) {
    "Entries show {pair}. Remove one, or mend or disregard an entry that joins them: {links}."
  } else {
    "The records show {pair}. Remove one, or mend, disregard or remove a link between them: {links}."
  }
}

// This joins halves, since adding to a Sentence copies it, and a chain may have thousands of links.
fn list_links(links: [Link], places: Map<Int, Place>) -> Sentence {
  require not links.is_empty()
  claim terminates

  if links is [link] {
    match link {
      :finding(id) => return "finding {id}"
      :entry(id) => {
        one = places.get(id) else panic("a chain's entry exists")
        return "year {one.year}, publisher {one.publisher_id}, rank {one.rank}"
      }
    }
  }

  half = links.size / 2

  // allow(deep-input): each call has half as many links.
  "{list_links(links[..half], places)}; {list_links(links[half..], places)}"
}
