// Searches what's known of books from other years, rulings and findings, so that leaving an old
// edition out of an entry doesn't make the book new. archive.stet saves a decided year's part.
import json { AsText }
import sql { Row }
import time { Date }
import server/db { Tx }
import server/http
import ./access { Editable, Entries }
import ./archive { MarkRow }
import ./books { Mention }
import ./findings { Pair }
import ./idle_time
import ./isbn
import ./likeness { ShortTitle }
import ./marks { Mark }
import ./rules { Year }
import ./rulings { Ruling }
import ./shortlistings
import ./sources { Source }

// The limits of any route that reads a book's history. Even one that's about a single entry or
// shortlisting needs them, since a few false ISBNs can join thousands of past entries.
pub const route_limits = http.Options { cpu: 30s, memory: 4 << 30, time_limit: 5m }

pub data PastEntry { entry_id: Int, marks: List<Mark>, published_on: Date, eligible_in: Year? }
pub PastEntry is Row

// Its columns, from one entry's marks. A mark that respelling.stet added may have no `eligible_in`.
pub const past_entry: Sql = """
  entry_id, array_agg(mark) as marks, min(published_on) as published_on,
  min(eligible_in) as eligible_in
  """

// Returns all that other years, rulings and findings say of the books of entries with these marks.
// Of the entries that were eligible, only those in `readable` are given as sources.
pub fn load(
  edit tx: Tx,
  year: Year,
  entered: [List<Mark>],
  readable: Editable<Entries>,
) -> List<Mention> {
  shortlisted = shortlistings.outside(edit tx, year).map(row => row.mention())
  ruled = tx.all<Ruling>("select * from {access.rulings()}").map(ruling => ruling.mention())
  links = links_from(edit tx, entered.flat_map(own => own))
  shortlisted + ruled + links.mentions(eligible_among(edit tx, readable, links.entries))
}

data Titled is Row { id: Int, year: Year, publisher_id: Int, rank: Int, title: Text }

// Returns them by id.
fn eligible_among(edit tx: Tx, rows: Editable<Entries>, linked: [PastEntry]) -> Map<Int, Source> {
  ids = linked.filter(past => past.eligible_in is not none).map(past => past.entry_id)
  found =
    tx.all<Titled>("select id, year, publisher_id, rank, title from {rows} where id = any({ids})")

  Map.of(found, row => (row.id, sources.of_entry(row.year, row.publisher_id, row.rank, row.title)))
}

// Returns the ids of the decided entries with these short titles, apart from disregarded ones.
pub fn entries_titled(edit tx: Tx, wanted: [ShortTitle]) -> List<Int> {
  tx.all<Int>("""
    select entry_id from {access.short_titles()} where short_title in (select unnest({wanted}::text[]))
    except select entry_id from {access.disregards()}
    """)
}

pub fn was_eligible(edit tx: Tx, entry_id: Int) -> Bool {
  tx.all<MarkRow>("select * from {access.entry_marks()} where entry_id = {entry_id}")
    .any(row => row.eligible_in is not none)
}

pub data BookIds { entry_ids: List<Int>, ruling_ids: List<Int>, finding_ids: List<Int> }

// Given all of a book's marks, returns the ids of its decided entries, rulings and findings of
// "same".
pub fn ids_of(edit tx: Tx, book: Set<Mark>) -> BookIds {
  links = links_from(edit tx, book.keys())
  rulings = tx.all<Ruling>("select * from {access.rulings()} order by id")
  BookIds {
    entry_ids: links.entries.filter(past => book.has(past.marks[0])).map(past => past.entry_id),
    ruling_ids: rulings.filter(ruled => book.has(ruled.mark())).map(ruled => ruled.id),
    finding_ids: links.findings.filter(found => book.has(found.marks[0])).map(found => found.id),
  }
}

pub fn findings_of_different(edit tx: Tx) -> List<Pair> {
  findings.load(edit tx, access.findings().where("not same"))
}

// ## Following links

// What can join books: every finding of "same", and the decided entries that a search reached.
pub data Links { findings: List<Pair>, entries: List<PastEntry> }

// Follows findings and decided entries from these marks. It leaves out the marks that older builds
// stored for placeholder ISBNs, so some of the entries may turn out to be of other books.
//
// It also lengthens the transaction's idle time, so that the caller can compare what it returns.
pub fn links_from(edit tx: Tx, wanted: [Mark]) -> Links {
  joins = findings.load(edit tx, access.findings().where("same"))
  var linked = linked_entries(edit tx, wanted, joins)
  idle_time.allow_for_marks(edit tx, linked.sum(past => past.marks.size))

  placeholders = Set.of(isbn.placeholders.map(number => marks.of_isbn(number)))
  for edit past in linked { past.marks.retain(mark => not placeholders.has(mark)) }
  Links { findings: joins, entries: linked }
}

// Returns what they say of their books. `by_id` has the eligible entries that may be named.
pub fn Links.mentions(self, by_id: Map<Int, Source> = Map()) -> List<Mention> {
  var mentions = @findings.map(found => books.named(found.marks))
  for past in @entries {
    mentions.push(Mention { marks: past.marks, fact: :published(past.published_on) })
    if past.eligible_in is some(earlier) {
      source = by_id.get(past.entry_id)
      mentions.push(Mention { marks: past.marks, fact: :eligible_in(earlier), source })
    }
  }

  mentions
}

// Returns the past entries that have one of these marks, those that a mark or a finding links to
// them, and so on. A disregarded entry isn't returned or followed. A row of `linked` is a mark or
// an entry, so each is followed once, however many entries share a mark. The lateral join has it
// looked up by index, where a plain one may scan the table for each link of a chain.
fn linked_entries(edit tx: Tx, wanted: [Mark], joins: [Pair]) -> List<PastEntry> {
  known = access.entry_marks()
  disregarded = tx.all<Int>("select entry_id from {access.disregards()}")
  tx.all<PastEntry>("""
    with recursive linked (mark, entry_id) as (
      select unnest({wanted}::text[]), null::bigint
      union
      select next.* from linked, lateral (
        select null, own.entry_id from {known} own where own.mark = linked.mark
        union all
        select own.mark, null from {known} own
        where own.entry_id = linked.entry_id and linked.entry_id <> all({disregarded})
        union all
        select {AsText(in_rings(joins))}::jsonb ->> linked.mark, null) next)
    select {past_entry} from {known}
    where entry_id in (select entry_id from linked where entry_id <> all({disregarded}))
    group by entry_id
    """)
}

// Puts the marks that findings join in a ring for each book, and returns the one after each. So the
// query reaches them all with one lookup for each mark, and the planner expects few rows.
fn in_rings(joins: [Pair]) -> Map<Mark, Mark> {
  var by_book = Map<Size, Set<Mark>>()
  for at, book in books.identify(joins.map(found => books.named(found.marks))) {
    by_book.get_or_insert(book.number, Set()).extend(joins[at].marks)
  }

  var after = Map<Mark, Mark>()
  for _, joined in by_book {
    ring = joined.keys()
    for at, mark in ring { after[mark] = ring[(at + 1) % ring.size] }
  }

  after
}
