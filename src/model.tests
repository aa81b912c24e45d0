// A slow, plain version of the rules about books, written from SPEC.md, README.md and NOTES.md, and
// entries to try it on. It compares titles, authors and ISBNs as they are, apart from a few signs
// and invisible characters in titles, and uses none of the rules' code. Its dates are text, and its
// rules are the usual ones of 2027.
import json
import random { Rng }
import ./entry { Author, Edition, Entry }
import ./isbn { Isbn }
import ./residence { Period }
import ./samples { date }

// What a book goes by, in an entry, a shortlisting, a ruling or a finding of "same". Only a finding
// has a second title and author.
pub data Names {
  title: Text,
  authors: List<Text>,
  isbns: List<Text> = [],
  second: List<(Text, Text)> = [],
}

const signs: List<Text> = ["©", "®", "™", "℠", "Ⓒ", "ⓒ", "Ⓡ", "ⓡ"]
const invisible: List<Text> = ["\u{feff}", "\u{200b}", "\u{200e}"]

fn as_compared(title: Str) -> Text {
  var kept: Text = title
  for ignored in signs + invisible { kept = kept.replace(ignored, "") }
  kept
}

fn Names.with_each_author(self) -> List<(Text, Text)> {
  @authors.map(author => (as_compared(@title), author)) + @second
}

pub data Finding { id: Int, first: Names, second: Names, same: Bool }

pub fn Finding.names(self) -> Names { Names { ..copy @first, second: @second.with_each_author() } }

pub data Draft {
  publisher_id: Int,
  rank: Int,
  imprint_id: Int,
  title: Text,
  authors: List<(Text, Bool)>,    // Each has a name, and is resident or not.
  editions: List<(Text?, Text)>,  // Each has an ISBN and a date.
}

pub fn Draft.names(self) -> Names {
  Names {
    title: @title,
    authors: @authors.map(((name, _)) => name),
    isbns: @editions.filter_map(((number, _)) => number),
  }
}

// What's on record about a book.
pub data Record {
  names: Names,
  dates: List<Text> = [],
  ruling: Text? = none,
  eligible_in: Int? = none,
  shortlisting_id: Int? = none,
  entered_as: (Int, Int)? = none,  // An entry's publisher and rank.
}

pub fn Draft.record(self) -> Record {
  Record {
    names: @names(),
    dates: @editions.map(((_, day)) => day),
    entered_as: (@publisher_id, @rank),
  }
}

// ## The rules

// The nine digits before its check digit are all the same.
pub fn is_placeholder(number: Str) -> Bool { Set.of(number.bytes.last_items(10)[..9]).size == 1 }

pub fn Names.meet(self, other: Names) -> Bool {
  @isbns.any(number => other.isbns.has(number) and not is_placeholder(number))
    or @with_each_author().any(name => other.with_each_author().has(name))
}

// Returns the records that are of the same book as `names`.
pub fn records_of(names: Names, records: [Record]) -> List<Record> {
  var found = List<Record>()
  loop {
    more =
      records.filter(one => one.names.meet(names) or found.any(own => own.names.meet(one.names)))
    if more.size == found.size { return found }
    found = more
  }
}

// Its titles have no odd spaces or capitals, and no step leaves one blank.
fn short_title(title: Str) -> Text {
  compared = as_compared(title)
  main = compared.cut(':').0.cut('(').0.trim()
  (first, rest) = main.cut(' ')
  if ["The", "A", "An"].has(first) { rest else main } else { main }
}

pub fn Names.look_like(self, other: Names) -> Bool {
  other_words = other.authors.flat_map(name => name.words().list())
  short_title(@title) == short_title(other.title) and @authors.any(name => {
    other.authors.has(name) or name.words().any(word => word.size >= 2 and other_words.has(word))
  })
}

// Whether a chain of the records joins the two.
pub fn are_one_book(one: Names, other: Names, records: [Record]) -> Bool {
  one.meet(other) or records_of(one, records).any(link => link.names.meet(other))
}

pub fn is_settled(one: Names, other: Names, records: [Record], findings: [Finding]) -> Bool {
  are_one_book(one, other, records) or findings.any(found => {
    not found.same and [(one, other), (other, one)].any(((a, b)) => {
      are_one_book(found.first, a, records) and are_one_book(found.second, b, records)
    })
  })
}

// Returns how few of the entries and findings it takes to make a chain between two books that they
// join.
pub fn fewest_links(from: Names, to: Names, entries: [Names]) -> Int {
  var reached: List<Names> = [from]
  for links in 0..=entries.size {
    if reached.any(one => one.meet(to)) { return links }
    reached = entries.filter(next => reached.any(one => one.meet(next)))
  }

  panic("the entries join them")
}

// `outcome` is "eligible", or the codes of the reasons. `behind` has the entry that took a
// duplicate's book, or the records of the first year in which the book was eligible.
pub data Judged { draft: Draft, first_published: Text, outcome: Text, behind: List<Record> }

// Returns the `same_as` of an entry of this year, as JSON. A publisher isn't shown rivals' entries.
pub fn Judged.same_as(self, year: Int, is_for_admin: Bool) -> Text? {
  for record in @behind.sorted_by(one => one.shortlisting_id else 0) {
    if record.shortlisting_id is some(id) { return record.shown(year, "shortlisting_id", id) }
  }

  for record in @behind.sorted_by(one => one.entered_as else (0, 0)) {
    (publisher_id, rank) = record.entered_as else panic("it's an entry")
    if is_for_admin or publisher_id == @draft.publisher_id {
      return record.shown(year, "rank", rank)
    }
  }

  none
}

fn Record.shown(self, this_year: Int, field: Str, number: Int) -> Text {
  year = @eligible_in else this_year
  json.object().put("year", year).put(field, number).put("title", @names.title).finish()
}

// `owners` has each imprint's owner, and `allowances` each publisher's allowance, from id 1.
pub fn judge(drafts: [Draft], past: [Record], owners: [Int], allowances: [Int]) -> List<Judged> {
  records = drafts.map(draft => draft.record()) + past
  var judged = List<Judged>(), taken = List<Draft>()
  for draft in drafts.sorted_by(one => (one.rank, one.publisher_id)) {
    book = records_of(draft.names(), records)
    first_published = book.filter_map(one => one.ruling).min()
      else book.flat_map(one => one.dates).min()
      else panic("it has an edition")

    var codes = List<Text>()
    if owners[draft.imprint_id - 1] != draft.publisher_id { codes.push("imprint_not_owned") }
    if book.any(one => one.eligible_in is not none) { codes.push("already_eligible") }
    if first_published < "2026-04-01" { codes.push("published_too_early") }
    if first_published > "2027-03-31" { codes.push("published_too_late") }
    for (_, is_resident) in draft.authors {
      if not is_resident { codes.push("not_resident") }
    }

    used = taken.count(other => other.publisher_id == draft.publisher_id)
    outcome: Text = if not codes.is_empty() {
      codes.join(" ")
    } else if taken.any(other => book.has(other.record())) {
      "duplicate"
    } else if used == allowances[draft.publisher_id - 1] {
      "over_allowance"
    } else {
      "eligible"
    }

    first_year = book.filter_map(one => one.eligible_in).min()
    behind = if outcome == "duplicate" {
      taken.map(other => other.record()).filter(other => book.has(other))
    } else {
      book.filter(one => first_year is not none and one.eligible_in == first_year)
    }

    if outcome == "eligible" { taken.push(draft) }
    judged.push(Judged { draft, first_published, outcome, behind })
  }

  judged
}

// Returns the first disputed entry, and the one with its book's earliest date.
pub fn dispute(judged: [Judged], past: [Record]) -> (Draft, Draft)? {
  in_order = judged.sorted_by(one => (one.draft.publisher_id, one.draft.rank))
  drafts = in_order.map(one => one.draft)
  for one in in_order {
    if one.outcome != "published_too_early" { continue }
    book = records_of(one.draft.names(), drafts.map(draft => draft.record()) + past)
    if book.any(record => record.ruling is not none) { continue }

    entered = drafts.filter(draft => book.has(draft.record()))
    not_rivals = past.filter(record => book.has(record))
      + entered
        .filter(draft => draft.publisher_id == one.draft.publisher_id)
        .map(draft => draft.record())
    if not_rivals.any(record => record.dates.any(day => day < "2026-04-01")) { continue }
    earliest = entered.first_where(draft => draft.record().dates.has(one.first_published))
    return (one.draft, earliest else panic("an entry gave that date"))
  }

  none
}

// ## Drawing entries
// There are few enough names that books often meet, and enough that they don't all become one.

const titles: List<Text> = ["Salt", "Stone", "Smoke", "Snow", "Silk", "Sand", "Slate", "Sleet"]
const authors: List<Text> = ["Ann", "Bo", "Cy", "Di", "Ed"]

const isbns: List<Text> = [
  "9780000000002", "9780000000019", "9780000000026", "9780000000033", "9780000000040",
  "9780000000057", "9780000000064", "9780000000071", "9780000000088", "9780000000095",
  "9789999999991", "9791111111112",
]

fn pick(edit rng: Rng, choices: [Text]) -> Text { choices[rng.below(choices.size)] }

// One in five has a sign, and one in five is retitled, often after an invisible character.
fn draw_title(edit rng: Rng) -> Text {
  var title = pick(edit rng, titles)
  if rng.below(5) == 0 { title.add(pick(edit rng, signs)) }
  if rng.below(5) > 0 { return title }
  pick(edit rng, invisible + ["", "", ""])
    + pick(edit rng, ["The {title}", "{title}: A Novel", "A {title} (Poems)"])
}

// One in five has more to their name, which others may share.
fn draw_author(edit rng: Rng) -> Text {
  name = pick(edit rng, authors)
  if rng.below(5) > 0 { name } else { pick(edit rng, ["{name} Lee", "J {name}"]) }
}

// Most are inside the window of publication.
pub fn draw_date(edit rng: Rng) -> Text {
  if rng.below(7) == 0 {
    return pick(edit rng, ["1990-01-01", "2026-03-31", "2027-04-01"])
  }

  pick(edit rng, ["2026-04-01", "2026-07-15", "2026-12-31", "2027-03-31"])
}

// For a shortlisting, a ruling or a finding, which has one author and no ISBN.
pub fn draw_names(edit rng: Rng) -> Names {
  Names { title: draw_title(edit rng), authors: [draw_author(edit rng)] }
}

// Most of its entries are under imprint `usual_imprint`, of 1 and 2.
pub fn draw_list(edit rng: Rng, publisher_id: Int, usual_imprint: Int) -> List<Draft> {
  var drafts = List<Draft>()
  for rank in 1..=rng.below(6) {
    imprint_id = if rng.below(10) == 0 { 3 - usual_imprint } else { usual_imprint }
    var draft = Draft {
      publisher_id,
      rank,
      imprint_id,
      title: draw_title(edit rng),
      authors: [],
      editions: [],
    }

    for _ in 0..=rng.below(3) {
      draft.authors.push((draw_author(edit rng), rng.below(20) > 0))
    }

    for _ in 0..=rng.below(3) {
      number: Text? = if rng.below(4) == 0 { pick(edit rng, isbns) } else { none }
      draft.editions.push((number, draw_date(edit rng)))
    }

    drafts.push(draft)
  }

  drafts
}

pub fn read_isbn(text: Str) -> Isbn { Isbn.read(text) else panic("a test's ISBN is valid") }

pub fn Draft.entry(self) -> Entry {
  Entry {
    title: @title,
    imprint_id: @imprint_id,
    editions: @editions.map(((number, day)) => {
      Edition { isbn: number.map(text => read_isbn(text)), published_on: date(day) }
    }),
    authors: @authors.map(((name, is_resident)) => {
      country = if is_resident { "GB" } else { "FR" }
      Author { name, residence: [Period { country, from: date("2020-01-01"), to: none }] }
    }),
  }
}
