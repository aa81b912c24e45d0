// Finds the entries that a decision would take, though they look like a record of another book. An
// administrator settles each pair with a finding.
import error
import json { Json }
import server/db { Tx }
import server/http
import server/verbs { Verbs }
import ./access { Admin, Bearer }
import ./assessment { Assessment }
import ./books
import ./eligibility { Verdict }
import ./history
import ./likeness { Apart, Card, ShortTitle }
import ./records { Record }
import ./rules { Year }
import ./years

pub fn add_routes(edit router: http.Router<Bearer>) {
  router.with(history.route_limits, group => {
    group.query("GET /years/:year/lookalikes", list_lookalikes)
  })
}

// Many entries may look like one record, so they share it.
pub data Unsettled { entry: Frozen<Record>, like: List<Frozen<Record>> }

// Fails with 409 if `find` found any.
pub fn check_none(unsettled: [Unsettled]) {
  claim succeeds == unsettled.is_empty()

  if not unsettled.is_empty() {
    fail error.conflict("Eligible entries have unsettled lookalikes.", code: "lookalikes")
  }
}

// Returns them by publisher and rank. `titles` has one for each verdict.
pub fn find(
  edit tx: Tx,
  admin: Admin,
  year: Year,
  assessed: Assessment,
  titles: [ShortTitle],
) -> List<Unsettled> {
  suspects = sharing_a_short_title(edit tx, admin, year, assessed.verdicts, titles)
  if suspects.is_empty() { return [] }

  (cards, apart) = make_cards(edit tx, suspects, assessed)
  var taken = List<Size>()
  for at, suspect in suspects {
    if suspect.record.year == year and suspect.record.is_eligible == true { taken.push(at) }
  }

  var unsettled = List<Unsettled>()
  for i, like in likeness.search(cards, apart, taken) {
    if like.is_empty() { continue }
    unsettled.push(Unsettled {
      entry: suspects[taken[i]].record,
      like: like.map(at => suspects[at].record),
    })
  }

  unsettled
}

data Suspect { record: Frozen<Record>, short_title: ShortTitle }

// Returns, in order, the records of each short title that an eligible entry shares with another.
// Most years have few, so only these have their authors and their books compared.
fn sharing_a_short_title(
  edit tx: Tx,
  admin: Admin,
  year: Year,
  verdicts: [Verdict],
  own_titles: [ShortTitle],
) -> List<Suspect> {
  var counts = Map<ShortTitle, Int>()
  for at, verdict in verdicts {
    if verdict.is_eligible() { counts[own_titles[at]] = 0 }
  }

  past = records.decided(edit tx, admin, year, history.entries_titled(edit tx, counts.keys()))
    + records.shortlisted_outside(edit tx, year)
  var suspects = past.map(record => {
    Suspect { record: Frozen.of(record), short_title: likeness.short_title(record.title) }
  })

  for title in own_titles + suspects.map(one => one.short_title) {
    if edit counts.get(title) is some(count) { count += 1 }
  }

  counts.retain((_, count) => count > 1)
  suspects.retain(one => counts.has(one.short_title))
  for at, verdict in verdicts {
    if not counts.has(own_titles[at]) { continue }
    record = Frozen.of(records.of_verdict(year, verdict))
    suspects.push(Suspect { record, short_title: own_titles[at] })
  }

  suspects.sort_by(one => one.record.sort_key())
  suspects
}

// Returns each suspect's card, and the books that findings of "different" have set apart.
fn make_cards(edit tx: Tx, suspects: [Suspect], assessed: Assessment) -> (List<Card>, Apart) {
  different = history.findings_of_different(edit tx)
  named = different.flat_map(finding => finding.marks)

  // The history covers the books of this year's entries, and this adds those that findings name. A
  // record of any other book is unsettled, whatever else that book has.
  known = assessed.verdicts.map(one => books.named(assessed.marks_of(one)))
    + assessed.history
    + history.links_from(edit tx, named).mentions()

  own_marks = suspects.map(one => one.record.mark())
  book_of = books.numbers_by_mark(own_marks + named, known)
  cards = List.filled_by(suspects.size, at => {
    features = likeness.features(suspects[at].short_title, suspects[at].record.authors)
    Card { features, book: book_of[own_marks[at]] }
  })

  apart = different.map(finding => (book_of[finding.marks[0]], book_of[finding.marks[1]]))
  (cards, Set.of(apart))
}

data Line is Json { publisher_id: Int?, rank: Int?, title: Text, like: List<Frozen<Record>> }
data Lookalikes is Json { entries: List<Line> }

fn list_lookalikes(admin: Admin, edit tx: Tx, year: Year) -> Lookalikes {
  prize = years.load(edit tx, year)
  prize.check_undecided()
  assessed = assessment.assess_all(edit tx, admin, prize)
  unsettled = find(edit tx, admin, year, assessed, assessed.short_titles())
  Lookalikes {
    entries: unsettled.map(one => {
      Line {
        publisher_id: one.entry.publisher_id,
        rank: one.entry.rank,
        title: one.entry.title,
        like: one.like,
      }
    }),
  }
}
