import random
import ./entry { Author, Edition }
import ./isbn { Isbn }
import ./marks
import ./model { Draft, Record }
import ./ownership { Sale }
import ./residence { Period }
import ./samples { date, usual_rules }

type PublisherId = Int where 1 <= it <= 3
type Title = salt | stone | smoke | snow | silk | sand

// Most of these meet the rules, so that allowances fill up.
type Flaw = Int where 0 <= it <= 11
const old_edition = 9
const abroad = 10
const sold_imprint = 11

data Sample { publisher_id: PublisherId, title: Title, flaw: Flaw }

fn Sample.entry(self) -> Entry {
  published_on = date(if @flaw == old_edition { "2026-03-31" } else { "2026-09-01" })
  country = if @flaw == abroad { "FR" } else { "GB" }
  Entry {
    title: @title.name,
    imprint_id: if @flaw == sold_imprint { @publisher_id } else { @publisher_id % 3 + 1 },
    editions: [Edition { isbn: none, published_on }],
    authors: [
      Author { name: "Ann", residence: [Period { country, from: date("2020-01-01"), to: none }] },
    ],
  }
}

// Publisher n has an allowance of n. It has sold imprint n, and bought the next.
fn sample_context() -> Context {
  imprints = Map.of([1, 2, 3], id => {
    sale = Sale { date: date("2027-03-31"), buyer_id: (id + 1) % 3 + 1 }
    (id, Imprint { id, name: "", first_owner_id: id, sales: [sale] })
  })

  allowances = Map.of([1, 2, 3], id => (id, Size(id)))
  Context { year: 2027, rules: usual_rules(), imprints, allowances, history: [] }
}

test "the verdicts are those that the brief asks for" (samples: List<Sample>) {
  var submissions = List<Submission>()
  for id, sample in samples {
    rank = samples[..id].count(other => other.publisher_id == sample.publisher_id) + 1
    submissions.push(Submission {
      id,
      publisher_id: sample.publisher_id,
      rank,
      entry: sample.entry(),
    })
  }

  verdicts = decide(submissions.reversed(), sample_context())
  expect verdicts.map(verdict => verdict.submission.id).sorted() == submissions.map(one => one.id)
  eligible = verdicts.filter(one => one.refusals.is_empty()).map(one => one.submission)

  for verdict in verdicts {
    (own, sample) = (verdict.submission, samples[verdict.submission.id])
    is_old = samples.any(other => other.title == sample.title and other.flaw == old_edition)
    breaks_rules = is_old or sample.flaw == abroad or sample.flaw == sold_imprint
    rivals = eligible.filter(other => other.id != own.id and other.entry.title == own.entry.title)
    above =
      eligible.count(other => other.publisher_id == own.publisher_id and other.rank < own.rank)

    match verdict.refusals {
      [] => expect not breaks_rules and rivals.is_empty() and above < own.publisher_id
      [:duplicate] => expect not breaks_rules and rivals.any(other => {
        (other.rank, other.publisher_id) < (own.rank, own.publisher_id)
      })
      [:over_allowance(allowance)] => {
        expect not breaks_rules and allowance == own.publisher_id and above == allowance
      }
      else => expect breaks_rules
    }
  }
}

// As history.load gives them, with no mark for a placeholder.
fn Record.mentions(self) -> List<Mention> {
  isbns = @names.isbns.filter(number => not model.is_placeholder(number))
  known_by = @names.authors.map(name => marks.of_title(@names.title, name))
    + isbns.map(number => marks.of_isbn(model.read_isbn(number)))
  var facts = @dates.map(day => books.Fact.published(date(day)))
  if @ruling is some(day) { facts.push(:ruled_first_published(date(day))) }
  if @eligible_in is some(year) { facts.push(:eligible_in(year)) }
  facts.map(fact => Mention { marks: known_by, fact })
}

test "books with several authors, editions and a past get the model's verdicts" (seed: u64) {
  var rng = random.new(seed)
  var past = model.draw_list(edit rng, 1, 1).map(draft => draft.record())
  for edit record in past {
    if rng.below(2) == 0 { record.eligible_in = 2026 }
  }

  for _ in 0..rng.below(12) {
    past.push(Record { names: model.draw_names(edit rng), ruling: model.draw_date(edit rng) })
  }

  // In the sample context, publisher 1 has bought imprint 2, and publisher 3 imprint 1.
  var drafts = model.draw_list(edit rng, 1, 2) + model.draw_list(edit rng, 3, 1)
  rng.shuffle(edit drafts)
  submissions = drafts.map(draft => {
    Submission { id: 0, publisher_id: draft.publisher_id, rank: draft.rank, entry: draft.entry() }
  })

  context = Context { ..sample_context(), history: past.flat_map(record => record.mentions()) }
  found = decide(submissions, context).map(verdict => {
    codes = verdict.refusals.map(refusal => refusal.reason(context.rules).code)
    outcome: Text = if codes.is_empty() { "eligible" } else { codes.join(" ") }
    (verdict.submission.entry, "{verdict.first_published}", outcome)
  })

  expect found == model.judge(drafts, past, owners: [3, 1], allowances: [1, 2, 3])
    .map(one => { (one.draft.entry(), one.first_published, one.outcome) })
}

test "a shared ISBN joins two entries unless its nine digits are all the same" {
  (prefix, digit, odd_place) = (each("978", "979"), each(0..10), each(0..=9))
  nine =
    List.filled_by(9, at => "{if at == odd_place { (digit + 1) % 10 } else { digit }}").join("")
  number = List.filled_by(10, last => "{prefix}{nine}{last}").filter_map(text => Isbn.read(text))[0]

  submissions = [Title.salt, Title.stone].map(title => {
    var stated = Sample { publisher_id: 2, title, flaw: 0 }.entry()
    stated.editions = [Edition { isbn: number, published_on: date("2026-09-01") }]
    Submission { id: Int(title), publisher_id: 2, rank: Int(title) + 1, entry: stated }
  })

  is_placeholder = odd_place == 9
  expect decide(submissions, sample_context()).map(verdict => verdict.is_eligible())
    == [true, is_placeholder]
}
