import ./entry { Author, Edition }
import ./ownership { Sale }
import ./residence { Period }
import ./samples { date, usual_rules }

type PublisherId = Int where 1 <= it <= 3
type Title = salt | stone | smoke | snow | silk | sand

// Most of these meet the rules, so that allowances fill up.
type Flaw = Int where 0 <= it <= 11
const old_edition = 9
const abroad = 10
const sold_imprint = 11

data Sample { publisher_id: PublisherId, title: Title, flaw: Flaw }

fn Sample.entry(self) -> Entry {
  published_on = date(if @flaw == old_edition { "2026-03-31" } else { "2026-09-01" })
  country = if @flaw == abroad { "FR" } else { "GB" }
  Entry {
    title: @title.name,
    imprint_id: if @flaw == sold_imprint { @publisher_id } else { @publisher_id % 3 + 1 },
    editions: [Edition { isbn: none, published_on }],
    authors: [
      Author { name: "Ann", residence: [Period { country, from: date("2020-01-01"), to: none }] },
    ],
  }
}

// Publisher n has an allowance of n. It has sold imprint n, and bought the next.
fn sample_context() -> Context {
  imprints = Map.of([1, 2, 3], id => {
    sale = Sale { date: date("2027-03-31"), buyer_id: (id + 1) % 3 + 1 }
    (id, Imprint { id, name: "", first_owner_id: id, sales: [sale] })
  })

  allowances = Map.of([1, 2, 3], id => (id, Size(id)))
  Context { rules: usual_rules(), imprints, allowances, history: [] }
}

test "the verdicts are those that the brief asks for" (samples: List<Sample>) {
  var submissions = List<Submission>()
  for id, sample in samples {
    rank = samples[..id].count(other => other.publisher_id == sample.publisher_id) + 1
    submissions.push(Submission {
      id,
      publisher_id: sample.publisher_id,
      rank,
      entry: sample.entry(),
    })
  }

  verdicts = decide(submissions.reversed(), sample_context())
  expect verdicts.map(verdict => verdict.submission.id).sorted() == submissions.map(one => one.id)
  eligible = verdicts.filter(one => one.refusals.is_empty()).map(one => one.submission)

  for verdict in verdicts {
    (own, sample) = (verdict.submission, samples[verdict.submission.id])
    is_old = samples.any(other => other.title == sample.title and other.flaw == old_edition)
    breaks_rules = is_old or sample.flaw == abroad or sample.flaw == sold_imprint
    rivals = eligible.filter(other => other.id != own.id and other.entry.title == own.entry.title)
    above =
      eligible.count(other => other.publisher_id == own.publisher_id and other.rank < own.rank)

    match verdict.refusals {
      [] => expect not breaks_rules and rivals.is_empty() and above < own.publisher_id
      [:duplicate] => expect not breaks_rules and rivals.any(other => {
        (other.rank, other.publisher_id) < (own.rank, own.publisher_id)
      })
      [:over_allowance(allowance)] => {
        expect not breaks_rules and allowance == own.publisher_id and above == allowance
      }
      else => expect breaks_rules
    }
  }
}
