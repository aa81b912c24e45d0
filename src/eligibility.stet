// Puts the rules together, to give each of a year's entries its verdict.
import time { Date }
import ./books { Book, Mention }
import ./entry { Entry }
import ./ownership { Imprint }
import ./refusals { Findings, Refusal }
import ./rules { Rules }
import ./selection { Candidate, Outcome }

pub data Submission { id: Int, publisher_id: Int, rank: Int, entry: Entry }

// Everything but the entries that the verdicts depend on.
pub data Context {
  rules: Rules,
  imprints: Map<Int, Imprint>,
  allowances: Map<Int, Size>,  // By publisher.
  history: List<Mention>,      // What was known of these books before this year's entries.
}

pub data Verdict {
  submission: Submission,
  imprint_name: Text,
  first_published: Date,
  refusals: List<Refusal>,
}

pub fn Verdict.is_eligible(self) -> Bool { @refusals.is_empty() }

// Returns the verdicts with every publisher's first choice first, then the second choices, and so
// on. So a book that two publishers enter goes to the one that ranks it higher.
pub fn decide(take submissions: List<Submission>, context: Context) -> List<Verdict> {
  submissions.sort_by(one => (one.rank, one.publisher_id))
  found = books.identify(submissions.map(one => one.entry.mention()) + context.history)

  var verdicts = List<Verdict>(), candidates = List<Candidate>()
  for at, submission in take submissions {
    verdict = check_alone(submission, found[at], context)
    candidates.push(Candidate {
      publisher_id: verdict.submission.publisher_id,
      book: found[at].number,
      meets_rules: verdict.refusals.is_empty(),
    })

    verdicts.push(verdict)
  }

  for at, selected in selection.select(candidates, context.allowances) {
    allowance = context.allowances.get(selected.candidate.publisher_id)
      else panic("each publisher has an allowance")
    match selected.outcome {
      :eligible | :broke_rules => {}
      :duplicate => verdicts[at].refusals.push(:duplicate)
      :excess => verdicts[at].refusals.push(:over_allowance(allowance))
    }
  }

  verdicts
}

fn check_alone(take submission: Submission, book: Book, context: Context) -> Verdict {
  imprint =
    context.imprints.get(submission.entry.imprint_id) else panic("an entry's imprint exists")
  first_published = book.first_published() else panic("an entry has an edition")
  findings = Findings {
    publisher_id: submission.publisher_id,
    owner_id: imprint.owner_on(context.rules.closes_on),
    first_published,
    eligible_in: book.eligible_in,
  }

  broken = refusals.broken_rules(findings, submission.entry.authors, context.rules)
  Verdict { submission, imprint_name: imprint.name, first_published, refusals: broken }
}
