// Finds the entries that only a rival's date would refuse. The service can't know whose date is
// true, so it won't decide the year until an administrator has ruled, or corrected a list.
import error { Sentence }
import ./assessment { Assessment }
import ./books { Book }
import ./eligibility { Submission, Verdict }
import ./rules { Rules }

// Fails with 409 if any entry is disputed.
pub fn check_none(assessed: Assessment, rules: Rules) {
  claim succeeds == every at, verdict in assessed.verdicts {
    not is_disputed(verdict, assessed.verdicts, past_books(assessed)[at], rules)
  }

  verdicts = assessed.verdicts
  first = find(assessed, rules).min_by(at => place(verdicts[at].submission)) else return
  earliest = verdicts
      .filter(other => other.book.number == verdicts[first].book.number)
      .map(other => (other.submission.entry.earliest_edition(), place(other.submission)))
      .min()
    else panic("the entry is of its own book")

  disputed = in_words(place(verdicts[first].submission))
  advice: Sentence =
    "The earliest is from {in_words(earliest.1)}. Rule on the date, or correct a list."
  fail error.conflict(
    "The entry of {disputed}, is too early only by other publishers' dates. {advice}",
    code: "disputed",
  )
}

fn place(submission: Submission) -> (Int, Int) { (submission.publisher_id, submission.rank) }

fn in_words(at: (Int, Int)) -> Sentence { "publisher {at.0}, rank {at.1}" }

// Returns the positions of the disputed entries' verdicts.
fn find(assessed: Assessment, rules: Rules) -> List<Size> {
  claim every at in result { at < assessed.verdicts.size }
  claim every at, verdict in assessed.verdicts {
    result.has(at) == is_disputed(verdict, assessed.verdicts, past_books(assessed)[at], rules)
  }

  verdicts = assessed.verdicts
  own_early = dated_early(verdicts, rules)
  suspects = List<Size>.filled_by(verdicts.size, at => at).filter(at => {
    verdicts[at].refusals is [:published_too_early(_)]
      and verdicts[at].book.ruling is none
      and not own_early.has((verdicts[at].book.number, verdicts[at].submission.publisher_id))
  })

  // Most years have none, and needn't go over the history again.
  if suspects.is_empty() { return [] }
  past = past_books(assessed)
  suspects.filter(at => {
    not (past[at].earliest_edition is some(date) and date < rules.published_from)
  })
}

// Returns each book's number with each publisher whose entry dates it too early.
fn dated_early(verdicts: [Verdict], rules: Rules) -> Set<(Size, Int)> {
  claim every key: (Size, Int) {
    result.has(key) == any one in verdicts { dates_early(one, key.0, key.1, rules) }
  }

  var found = Set<(Size, Int)>()
  for at, verdict in verdicts {
    invariant every key: (Size, Int) {
      found.has(key) == any one in verdicts[..at] { dates_early(one, key.0, key.1, rules) }
    }

    if verdict.submission.entry.earliest_edition() < rules.published_from {
      found.add((verdict.book.number, verdict.submission.publisher_id))
    }
  }

  found
}

// Returns each verdict's book as it would be if this year's entries gave no dates.
fn past_books(assessed: Assessment) -> List<Book> {
  books.identify(
    assessed.verdicts.map(one => books.named(assessed.marks_of(one))) + assessed.history
  )
}

// ## What the claims mean

// It's only refused as too early, with no ruling, and neither a decided year nor its own publisher
// gives its book a date that's too early.
spec fn is_disputed(verdict: Verdict, verdicts: [Verdict], past: Book, rules: Rules) -> Bool {
  verdict.refusals is [:published_too_early(_)]
    and verdict.book.ruling is none
    and (if past.earliest_edition is some(date) { date >= rules.published_from })
    and not any one in verdicts {
      dates_early(one, verdict.book.number, verdict.submission.publisher_id, rules)
    }
}

spec fn dates_early(one: Verdict, book: Int, publisher_id: Int, rules: Rules) -> Bool {
  one.book.number == book
    and one.submission.publisher_id == publisher_id
    and one.submission.entry.earliest_edition() < rules.published_from
}
