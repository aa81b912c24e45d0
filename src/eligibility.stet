// Puts the rules together, to give each of a year's entries its verdict.
import time { Date }
import ./books { Book, Mention }
import ./entry { Entry }
import ./ownership { Imprint }
import ./refusals { Circumstances, Refusal }
import ./rules { Rules, Year }
import ./selection { Candidate, Outcome }
import ./sources { Source }

pub data Submission { id: Int, publisher_id: Int, rank: Int, entry: Entry }

// Everything but the entries that the verdicts depend on.
pub data Context {
  year: Year,
  rules: Rules,
  imprints: Map<Int, Imprint>,
  allowances: Map<Int, Size>,  // By publisher.
  history: List<Mention>,      // What was known of these books before this year's entries.
}

pub data Verdict {
  submission: Submission,
  book: Book,
  imprint_name: Text,
  first_published: Date,
  refusals: List<Refusal>,
  sources: List<Source> = [],  // What its refusal may name, with the first choice first.
}

pub fn Verdict.is_eligible(self) -> Bool { @refusals.is_empty() }

// Returns the verdicts with every publisher's first choice first, then the second choices, and so
// on. So a book that two publishers enter goes to the one that ranks it higher.
pub fn decide(take submissions: List<Submission>, context: Context) -> List<Verdict> {
  // Each entry gets exactly one verdict.
  claim is_permutation(result.map(verdict => verdict.submission), old submissions)
  claim is_in_rank_order(result)

  // Its book is the one that all the entries and the history make out, and it passes its own checks
  // exactly when that book meets the year's rules.
  claim result.map(verdict => verdict.book)
    == find_books(result.map(verdict => verdict.submission), context.history)[..result.size]
  claim every verdict in result { verdict.is_checked(context) }

  // One that does is only refused if an entry ahead of it has its book, or the allowance is full.
  claim is_refused_for_cause(result, context.allowances)
  claim keeps_allowances(result, context.allowances)
  claim drops_from_the_bottom(result)

  // No two eligible entries are one book, or have an ISBN, or a title and an author, in common.
  claim has_no_book_twice(result)
  claim every j, later in result {
    every i in 0..j {
      if result[i].is_eligible() and later.is_eligible() {
        not books.share_a_mark(result[i].submission.entry.marks(), later.submission.entry.marks())
      }
    }
  }

  // Nor has one any of those in common with a book that the history says was eligible.
  claim every verdict in result {
    every past in context.history {
      if verdict.is_eligible() and past.fact is :eligible_in(_) {
        not books.share_a_mark(verdict.submission.entry.marks(), past.marks)
      }
    }
  }

  // Nor are two of them taken under names that one thing in the history joins, as a finding does.
  claim every j, later in result {
    every i in 0..j {
      every past in context.history {
        if result[i].is_eligible() and later.is_eligible() {
          not books.share_a_mark(result[i].submission.entry.marks(), past.marks)
            or not books.share_a_mark(later.submission.entry.marks(), past.marks)
        }
      }
    }
  }

  // A refusal only names a record of the entry's own book, and never a refused entry.
  claim names_own_books(
    result,
    context,
    find_books(result.map(verdict => verdict.submission), context.history)[result.size..],
  )

  submissions.sort_by(one => (one.rank, one.publisher_id))
  found = find_books(submissions, context.history)

  var verdicts = List<Verdict>()
  spec sorted = submissions
  for at, submission in take submissions {
    invariant verdicts.size == at
    invariant every i, verdict in verdicts {
      verdict.submission == sorted[i]
        and verdict.book == found[i]
        and verdict.is_checked(context)
        and verdict.passes_own_checks() == verdict.is_eligible()
    }

    verdicts.push(check_alone(submission, found[at], context))
  }

  fill_allowances(edit verdicts, context.allowances)
  name_sources(edit verdicts, context, found[verdicts.size..])
  prove verdicts.map(verdict => verdict.submission) == sorted
  verdicts
}

// Returns each submission's book, and then those of the history.
fn find_books(submissions: [Submission], history: [Mention]) -> List<Book> {
  claim result == books.identify(submissions.map(one => one.entry.mention()) + history)
  claim result.size == submissions.size + history.size
  claim every i, one in submissions {
    every j, other in submissions {
      if books.share_a_mark(one.entry.marks(), other.entry.marks()) { result[i] == result[j] }
    }
  }

  claim every at, one in submissions {
    every past in history {
      if books.share_a_mark(one.entry.marks(), past.marks) { result[at].takes_in(past.fact) }
    }
  }

  claim every at, one in submissions {
    every k, past in history {
      if books.share_a_mark(one.entry.marks(), past.marks) {
        result[at] == result[submissions.size + k]
      }
    }
  }

  mentions = submissions.map(one => one.entry.mention()) + history
  books.identify(mentions)
}

fn check_alone(take submission: Submission, book: Book, context: Context) -> Verdict {
  claim result.submission == old submission and result.book == book
  claim result.is_checked(context)
  claim result.passes_own_checks() == result.is_eligible()

  imprint =
    context.imprints.get(submission.entry.imprint_id) else panic("an entry's imprint exists")
  first_published = book.first_published() else panic("an entry has an edition")
  circumstances = Circumstances {
    publisher_id: submission.publisher_id,
    owner_id: imprint.owner_on(context.rules.closes_on),
    first_published,
    eligible_in: book.eligible_in,
  }

  broken = refusals.broken_rules(circumstances, submission.entry.authors, context.rules)
  Verdict { submission, book, imprint_name: imprint.name, first_published, refusals: broken }
}

// Refuses the entries that pass their own checks, but whose book or allowance is taken.
fn fill_allowances(edit verdicts: List<Verdict>, allowances: Map<Int, Size>) {
  proved require every verdict in verdicts { verdict.passes_own_checks() == verdict.is_eligible() }
  claim verdicts.size == (old verdicts).size
  claim every at, verdict in verdicts {
    verdict.submission == (old verdicts)[at].submission
      and verdict.book == (old verdicts)[at].book
      and verdict.first_published == (old verdicts)[at].first_published
      and if (old verdicts)[at].is_eligible() {
        verdict.passes_own_checks()
      } else {
        verdict.refusals == (old verdicts)[at].refusals
      }
  }

  claim is_refused_for_cause(verdicts, allowances)
  claim keeps_allowances(verdicts, allowances)
  claim drops_from_the_bottom(verdicts)
  claim has_no_book_twice(verdicts)

  candidates = verdicts.map(verdict => Candidate {
    publisher_id: verdict.submission.publisher_id,
    book: verdict.book.number,
    meets_rules: verdict.refusals.is_empty(),
  })

  selected = selection.select(candidates, allowances)
  for at, one in selected {
    invariant verdicts.size == selected.size
    invariant every i, verdict in verdicts {
      verdict.submission == (old verdicts)[i].submission
        and verdict.book == (old verdicts)[i].book
        and verdict.first_published == (old verdicts)[i].first_published
        and if i < at and selected[i].outcome is :duplicate {
          verdict.refusals is [:duplicate]
        } else if i < at and selected[i].outcome is :excess {
          verdict.refusals is [:over_allowance(allowance)]
            and allowances.get(verdict.submission.publisher_id) is some(n)
            and n == allowance
        } else {
          verdict.refusals == (old verdicts)[i].refusals
        }
    }

    allowance =
      allowances.get(one.candidate.publisher_id) else panic("each publisher has an allowance")
    match one.outcome {
      :eligible | :broke_rules => {}
      :duplicate => verdicts[at].refusals.push(:duplicate)
      :excess => verdicts[at].refusals.push(:over_allowance(allowance))
    }
  }

  prove every at, verdict in verdicts {
    verdict.is_eligible() == (selected[at].outcome is :eligible)
      and (verdict.refusals is [:duplicate]) == (selected[at].outcome is :duplicate)
      and (verdict.refusals is [:over_allowance(_)]) == (selected[at].outcome is :excess)
      and verdict.submission.publisher_id == selected[at].candidate.publisher_id
      and verdict.book.number == selected[at].candidate.book
  }

  prove every id: Int {
    places_used(verdicts, id) == selection.places_used(selected, id)
  }
}

// Says which records have the book of each entry that's refused for that. `past_books` has the book
// of each mention in the history.
fn name_sources(edit verdicts: List<Verdict>, context: Context, past_books: [Book]) {
  claim verdicts.size == (old verdicts).size
  claim every at, verdict in verdicts {
    verdict == Verdict { ..(old verdicts)[at], sources: verdict.sources }
  }

  claim names_own_books(verdicts, context, past_books)

  var index = sources.Index()
  for at, past in context.history {
    if past.fact is :eligible_in(_) and past.source is some(source) {
      index.add(past_books[at].number, source)
    }
  }

  for verdict in verdicts {
    invariant every key, kept in index.firsts {
      was_eligible(kept, key.0, context, past_books) or is_taken(kept, key.0, context, verdicts)
    }

    if verdict.is_eligible() {
      index.add(verdict.book.number, verdict.as_source(context.year))
    }
  }

  for edit verdict in verdicts {
    year = verdict.book.eligible_in else context.year
    verdict.sources = if verdict.refusals.any(refusal => refusal.has_source()) {
      index.find(verdict.book.number, year, verdict.submission.publisher_id)
    } else {
      []
    }
  }
}

fn Verdict.as_source(self, year: Year) -> Source {
  sources.of_entry(year, @submission.publisher_id, @submission.rank, @submission.entry.title)
}

// ## What the claims mean

spec fn Verdict.passes_own_checks(self) -> Bool {
  @refusals is [] | [:duplicate] | [:over_allowance(_)]
}

spec fn Verdict.is_checked(self, context: Context) -> Bool {
  imprint = context.imprints.get(@submission.entry.imprint_id) else return false
  circumstances = Circumstances {
    publisher_id: @submission.publisher_id,
    owner_id: imprint.owner_on(context.rules.closes_on),
    first_published: @first_published,
    eligible_in: @book.eligible_in,
  }

  broken = refusals.broken_rules(circumstances, @submission.entry.authors, context.rules)
  @book.first_published() == @first_published
    and if broken.is_empty() { @passes_own_checks() } else { @refusals == broken }
}

// Each source is from the year that its refusal gives, and had the entry's book then.
spec fn names_own_books(verdicts: [Verdict], context: Context, past_books: [Book]) -> Bool {
  every verdict in verdicts {
    every source in verdict.sources {
      source.shown.year == (verdict.book.eligible_in else context.year)
        and (was_eligible(source, verdict.book.number, context, past_books)
          or is_taken(source, verdict.book.number, context, verdicts))
    }
  }
}

spec fn was_eligible(source: Source, book: Int, context: Context, past_books: [Book]) -> Bool {
  any at, past in context.history {
    past.fact is :eligible_in(_)
      and past.source == source
      and past_books.get(at) is some(own)
      and own.number == book
  }
}

spec fn is_taken(source: Source, book: Int, context: Context, verdicts: [Verdict]) -> Bool {
  any one in verdicts {
    one.refusals.is_empty()
      and one.book.number == book
      and source.publisher_id == one.submission.publisher_id
      and source.shown.year == context.year
      and source.shown.rank == one.submission.rank
      and source.shown.title == one.submission.entry.title
  }
}

pub spec fn is_in_rank_order(verdicts: [Verdict]) -> Bool {
  every j, later in verdicts {
    every i in 0..j {
      (verdicts[i].submission.rank, verdicts[i].submission.publisher_id)
        <= (later.submission.rank, later.submission.publisher_id)
    }
  }
}

pub spec fn places_used(verdicts: [Verdict], publisher_id: Int) -> Int {
  verdicts.count(one => one.is_eligible() and one.submission.publisher_id == publisher_id)
}

pub spec fn keeps_allowances(verdicts: [Verdict], allowances: Map<Int, Size>) -> Bool {
  every publisher_id, allowance in allowances { places_used(verdicts, publisher_id) <= allowance }
}

pub spec fn is_refused_for_cause(verdicts: [Verdict], allowances: Map<Int, Size>) -> Bool {
  every at, verdict in verdicts {
    match verdict.refusals {
      [:duplicate] => any ahead in verdicts[..at] {
        ahead.is_eligible() and ahead.book.number == verdict.book.number
      }
      [:over_allowance(allowance)] => allowances.get(verdict.submission.publisher_id) is some(own)
        and allowance == own
        and places_used(verdicts, verdict.submission.publisher_id) == own
      else => true
    }
  }
}

// No entry is dropped as excess while a later one of the same publisher's is taken.
pub spec fn drops_from_the_bottom(verdicts: [Verdict]) -> Bool {
  every j, later in verdicts {
    every i in 0..j {
      if verdicts[i].refusals is [:over_allowance(_)] and later.is_eligible() {
        verdicts[i].submission.publisher_id != later.submission.publisher_id
      }
    }
  }
}

pub spec fn has_no_book_twice(verdicts: [Verdict]) -> Bool {
  every j, later in verdicts {
    every i in 0..j {
      if verdicts[i].is_eligible() and later.is_eligible() {
        verdicts[i].book.number != later.book.number
      }
    }
  }
}
