// Runs a year's rules on what's in the database, and writes up each publisher's results.
import json { Json }
import time { Date }
import server/db { Tx }
import ./access { Admin, Editable, Entries }
import ./allowance { Allowance }
import ./books { Mention }
import ./eligibility { Context, Submission, Verdict }
import ./entries
import ./history
import ./imprints
import ./likeness { ShortTitle }
import ./marks { Mark }
import ./publishers
import ./refusals { Reason }
import ./rules { Rules }
import ./shortlistings
import ./sources { SameAs }
import ./years { PrizeYear }

pub type Assessment {
  pub readonly allowances: Map<Int, Allowance>,  // By publisher.
  pub readonly verdicts: List<Verdict>,
  pub readonly history: List<Mention>,  // What else the verdicts' books were made out from.
  marks: Map<Int, List<Mark>>,          // By entry. They're kept since they can be slow to make.
}
  claim eligibility.is_in_rank_order(@verdicts)
  claim eligibility.drops_from_the_bottom(@verdicts)
  claim eligibility.has_no_book_twice(@verdicts)
  claim every publisher_id, allowed in @allowances {
    eligibility.places_used(@verdicts, publisher_id) <= allowed.total
  }

// `publisher_ids` has to include every submission's publisher. `readable` has the entries that the
// caller may see, and no other decided entry is named.
pub fn assess(
  edit tx: Tx,
  prize: PrizeYear,
  publisher_ids: [Int],
  take submissions: List<Submission>,
  readable: Editable<Entries>,
) -> Assessment {
  // Each publisher's allowance is the one that the register gives it.
  claim if succeeds {
    any shortlistings.load(_) returned shortlisted {
      every id in publisher_ids {
        result.allowances.get(id) == allowance.calculate(id, prize.year, prize.rules, shortlisted)
      }
    }
  }

  // Each entry has one verdict.
  claim if succeeds {
    is_permutation(result.verdicts.map(verdict => verdict.submission), old submissions)
  }

  // The verdicts are those of `decide`, given this year's rules, these allowances and the history.
  claim if succeeds {
    any eligibility.decide(_, context) returned verdicts {
      result.verdicts == verdicts
        and context.year == prize.year
        and context.rules == prize.rules
        and every id, allowed in result.allowances {
          context.allowances.get(id) is some(total) and total == allowed.total
        }
    }
  }

  claim before eligibility.decide(entered, context) {
    any history.load(_, year, wanted, _) returned past {
      year == prize.year
        and wanted == entered.map(one => one.entry.marks())
        and context.history == past
    }
  }

  // Whose imprint an entry is under is judged by the register, with all of its sales.
  claim before eligibility.decide(entered, context) {
    any imprints.load(_, ids) returned registered {
      ids == entered.map(one => one.entry.imprint_id) and context.imprints == registered
    }
  }

  shortlisted = shortlistings.load(edit tx)
  allowances = Map.of(publisher_ids, id => {
    (id, allowance.calculate(id, prize.year, prize.rules, shortlisted))
  })

  entered_marks = submissions.map(one => one.entry.marks())
  context = Context {
    year: prize.year,
    rules: prize.rules,
    imprints: imprints.load(edit tx, submissions.map(one => one.entry.imprint_id)),
    allowances: Map.of_pairs(allowances.map((id, allowed) => (id, Size(allowed.total)))),
    history: history.load(edit tx, prize.year, entered_marks, readable),
  }

  var by_entry = Map<Int, List<Mark>>()
  for at, own in take entered_marks { by_entry[submissions[at].id] = own }
  verdicts = eligibility.decide(submissions, context)
  Assessment { allowances, verdicts, history: take context.history, marks: by_entry }
}

// Assesses every publisher's list together, as deciding the year now would.
pub fn assess_all(edit tx: Tx, admin: Admin, prize: PrizeYear) -> Assessment {
  all = access.all_entries(admin)
  submissions = entries.load(edit tx, all, prize.year)
  assess(edit tx, prize, publishers.ids(edit tx), submissions, all)
}

pub fn Assessment.marks_of(self, verdict: Verdict) -> [Mark] {
  @marks.get(verdict.submission.id) else panic("it was assessed")
}

// Returns one for each verdict. They can be slow to make, and only some callers need them.
pub fn Assessment.short_titles(self) -> List<ShortTitle> {
  @verdicts.map(verdict => likeness.short_title(verdict.submission.entry.title))
}

pub data EntryResult {
  rank: Int,
  title: Text,
  first_published: Date,
  is_eligible: Bool,
  reasons: List<Reason>,
}

pub data Report {
  publisher_id: Int,
  is_final: Bool,
  allowance: Allowance,
  entries: List<EntryResult>,
}

pub Report is Json { is_saved = true }

// Who a report is for. Only an administrator is told of another publisher's entry.
pub type Reader = own_publisher | administrator

// Returns one for each publisher that was assessed, with its entries in order of rank.
pub fn Assessment.reports(self, prize: PrizeYear, reader: Reader, is_final: Bool) -> List<Report> {
  claim result.map(report => report.publisher_id) == @allowances.keys()

  // A report has its publisher's allowance, and one line for each of its entries and no other.
  claim every report in result {
    @allowances.get(report.publisher_id) == report.allowance
      and are_told(verdicts_of(@verdicts, report.publisher_id), report.entries, reader)
  }

  claim every report in result {
    report.entries.count(line => line.is_eligible) <= report.allowance.total
  }

  var reports = Map<Int, Report>()
  for publisher_id, allowed in @allowances {
    reports[publisher_id] = Report { publisher_id, is_final, allowance: allowed, entries: [] }
  }

  for at, verdict in @verdicts {
    invariant reports.keys() == @allowances.keys()
    invariant every id, report in reports {
      report.publisher_id == id and @allowances.get(id) == report.allowance
    }

    invariant every id, report in reports {
      are_told(verdicts_of(@verdicts[..at], id), report.entries, reader)
    }

    invariant every id, report in reports {
      report.entries.count(line => line.is_eligible) == eligibility.places_used(@verdicts[..at], id)
    }

    edit report = reports.get(verdict.submission.publisher_id) else panic("it was assessed")
    report.entries.push(result_of(verdict, prize.rules, reader))
  }

  reports.values()
}

fn result_of(verdict: Verdict, rules: Rules, reader: Reader) -> EntryResult {
  claim tells(result, verdict, reader)

  named = verdict.sources.first_where(source => {
    reader is :administrator or source.is_open_to(verdict.submission.publisher_id)
  })

  EntryResult {
    rank: verdict.submission.rank,
    title: verdict.submission.entry.title,
    first_published: verdict.first_published,
    is_eligible: verdict.is_eligible(),
    reasons: verdict.refusals.map(refusal => {
      Reason {
        ..refusal.reason(rules),
        same_as: if refusal.has_source() { named?.shown } else { none },
      }
    }),
  }
}

spec fn verdicts_of(verdicts: [Verdict], publisher_id: Int) -> [Verdict] {
  verdicts.filter(verdict => verdict.submission.publisher_id == publisher_id)
}

spec fn are_told(verdicts: [Verdict], lines: [EntryResult], reader: Reader) -> Bool {
  lines.size == verdicts.size and every at, line in lines { tells(line, verdicts[at], reader) }
}

// An entry is either eligible, or has a reason for each of its refusals.
spec fn tells(line: EntryResult, verdict: Verdict, reader: Reader) -> Bool {
  line.rank == verdict.submission.rank
    and line.title == verdict.submission.entry.title
    and line.first_published == verdict.first_published
    and line.is_eligible == verdict.refusals.is_empty()
    and line.reasons.size == verdict.refusals.size
    and every at, reason in line.reasons {
      if reason.same_as is some(named) {
        verdict.refusals[at] is :duplicate | :already_eligible(_)
          and may_name(named, verdict, reader)
      }
    }
}

// It's one of the verdict's sources, and a publisher is never told of another's.
spec fn may_name(named: SameAs, verdict: Verdict, reader: Reader) -> Bool {
  any source in verdict.sources {
    source.shown == named
      and if source.publisher_id is some(id) {
        id == verdict.submission.publisher_id or reader is :administrator
      }
  }
}
