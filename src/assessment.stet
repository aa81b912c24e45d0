// Runs a year's rules on what's in the database, and writes up each publisher's results.
import json { Json }
import time { Date }
import server/db { Tx }
import server/http
import ./allowance { Allowance }
import ./eligibility { Context, Submission, Verdict }
import ./history
import ./imprints
import ./refusals { Reason }
import ./shortlistings
import ./years { PrizeYear }

// The limits of an administrator's route that assesses all of a year's entries at once.
pub const whole_year = http.Options { cpu: 30s, memory: 4 << 30, time_limit: 5m }

pub data Assessment { allowances: Map<Int, Allowance>, verdicts: List<Verdict> }

// `publisher_ids` has to include every submission's publisher.
pub fn assess(
  edit tx: Tx,
  prize: PrizeYear,
  publisher_ids: [Int],
  take submissions: List<Submission>,
) -> Assessment {
  shortlisted = shortlistings.load(edit tx)
  allowances = Map.of(publisher_ids, id => {
    (id, allowance.calculate(id, prize.year, prize.rules, shortlisted))
  })

  context = Context {
    rules: prize.rules,
    imprints: imprints.load(edit tx, submissions.map(one => one.entry.imprint_id)),
    allowances: Map.of_pairs(allowances.map((id, allowed) => (id, Size(allowed.total)))),
    history: history.load(edit tx, prize.year, submissions),
  }

  Assessment { allowances, verdicts: eligibility.decide(submissions, context) }
}

pub data EntryResult {
  rank: Int,
  title: Text,
  first_published: Date,
  is_eligible: Bool,
  reasons: List<Reason>,
}

pub data Report {
  publisher_id: Int,
  is_final: Bool,
  allowance: Allowance,
  entries: List<EntryResult>,
}

pub Report is Json { is_saved = true }

// Returns one for each publisher that was assessed, with its entries in order of rank.
pub fn Assessment.reports(self, prize: PrizeYear, is_final: Bool) -> List<Report> {
  var reports = Map<Int, Report>()
  for publisher_id, allowed in @allowances {
    reports[publisher_id] = Report { publisher_id, is_final, allowance: allowed, entries: [] }
  }

  for verdict in @verdicts {
    edit report = reports.get(verdict.submission.publisher_id) else panic("it was assessed")
    report.entries.push(EntryResult {
      rank: verdict.submission.rank,
      title: verdict.submission.entry.title,
      first_published: verdict.first_published,
      is_eligible: verdict.is_eligible(),
      reasons: verdict.refusals.map(refusal => refusal.reason(prize.rules)),
    })
  }

  reports.values()
}
