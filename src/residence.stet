// How many days an author has lived in the prize's countries.
import json { Json }
import time { Date, DayNumber }
import ./rules { Country, Rules }

// Both ends count. With no `to`, the author still lives there.
pub data Period { country: Country, from: Date, to: Date? }
  where (to else from) >= from, "can't end before it begins"

pub Period is Json { is_saved = true }

// The periods may overlap, and be in any order.
pub fn days_resident(periods: [Period], rules: Rules) -> Int {
  claim result
    == range_list(rules.resident_from.day_number(), rules.resident_to.day_number() + 1)
      .count(day => is_resident(periods, rules.countries, day))

  (first, last) = (rules.resident_from.day_number(), rules.resident_to.day_number())
  spans = periods
    .filter(period => rules.countries.has(period.country))
    .map(period => span_of(period, last))
    .sorted_by(span => span.first)

  prove every day in first..last + 1 {
    is_covered(spans, day) == is_resident(periods, rules.countries, day)
  }

  days_covered(spans, first, last)
}

spec fn is_resident(periods: [Period], countries: [Country], day: Int) -> Bool {
  any period in periods {
    countries.has(period.country)
      and period.from.day_number() <= day
      and if period.to is some(to) { day <= to.day_number() } else { true }
  }
}

data Span { first: DayNumber, last: DayNumber }

fn span_of(period: Period, open_end: DayNumber) -> Span {
  Span {
    first: period.from.day_number(),
    last: if period.to is some(to) { to.day_number() } else { open_end },
  }
}

spec fn is_covered(spans: [Span], day: Int) -> Bool {
  any span in spans { span.first <= day <= span.last }
}

spec fn covered_between(spans: [Span], start: Int, end: Int) -> Int {
  range_list(start, end).count(day => is_covered(spans, day))
}

fn days_covered(spans: [Span], first: DayNumber, last: DayNumber) -> Int {
  proved require every i in 0..spans.size {
    every j in i..spans.size { spans[i].first <= spans[j].first }
  }

  claim result == covered_between(spans, first, last + 1)

  if last < first { return 0 }
  var days = 0, next: Int = first  // Every day before `next` has been looked at.
  for at, span in spans {
    invariant days == covered_between(spans, first, next)
    invariant every done in spans[..at] { max(done.first, next) > min(done.last, last) }

    start = max(span.first, next)
    end = min(span.last, last) + 1
    if start < end {
      proof extend_count(spans, first, next, start, false)
      proof extend_count(spans, first, start, end, true)
      days += end - start
      next = end
    }
  }

  proof extend_count(spans, first, next, last + 1, false)
  days
}

// Takes the count over a run of days that are all covered, or all not.
proof fn extend_count(spans: [Span], first: Int, start: Int, end: Int, covered: Bool) {
  require first <= start <= end, every day in start..end { is_covered(spans, day) == covered }
  claim covered_between(spans, first, end)
    == covered_between(spans, first, start) + if covered { end - start } else { 0 }

  decreases end - start

  if start < end { extend_count(spans, first, start, end - 1, covered) }
}
