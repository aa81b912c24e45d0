// The rules that an entry has to meet by itself, and the reasons that a publisher is given.
import json { Json }
import time { Date }
import ./entry { Author }
import ./residence
import ./rules { Rules, Year }
import ./sources { SameAs }

pub type Refusal =
  | imprint_not_owned
  | already_eligible(year: Year)
  | published_too_early(first: Date)
  | published_too_late(first: Date)
  | not_resident(author: Text, days: Int)
  | duplicate
  | over_allowance(allowance: Int)

// Whether it's because another record has the book.
pub fn Refusal.has_source(self) -> Bool { self is :duplicate | :already_eligible(_) }

// What the register and the history say of an entry.
pub data Circumstances {
  publisher_id: Int,
  owner_id: Int,  // Of its imprint, on the closing date.
  first_published: Date,
  eligible_in: Year?,
}

// Returns all that apply, so that a publisher doesn't mend one fault only to learn of the next.
pub fn broken_rules(found: Circumstances, authors: [Author], rules: Rules) -> List<Refusal> {
  claim result.is_empty()
    == (found.owner_id == found.publisher_id
      and found.eligible_in is none
      and rules.published_from.day_number()
        <= found.first_published.day_number()
        <= rules.published_to.day_number()
      and every author in authors {
        residence.days_resident(author.residence, rules) >= rules.min_resident_days
      })

  // Each reason is true, and says nothing but what's in `found` and this entry's own authors.
  claim every refusal in result {
    match refusal {
      :imprint_not_owned => found.owner_id != found.publisher_id
      :already_eligible(year) => found.eligible_in == year
      :published_too_early(first) =>
        first == found.first_published and first.day_number() < rules.published_from.day_number()
      :published_too_late(first) =>
        first == found.first_published and first.day_number() > rules.published_to.day_number()
      :not_resident(name, days) => days < rules.min_resident_days and any author in authors {
        author.name == name and days == residence.days_resident(author.residence, rules)
      }
      :duplicate | :over_allowance(_) => false
    }
  }

  var broken = List<Refusal>()
  if found.owner_id != found.publisher_id { broken.push(:imprint_not_owned) }
  if found.eligible_in is some(year) { broken.push(:already_eligible(year)) }

  first = found.first_published
  if time.days_between(rules.published_from, first) < 0 { broken.push(:published_too_early(first)) }
  if time.days_between(rules.published_to, first) > 0 { broken.push(:published_too_late(first)) }

  for author in authors {
    days = residence.days_resident(author.residence, rules)
    if days < rules.min_resident_days { broken.push(:not_resident(author.name, days)) }
  }

  broken
}

pub data Reason { code: Text, message: Text, same_as: SameAs? = none }
pub Reason is Json { is_saved = true }

pub fn Refusal.reason(self, rules: Rules) -> Reason {
  (code, message): (Str, Text) = match self {
    :imprint_not_owned => (
      "imprint_not_owned",
      "Another publisher owns the imprint on the closing date, {rules.closes_on}.",
    )
    :already_eligible(year) =>
      ("already_eligible", "The book was eligible in {year}, and no edition of it can be again.")
    :published_too_early(first) => (
      "published_too_early",
      "The book was first published on {first}, which is before {rules.published_from}.",
    )
    :published_too_late(first) => (
      "published_too_late",
      "The book is first published on {first}, which is after {rules.published_to}.",
    )
    :not_resident(author, days) => (
      "not_resident",
      "{author} is resident for {days} of the {rules.min_resident_days} days needed between "
        + "{rules.resident_from} and {rules.resident_to}.",
    )
    :duplicate => ("duplicate", "Another entry of the same book is eligible this year.")
    :over_allowance(allowance) => (
      "over_allowance",
      "The allowance of {allowance} has no room left after the entries ranked above this one.",
    )
  }

  Reason { code, message }
}
