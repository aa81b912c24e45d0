// Fills each publisher's allowance from the top of its ranking, and takes no book twice.

pub data Candidate { publisher_id: Int, book: Size, meets_rules: Bool }

pub type Outcome = eligible | broke_rules | duplicate | excess

pub data Selected { candidate: Candidate, outcome: Outcome }

// Takes the candidates in the order given, which has to follow each publisher's ranking.
// `allowances` is by publisher.
pub fn select(candidates: [Candidate], allowances: Map<Int, Size>) -> List<Selected> {
  // Every candidate gets an outcome, by the rule in `outcome_after`.
  claim result.size == candidates.size
  claim every at, one in result {
    one.candidate == candidates[at]
      and one.outcome == outcome_after(result[..at], one.candidate, allowances)
  }

  // No book is eligible twice.
  claim has_no_book_twice(result)

  // No publisher gets more than its allowance.
  claim every publisher_id, allowance in allowances {
    places_used(result, publisher_id) <= allowance
  }

  // An entry is never dropped in favor of one that its publisher ranked lower.
  claim drops_from_the_bottom(result)
  claim every one in result {
    if one.outcome is :excess { is_full(result, one.candidate.publisher_id, allowances) }
  }

  var selected = List<Selected>(), books = Set<Size>(), used = Map<Int, Int>()
  for at, candidate in candidates {
    invariant selected.size == at
    invariant every i, one in selected {
      one.candidate == candidates[i]
        and one.outcome == outcome_after(selected[..i], one.candidate, allowances)
    }

    invariant every book: Size { books.has(book) == is_taken(selected, book) }
    invariant every id: Int { (used.get(id) else 0) == places_used(selected, id) }
    invariant every id, allowance in allowances { places_used(selected, id) <= allowance }
    invariant every one in selected {
      if one.outcome is :excess { is_full(selected, one.candidate.publisher_id, allowances) }
    }

    invariant has_no_book_twice(selected) and drops_from_the_bottom(selected)

    allowance = allowances.get(candidate.publisher_id) else panic("each publisher has an allowance")
    places = used.get(candidate.publisher_id) else 0
    outcome: Outcome = if not candidate.meets_rules {
      :broke_rules
    } else if books.has(candidate.book) {
      :duplicate
    } else if places >= allowance {
      :excess
    } else {
      :eligible
    }

    if outcome is :eligible {
      books.add(candidate.book)
      used[candidate.publisher_id] = places + 1
    }

    selected.push(Selected { candidate, outcome })
  }

  selected
}

spec fn outcome_after(earlier: [Selected], next: Candidate, allowances: Map<Int, Size>) -> Outcome {
  if not next.meets_rules { return :broke_rules }
  if is_taken(earlier, next.book) { return :duplicate }
  if is_full(earlier, next.publisher_id, allowances) { :excess } else { :eligible }
}

spec fn is_taken(selected: [Selected], book: Int) -> Bool {
  any one in selected { one.outcome is :eligible and one.candidate.book == book }
}

pub spec fn places_used(selected: [Selected], publisher_id: Int) -> Int {
  selected.count(one => one.outcome is :eligible and one.candidate.publisher_id == publisher_id)
}

spec fn is_full(selected: [Selected], publisher_id: Int, allowances: Map<Int, Size>) -> Bool {
  allowances.get(publisher_id) is some(allowance)
    and places_used(selected, publisher_id) >= allowance
}

spec fn has_no_book_twice(selected: [Selected]) -> Bool {
  every j, later in selected {
    every i in 0..j {
      if selected[i].outcome is :eligible and later.outcome is :eligible {
        selected[i].candidate.book != later.candidate.book
      }
    }
  }
}

spec fn drops_from_the_bottom(selected: [Selected]) -> Bool {
  every j, later in selected {
    every i in 0..j {
      if selected[i].outcome is :excess and later.outcome is :eligible {
        selected[i].candidate.publisher_id != later.candidate.publisher_id
      }
    }
  }
}
