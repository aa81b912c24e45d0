// Each is a publisher, a book and whether it meets the rules. Publisher n has an allowance of n.
fn outcomes(entries: [(Int, Size, Bool)]) -> List<Outcome> {
  candidates = entries.map(((publisher_id, book, meets_rules)) => {
    Candidate { publisher_id, book, meets_rules }
  })

  select(candidates, Map.of_pairs([(0, Size(0)), (1, 1), (2, 2)])).map(one => one.outcome)
}

expect outcomes([]).is_empty()
expect outcomes([(0, 7, true)]) == [:excess]

test "refused entries use no places, and the rest are dropped from the bottom" {
  expect outcomes([(2, 1, false), (2, 2, true), (2, 2, true), (2, 3, true), (2, 4, true)])
    == [:broke_rules, :eligible, :duplicate, :eligible, :excess]
}

test "a book that one publisher has no room for is left for another" {
  expect outcomes([(1, 1, true), (1, 2, true), (2, 1, true), (2, 2, true)])
    == [:eligible, :excess, :duplicate, :eligible]
}
