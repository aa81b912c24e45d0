import ./samples { date }

test "an imprint changes hands on the day of each sale, in whatever order they were recorded" {
  sales: List<Sale> = [
    Sale { date: date("2027-06-01"), buyer_id: 1 },
    Sale { date: date("9999-12-31"), buyer_id: 3 },
    Sale { date: date("2026-01-01"), buyer_id: 2 },
  ]
  imprint = Imprint { id: 1, name: "Wren", first_owner_id: 1, sales }
  expect imprint.owner_on(date("2025-12-31")) == 1
  expect imprint.owner_on(date("2026-01-01")) == 2
  expect imprint.owner_on(date("2027-05-31")) == 2
  expect imprint.owner_on(date("2027-06-01")) == 1
}
