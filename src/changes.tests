fn slot(fund: Str) -> Slot {
  Slot { trade_date: Date { year: 2027, month: 3, day: 1 }, fund }
}

test "allocations that are dropped, repriced or added are changes, and the rest aren't" {
  usual = Allocation { shares: 1, price: 10, cost: 10, commission: 0, fee: 0 }
  repriced = Allocation { ..usual, price: 10.000001 }
  before = Map.of_pairs([(slot("A"), usual), (slot("B"), usual), (slot("C"), usual)])
  after = Map.of_pairs([(slot("B"), repriced), (slot("C"), usual), (slot("D"), usual)])
  expect between(before, after) == Map.of_pairs([
    (slot("A"), Change { before: usual, after: none }),
    (slot("B"), Change { before: usual, after: repriced }),
    (slot("D"), Change { before: none, after: usual }),
  ])
}
