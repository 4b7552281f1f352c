import ./amounts { Price }

fn hour(n: Int) -> Moment { Moment.epoch() + 1h * n }

// Each pair is some shares, and the hour at which the fund asked for them.
fn asking(asks: [(Quantity, Int)]) -> List<Ask> {
  asks.map(((shares, at)) => Ask { shares, asked_at: hour(at) })
}

fn fill(shares: Quantity, at: Int, price: Price = 10) -> Fill {
  Fill { shares, price, executed_at: hour(at) }
}

fn Ledger.shares_for(edit self, fills: [Fill]) -> List<Int> {
  @allocate_day(fills).map(allocation => allocation.shares)
}

test "a day's fills are pooled, and everyone pays their average" {
  var ledger = Ledger(100, [asking([(2000, 0)]), asking([(1000, 0)])])
  expect ledger.allocate_day([fill(100, 1, 10), fill(200, 2, 13)]) == [
    Allocation { shares: 200, price: 12, cost: 2400 },
    Allocation { shares: 100, price: 12, cost: 1200 },
  ]
}

test "a fund that asks during the day shares only in the later fills" {
  var ledger = Ledger(100, [asking([(1000, 0)]), asking([(1000, 2)]), asking([(1000, 4)])])
  expect ledger.shares_for([fill(500, 1), fill(600, 3)]) == [700, 400, 0]
}

test "a fund's second request counts only from when it was made" {
  var ledger = Ledger(100, [asking([(500, 0), (9000, 2)]), asking([(500, 0)])])
  expect ledger.shares_for([fill(1000, 1), fill(100, 3)]) == [600, 500]
}

test "a request shares in a fill at the same instant" {
  var ledger = Ledger(100, [asking([(100, 1)])])
  expect ledger.shares_for([fill(100, 1)]) == [100]
}

test "later demand can't absorb an earlier fill" {
  var ledger = Ledger(100, [asking([(100, 0)]), asking([(900, 2)])])
  expect ledger.allocate_day([fill(101, 1), fill(1, 3)]) fails Overfilled {}
}

test "odd fills on either side of a new request still make whole lots" {
  var ledger = Ledger(100, [asking([(1000, 0)]), asking([(1000, 2)])])
  expect ledger.shares_for([fill(130, 1), fill(270, 3)]) == [300, 100]
}

test "a small fund isn't passed over every day" {
  // By each day's rounding alone, the large fund would win the first 80 lots.
  var ledger = Ledger(100, [asking([(9000, 0)]), asking([(1000, 0)])])
  days = List.filled_by(10, day => ledger.shares_for([fill(100, 24 * day + 1)]))
  expect days.map(shares => shares[1]) == [0, 0, 0, 0, 100, 0, 0, 0, 0, 0]
}
