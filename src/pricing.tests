fn fill(shares: Quantity, price: Price) -> Fill {
  Fill { shares, price, executed_at: Moment.epoch() }
}

test "the average price is weighted by shares" {
  day = totals([fill(100, 10), fill(200, 10.01)])
  expect day == Totals { shares: 300, cost: 3002, average_price: 10.006667 }
}

test "fractions of a cent are added up before the cost is rounded" {
  expect totals([fill(1, 0.004), fill(1, 0.004), fill(1, 0.004)]).cost == 0.01
  expect totals([fill(1, 10.005)]).cost == 10.01
  expect totals([fill(1, 10.004999)]).cost == 10
}

test "no cent is lost when the cost doesn't divide evenly" {
  day = totals([fill(100, 10), fill(200, 10.01)])
  expect split(day.cost, [100, 0, 100, 100]) == [1000.67, 0, 1000.67, 1000.66]
}

test "the largest order at the highest price fits" {
  day = totals([fill(max_shares, 10_000_000)])
  expect day.cost == 10_000_000_000_000_000 and day.average_price == 10_000_000
  expect split(day.cost, [1, max_shares - 1]) == [10_000_000, 9_999_999_990_000_000]
}
