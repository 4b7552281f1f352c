// What a day's fills cost, their average price, and each fund's part of that cost.
import ./amounts { Money, PerShare, Price, Quantity, max_shares }

pub data Fill { shares: Quantity, price: Price, executed_at: Moment }

pub data Totals { shares: Quantity, cost: Money, average_price: PerShare }

// What the fills are worth before any rounding, in millionths.
pub spec fn exact_value(fills: [Fill]) -> Int { fills.sum(fill => fill.shares * fill.price.units) }

// Both of these are the nearest to the exact figure, and a half goes up.
pub spec fn is_cost_of(fills: [Fill], cents: Int) -> Bool {
  -5000 < cents * 10_000 - exact_value(fills) <= 5000
}

pub spec fn is_average_of(fills: [Fill], price: PerShare) -> Bool {
  shares = fills.sum(fill => fill.shares)
  -shares < 2 * (price.units * shares - exact_value(fills)) <= shares
}

// The cost is rounded once for the day, so it doesn't depend on how the broker split the fills.
pub fn totals(fills: [Fill]) -> Totals {
  require 1 <= fills.sum(fill => fill.shares) <= max_shares
  claim result.shares == fills.sum(fill => fill.shares)
  claim is_cost_of(fills, result.cost.units) and is_average_of(fills, result.average_price)

  shares = fills.sum(fill => fill.shares)
  var value: i128 = 0
  for fill in fills { value += i128(fill.shares) * fill.price.units }

  Totals {
    shares,
    cost: Money.units(nearest(value, 10_000)),
    average_price: PerShare.units(nearest(value, shares)),
  }
}

fn nearest(value: i128, divisor: Int) -> Int {
  Int(value.div_round(divisor, :half_up) else panic("the divisor is positive"))
}

// Returns each fund's part of a day's cost, commission or fee. The odd cents go to those whose part
// was rounded down most.
pub fn split(amount: Money, shares: [Int]) -> List<Money> {
  claim result.size == shares.size
  claim result.sum(part => part.units) == amount.units

  // Each is less than a cent from its shares' part of the amount.
  claim every i, part in result {
    (part.units * shares.sum() - amount.units * shares[i]).abs() < shares.sum()
  }

  amount.split_by_weights(shares) else panic("a day's shares all go to some fund")
}
