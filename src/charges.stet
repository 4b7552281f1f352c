// The commission and the fee that an order's terms give for a day.
import json { Json }
import sql { Row }
import ./amounts { Money, PerShare, Quantity }

pub type CommissionRate = PerShare where 0 <= it <= 100
pub type MinimumCommission = Money where 0 <= it <= 1_000_000
pub type FeeRate = Money where 0 <= it <= 100_000

pub data Terms {
  commission_per_share: CommissionRate = 0,
  minimum_commission: MinimumCommission = 0,
  fee_per_million: FeeRate = 0,
}

pub Terms is Json
pub Terms is Row

// Both of these are the nearest cent to the exact figure, and a half goes up.
pub spec fn is_commission_on(terms: Terms, shares: Int, cents: Int) -> Bool {
  millionths =
    max(shares * terms.commission_per_share.units, terms.minimum_commission.units * 10_000)
  -5000 < cents * 10_000 - millionths <= 5000
}

pub spec fn is_fee_on(terms: Terms, cost_in_cents: Int, cents: Int) -> Bool {
  -50_000_000 < cents * 100_000_000 - cost_in_cents * terms.fee_per_million.units <= 50_000_000
}

pub fn Terms.commission_on(self, shares: Quantity) -> Money {
  claim is_commission_on(self, shares, result.units)

  by_shares = Money.from_decimal(@commission_per_share * shares, :half_up)
    else panic("it's at most 100 on each of a billion shares")
  max(by_shares, @minimum_commission)
}

pub fn Terms.fee_on(self, cost: Money) -> Money {
  require cost >= 0
  claim is_fee_on(self, cost.units, result.units)

  cost.mul_div_decimal<Money>(@fee_per_million, 1_000_000, :half_up)
    else panic("it's at most a tenth of the cost")
}
