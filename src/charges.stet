// The commission and the fee that an order's terms give for a day.
import json { Json }
import sql { Row }
import ./amounts { Money, PerShare }

pub type CommissionRate = PerShare where 0 <= it <= 100
pub type MinimumCommission = Money where 0 <= it <= 1_000_000
pub type FeeRate = Money where 0 <= it <= 100_000

pub data Terms {
  commission_per_share: CommissionRate = 0,
  minimum_commission: MinimumCommission = 0,
  fee_per_million: FeeRate = 0,
}

pub Terms is Json
pub Terms is Row
