// Shares, prices and money. The limits are far above any real order, and keep the cost of the
// largest order at the highest price within an Int of cents.

pub const max_shares = 1_000_000_000

pub type Shares = Int where 0 <= it <= max_shares
pub type Quantity = Int where 1 <= it <= max_shares

pub type PerShare = Decimal(6)
pub type Price = PerShare where 0 < it <= 10_000_000
pub type Money = Decimal(2)
