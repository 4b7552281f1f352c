// Counts of shares. The limit is far above any real order, and keeps every product within an Int.

pub const max_shares = 1_000_000_000

pub type Shares = Int where 0 <= it <= max_shares
pub type Quantity = Int where 1 <= it <= max_shares
