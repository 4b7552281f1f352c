// Divides some shares among funds, in proportion to their open demand and in whole lots.
//
// Each fund's exact proportion is rounded down to a lot. What's left is handed out a lot at a time,
// starting with the fund that rounding has shorted most. A fund gets less than a lot only if that's
// all that it still wants, or all that's left.
import ./amounts { Quantity, Shares, max_shares }

// Shortfalls are counted in billionths of a share. Demand is at most a billion shares, so that's
// fine enough to tell apart any two proportions of one division.
pub const per_share = 1_000_000_000

pub data Claimant {
  wanted: Shares,  // Its open demand.
  today: Shares = 0,  // What it has had earlier today. It's the day's total that should be in lots.
  shorted: Int = 0,  // What earlier rounding has cost it. It's negative if rounding has favored it.
}

// A fund's exact proportion of `shares`, in billionths of a share.
pub fn proportion(shares: Shares, wanted: Shares, demand: Quantity) -> Int {
  Int(i128(shares) * wanted * per_share / demand)
}

// A fund's part once it's been rounded down, and its place in the line for what's left.
data Part {
  rounded: Int,
  room: Int,  // The most that it may add, which takes it to its next lot or ends its demand.
  has_odd_lot: Bool,
  shorted: Int,
}

fn round_down(claimant: Claimant, shares: Shares, demand: Quantity, lot: Quantity) -> Part {
  whole_shares = shares * claimant.wanted / demand
  rounded = max(whole_shares - (claimant.today + whole_shares) % lot, 0)
  odd_shares = (claimant.today + rounded) % lot
  Part {
    rounded,
    room: min(lot - odd_shares, claimant.wanted - rounded),
    has_odd_lot: odd_shares != 0,
    shorted: claimant.shorted + proportion(shares, claimant.wanted, demand) - rounded * per_share,
  }
}

// A lot that was begun earlier today is finished before another is begun.
fn place_in_line(parts: [Part], index: Int) -> (Bool, Int, Int) {
  (not parts[index].has_odd_lot, -parts[index].shorted, index)
}

// Returns each part with what it gets of the leftover shares.
fn top_up(parts: [Part], leftover: Int) -> List<Int> {
  var totals = parts.map(part => part.rounded), left = leftover
  line = List.filled_by(parts.size, index => index).sorted_by(index => place_in_line(parts, index))
  for index in line {
    extra = min(left, parts[index].room)
    totals[index] += extra
    left -= extra
  }

  totals
}

// Returns each claimant's shares. Of two that were shorted equally, the earlier in the list wins.
pub fn divide(shares: Quantity, lot: Quantity, claimants: [Claimant]) -> List<Int> {
  require shares <= claimants.sum(claimant => claimant.wanted) <= max_shares

  demand = claimants.sum(claimant => claimant.wanted)
  parts = claimants.map(claimant => round_down(claimant, shares, demand, lot))
  top_up(parts, shares - parts.sum(part => part.rounded))
}
