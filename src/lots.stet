// Divides some shares among funds, in proportion to their open demand and in whole lots.
//
// Each fund's exact proportion is rounded down to a lot. What's left is handed out a lot at a time,
// starting with the fund that rounding has shorted most. A fund gets less than a lot only if that's
// all that it still wants, or all that's left.
import ./amounts { Quantity, Shares, max_shares }

// Shortfalls are counted in billionths of a share. Demand is at most a billion shares, so that's
// fine enough to tell apart any two proportions of one division.
pub const per_share = 1_000_000_000

pub data Claimant {
  wanted: Shares,  // Its open demand.
  today: Shares = 0,  // What it has had earlier today. It's the day's total that should be in lots.
  shorted: Int = 0,  // What earlier rounding has cost it. It's negative if rounding has favored it.
}

// A fund's exact proportion of `shares`, in billionths of a share.
pub fn proportion(shares: Shares, wanted: Shares, demand: Quantity) -> Int {
  Int(i128(shares) * wanted * per_share / demand)
}

// A fund's part once it's been rounded down, and its place in the line for what's left.
data Part {
  rounded: Int,
  room: Int,  // The most that it may add, which takes it to its next lot or ends its demand.
  has_odd_lot: Bool,
  shorted: Int,
}

fn round_down(claimant: Claimant, shares: Shares, demand: Quantity, lot: Quantity) -> Part {
  require shares <= demand
  claim 0 <= result.rounded and 0 <= result.room <= lot
  claim result.rounded + result.room <= claimant.wanted
  claim result.rounded * demand
    <= shares * claimant.wanted
    <= (result.rounded + result.room) * demand
  claim shares * claimant.wanted < (result.rounded + lot) * demand

  whole_shares = shares * claimant.wanted / demand
  rounded = max(whole_shares - (claimant.today + whole_shares) % lot, 0)
  odd_shares = (claimant.today + rounded) % lot
  Part {
    rounded,
    room: min(lot - odd_shares, claimant.wanted - rounded),
    has_odd_lot: odd_shares != 0,
    shorted: claimant.shorted + proportion(shares, claimant.wanted, demand) - rounded * per_share,
  }
}

// A lot that was begun earlier today is finished before another is begun.
fn place_in_line(parts: [Part], index: Int) -> (Bool, Int, Int) {
  (not parts[index].has_odd_lot, -parts[index].shorted, index)
}

// Returns each part with what it gets of the leftover shares.
fn top_up(parts: [Part], leftover: Int) -> List<Int> {
  proved require every part in parts { part.room >= 0 }
  proved require 0 <= leftover <= parts.sum(part => part.room)
  claim result.size == parts.size
  claim result.sum() == parts.sum(part => part.rounded) + leftover
  claim every i, part in parts { part.rounded <= result[i] <= part.rounded + part.room }
  claim every i, part in parts {
    every j, ahead in parts {
      if result[i] > part.rounded and place_in_line(parts, j) < place_in_line(parts, i) {
        result[j] == ahead.rounded + ahead.room
      }
    }
  }

  var totals = parts.map(part => part.rounded), left = leftover
  line = List.filled_by(parts.size, index => index).sorted_by(index => place_in_line(parts, index))
  spec indexes = range_list(0, parts.size)
  prove is_permutation(line, indexes)
  prove indexes.map(index => parts[index].room) == parts.map(part => part.room)
  prove line.sum(index => parts[index].room) == parts.sum(part => part.room)
  prove every i in 0..parts.size { line.has(i) }
  prove every a in 0..line.size {
    every b in 0..a { line[a] != line[b] }
  }

  for at, index in line {
    invariant totals.size == parts.size
    invariant totals.sum() + left == parts.sum(part => part.rounded) + leftover
    invariant 0 <= left <= line[at..].sum(waiting => parts[waiting].room)
    invariant every k in at..line.size { totals[line[k]] == parts[line[k]].rounded }
    invariant every i, part in parts { part.rounded <= totals[i] <= part.rounded + part.room }
    invariant every k in 0..at {
      left == 0 or totals[line[k]] == parts[line[k]].rounded + parts[line[k]].room
    }

    invariant every a in 0..at {
      every b in 0..a {
        totals[line[a]] == parts[line[a]].rounded
          or totals[line[b]] == parts[line[b]].rounded + parts[line[b]].room
      }
    }

    extra = min(left, parts[index].room)
    totals[index] += extra
    left -= extra
  }

  totals
}

// What a fund gets before any leftovers: the most that's within its exact proportion and leaves its
// day in whole lots, or else nothing.
pub spec fn assured(claimant: Claimant, shares: Int, demand: Int, lot: Int) -> Int {
  if demand <= 0 or lot <= 0 { return 0 }
  max((claimant.today + shares * claimant.wanted / demand) / lot * lot - claimant.today, 0)
}

// How far that leaves it behind its exact proportions, this time and earlier.
pub spec fn shortfall(claimant: Claimant, shares: Int, demand: Int, lot: Int) -> Int {
  if demand <= 0 { return 0 }
  exact = shares * claimant.wanted * per_share / demand
  claimant.shorted + exact - assured(claimant, shares, demand, lot) * per_share
}

// True if a fund still wants shares, and yet is left with part of a lot for the day.
pub spec fn is_left_odd(claimant: Claimant, got: Int, lot: Int) -> Bool {
  lot > 0 and got < claimant.wanted and (claimant.today + got) % lot != 0
}

// Returns each claimant's shares. Of two that were shorted equally, the earlier in the list wins.
pub fn divide(shares: Quantity, lot: Quantity, claimants: [Claimant]) -> List<Int> {
  require shares <= claimants.sum(claimant => claimant.wanted) <= max_shares
  spec total = claimants.sum(claimant => claimant.wanted)

  // Every share is given out, and nobody gets more than they want.
  claim result.size == claimants.size and result.sum() == shares
  claim every i, claimant in claimants { 0 <= result[i] <= claimant.wanted }

  // Each is within a lot of its exact proportion.
  claim every i, claimant in claimants {
    (result[i] - lot) * total <= shares * claimant.wanted < (result[i] + lot) * total
  }

  claim every i, claimant in claimants { result[i] >= assured(claimant, shares, total, lot) }

  // At most one is given shares that leave it with part of a lot.
  claim every i, one in claimants {
    every j, other in claimants {
      if i != j and result[i] > 0 and is_left_odd(one, result[i], lot) {
        result[j] == 0 or not is_left_odd(other, result[j], lot)
      }
    }
  }

  // Nobody begins a leftover lot while a fund that was shorted more goes without.
  claim every i, one in claimants {
    every j, other in claimants {
      least = assured(one, shares, total, lot)
      if result[i] > least
          and (one.today + least) % lot == 0
          and shortfall(other, shares, total, lot) > shortfall(one, shares, total, lot) {
        result[j] == other.wanted
          or (result[j] > assured(other, shares, total, lot)
            and not is_left_odd(other, result[j], lot))
      }
    }
  }

  demand = claimants.sum(claimant => claimant.wanted)
  parts = claimants.map(claimant => round_down(claimant, shares, demand, lot))
  proof parts_cover(claimants, parts, shares, demand)
  top_up(parts, shares - parts.sum(part => part.rounded))
}

// Bounds on each part add up to bounds on them all.
proof fn parts_cover(claimants: [Claimant], parts: [Part], shares: Int, demand: Int) {
  require parts.size == claimants.size
  require every i, part in parts {
    part.rounded * demand <= shares * claimants[i].wanted <= (part.rounded + part.room) * demand
  }

  spec rounded = parts.sum(part => part.rounded)
  claim rounded * demand <= shares * claimants.sum(claimant => claimant.wanted)
  claim shares * claimants.sum(claimant => claimant.wanted)
    <= (rounded + parts.sum(part => part.room)) * demand

  if parts.size > 0 {
    parts_cover(claimants[..parts.size - 1], parts[..parts.size - 1], shares, demand)
  }
}
