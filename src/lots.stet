// Divides some shares among funds, in proportion to their open demand and in whole lots.
//
// Each fund's exact proportion is rounded down to a lot. What's left is handed out a lot at a time,
// starting with the fund that rounding has shorted most. A fund gets less than a lot only if that's
// all that it still wants, or all that's left.
import ./amounts { Quantity, Shares, max_shares }

// Shortfalls are counted in billionths of a share. Demand is at most a billion shares, so that's
// fine enough to tell apart any two proportions of one division.
pub const per_share = 1_000_000_000

// The claims count in the same unit as the code, so they wouldn't notice a coarser one.
claim per_share >= max_shares

pub data Claimant {
  wanted: Shares,  // Its open demand.
  today: Shares = 0,  // What it has had earlier today. It's the day's total that should be in lots.
  shorted: Int = 0,  // What earlier rounding has cost it. It's negative if rounding has favored it.
}

// A fund's exact proportion of `shares`, in billionths of a share.
pub fn proportion(shares: Shares, wanted: Shares, demand: Quantity) -> Int {
  Int(i128(shares) * wanted * per_share / demand)
}

// A fund's part once it's been rounded down, and its place in the line for what's left.
data Part {
  rounded: Int,
  room: Int,  // The most that it may add, which takes it to its next lot or ends its demand.
  has_odd_lot: Bool,
  shorted: Int,
}

fn round_down(claimant: Claimant, shares: Shares, demand: Quantity, lot: Quantity) -> Part {
  require shares <= demand
  claim 0 <= result.rounded and 0 <= result.room <= lot
  claim result.rounded + result.room <= claimant.wanted
  claim result.rounded * demand
    <= shares * claimant.wanted
    <= (result.rounded + result.room) * demand
  claim shares * claimant.wanted < (result.rounded + lot) * demand

  whole_shares = shares * claimant.wanted / demand
  rounded = max(whole_shares - (claimant.today + whole_shares) % lot, 0)
  odd_shares = (claimant.today + rounded) % lot
  Part {
    rounded,
    room: min(lot - odd_shares, claimant.wanted - rounded),
    has_odd_lot: odd_shares != 0,
    shorted: claimant.shorted + proportion(shares, claimant.wanted, demand) - rounded * per_share,
  }
}

// A lot that was begun earlier today is finished before another is begun.
fn place_in_line(parts: [Part], index: Int) -> (Bool, Int, Int) {
  (not parts[index].has_odd_lot, -parts[index].shorted, index)
}

// Returns each part with what it gets of the leftover shares.
fn top_up(parts: [Part], leftover: Int) -> List<Int> {
  proved require every part in parts { part.room >= 0 }
  proved require 0 <= leftover <= parts.sum(part => part.room)
  claim result.size == parts.size
  claim result.sum() == parts.sum(part => part.rounded) + leftover
  claim every i, part in parts { part.rounded <= result[i] <= part.rounded + part.room }
  claim every i, part in parts {
    every j, ahead in parts {
      if result[i] > part.rounded and place_in_line(parts, j) < place_in_line(parts, i) {
        result[j] == ahead.rounded + ahead.room
      }
    }
  }

  var totals = parts.map(part => part.rounded), left = leftover
  line = List.filled_by(parts.size, index => index).sorted_by(index => place_in_line(parts, index))
  spec indexes = range_list(0, parts.size)
  prove is_permutation(line, indexes)
  prove indexes.map(index => parts[index].room) == parts.map(part => part.room)
  prove line.sum(index => parts[index].room) == parts.sum(part => part.room)
  prove every i in 0..parts.size { line.has(i) }
  prove every a in 0..line.size {
    every b in 0..a { line[a] != line[b] }
  }

  for at, index in line {
    invariant totals.size == parts.size
    invariant totals.sum() + left == parts.sum(part => part.rounded) + leftover
    invariant 0 <= left <= line[at..].sum(waiting => parts[waiting].room)
    invariant every k in at..line.size { totals[line[k]] == parts[line[k]].rounded }
    invariant every i, part in parts { part.rounded <= totals[i] <= part.rounded + part.room }
    invariant every k in 0..at {
      left == 0 or totals[line[k]] == parts[line[k]].rounded + parts[line[k]].room
    }

    invariant every a in 0..at {
      every b in 0..a {
        totals[line[a]] == parts[line[a]].rounded
          or totals[line[b]] == parts[line[b]].rounded + parts[line[b]].room
      }
    }

    extra = min(left, parts[index].room)
    totals[index] += extra
    left -= extra
  }

  totals
}

// A Claimant as claims see it, with no limit on its numbers.
pub spec data Demand { wanted: Int, today: Int, shorted: Int }

pub spec fn demands_of(claimants: [Claimant]) -> [Demand] {
  claimants.map(fund => Demand { wanted: fund.wanted, today: fund.today, shorted: fund.shorted })
}

// A fund's exact proportion, in billionths of a share.
pub spec fn entitlement(wanted: Int, shares: Int, total: Int) -> Int {
  if total <= 0 { 0 } else { shares * wanted * per_share / total }
}

// What a fund gets before any leftovers: the most that's within its exact proportion and leaves its
// day in whole lots, or else nothing.
spec fn assured(fund: Demand, shares: Int, total: Int, lot: Int) -> Int {
  if total <= 0 or lot <= 0 { return 0 }
  max((fund.today + shares * fund.wanted / total) / lot * lot - fund.today, 0)
}

// How far that leaves it behind its exact proportions, this time and earlier.
spec fn shortfall(fund: Demand, shares: Int, total: Int, lot: Int) -> Int {
  fund.shorted
    + entitlement(fund.wanted, shares, total)
    - assured(fund, shares, total, lot) * per_share
}

// True if a fund still wants shares, and yet is left with part of a lot for the day.
spec fn is_left_odd(fund: Demand, got: Int, lot: Int) -> Bool {
  lot > 0 and got < fund.wanted and (fund.today + got) % lot != 0
}

// What a fund is assured of, and its case for more. It has room for the rest of a lot, if it wants
// that much.
spec data Turn { assured: Int, room: Int, has_begun_lot: Bool, shortfall: Int }

spec fn turn_of(fund: Demand, shares: Int, total: Int, lot: Int) -> Turn {
  least = assured(fund, shares, total, lot)
  begun = if lot > 0 { (fund.today + least) % lot } else { 0 }
  Turn {
    assured: least,
    room: min(lot - begun, fund.wanted - least),
    has_begun_lot: begun != 0,
    shortfall: shortfall(fund, shares, total, lot),
  }
}

// Lots that were begun come first, then the most shorted, and then the earlier in the list.
spec fn is_ahead(one: Turn, one_index: Int, other: Turn, other_index: Int) -> Bool {
  if one.has_begun_lot != other.has_begun_lot { return one.has_begun_lot }
  if one.shortfall != other.shortfall { return one.shortfall > other.shortfall }
  one_index < other_index
}

spec fn room_ahead_of(turns: [Turn], i: Int) -> Int {
  if not (0 <= i < turns.size) { return 0 }
  range_list(0, turns.size)
    .sum(j => if is_ahead(turns[j], j, turns[i], i) { turns[j].room } else { 0 })
}

// The whole rule for one division. Each fund has what it's assured of, and as much as it has room
// for of what those ahead of it have left.
pub spec fn fair_parts(shares: Int, lot: Int, funds: [Demand]) -> [Int] {
  opaque

  claim result.size == funds.size

  total = funds.sum(fund => fund.wanted)
  turns = funds.map(fund => turn_of(fund, shares, total, lot))
  leftover = shares - turns.sum(turn => turn.assured)
  range_list(0, funds.size).map(i => {
    turns[i].assured + min(max(leftover - room_ahead_of(turns, i), 0), turns[i].room)
  })
}

// Returns each claimant's shares. Of two that were shorted equally, the earlier in the list wins.
pub fn divide(shares: Quantity, lot: Quantity, claimants: [Claimant]) -> List<Int> {
  require shares <= claimants.sum(claimant => claimant.wanted) <= max_shares
  spec total = claimants.sum(claimant => claimant.wanted)
  spec funds = demands_of(claimants)
  claim result == fair_parts(shares, lot, funds)

  // Every share is given out, and nobody gets more than they want.
  claim result.size == claimants.size and result.sum() == shares
  claim every i, claimant in claimants { 0 <= result[i] <= claimant.wanted }

  // Each is within a lot of its exact proportion.
  claim every i, claimant in claimants {
    (result[i] - lot) * total <= shares * claimant.wanted < (result[i] + lot) * total
  }

  claim every i, fund in funds { result[i] >= assured(fund, shares, total, lot) }

  // At most one is given shares that leave it with part of a lot.
  claim every i, one in funds {
    every j, other in funds {
      if i != j and result[i] > 0 and is_left_odd(one, result[i], lot) {
        result[j] == 0 or not is_left_odd(other, result[j], lot)
      }
    }
  }

  // Nobody begins a leftover lot while a fund goes without that was shorted more, or was shorted
  // as much and is earlier in the list.
  claim every i, one in funds {
    every j, other in funds {
      least = assured(one, shares, total, lot)
      lead = shortfall(other, shares, total, lot) - shortfall(one, shares, total, lot)
      if result[i] > least
          and (one.today + least) % lot == 0
          and (lead > 0 or (lead == 0 and j < i)) {
        result[j] == other.wanted
          or (result[j] > assured(other, shares, total, lot)
            and not is_left_odd(other, result[j], lot))
      }
    }
  }

  demand = claimants.sum(claimant => claimant.wanted)
  parts = claimants.map(claimant => round_down(claimant, shares, demand, lot))
  proof parts_cover(claimants, parts, shares, demand)
  given = top_up(parts, shares - parts.sum(part => part.rounded))

  prove funds.sum(fund => fund.wanted) == demand
  spec turns = funds.map(fund => turn_of(fund, shares, demand, lot))
  prove every i, part in parts {
    turns[i].assured == part.rounded
      and turns[i].room == part.room
      and turns[i].has_begun_lot == part.has_odd_lot
      and turns[i].shortfall == part.shorted
  }

  prove every i in 0..turns.size {
    given[i]
      == turns[i].assured + min(
        max(shares - turns.sum(turn => turn.assured) - room_ahead_of(turns, i), 0),
        turns[i].room,
      )
  } by {
    served_in_turn(turns, given, i)
  }

  given
}

// If nobody is served before those ahead are full, then each gets what those leave.
proof fn served_in_turn(turns: [Turn], given: [Int], i: Int) {
  require given.size == turns.size and 0 <= i < turns.size
  require every j, turn in turns { turn.assured <= given[j] <= turn.assured + turn.room }
  require every j, turn in turns {
    every k, ahead in turns {
      if given[j] > turn.assured and is_ahead(ahead, k, turn, j) {
        given[k] == ahead.assured + ahead.room
      }
    }
  }

  spec leftover = given.sum() - turns.sum(turn => turn.assured)
  claim given[i]
    == turns[i].assured + min(max(leftover - room_ahead_of(turns, i), 0), turns[i].room)

  // The total is a sum over the places in line.
  indexes = range_list(0, turns.size)
  prove indexes.map(j => given[j]) == given

  // If it got any, then all ahead are full. If it isn't full, then those behind got none.
  extra = given[i] - turns[i].assured
  prove if extra > 0 { room_ahead_of(turns, i) + extra <= leftover }
  prove if extra < turns[i].room { leftover <= room_ahead_of(turns, i) + extra }
}

// Bounds on each part add up to bounds on them all.
proof fn parts_cover(claimants: [Claimant], parts: [Part], shares: Int, demand: Int) {
  require parts.size == claimants.size
  require every i, part in parts {
    part.rounded * demand <= shares * claimants[i].wanted <= (part.rounded + part.room) * demand
  }

  spec rounded = parts.sum(part => part.rounded)
  claim rounded * demand <= shares * claimants.sum(claimant => claimant.wanted)
  claim shares * claimants.sum(claimant => claimant.wanted)
    <= (rounded + parts.sum(part => part.room)) * demand

  if parts.size > 0 {
    parts_cover(claimants[..parts.size - 1], parts[..parts.size - 1], shares, demand)
  }
}
