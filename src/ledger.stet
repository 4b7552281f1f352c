// Allocates an order's fills to its funds, one day at a time.
//
// A division is a run of a day's fills whose shares are divided together. A new one begins wherever
// a request arrives or is withdrawn between two fills. Each goes by the demand that was open when
// it began, so a fund has no part in an earlier one. The whole day is then priced at one average,
// and charged on the order's terms.
import ./amounts { Money, PerShare, Quantity, max_shares }
import ./charges { Terms }
import ./lots { Claimant, per_share }
import ./pricing { Fill }
import ./standings {
  Standing, after_day, after_division, after_fills, fills_in_first_division, has_change,
  has_room_for_day, has_room_for_fills, open_demand,
}

pub data Ask { shares: Quantity, asked_at: Moment, withdrawn_at: Moment? = none }
pub data Allocation { shares: Int, price: PerShare, cost: Money, commission: Money, fee: Money }

// The fills come to more shares than the funds were waiting for when they happened.
pub data Overfilled {}

// What a fund has had from the order so far. `today` and `shorted` are as in a Claimant.
pub data Position { asks: List<Ask>, allocated: Int = 0, today: Int = 0, shorted: Int = 0 }

pub type Ledger { pub readonly lot: Quantity, pub readonly positions: List<Position> }

pub spec fn standings_of(positions: [Position]) -> [Standing] {
  positions.map(position => Standing {
    asks: position.asks,
    allocated: position.allocated,
    today: position.today,
    entitled: position.shorted + position.allocated * per_share,
  })
}

pub spec fn asked_by(asks: [Ask], moment: Moment) -> Int {
  asks.sum(ask => if ask.asked_at <= moment { ask.shares } else { 0 })
}

pub spec fn stands(asked_at: Moment, withdrawn_at: Moment?, moment: Moment) -> Bool {
  asked_at <= moment and not (withdrawn_at is some(end) and end <= moment)
}

// The shares that had been asked for by this moment, and not yet withdrawn.
pub spec fn standing_at(asks: [Ask], moment: Moment) -> Int {
  asks.sum(ask => if stands(ask.asked_at, ask.withdrawn_at, moment) { ask.shares } else { 0 })
}

// The shares that funds hold, but hadn't yet asked for at this moment.
pub spec fn not_asked_by(positions: [Position], moment: Moment) -> Int {
  positions.sum(position => max(position.allocated - asked_by(position.asks, moment), 0))
}

pub spec fn filled_after(fills: [Fill], moment: Moment) -> Int {
  fills.sum(fill => if fill.executed_at > moment { fill.shares } else { 0 })
}

pub spec fn demand_by(positions: [Position], moment: Moment) -> Int {
  positions.sum(position => asked_by(position.asks, moment))
}

pub spec fn all_standing_at(positions: [Position], moment: Moment) -> Int {
  positions.sum(position => standing_at(position.asks, moment))
}

// True if by the time of some fill, the order has had more shares than had been asked for.
pub spec fn overfills(positions: [Position], fills: [Fill]) -> Bool {
  earlier = positions.sum(position => position.allocated)
  any i in 0..fills.size {
    earlier + fills[..i + 1].sum(fill => fill.shares) > demand_by(positions, fills[i].executed_at)
  }
}

// True if at each fill, the requests that stand come to all that the order has had.
pub spec fn is_covered(positions: [Position], fills: [Fill]) -> Bool {
  earlier = positions.sum(position => position.allocated)
  every i in 0..fills.size {
    earlier + fills[..i + 1].sum(fill => fill.shares)
      <= all_standing_at(positions, fills[i].executed_at)
  }
}

// True if it's at the fills' average price, and within a cent of its shares' part of their cost.
pub spec fn pays_its_part(allocation: Allocation, fills: [Fill], cents: Int) -> Bool {
  shares = fills.sum(fill => fill.shares)
  pricing.is_average_of(fills, allocation.price)
    and (allocation.cost.units * shares - cents * allocation.shares).abs() < shares
}

pub spec fn adds_up(day: [Allocation], fills: [Fill]) -> Bool {
  cents = day.sum(allocation => allocation.cost.units)
  day.sum(allocation => allocation.shares) == fills.sum(fill => fill.shares)
    and pricing.is_cost_of(fills, cents)
    and every allocation in day { pays_its_part(allocation, fills, cents) }
}

// True if its commission and its fee are each within a cent of its shares' part of the day's.
pub spec fn bears_its_part(allocation: Allocation, shares: Int, commission: Int, fee: Int) -> Bool {
  (allocation.commission.units * shares - commission * allocation.shares).abs() < shares
    and (allocation.fee.units * shares - fee * allocation.shares).abs() < shares
}

pub spec fn charges_add_up(day: [Allocation], terms: Terms) -> Bool {
  shares = day.sum(allocation => allocation.shares)
  commission = day.sum(allocation => allocation.commission.units)
  fee = day.sum(allocation => allocation.fee.units)
  charges.is_commission_on(terms, shares, commission)
    and charges.is_fee_on(terms, day.sum(allocation => allocation.cost.units), fee)
    and every allocation in day { bears_its_part(allocation, shares, commission, fee) }
}

spec fn was_wanted(position: Position, fills: [Fill]) -> Bool {
  position.today == 0 or any fill in fills {
    position.allocated <= standing_at(position.asks, fill.executed_at)
  }
}

// True if each fund has been given just its own `today` since `before`.
spec fn has_added_today(before: [Position], after: [Position]) -> Bool {
  after.size == before.size and every i, position in after {
    position.asks == before[i].asks
      and position.today >= 0
      and position.allocated == before[i].allocated + position.today
  }
}

// Takes a list of asks for each fund. Ties go to the fund that's listed first.
pub fn Ledger.new(lot: Quantity, funds: [List<Ask>]) -> Ledger {
  require funds.sum(asks => asks.sum(ask => ask.shares)) <= max_shares
  claim result.lot == lot and standings_of(result.positions) == funds.map(asks => Standing { asks })
  claim result.positions.size == funds.size
  claim every i, position in result.positions {
    position.asks == funds[i] and position.allocated == 0
  }

  Ledger { lot, positions: funds.map(asks => Position { asks }) }
}

fn Ask.stands_at(self, moment: Moment) -> Bool {
  if @withdrawn_at is some(withdrawn_at) and withdrawn_at <= moment { return false }
  @asked_at <= moment
}

// A fund keeps what it got while a request stood, so it may hold more than it's now asking for.
fn Position.claimant_at(self, moment: Moment) -> Claimant {
  require @allocated <= @asks.sum(ask => if ask.asked_at <= moment { ask.shares } else { 0 })
  claim result.wanted == max(standing_at(@asks, moment) - @allocated, 0)
  claim @allocated + result.wanted <= asked_by(@asks, moment)

  standing = @asks.sum(ask => if ask.stands_at(moment) { ask.shares } else { 0 })
  Claimant { wanted: max(standing - @allocated, 0), today: @today, shorted: @shorted }
}

// True if `shares` have gone to funds that had asked for them by `moment`.
spec fn has_divided(before: [Position], after: [Position], shares: Int, moment: Moment) -> Bool {
  after.size == before.size
    and after.sum(position => position.today) == before.sum(position => position.today) + shares
    and every i, position in after {
      position.asks == before[i].asks
        and before[i].allocated <= position.allocated <= asked_by(position.asks, moment)
        and position.today - before[i].today == position.allocated - before[i].allocated
    }
}

fn Ledger.make_division(edit self, shares: Int, began_at: Moment) {
  claim if succeeds { has_divided(old @positions, @positions, shares, began_at) }
  claim if succeeds {
    standings_of(@positions) == after_division(standings_of(old @positions), @lot, shares, began_at)
  }

  claim fails == (shares > open_demand(standings_of(old @positions), began_at))

  spec filled = (old @positions).sum(position => position.allocated) + shares
  claim if filled > demand_by(old @positions, began_at) { fails }
  claim if filled <= all_standing_at(old @positions, began_at) { succeeds }

  // Nobody is given shares that take it past the requests that it still has standing.
  claim if succeeds {
    every i, position in @positions {
      position.allocated <= max((old @positions)[i].allocated, standing_at(position.asks, began_at))
    }
  }

  claimants = @positions.map(position => position.claimant_at(began_at))
  demand = claimants.sum(claimant => claimant.wanted)
  prove lots.demands_of(claimants)
    == standings_of(@positions).map(fund => standings.demand_at(fund, began_at))
  prove lots.demands_of(claimants).sum(fund => fund.wanted) == demand
  if shares > demand { fail Overfilled {} }

  parts = lots.divide(shares, @lot, claimants)
  for index, edit position in @positions {
    exact = lots.proportion(shares, claimants[index].wanted, demand)
    position.shorted += exact - parts[index] * per_share
    position.allocated += parts[index]
    position.today += parts[index]
  }
}

proof fn demand_is_steady(positions: [Position], after: Moment, by: Moment) {
  require after <= by and not has_change(standings_of(positions), after, by)
  claim demand_by(positions, by) == demand_by(positions, after)
  claim all_standing_at(positions, by) == all_standing_at(positions, after)
}

// When a request next arrives or is withdrawn.
fn Ledger.next_change(self, after: Moment) -> Moment? {
  claim every moment: Moment {
    has_change(standings_of(@positions), after, moment) == (result is some(next) and next <= moment)
  }

  asks = @positions.flat_map(position => position.asks)
  changes = asks.map(ask => ask.asked_at) + asks.filter_map(ask => ask.withdrawn_at)
  prove every moment in changes {
    any ask in asks { ask.asked_at == moment or ask.withdrawn_at == some(moment) }
  }

  prove every ask in asks {
    any fund in standings_of(@positions) { fund.asks.has(ask) }
  }

  prove every fund in standings_of(@positions) {
    every ask in fund.asks { asks.has(ask) }
  }

  prove every ask in asks {
    changes.has(ask.asked_at) and if ask.withdrawn_at is some(moment) { changes.has(moment) }
  }

  changes.filter(moment => moment > after).min()
}

// How many of the first fills happened before the demand next changed.
fn Ledger.division_size(self, fills: [Fill]) -> Int {
  claim 1 <= result <= fills.size
    and result == fills_in_first_division(standings_of(@positions), fills)
  claim every i in 0..result {
    not has_change(standings_of(@positions), fills[0].executed_at, fills[i].executed_at)
  }

  claim result == fills.size
    or has_change(standings_of(@positions), fills[0].executed_at, fills[result].executed_at)

  next_change = @next_change(fills[0].executed_at) else return fills.size
  fills.find_where(fill => fill.executed_at >= next_change) else fills.size
}

// Returns an allocation for each fund, which may be of no shares. Give it the days in order.
pub fn Ledger.allocate_day(edit self, fills: [Fill], terms: Terms) -> List<Allocation> {
  require fills.size > 0
  require every i in 1..fills.size { fills[i - 1].executed_at <= fills[i].executed_at }

  // A day is refused exactly when one of its divisions has more shares than the open demand.
  claim succeeds == has_room_for_day(standings_of(old @positions), old @lot, fills)

  // However shares are divided, that lies between these two. With no withdrawals, they meet.
  claim if overfills(old @positions, fills) { fails }
  claim if is_covered(old @positions, fills) { succeeds }

  // It's cut only where requests change, and each division counts the shortfalls of all before.
  claim if succeeds {
    standings_of(@positions) == after_day(standings_of(old @positions), @lot, fills)
      and result.map(allocation => allocation.shares) == @positions.map(position => position.today)
  }

  // The shares and the costs add up to the fills', and all pay one price.
  claim if succeeds { adds_up(result, fills) }

  // The commissions and the fees add up to what the terms give, and each fund bears its part.
  claim if succeeds { charges_add_up(result, terms) }

  // The ledger counts just what was returned, and no fund ends up with more than it asked for.
  claim if succeeds {
    result.size == @positions.size == (old @positions).size and every i, position in @positions {
      position.asks == (old @positions)[i].asks
        and result[i].shares >= 0
        and position.allocated == (old @positions)[i].allocated + result[i].shares
        and position.allocated <= position.asks.sum(ask => ask.shares)
    }
  }

  // A withdrawal holds. A fund's shares never take it past what it had standing at one of the
  // fills.
  claim if succeeds {
    every position in @positions { was_wanted(position, fills) }
  }

  // Pick any moment. The shares that the day gives out against later requests all fit in the fills
  // that came later, so nobody has any from a fill that happened before they asked.
  claim if succeeds {
    every moment: Moment {
      not_asked_by(@positions, moment)
        <= not_asked_by(old @positions, moment) + filled_after(fills, moment)
    }
  }

  for edit position in @positions { position.today = 0 }

  var start = 0
  prove standings_of(@positions)
    == standings_of(old @positions).map(fund => Standing { ..fund, today: 0 })
  prove every moment: Moment {
    not_asked_by(@positions, moment) == not_asked_by(old @positions, moment)
  }

  while start < fills.size {
    invariant 0 <= start <= fills.size
    invariant after_fills(standings_of(@positions), @lot, fills[start..])
      == after_day(standings_of(old @positions), @lot, fills)
    invariant has_room_for_fills(standings_of(@positions), @lot, fills[start..])
      == has_room_for_day(standings_of(old @positions), @lot, fills)
    invariant has_added_today(old @positions, @positions)
    invariant every position in @positions { was_wanted(position, fills) }
    invariant @positions.sum(position => position.today) == fills[..start].sum(fill => fill.shares)
    invariant @positions.sum(position => position.allocated)
      == (old @positions).sum(position => position.allocated)
        + fills[..start].sum(fill => fill.shares)
    invariant every i in 0..start {
      (old @positions).sum(position => position.allocated) + fills[..i + 1].sum(fill => fill.shares)
        <= demand_by(old @positions, fills[i].executed_at)
    }

    invariant start == 0
      or every position in @positions { position.allocated <= position.asks.sum(ask => ask.shares) }
    invariant every moment: Moment {
      not_asked_by(@positions, moment)
        <= not_asked_by(old @positions, moment) + filled_after(fills[..start], moment)
    }

    end = start + @division_size(fills[start..])
    division = fills[start..end]
    spec before = @positions
    prove every moment: Moment {
      demand_by(before, moment) == demand_by(old @positions, moment)
        and all_standing_at(before, moment) == all_standing_at(old @positions, moment)
    }

    prove every i in start..end { fills[start].executed_at <= fills[i].executed_at }
    prove every i in start..end {
      demand_by(before, fills[i].executed_at) == demand_by(before, fills[start].executed_at)
        and all_standing_at(before, fills[i].executed_at)
          == all_standing_at(before, fills[start].executed_at)
    } by {
      prove fills[start..][i - start] == fills[i]
      demand_is_steady(before, fills[start].executed_at, fills[i].executed_at)
    }

    prove fills[..end].sum(fill => fill.shares)
      == fills[..start].sum(fill => fill.shares) + division.sum(fill => fill.shares)
    prove every i in start..end {
      fills[..i + 1].sum(fill => fill.shares) <= fills[..end].sum(fill => fill.shares)
    }

    prove all_standing_at(old @positions, fills[end - 1].executed_at)
      == all_standing_at(before, division[0].executed_at)
    prove fills[start..][..end - start] == division
      and fills[start..][end - start..] == fills[end..]
    @make_division(division.sum(fill => fill.shares), division[0].executed_at)
    prove every fill in division { fill.executed_at >= division[0].executed_at }
    prove fills[..end] == fills[..start] + division
    prove every moment: Moment {
      not_asked_by(@positions, moment)
        <= not_asked_by(before, moment) + filled_after(division, moment)
    } by {
      division_is_timely(before, @positions, division, division[0].executed_at, moment)
    }

    prove every moment: Moment {
      filled_after(fills[..end], moment)
        == filled_after(fills[..start], moment) + filled_after(division, moment)
    }

    prove every position in @positions {
      position.allocated <= position.asks.sum(ask => ask.shares)
    }

    prove after_fills(standings_of(before), @lot, fills[start..])
      == after_fills(standings_of(@positions), @lot, fills[end..])
    start = end
  }

  price_day(@positions.map(position => position.today), fills, terms)
}

// Returns what each fund pays for the shares that it has been given.
fn price_day(shares: [Int], fills: [Fill], terms: Terms) -> List<Allocation> {
  proved require shares.sum() == fills.sum(fill => fill.shares)
  claim result.map(allocation => allocation.shares) == shares
  claim adds_up(result, fills)
  claim charges_add_up(result, terms)

  // The terms have no say in who gets a cost's odd cents. `adds_up` already fixes the price.
  claim result.map(allocation => allocation.cost)
    == pricing.split(pricing.totals(fills).cost, shares)

  day = pricing.totals(fills)
  costs = pricing.split(day.cost, shares)
  commissions = pricing.split(terms.commission_on(day.shares), shares)
  fees = pricing.split(terms.fee_on(day.cost), shares)
  List.filled_by(shares.size, index => {
    Allocation {
      shares: shares[index],
      price: day.average_price,
      cost: costs[index],
      commission: commissions[index],
      fee: fees[index],
    }
  })
}

// A division that began by `moment` only meets demand from by then, and a later one has only later
// fills.
proof fn division_is_timely(
  before: [Position],
  after: [Position],
  division: [Fill],
  began_at: Moment,
  moment: Moment,
) {
  require has_divided(before, after, division.sum(fill => fill.shares), began_at)
  require every fill in division { fill.executed_at >= began_at }
  claim not_asked_by(after, moment) <= not_asked_by(before, moment) + filled_after(division, moment)
}
