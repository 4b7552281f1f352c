// The rule for dividing an order's fills, in the form that claims use. None of it is built, and it
// shares no code with the ledger, which is proved to follow it.
import ./ledger { Ask, standing_at }
import ./lots { Demand, per_share }
import ./pricing { Fill }

// `entitled` adds up the fund's exact proportions over the whole order, in billionths of a share.
pub spec data Standing { asks: List<Ask>, allocated: Int = 0, today: Int = 0, entitled: Int = 0 }

// Rounding has shorted a fund by all that it has been entitled to, less all that it has had.
pub spec fn demand_at(fund: Standing, moment: Moment) -> Demand {
  Demand {
    wanted: max(standing_at(fund.asks, moment) - fund.allocated, 0),
    today: fund.today,
    shorted: fund.entitled - fund.allocated * per_share,
  }
}

// Divides some shares by the demand that's open at `moment`.
pub spec fn after_division(funds: [Standing], lot: Int, shares: Int, moment: Moment) -> [Standing] {
  demands = funds.map(fund => demand_at(fund, moment))
  total = demands.sum(demand => demand.wanted)
  parts = lots.fair_parts(shares, lot, demands)
  range_list(0, funds.size).map(i => Standing {
    asks: funds[i].asks,
    allocated: funds[i].allocated + parts[i],
    today: funds[i].today + parts[i],
    entitled: funds[i].entitled + lots.entitlement(demands[i].wanted, shares, total),
  })
}

pub spec fn has_change(funds: [Standing], after: Moment, by: Moment) -> Bool {
  any fund in funds {
    any ask in fund.asks {
      after < ask.asked_at <= by or (ask.withdrawn_at is some(moment) and after < moment <= by)
    }
  }
}

// A division goes on until a request arrives or is withdrawn.
pub spec fn fills_in_first_division(funds: [Standing], fills: [Fill]) -> Int {
  claim if fills.size > 0 { 1 <= result <= fills.size }

  first = fills.first() else return 0
  fills.find_where(fill => has_change(funds, first.executed_at, fill.executed_at)) else fills.size
}

pub spec fn after_fills(funds: [Standing], lot: Int, fills: [Fill]) -> [Standing] {
  decreases fills.size
  claim result.size == funds.size

  first = fills.first() else return funds
  size = fills_in_first_division(funds, fills)
  shares = fills[..size].sum(fill => fill.shares)
  after_fills(after_division(funds, lot, shares, first.executed_at), lot, fills[size..])
}

// Only `today` starts again each day.
pub spec fn after_day(funds: [Standing], lot: Int, fills: [Fill]) -> [Standing] {
  after_fills(funds.map(fund => Standing { ..fund, today: 0 }), lot, fills)
}

pub spec fn open_demand(funds: [Standing], moment: Moment) -> Int {
  funds.map(fund => demand_at(fund, moment)).sum(demand => demand.wanted)
}

// Room is open demand. This is true if none of these fills' divisions has more shares than that.
pub spec fn has_room_for_fills(funds: [Standing], lot: Int, fills: [Fill]) -> Bool {
  decreases fills.size

  first = fills.first() else return true
  size = fills_in_first_division(funds, fills)
  shares = fills[..size].sum(fill => fill.shares)
  shares <= open_demand(funds, first.executed_at)
    and has_room_for_fills(
      after_division(funds, lot, shares, first.executed_at),
      lot,
      fills[size..],
    )
}

pub spec fn has_room_for_day(funds: [Standing], lot: Int, fills: [Fill]) -> Bool {
  has_room_for_fills(funds.map(fund => Standing { ..fund, today: 0 }), lot, fills)
}
