// The vocabulary of the claims in calculation.stet. None of it is built, and the code uses none of
// it.
part of calculation

// The funds, in the order in which they first asked.
spec fn funds_in(asks: [StoredAsk]) -> [Text] {
  claim every fund: Text { result.has(fund) == asks.any(ask => ask.fund == fund) }
  claim every i, fund in result {
    every j in 0..i { result[j] != fund }
  }

  last = asks.last() else return []
  earlier = funds_in(asks[..asks.size - 1])
  if earlier.has(last.fund) { earlier } else { earlier + [last.fund] }
}

spec fn asks_of(asks: [StoredAsk], fund: Text) -> [Ask] {
  asks
    .filter(ask => ask.fund == fund)
    .map(ask => Ask { shares: ask.shares, asked_at: ask.asked_at, withdrawn_at: ask.withdrawn_at })
}

spec fn as_fills(day: [StoredFill]) -> [Fill] {
  day.map(fill => Fill { shares: fill.shares, price: fill.price, executed_at: fill.executed_at })
}

// Where the rule leaves each of `funds_in(asks)` after these days.
spec fn standings_after(lot: Int, asks: [StoredAsk], days: [List<StoredFill>]) -> [Standing] {
  claim result.size == funds_in(asks).size

  last = days.last() else return funds_in(asks).map(fund => Standing { asks: asks_of(asks, fund) })
  standings.after_day(standings_after(lot, asks, days[..days.size - 1]), lot, as_fills(last))
}

// True if each division of `days[k]` fits the demand that the earlier ones have left open.
spec fn order_has_room_on(lot: Int, asks: [StoredAsk], days: [List<StoredFill>], k: Int) -> Bool {
  not (0 <= k < days.size)
    or standings.has_room_for_day(standings_after(lot, asks, days[..k]), lot, as_fills(days[k]))
}

spec fn is_first_without_room(
  lot: Int,
  asks: [StoredAsk],
  days: [List<StoredFill>],
  trade_date: Date,
) -> Bool {
  any k, day in days {
    day.size > 0
      and day[0].trade_date == trade_date
      and not order_has_room_on(lot, asks, days, k)
      and every earlier in 0..k { order_has_room_on(lot, asks, days, earlier) }
  }
}

spec fn shares_in(allocated: Map<Slot, Allocation>, trade_date: Date, fund: Text) -> Int {
  allocated.get(Slot { trade_date, fund })?.shares else 0
}

spec fn on_day(allocated: Map<Slot, Allocation>, trade_date: Date, funds: [Text]) -> [Allocation?] {
  funds.map(fund => allocated.get(Slot { trade_date, fund }))
}

// True if the shares and costs add up to the fills', and each fund is at their average price.
spec fn is_whole_day(parts: [Allocation?], fills: [Fill]) -> Bool {
  cents = parts.sum(part => part?.cost.units else 0)
  parts.sum(part => part?.shares else 0) == fills.sum(fill => fill.shares)
    and pricing.is_cost_of(fills, cents)
    and every part in parts {
      if part is some(allocation) { ledger.pays_its_part(allocation, fills, cents) }
    }
}

// True if the charges add up to what the terms give for these shares and costs, and each fund's are
// within a cent of its part.
spec fn is_charged(parts: [Allocation?], terms: Terms) -> Bool {
  shares = parts.sum(part => part?.shares else 0)
  commission = parts.sum(part => part?.commission.units else 0)
  fee = parts.sum(part => part?.fee.units else 0)
  charges.is_commission_on(terms, shares, commission)
    and charges.is_fee_on(terms, parts.sum(part => part?.cost.units else 0), fee)
    and every part in parts {
      if part is some(allocation) { ledger.bears_its_part(allocation, shares, commission, fee) }
    }
}

spec fn asked_in_all(asks: [StoredAsk], moment: Moment) -> Int {
  asks.sum(ask => if ask.asked_at <= moment { ask.shares } else { 0 })
}

// True if the first `count` fills come to no more than had been asked for by the last of them.
spec fn is_total_within_asked(asks: [StoredAsk], fills: [StoredFill], count: Int) -> Bool {
  not (1 <= count <= fills.size)
    or fills[..count].sum(fill => fill.shares) <= asked_in_all(asks, fills[count - 1].executed_at)
}

spec fn standing_in_all(asks: [StoredAsk], moment: Moment) -> Int {
  asks.sum(ask => if ledger.stands(ask.asked_at, ask.withdrawn_at, moment) {
    ask.shares
  } else {
    0
  })
}

// The same as `is_total_within_asked`, of just the requests that hadn't been withdrawn by then.
spec fn is_total_within_standing(asks: [StoredAsk], fills: [StoredFill], count: Int) -> Bool {
  not (1 <= count <= fills.size)
    or fills[..count].sum(fill => fill.shares)
      <= standing_in_all(asks, fills[count - 1].executed_at)
}

spec fn held_after(allocated: Map<Slot, Allocation>, days: [List<StoredFill>], fund: Text) -> Int {
  days.sum(day => if day.size > 0 { shares_in(allocated, day[0].trade_date, fund) } else { 0 })
}

// True if no fund holds more than it asked for, and the shares that they hadn't yet asked for at
// any moment all fit in these days' later fills.
spec fn is_within_demand(funds: [Standing], days: [List<StoredFill>]) -> Bool {
  (every fund in funds { fund.allocated <= fund.asks.sum(ask => ask.shares) })
    and every moment: Moment {
      funds.sum(fund => max(fund.allocated - ledger.asked_by(fund.asks, moment), 0))
        <= days.sum(day => ledger.filled_after(as_fills(day), moment))
    }
}

// The same, of the allocations that are filed under each fund's name.
spec fn is_asked_for(
  allocated: Map<Slot, Allocation>,
  asks: [StoredAsk],
  days: [List<StoredFill>],
) -> Bool {
  is_within_demand(
    funds_in(asks).map(fund => Standing {
      asks: asks_of(asks, fund),
      allocated: held_after(allocated, days, fund),
    }),
    days,
  )
}
