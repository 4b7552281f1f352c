// Lemmas for the claims in calculation.stet, and the terms that only its helpers' claims use.
part of calculation

// True if a day's allocations take the funds from one set of standings to the next.
spec fn leads_to(before: [Standing], day: [Allocation], after: [Standing]) -> Bool {
  day.size == before.size == after.size and every i, allocation in day {
    after[i].asks == before[i].asks
      and 0 <= allocation.shares == after[i].today
      and after[i].allocated == before[i].allocated + allocation.shares
  }
}

// True if these are the allocations of `days[k]`, by position.
spec fn is_day(
  lot: Int,
  terms: Terms,
  asks: [StoredAsk],
  days: [List<StoredFill>],
  k: Int,
  day: [Allocation],
) -> Bool {
  opaque
  if not (0 <= k < days.size) { return false }
  after = standings_after(lot, asks, days[..k + 1])
  leads_to(standings_after(lot, asks, days[..k]), day, after)
    and ledger.adds_up(day, as_fills(days[k]))
    and ledger.charges_add_up(day, terms)
    and is_within_demand(after, days[..k + 1])
}

spec fn are_distinct<T: Exact + Equal>(items: [T]) -> Bool {
  every i, item in items {
    every j in 0..i { items[j] != item }
  }
}

// Each run of one date is a whole day, since the dates never go back.
proof fn days_ascend(fills: [StoredFill]) {
  decreases fills.size
  require every i in 1..fills.size { fills[i - 1].trade_date <= fills[i].trade_date }

  spec days = fills.chunks_by(fill => fill.trade_date)
  claim every day in days { fills[0].trade_date <= day[0].trade_date }
  claim every k, day in days {
    every j in 0..k { days[j][0].trade_date < day[0].trade_date }
  }

  if fills.size > 0 { days_ascend(fills[days[0].size..]) }
}

// Sorting the requests by fund loses none of them.
proof fn demand_is_kept(asks: [StoredAsk], positions: [ledger.Position], moment: Moment) {
  require positions.map(position => position.asks)
    == funds_in(asks).map(fund => asks_of(asks, fund))
  claim ledger.demand_by(positions, moment) == asked_in_all(asks, moment)
  claim ledger.all_standing_at(positions, moment) == standing_in_all(asks, moment)

  funds = funds_in(asks)
  prove every i, position in positions { position.asks == asks_of(asks, funds[i]) }
  each_is_counted_once(asks, funds, moment)
}

proof fn each_is_counted_once(asks: [StoredAsk], funds: [Text], moment: Moment) {
  decreases asks.size
  require every ask in asks { funds.has(ask.fund) }
  require every i, fund in funds {
    every j in 0..i { funds[j] != fund }
  }

  claim funds.sum(fund => ledger.asked_by(asks_of(asks, fund), moment))
    == asked_in_all(asks, moment)
  claim funds.sum(fund => ledger.standing_at(asks_of(asks, fund), moment))
    == standing_in_all(asks, moment)

  if asks.last() is some(last) {
    earlier = asks[..asks.size - 1]
    each_is_counted_once(earlier, funds, moment)
    shares = if last.asked_at <= moment { last.shares } else { 0 }
    prove every fund in funds {
      ledger.asked_by(asks_of(asks, fund), moment)
        == ledger.asked_by(asks_of(earlier, fund), moment)
          + (if fund == last.fund { shares } else { 0 })
    }

    standing = if ledger.stands(last.asked_at, last.withdrawn_at, moment) { last.shares } else { 0 }
    prove every fund in funds {
      ledger.standing_at(asks_of(asks, fund), moment)
        == ledger.standing_at(asks_of(earlier, fund), moment)
          + (if fund == last.fund { standing } else { 0 })
    }
  }
}

// The ledger's test of one day is the order's test of that day's fills.
proof fn day_totals_agree(
  asks: [StoredAsk],
  fills: [StoredFill],
  done: Int,
  size: Int,
  positions: [ledger.Position],
) {
  require 0 <= done <= done + size <= fills.size
  require positions.sum(position => position.allocated) == fills[..done].sum(fill => fill.shares)
  require positions.map(position => position.asks)
    == funds_in(asks).map(fund => asks_of(asks, fund))

  spec day = as_fills(fills[done..done + size])
  claim ledger.overfills(positions, day)
    == any count in done + 1..=done + size { not is_total_within_asked(asks, fills, count) }
  claim ledger.is_covered(positions, day)
    == every count in done + 1..=done + size { is_total_within_standing(asks, fills, count) }

  prove every moment: Moment {
    ledger.demand_by(positions, moment) == asked_in_all(asks, moment)
      and ledger.all_standing_at(positions, moment) == standing_in_all(asks, moment)
  } by {
    demand_is_kept(asks, positions, moment)
  }

  prove every i in 0..size {
    is_total_within_asked(asks, fills, done + i + 1)
      == (positions.sum(position => position.allocated) + day[..i + 1].sum(fill => fill.shares)
        <= ledger.demand_by(positions, day[i].executed_at))
  }

  prove every i in 0..size {
    is_total_within_standing(asks, fills, done + i + 1)
      == (positions.sum(position => position.allocated) + day[..i + 1].sum(fill => fill.shares)
        <= ledger.all_standing_at(positions, day[i].executed_at))
  }
}

// A fund with no shares has no cost, so leaving it out loses nothing.
proof fn empty_parts_add_nothing(day: [Allocation], parts: [Allocation?], fills: [Fill]) {
  require ledger.adds_up(day, fills) and parts.size == day.size
  require every i, allocation in day {
    parts[i] == if allocation.shares != 0 { some(allocation) } else { none }
  }

  claim is_whole_day(parts, fills)

  prove every allocation in day { allocation.shares != 0 or allocation.cost.units == 0 }
}

// Nor does it have any charges.
proof fn empty_parts_bear_nothing(
  day: [Allocation],
  parts: [Allocation?],
  fills: [Fill],
  terms: Terms,
) {
  require ledger.adds_up(day, fills)
    and ledger.charges_add_up(day, terms)
    and parts.size == day.size
  require every i, allocation in day {
    parts[i] == if allocation.shares != 0 { some(allocation) } else { none }
  }

  claim is_charged(parts, terms)

  prove every allocation in day { allocation.shares != 0 or allocation.cost.units == 0 }
  prove every allocation in day { allocation.shares != 0 or allocation.commission.units == 0 }
  prove every allocation in day { allocation.shares != 0 or allocation.fee.units == 0 }
  prove parts.sum(part => part?.shares else 0) == day.sum(allocation => allocation.shares)
  prove parts.sum(part => part?.cost.units else 0) == day.sum(allocation => allocation.cost.units)
  prove parts.sum(part => part?.commission.units else 0)
    == day.sum(allocation => allocation.commission.units)
  prove parts.sum(part => part?.fee.units else 0) == day.sum(allocation => allocation.fee.units)
}

// What's true of the ledger's positions is true of the funds that they stand for.
proof fn asked_for_by_name(
  lot: Int,
  terms: Terms,
  asks: [StoredAsk],
  days: [List<StoredFill>],
  by_position: [List<Allocation>],
  allocated: Map<Slot, Allocation>,
  last: Int,
) {
  decreases last

  spec funds = funds_in(asks)

  require 0 <= last < days.size == by_position.size
  require every k, day in days {
    day.size > 0
      and by_position[k].size == funds.size
      and is_day(lot, terms, asks, days, k, by_position[k])
  }

  require every k, day in days {
    every i, fund in funds {
      shares_in(allocated, day[0].trade_date, fund) == 0
        or shares_in(allocated, day[0].trade_date, fund) == by_position[k][i].shares
    }
  }

  spec after = standings_after(lot, asks, days[..last + 1])
  claim every i, fund in funds {
    held_after(allocated, days[..last + 1], fund) <= after[i].allocated
      and after[i].asks == asks_of(asks, fund)
  }

  claim is_asked_for(allocated, asks, days[..last + 1])

  if last > 0 {
    asked_for_by_name(lot, terms, asks, days, by_position, allocated, last - 1)
  }

  before = standings_after(lot, asks, days[..last])
  prove leads_to(before, by_position[last], after) and is_within_demand(after, days[..last + 1])
}
