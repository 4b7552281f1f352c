// Works out an order's allocations from its stored requests and fills. It always starts from the
// first day, so the answer doesn't depend on the order in which the fills were recorded.
import error
import sql { Row }
import time { Date }
import server/db { Tx }
import server/http
import ./access
import ./amounts { Price, Quantity }
import ./changes { Slot }
import ./ledger { Allocation, Ask, Ledger, standings_of }
import ./orders { Order }
import ./pricing { Fill }
import ./standings { Standing }

// For routes that replay an order, which takes a while if it has the most requests and fills.
pub const limits = http.Options { cpu: 5s }

data StoredAsk is Row { fund: Text, shares: Quantity, asked_at: Moment }
data StoredFill is Row { trade_date: Date, shares: Quantity, price: Price, executed_at: Moment }

pub fn overfilled() -> error.Error {
  error.conflict(
    "That's more shares than the funds were waiting for at the time.",
    code: "overfilled",
  )
}

// Returns those of the allocated days from `since` on. Fails with 409 if the fills of any day come
// to more than the demand.
pub fn allocations(edit tx: Tx, order: Order, since: Date) -> Map<Slot, Allocation> {
  asks = tx.all<StoredAsk>("""
    select fund, shares, asked_at from {access.requests()}
    where order_id = {order.id} and withdrawn_at is null order by asked_at, id
    """)
  fills = tx.all<StoredFill>("""
    select trade_date, shares, price, executed_at from {access.fills()}
    where order_id = {order.id} and cancelled_at is null order by executed_at
    """)
  allocate(
    order.lot_size,
    asks,
    fills,
    day => since <= day and order.has_allocated(day),
  ) catch ledger.Overfilled(_) {
    fail overfilled()
  }
}

// ## Terms for the claims

// The funds, in the order in which they first asked.
spec fn funds_in(asks: [StoredAsk]) -> [Text] {
  claim every fund: Text { result.has(fund) == asks.any(ask => ask.fund == fund) }
  claim every i, fund in result {
    every j in 0..i { result[j] != fund }
  }

  last = asks.last() else return []
  earlier = funds_in(asks[..asks.size - 1])
  if earlier.has(last.fund) { earlier } else { earlier + [last.fund] }
}

spec fn asks_of(asks: [StoredAsk], fund: Text) -> [Ask] {
  asks
    .filter(ask => ask.fund == fund)
    .map(ask => Ask { shares: ask.shares, asked_at: ask.asked_at })
}

spec fn as_fills(day: [StoredFill]) -> [Fill] {
  day.map(fill => Fill { shares: fill.shares, price: fill.price, executed_at: fill.executed_at })
}

// Where the rule leaves each of `funds_in(asks)` after these days.
spec fn standings_after(lot: Int, asks: [StoredAsk], days: [List<StoredFill>]) -> [Standing] {
  claim result.size == funds_in(asks).size

  last = days.last() else return funds_in(asks).map(fund => Standing { asks: asks_of(asks, fund) })
  standings.after_day(standings_after(lot, asks, days[..days.size - 1]), lot, as_fills(last))
}

spec fn shares_in(allocated: Map<Slot, Allocation>, trade_date: Date, fund: Text) -> Int {
  allocated.get(Slot { trade_date, fund })?.shares else 0
}

spec fn on_day(allocated: Map<Slot, Allocation>, trade_date: Date, funds: [Text]) -> [Allocation?] {
  funds.map(fund => allocated.get(Slot { trade_date, fund }))
}

// True if the shares and costs add up to the fills', and each fund is at their average price.
spec fn adds_up(parts: [Allocation?], fills: [Fill]) -> Bool {
  cents = parts.sum(part => part?.cost.units else 0)
  parts.sum(part => part?.shares else 0) == fills.sum(fill => fill.shares)
    and pricing.is_cost_of(fills, cents)
    and every part in parts {
      if part is some(allocation) { ledger.pays_its_part(allocation, fills, cents) }
    }
}

// ## From rows to the ledger, and back

// The map is in the order in which the funds first asked.
fn asks_by_fund(asks: [StoredAsk]) -> Map<Text, List<Ask>> {
  claim result.keys() == funds_in(asks)
  claim every fund, own in result { own == asks_of(asks, fund) }

  var by_fund = Map<Text, List<Ask>>()
  for at, ask in asks {
    invariant by_fund.keys() == funds_in(asks[..at])
    invariant every fund: Text { (by_fund.get(fund) else []) == asks_of(asks[..at], fund) }

    prove asks[..at + 1][..at] == asks[..at]
    by_fund.get_or_insert(ask.fund, []).push(Ask { shares: ask.shares, asked_at: ask.asked_at })
  }

  by_fund
}

// Files a day's allocations under the names of the funds that got any shares.
fn add_day(
  edit allocated: Map<Slot, Allocation>,
  trade_date: Date,
  funds: [Text],
  day: [Allocation],
) {
  proved require day.size == funds.size
  proved require every i, fund in funds {
    every j in 0..i { funds[j] != fund }
  }

  claim every i, fund in funds {
    slot = Slot { trade_date, fund }
    allocated.get(slot) == if day[i].shares == 0 { (old allocated).get(slot) } else { some(day[i]) }
  }

  claim every slot: Slot {
    (slot.trade_date == trade_date and funds.has(slot.fund))
      or allocated.get(slot) == (old allocated).get(slot)
  }

  for index, allocation in day {
    invariant every i, fund in funds {
      slot = Slot { trade_date, fund }
      allocated.get(slot)
        == if i >= index or day[i].shares == 0 { (old allocated).get(slot) } else { some(day[i]) }
    }

    invariant every slot: Slot {
      (slot.trade_date == trade_date and funds.has(slot.fund))
        or allocated.get(slot) == (old allocated).get(slot)
    }

    if allocation.shares == 0 { continue }
    allocated[Slot { trade_date, fund: funds[index] }] = allocation
  }
}

// Each run of one date is a whole day, since the dates never go back.
proof fn days_ascend(fills: [StoredFill]) {
  decreases fills.size
  require every i in 1..fills.size { fills[i - 1].trade_date <= fills[i].trade_date }

  spec days = fills.chunks_by(fill => fill.trade_date)
  claim every day in days { fills[0].trade_date <= day[0].trade_date }
  claim every k, day in days {
    every j in 0..k { days[j][0].trade_date < day[0].trade_date }
  }

  if fills.size > 0 { days_ascend(fills[days[0].size..]) }
}

fn allocate(
  lot: Quantity,
  asks: [StoredAsk],
  fills: [StoredFill],
  is_wanted: fn(Date) -> Bool,
) -> Map<Slot, Allocation> {
  require every i in 1..fills.size { fills[i - 1].trade_date <= fills[i].trade_date }
  spec days = fills.chunks_by(fill => fill.trade_date)
  spec names = funds_in(asks)

  // There's an allocation only for a fund that asked, on a wanted day that had fills.
  claim if succeeds {
    every slot, allocation in result {
      allocation.shares > 0
        and names.has(slot.fund)
        and is_wanted(slot.trade_date)
        and days.any(day => day[0].trade_date == slot.trade_date)
    }
  }

  // Each fund has, under its own name, just what the rule gives it.
  claim if succeeds {
    every k, day in days {
      every i, fund in names {
        if is_wanted(day[0].trade_date) {
          shares_in(result, day[0].trade_date, fund)
            == standings_after(lot, asks, days[..k + 1])[i].today
        }
      }
    }
  }

  // No share or cent of a day is lost on the way, and all of its funds pay one price.
  claim if succeeds {
    every day in days {
      if is_wanted(day[0].trade_date) {
        adds_up(on_day(result, day[0].trade_date, names), as_fills(day))
      }
    }
  }

  by_fund = asks_by_fund(asks)
  funds = by_fund.keys()
  var book = Ledger(lot, by_fund.values()), allocated = Map<Slot, Allocation>()
  proof days_ascend(fills)
  prove by_fund.values() == names.map(fund => asks_of(asks, fund))
  for at, day in fills.chunks_by(fill => fill.trade_date) {
    invariant book.lot == lot
      and standings_of(book.positions) == standings_after(lot, asks, days[..at])
    invariant every slot, allocation in allocated {
      allocation.shares > 0
        and names.has(slot.fund)
        and is_wanted(slot.trade_date)
        and days[..at].any(earlier => earlier[0].trade_date == slot.trade_date)
    }

    invariant every k in 0..at {
      every i, fund in names {
        if is_wanted(days[k][0].trade_date) {
          shares_in(allocated, days[k][0].trade_date, fund)
            == standings_after(lot, asks, days[..k + 1])[i].today
        }
      }
    }

    invariant every k in 0..at {
      if is_wanted(days[k][0].trade_date) {
        adds_up(on_day(allocated, days[k][0].trade_date, names), as_fills(days[k]))
      }
    }

    spec before = allocated
    days_fills = day.map(fill => Fill {
      shares: fill.shares,
      price: fill.price,
      executed_at: fill.executed_at,
    })

    prove days_fills == as_fills(days[at]) and days[..at + 1][..at] == days[..at]
    prove every fund in names {
      not allocated.has(Slot { trade_date: day[0].trade_date, fund })
    }

    days_allocations = book.allocate_day(days_fills)
    prove standings_of(book.positions) == standings_after(lot, asks, days[..at + 1])
    prove every i, allocation in days_allocations {
      allocation.shares == standings_after(lot, asks, days[..at + 1])[i].today
    }

    if is_wanted(day[0].trade_date) {
      add_day(edit allocated, day[0].trade_date, funds, days_allocations)
    }

    prove every k in 0..at {
      on_day(allocated, days[k][0].trade_date, names)
        == on_day(before, days[k][0].trade_date, names)
    }

    spec parts = days_allocations.map(allocation => if allocation.shares == 0 {
      none
    } else {
      some(allocation)
    })

    prove if is_wanted(day[0].trade_date) { on_day(allocated, day[0].trade_date, names) == parts }
    prove every allocation in days_allocations {
      allocation.shares != 0 or allocation.cost.units == 0
    }

    prove parts.sum(part => part?.cost.units else 0)
      == days_allocations.sum(allocation => allocation.cost.units)
    prove parts.sum(part => part?.shares else 0)
      == days_allocations.sum(allocation => allocation.shares)
    prove adds_up(parts, days_fills)
  }

  allocated
}
