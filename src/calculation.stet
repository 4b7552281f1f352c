// The proved calculation, which turns an order's terms, requests and fills into its allocations.
// It reads and saves nothing. replay.stet gives it the stored rows, and that's only tested.
//
// The claims' vocabulary is in specs/calculation.stet, and their lemmas in proofs/calculation.stet.
part specs/calculation, proofs/calculation

import sql { Row }
import time { Date }
import ./amounts { Price, Quantity }
import ./changes { Slot }
import ./charges { Terms }
import ./ledger { Allocation, Ask, Ledger, standings_of }
import ./pricing { Fill }
import ./standings { Standing }

pub data StoredAsk { fund: Text, shares: Quantity, asked_at: Moment, withdrawn_at: Moment? }
pub StoredAsk is Row

pub data StoredFill { trade_date: Date, shares: Quantity, price: Price, executed_at: Moment }
pub StoredFill is Row

// The first day on which some fill has shares that no fund was waiting for.
pub data NoRoom { trade_date: Date }

// Returns the allocations of the wanted days. Give it the requests and the fills oldest first.
pub fn allocate_order(
  lot: Quantity,
  terms: Terms,
  asks: [StoredAsk],
  fills: [StoredFill],
  is_wanted: fn(Date) -> Bool,
) -> Map<Slot, Allocation> {
  require every i in 1..fills.size { fills[i - 1].trade_date <= fills[i].trade_date }
  spec days = fills.chunks_by(fill => fill.trade_date)
  spec funds = funds_in(asks)

  // The fills are refused exactly when some division has more shares than the demand then open, and
  // the refusal gives the first day that has one.
  claim succeeds == every k in 0..days.size { order_has_room_on(lot, asks, days, k) }
  claim if fails NoRoom { trade_date } { is_first_without_room(lot, asks, days, trade_date) }

  // However shares are divided, they're refused if at some point more had been filled than asked
  // for, and only if more had been filled than the requests that still stood.
  claim if succeeds {
    every count in 1..=fills.size { is_total_within_asked(asks, fills, count) }
  }

  claim if fails {
    any count in 1..=fills.size { not is_total_within_standing(asks, fills, count) }
  }

  // There's an allocation only for a fund that asked, on a wanted day that had fills.
  claim if succeeds {
    every slot, allocation in result {
      allocation.shares != 0
        and funds.has(slot.fund)
        and is_wanted(slot.trade_date)
        and days.any(day => day[0].trade_date == slot.trade_date)
    }
  }

  // Each fund has, under its own name, just what the rule gives it.
  claim if succeeds {
    every k, day in days {
      every i, fund in funds {
        if is_wanted(day[0].trade_date) {
          shares_in(result, day[0].trade_date, fund)
            == standings_after(lot, asks, days[..k + 1])[i].today
        }
      }
    }
  }

  // No share or cent of a day is lost on the way, and all of its funds pay one price.
  claim if succeeds {
    every day in days {
      if is_wanted(day[0].trade_date) {
        is_whole_day(on_day(result, day[0].trade_date, funds), as_fills(day))
      }
    }
  }

  // A day's commissions and fees add up to what the terms give, and each fund bears its part.
  claim if succeeds {
    every day in days {
      if is_wanted(day[0].trade_date) {
        is_charged(on_day(result, day[0].trade_date, funds), terms)
      }
    }
  }

  // By the end of any day, no fund has more than it asked for, or has any shares from a fill that
  // happened before it asked.
  claim if succeeds {
    every k in 0..days.size { is_asked_for(result, asks, days[..k + 1]) }
  }

  by_position = allocate_days(lot, terms, asks, fills)
  dates = fills.chunks_by(fill => fill.trade_date).map(day => day[0].trade_date)
  proof days_ascend(fills)
  prove every k in 0..days.size { by_position[k].size == funds.size }
  allocated = by_slot(dates, asks_by_fund(asks).keys(), by_position, is_wanted)
  prove every k, day in days {
    if is_wanted(day[0].trade_date) {
      is_whole_day(on_day(allocated, day[0].trade_date, funds), as_fills(day))
    }
  } by {
    empty_parts_add_nothing(
      by_position[k],
      on_day(allocated, day[0].trade_date, funds),
      as_fills(day),
    )
  }

  prove every k, day in days {
    if is_wanted(day[0].trade_date) {
      is_charged(on_day(allocated, day[0].trade_date, funds), terms)
    }
  } by {
    empty_parts_bear_nothing(
      by_position[k],
      on_day(allocated, day[0].trade_date, funds),
      as_fills(day),
      terms,
    )
  }

  prove every k in 0..days.size { is_asked_for(allocated, asks, days[..k + 1]) } by {
    asked_for_by_name(lot, terms, asks, days, by_position, allocated, k)
  }

  allocated
}

// The map is in the order in which the funds first asked.
fn asks_by_fund(asks: [StoredAsk]) -> Map<Text, List<Ask>> {
  claim result.keys() == funds_in(asks)
  claim every fund, own in result { own == asks_of(asks, fund) }

  var by_fund = Map<Text, List<Ask>>()
  for at, ask in asks {
    invariant by_fund.keys() == funds_in(asks[..at])
    invariant every fund: Text { (by_fund.get(fund) else []) == asks_of(asks[..at], fund) }

    prove asks[..at + 1][..at] == asks[..at]
    by_fund.get_or_insert(ask.fund, [])
      .push(Ask { shares: ask.shares, asked_at: ask.asked_at, withdrawn_at: ask.withdrawn_at })
  }

  by_fund
}

// Returns each day's allocations, with the funds in the order in which they first asked.
fn allocate_days(
  lot: Quantity,
  terms: Terms,
  asks: [StoredAsk],
  fills: [StoredFill],
) -> List<List<Allocation>> {
  spec days = fills.chunks_by(fill => fill.trade_date)
  claim succeeds == every k in 0..days.size { order_has_room_on(lot, asks, days, k) }
  claim if fails NoRoom { trade_date } { is_first_without_room(lot, asks, days, trade_date) }
  claim if succeeds {
    every count in 1..=fills.size { is_total_within_asked(asks, fills, count) }
  }

  claim if fails {
    any count in 1..=fills.size { not is_total_within_standing(asks, fills, count) }
  }

  claim if succeeds {
    result.size == days.size
      and every k in 0..days.size { is_day(lot, terms, asks, days, k, result[k]) }
  }

  by_fund = asks_by_fund(asks)
  var book = Ledger(lot, by_fund.values()), allocations = List<List<Allocation>>()
  prove by_fund.values() == funds_in(asks).map(fund => asks_of(asks, fund))
  spec var done = 0
  for at, day in fills.chunks_by(fill => fill.trade_date) {
    invariant 0 <= done <= fills.size
      and days[at..] == fills[done..].chunks_by(fill => fill.trade_date)
    invariant book.lot == lot
      and standings_of(book.positions) == standings_after(lot, asks, days[..at])
    invariant book.positions.map(position => position.asks)
      == funds_in(asks).map(fund => asks_of(asks, fund))
    invariant book.positions.sum(position => position.allocated)
      == fills[..done].sum(fill => fill.shares)
    invariant every k in 0..at { order_has_room_on(lot, asks, days, k) }
    invariant every count in 1..=done { is_total_within_asked(asks, fills, count) }
    invariant every moment: Moment {
      ledger.not_asked_by(book.positions, moment)
        <= days[..at].sum(earlier => ledger.filled_after(as_fills(earlier), moment))
    }

    invariant allocations.size == at
      and every k in 0..at { is_day(lot, terms, asks, days, k, allocations[k]) }

    days_fills = day.map(fill => Fill {
      shares: fill.shares,
      price: fill.price,
      executed_at: fill.executed_at,
    })

    prove days_fills == as_fills(days[at]) and days[..at + 1][..at] == days[..at]
    prove done + day.size <= fills.size and day == fills[done..done + day.size]
    prove days[at + 1..] == fills[done + day.size..].chunks_by(fill => fill.trade_date)
    proof day_totals_agree(asks, fills, done, day.size, book.positions)
    spec opening = book.positions
    days_allocations = book.allocate_day(days_fills, terms) catch ledger.Overfilled(_) {
      fail NoRoom { trade_date: day[0].trade_date }
    }

    prove standings_of(book.positions) == standings_after(lot, asks, days[..at + 1])
    prove book.positions.map(position => position.asks) == opening.map(position => position.asks)
    prove book.positions.sum(position => position.allocated)
      == opening.sum(position => position.allocated)
        + days_allocations.sum(allocation => allocation.shares)
    prove days_fills.sum(fill => fill.shares) == day.sum(fill => fill.shares)
    prove fills[..done + day.size] == fills[..done] + day
    prove days[..at + 1] == days[..at] + [days[at]]
    prove every moment: Moment {
      ledger.not_asked_by(book.positions, moment)
        <= days[..at + 1].sum(earlier => ledger.filled_after(as_fills(earlier), moment))
    }

    prove is_within_demand(standings_of(book.positions), days[..at + 1])
    prove leads_to(standings_of(opening), days_allocations, standings_of(book.positions))
    prove is_day(lot, terms, asks, days, at, days_allocations)
    allocations.push(days_allocations)
    spec done += day.size
  }

  allocations
}

// Files the wanted days' allocations under the names of the funds that got any shares.
fn by_slot(
  dates: [Date],
  funds: [Text],
  days: [List<Allocation>],
  is_wanted: fn(Date) -> Bool,
) -> Map<Slot, Allocation> {
  proved require days.size == dates.size and every day in days { day.size == funds.size }
  proved require are_distinct(dates) and are_distinct(funds)
  claim every slot, allocation in result {
    allocation.shares != 0
      and funds.has(slot.fund)
      and dates.has(slot.trade_date)
      and is_wanted(slot.trade_date)
  }

  claim every k, trade_date in dates {
    every i, fund in funds {
      result.get(Slot { trade_date, fund })
        == if is_wanted(trade_date) and days[k][i].shares != 0 { some(days[k][i]) } else { none }
    }
  }

  var allocated = Map<Slot, Allocation>()
  for at, date in dates {
    // Just the wanted days before this one have been filed.
    invariant every k, trade_date in dates {
      every i, fund in funds {
        allocated.get(Slot { trade_date, fund })
          == if k < at and is_wanted(trade_date) and days[k][i].shares != 0 {
            some(days[k][i])
          } else {
            none
          }
      }
    }

    if not is_wanted(date) { continue }
    for index, allocation in days[at] {
      invariant every slot, filed in allocated {
        filed.shares != 0
          and funds.has(slot.fund)
          and dates.has(slot.trade_date)
          and is_wanted(slot.trade_date)
      }

      invariant every k, trade_date in dates {
        every i, fund in funds {
          allocated.get(Slot { trade_date, fund })
            == if (k < at or (k == at and i < index))
                and is_wanted(trade_date)
                and days[k][i].shares != 0 {
                  some(days[k][i])
                } else {
                  none
                }
        }
      }

      if allocation.shares != 0 {
        allocated[Slot { trade_date: date, fund: funds[index] }] = allocation
      }
    }
  }

  allocated
}
