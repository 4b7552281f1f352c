// Works out an order's allocations from its stored requests and fills. It always starts from the
// first day, so the answer doesn't depend on the order in which the fills were recorded.
import error
import sql { Row }
import time { Date }
import server/db { Tx }
import server/http
import ./access
import ./amounts { Price, Quantity }
import ./changes { Slot }
import ./ledger { Allocation, Ask, Ledger }
import ./orders { Order }
import ./pricing { Fill }

// For routes that replay an order, which takes a while if it has the most requests and fills.
pub const limits = http.Options { cpu: 5s }

data StoredAsk is Row { fund: Text, shares: Quantity, asked_at: Moment }
data StoredFill is Row { trade_date: Date, shares: Quantity, price: Price, executed_at: Moment }

pub fn overfilled() -> error.Error {
  error.conflict(
    "That's more shares than the funds were waiting for at the time.",
    code: "overfilled",
  )
}

// Returns those of the allocated days from `since` on. Fails with 409 if the fills of any day come
// to more than the demand.
pub fn allocations(edit tx: Tx, order: Order, since: Date) -> Map<Slot, Allocation> {
  asks = tx.all<StoredAsk>("""
    select fund, shares, asked_at from {access.requests()}
    where order_id = {order.id} and withdrawn_at is null order by asked_at, id
    """)
  fills = tx.all<StoredFill>("""
    select trade_date, shares, price, executed_at from {access.fills()}
    where order_id = {order.id} and cancelled_at is null order by executed_at
    """)
  allocate(
    order.lot_size,
    asks,
    fills,
    day => since <= day and order.has_allocated(day),
  ) catch ledger.Overfilled(_) {
    fail overfilled()
  }
}

fn allocate(
  lot: Quantity,
  asks: [StoredAsk],
  fills: [StoredFill],
  is_wanted: fn(Date) -> Bool,
) -> Map<Slot, Allocation> {
  var by_fund = Map<Text, List<Ask>>()  // In the order in which the funds first asked.
  for ask in asks {
    by_fund.get_or_insert(ask.fund, []).push(Ask { shares: ask.shares, asked_at: ask.asked_at })
  }

  funds = by_fund.keys()
  var book = Ledger(lot, by_fund.values()), allocated = Map<Slot, Allocation>()
  for day in fills.chunks_by(fill => fill.trade_date) {
    days_fills = day.map(fill => Fill {
      shares: fill.shares,
      price: fill.price,
      executed_at: fill.executed_at,
    })

    days_allocations = book.allocate_day(days_fills)
    if not is_wanted(day[0].trade_date) { continue }
    for index, allocation in days_allocations {
      if allocation.shares == 0 { continue }
      allocated[Slot { trade_date: day[0].trade_date, fund: funds[index] }] = allocation
    }
  }

  allocated
}
