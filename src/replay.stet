// Loads an order's requests and fills, and gives them to the calculation. It always starts from the
// first day, so the answer doesn't depend on the order in which the fills were recorded. No proof
// covers this file.
import time { Date }
import server/db { Tx }
import ./access
import ./calculation { StoredAsk, StoredFill }
import ./changes { Slot }
import ./ledger { Allocation }
import ./orders { Order }
import ./requests

// Returns those of the allocated days from `since` on. Fails with NoRoom if the fills of any day
// come to more than the demand.
pub fn allocations(edit tx: Tx, order: Order, since: Date) -> Map<Slot, Allocation> {
  asks = tx.all<StoredAsk>("""
    select fund, shares, asked_at, withdrawn_at from {requests.taking_part()}
    where order_id = {order.id} order by asked_at, id
    """)

  // A late fill can bring back a withdrawn request, and so take the order past its size limit.
  requests.check_order_size(asks.size, asks.sum(ask => ask.shares))
  fills = tx.all<StoredFill>("""
    select trade_date, shares, price, executed_at from {access.fills()}
    where order_id = {order.id} and cancelled_at is null order by executed_at
    """)
  calculation.allocate_order(
    order.lot_size,
    order.terms.value,
    asks,
    fills,
    day => since <= day and order.has_allocated(day),
  )
}
