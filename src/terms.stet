// A trader puts an order's terms right. The order is then charged as if it had been placed on them.
import time { Date }
import server/db { Tx }
import server/http
import server/verbs { Verbs }
import ./access { Trader }
import ./allocations
import ./calculation { NoRoom }
import ./charges { Terms }
import ./corrections
import ./orders { Order }
import ./refuse_unknown { BodyOnly }

pub fn add_routes(edit router: http.Router<Text>) {
  router.with(
    allocations.replay_limits,
    group => group.change("POST /orders/:id/terms", change_terms),
  )
}

fn change_terms(
  trader: Trader,
  edit tx: Tx,
  id: Int,
  _: BodyOnly,
  given: http.Patch<Terms>,
) -> Order {
  before = orders.get(edit tx, id)
  terms = given.applied_to(before.terms.value)
  if terms == before.terms.value { return before }

  tx.must_change("""
    update {access.orders_for(trader)}
    set commission_per_share = {terms.commission_per_share}, minimum_commission = {terms.minimum_commission},
      fee_per_million = {terms.fee_per_million}, terms_changed_at = now(), terms_changed_by = {trader.id}
    where id = {id}
    """)
  order = orders.get(edit tx, id)
  recharge(edit tx, trader, order)
  order
}

// Corrects the charges of the days that are already allocated.
fn recharge(edit tx: Tx, trader: Trader, order: Order) {
  first_day = tx.one<Date>("""
    select trade_date from {access.allocations()} where order_id = {order.id} order by trade_date limit 1
    """)
    else return

  cause = corrections.Cause.changed_terms
  _ = corrections.reallocate(edit tx, trader, order, cause, since: first_day) catch NoRoom(_) {
    panic("the stored fills had room, and terms have no say in that")
  }
}
