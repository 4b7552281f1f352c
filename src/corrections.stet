// When the fills of an allocated day change, so do the allocations of that day and perhaps of later
// ones. When an order's terms change, so do the charges of all of its days. Each change is recorded
// as a correction, for operations staff to pass on.
import format
import json { Json }
import sql { Row }
import time { Date }
import server/db { Page, Tx }
import server/http { SignedIn }
import server/verbs { Verbs }
import ./access { Trader }
import ./allocations
import ./amounts { Money, PerShare }
import ./changes { Change, Slot }
import ./inputs { Code }
import ./orders { Order }
import ./refuse_unknown { ListQuery }

pub fn add_routes(edit router: http.Router<Text>) {
  router.read("GET /reports/corrections", list_corrections)
}

type Reason = cancelled_fill | late_fill | changed_terms
Reason is Json
Reason is Row

pub type Cause = cancelled_fill(fill_id: Int) | late_fill(fill_id: Int) | changed_terms

// A correction stores its cause in these two columns.
fn Cause.reason_and_fill_id(self) -> (Reason, Int?) {
  match self {
    :cancelled_fill(fill_id) => (:cancelled_fill, fill_id)
    :late_fill(fill_id) => (:late_fill, fill_id)
    :changed_terms => (:changed_terms, none)
  }
}

// A fund with no allocation has 0 shares, at no price, and no charges.
data Correction is Json, Row {
  order_id: Int,
  trade_date: Date,
  fund: Text,
  fill_id: Int?,
  reason: Reason,
  old_shares: Int,
  old_price: PerShare?,
  old_cost: Money,
  old_commission: Money,
  old_fee: Money,
  new_shares: Int,
  new_price: PerShare?,
  new_cost: Money,
  new_commission: Money,
  new_fee: Money,
}

fn correction_for(order: Order, cause: Cause, slot: Slot, change: Change) -> Correction {
  (reason, fill_id) = cause.reason_and_fill_id()
  Correction {
    order_id: order.id.value,
    trade_date: slot.trade_date,
    fund: slot.fund,
    fill_id,
    reason,
    old_shares: change.before?.shares else 0,
    old_price: change.before?.price,
    old_cost: change.before?.cost else 0,
    old_commission: change.before?.commission else 0,
    old_fee: change.before?.fee else 0,
    new_shares: change.after?.shares else 0,
    new_price: change.after?.price,
    new_cost: change.after?.cost else 0,
    new_commission: change.after?.commission else 0,
    new_fee: change.after?.fee else 0,
  }
}

// Call this after any change to an order's fills or terms. `since` is the first day that it can
// have changed. Returns how many corrections it called for.
pub fn reallocate(edit tx: Tx, trader: Trader, order: Order, cause: Cause, since: Date) -> Int {
  changed = allocations.bring_up_to_date(edit tx, trader, order, since)
  needed = changed
    .map((slot, change) => correction_for(order, cause, slot, change))
    .sorted_by(correction => (correction.trade_date, correction.fund[..]))
  tx.insert_all(access.corrections_for(trader), needed)
}

data Listed is Json, Row {
  id: Int,
  correction: format.Flat<Correction>,
  old_net: Money,
  new_net: Money,
  shares_change: Int,
  cost_change: Money,
  net_change: Money,
  made_at: Moment,
}

data Filter is http.Query { order_id: Int? = none, fill_id: Int? = none, fund: Code? = none }

fn list_corrections(_: SignedIn<Text>, query: ListQuery<Filter>) -> Page<Listed> {
  var rows: sql.Rows<Listed> = """
    select *, new_shares - old_shares as shares_change, new_cost - old_cost as cost_change,
      new_net - old_net as net_change
    from (
      select correction.*,
        net_of(block_order.side, old_cost, old_commission, old_fee) as old_net,
        net_of(block_order.side, new_cost, new_commission, new_fee) as new_net
      from {access.corrections()} join {access.orders()} on block_order.id = correction.order_id) netted
    """
  if query.filter.order_id is some(order_id) { rows = rows.where("order_id = {order_id}") }
  if query.filter.fill_id is some(fill_id) { rows = rows.where("fill_id = {fill_id}") }
  if query.filter.fund is some(fund) { rows = rows.where("fund = {fund}") }
  db.page<Listed>(rows, "id", query.page())
}
