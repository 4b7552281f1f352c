// Compares confirmations with allocations. No verdict is stored, so a confirmation that used to
// agree is reported as soon as a correction changes its allocation, and a tolerance applies at
// once.
import format { Flat }
import json { Json }
import sql { Row }
import time { Date }
import server/db { Page }
import server/http { SignedIn }
import server/verbs { Verbs }
import ./access
import ./allocations
import ./amounts { Money, PerShare }
import ./confirmations { Confirmation }
import ./refuse_unknown { ListQuery }

pub fn add_routes(edit router: http.Router<Text>) {
  router.read("GET /reports/disagreements", list_disagreements)
  router.read("GET /reports/tolerated", list_tolerated)
  router.read("GET /reports/unconfirmed", list_unconfirmed)
}

// From `broker` on, these name a field that differs from the order's or the allocation's. From
// `price` on, it has to be out by more than the tolerance.
type Problem =
  | no_allocation
  | duplicate
  | broker
  | symbol
  | side
  | shares
  | price
  | cost
  | commission
  | fee
  | net

Problem is Json
Problem is Row

data Comparison is Json, Row {
  id: Int,
  confirmation: Flat<Confirmation>,
  allocated_shares: Int?,
  allocated_price: PerShare?,
  allocated_cost: Money?,
  allocated_commission: Money?,
  allocated_fee: Money?,
  allocated_net: Money?,
}

data Disagreement is Json, Row { comparison: Flat<Comparison>, problems: List<Problem> }
data Tolerated is Json, Row { comparison: Flat<Comparison>, net_difference: Money }

data Filter is http.Query { order_id: Int? = none, trade_date: Date? = none }

// The confirmations in force, including those with no problems.
fn compared(filter: Filter) -> sql.Rows<Disagreement> {
  var rows: sql.Rows<Disagreement> = """
    select said.*,
      allocation.shares as allocated_shares,
      allocation.price as allocated_price,
      allocation.cost as allocated_cost,
      allocation.commission as allocated_commission,
      allocation.fee as allocated_fee,
      due.net as allocated_net,
      array_remove(array[
        case when allocation.fund is null then 'no_allocation' end,
        case when said.copies > 1 then 'duplicate' end,
        case when said.broker <> block_order.broker then 'broker' end,
        case when said.symbol <> block_order.symbol then 'symbol' end,
        case when said.side <> block_order.side then 'side' end,
        case when said.shares <> allocation.shares then 'shares' end,
        case when is_out.price then 'price' end,
        case when is_out.cost then 'cost' end,
        case when is_out.commission then 'commission' end,
        case when is_out.fee then 'fee' end,
        case when is_out.net and not (is_out.cost or is_out.commission or is_out.fee) then 'net' end
      ], null) as problems
    from (
      select *, count(*) over (partition by order_id, trade_date, fund) as copies
      from {confirmations.versions()} where voided_at is null) said
    left join {access.orders()} on block_order.id = said.order_id
    left join {access.allocations()} on allocation.order_id = said.order_id
      and allocation.trade_date = said.trade_date and allocation.fund = said.fund
    left join {access.tolerances()} on tolerance.broker = block_order.broker
    cross join lateral (
      select net_of(block_order.side, allocation.cost, allocation.commission, allocation.fee) as net,
        coalesce(tolerance.amount, 0) as leeway) due
    cross join lateral (
      select abs(said.price - allocation.price) * allocation.shares > due.leeway as price,
        abs(said.cost - allocation.cost) > due.leeway as cost,
        abs(said.commission - allocation.commission) > due.leeway as commission,
        abs(said.fee - allocation.fee) > due.leeway as fee,
        abs(said.net - due.net) > due.leeway as net) is_out
    """
  if filter.order_id is some(order_id) { rows = rows.where("order_id = {order_id}") }
  if filter.trade_date is some(trade_date) { rows = rows.where("trade_date = {trade_date}") }
  rows
}

fn list_disagreements(_: SignedIn<Text>, query: ListQuery<Filter>) -> Page<Disagreement> {
  rows = compared(query.filter).where("cardinality(problems) > 0")
  db.page<Disagreement>(rows, "id", query.page())
}

// The differences that are too small to be a problem, but still have to be booked.
fn list_tolerated(_: SignedIn<Text>, query: ListQuery<Filter>) -> Page<Tolerated> {
  rows: sql.Rows<Tolerated> = """
    select *, net - allocated_net as net_difference from {compared(query.filter)}
    where cardinality(problems) = 0 and (price, cost, commission, fee, net)
      <> (allocated_price, allocated_cost, allocated_commission, allocated_fee, allocated_net)
    """
  db.page<Tolerated>(rows, "id", query.page())
}

// The allocations that the broker has said nothing about.
fn list_unconfirmed(_: SignedIn<Text>, query: ListQuery<Filter>) -> Page<allocations.Listed> {
  var rows = access.allocations().where("""
    not exists (
      select 1 from {access.confirmations()} said
      where said.order_id = allocation.order_id and said.trade_date = allocation.trade_date
        and said.fund = allocation.fund and said.voided_at is null)
    """)
  if query.filter.order_id is some(order_id) { rows = rows.where("order_id = {order_id}") }
  if query.filter.trade_date is some(trade_date) { rows = rows.where("trade_date = {trade_date}") }
  db.page<allocations.Listed>(
    allocations.with_nets(rows),
    "order_id, trade_date, fund",
    query.page(),
  )
}
