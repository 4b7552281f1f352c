// A trader allocates an order's fills once a day is done. From then on that day's allocations are
// kept in step with its fills.
import error
import format { Flat }
import json { Json }
import sql { Row }
import time { Date }
import server/db { Page, Tx }
import server/http { SignedIn }
import server/row
import server/verbs { Verbs }
import ./access { Allocations, Trader }
import ./amounts { Money, PerShare }
import ./calculation { NoRoom }
import ./changes { Change, Slot }
import ./inputs { Code }
import ./ledger { Allocation }
import ./orders { Order }
import ./refusals
import ./refuse_unknown { BodyOnly, ListQuery }
import ./replay

// For the routes that bring an order's allocations up to date. They're enough for one with 1,000
// funds a day for two years.
pub const replay_limits = http.Options { cpu: 20s, memory: 1 << 30, time_limit: 5m }

pub fn add_routes(edit router: http.Router<Text>) {
  router.with(replay_limits, group => group.change("POST /orders/:id/allocate", allocate))
  router.read("GET /allocations", list_allocations)
}

data Stored is Json, Row {
  order_id: Int,
  trade_date: Date,
  fund: Text,
  shares: Int,
  price: PerShare,
  cost: Money,
  commission: Money,
  fee: Money,
}

pub data Listed { allocation: Flat<Stored>, net: Money }
pub Listed is Json
pub Listed is Row

pub fn with_nets(rows: sql.Rows<Allocations>) -> sql.Rows<Listed> {
  """
    select allocation.*, net_of(block_order.side, cost, commission, fee) as net
    from {rows} join {access.orders()} on block_order.id = allocation.order_id
    """
}

fn load(edit tx: Tx, order_id: Int, since: Date) -> Map<Slot, Allocation> {
  rows = tx.all<Stored>("""
    select * from {access.allocations()} where order_id = {order_id} and trade_date >= {since}
    order by trade_date, fund
    """)
  Map.of(
    rows,
    stored => (
      Slot { trade_date: stored.trade_date, fund: stored.fund },
      Allocation {
        shares: stored.shares,
        price: stored.price,
        cost: stored.cost,
        commission: stored.commission,
        fee: stored.fee,
      },
    ),
  )
}

fn save(edit tx: Tx, trader: Trader, order_id: Int, changed: Map<Slot, Change>) {
  var kept = List<Stored>(), dropped = List<Slot>()
  for slot, change in changed {
    match change.after {
      some(Allocation { shares, price, cost, commission, fee }) => kept.push(Stored {
        order_id,
        trade_date: slot.trade_date,
        fund: slot.fund,
        shares,
        price,
        cost,
        commission,
        fee,
      })
      none => dropped.push(slot)
    }
  }

  rows = access.allocations_for(trader)
  (dates, funds) = (dropped.map(slot => slot.trade_date), dropped.map(slot => slot.fund))
  tx.execute("""
    delete from {rows} where order_id = {order_id}
      and (trade_date, fund) in (select * from unnest({dates}::date[], {funds}::text[]))
    """)
  _ = tx.insert_all(rows, kept, on_conflict: """
    (order_id, trade_date, fund)
    do update set shares = excluded.shares, price = excluded.price, cost = excluded.cost,
      commission = excluded.commission, fee = excluded.fee
    """)
}

// Makes the allocated days from `since` on agree with the fills, and returns what that changed.
pub fn bring_up_to_date(
  edit tx: Tx,
  trader: Trader,
  order: Order,
  since: Date,
) -> Map<Slot, Change> {
  right = replay.allocations(edit tx, order, since)
  changed = changes.between(load(edit tx, order.id.value, since), right)
  if not changed.is_empty() { save(edit tx, trader, order.id.value, changed) }
  changed
}

data Days is Json { through: Date }

// Days that are already allocated are left as they are.
fn allocate(trader: Trader, edit tx: Tx, id: Int, _: BodyOnly, days: Days) -> Order {
  order = orders.get(edit tx, id)
  if days.through > order.trade_date_at(row.required(tx.one<Moment>("select now()"))) {
    fail error.bad_request("That day hasn't begun.", code: "in_future")
  }

  if order.has_allocated(days.through) { return order }
  tx.must_change(
    "update {access.orders_for(trader)} set allocated_through = {days.through} where id = {id}"
  )

  first_new_day = tx.one<Date>("""
    select trade_date from {access.fills()}
    where order_id = {id} and trade_date > coalesce({order.allocated_through}::date, '-infinity')
    order by trade_date limit 1
    """)
  if first_new_day is some(since) {
    _ = bring_up_to_date(
      edit tx,
      trader,
      Order { ..order, allocated_through: days.through },
      since,
    ) catch NoRoom(_) {
      fail refusals.overfilled()
    }
  }

  orders.get(edit tx, id)
}

data Filter is http.Query { order_id: Int? = none, fund: Code? = none, trade_date: Date? = none }

fn list_allocations(_: SignedIn<Text>, query: ListQuery<Filter>) -> Page<Listed> {
  var rows = access.allocations()
  if query.filter.order_id is some(order_id) { rows = rows.where("order_id = {order_id}") }
  if query.filter.fund is some(fund) { rows = rows.where("fund = {fund}") }
  if query.filter.trade_date is some(trade_date) { rows = rows.where("trade_date = {trade_date}") }
  db.page<Listed>(with_nets(rows), "order_id, trade_date, fund", query.page())
}
