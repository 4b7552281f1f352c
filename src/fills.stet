// Traders record the pieces in which an order fills, and those that the broker takes back.
import error
import format { Flat }
import json { Json }
import sql { Row }
import time { Date }
import server/db { Page, Tx }
import server/http { Created, SignedIn }
import server/row
import server/row_ids { Id }
import server/verbs { Verbs }
import ./access { Fills, Trader }
import ./allocations
import ./amounts { Price, Quantity }
import ./calculation { NoRoom }
import ./corrections { Cause }
import ./inputs { Reference }
import ./orders { Order }
import ./refusals
import ./refuse_unknown { BodyOnly, ListQuery, PathOnly }

pub fn add_routes(edit router: http.Router<Text>) {
  router.with(allocations.replay_limits, group => {
    group.change("POST /orders/:id/fills", record)
    group.change("POST /fills/:id/cancel", cancel)
  })

  router.query("GET /orders/:id/fills", list_fills)
}

const max_fills_per_order = 50_000

data Fill is Json, Row {
  id: Id<Fills>,
  order_id: Int,
  reference: Text,
  shares: Int,
  price: Price,
  executed_at: Moment,
  trade_date: Date,
  recorded_at: Moment,
  recorded_by: Int,
  cancelled_at: Moment?,
}

// A fill, and the number of corrections that it has just called for.
data Outcome is Json { fill: Flat<Fill>, corrections: Int }

// The time has no default, since a fill that's recorded late would then go to later requests.
data NewFill is Json { reference: Reference, shares: Quantity, price: Price, executed_at: Moment }

data Bounds is Row { now: Moment, first_asked_at: Moment?, fills: Int }

fn check_time_and_count(edit tx: Tx, order: Order, executed_at: Moment) {
  bounds = row.required(tx.one<Bounds>("""
    select now(),
      (select min(asked_at) from {access.requests()} where order_id = {order.id}) as first_asked_at,
      (select count(*) from {access.fills()} where order_id = {order.id}) as fills
    """))

  if executed_at > bounds.now {
    fail error.bad_request("executed_at is in the future.", code: "in_future")
  }

  if order.closed_at is some(closed_at) and executed_at > closed_at {
    fail error.conflict("The order had been closed by then.", code: "closed")
  }

  first_asked_at = bounds.first_asked_at else fail refusals.overfilled()
  if executed_at < first_asked_at { fail refusals.overfilled() }
  if bounds.fills >= max_fills_per_order {
    fail error.conflict("An order holds at most 50,000 fills.", code: "order_full")
  }
}

fn record(trader: Trader, edit tx: Tx, id: Int, _: BodyOnly, new: NewFill) -> Created<Outcome> {
  order = orders.get(edit tx, id)
  check_time_and_count(edit tx, order, new.executed_at)

  trade_date = order.trade_date_at(new.executed_at)
  tx.execute("""
    insert into {access.days_for(trader)} (order_id, trade_date) values ({id}, {trade_date})
    on conflict do nothing
    """)
  fill = tx.execute_one<Fill>("""
    insert into {access.fills_for(trader)} (order_id, reference, shares, price, executed_at, trade_date, recorded_by)
    values ({id}, {new.reference}, {new.shares}, {new.price}, {new.executed_at}, {trade_date}, {trader.id})
    on conflict (order_id, reference) do nothing returning *
    """)
    else fail error.conflict("The order has a fill with that reference.", code: "already_recorded")

  // This also refuses a fill that can't be allocated, without waiting for the end of its day.
  cause = Cause.late_fill(fill.id.value)
  count = corrections.reallocate(edit tx, trader, order, cause, since: trade_date) catch NoRoom(_) {
    fail refusals.overfilled()
  }

  Created(Outcome { fill: Flat(fill), corrections: count })
}

// The order is allocated again as if the fill had never happened, even if it has been closed.
fn cancel(trader: Trader, edit tx: Tx, id: Int, _: PathOnly) -> Outcome {
  if error.found(tx.find<Fill>(access.fills(), id)).cancelled_at is not none {
    fail error.conflict("That fill is already cancelled.", code: "already_cancelled")
  }

  fill = row.required(tx.execute_one<Fill>("""
    update {access.fills_for(trader)} set cancelled_at = now(), cancelled_by = {trader.id}
    where id = {id} returning *
    """))
  order = orders.get(edit tx, fill.order_id)
  (cause, since) = (Cause.cancelled_fill(id), fill.trade_date)
  count = corrections.reallocate(edit tx, trader, order, cause, since) catch NoRoom(no_room) {
    fail refusals.no_room_to_cancel(no_room.trade_date)
  }

  Outcome { fill: Flat(fill), corrections: count }
}

data Filter is http.Query { trade_date: Date? = none }

fn list_fills(_: SignedIn<Text>, edit tx: Tx, id: Int, query: ListQuery<Filter>) -> Page<Fill> {
  var rows = access.fills().where("order_id = {orders.get(edit tx, id).id}")
  if query.filter.trade_date is some(trade_date) { rows = rows.where("trade_date = {trade_date}") }
  tx.page<Fill>(rows, "executed_at, id", query.page())
}
