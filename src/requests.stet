// Portfolio managers ask for shares on behalf of their funds.
import error
import json { Json }
import sql { Row }
import server/db { Page, Tx }
import server/http { Created, SignedIn }
import server/row
import server/row_ids { Id }
import server/verbs { Verbs }
import ./access { Manager, Requests, Trader }
import ./amounts { Quantity, max_shares }
import ./inputs { Code, Side }
import ./refuse_unknown { BodyOnly, ListQuery, PathOnly }

pub fn add_routes(edit router: http.Router<Text>) {
  router.change("POST /requests", ask)
  router.change("POST /requests/:id/withdraw", withdraw)
  router.change("POST /orders/:order_id/requests/:id/withdraw", withdraw_from_order)
  router.read("GET /requests", list_requests)
}

const max_requests_per_order = 1000

data Request is Json, Row {
  id: Id<Requests>,
  fund: Text,
  symbol: Text,
  side: Side,
  shares: Int,
  order_id: Int?,  // It's none while the request waits for a trader.
  asked_at: Moment,
  asked_by: Int,
  withdrawn_at: Moment?,
}

// It has no time. That comes from the database's clock, so that a request can't be backdated to
// get in on a good fill.
data NewRequest is Json { fund: Code, symbol: Code, side: Side, shares: Quantity }

// The requests that take part in an order, or wait for one. A withdrawn one takes part only if a
// fill turns out to have happened while it stood. One that an earlier build left out of such a fill
// `was_passed_over`, and stays out so that its order's allocations don't change (database.stet).
pub fn taking_part() -> sql.Rows<Requests> {
  access.requests().where("""
    withdrawn_at is null or (not was_passed_over and exists (
      select 1 from {access.fills()}
      where fill.order_id = request.order_id and fill.cancelled_at is null
        and fill.executed_at >= request.asked_at and fill.executed_at < request.withdrawn_at))
    """)
}

// Refuses a change that would make the combined order too large.
pub fn check_order_size(requests: Int, shares: Int) {
  if requests > max_requests_per_order or shares > max_shares {
    fail error.conflict(
      "An order holds at most 1,000 requests and a billion shares.",
      code: "order_full",
    )
  }
}

data Combined is Row { requests: Int, shares: Int }

fn check_order_size_with(edit tx: Tx, new: NewRequest, order_id: Int?) {
  combined = row.required(tx.one<Combined>("""
    select count(*) as requests, coalesce(sum(shares), 0)::bigint as shares from {taking_part()}
    where symbol = {new.symbol} and side = {new.side} and order_id is not distinct from {order_id}
    """))
  check_order_size(combined.requests + 1, combined.shares + new.shares)
}

// A request counts as later than every fill that's already recorded, even if it raced with one or
// the clock has been set back. So asking never changes what has been allocated.
fn time_of_asking(edit tx: Tx, order_id: Int?) -> Moment {
  row.required(tx.one<Moment>("""
    select greatest(now(), max(executed_at) + interval '1 microsecond') from {access.fills()}
    where order_id = {order_id}
    """))
}

// It joins the stock's open order, if there is one.
fn ask(manager: Manager, edit tx: Tx, _: BodyOnly, new: NewRequest) -> Created<Request> {
  fund = tx.one<Text>("select code from {access.funds()} where code = {new.fund}")
  _ = error.check_field("fund", fund, "there's no such fund")

  order_id = tx.one<Int>("""
    select id from {access.orders()}
    where symbol = {new.symbol} and side = {new.side} and closed_at is null
    """)
  check_order_size_with(edit tx, new, order_id)
  asked_at = time_of_asking(edit tx, order_id)
  Created(row.required(tx.execute_one<Request>("""
    insert into {access.own_requests(manager)} (fund, symbol, side, shares, order_id, asked_at, asked_by)
    values ({new.fund}, {new.symbol}, {new.side}, {new.shares}, {order_id}, {asked_at}, {manager.id})
    returning *
    """)))
}

fn withdraw(manager: Manager, edit tx: Tx, id: Int, _: PathOnly) -> Request {
  own = access.own_requests(manager)
  request = error.found(tx.find<Request>(own, id))
  if request.withdrawn_at is not none { return request }
  if request.order_id is not none {
    fail error.conflict("A trader is already working on that request.", code: "in_order")
  }

  mark_withdrawn(edit tx, own, id, manager.id)
}

// This is for traders, since only they know of fills that aren't yet recorded. A request that's
// already in on a fill has to stay, or a fund could walk away from a bad price.
fn withdraw_from_order(
  trader: Trader,
  edit tx: Tx,
  order_id: Int,
  id: Int,
  _: PathOnly,
) -> Request {
  in_order = access.requests_for(trader).where("order_id = {order_id}")
  request = error.found(tx.find<Request>(in_order, id))
  if request.withdrawn_at is not none { return request }

  later_fill = tx.one<Int>("""
    select id from {access.fills()}
    where order_id = {order_id} and executed_at >= {request.asked_at} and cancelled_at is null
    limit 1
    """)
  if later_fill is not none {
    fail error.conflict("The order has had a fill since that request.", code: "has_fills")
  }

  mark_withdrawn(edit tx, in_order, id, trader.id)
}

fn mark_withdrawn(
  edit tx: Tx,
  rows: sql.Writable<Requests, sql.Everyone>,
  id: Int,
  account_id: Int,
) -> Request {
  row.required(tx.execute_one<Request>("""
    update {rows} set withdrawn_at = now(), withdrawn_by = {account_id} where id = {id} returning *
    """))
}

data Filter is http.Query { fund: Code? = none, symbol: Code? = none, order_id: Int? = none }

fn list_requests(_: SignedIn<Text>, query: ListQuery<Filter>) -> Page<Request> {
  var rows = access.requests()
  if query.filter.fund is some(fund) { rows = rows.where("fund = {fund}") }
  if query.filter.symbol is some(symbol) { rows = rows.where("symbol = {symbol}") }
  if query.filter.order_id is some(order_id) { rows = rows.where("order_id = {order_id}") }
  db.page<Request>(rows, "id", query.page())
}
