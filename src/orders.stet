// A trader combines the requests for a stock into one order with a broker.
import error
import format { Flat }
import json { Json }
import sql { Row }
import time { Date }
import tzdata
import server/db { Page, Tx }
import server/http { Created, SignedIn }
import server/row_ids { Id }
import server/verbs { Verbs }
import ./access { Orders, Trader }
import ./amounts { Quantity }
import ./charges { Terms }
import ./inputs { Code, Side }
import ./refuse_unknown { BodyOnly, ListQuery, PathOnly }

pub fn add_routes(edit router: http.Router<Text>) {
  router.change("POST /orders", place)
  router.change("POST /orders/:id/close", close)
  router.query("GET /orders/:id", show_order)
  router.read("GET /orders", list_orders)
}

pub data Order {
  id: Id<Orders>,
  symbol: Text,
  side: Side,
  broker: Text,
  lot_size: Quantity,
  time_zone: Text,  // The market's, which says what day a fill belongs to.
  terms: Flat<Terms>,
  terms_changed_at: Moment?,
  terms_changed_by: Int?,
  placed_at: Moment,
  closed_at: Moment?,
  requested: Int,
  filled: Int,
  allocated: Int,
  allocated_through: Date?,
}

Order is Json
pub Order is Row

pub fn Order.trade_date_at(self, moment: Moment) -> Date {
  market = tzdata.load(@time_zone) else panic("the zone was found when the order was placed")
  market.to_local(moment).date
}

pub fn Order.has_allocated(self, trade_date: Date) -> Bool {
  @allocated_through is some(last) and trade_date <= last
}

fn with_totals() -> sql.Rows<Order> {
  """
    select block_order.*,
      (select coalesce(sum(shares), 0)::bigint from {access.requests()}
        where order_id = block_order.id and withdrawn_at is null) as requested,
      (select coalesce(sum(shares), 0)::bigint from {access.fills()}
        where order_id = block_order.id and cancelled_at is null) as filled,
      (select coalesce(sum(shares), 0)::bigint from {access.allocations()}
        where order_id = block_order.id) as allocated
    from {access.orders()}
    """
}

// Fails with 404 if there's no such order.
pub fn get(edit tx: Tx, id: Int) -> Order { error.found(tx.find<Order>(with_totals(), id)) }

data NewOrder is Json {
  symbol: Code,
  side: Side,
  broker: Code,
  lot_size: Quantity,
  time_zone: Text = "UTC",
  terms: Flat<Terms>,
}

fn place(trader: Trader, edit tx: Tx, _: BodyOnly, new: NewOrder) -> Created<Order> {
  _ = error.check_field("time_zone", tzdata.load(new.time_zone), "isn't a time zone's name")
  terms = new.terms.value
  id = tx.execute_one<Int>("""
    insert into {access.orders_for(trader)} (symbol, side, broker, lot_size, time_zone, placed_at, placed_by,
      commission_per_share, minimum_commission, fee_per_million)
    values ({new.symbol}, {new.side}, {new.broker}, {new.lot_size}, {new.time_zone}, now(), {trader.id},
      {terms.commission_per_share}, {terms.minimum_commission}, {terms.fee_per_million})
    on conflict (symbol, side) where closed_at is null do nothing returning id
    """)
    else fail error.conflict("That stock already has an open order.", code: "already_open")

  // The withdrawn ones join too, since the order may have been phoned in while they stood. One
  // that `was_passed_over` waited for an earlier build's order, so it doesn't (database.stet).
  tx.execute("""
    update {access.requests_for(trader)} set order_id = {id}
    where symbol = {new.symbol} and side = {new.side} and order_id is null and not was_passed_over
    """)
  Created(get(edit tx, id))
}

// Whatever is unfilled stays so, and later requests wait for the next order.
fn close(trader: Trader, edit tx: Tx, id: Int, _: PathOnly) -> Order {
  tx.execute("""
    update {access.orders_for(trader)} set closed_at = now(), closed_by = {trader.id}
    where id = {id} and closed_at is null
    """)
  get(edit tx, id)
}

fn show_order(_: SignedIn<Text>, edit tx: Tx, id: Int, _: PathOnly) -> Order { get(edit tx, id) }

data Filter is http.Query { symbol: Code? = none, open: Bool? = none }

fn list_orders(_: SignedIn<Text>, query: ListQuery<Filter>) -> Page<Order> {
  var rows = with_totals()
  if query.filter.symbol is some(symbol) { rows = rows.where("symbol = {symbol}") }
  if query.filter.open is some(open) { rows = rows.where("(closed_at is null) = {open}") }
  db.page<Order>(rows, "id", query.page())
}
