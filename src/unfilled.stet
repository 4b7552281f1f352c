// The report of requests that haven't had all of their shares.
import json { Json }
import sql { Row }
import server/db { Page }
import server/http { SignedIn }
import server/verbs { Verbs }
import ./access
import ./inputs { Code, Side }
import ./refuse_unknown { ListQuery }

pub fn add_routes(edit router: http.Router<Text>) {
  router.read("GET /reports/unfilled", list_unfilled)
}

// A request waits for an order, is being worked in an open one, or was left when its order closed.
// While a closed order has fills to allocate, its requests may still get shares.
type Status = waiting | working | unallocated | closed
Status is Json
Status is Row

data Unfilled is Json, Row {
  request_id: Int,
  fund: Text,
  symbol: Text,
  side: Side,
  order_id: Int?,
  status: Status,
  asked_at: Moment,
  shares: Int,
  allocated: Int,
  unfilled: Int,
}

type HasStatus {}

// Says which rows of `unfilled_requests` have a status. It's used both to show one and to filter.
fn has_status(status: Status) -> sql.Fragment<HasStatus> {
  match status {
    :waiting => "queued.order_id is null"
    :working => "queued.order_id is not null and queued.closed_at is null"
    :unallocated => "queued.closed_at is not null and pending.may_get_more"
    :closed => "queued.closed_at is not null and not pending.may_get_more"
  }
}

// This is true of every row, but Postgres expects it of 1 in 200. Postgres prices a request's
// lookups as if each went to disk, so it would otherwise think the report worth compiling (JIT),
// which can take longer than running it, at every call. Turning `jit` off needs a transaction,
// whose round trips would slow the report on one order or stock.
const discourage_compiling: Sql = "queued.id + 0 = queued.id"

// A `true` or a `false` in the statement's text, so that no plan has to allow for the other.
type Constant {}

// Shares are allocated to a fund, and count toward its oldest request first.
//
// Three more choices are for speed, and test/unfilled_filters.py checks them.
// - The status is filtered in here, so that Postgres can rule requests out before any lookup.
// - Few orders have a day that isn't allocated. So when `unallocated` is wanted, `having` looks for
//   one before the allocations are added up.
// - Looking up an order's fills may read them all. So that's only done for a request that's short,
//   and `offset 0` keeps Postgres from doing it sooner, or twice.
fn unfilled_requests(wanted: Status?) -> sql.Rows<Unfilled> {
  is_wanted: sql.Fragment<HasStatus> = if wanted is some(status) {
    has_status(status)
  } else {
    "true"
  }

  keeps_allocated_orders: sql.Fragment<Constant> = if wanted is some(:unallocated) {
    "false"
  } else {
    "true"
  }

  """
    with queued as not materialized (
      select request.*, block_order.closed_at, block_order.allocated_through,
        sum(shares) over (partition by order_id, fund, request.symbol order by asked_at, request.id) as asked_so_far
      from {access.requests()} left join {access.orders()} on block_order.id = order_id
      where withdrawn_at is null)
    select id as request_id, fund, symbol, side, order_id, asked_at, shares,
      case when {has_status(:waiting)} then 'waiting'
        when {has_status(:working)} then 'working'
        when {has_status(:unallocated)} then 'unallocated'
        else 'closed' end as status,
      shares - missing.count as allocated, missing.count as unfilled
    from queued, lateral (
      select least(queued.shares, queued.asked_so_far - coalesce(sum(allocation.shares), 0))::bigint as count
      from {access.allocations()}
      where allocation.order_id = queued.order_id and allocation.fund = queued.fund
      having ({keeps_allocated_orders} or exists (
        select 1 from {access.days()}
        where trading_day.order_id = queued.order_id
          and trading_day.trade_date > coalesce(queued.allocated_through, '-infinity')))) missing,
    lateral (
      select missing.count > 0 and queued.closed_at is not null and exists (
        select 1 from {access.fills()}
        where fill.order_id = queued.order_id and fill.cancelled_at is null
          and fill.trade_date > coalesce(queued.allocated_through, '-infinity')) as may_get_more
      offset 0) pending
    where missing.count > 0 and {is_wanted} and {discourage_compiling}
    """
}

data Filter is http.Query {
  fund: Code? = none,
  symbol: Code? = none,
  order_id: Int? = none,
  status: Status? = none,
}

fn list_unfilled(_: SignedIn<Text>, query: ListQuery<Filter>) -> Page<Unfilled> {
  var rows = unfilled_requests(query.filter.status)
  if query.filter.fund is some(fund) { rows = rows.where("fund = {fund}") }
  if query.filter.symbol is some(symbol) { rows = rows.where("symbol = {symbol}") }
  if query.filter.order_id is some(order_id) { rows = rows.where("order_id = {order_id}") }
  db.page<Unfilled>(rows, "request_id", query.page())
}
