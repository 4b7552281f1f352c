// The report of requests that haven't had all of their shares.
import json { Json }
import sql { Row }
import server/db { Page }
import server/http { SignedIn }
import server/verbs { Verbs }
import ./access
import ./inputs { Code, Side }
import ./refuse_unknown { ListQuery }

pub fn add_routes(edit router: http.Router<Text>) {
  router.read("GET /reports/unfilled", list_unfilled)
}

// A request waits for an order, is being worked in an open one, or was left when its order closed.
// While a closed order has fills to allocate, its requests may still get shares.
type Status = waiting | working | unallocated | closed
Status is Json
Status is Row

data Unfilled is Json, Row {
  request_id: Int,
  fund: Text,
  symbol: Text,
  side: Side,
  order_id: Int?,
  status: Status,
  asked_at: Moment,
  shares: Int,
  allocated: Int,
  unfilled: Int,
}

// Shares are allocated to a fund, and count toward its oldest request first.
//
// Two conditions are only for speed. That on the order's `stage` rules requests out before their
// allocations are added up, and the first on `missing.count` does before their fills are looked up.
fn unfilled_requests(wanted: Status?) -> sql.Rows<Unfilled> {
  stage: Status? = if wanted is some(:unallocated) { :closed } else { wanted }
  rows: sql.Rows<Unfilled> = """
    with queued as not materialized (
      select request.*, block_order.allocated_through,
        case when order_id is null then 'waiting'
          when block_order.closed_at is null then 'working'
          else 'closed' end as stage,
        sum(shares) over (partition by order_id, fund, request.symbol order by asked_at, request.id) as asked_so_far
      from {access.requests()} left join {access.orders()} on block_order.id = order_id
      where withdrawn_at is null)
    select id as request_id, fund, symbol, side, order_id, asked_at, shares,
      case when stage = 'closed' and missing.count > 0 and exists (
          select 1 from {access.fills()}
          where fill.order_id = queued.order_id and fill.cancelled_at is null
            and fill.trade_date > coalesce(queued.allocated_through, '-infinity'))
        then 'unallocated' else stage end as status,
      shares - missing.count as allocated, missing.count as unfilled
    from queued, lateral (
      select least(queued.shares, queued.asked_so_far - coalesce(sum(allocation.shares), 0))::bigint as count
      from {access.allocations()}
      where allocation.order_id = queued.order_id and allocation.fund = queued.fund) missing
    where missing.count > 0 and ({stage}::text is null or stage = {stage})
    """
  if wanted is some(status) { rows.where("status = {status}") } else { rows }
}

data Filter is http.Query {
  fund: Code? = none,
  symbol: Code? = none,
  order_id: Int? = none,
  status: Status? = none,
}

fn list_unfilled(_: SignedIn<Text>, query: ListQuery<Filter>) -> Page<Unfilled> {
  var rows = unfilled_requests(query.filter.status)
  if query.filter.fund is some(fund) { rows = rows.where("fund = {fund}") }
  if query.filter.symbol is some(symbol) { rows = rows.where("symbol = {symbol}") }
  if query.filter.order_id is some(order_id) { rows = rows.where("order_id = {order_id}") }
  db.page<Unfilled>(rows, "request_id", query.page())
}
