// The report of requests that haven't had all of their shares.
import json { Json }
import sql { Row }
import server/db { Page }
import server/http { SignedIn }
import server/verbs { Verbs }
import ./access
import ./extras { QueryOnly }
import ./inputs { Code, Paging, Side }

pub fn add_routes(edit router: http.Router<Text>) {
  router.read("GET /reports/unfilled", list_unfilled)
}

// A request waits for an order, is being worked in an open one, or was left when its order closed.
type Status = waiting | working | closed
Status is Json
Status is Row

data Unfilled is Json, Row {
  request_id: Int,
  fund: Text,
  symbol: Text,
  side: Side,
  order_id: Int?,
  status: Status,
  asked_at: Moment,
  shares: Int,
  allocated: Int,
  unfilled: Int,
}

// Shares are allocated to a fund, and count toward its oldest request first.
fn unfilled_requests() -> sql.Rows<Unfilled> {
  """
    with queued as not materialized (
      select request.*,
        case when order_id is null then 'waiting'
          when block_order.closed_at is null then 'working'
          else 'closed' end as status,
        sum(shares) over (partition by order_id, fund, request.symbol order by asked_at, request.id) as asked_so_far
      from {access.requests()} left join {access.orders()} on block_order.id = order_id
      where withdrawn_at is null)
    select id as request_id, fund, symbol, side, order_id, status, asked_at, shares,
      shares - missing.count as allocated, missing.count as unfilled
    from queued, lateral (
      select least(queued.shares, queued.asked_so_far - coalesce(sum(allocation.shares), 0))::bigint as count
      from {access.allocations()}
      where allocation.order_id = queued.order_id and allocation.fund = queued.fund) missing
    where missing.count > 0
    """
}

data Filter is http.Query {
  fund: Code? = none,
  symbol: Code? = none,
  order_id: Int? = none,
  status: Status? = none,
}

fn list_unfilled(
  _: SignedIn<Text>,
  _: QueryOnly<Filter>,
  filter: Filter,
  paging: Paging,
) -> Page<Unfilled> {
  var rows = unfilled_requests()
  if filter.fund is some(fund) { rows = rows.where("fund = {fund}") }
  if filter.symbol is some(symbol) { rows = rows.where("symbol = {symbol}") }
  if filter.order_id is some(order_id) { rows = rows.where("order_id = {order_id}") }
  if filter.status is some(status) { rows = rows.where("status = {status}") }
  db.page<Unfilled>(rows, "request_id", paging.page())
}
