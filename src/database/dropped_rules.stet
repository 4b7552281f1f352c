// None of these rules is in force. They're kept because a migration that has run can't be removed,
// and a later one drops each.
part of database

// `changes_match_corrections` took the place of these two.
const changed_with_correction = db_rules.on_update(
  "changed_with_correction",
  "allocation",
  """
    exists (select 1 from correction c
      where c.order_id = old.order_id and c.trade_date = old.trade_date and c.fund = old.fund
        and (c.old_shares, c.old_price, c.old_cost) = (old.shares, old.price, old.cost)
        and (c.new_shares, c.new_price, c.new_cost) = (new.shares, new.price, new.cost))
    """,
)

const dropped_with_correction = db_rules.on_delete(
  "dropped_with_correction",
  "allocation",
  """
    exists (select 1 from correction c
      where c.order_id = old.order_id and c.trade_date = old.trade_date and c.fund = old.fund
        and (c.old_shares, c.old_price, c.old_cost) = (old.shares, old.price, old.cost)
        and c.new_shares = 0)
    """,
)

// `shares_were_asked_for_in_time` took its place. This one gave a withdrawn request no shares.
const shares_were_asked_for = db_rules.always(
  "shares_were_asked_for",
  "block_order",
  """
    block_order.allocated_through is null or not exists (
      with asks as (
        select r.id, r.fund, r.shares, r.asked_at,
          sum(r.shares) over (partition by r.fund) as fund_asked,
          sum(r.shares) over (partition by r.fund order by r.asked_at, r.id) - r.shares as ahead
        from request r
        where r.order_id = block_order.id and r.withdrawn_at is null
          and (r.symbol, r.side) = (block_order.symbol, block_order.side)),
      events as (
        select q.id, q.asked_at as moment, 'infinity'::date as trade_date, 0 as filled from asks q
        union all
        select null, min(f.executed_at), f.trade_date, sum(f.shares) from fill f
        where f.order_id = block_order.id and f.cancelled_at is null
        group by f.trade_date,
          width_bucket(f.executed_at, (select array_agg(q.asked_at order by q.asked_at) from asks q))),
      dated as (
        select e.id, e.moment, e.filled, min(e.trade_date) over (order by e.moment desc) as first_day
        from events e),
      held as (
        select q.id, sum(a.shares) > coalesce(q.fund_asked, 0) as is_too_many,
          sum(a.shares) filter (where a.trade_date < d.first_day) > q.ahead as is_too_early,
          least(greatest(sum(a.shares) filter (where a.trade_date <= d.first_day) - q.ahead, 0), q.shares) as taken
        from asks q
          full join (select d.id, d.first_day from dated d where d.id is not null) d on d.id = q.id
          full join (select a.fund, a.trade_date, a.shares from allocation a where a.order_id = block_order.id) a
            on a.fund = q.fund
        group by q.id, q.shares, q.fund_asked, q.ahead),
      checked as (
        select h.is_too_many, h.is_too_early,
          sum(d.filled - coalesce(h.taken, 0)) over (partition by d.first_day order by d.moment desc) as spare
        from dated d full join held h on h.id = d.id)
      select 1 from checked c where c.is_too_many or c.is_too_early or c.spare < 0)
    """,
).ignorable()
