// The database as it is today: its tables, and the rules that it checks at every commit, whatever
// wrote the rows. Each rule here is in force, and is one of the migrations, so it can't be edited.
// database/migrations.stet has their order, and the tables' columns and constraints.
//
//   account        A person, with a role and the hash of a token.
//   fund           A fund and its manager.
//   request        Shares that a fund has asked for. It has an `order_id` once it joins an order.
//   block_order    A combined order and its terms. Its days up to `allocated_through` are allocated.
//   trading_day    A day on which an order has had a fill. The rules about days are on this table.
//   fill           A piece of an order. It's standing unless it has a `cancelled_at`.
//   allocation     What a fund has from an order on a day. The function `net_of` gives its net.
//   correction     What an allocation was and what it became, because of a fill or new terms.
//   change_tally   Matches each transaction's changes to allocations with its corrections.
//   confirmation   A version of what a broker says. It's in force unless it has a `voided_at`.
//   tolerance      How far a broker's figures may be out.
//
// Besides the rules below, these constraints are in force:
//
//   one_open_order     A stock has one open order for each side.
//   recorded_once      A fill's reference is used once in an order.
//   loaded_once        A broker's reference has one confirmation in force.
//   names_its_fill     A correction has a fill, unless it's for new terms.
//   token_is_setting   The first admin has no stored token.
//
// A request `was_passed_over` if it's withdrawn, and an earlier build left it out of something that
// it would have a part in today. It stays out, so that an upgrade changes nobody's shares. No route
// sets that column. Two migrations did:
// - `mark_passed_over`, for a request that was left out of a fill from while it stood.
//   `requests.taking_part` leaves it out of all of its order's fills.
// - `mark_left_behind`, for one that was left out of the order that it had waited for.
//   `orders.place` gives it to no later order.
part database/migrations, database/dropped_rules

import server/db
import server/db_rules
import server/idempotency_sql

// ## An allocated day agrees with its fills and its order's terms

// An allocated day's shares and costs are those of its standing fills. Any other day has none.
const day_adds_up = db_rules.always(
  "day_adds_up",
  "trading_day",
  """
    (select array[coalesce(sum(a.shares), 0), coalesce(sum(a.cost), 0)]
      from allocation a
      where a.order_id = trading_day.order_id and a.trade_date = trading_day.trade_date)
    = (select array[coalesce(sum(f.shares), 0), round(coalesce(sum(f.shares * f.price), 0), 2)]
      from fill f
      where f.order_id = trading_day.order_id and f.trade_date = trading_day.trade_date
        and f.cancelled_at is null
        and f.trade_date <= (select o.allocated_through from block_order o where o.id = trading_day.order_id))
    """,
)

// Every fund has the day's average price, to the nearest millionth, and a cost that's within a
// cent of its shares' part of the day's. Both are multiplied out, so that nothing is rounded.
const day_has_one_price = db_rules.always(
  "day_has_one_price",
  "trading_day",
  """
    (select not exists (select 1 from allocation a
        where a.order_id = trading_day.order_id and a.trade_date = trading_day.trade_date
          and not (2 * (a.price * filled.shares - filled.value) > -0.000001 * filled.shares
            and 2 * (a.price * filled.shares - filled.value) <= 0.000001 * filled.shares
            and abs(a.cost * filled.shares - round(filled.value, 2) * a.shares) < 0.01 * filled.shares))
      from (select sum(f.shares) as shares, sum(f.shares * f.price) as value
        from fill f
        where f.order_id = trading_day.order_id and f.trade_date = trading_day.trade_date
          and f.cancelled_at is null) filled)
    """,
).ignorable()

// A day's commissions and fees are what the order's terms give, and each fund's are within a
// cent of its shares' part. By day_adds_up, the day's shares and cost are those of its standing
// fills.
const day_is_charged = db_rules.always(
  "day_is_charged",
  "trading_day",
  """
    not exists (
      select 1
      from block_order o,
        (select a.shares, a.commission, a.fee,
          sum(a.shares) over () as day_shares, sum(a.cost) over () as day_cost,
          sum(a.commission) over () as day_commission, sum(a.fee) over () as day_fee
        from allocation a
        where a.order_id = trading_day.order_id and a.trade_date = trading_day.trade_date) p
      where o.id = trading_day.order_id
        and not (p.day_commission = round(greatest(p.day_shares * o.commission_per_share, o.minimum_commission), 2)
          and p.day_fee = round(p.day_cost * o.fee_per_million * 0.000001, 2)
          and abs(p.commission * p.day_shares - p.day_commission * p.shares) < 0.01 * p.day_shares
          and abs(p.fee * p.day_shares - p.day_fee * p.shares) < 0.01 * p.day_shares))
    """,
).ignorable()

// ## Shares go to the funds that asked for them

// No fund has more than it asked for, or shares that can only have come from a fill before it
// asked. A fund's shares count toward its oldest request first. A request has none before its
// `first_day`, which is that of the next fill. On that day, it and the later requests have no
// more than has been filled since it was made. A withdrawn request counts for only as many shares
// as were filled while it stood.
//
// For a large order's sake, a day's fills between two requests count as one, each table is read
// once, and the joins are full, which keeps Postgres from planning a nested loop.
const shares_were_asked_for_in_time = db_rules.always(
  "shares_were_asked_for_in_time",
  "block_order",
  """
    block_order.allocated_through is null or not exists (
      with asks as (
        select r.id, r.fund, r.shares, r.asked_at,
          sum(r.shares) over (partition by r.fund) as fund_asked,
          sum(r.shares) over (partition by r.fund order by r.asked_at, r.id) - r.shares as ahead
        from (
          select r.id, r.fund, r.asked_at,
            case when r.withdrawn_at is null then r.shares
              else (select least(r.shares, coalesce(sum(f.shares), 0)) from fill f
                where f.order_id = block_order.id and f.cancelled_at is null
                  and f.executed_at >= r.asked_at and f.executed_at < r.withdrawn_at) end as shares
          from request r
          where r.order_id = block_order.id
            and (r.symbol, r.side) = (block_order.symbol, block_order.side)) r
        where r.shares > 0),
      events as (
        select q.id, q.asked_at as moment, 'infinity'::date as trade_date, 0 as filled from asks q
        union all
        select null, min(f.executed_at), f.trade_date, sum(f.shares) from fill f
        where f.order_id = block_order.id and f.cancelled_at is null
        group by f.trade_date,
          width_bucket(f.executed_at, (select array_agg(q.asked_at order by q.asked_at) from asks q))),
      dated as (
        select e.id, e.moment, e.filled, min(e.trade_date) over (order by e.moment desc) as first_day
        from events e),
      held as (
        select q.id, sum(a.shares) > coalesce(q.fund_asked, 0) as is_too_many,
          sum(a.shares) filter (where a.trade_date < d.first_day) > q.ahead as is_too_early,
          least(greatest(sum(a.shares) filter (where a.trade_date <= d.first_day) - q.ahead, 0), q.shares) as taken
        from asks q
          full join (select d.id, d.first_day from dated d where d.id is not null) d on d.id = q.id
          full join (select a.fund, a.trade_date, a.shares from allocation a where a.order_id = block_order.id) a
            on a.fund = q.fund
        group by q.id, q.shares, q.fund_asked, q.ahead),
      checked as (
        select h.is_too_many, h.is_too_early,
          sum(d.filled - coalesce(h.taken, 0)) over (partition by d.first_day order by d.moment desc) as spare
        from dated d full join held h on h.id = d.id)
      select 1 from checked c where c.is_too_many or c.is_too_early or c.spare < 0)
    """,
).ignorable()

// A request that an order left behind would escape its fills, and then join a later order.
const order_takes_every_request = db_rules.on_insert(
  "order_takes_every_request",
  "block_order",
  """
    not exists (select 1 from request r
      where r.symbol = new.symbol and r.side = new.side and r.order_id is null and not r.was_passed_over)
    """,
)

// ## An allocation changes only with a correction

// A transaction's new corrections have to account for just the changes that it makes. Triggers add
// up fingerprints of both in change_tally, with opposite signs, and these have to cancel by the
// commit. They run once for each statement, since a rule for each row doubles a large order's time.
const changes_match_corrections =
  db_rules.always("changes_match_corrections", "change_tally", "unmatched = 0").ignorable()

// These are the functions that the triggers call today.
// - `tally_allocations` adds each row that's inserted, and takes away each that's deleted. An
//   update is both. It skips the days that the transaction is allocating for the first time, which
//   the trigger `note_new_days` has noted, since those need no corrections.
// - `tally_corrections` does the opposite for each new correction's new and old figures.
//
// The triggers themselves are made by the migration `tally_changes`.
const tally_charges = db.step(
  "tally_charges",
  """
    create function fingerprint(day date, fund text, shares bigint, price numeric, cost numeric,
      commission numeric, fee numeric)
    returns numeric language sql stable
    return case when shares = 0 and price is null and cost = 0 and commission = 0 and fee = 0 then 0
      else hashtextextended(row(day, fund, shares, price, cost, commission, fee)::text, 0) end;

    create or replace function tally_allocations() returns trigger language plpgsql as $$ begin
      insert into change_tally (order_id, unmatched)
      select order_id,
        tg_argv[0]::int * sum(fingerprint(trade_date, fund, shares, price, cost, commission, fee))
      from changed
      where not exists (select 1 from change_tally t
        where t.order_id = changed.order_id and t.allocated_in = pg_current_xact_id()
          and changed.trade_date > coalesce(t.allocated_before, '-infinity'))
      group by order_id
      on conflict (order_id) do update set unmatched = change_tally.unmatched + excluded.unmatched;
      return null;
    end $$;

    create or replace function tally_corrections() returns trigger language plpgsql as $$ begin
      insert into change_tally (order_id, unmatched)
      select order_id,
        sum(fingerprint(trade_date, fund, old_shares, old_price, old_cost, old_commission, old_fee)
          - fingerprint(trade_date, fund, new_shares, new_price, new_cost, new_commission, new_fee))
      from added
      group by order_id
      on conflict (order_id) do update set unmatched = change_tally.unmatched + excluded.unmatched;
      return null;
    end $$;

    drop function fingerprint(date, text, bigint, numeric, numeric)
    """,
).ignorable()

// Otherwise a day could be allocated for the first time twice, and so change with no correction.
const days_stay_allocated = db_rules.on_update(
  "days_stay_allocated",
  "block_order",
  "old.allocated_through is null or new.allocated_through >= old.allocated_through",
).ignorable()

// Corrections have to match the changes, so a change of terms can't commit if it alters more
// than charges.
const terms_only_charge = db_rules.on_insert(
  "terms_only_charge",
  "correction",
  """
    new.reason <> 'changed_terms'
      or (new.old_shares, new.old_price, new.old_cost) = (new.new_shares, new.new_price, new.new_cost)
    """,
).ignorable()

// A correction is never altered or removed.
const correction_is_final = db_rules.on_update("correction_is_final", "correction", "false")
const correction_is_kept = db_rules.on_delete("correction_is_kept", "correction", "false")
