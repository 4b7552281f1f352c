// The tables, and the rules that the database enforces whichever route writes to them.
import server/db
import server/db_rules
import server/idempotency_sql

pub type Migrations {}

// At startup the server runs any of these that it hasn't run before. To change a table, add a step
// at the end, and never edit one that has run.
pub Migrations is db.Schema {
  steps = [
    db.app_id("85eb6301f4651b9f"),
    idempotency_sql.create_table,
    db.step(
      "create_account",
      """
        create table account (
          id bigserial primary key,
          name text not null unique,
          role text not null,
          token_hash bytea unique);
        insert into account (name, role) values ('admin', 'admin')
        """,
    ),
    db.step(
      "create_fund",
      """
        create table fund (
          code text primary key,
          name text not null,
          manager_id bigint not null references account)
        """,
    ),
    db.step(
      "create_request",
      """
        create table request (
          id bigserial primary key,
          fund text not null references fund,
          symbol text not null,
          side text not null check (side in ('buy', 'sell')),
          shares bigint not null check (shares > 0),
          asked_at timestamptz not null,
          asked_by bigint not null references account,
          withdrawn_at timestamptz,
          withdrawn_by bigint references account);
        create index request_by_stock on request (symbol, side);
        create index request_by_fund on request (fund, id)
        """,
    ),
    db.step(
      "create_block_order",
      """
        create table block_order (
          id bigserial primary key,
          symbol text not null,
          side text not null check (side in ('buy', 'sell')),
          broker text not null,
          lot_size bigint not null check (lot_size > 0),
          time_zone text not null,
          placed_at timestamptz not null,
          placed_by bigint not null references account,
          closed_at timestamptz,
          closed_by bigint references account);
        create unique index one_open_order on block_order (symbol, side) where closed_at is null;
        alter table request add order_id bigint references block_order;
        create index request_by_order on request (order_id, id)
        """,
    ),
    db.step(
      "create_fill",
      """
        create table trading_day (
          order_id bigint references block_order,
          trade_date date,
          primary key (order_id, trade_date));
        create table fill (
          id bigserial primary key,
          order_id bigint not null,
          reference text not null,
          shares bigint not null check (shares > 0),
          price numeric(14, 6) not null check (price > 0),
          executed_at timestamptz not null,
          trade_date date not null,
          recorded_at timestamptz not null default now(),
          recorded_by bigint not null references account,
          foreign key (order_id, trade_date) references trading_day,
          constraint recorded_once unique (order_id, reference));
        create index fill_by_day on fill (order_id, trade_date);
        create index fill_by_time on fill (order_id, executed_at)
        """,
    ),
    db.step(
      "create_allocation",
      """
        alter table block_order add allocated_through date;
        create table allocation (
          order_id bigint,
          trade_date date,
          fund text references fund,
          shares bigint not null check (shares > 0),
          price numeric(14, 6) not null check (price > 0),
          cost numeric(19, 2) not null check (cost >= 0),
          primary key (order_id, trade_date, fund),
          foreign key (order_id, trade_date) references trading_day);
        create index allocation_by_fund on allocation (fund, order_id)
        """,
    ),
    db.step(
      "create_correction",
      """
        create table correction (
          id bigserial primary key,
          order_id bigint not null references block_order,
          trade_date date not null,
          fund text not null references fund,
          fill_id bigint not null references fill,
          reason text not null,
          old_shares bigint not null,
          old_price numeric(14, 6),
          old_cost numeric(19, 2) not null,
          new_shares bigint not null,
          new_price numeric(14, 6),
          new_cost numeric(19, 2) not null,
          made_at timestamptz not null default now());
        create index correction_by_allocation on correction (order_id, trade_date, fund);
        create index correction_by_fill on correction (fill_id, id)
        """,
    ),
    db.step(
      "cancel_fills",
      "alter table fill add cancelled_at timestamptz, add cancelled_by bigint references account",
    ),
    // An allocated day's shares and costs are those of its standing fills. Any other day has none.
    db_rules.always(
      "day_adds_up",
      "trading_day",
      """
        (select array[coalesce(sum(a.shares), 0), coalesce(sum(a.cost), 0)]
          from allocation a
          where a.order_id = trading_day.order_id and a.trade_date = trading_day.trade_date)
        = (select array[coalesce(sum(f.shares), 0), round(coalesce(sum(f.shares * f.price), 0), 2)]
          from fill f
          where f.order_id = trading_day.order_id and f.trade_date = trading_day.trade_date
            and f.cancelled_at is null
            and f.trade_date <= (select o.allocated_through from block_order o where o.id = trading_day.order_id))
        """,
    ),
    db_rules.on_update(
      "changed_with_correction",
      "allocation",
      """
        exists (select 1 from correction c
          where c.order_id = old.order_id and c.trade_date = old.trade_date and c.fund = old.fund
            and (c.old_shares, c.old_price, c.old_cost) = (old.shares, old.price, old.cost)
            and (c.new_shares, c.new_price, c.new_cost) = (new.shares, new.price, new.cost))
        """,
    ),
    db_rules.on_delete(
      "dropped_with_correction",
      "allocation",
      """
        exists (select 1 from correction c
          where c.order_id = old.order_id and c.trade_date = old.trade_date and c.fund = old.fund
            and (c.old_shares, c.old_price, c.old_cost) = (old.shares, old.price, old.cost)
            and c.new_shares = 0)
        """,
    ),
    db_rules.on_update("correction_is_final", "correction", "false"),
    db_rules.on_delete("correction_is_kept", "correction", "false"),
    // A confirmation is kept as the broker sent it, even if its order or fund doesn't exist.
    db.step(
      "create_confirmation",
      """
        create table confirmation (
          id bigserial primary key,
          broker text not null,
          reference text not null,
          order_id bigint not null,
          trade_date date not null,
          fund text not null,
          symbol text not null,
          side text not null check (side in ('buy', 'sell')),
          shares bigint not null,
          price numeric(14, 6) not null,
          cost numeric(19, 2) not null,
          loaded_at timestamptz not null default now(),
          loaded_by bigint not null references account,
          voided_at timestamptz,
          voided_by bigint references account);
        create unique index loaded_once on confirmation (broker, reference) where voided_at is null;
        create index confirmation_by_allocation on confirmation (order_id, trade_date, fund)
        """,
    ),
    // A transaction's new corrections have to account for just the changes that it makes. Triggers
    // add up fingerprints of both, with opposite signs, and these have to cancel by the commit.
    // They run once for each statement, since a rule for each row doubles a large order's time.
    db.step(
      "tally_changes",
      """
        create table change_tally (
          order_id bigint primary key references block_order,
          unmatched numeric not null default 0,
          allocated_before date,
          allocated_in xid8);

        -- Having no allocation counts as 0.
        create function fingerprint(day date, fund text, shares bigint, price numeric, cost numeric)
        returns numeric language sql stable
        return case when shares = 0 and price is null and cost = 0 then 0
          else hashtextextended(row(day, fund, shares, price, cost)::text, 0) end;

        -- Notes which transaction last allocated more days, and the last day before those.
        create function note_new_days() returns trigger language plpgsql as $$ begin
          insert into change_tally (order_id, allocated_before, allocated_in)
          values (new.id, old.allocated_through, pg_current_xact_id())
          on conflict (order_id) do update
          set allocated_before = excluded.allocated_before, allocated_in = excluded.allocated_in;
          return null;
        end $$;
        create trigger note_new_days after update on block_order for each row
          when (new.allocated_through is distinct from old.allocated_through)
          execute function note_new_days();

        -- Leaves out the days that this transaction is allocating for the first time.
        create function tally_allocations() returns trigger language plpgsql as $$ begin
          insert into change_tally (order_id, unmatched)
          select order_id, tg_argv[0]::int * sum(fingerprint(trade_date, fund, shares, price, cost))
          from changed
          where not exists (select 1 from change_tally t
            where t.order_id = changed.order_id and t.allocated_in = pg_current_xact_id()
              and changed.trade_date > coalesce(t.allocated_before, '-infinity'))
          group by order_id
          on conflict (order_id) do update set unmatched = change_tally.unmatched + excluded.unmatched;
          return null;
        end $$;
        create trigger tally_added after insert on allocation
          referencing new table as changed execute function tally_allocations('1');
        create trigger tally_dropped after delete on allocation
          referencing old table as changed execute function tally_allocations('-1');
        create trigger tally_changed_to after update on allocation
          referencing new table as changed execute function tally_allocations('1');
        create trigger tally_changed_from after update on allocation
          referencing old table as changed execute function tally_allocations('-1');

        create function tally_corrections() returns trigger language plpgsql as $$ begin
          insert into change_tally (order_id, unmatched)
          select order_id, sum(fingerprint(trade_date, fund, old_shares, old_price, old_cost)
            - fingerprint(trade_date, fund, new_shares, new_price, new_cost))
          from added
          group by order_id
          on conflict (order_id) do update set unmatched = change_tally.unmatched + excluded.unmatched;
          return null;
        end $$;
        create trigger tally_corrections after insert on correction
          referencing new table as added execute function tally_corrections()
        """,
    ).ignorable(),
    db_rules.always("changes_match_corrections", "change_tally", "unmatched = 0").ignorable(),
    db_rules.drop("changed_with_correction").ignorable(),
    db_rules.drop("dropped_with_correction").ignorable(),
    // Otherwise a day could be allocated for the first time twice.
    db_rules.on_update(
      "days_stay_allocated",
      "block_order",
      "old.allocated_through is null or new.allocated_through >= old.allocated_through",
    ).ignorable(),
    // Every fund has the day's average price, to the nearest millionth, and a cost that's within a
    // cent of its shares' part of the day's. Both are multiplied out, so that nothing is rounded.
    db_rules.always(
      "day_has_one_price",
      "trading_day",
      """
        (select not exists (select 1 from allocation a
            where a.order_id = trading_day.order_id and a.trade_date = trading_day.trade_date
              and not (2 * (a.price * filled.shares - filled.value) > -0.000001 * filled.shares
                and 2 * (a.price * filled.shares - filled.value) <= 0.000001 * filled.shares
                and abs(a.cost * filled.shares - round(filled.value, 2) * a.shares) < 0.01 * filled.shares))
          from (select sum(f.shares) as shares, sum(f.shares * f.price) as value
            from fill f
            where f.order_id = trading_day.order_id and f.trade_date = trading_day.trade_date
              and f.cancelled_at is null) filled)
        """,
    ).ignorable(),
    // No fund has more than it asked for, or shares that can only have come from a fill before it
    // asked. A fund's shares count toward its oldest request first. A request has none before its
    // `first_day`, which is that of the next fill. On that day, it and the later requests have no
    // more than has been filled since it was made.
    //
    // For a large order's sake, a day's fills between two requests count as one, each table is read
    // once, and the joins are full, which keeps Postgres from planning a nested loop.
    db_rules.always(
      "shares_were_asked_for",
      "block_order",
      """
        block_order.allocated_through is null or not exists (
          with asks as (
            select r.id, r.fund, r.shares, r.asked_at,
              sum(r.shares) over (partition by r.fund) as fund_asked,
              sum(r.shares) over (partition by r.fund order by r.asked_at, r.id) - r.shares as ahead
            from request r
            where r.order_id = block_order.id and r.withdrawn_at is null
              and (r.symbol, r.side) = (block_order.symbol, block_order.side)),
          events as (
            select q.id, q.asked_at as moment, 'infinity'::date as trade_date, 0 as filled from asks q
            union all
            select null, min(f.executed_at), f.trade_date, sum(f.shares) from fill f
            where f.order_id = block_order.id and f.cancelled_at is null
            group by f.trade_date,
              width_bucket(f.executed_at, (select array_agg(q.asked_at order by q.asked_at) from asks q))),
          dated as (
            select e.id, e.moment, e.filled, min(e.trade_date) over (order by e.moment desc) as first_day
            from events e),
          held as (
            select q.id, sum(a.shares) > coalesce(q.fund_asked, 0) as is_too_many,
              sum(a.shares) filter (where a.trade_date < d.first_day) > q.ahead as is_too_early,
              least(greatest(sum(a.shares) filter (where a.trade_date <= d.first_day) - q.ahead, 0), q.shares) as taken
            from asks q
              full join (select d.id, d.first_day from dated d where d.id is not null) d on d.id = q.id
              full join (select a.fund, a.trade_date, a.shares from allocation a where a.order_id = block_order.id) a
                on a.fund = q.fund
            group by q.id, q.shares, q.fund_asked, q.ahead),
          checked as (
            select h.is_too_many, h.is_too_early,
              sum(d.filled - coalesce(h.taken, 0)) over (partition by d.first_day order by d.moment desc) as spare
            from dated d full join held h on h.id = d.id)
          select 1 from checked c where c.is_too_many or c.is_too_early or c.spare < 0)
        """,
    ).ignorable(),
    // A stored token would outlive a change of ADMIN_TOKEN.
    db.step(
      "first_admin_has_no_stored_token",
      """
        update account set token_hash = null where id = 1;
        alter table account add constraint token_is_setting check (id <> 1 or token_hash is null)
        """,
    ).ignorable(),
    // An earlier build left a withdrawn request out of fills that were recorded late. Those
    // requests stay out, since no allocation may change without a correction.
    db.step(
      "mark_passed_over",
      """
        alter table request add was_passed_over boolean not null default false;
        update request set was_passed_over = true where exists (
          select 1 from fill f
          where f.order_id = request.order_id and f.cancelled_at is null
            and f.executed_at >= request.asked_at and f.executed_at < request.withdrawn_at)
        """,
    ),
    // This is shares_were_asked_for, except that a withdrawn request counts for as many shares as
    // were filled while it stood.
    db_rules.always(
      "shares_were_asked_for_in_time",
      "block_order",
      """
        block_order.allocated_through is null or not exists (
          with asks as (
            select r.id, r.fund, r.shares, r.asked_at,
              sum(r.shares) over (partition by r.fund) as fund_asked,
              sum(r.shares) over (partition by r.fund order by r.asked_at, r.id) - r.shares as ahead
            from (
              select r.id, r.fund, r.asked_at,
                case when r.withdrawn_at is null then r.shares
                  else (select least(r.shares, coalesce(sum(f.shares), 0)) from fill f
                    where f.order_id = block_order.id and f.cancelled_at is null
                      and f.executed_at >= r.asked_at and f.executed_at < r.withdrawn_at) end as shares
              from request r
              where r.order_id = block_order.id
                and (r.symbol, r.side) = (block_order.symbol, block_order.side)) r
            where r.shares > 0),
          events as (
            select q.id, q.asked_at as moment, 'infinity'::date as trade_date, 0 as filled from asks q
            union all
            select null, min(f.executed_at), f.trade_date, sum(f.shares) from fill f
            where f.order_id = block_order.id and f.cancelled_at is null
            group by f.trade_date,
              width_bucket(f.executed_at, (select array_agg(q.asked_at order by q.asked_at) from asks q))),
          dated as (
            select e.id, e.moment, e.filled, min(e.trade_date) over (order by e.moment desc) as first_day
            from events e),
          held as (
            select q.id, sum(a.shares) > coalesce(q.fund_asked, 0) as is_too_many,
              sum(a.shares) filter (where a.trade_date < d.first_day) > q.ahead as is_too_early,
              least(greatest(sum(a.shares) filter (where a.trade_date <= d.first_day) - q.ahead, 0), q.shares) as taken
            from asks q
              full join (select d.id, d.first_day from dated d where d.id is not null) d on d.id = q.id
              full join (select a.fund, a.trade_date, a.shares from allocation a where a.order_id = block_order.id) a
                on a.fund = q.fund
            group by q.id, q.shares, q.fund_asked, q.ahead),
          checked as (
            select h.is_too_many, h.is_too_early,
              sum(d.filled - coalesce(h.taken, 0)) over (partition by d.first_day order by d.moment desc) as spare
            from dated d full join held h on h.id = d.id)
          select 1 from checked c where c.is_too_many or c.is_too_early or c.spare < 0)
        """,
    ).ignorable(),
    db_rules.drop("shares_were_asked_for").ignorable(),
    // It isn't unique, since an earlier build stored a version again each time that it came back.
    db.step(
      "index_voided_confirmations",
      """
        create index concurrently if not exists voided_version on confirmation
          (broker, reference, order_id, trade_date, fund, symbol, side, shares, price, cost)
          where voided_at is not null
        """,
    ),
    db.step(
      "add_terms",
      """
        alter table block_order
          add commission_per_share numeric(9, 6) not null default 0 check (commission_per_share >= 0),
          add minimum_commission numeric(9, 2) not null default 0 check (minimum_commission >= 0),
          add fee_per_million numeric(8, 2) not null default 0 check (fee_per_million >= 0)
        """,
    ),
    // The nets of allocations and corrections aren't stored, so they can't fall out of step.
    db.step(
      "add_allocation_charges",
      """
        alter table allocation
          add commission numeric(19, 2) not null default 0,
          add fee numeric(19, 2) not null default 0;
        create function net_of(side text, cost numeric, commission numeric, fee numeric)
        returns numeric language sql immutable parallel safe
        return case when side = 'buy' then cost + commission + fee else cost - commission - fee end
        """,
    ),
    db.step(
      "add_correction_charges",
      """
        alter table correction
          add old_commission numeric(19, 2) not null default 0,
          add old_fee numeric(19, 2) not null default 0,
          add new_commission numeric(19, 2) not null default 0,
          add new_fee numeric(19, 2) not null default 0
        """,
    ),
    // These are the functions of tally_changes, with the charges in each fingerprint.
    db.step(
      "tally_charges",
      """
        create function fingerprint(day date, fund text, shares bigint, price numeric, cost numeric,
          commission numeric, fee numeric)
        returns numeric language sql stable
        return case when shares = 0 and price is null and cost = 0 and commission = 0 and fee = 0 then 0
          else hashtextextended(row(day, fund, shares, price, cost, commission, fee)::text, 0) end;

        create or replace function tally_allocations() returns trigger language plpgsql as $$ begin
          insert into change_tally (order_id, unmatched)
          select order_id,
            tg_argv[0]::int * sum(fingerprint(trade_date, fund, shares, price, cost, commission, fee))
          from changed
          where not exists (select 1 from change_tally t
            where t.order_id = changed.order_id and t.allocated_in = pg_current_xact_id()
              and changed.trade_date > coalesce(t.allocated_before, '-infinity'))
          group by order_id
          on conflict (order_id) do update set unmatched = change_tally.unmatched + excluded.unmatched;
          return null;
        end $$;

        create or replace function tally_corrections() returns trigger language plpgsql as $$ begin
          insert into change_tally (order_id, unmatched)
          select order_id,
            sum(fingerprint(trade_date, fund, old_shares, old_price, old_cost, old_commission, old_fee)
              - fingerprint(trade_date, fund, new_shares, new_price, new_cost, new_commission, new_fee))
          from added
          group by order_id
          on conflict (order_id) do update set unmatched = change_tally.unmatched + excluded.unmatched;
          return null;
        end $$;

        drop function fingerprint(date, text, bigint, numeric, numeric)
        """,
    ).ignorable(),
    // A day's commissions and fees are what the order's terms give, and each fund's are within a
    // cent of its shares' part. By day_adds_up, the day's shares and cost are those of its standing
    // fills.
    db_rules.always(
      "day_is_charged",
      "trading_day",
      """
        not exists (
          select 1
          from block_order o,
            (select a.shares, a.commission, a.fee,
              sum(a.shares) over () as day_shares, sum(a.cost) over () as day_cost,
              sum(a.commission) over () as day_commission, sum(a.fee) over () as day_fee
            from allocation a
            where a.order_id = trading_day.order_id and a.trade_date = trading_day.trade_date) p
          where o.id = trading_day.order_id
            and not (p.day_commission = round(greatest(p.day_shares * o.commission_per_share, o.minimum_commission), 2)
              and p.day_fee = round(p.day_cost * o.fee_per_million * 0.000001, 2)
              and abs(p.commission * p.day_shares - p.day_commission * p.shares) < 0.01 * p.day_shares
              and abs(p.fee * p.day_shares - p.day_fee * p.shares) < 0.01 * p.day_shares))
        """,
    ).ignorable(),
    // A null net stands for the cost, so that no stored row has to be rewritten.
    db.step(
      "add_confirmation_charges",
      """
        alter table confirmation
          add commission numeric(19, 2) not null default 0,
          add fee numeric(19, 2) not null default 0,
          add net numeric(19, 2)
        """,
    ),
    db.step(
      "index_voided_charges",
      """
        create index concurrently if not exists voided_version_with_charges on confirmation
          (broker, reference, order_id, trade_date, fund, symbol, side, shares, price, cost,
            commission, fee, coalesce(net, cost))
          where voided_at is not null
        """,
    ),
    db.step("drop_voided_version", "drop index concurrently if exists voided_version").ignorable(),
    db.step(
      "create_tolerance",
      """
        create table tolerance (
          broker text primary key,
          amount numeric(6, 2) not null check (amount >= 0),
          set_at timestamptz not null,
          set_by bigint not null references account)
        """,
    ),
    // The stored rows aren't read, since all of them are for fills.
    db.step(
      "correct_for_terms",
      """
        alter table correction
          alter fill_id drop not null,
          add constraint names_its_fill check ((fill_id is null) = (reason = 'changed_terms')) not valid
        """,
    ),
    // Corrections have to match the changes, so a change of terms can't commit if it alters more
    // than charges.
    db_rules.on_insert(
      "terms_only_charge",
      "correction",
      """
        new.reason <> 'changed_terms'
          or (new.old_shares, new.old_price, new.old_cost) = (new.new_shares, new.new_price, new.new_cost)
        """,
    ).ignorable(),
    db.step(
      "change_terms",
      "alter table block_order add terms_changed_at timestamptz, add terms_changed_by bigint references account",
    ),
    // A request that an order left behind would escape its fills, and then join a later order.
    db_rules.on_insert(
      "order_takes_every_request",
      "block_order",
      """
        not exists (select 1 from request r
          where r.symbol = new.symbol and r.side = new.side and r.order_id is null and not r.was_passed_over)
        """,
    ),
    // An earlier build's orders left out the requests that had been withdrawn while they waited.
    // Those join no later order.
    db.step(
      "mark_left_behind",
      """
        update request set was_passed_over = true
        from (select symbol, side, max(placed_at) as placed_at from block_order group by symbol, side) latest
        where request.order_id is null and request.withdrawn_at is not null
          and request.symbol = latest.symbol and request.side = latest.side
          and request.asked_at <= latest.placed_at
        """,
    ),
  ]
}
