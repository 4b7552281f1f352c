// How the database got to where database.stet shows it. A bare name in these lists is a step from
// that file, or from dropped_rules.stet if a later step drops it.
part of database

pub type Migrations {}

// At startup the server runs any of these that it hasn't run before. To change a table, add a step
// at the end of the last list, and never edit one that has run. Declare a new rule in
// database.stet.
pub Migrations is db.Schema { steps = before_charges + since_charges }

// All the steps of two earlier builds, which the tests upgrade from.
pub const first_release: List<db.Step> = [
  db.app_id("85eb6301f4651b9f"),
  idempotency_sql.create_table,
  db.step(
    "create_account",
    """
      create table account (
        id bigserial primary key,
        name text not null unique,
        role text not null,
        token_hash bytea unique);
      insert into account (name, role) values ('admin', 'admin')
      """,
  ),
  db.step(
    "create_fund",
    """
      create table fund (
        code text primary key,
        name text not null,
        manager_id bigint not null references account)
      """,
  ),
  db.step(
    "create_request",
    """
      create table request (
        id bigserial primary key,
        fund text not null references fund,
        symbol text not null,
        side text not null check (side in ('buy', 'sell')),
        shares bigint not null check (shares > 0),
        asked_at timestamptz not null,
        asked_by bigint not null references account,
        withdrawn_at timestamptz,
        withdrawn_by bigint references account);
      create index request_by_stock on request (symbol, side);
      create index request_by_fund on request (fund, id)
      """,
  ),
  db.step(
    "create_block_order",
    """
      create table block_order (
        id bigserial primary key,
        symbol text not null,
        side text not null check (side in ('buy', 'sell')),
        broker text not null,
        lot_size bigint not null check (lot_size > 0),
        time_zone text not null,
        placed_at timestamptz not null,
        placed_by bigint not null references account,
        closed_at timestamptz,
        closed_by bigint references account);
      create unique index one_open_order on block_order (symbol, side) where closed_at is null;
      alter table request add order_id bigint references block_order;
      create index request_by_order on request (order_id, id)
      """,
  ),
  db.step(
    "create_fill",
    """
      create table trading_day (
        order_id bigint references block_order,
        trade_date date,
        primary key (order_id, trade_date));
      create table fill (
        id bigserial primary key,
        order_id bigint not null,
        reference text not null,
        shares bigint not null check (shares > 0),
        price numeric(14, 6) not null check (price > 0),
        executed_at timestamptz not null,
        trade_date date not null,
        recorded_at timestamptz not null default now(),
        recorded_by bigint not null references account,
        foreign key (order_id, trade_date) references trading_day,
        constraint recorded_once unique (order_id, reference));
      create index fill_by_day on fill (order_id, trade_date);
      create index fill_by_time on fill (order_id, executed_at)
      """,
  ),
  db.step(
    "create_allocation",
    """
      alter table block_order add allocated_through date;
      create table allocation (
        order_id bigint,
        trade_date date,
        fund text references fund,
        shares bigint not null check (shares > 0),
        price numeric(14, 6) not null check (price > 0),
        cost numeric(19, 2) not null check (cost >= 0),
        primary key (order_id, trade_date, fund),
        foreign key (order_id, trade_date) references trading_day);
      create index allocation_by_fund on allocation (fund, order_id)
      """,
  ),
  db.step(
    "create_correction",
    """
      create table correction (
        id bigserial primary key,
        order_id bigint not null references block_order,
        trade_date date not null,
        fund text not null references fund,
        fill_id bigint not null references fill,
        reason text not null,
        old_shares bigint not null,
        old_price numeric(14, 6),
        old_cost numeric(19, 2) not null,
        new_shares bigint not null,
        new_price numeric(14, 6),
        new_cost numeric(19, 2) not null,
        made_at timestamptz not null default now());
      create index correction_by_allocation on correction (order_id, trade_date, fund);
      create index correction_by_fill on correction (fill_id, id)
      """,
  ),
  db.step(
    "cancel_fills",
    "alter table fill add cancelled_at timestamptz, add cancelled_by bigint references account",
  ),
  day_adds_up,
  changed_with_correction,
  dropped_with_correction,
  correction_is_final,
  correction_is_kept,
  // A confirmation is kept as the broker sent it, even if its order or fund doesn't exist.
  db.step(
    "create_confirmation",
    """
      create table confirmation (
        id bigserial primary key,
        broker text not null,
        reference text not null,
        order_id bigint not null,
        trade_date date not null,
        fund text not null,
        symbol text not null,
        side text not null check (side in ('buy', 'sell')),
        shares bigint not null,
        price numeric(14, 6) not null,
        cost numeric(19, 2) not null,
        loaded_at timestamptz not null default now(),
        loaded_by bigint not null references account,
        voided_at timestamptz,
        voided_by bigint references account);
      create unique index loaded_once on confirmation (broker, reference) where voided_at is null;
      create index confirmation_by_allocation on confirmation (order_id, trade_date, fund)
      """,
  ),
]

pub const before_charges: List<db.Step> = first_release + [
  // The table, the triggers and `note_new_days` are still in use. `tally_charges` has replaced the
  // other three functions, and database.stet explains it all.
  db.step(
    "tally_changes",
    """
      create table change_tally (
        order_id bigint primary key references block_order,
        unmatched numeric not null default 0,
        allocated_before date,
        allocated_in xid8);

      -- Having no allocation counts as 0.
      create function fingerprint(day date, fund text, shares bigint, price numeric, cost numeric)
      returns numeric language sql stable
      return case when shares = 0 and price is null and cost = 0 then 0
        else hashtextextended(row(day, fund, shares, price, cost)::text, 0) end;

      -- Notes which transaction last allocated more days, and the last day before those.
      create function note_new_days() returns trigger language plpgsql as $$ begin
        insert into change_tally (order_id, allocated_before, allocated_in)
        values (new.id, old.allocated_through, pg_current_xact_id())
        on conflict (order_id) do update
        set allocated_before = excluded.allocated_before, allocated_in = excluded.allocated_in;
        return null;
      end $$;
      create trigger note_new_days after update on block_order for each row
        when (new.allocated_through is distinct from old.allocated_through)
        execute function note_new_days();

      -- Leaves out the days that this transaction is allocating for the first time.
      create function tally_allocations() returns trigger language plpgsql as $$ begin
        insert into change_tally (order_id, unmatched)
        select order_id, tg_argv[0]::int * sum(fingerprint(trade_date, fund, shares, price, cost))
        from changed
        where not exists (select 1 from change_tally t
          where t.order_id = changed.order_id and t.allocated_in = pg_current_xact_id()
            and changed.trade_date > coalesce(t.allocated_before, '-infinity'))
        group by order_id
        on conflict (order_id) do update set unmatched = change_tally.unmatched + excluded.unmatched;
        return null;
      end $$;
      create trigger tally_added after insert on allocation
        referencing new table as changed execute function tally_allocations('1');
      create trigger tally_dropped after delete on allocation
        referencing old table as changed execute function tally_allocations('-1');
      create trigger tally_changed_to after update on allocation
        referencing new table as changed execute function tally_allocations('1');
      create trigger tally_changed_from after update on allocation
        referencing old table as changed execute function tally_allocations('-1');

      create function tally_corrections() returns trigger language plpgsql as $$ begin
        insert into change_tally (order_id, unmatched)
        select order_id, sum(fingerprint(trade_date, fund, old_shares, old_price, old_cost)
          - fingerprint(trade_date, fund, new_shares, new_price, new_cost))
        from added
        group by order_id
        on conflict (order_id) do update set unmatched = change_tally.unmatched + excluded.unmatched;
        return null;
      end $$;
      create trigger tally_corrections after insert on correction
        referencing new table as added execute function tally_corrections()
      """,
  ).ignorable(),
  changes_match_corrections,
  db_rules.drop("changed_with_correction").ignorable(),
  db_rules.drop("dropped_with_correction").ignorable(),
  days_stay_allocated,
  day_has_one_price,
  shares_were_asked_for,
  // A stored token would outlive a change of ADMIN_TOKEN.
  db.step(
    "first_admin_has_no_stored_token",
    """
      update account set token_hash = null where id = 1;
      alter table account add constraint token_is_setting check (id <> 1 or token_hash is null)
      """,
  ).ignorable(),
  // Marks the withdrawn requests that an earlier build left out of fills that were recorded late.
  db.step(
    "mark_passed_over",
    """
      alter table request add was_passed_over boolean not null default false;
      update request set was_passed_over = true where exists (
        select 1 from fill f
        where f.order_id = request.order_id and f.cancelled_at is null
          and f.executed_at >= request.asked_at and f.executed_at < request.withdrawn_at)
      """,
  ),
  shares_were_asked_for_in_time,
  db_rules.drop("shares_were_asked_for").ignorable(),
  // It isn't unique, since an earlier build stored a version again each time that it came back.
  db.step(
    "index_voided_confirmations",
    """
      create index concurrently if not exists voided_version on confirmation
        (broker, reference, order_id, trade_date, fund, symbol, side, shares, price, cost)
        where voided_at is not null
      """,
  ),
]

const since_charges: List<db.Step> = [
  db.step(
    "add_terms",
    """
      alter table block_order
        add commission_per_share numeric(9, 6) not null default 0 check (commission_per_share >= 0),
        add minimum_commission numeric(9, 2) not null default 0 check (minimum_commission >= 0),
        add fee_per_million numeric(8, 2) not null default 0 check (fee_per_million >= 0)
      """,
  ),
  // The nets of allocations and corrections aren't stored, so they can't fall out of step.
  db.step(
    "add_allocation_charges",
    """
      alter table allocation
        add commission numeric(19, 2) not null default 0,
        add fee numeric(19, 2) not null default 0;
      create function net_of(side text, cost numeric, commission numeric, fee numeric)
      returns numeric language sql immutable parallel safe
      return case when side = 'buy' then cost + commission + fee else cost - commission - fee end
      """,
  ),
  db.step(
    "add_correction_charges",
    """
      alter table correction
        add old_commission numeric(19, 2) not null default 0,
        add old_fee numeric(19, 2) not null default 0,
        add new_commission numeric(19, 2) not null default 0,
        add new_fee numeric(19, 2) not null default 0
      """,
  ),
  tally_charges,
  day_is_charged,
  // A null net stands for the cost, so that no stored row has to be rewritten.
  db.step(
    "add_confirmation_charges",
    """
      alter table confirmation
        add commission numeric(19, 2) not null default 0,
        add fee numeric(19, 2) not null default 0,
        add net numeric(19, 2)
      """,
  ),
  db.step(
    "index_voided_charges",
    """
      create index concurrently if not exists voided_version_with_charges on confirmation
        (broker, reference, order_id, trade_date, fund, symbol, side, shares, price, cost,
          commission, fee, coalesce(net, cost))
        where voided_at is not null
      """,
  ),
  db.step("drop_voided_version", "drop index concurrently if exists voided_version").ignorable(),
  db.step(
    "create_tolerance",
    """
      create table tolerance (
        broker text primary key,
        amount numeric(6, 2) not null check (amount >= 0),
        set_at timestamptz not null,
        set_by bigint not null references account)
      """,
  ),
  // The stored rows aren't read, since all of them are for fills.
  db.step(
    "correct_for_terms",
    """
      alter table correction
        alter fill_id drop not null,
        add constraint names_its_fill check ((fill_id is null) = (reason = 'changed_terms')) not valid
      """,
  ),
  terms_only_charge,
  db.step(
    "change_terms",
    "alter table block_order add terms_changed_at timestamptz, add terms_changed_by bigint references account",
  ),
  order_takes_every_request,
  // Marks the requests that an earlier build's orders left out, since they had been withdrawn while
  // they waited.
  db.step(
    "mark_left_behind",
    """
      update request set was_passed_over = true
      from (select symbol, side, max(placed_at) as placed_at from block_order group by symbol, side) latest
      where request.order_id is null and request.withdrawn_at is not null
        and request.symbol = latest.symbol and request.side = latest.side
        and request.asked_at <= latest.placed_at
      """,
  ),
]
