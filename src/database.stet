// The tables, and the rules that the database enforces whichever route writes to them.
import server/db
import server/db_rules
import server/idempotency_sql

pub type Migrations {}

// At startup the server runs any of these that it hasn't run before. To change a table, add a step
// at the end, and never edit one that has run.
pub Migrations is db.Schema {
  steps = [
    db.app_id("85eb6301f4651b9f"),
    idempotency_sql.create_table,
    db.step(
      "create_account",
      """
        create table account (
          id bigserial primary key,
          name text not null unique,
          role text not null,
          token_hash bytea unique);
        insert into account (name, role) values ('admin', 'admin')
        """,
    ),
    db.step(
      "create_fund",
      """
        create table fund (
          code text primary key,
          name text not null,
          manager_id bigint not null references account)
        """,
    ),
    db.step(
      "create_request",
      """
        create table request (
          id bigserial primary key,
          fund text not null references fund,
          symbol text not null,
          side text not null check (side in ('buy', 'sell')),
          shares bigint not null check (shares > 0),
          asked_at timestamptz not null,
          asked_by bigint not null references account,
          withdrawn_at timestamptz,
          withdrawn_by bigint references account);
        create index request_by_stock on request (symbol, side);
        create index request_by_fund on request (fund, id)
        """,
    ),
    db.step(
      "create_block_order",
      """
        create table block_order (
          id bigserial primary key,
          symbol text not null,
          side text not null check (side in ('buy', 'sell')),
          broker text not null,
          lot_size bigint not null check (lot_size > 0),
          time_zone text not null,
          placed_at timestamptz not null,
          placed_by bigint not null references account,
          closed_at timestamptz,
          closed_by bigint references account);
        create unique index one_open_order on block_order (symbol, side) where closed_at is null;
        alter table request add order_id bigint references block_order;
        create index request_by_order on request (order_id, id)
        """,
    ),
    db.step(
      "create_fill",
      """
        create table trading_day (
          order_id bigint references block_order,
          trade_date date,
          primary key (order_id, trade_date));
        create table fill (
          id bigserial primary key,
          order_id bigint not null,
          reference text not null,
          shares bigint not null check (shares > 0),
          price numeric(14, 6) not null check (price > 0),
          executed_at timestamptz not null,
          trade_date date not null,
          recorded_at timestamptz not null default now(),
          recorded_by bigint not null references account,
          foreign key (order_id, trade_date) references trading_day,
          constraint recorded_once unique (order_id, reference));
        create index fill_by_day on fill (order_id, trade_date);
        create index fill_by_time on fill (order_id, executed_at)
        """,
    ),
    db.step(
      "create_allocation",
      """
        alter table block_order add allocated_through date;
        create table allocation (
          order_id bigint,
          trade_date date,
          fund text references fund,
          shares bigint not null check (shares > 0),
          price numeric(14, 6) not null check (price > 0),
          cost numeric(19, 2) not null check (cost >= 0),
          primary key (order_id, trade_date, fund),
          foreign key (order_id, trade_date) references trading_day);
        create index allocation_by_fund on allocation (fund, order_id)
        """,
    ),
    db.step(
      "create_correction",
      """
        create table correction (
          id bigserial primary key,
          order_id bigint not null references block_order,
          trade_date date not null,
          fund text not null references fund,
          fill_id bigint not null references fill,
          reason text not null,
          old_shares bigint not null,
          old_price numeric(14, 6),
          old_cost numeric(19, 2) not null,
          new_shares bigint not null,
          new_price numeric(14, 6),
          new_cost numeric(19, 2) not null,
          made_at timestamptz not null default now());
        create index correction_by_allocation on correction (order_id, trade_date, fund);
        create index correction_by_fill on correction (fill_id, id)
        """,
    ),
    db.step(
      "cancel_fills",
      "alter table fill add cancelled_at timestamptz, add cancelled_by bigint references account",
    ),
    // An allocated day's shares and costs are those of its standing fills. Any other day has none.
    db_rules.always(
      "day_adds_up",
      "trading_day",
      """
        (select array[coalesce(sum(a.shares), 0), coalesce(sum(a.cost), 0)]
          from allocation a
          where a.order_id = trading_day.order_id and a.trade_date = trading_day.trade_date)
        = (select array[coalesce(sum(f.shares), 0), round(coalesce(sum(f.shares * f.price), 0), 2)]
          from fill f
          where f.order_id = trading_day.order_id and f.trade_date = trading_day.trade_date
            and f.cancelled_at is null
            and f.trade_date <= (select o.allocated_through from block_order o where o.id = trading_day.order_id))
        """,
    ),
    db_rules.on_update(
      "changed_with_correction",
      "allocation",
      """
        exists (select 1 from correction c
          where c.order_id = old.order_id and c.trade_date = old.trade_date and c.fund = old.fund
            and (c.old_shares, c.old_price, c.old_cost) = (old.shares, old.price, old.cost)
            and (c.new_shares, c.new_price, c.new_cost) = (new.shares, new.price, new.cost))
        """,
    ),
    db_rules.on_delete(
      "dropped_with_correction",
      "allocation",
      """
        exists (select 1 from correction c
          where c.order_id = old.order_id and c.trade_date = old.trade_date and c.fund = old.fund
            and (c.old_shares, c.old_price, c.old_cost) = (old.shares, old.price, old.cost)
            and c.new_shares = 0)
        """,
    ),
    db_rules.on_update("correction_is_final", "correction", "false"),
    db_rules.on_delete("correction_is_kept", "correction", "false"),
    // A confirmation is kept as the broker sent it, even if its order or fund doesn't exist.
    db.step(
      "create_confirmation",
      """
        create table confirmation (
          id bigserial primary key,
          broker text not null,
          reference text not null,
          order_id bigint not null,
          trade_date date not null,
          fund text not null,
          symbol text not null,
          side text not null check (side in ('buy', 'sell')),
          shares bigint not null,
          price numeric(14, 6) not null,
          cost numeric(19, 2) not null,
          loaded_at timestamptz not null default now(),
          loaded_by bigint not null references account,
          voided_at timestamptz,
          voided_by bigint references account);
        create unique index loaded_once on confirmation (broker, reference) where voided_at is null;
        create index confirmation_by_allocation on confirmation (order_id, trade_date, fund)
        """,
    ),
  ]
}
