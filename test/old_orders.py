"""Writes a firm's history straight to SQL, since the server won't backdate one."""
from service import sql

TABLES = ("block_order", "request", "trading_day", "fill", "allocation")


def write(statements):
    """Skips the rules that the database checks at a commit, which would take minutes."""
    def each_table(change):
        return "".join(f"alter table {table} {change};" for table in TABLES)

    sql(each_table("set (autovacuum_enabled = false), disable trigger user")
        + statements + ";" + each_table("enable trigger user"))


def write_history(orders):
    """Gives a new database so many orders over 300 days, each for a stock of its own.

    The funds F0 to F9 ask for 100 shares, or 200 in every tenth order, and get 100. Orders 1, 1,001
    and so on are still open, and orders 2, 1,002 and so on are closed but not allocated.
    """
    write(f"""
        insert into fund select 'F' || f, 'Fund', 1 from generate_series(0, 9) f;
        create temporary table history as
          select n, at, (at at time zone 'UTC')::date as day
          from generate_series(1, {orders}) n,
            lateral (select '2026-01-01 10:00Z'::timestamptz + (n - 1) * 300 / {orders} * interval '24h' as at) moment;
        insert into block_order (symbol, side, broker, lot_size, time_zone, placed_at, placed_by, closed_at, allocated_through)
          select 'S' || n, 'buy', 'BRK', 100, 'UTC', at, 1,
            case when n % 1000 <> 1 then at end, case when n % 1000 <> 2 then day end
          from history order by n;
        insert into request (fund, symbol, side, shares, asked_at, asked_by, order_id)
          select 'F' || f, 'S' || n, 'buy', case when n % 10 = 0 then 200 else 100 end, at - (10 - f) * interval '1s', 1, n
          from history, generate_series(0, 9) f order by n, f;
        insert into trading_day select n, day from history;
        insert into fill (order_id, reference, shares, price, executed_at, trade_date, recorded_by)
          select n, 'x1', 1000, 10, at, day, 1 from history order by n;
        insert into allocation (order_id, trade_date, fund, shares, price, cost)
          select n, day, 'F' || f, 100, 10, 1000 from history, generate_series(0, 9) f
          where n % 1000 <> 2 order by n, f
        """)


def write_large_order():
    """Adds a closed order for BIG, whose 1,000 requests got all of their shares from 3,000 fills."""
    write("""
        insert into fund select 'G' || f, 'Fund', 1 from generate_series(1, 1000) f;
        insert into block_order (symbol, side, broker, lot_size, time_zone, placed_at, placed_by, closed_at, allocated_through)
          values ('BIG', 'buy', 'BRK', 1, 'UTC', '2026-12-01 10:00Z', 1, '2026-12-01 11:00Z', '2026-12-01');
        create temporary table big as select id, placed_at as at, allocated_through as day from block_order where symbol = 'BIG';
        insert into request (fund, symbol, side, shares, asked_at, asked_by, order_id)
          select 'G' || f, 'BIG', 'buy', 3, at, 1, id from big, generate_series(1, 1000) f;
        insert into trading_day select id, day from big;
        insert into fill (order_id, reference, shares, price, executed_at, trade_date, recorded_by)
          select id, n, 1, 10, at + n * interval '1s', day, 1 from big, generate_series(1, 3000) n;
        insert into allocation (order_id, trade_date, fund, shares, price, cost)
          select id, day, 'G' || f, 3, 10, 30 from big, generate_series(1, 1000) f
        """)


def vacuum():
    sql(f"vacuum {', '.join(TABLES)}")


def analyze():
    sql(f"analyze {', '.join(TABLES)}")
