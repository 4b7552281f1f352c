#!/usr/bin/env python3
"""Takes the largest order that the limits allow through the built server.

It has 1,000 funds, a billion shares and 50,000 fills, and the funds ask one at a time between the
fills. Set DAYS to spread it over more days, and ASKING_DAYS to have the funds all ask sooner.
"""
import os
from collections import Counter, defaultdict
from concurrent.futures import ThreadPoolExecutor
from datetime import datetime, timedelta, timezone
from decimal import ROUND_HALF_UP, Decimal

from service import ADMIN, call, every_item, hire, running, sql, timed

FUNDS, FILLS, RACING = 1000, 50_000, 20
DAYS = int(os.environ.get("DAYS", 20))
ASKING_DAYS = int(os.environ.get("ASKING_DAYS", DAYS))
CENT = Decimal("0.01")
TERMS = {"commission_per_share": Decimal("0.012345"), "minimum_commission": Decimal(10),
         "fee_per_million": Decimal("27.80")}
START = datetime.now(timezone.utc).replace(hour=0, minute=0, second=0) - timedelta(days=DAYS + 1)


def backdate_and_fill():
    """The server won't backdate a request, so the order's history is written straight to SQL."""
    sql(f"""
        update request set asked_at = '{START}'::timestamptz + (id - 1) * interval '{ASKING_DAYS} days' / {FUNDS};
        create temporary table history as
          select n, at, (at at time zone 'UTC')::date as day
          from generate_series(1, {FILLS - RACING}) n,
            lateral (select '{START}'::timestamptz + n * interval '{DAYS} days' / {FILLS} as at) moment;
        insert into trading_day select distinct 1, day from history;
        insert into fill (order_id, reference, shares, price, executed_at, trade_date, recorded_by)
          select 1, n, 9000 + n % 997, 40 + n % 1009 * 0.010001, at, day, 3 from history order by n
        """)


def holdings(rows, suffix=""):
    totals = Counter()
    for row in rows:
        for figure in ("shares", "cost", "net"):
            totals[row["trade_date"], row["fund"], figure] += row[figure + suffix]
    return totals


def check_charges(allocations):
    days = defaultdict(Counter)
    for row in allocations:
        assert row["net"] == row["cost"] + row["commission"] + row["fee"]
        days[row["trade_date"]].update({key: row[key] for key in ("shares", "cost", "commission", "fee")})
    for day in days.values():
        commission = max(day["shares"] * TERMS["commission_per_share"], TERMS["minimum_commission"])
        fee = day["cost"] * TERMS["fee_per_million"] / 1_000_000
        assert day["commission"] == commission.quantize(CENT, ROUND_HALF_UP)
        assert day["fee"] == fee.quantize(CENT, ROUND_HALF_UP)


def check_adds_up(allocations, fills):
    shares, value, cost = Counter(), Counter(), Counter()
    for fill in fills:
        if "cancelled_at" not in fill:
            shares[fill["trade_date"]] += fill["shares"]
            value[fill["trade_date"]] += fill["shares"] * fill["price"]
    for allocation in allocations:
        shares[allocation["trade_date"]] -= allocation["shares"]
        cost[allocation["trade_date"]] += allocation["cost"]
    assert not any(shares.values())
    assert all(abs(cost[day] - value[day]) <= Decimal("0.005") for day in value)
    check_charges(allocations)


def check_recharged(before, after, corrections):
    for was, now, correction in zip(before, after, corrections, strict=True):
        assert all(was[key] == now[key] for key in ("trade_date", "fund", "shares", "price", "cost"))
        assert correction["reason"] == "changed_terms"
        assert (correction["old_net"], correction["new_net"]) == (was["net"], now["net"])


def run():
    manager, trader, operations = map(hire, ("manager", "trader", "operations"))
    stock = {"symbol": "ACME", "side": "buy"}
    for n in range(FUNDS):
        call(ADMIN, "/funds", {"code": f"F{n}", "name": f"Fund {n}", "manager_id": 2})
        call(manager, "/requests", {**stock, "fund": f"F{n}", "shares": 999_000 + n})
    one_more = call(manager, "/requests", {**stock, "fund": "F0", "shares": 1}, status=[409])
    assert one_more["code"] == "order_full"
    timed(trader, "/orders", {**stock, **TERMS, "broker": "BRK", "lot_size": 100})
    backdate_and_fill()

    now = datetime.now(timezone.utc)
    fill = {"shares": 137, "price": 45, "executed_at": now.isoformat()}
    timed(trader, "/orders/1/fills", {**fill, "reference": "alone"})
    with ThreadPoolExecutor(4) as traders:
        list(traders.map(
            lambda n: call(trader, "/orders/1/fills", {**fill, "reference": f"racing {n}"}),
            range(RACING - 1)))
    one_more = call(trader, "/orders/1/fills", {**fill, "reference": "extra"}, status=[409])
    assert one_more["code"] == "order_full"

    order = timed(trader, "/orders/1/allocate", {"through": str(now.date())})
    assert order["allocated"] == order["filled"]
    before = every_item(operations, "/allocations")
    check_adds_up(before, every_item(operations, "/orders/1/fills"))

    file = [{**allocation, **stock, "broker": "BRK", "reference": str(n).zfill(100)}
            for n, allocation in enumerate(before[:10_000])]
    assert timed(operations, "/confirmations", {"confirmations": file})["added"] == 10_000
    assert timed(operations, "/confirmations", {"confirmations": file})["unchanged"] == 10_000
    assert every_item(operations, "/reports/disagreements") == []
    assert len(every_item(operations, "/reports/unconfirmed")) == len(before) - 10_000
    assert every_item(operations, "/reports/tolerated") == []

    # Cancelling the very first fill disturbs the most days.
    count = timed(trader, "/fills/1/cancel", {})["corrections"]
    after = every_item(operations, "/allocations")
    corrections = every_item(operations, "/reports/corrections")
    check_adds_up(after, every_item(operations, "/orders/1/fills"))
    corrected = holdings(before)
    corrected.update(holdings(corrections, "_change"))
    assert len(corrections) == count and +corrected == +holdings(after)
    print(f"{len(after)} allocations, {count} corrections")

    changed = {(row["trade_date"], row["fund"]) for row in corrections}
    confirmed = {(row["trade_date"], row["fund"]) for row in file}
    disagreeing = every_item(operations, "/reports/disagreements")
    assert {(row["trade_date"], row["fund"]) for row in disagreeing} == changed & confirmed

    # The broker starts again, with every fee out by a cent, which is tolerated for a while.
    sql("update confirmation set voided_at = now()")
    file = [{**row, **stock, "fee": row["fee"] + CENT, "net": row["net"] + CENT,
             "broker": "BRK", "reference": f"again {n}"} for n, row in enumerate(after[:10_000])]
    assert timed(operations, "/confirmations", {"confirmations": file})["added"] == 10_000
    call(operations, "/brokers/BRK/tolerance", {"amount": CENT}, method="PUT")
    assert every_item(operations, "/reports/disagreements") == []
    assert [row["net_difference"] for row in every_item(operations, "/reports/tolerated")] == [CENT] * 10_000
    call(operations, "/brokers/BRK/tolerance", {"amount": 0}, method="PUT")
    assert [row["problems"] for row in every_item(operations, "/reports/disagreements")] == [["fee"]] * 10_000

    # New terms change the charges of every allocation.
    TERMS.update(commission_per_share=Decimal("0.12345"), fee_per_million=Decimal("278.00"))
    timed(trader, "/orders/1/terms", TERMS)
    recharged = every_item(operations, "/allocations")
    check_charges(recharged)
    check_recharged(after, recharged, every_item(operations, "/reports/corrections")[count:])

    order = timed(operations, "/orders/1")
    unfilled = sum(row["unfilled"] for row in every_item(operations, "/reports/unfilled"))
    assert unfilled == order["requested"] - order["allocated"]


with running():
    run()
