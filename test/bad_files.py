#!/usr/bin/env python3
"""Loads the largest files of wrong confirmations, and checks that the report on them stays quick."""
import time

from service import call, hire, running, sql, timed

ROWS = 10_000
SECONDS = 5  # A page takes about a fiftieth of this.


def load(operations, cost, funds):
    """The rows go to the funds in turn. Each has the reference of a row in the last file."""
    trade = {"broker": "BRK", "order_id": 1, "trade_date": "2027-01-04", "symbol": "ACME",
             "side": "buy", "shares": 100, "price": 10, "cost": cost}
    file = [{**trade, "reference": str(n), "fund": f"F{n % funds}"} for n in range(ROWS)]
    return timed(operations, "/confirmations", {"confirmations": file})


def check_report(operations, funds):
    for query in ("", "?order_id=1", "?trade_date=2027-01-04"):
        began = time.monotonic()
        items = call(operations, "/reports/disagreements" + query)["items"]
        seconds = time.monotonic() - began
        assert seconds < SECONDS, f"a page took {seconds:.0f} s, with {funds=} and {query=}"
        assert [item["reference"] for item in items] == [str(n) for n in range(1000)]
        for n, item in enumerate(items):
            has_twin = n >= funds or n + funds < ROWS
            assert item["problems"] == ["no_allocation"] + ["duplicate"] * has_twin

        began = time.monotonic()
        assert call(operations, "/reports/tolerated" + query)["items"] == []
        assert time.monotonic() - began < SECONDS, f"the tolerated were slow, with {funds=} and {query=}"


def check_first_voids(operations):
    """Postgres last saw no voided version, so it expects to find none."""
    load(operations, 100, ROWS)
    sql("analyze confirmation")
    load(operations, 101, ROWS)
    began = time.monotonic()
    assert len(load(operations, 100, ROWS)["stale"]) == ROWS
    assert time.monotonic() - began < SECONDS, "an old file was slow to load"
    sql("truncate confirmation restart identity")


def run():
    operations = hire("operations")
    check_first_voids(operations)
    spreads = [1, 1, 1, 1, ROWS, 2, 100, ROWS - 500, 1]
    for cost, funds in enumerate(spreads):
        if cost > 0 and funds != spreads[cost - 1]:  # An amendment can't change the fund.
            sql("update confirmation set voided_at = now() where voided_at is null")
        load(operations, cost, funds)

        # Postgres plans by the last file's statistics, and then by this one's.
        check_report(operations, funds)
        sql("analyze confirmation")
        check_report(operations, funds)

    # The first file is still known, under all that came after it.
    assert load(operations, 0, spreads[0])["stale"] == list(range(1, ROWS + 1))


with running():
    run()
