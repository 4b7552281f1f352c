#!/usr/bin/env python3
"""Loads the largest files of wrong confirmations, and checks that the report on them stays quick."""
import time

from service import call, hire, running, sql

ROWS = 10_000
SECONDS = 5  # A page takes about a fiftieth of this.


def load(operations, cost):
    trade = {"broker": "BRK", "order_id": 1, "trade_date": "2027-01-04", "symbol": "ACME",
             "side": "buy", "shares": 100, "price": 10, "cost": cost}
    file = [{**trade, "reference": str(n), "fund": "F0"} for n in range(ROWS)]
    call(operations, "/confirmations", {"confirmations": file})


def check_report(operations):
    began = time.monotonic()
    items = call(operations, "/reports/disagreements")["items"]
    seconds = time.monotonic() - began
    assert seconds < SECONDS, f"a page took {seconds:.0f} s"
    assert [item["problems"] for item in items] == [["no_allocation", "duplicate"]] * 1000


def run():
    operations = hire("operations")
    for cost in range(4):
        load(operations, cost)
    sql("analyze confirmation")
    check_report(operations)


with running():
    run()
