#!/usr/bin/env python3
"""Tries each mix of the unfilled report's filters on a long history, for its rows and its plans."""
from itertools import product
from urllib.parse import urlencode

from old_orders import analyze, vacuum, write_history, write_large_order
from service import ADMIN, call, running
from statements import check_hardly_compiled, overheard_database, plans_of_last, rows_read

ORDERS = 10_000
STATUSES = ("waiting", "working", "unallocated", "closed")

# Every tenth order left each fund short, and every thousandth from the second isn't allocated.
REPORT = [{"order_id": order, "symbol": f"S{order}", "fund": f"F{fund}", "unfilled": 100,
           "status": "closed" if order % 10 == 0 else "unallocated",
           "allocated": 100 if order % 10 == 0 else 0}
          for order in range(1, ORDERS + 1) if order % 10 == 0 or order % 1000 == 2
          for fund in range(10)]


def matching(wanted):
    return [row for row in REPORT if wanted.items() <= row.items()]


def check_reads(plan, wanted, path):
    """A request costs no more lookups than its row needs."""
    short = matching({name: value for name, value in wanted.items() if name != "status"})
    most = {"fill": len(short)}  # Each of their orders has one.
    if wanted.get("status") == "waiting":
        most["request"] = 0  # None waits.
    if wanted.get("status") == "unallocated":
        most["allocation"] = 0  # Those orders have none.
    for table, limit in most.items():
        count = rows_read(plan, table)
        assert count <= limit, f"{path} read {count} rows of {table}, and needs {limit}"


def check_filter(wanted):
    path = "/reports/unfilled?" + urlencode({**wanted, "limit": 1000})
    page = call(ADMIN, path)
    expected = matching(wanted)
    assert [{field: row[field] for field in REPORT[0]} for row in page["items"]] == expected[:1000], path
    assert ("next" in page) == (len(expected) > 1000), path
    for plan in plans_of_last("unfilled"):
        check_hardly_compiled(plan, path)
        check_reads(plan, wanted, path)


def check_each_mix(**choices):
    for values in product(*([None, *options] for options in choices.values())):
        check_filter({name: value for name, value in zip(choices, values) if value is not None})


def run():
    write_history(ORDERS)
    analyze()
    check_each_mix(status=STATUSES, fund=["F3"])
    vacuum()
    check_each_mix(status=STATUSES, fund=["F3"], symbol=["S10"], order_id=[2, 10])

    # Postgres still expects an order to have one fill.
    write_large_order()
    check_each_mix(status=STATUSES, symbol=["BIG"], order_id=[ORDERS + 1])


with running(DATABASE_URL=overheard_database()):
    run()
