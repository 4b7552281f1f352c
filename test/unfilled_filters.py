#!/usr/bin/env python3
"""Tries each mix of the unfilled report's filters on a long history, for its rows and its plans."""
from itertools import product
from urllib.parse import urlencode

from old_orders import analyze, vacuum, write_history
from service import ADMIN, call, running
from statements import check_hardly_compiled, overheard_database, plans_of_last

ORDERS = 10_000
STATUSES = ("waiting", "working", "unallocated", "closed")

# Every tenth order left each fund short, and every thousandth from the second isn't allocated.
REPORT = [{"order_id": order, "symbol": f"S{order}", "fund": f"F{fund}", "unfilled": 100,
           "status": "closed" if order % 10 == 0 else "unallocated",
           "allocated": 100 if order % 10 == 0 else 0}
          for order in range(1, ORDERS + 1) if order % 10 == 0 or order % 1000 == 2
          for fund in range(10)]


def check_filter(wanted):
    path = "/reports/unfilled?" + urlencode({**wanted, "limit": 1000})
    page = call(ADMIN, path)
    expected = [row for row in REPORT if wanted.items() <= row.items()]
    assert [{field: row[field] for field in REPORT[0]} for row in page["items"]] == expected[:1000], path
    assert ("next" in page) == (len(expected) > 1000), path
    for plan in plans_of_last("unfilled"):
        check_hardly_compiled(plan, path)


def check_each_mix(**choices):
    for values in product(*([None, *options] for options in choices.values())):
        check_filter({name: value for name, value in zip(choices, values) if value is not None})


def run():
    write_history(ORDERS)
    analyze()
    check_each_mix(status=STATUSES, fund=["F3"])
    vacuum()
    check_each_mix(status=STATUSES, fund=["F3"], symbol=["S10"], order_id=[2, 10])


with running(DATABASE_URL=overheard_database()):
    run()
