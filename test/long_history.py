#!/usr/bin/env python3
"""Reads the unfilled report's first page in a firm with a long history. Set ORDERS for a longer one."""
import os

from old_orders import analyze, vacuum, write_history
from service import ADMIN, running, timed
from statements import check_hardly_compiled, overheard_database, plans_of_last

ORDERS = int(os.environ.get("ORDERS", 30_000))


def rows(orders, status, allocated, funds=range(10)):
    return [(order, f"F{fund}", status, allocated, 100) for order in orders for fund in funds]


def check_page(query, expected, has_next):
    path = f"/reports/unfilled?limit=1000{query}"
    page = timed(ADMIN, path)
    fields = ("order_id", "fund", "status", "allocated", "unfilled")
    assert [tuple(row[field] for field in fields) for row in page["items"]] == expected, path
    assert ("next" in page) == has_next, path
    for plan in plans_of_last("unfilled"):
        check_hardly_compiled(plan, path)


def run():
    write_history(ORDERS)
    vacuum()
    analyze()
    check_page("&fund=F3&status=closed", rows(range(10, 10_001, 10), "closed", 100, funds=[3]), True)
    check_page("&status=closed", rows(range(10, 1001, 10), "closed", 100), True)
    check_page("&status=waiting", [], False)
    check_page("&status=working", [], False)
    check_page("", rows([2], "unallocated", 0) + rows(range(10, 991, 10), "closed", 100), True)


with running(DATABASE_URL=overheard_database()):
    run()
