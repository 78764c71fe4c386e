#!/usr/bin/env python3
"""Checks that whatever a recursive call does to a table is seen by its caller.

In each function, the last call leaves a row of k items in the table, in one of many ways. Its caller
then takes k^2 steps on that row, which the bound has to allow for.
"""
import itertools
import sys

import bounds

TABLES = ["[[]]", "[None]", "{0: []}"]

# How the caller passes its table t, and how the call then gets at it.
ROUTES = [
    ("t", "pass"),
    ("[t, NEW_LONG][0]", "pass"),
    ("t", "t = [t, NEW_LONG][0]"),
    ("same(t)", "t = same(t)"),
]

# What the call does, and where that leaves the row.
CHANGES = [
    ("t[0] = long", "t[0]"),
    ("t[0] = long[:]", "t[0]"),
    ("t[0] = []; t[0].extend(long)", "t[0]"),
    ("row = []; row += long; t[0] = row", "t[0]"),
    ("row = []; t[0] = row; row += long", "t[0]"),
    ("row = []; t[0] = row; t = None; row += long", "t[0]"),
    ("row = []; t[0] = row; fill(row, k)", "t[0]"),
    ("row = stored(t); row += long", "t[0]"),
    ("row = []; t[0] = (row, 1); row += long", "t[0][0]"),
    ("row = []; t[0] = row; row.append(long)", "t[0][0]"),
    ("row = [[]]; t[0] = row; row[0] = long", "t[0][0]"),
    ("row, cell = [], []; t[0] = row; row.append(cell); cell += long", "t[0][0]"),
    ("row, cell = empty(), empty(); t[0] = row; row.append(cell); cell += long", "t[0][0]"),
]

HELPERS = """
def same(t): return t
def empty(): return []
def stored(t):
    row = []
    t[0] = row
    return row
def fill(row, k):
    if k > 0: row.append(1); fill(row, k - 1)
"""


def write(name, table, route, change):
    new_long = "{0: long}" if table.startswith("{") else "[long]"
    (passed, received), (action, row) = (part.replace("NEW_LONG", new_long) for part in route), change
    return f"""def {name}(k):
    long = [1] * k
    def go(n, t):
        if n <= 0:
            {received}
            {action}
            return
        t = {table}
        go(n - 1, {passed})
        print([{row}] * len({row}))
    go(1, {table.replace("[]", "long")})
"""


def main():
    sources = {f"f{at}": write(f"f{at}", *case) for at, case in enumerate(itertools.product(TABLES, ROUTES, CHANGES))}

    # The check has to be able to fail, on every one of them.
    for name, source in sources.items():
        assert bounds.complaint(source + HELPERS, name, f"{name}: O(k)"), source
    return bounds.count_outgrown(sources, bounds.explain(sources, HELPERS), HELPERS) > 0


sys.exit(main())
