#!/usr/bin/env python3
"""Checks the answer for work that whole numbers don't reach, against the inputs that Python needs to reach it.

If some have to be fractions, it's the answer with those annotated `float`. If the work is O(1), the bound is the one
without it. If no fraction gets there either, the function still has a bound.
"""
import itertools
import sys

import bounds
from helpers import report_wrong

VALUES = [-1, 0, 1, 2, -0.5, 0.25, 0.5, 1.5]
HELPERS = "def is_share(x): return 0 < x < 1\ndef twice(ys: list): return ys + ys\n"
PARAMETERS = ["xs: list", "n", "p", "q"]

TESTS = [
    "0 < p < 1", "0 < p < 1 and 0 < q < 1", "0 < p < q < 1", "-1 < q < 0", "not (p <= 1 or p >= 2)", "2 * p == 1",
    "p > 0 and q > 0 and p + q == 1", "p != int(p)", "q % 1", "0 < abs(q) and abs(q) < 1", "0 < min(p, q) and max(p, q) < 1",
    "is_share(p) and is_share(q)", "p // 1 != p",
    "p < 0 and p > 0", "p < q and q <= p", "not (p < q or p == q or p > q)", "abs(p) < 0", "p + 1 < p", "0 < len(xs) < 1",
]

# In each, WORK only runs if TEST holds.
PLACES = [
    "assert TEST\n    WORK", "if not (TEST): raise ValueError('bad')\n    WORK", "if TEST:\n        WORK",
    "if not (TEST): return\n    else:\n        WORK", "if TEST:\n        WORK\n    else: print('bad')",
    "ok = TEST\n    for x in xs:\n        if ok:\n            WORK",
]
HEAVY = ["xs.sort()", "twice(xs)", "while n > 1: n = n / 2.5", "for i in range(n): print(p)", "while n != 0: n -= 1"]
LIGHT = ["print('bad', p)", "other = None"]

# Each has a bound while p and q are whole, and the last has none if they're floats.
BEFORE = ["pass", "twice(xs)", "k = p + q\n    while k > 0: k -= 1"]


def write(name, body, floats=()):
    parameters = ", ".join(f"{parameter}: float" if parameter in floats else parameter for parameter in PARAMETERS)
    return f"def {name}({parameters}):\n    {body}\n"


def needed_fractions(test):
    """Returns the inputs that are fractions whenever the test holds, or None if it never does."""
    scope = {"xs": [0]}
    exec(HELPERS, scope)
    ways = [{"p": p, "q": q} for p in VALUES for q in VALUES if eval(test, scope, {"p": p, "q": q})]
    return [name for name in "pq" if all(way[name] % 1 for way in ways)] if ways else None


def verdict(answer):
    return answer.split("\n")[0]


def main():
    sources, twins, compared = {}, {}, {}
    for at, (test, place, work, before) in enumerate(itertools.product(TESTS, PLACES, HEAVY + LIGHT, BEFORE)):
        name, body, floats = f"f{at}", f"{before}\n    {place.replace('TEST', test)}", needed_fractions(test)
        assert floats != [], test
        sources[name] = write(name, body.replace("WORK", work))
        if floats and work in HEAVY:
            twins[name], compared[name] = write(name, body.replace("WORK", work), floats), str
        else:
            twins[name] = write(name, body.replace("WORK", "pass"))
            compared[name] = verdict if work in LIGHT else lambda answer: "unknown" in verdict(answer)

    answers, expected = bounds.all_answers(sources, HELPERS), bounds.all_answers(twins, HELPERS)
    wrong = [name for name, part in compared.items() if part(answers[name]) != part(expected[name])]
    return report_wrong(wrong, sources, lambda name: f"{answers[name]}\nIt should agree with:\n{expected[name]}")


sys.exit(main())
