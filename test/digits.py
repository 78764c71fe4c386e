#!/usr/bin/env python3
"""Checks that a loop over a number's digits is counted or unknown, however the number gets to `str`.

Python says whether the string gets longer as n does. The items of xs stay as they are.
"""
import itertools
import sys

import bounds
from helpers import report_wrong

HELPERS = """
def same(x): return x
def passed_down(x, k): return x if k <= 0 else passed_down(x, k - 1)
"""

# Each sets `v`. The first ones only have the items of xs and constants to go on.
FEW = [
    "v = xs[0]", "v = xs[0] + xs[1]", "v = max(xs)", "v = xs[0] if n else 0", "v = xs[0] if n else 2 * xs[1]",
    "v = xs[0]\n    if v < 0: v = -v", "v = xs[0]\n    for x in xs: v = max(v, x * x, abs(x) // 2, sum(xs))",
    "v, run = xs[0], 0\n    for x in xs: run = max(x, run + x); v = max(v, run)",
    "v, run = xs[0], 1\n    for x in xs: run *= x; v = max(v, run)",
    "ys = xs + [n % 10]; v = ys[-1]",
    "v = sum(xs)", "v = 0\n    for x in xs: v += x", "v = 1\n    for x in xs: v *= x", "v = all(xs)",
]
MANY = [
    "v = n", "v = n + n", "v = n + xs[0]", "v = n * n", "v = 2 ** n", "v = n | 1", "v = int(str(n))", "v = sum(range(n))",
    "v = xs[0] ** n", "v = xs[0] << n", "v = int(n / xs[0])", "v = round(n * 1.5)", "v = w", "v = max(range(n))",
    "v = xs[0]\n    for _ in range(n): v *= 2", "v = xs[0]\n    for _ in range(n): v += 1",
    "v = xs[0]\n    for _ in range(n): v = sum([v, v, 1])", "v = xs[0] if n < 0 else sum([1] * n)",
    "v = xs[0]\n    for i in range(n): v = i", "v = 1 if n else xs[0]\n    for _ in range(n): v = v + v",
    "v = 0\n    for _ in range(n): v = v * 10 + xs[0]", "v = sum(xs)\n    for _ in range(n): v *= 2", "v = sum(xs) + n",
    "v = sum(xs)\n    for _ in range(n): v += 1", "v = round(n / xs[0])", "v = 0\n    for _ in range(n): v += all(xs)",
    "v = 0\n    for _ in range(n): v += 1 if n else xs[0]", "v = sum([1] * n + xs)", "v = sum([1 * 1 for _ in range(n)])",
    "v = 1 * xs[0]\n    for _ in range(n): v += v", "v = 1 * xs[0]\n    for _ in range(n): v *= 2",
    "v, p = 0, 1\n    for _ in range(n): v += p; p *= xs[0] if v < 0 else 1",
    "v = all(xs) and n", "v = n > 0\n    for _ in range(n): v += n > 0", "v = (n > 0) | n",
]

# Each is a way for it to get to `str`.
ROUTES = [
    "s = str(v)", "s = str(same(v))", "s = str(passed_down(v, 3))", "s = str([v][0])", "s = str({0: v}[0])",
    "s = str(v if n else xs[0])", "s = str(max(v, xs[0]))", "s = str((xs + [v])[-1])", "xs[0] = v; s = str(xs[0])",
    "xs.append(v); s = str(xs.pop())", "s = str({1: xs[0]}.get(0, v))", "s = ''\n    for u in (xs[0], v): s = str(u)",
    "s = str(v + xs[0] if n else xs[0])", "s = str(v if n else 'none')", "s = str([v])", "s = str((0, v))",
    "s = str(xs[0] if n < 0 else abs(v))", "s = str(xs[0] if n < 0 else int(v))",
]


def main():
    sources, grows = {}, {}
    for at, (value, route) in enumerate(itertools.product(FEW + MANY, ROUTES)):
        name, scope = f"f{at}", {}
        sources[name] = (f"def {name}(n, xs: list, w: int | float):\n    {value}\n    {route}\n"
                         "    for digit in s: pass\n    return len(s)\n")
        exec(HELPERS + sources[name], scope)
        grows[name] = scope[name](3003, [2, 3], 3003) > scope[name](33, [2, 3], 33)
        assert grows[name] == (value in MANY), sources[name]

    answers = bounds.explain(sources, HELPERS)
    is_few = {name: name in answers and "`s`, so there are O(1) trips" in " ".join(answers[name].split()) for name in sources}

    # Refusing every number won't do.
    wrong = [name for name in sources if is_few[name] == grows[name]]
    return report_wrong(wrong, sources, lambda name: f"Its digits should be {'counted' if grows[name] else 'O(1)'}.")


sys.exit(main())
