#!/usr/bin/env python3
"""Checks that `x in range(n)` is one step if Python makes x an int, and otherwise a search."""
import itertools
import sys

import bounds
from helpers import report_wrong

START = "import math\ndef same(x): return x\ndef nothing(): pass\n"
PARAMETERS = "n, m, xs: list[int], p: float, q: int | float, ps: list[float], d: dict"
INPUTS = {"n": 6, "m": 3, "xs": [2, 4], "p": 0.5, "q": 0.5, "ps": [0.5], "d": {0: 1}}

VALUES = [
    "n", "m * m", "n // m", "n & m", "xs[0]", "xs[0] ** 2", "len(xs)", "sum(xs)", "sum(range(3))", "any(ps)", "ord('a')",
    "'a'.isdigit()", "int(p)", "round(p)", "math.floor(p)", "math.ceil(p)", "math.isqrt(xs[0])", "bool(p)", "d[0]",
    "d.get(1, 0)", "max(range(3))",
    "0.5", "math.pi", "p", "q", "ps[0]", "n / 2", "n / m", "xs[0] / xs[1]", "p // 1", "2 ** -m", "xs[0] ** -1", "float(n)",
    "sum(ps)", "round(p, 1)", "math.sqrt(n)", "math.sqrt(xs[0])", "math.log(n, 2)", "divmod(p, 2)[0]",
    "None", "d.get(1)", "nothing()", "xs.append(1)",
]

# Each is a way for a value to get to the test.
ROUTES = [
    "x = {}", "x = same({})", "x = [{}][0]", "x = {} if m else 0", "x = 0\n    for _ in range(2): x = {}",
    "x = {} - 1", "x = 2 * {}", "x = abs({})", "x = max({}, -1)", "x = sum([{}])",
]


def main():
    sources, expected = {}, {}
    for at, (value, route) in enumerate(itertools.product(VALUES, ROUTES)):
        line, scope = route.format(f"({value})"), {**INPUTS, "xs": INPUTS["xs"][:]}
        try:
            exec(START + line.replace("\n    ", "\n"), scope)
        except TypeError:
            continue
        sources[f"f{at}"] = f"def f{at}({PARAMETERS}, size):\n    {line}\n    return x in range(size)\n"
        expected[f"f{at}"] = not isinstance(scope["x"], int)

    answers = bounds.explain(sources, START)
    wrong = [name for name in sources if name not in answers or ("size" in bounds.bound_in(answers[name])) != expected[name]]
    return report_wrong(wrong, sources, lambda name: f"This should be {'a search' if expected[name] else 'one step'}.")


sys.exit(main())
