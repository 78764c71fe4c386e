#!/usr/bin/env python3
"""Checks that a base case with an equation, or a memo's starting key, gets the blame that an inequality does."""
import itertools
import sys

import bounds
from helpers import report_wrong

# Each is a base case with an equation, the same with an inequality, and a step toward it.
BASES = [
    ("n == 0", "n <= 0", "n - 1, k, xs"), ("1 == n", "1 >= n", "n // 2, k, xs"),
    ("n == 0 or n == 1", "n <= 0 or n <= 1", "n - 2, k, xs"), ("n in (1, 2)", "n <= 2", "n - 1, k, xs"),
    ("not n", "n <= 0", "n - 1, k, xs"), ("not n != 0", "n <= 0", "n - 1, k, xs"),
    ("n // 10 == 0", "n // 10 <= 0", "n // 10, k, xs"), ("n == 10", "n >= 10", "n + 1, k, xs"),
    ("n == len(xs)", "n >= len(xs)", "n + 1, k, xs"), ("len(xs) == n", "len(xs) >= n", "n, k, xs + [0]"),
    ("len(xs) == 1", "len(xs) <= 1", "n, k, xs[1:]"), ("k == n", "k <= n", "n + 1, k - 1, xs"),
    ("n == k", "n >= k", "(n + k) // 2 + 1, k, xs"), ("k == 0 or k == n", "k <= 0 or k >= n", "n - 1, k, xs"),
]
BODIES = [
    "if BASE: return 1\n  return WORK", "if not (BASE):\n    return WORK", "if BASE: r = 1\n  else: r = WORK",
    "return (BASE) or \\\n    WORK", "return 1 if BASE else \\\n    WORK",
]

KEYS = [("1: 0", "n <= 1", "n // 2, k, xs"), ("0: 0, 1: 1", "n <= 1", "n - 2, k, xs"), ("9: 0, 10: 1", "n >= 9", "n + 1, k, xs")]
MEMO = "known = {KEYS}\n  def go(n, k, xs):\n    BASE\n    if n not in known: known[n] = WORK\n    return known[n]\n  return go(n, k, xs)"

# None has a bound, whatever its base case is, except the last if a memo keeps its answers.
WORKS = ["(f(STEP),\n    f(n, k, xs))", "(f(n, k, xs),\n    f(STEP))", "[f(STEP) for i in range(k * k)]"]


def twins():
    """Yields the body of a function, and the same with an inequality."""
    for at, ((equation, inequality, step), body) in enumerate(itertools.product(BASES, BODIES)):
        work = WORKS[at % len(WORKS)]
        body = body.replace("WORK", work.replace("STEP", step))
        yield body.replace("BASE", equation), body.replace("BASE", inequality)
    for (keys, inequality, step), work in itertools.product(KEYS, WORKS[:-1]):
        body = MEMO.replace("WORK", work.replace("STEP", step).replace("f(", "go("))
        yield body.replace("KEYS", keys).replace("BASE", "pass"), body.replace("KEYS", "").replace("BASE", f"if {inequality}: return 0")


def main():
    sources, inequalities = (
        {f"f{at}": f"def f(n, k, xs):\n  {body}\n".replace("f(", f"f{at}(") for at, body in enumerate(bodies)}
        for bodies in zip(*twins()))
    answers, expected = bounds.all_answers(sources), bounds.all_answers(inequalities)
    assert all(answer.startswith(f"{name}: unknown") for name, answer in expected.items())
    wrong = [name for name in sources if answers[name] != expected[name]]
    return report_wrong(wrong, sources, lambda name: f"{answers[name]}\nIt should be:\n{expected[name]}")


sys.exit(main())
