#!/usr/bin/env python3
"""Checks that no bound loses a factor of log n.

It writes random functions that halve, double, sort and divide, and compares their counted steps with
their bounds. Usage: logarithms.py [COUNT [SEED]]
"""
import random
import sys

import bounds
from helpers import indented

HELPERS = """
import math
def merge_sort(xs: list):
    if len(xs) <= 1: return xs
    a, b = merge_sort(xs[:len(xs) // 2]), merge_sort(xs[len(xs) // 2:])
    out, i, j = [], 0, 0
    while i < len(a) and j < len(b):
        if a[i] <= b[j]:
            out.append(a[i]); i += 1
        else:
            out.append(b[j]); j += 1
    return out + a[i:] + b[j:]
def binary_search(n):
    lo, hi = 0, n
    while lo < hi:
        mid = (lo + hi) // 2
        if mid < n: lo = mid + 1
        else: hi = mid
def halvings(n):
    return 0 if n <= 1 else 1 + halvings(n // 2)
def sort_prefixes(xs: list):
    for i in range(len(xs)): sorted(xs[:i])
def search_each_half(n):
    while n > 0:
        binary_search(n)
        n //= 2
"""


def work(rng, size, depth):
    """Writes lines whose cost depends on `size`."""
    v = f"v{depth}"
    if depth >= 2 or rng.random() < 0.25 + 0.3 * depth:
        return [rng.choice([
            "pass", f"sum(range({size}))", f"sum(range({size}))", f"sorted(range({size}))", f"([1] * {size}).sort()",
            f"merge_sort([1] * {size})", f"binary_search({size})", f"halvings({size})", f"halvings({size} * {size})",
            f"sum(range(int(math.log2({size} + 1))))", f"sum(range(math.isqrt({size})))",
        ])]

    start, header, step = rng.choice([
        (f"{v} = {size}", f"while {v} > 0:", f"{v} //= {rng.choice([2, 2, 4])}"),
        (f"{v} = 1", f"while {v} < {size}:", rng.choice([f"{v} *= 2", f"{v} = 2 * {v} + 1"])),
        (f"{v} = 1", f"while {v} * {v} < {size}:", f"{v} += {v}"),
        (f"{v} = 0", f"while {v} < {size}:", f"{v} = ({v} + {size}) // 2 + 1"),
        ("pass", f"for {v} in range({size}):", "pass"),
        ("pass", f"for {v} in range(int(math.log2({size} + 1))):", "pass"),
    ])
    body = work(rng, rng.choice([size, v]), depth + 1) + [step]
    return [start, header, *indented(body)]


def write(rng, name):
    """Writes a function of a number or a list, which may call itself on fractions of that, and count its depth."""
    is_list = rng.random() < 0.5
    size = "len(x)" if is_list else "x"

    def calls():
        divisor = rng.choice([2, 2, 4])
        call = f"go(x[:{size} // {divisor}], depth + 1)" if is_list else f"go(x // {divisor}, depth + 1)"
        count = rng.choice([1, 2, divisor, divisor, 4])
        return rng.choice(["; ".join([call] * count), f"for _ in range({count}): {call}"])

    body = [f"if {size} <= 1: return {rng.choice(['0', '0', 'sum(range(depth))'])}"]
    if rng.random() < 0.5:
        body += work(rng, size, 0) + work(rng, size, 2) * rng.randint(0, 1)
    else:
        body += work(rng, rng.choice([size] * 4 + ["depth"]), 1)
        body += rng.choice([[calls()]] * 3 + [[f"if {size} % 2:", f"    {calls()}", "    return", calls()]])
    return f"def {name}(y):\n    def go(x, depth):\n" + "".join(f"        {line}\n" for line in body) + "    go(y, 0)\n"


def main(count=150, seed=1):
    rng = random.Random(seed)
    sources = {f"f{i}": write(rng, f"f{i}") for i in range(count)}
    answers = bounds.explain(sources, HELPERS)
    assert sum("log" in bounds.bound_in(answer) for answer in answers.values()) > count / 2

    # The check has to be able to fail.
    for name, too_low in [("merge_sort", "n"), ("binary_search", "1"), ("halvings", "1"), ("sort_prefixes", "n^2"),
                          ("search_each_half", "log n")]:
        assert bounds.complaint(HELPERS, name, f"{name}: O({too_low})\n `xs` is a list of n small items."), name
    return bounds.count_outgrown(sources, answers, HELPERS) > 0


sys.exit(main(*map(int, sys.argv[1:])))
