#!/usr/bin/env python3
"""Checks what's concluded from the length of a range or a slice against the lengths that Python gives them.

Each function copies a list if a length passes some test. The copy has to be counted if any small input gets there.
"""
import itertools
import sys

import bounds
from helpers import report_wrong

# Each has from 1 to n items.
STEPPED = [
    "range(0, n, STEP)", "range(n, 0, -STEP)", "range(3, n + 3, STEP)", "range(-1, -n - 1, -STEP)",
    "range(0, n, STEP + 1)",
]
SLICED = ["range(n)[::STEP]", "list(range(n))[::-STEP]"]

# Each is a way to find how many there are.
MEASURES = [
    "size = len(IT)", "size = len(list(IT))", "size = len(tuple(IT))", "size = len(sorted(IT))", "r = IT; size = len(r[:])",
    "size = len(list(reversed(IT)))", "size = len(list(enumerate(IT)))", "size = len(list(zip(IT, range(n))))",
    "size = len(list(zip(range(n), IT)))", "out = []; out.extend(IT); size = len(out)",
]
LOOPS = ["size = len([i for i in IT])", "size = len(set(IT))", "size = 0\n    for i in IT: size += 1"]
TESTS = ["size < n", "size == n", "size > n", "size == 0", "size == 1 and n > 1", "2 * size < n - 1"]


def main():
    sources, is_reached, is_exact = {}, {}, {}
    for at, (items, step, measure, test) in enumerate(itertools.product(STEPPED + SLICED, "k12", MEASURES + LOOPS, TESTS)):
        name, scope = f"f{at}", {}
        line = measure.replace("IT", items.replace("STEP", step))
        sources[name] = f"def {name}(n, k, xs):\n    if n < 1 or k < 1: return\n    {line}\n    if {test}: return xs[:]\n"
        exec(sources[name], scope)
        is_reached[name] = any(scope[name](n, k, [0]) for n in range(1, 13) for k in range(1, 5))
        is_exact[name] = items in STEPPED and measure in MEASURES

    # Counting every copy won't do.
    answers = bounds.explain(sources)
    is_counted = {name: name not in answers or "`xs` is a list" in answers[name] for name in sources}
    wrong = [name for name in sources if is_counted[name] != is_reached[name] and (is_reached[name] or is_exact[name])]
    return report_wrong(wrong, sources, lambda name: f"The copy should be {'counted' if is_reached[name] else 'unreachable'}.")


sys.exit(main())
