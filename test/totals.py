#!/usr/bin/env python3
"""Checks that writing out a total costs what writing out an item does, unless it's made from itself twice over."""
import itertools
import random
import sys

import bounds

HELPERS = """
def total(xs):
    t = 0
    for x in xs: t += x
    return t
def total_from(xs, i): return 0 if i >= len(xs) else xs[i] + total_from(xs, i + 1)
def carried(xs, i, t): return t if i >= len(xs) else carried(xs, i + 1, t + xs[i])
def product(xs):
    p = 1
    for x in xs: p *= x
    return p
def product_from(xs, i): return 1 if i >= len(xs) else xs[i] * product_from(xs, i + 1)
def halves(xs, lo, hi):
    if hi - lo <= 1: return sum(xs[lo:hi])
    left, right = halves(xs, lo, (lo + hi) // 2), halves(xs, (lo + hi) // 2, hi)
    return left + right
def both(xs):
    if len(xs) <= 1: return sum(xs), product(xs)
    (a, p), (b, q) = both(xs[:len(xs) // 2]), both(xs[len(xs) // 2:])
    return a + b, p * q
def has(xs, i): return False if i >= len(xs) else True if xs[i] else has(xs, i + 1)
def search(xs, i): return (i == len(xs), i) if i >= len(xs) or xs[i] else search(xs, i + 1)
def mark(xs, i, flags):
    if i < len(xs): flags.append(xs[i] > 0); mark(xs, i + 1, flags)
"""

# Each sets `v` to what's promised to be short.
SHORT = [
    "v = sum(xs)", "v = max(xs) - min(xs)", "v = xs[0] * xs[1]", "v = sum(xs) * sum(xs) - sum(x * x for x in xs)",
    "v = sum(sum(row) for row in grid)", "v = total(xs) - total(grid[0])", "v = total([total(row) for row in grid])",
    "v = total_from(xs, 0)", "v = carried(xs, 0, 0)", "v = product(xs)", "v = product(xs) - sum(xs)",
    "v = 0; for x in xs: v -= x", "v = 1; for x in xs: v += x", "v = 0.0; for x in xs: v += x",
    "v = 0; for x in xs: v = v + x if x > 0 else v", "v = 0; for row in grid: v += sum(row)",
    "v = 0; for row in grid: v = max(v, total(row))", "v = 0; for x in xs: v += x ** 2",
    "v = 0; for i in range(n, len(xs)): v += xs[i] - xs[i - n]",
    "sums = [0]; for x in xs: sums.append(sums[-1] + x); v = sums[-1] - sums[n]",
    "sums = {}; for x in xs: sums[x] = sums.get(x, 0) + x; v = sums[n]",
    "v = product(xs) - product(grid[0])", "v = product_from(xs, 0) * product_from(xs, n)",
    "v = 1; for row in grid: v *= product(row)", "v = 0; for row in grid: v += product(row)",
    "v = sum(product(row) for row in grid)", "v, p = 0, 1; for x in xs: v, p = v + p, p * x",
    "ps = [1]; for x in xs: ps.append(ps[-1] * x); v = ps[0] * ps[-1]", "v = w = 0.0; for x in xs: w += x; v = w + w",
    "v = halves(xs, 0, len(xs))", "v = 0; for row in grid: v += halves(row, 0, len(row))", "v = both(xs)[0] - both(xs)[1]",
    "v = total([total(xs), total(grid[0])])",
    "v = sum(xs) / len(xs)", "v = round(total(xs) / len(xs), 2)", "v = n / len(xs)", "v = round(n / 3, n)",
    "v = any(xs)", "v = all(x > 0 for x in xs)", "v = sum(xs) > n",
    "t = 1; for x in xs: t *= 2; v = t / 2", "t = 1; for x in xs: t *= 2; v = (t / 2, t / 3)",
    "v = has(xs, 0)", "v = search(xs, 0)[0]", "flags = []; mark(xs, 0, flags); v = flags[0]",
    "v = xs[0] > 0 or all(xs)", "v = all(xs) and n > 0", "v = n > 0 if xs else None", "v = n > 0 if xs else 'empty'",
    "v = True; for x in xs: v &= x > 0", "v = False; for x in xs: v |= x == n", "v = (n > 0) ^ any(xs)",
    "v = n > 0; for row in grid: v = v and all(row)", "v = any(xs); for x in xs: v = x > 0",
    "v = False; for row in grid: v = any(row) if v else n > 0",
]

# Each works on the string that's made of IT.
USES = ["print('Total: ' + str(IT))", "for x in xs: print(str(IT) * n)", "return ' '.join([str(IT) for x in xs])",
        "print(f'{IT!s}')"]


def function(name, code):
    return f"def {name}(n, xs: list, grid: list[list]):\n    item = max(xs)\n" + "".join(f"    {line}\n" for line in code.split("; "))


def count_unlike_items():
    cases = list(itertools.product(SHORT, USES))
    sources = {f"{it}{at}": function(f"{it}{at}", f"{value}; {use.replace('IT', it)}")
               for at, (value, use) in enumerate(cases) for it in ("v", "item")}
    answers = bounds.explain(sources, HELPERS)
    wrong = [f"v{at}" for at in range(len(cases))
             if f"v{at}" not in answers or bounds.bound_in(answers[f"v{at}"]) != bounds.bound_in(answers[f"item{at}"])]
    for name in wrong:
        print(sources[name], "It should cost what it does with `item`.\n")
    print(f"{len(wrong)} of {len(cases)} short numbers don't cost what an item does")
    return len(wrong)


class Tally:
    """Stands for a number, and counts how many times an item went into it."""

    def __init__(self, items):
        self.items = items

    def __add__(self, other):
        return Tally(self.items + getattr(other, "items", 0))

    __radd__ = __sub__ = __rsub__ = __mul__ = __rmul__ = __add__


def random_loop(rng):
    steps = [f"{target} = {rng.choice('abcx')} {rng.choice('+-*')} {rng.choice('abcxx')}" for target in rng.sample("abc", 3)]
    return "a = b = c = 0; for x in xs:; " + "; ".join("    " + step for step in steps)


def runs_away(loop):
    """Whether exponentially many items go into a, b or c."""
    scope = {"xs": [Tally(1)] * 300}
    exec(loop.replace("; ", "\n"), scope)
    return any(getattr(scope[name], "items", 0) > 300 ** 4 for name in "abc")


def count_misjudged_loops():
    rng = random.Random(1)
    loops = {f"f{at}": random_loop(rng) for at in range(400)}
    sources = {name: function(name, f"{loop}; print(str(sum(xs)) + str(a) + str(b) + str(c))") for name, loop in loops.items()}
    answers = bounds.explain(sources)
    wrong = [name for name, loop in loops.items() if (name in answers) == runs_away(loop)]
    for name in wrong:
        print(sources[name], "It should be unknown.\n" if name in answers else "It should have a bound.\n")
    print(f"{len(wrong)} of {len(loops)} loops are misjudged, and {sum(map(runs_away, loops.values()))} run away")
    return len(wrong)


sys.exit(count_unlike_items() + count_misjudged_loops() > 0)
