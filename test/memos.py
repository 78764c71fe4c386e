#!/usr/bin/env python3
"""Checks that a memo is only credited with what it really saves.

It writes random recursive functions whose memos are sound or are broken in some way, has $PROGRAM explain
them, and then runs each on larger and larger inputs while counting its steps. Usage: memos.py [COUNT [SEED]]
"""
import random
import sys
import threading

import bounds
from helpers import indented

COUNTED = "keeps its answers"


class Writer:
    """Writes a function of the numbers n and k, and of a collection xs."""

    def __init__(self, rng, name):
        self.rng, self.name = rng, name
        self.is_nested = rng.random() < 0.4
        self.callee = "go" if self.is_nested else name
        self.place = self.pick("decorator", "decorator", "parameter", "none", "default", "file",
                               "enclosing" if self.is_nested else "default")
        self.memo = f"memo_{name}" if self.place == "file" else "memo"

    def pick(self, *options):
        return self.rng.choice(options)

    def mostly(self, usual, *slips):
        return usual if self.rng.random() < 0.88 else self.pick(*slips)

    def call(self, *more):
        n = self.mostly(self.pick("n - 1", "n - 1", "n - 2", "n // 2", *more * 4), "n", "n + 1", "n // 3", "n - k")
        k = self.mostly(self.pick("k", "k", "k", "k - 1", "k + 1", "k // 2", "1 - k", "0"), "2 * k", "k + n", "n", "k * k % 3")
        memo = {"parameter": self.mostly(", memo", ", {}", ", memo.copy()"), "none": self.mostly(", memo", ""),
                "default": self.pick("", "", ", memo")}.get(self.place, "")
        return f"{self.callee}({n}, {k}{'' if self.is_nested else ', xs'}{memo})"

    def work(self):
        return self.pick(*["pass"] * 6, "sum(xs)", "sum(range(n))", "sum(range(k))", "xs[0]")

    def calls(self):
        """Returns lines that recurse, and leave the answer in r."""
        return self.pick(
            [f"r = {self.call()} + {self.call()}"],
            [f"r = max({self.call()}, {self.call()}, {self.call()})"],
            [f"r = {self.call()}", f"if {self.pick('n % 2', 'k > 0', 'k < n')}: r += {self.call()}"],
            ["r = 0", f"for i in range(n): r += {self.call('i', 'n - i - 1')}"],
            ["r, i = 0, 1", "while i * i <= n:", f"    r += {self.call('n - i * i')}", "    i += 1"],
            ["r = 0", "for c in xs:", f"    if {self.pick('c <= n', 'c <= n', 'c != n', 'c < k')}: r += {self.call('n - c')}"],
            [f"r = {self.call()}", f"if xs[{self.mostly('1', '2')}] <= n: r += {self.call('n - xs[1]')}"],
        )

    def remembered(self, base):
        """Returns the body of a function that keeps its answers in a dict."""
        memo, key = self.memo, self.mostly("(n, k)", "n", "k", "(k, n)")
        start = [self.mostly("if memo is None: memo = {}", "memo = memo or {}", "memo = memo or {-9: 0}")] * (self.place == "none")
        start += [self.mostly("pass", "k = abs(k)", "k = min(k, n)", "k += len(xs)", "xs[0]", f"{self.call()} if n > 1 else 0")]
        if self.rng.random() < 0.3:
            start, key = start + [f"key = {key}"], "key"
        found = self.mostly(f"{key} in {memo}", f"n % 2 and {key} in {memo}", f"{key} in {memo} and {memo}[{key}] < 0")
        slip = self.mostly("pass", "n -= 1", "k = 0", "if n % 3: return r", f"if (n - 1, k) in {memo}: del {memo}[n - 1, k]",
                           f"if (n - 2, k) in {memo}: {memo}.pop((n - 2, k))")
        store = self.mostly(f"{memo}[{key}] = r", "pass", f"{memo}[n + 1, k] = r", f"if n % 2: {memo}[{key}] = r")
        miss = [self.work(), *self.calls(), slip, store]
        if self.rng.random() < 0.3:
            return [*start, *base, f"if not ({found}):", *indented(miss), f"return {memo}[{key}]"]
        lookup = [f"if {found}: return {memo}[{key}]"]
        return [*start, self.work(), *self.pick(base + lookup, lookup + base), *miss, "return r"]

    def function(self):
        ended = self.pick("n <= 0", "n <= 1", "n < 0", "n == 0", "n <= 0 or k <= 0", "n <= 0 or k < 0", "n <= 0 or k > n")
        base = [f"if {ended}: return {self.pick('1', '1', '1', 'sum(xs)')}"]
        if self.place == "decorator":
            header = [self.mostly(self.pick("@cache", "@lru_cache(None)"), "@lru_cache(1)", "@lru_cache(maxsize=2)")]
            body = [self.work(), *base, self.work(), *self.calls(), "return r"]
        else:
            header, body = [], self.remembered(base)
        memo = {"parameter": ", memo", "none": ", memo=None", "default": ", memo={}"}.get(self.place, "")
        lines = [*header, f"def {self.callee}(n, k{'' if self.is_nested else ', xs'}{memo}):", *indented(body)]
        if self.is_nested:
            first = f"go({self.pick('n', 'n', 'len(xs)', '2 * n')}, {self.pick('k', 'k', '0', 'n')}{', {}' * (self.place == 'parameter')})"
            end = self.mostly(f"return {first}", f"for j in range(k): {first}")
            lines = [f"def {self.name}(n, k, xs):", *indented(["memo = {}"] * (self.place == "enclosing") + lines + [end])]
        top = ["from functools import cache, lru_cache"] + [f"{self.memo} = {{}}"] * (self.place == "file")
        return "\n".join(top + lines) + "\n"


def jump(source, name, answer):
    """Says if the steps leap ahead of the bound. An exponential has to be stopped before a trend shows."""
    trial = bounds.Trial(source, name, answer)
    for direction in trial.directions():
        ratios = [run.ratio for run in trial.runs(direction, bounds.SIZES[:5], bounds.MAX_STEPS)]
        if any(later > max(3.5 * earlier, 20) for earlier, later in zip(ratios[1:], ratios[2:])):
            return f"as {direction} doubled, steps / bound went {[round(ratio, 2) for ratio in ratios]}"


def main(count=200, seed=1):
    rng = random.Random(seed)
    sources = {f"f{i}": Writer(rng, f"f{i}").function() for i in range(count)}
    answers = bounds.explain(sources)
    counted = {name: answer for name, answer in answers.items() if COUNTED in answer}
    print(f"{len(counted)} memos are counted, {sum('is at least 1' in bounds.premises(answer) for answer in counted.values())} by their items")
    assert count / 6 < len(counted) < len(answers) - count / 10

    # The checks have to be able to fail.
    fib = "def f(n, k):\n if (n, k) in memo or n < 2: return 1\n f(n - 1, k), f(n - 2, k)\n memo[KEY] = 1\nmemo = {}\n"
    assert jump(fib.replace("KEY", "n"), "f", "f: O(n^2)") and not jump(fib.replace("KEY", "n, k"), "f", "f: O(n)")
    assert bounds.complaint(fib.replace("KEY", "n, k").replace("2, k)", "1, k + 1)"), "f", "f: O(n)")

    leaps = {name: message for name, answer in counted.items() if (message := jump(sources[name], name, answer))}
    for name, message in leaps.items():
        print(sources[name], counted[name].split("\n\n")[0], message, "", sep="\n")
    return bounds.count_outgrown(sources, answers) + len(leaps) > 0


# Calls that never end go through the decorators' C code, which needs a deep stack.
threading.stack_size(1 << 28)
results = []
worker = threading.Thread(target=lambda: results.append(main(*map(int, sys.argv[1:]))))
worker.start()
worker.join()
sys.exit(results != [False])
