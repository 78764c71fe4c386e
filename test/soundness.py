#!/usr/bin/env python3
"""Checks that real running times never outgrow their bounds.

It writes random functions, has $PROGRAM explain them, and then runs each on larger and larger inputs
while counting its steps. Usage: soundness.py [COUNT [SEED]]
"""
import random
import sys

import bounds
from helpers import indented


class Writer:
    """Writes a function of a number n and a list xs."""

    def __init__(self, rng, name):
        self.rng, self.name = rng, name
        self.may_recurse = rng.random() < 0.35

    def pick(self, *options):
        return self.rng.choice(options)

    def number(self):
        a, b = (self.pick("n", "n", "i", "j", f"len({self.list_name()})") for _ in range(2))
        return self.pick(a, a, a, a, "0", "1", "3", f"{a} + 1", f"{a} - 1", f"{a} // 2", f"{a} * 2", f"{a} + {b}",
                         f"{a} - {b}", f"{a} * {b}", f"min({a}, {b})", f"max({a}, {b})", f"{a} % 3", f"abs({a})")

    def list_name(self):
        return self.pick("xs", "xs", "a", "b")

    def list(self):
        a, b = self.list_name(), self.list_name()
        return self.pick(a, a, "[]", f"{a}[1:]", f"{a}[:{self.number()}]", f"{a}[{self.number()}:]", f"{a} + {b}",
                         f"{a} + [1]", f"[1] * ({self.number()})", f"{a}[:len({a}) // 2]", "rows[-1]", "rows[0]",
                         f"[x for x in {a} if x {self.pick('<', '>', '>=', '<=')} i]", f"grown({a}, {self.number()})",
                         f"({a} if {self.condition()} else {b})")

    def condition(self):
        simple = f"{self.number()} {self.pick('<', '<=', '>', '==', '!=')} {self.number()}"
        return self.pick(simple, simple, self.list_name(), f"not {self.list_name()}", f"-1 not in {self.list_name()}",
                         "i % 2 == 0", f"{simple} and {self.list_name()}", f"{simple} or j > 0")

    def call(self):
        n = self.pick("n - 1", "n - 1", "n - 2", "n // 2", "n // 2", "n - n // 2", "n", "i")
        xs = self.pick("xs", "xs", "xs[1:]", "xs[:len(xs) // 2]", "xs[len(xs) // 2:]", "xs + [1]", "a")
        return f"{self.pick('', 'a = ', 'b = ', 'a = a + ', 'b += ', 'return ')}{self.name}({n}, {xs})"

    def loop(self, depth):
        v, ys = self.pick("i", "j", "n"), self.list_name()
        header, step = self.pick(
            (f"for {self.pick('i', 'j')} in range({self.number()}):", "pass"),
            (f"for {self.pick('i', 'j')} in range({self.number()}, {self.number()}, {self.pick(1, 2, -1)}):", "pass"),
            (f"for x in {self.list()}:", "pass"),
            (f"for {self.pick('i', 'j')}, x in enumerate({ys}):", "pass"),
            (f"while {v} < {self.number()}:", self.pick(f"{v} += 1", f"{v} *= 2", f"{v} = 2 * {v} + 1")),
            (f"while {v} {self.pick('> 0', '> 1', '!= 0', '>= 0')}:", self.pick(f"{v} -= 1", f"{v} //= 2", f"{v} -= 2")),
            (f"while {ys}:", self.pick(f"{ys}.pop()", f"{ys}.pop(0)", f"{ys} = {ys}[1:]")),
            ("while i < j:", self.pick("i = (i + j) // 2 + 1", "j = (i + j) // 2", "i = (i + j) // 2", "j -= 1")),
        )
        return [header, *indented(self.block(depth + 1, True) + [step])]

    def statement(self, depth, in_loop):
        kind = self.rng.random()
        if depth < 3 and kind < 0.3 - 0.15 * self.may_recurse:
            return self.loop(depth)
        if depth < 3 and kind < 0.42:
            other = self.pick([], ["else:", *indented(self.block(depth + 1, in_loop))])
            return [f"if {self.condition()}:", *indented(self.block(depth + 1, in_loop)), *other]
        if self.may_recurse and kind < 0.65:
            return [self.call()]
        if depth > 0 and kind > 0.95:
            return [self.pick("break", "continue") if in_loop else f"return {self.list()}"]
        ys, v = self.list_name(), self.pick("i", "j", "i", "j", "n")
        return [self.pick(f"{v} = {self.number()}", f"{v} += {self.number()}", f"{v} += 1", f"{ys} = {self.list()}",
                          f"{ys} = {self.list()}", f"{ys}.append(1)", f"{ys}.append(1)", f"{ys} += {self.list()}",
                          f"sum({self.list()})", f"rows.append({self.list()})", "rows[0].append(1)",
                          f"if {ys}: {ys}.pop()", f"{ys}.insert(0, 1)")]

    def block(self, depth, in_loop):
        return [line for _ in range(self.rng.randint(1, 3 if depth == 0 else 2)) for line in self.statement(depth, in_loop)]

    def function(self):
        base = self.pick("n <= 1", "n == 0", "len(xs) <= 1", "not xs", "n <= 0 or not xs")
        start = [f"if {base}: return {self.pick('xs', '[]', '[1]')}"] * self.may_recurse
        start += [f"i, j, a, b = {self.pick(0, 1)}, {self.pick(1, 'n')}, [], {self.pick('[1]', 'xs')}", "rows = [a]"]
        end = self.pick("pass", f"sum({self.list()})", f"for x in range({self.number()}): pass", "for row in rows: sum(row)")
        body = start + self.block(0, False) + [end, f"return {self.list()}"]
        return "\n".join([f"def {self.name}(n, xs: list):", *indented(body)]) + "\n"


HELPER = "def grown(ys: list, k):\n    for _ in range(k): ys.append(1)\n    return ys\n"


def main(count=600, seed=1):
    rng = random.Random(seed)
    sources = {f"f{i}": Writer(rng, f"f{i}").function() for i in range(count)}
    answers = bounds.explain(sources, HELPER)
    assert count / 2 < len(answers) < count, f"{len(answers)} functions have a bound"

    # The check has to be able to fail.
    answer = "f: O(m)\n `xs` is a list of m small items."
    assert bounds.complaint("def f(n, xs):\n for x in xs: xs[1:]\n", "f", answer)
    assert bounds.complaint("def f(n, xs):\n while n: pass\n", "f", answer.replace("O(m)", "O(n)"))
    return bounds.count_outgrown(sources, answers, HELPER) > 0


sys.exit(main(*map(int, sys.argv[1:])))
