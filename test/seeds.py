#!/usr/bin/env python3
"""Checks that a memo's starting entries are base cases, and only where they really stop the calls.

It writes random functions whose memos start with some keys, and may lose them. Each that gets a bound is run on
every small input that its assumptions allow. It's also compared with two twins: one whose keys aren't written as
numbers, and one that tests for them by `==`. Usage: seeds.py [COUNT [SEED]]
"""
import random
import re
import sys

import bounds
from helpers import indented

PASSED_IN = r"any `memo` that's passed in has the keys? ([-\d, and]*\d)"
REMARK = r"starts with the keys? ([-\d, and]*\d), so"
KEYS = [[0, 1], [1, 0], [1, 2], [0, 1, 2], [-1, 0], [-2, 0, -1], [0, 1, 7], [0], [1], [0, 2], [3, 2]]
STEPS = [["n - 1"], ["n - 1", "n - 2"], ["n - 2"], ["n - 1", "n - 2", "n - 3"], ["n // 2", "n // 2"], ["n // 2", "n - 1"]]


class Writer:
    """Writes a function of n, with DICT where its memo is made and BASE before its lookup."""

    def __init__(self, rng, name):
        self.rng, self.name, self.keys, self.is_intact = rng, name, rng.choice(KEYS), True
        self.place = rng.choice(["file", "enclosing", "argument", "default", "none", "own"])
        self.is_nested = self.place in ("enclosing", "argument") or rng.random() < 0.4
        self.memo = f"memo_{name}" if self.place == "file" else "memo"
        self.template = self.function()

    def unless_broken(self, usual, *slips):
        if self.rng.random() < 0.92:
            return usual
        self.is_intact = False
        return self.rng.choice(slips)

    def loss(self):
        memo, key = self.memo, self.rng.choice(self.keys)
        return self.unless_broken("pass", f"{memo}.clear()", f"if {key} in {memo}: del {memo}[{key}]",
                                  f"other = {memo}; other.clear()", f"[{memo}][0].clear()", f"forget({memo})")

    def function(self):
        pick, memo, callee = self.rng.choice, self.memo, "go" if self.is_nested else self.name
        parameter = {"argument": pick([", memo", ", memo=None"]), "default": ", memo=DICT", "none": ", memo=None"}.get(self.place, "")
        passed = {"argument": ", memo", "default": pick(["", ", memo"]), "none": pick(["", ", memo", ", memo"])}.get(self.place, "")
        calls = [f"{callee}({n}{parameter and self.unless_broken(passed, ', {}', ', {0: 0}', ', None')})" for n in pick(STEPS)]
        fallback = pick(["if memo is None: memo = X", "memo = memo or X", "if not memo: memo = X", "memo = X if memo is None else memo"])
        body = {"none": [fallback.replace("X", "DICT")], "own": ["memo = DICT"],
                "argument": [pick(["pass", fallback.replace("X", "{}")])]}.get(self.place, [])
        found = self.unless_broken(f"n in {memo}", f"n % 2 and n in {memo}", f"n in {memo} and {memo}[n] > 1")
        body += ["BASE", f"if {found}: return {memo}[n]", pick(["pass"] * 8 + ["if n < 0: return 0", "if n < 2: return 1"]),
                 self.loss(), f"r = {' + '.join(calls)}", pick([f"{memo}[n] = r"] * 4 + ["pass"]), self.loss(), "return r"]
        lines = [f"def {callee}(n{parameter}):", *indented(body)]
        if self.is_nested:
            start = ["memo = DICT", self.loss()] if self.place in ("enclosing", "argument") else []
            lines = [f"def {self.name}(n):", *indented([*start, *lines, f"return go(n{', memo' * (self.place == 'argument')})"])]
        if self.place == "file":
            lines = [f"{memo} = DICT", *lines, f"def reset_{self.name}():", *indented([self.loss()]), f"reset_{self.name}()"]
        return "\n".join(lines) + "\n"

    def source(self, key="{}", base="pass"):
        entries = ", ".join(f"{key.format(number)}: 1" for number in self.keys)
        return self.template.replace("DICT", f"{{{entries}}}").replace("BASE", base)

    def with_equations(self):
        return self.source(base=f"if {' or '.join(f'n == {key}' for key in self.keys)}: return 1")


FORGET = "def forget(table): table.clear()\n"


def words(answer):
    return " ".join(word for word in answer.split() if word != "#")


def keys_in(pattern, answer):
    return [[int(key) for key in re.findall(r"-?\d+", found)] for found in re.findall(pattern, words(answer))]


def summary(answer):
    """Returns the bound, the limit on n, and what's said of the savings."""
    return bounds.bound_in(answer), re.findall(r"n ≥ \d|different calls ×|the bound would be \S+", words(answer))


def endless_call(source, name, answer):
    """Returns a call that the assumptions allow, and that never ends. Earlier calls may have changed the memo."""
    least = re.match(r"n ≥ (\d)", bounds.premises(answer))
    given = keys_in(PASSED_IN, bounds.premises(answer)) or [[]] * ("`memo` is a dict" in bounds.assumptions(answer))
    for n in range(int(least[1]) if least else -6, 12):
        for arguments in [f"{n}", *(f"{n}, {dict.fromkeys(keys, 1)}" for keys in given)]:
            scope = {}
            exec(FORGET + source, scope)
            try:
                for _ in range(2):
                    eval(f"{name}({arguments})", scope)
            except RecursionError:
                return f"{name}({arguments})"
            except (TypeError, AttributeError):  # It used None as a dict.
                pass


def complaint(writer, answer, unseeded, equated):
    if answer and (call := endless_call(writer.source(), writer.name, answer)):
        return f"{call} never ends"
    if unseeded:
        if not answer or keys_in(REMARK, answer) or summary(answer) != summary(unseeded):
            return "it has a bound without its keys, and should keep it"
    elif answer and not (len(told := keys_in(REMARK, answer)) == 1 and set(told[0]) <= set(writer.keys)):
        return f"it rests on its keys, and the remarks give {told}"
    elif writer.is_intact and (answer and summary(answer)) != (equated and summary(equated)):
        return f"with equations, it's {equated}"


def main(count=300, seed=1):
    rng = random.Random(seed)
    writers = {f"f{i}": Writer(rng, f"f{i}") for i in range(count)}

    def explain(write):
        return bounds.explain({name: write(writer) for name, writer in writers.items()}, FORGET)

    answers, equated = explain(Writer.source), explain(Writer.with_equations)
    unseeded = explain(lambda writer: writer.source(key="0 + {}"))
    seeded = [name for name, answer in answers.items() if keys_in(REMARK, answer)]
    print(f"{len(seeded)} bounds rest on starting keys")
    assert count / 6 < len(seeded) and count / 20 < len(unseeded) < len(answers) < count * 0.9

    # The check has to be able to fail.
    assert endless_call("def f(n): return {0: 1}.get(n) or f(n - 2)", "f", "This bound assumes that n ≥ 0.") == "f(1)"

    sys.setrecursionlimit(200)
    failures = 0
    for name, writer in writers.items():
        if message := complaint(writer, answers.get(name), unseeded.get(name), equated.get(name)):
            print(writer.source(), answers.get(name, "unknown"), message, "", sep="\n")
            failures += 1

    # bounds.py can't build an input that has certain keys, or count the steps of code that searches None.
    sys.setrecursionlimit(bounds.MAX_STEPS)
    counted = {name: answers[name] for name in seeded
               if not keys_in(PASSED_IN, bounds.premises(answers[name])) and ", None)" not in writers[name].template}
    return bounds.count_outgrown({name: writers[name].source() for name in counted}, counted, FORGET) + failures > 0


sys.exit(main(*map(int, sys.argv[1:])))
