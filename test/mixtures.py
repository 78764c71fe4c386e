#!/usr/bin/env -S PYTHONHASHSEED=0 python3
"""Checks the bounds of random functions that build and use strings, sets, dicts and deques.

operations.py tries each operation alone. Here they feed each other, in loops, branches and calls, and
through other names for the same object. Usage: mixtures.py [COUNT [SEED]]
"""
import random
import re
import sys

import bounds
from helpers import indented

# Each type's two variables, its annotation, and its value where it isn't an input.
TYPES = {
    "int": ("i j", "int", "1"),
    "str": ("s t", "str", "'ab'"),
    "list": ("ws vs", "list[str]", "['a']"),
    "set": ("seen found", "set[str]", "set()"),
    "dict": ("d e", "dict[str, list[str]]", "{'a': []}"),
    "deque": ("todo done", "deque[str]", "deque()"),
}

# In a pattern, <str> is any expression of that type, and $str is a variable. Each $str is the same one.
EXPRESSIONS = {
    "int": ["0", "2", "len($str)", "len($list)", "len($set)", "len($dict)", "len($deque)", "$int + 1", "$int // 2",
            "$str.count('a')", "$str.find(<str>)", "len(<any>)"],
    "str": ["'a'", "<str> + <str>", "$str + 'b'", "$str[1:]", "$str[:<int>]", "$str[::-1]", "$str[-1:]", "$str * <int>",
            "$str.lower()", "$str.strip()", "$str.replace('a', <str>)", "''.join(<any>)", "$str.join(<list>)",
            "f'{$str}-{$int}'", "'%s.' % $str", "'{} {}'.format(<str>, <str>)", "max(<str>, <str>)", "str(<list>)",
            "($list[-1] if $list else 'a')", "($deque[len($deque) // 2] if $deque else $str)", "chr(97 + $int)"],
    "list": ["[<str>]", "[$str] * <int>", "list(<any>)", "sorted(<any>)", "$str.split()", "$list + <list>", "$list[1:]",
             "$dict.get(<str>, <list>)", "[x + $str for x in <any>]", "[x for x in <any> if x in <any>]"],
    "set": ["{<str>}", "set(<any>)", "$set | <set>", "$set & <set>", "$set - <set>", "$set.copy()",
            "{x + $str for x in <any>}"],
    "dict": ["{<str>: <list>}", "$dict.copy()", "{x: <list> for x in <any>}"],
    "deque": ["deque(<any>)", "$deque.copy()", "$deque + <deque>"],
    "test": ["<str> in <any>", "<str> not in <any>", "<str> == <str>", "<str> < <str>", "$set <= <set>", "$dict != <dict>",
             "<int> < <int>", "<any>", "not <any>", "$str.startswith(<str>)", "$int % 2"],
}
STATEMENTS = [
    *(f"${kind} = <{kind}>" for kind in TYPES), "$int += 1", "$str += <str>", "$str = <str> + $str",
    "$list.append(<str>)", "$list += <any>", "$list.sort()", "$set.add(<str>)", "$set.add($str + chr(97 + len($set)))",
    "$set.discard(<str>)", "$dict[<str>] = <list>", "$dict[chr(97 + len($dict))] = <list>",
    "$dict.setdefault(<str>, []).append(<str>)", "if $str in $dict: $dict[$str] += <list>", "if $str in $dict: del $dict[$str]",
    "$deque.append(<str>)", "$deque.appendleft(<str>)", "$deque.extend(<any>)", "$deque.insert(<int>, <str>)",
    "if $deque: $str = $deque.popleft()", "if $str in $deque: $deque.remove($str)", "$deque.clear()", "$set.clear()",
    "enqueue($deque, <any>)", "print(<any>)",
]
LOOPS = [
    ("for $int in range(<int>):", "pass"), ("for $str in list(<any>):", "pass"), ("for $str in <str>:", "pass"),
    ("for $str, $list in list($dict.items()):", "pass"), ("for $list in $dict.copy().values():", "pass"),
    ("while $str:", "$str = $str[1:]"), ("while $str:", "$str = $str[:len($str) // 2]"),
    ("while $deque:", "$str = $deque.popleft()"), ("while $set:", "$str = $set.pop()"),
    ("while len($str) < <int>:", "$str += 'a'"), ("while len($deque) < <int>:", "$deque.append($str)"),
    ("while len($set) < <int>:", "$set.add($str)"),
]
HELPERS = "from collections import deque\ndef enqueue(queue, items):\n    for x in list(items): queue.append(x)\n"
COLLECTIONS = list(TYPES)[1:]


class Writer:
    def __init__(self, rng):
        self.rng = rng
        self.inputs = rng.sample(list(TYPES), rng.randint(1, 3))

    def variable(self, kind):
        first, second = TYPES[kind][0].split()
        return self.rng.choice([first, first, second])

    def expression(self, kind, depth):
        kind = self.rng.choice(COLLECTIONS + [k for k in self.inputs if k != "int"] * 3) if kind == "any" else kind
        if kind != "test" and self.rng.random() < 0.3 + 0.35 * depth:
            return self.variable(kind)
        return f"({self.filled(self.rng.choice(EXPRESSIONS[kind]), depth + 1)})"

    def filled(self, pattern, depth=0):
        names = {kind: self.variable(kind) for kind in TYPES}
        return re.sub(r"\$(\w+)|<(\w+)>", lambda m: names[m[1]] if m[1] else self.expression(m[2], depth), pattern)

    def statement(self, depth):
        kind = self.rng.random()
        if depth < 2 and kind < 0.35:
            header, step = self.filled("\n".join(self.rng.choice(LOOPS))).split("\n")
            return [header, *indented(self.block(depth + 1) + [step])]
        if depth < 2 and kind < 0.45:
            return [self.filled("if <test>:"), *indented(self.block(depth + 1)), "else:", *indented(self.block(depth + 1))]
        return [self.filled(self.rng.choice(STATEMENTS))]

    def block(self, depth):
        return [line for _ in range(self.rng.randint(1, 3 if depth == 0 else 2)) for line in self.statement(depth)]

    def function(self, name):
        parameters, start = [], []
        for kind, (names, annotation, empty) in TYPES.items():
            first, second = names.split()
            if kind in self.inputs:
                parameters.append(f"{first}: {annotation}")
            else:
                start.append(f"{first} = {empty}")
            start.append(f"{second} = {self.rng.choice([first, empty])}")

        # Squaring a size keeps the cost of making it from hiding a wrong one.
        last = self.variable(self.rng.choice(COLLECTIONS))
        end = self.rng.choice(["pass", f"print({last})", f"print([{last}] * len({last}))"])
        return "\n".join([f"def {name}({', '.join(parameters)}):", *indented(start + self.block(0) + [end])]) + "\n"


def main(count=600, seed=1):
    rng = random.Random(seed)
    sources = {f"f{i}": Writer(rng).function(f"f{i}") for i in range(count)}
    answers = bounds.explain(sources, HELPERS)
    assert len(answers) > count / 2, f"only {len(answers)} functions have a bound"

    # The check has to be able to fail.
    assert bounds.complaint("def f(s):\n t = ''\n for c in s: t += c\n", "f", "f: O(n)\n `s` is a string of n characters.")
    return bounds.count_outgrown(sources, answers, HELPERS) > 0


sys.exit(main(*map(int, sys.argv[1:])))
