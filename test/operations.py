#!/usr/bin/env -S PYTHONHASHSEED=0 python3
"""Checks the hidden cost of each operation, on each kind of value, against its counted steps, so that
it isn't too low, and against the most that it may cost, so that it isn't too high.

Where Python refuses the values, the program only has to answer without crashing.
"""
import itertools
import math
import random
import re
import sys
from collections import deque
from typing import NamedTuple

import bounds
import steps

IMPORTS = "from collections import deque\nimport math, random\n"
SLACK = 16  # Allows for the number of terms in a bound.
HUGE = 1 << 100  # Even its logarithm is more than that.

# Each has a small value, to find out whether Python allows an operation.
TYPES = {
    "int": "0", "float": "0.5", "str": "'a'", "tuple": "(1,)",
    "list": "[1]", "list[str]": "['a']", "list[list]": "[[1]]",
    "set": "{1}", "set[str]": "{'a'}", "deque": "deque([1])", "deque[str]": "deque(['a'])",
    "dict": "{0: 1}", "dict[str, str]": "{'a': 'a'}", "dict[int, list]": "{0: [1]}",
}

# Each operation is listed under the most that it may be said to cost, in terms of the Shapes of a and b.
ON_ONE = {
    "1": [
        "a[0]", "a[-1]", "a[len(a) - 1]", "a[:3]", "a[-2:]", "a[1:3:2]", "a[0] = 1", "a[0] += 1", "del a[-1]", "a.insert(-1, 1)",
        "a.insert(len(a), 1)", "a.pop(-1)", "a.pop()", "a.popleft()", "a += [1]", "a.startswith('a')", "a.endswith('a')",
        "a == 1", "a == ''", "-a", "~a", "a ** 2", "a ** 0.5", "a << 1", "a >> 1", "round(a, 1)", "ord(a[0][0])",
        "isinstance(a, list)",
        "range(a)[1:]", "len(a) in range(len(a))", "list(zip(a, [1]))", "x, y = a", "for x in a: break",
        "for x in reversed(a): break", "for x in enumerate(a): break", "for x in zip(a, a): break",
        *(f"for x in a.{name}(): break" for name in "keys values items".split()),
        *(f"{name}(a)" for name in "len bool abs round chr range".split()),
        *(f"math.{name}(a)" for name in "sqrt isqrt floor ceil log log2 log10".split()),
    ],
    "a.len if a.kind == 'deque' else 1": ["a[len(a) // 2]", "random.choice(a)"],
    "1 if a.kind in ('deque', 'dict') else a.len": ["del a[0]", "a.insert(0, 1)"],
    "1 if a.kind == 'dict' else a.len": ["del a[len(a) // 2]"],
    "a.len": [
        "a[:]", "a[1:]", "a[::-1]", "a[::2]", "a + a", "[x for x in a]", "for x in a: pass", "list(a.keys())",
        "list(reversed(a))", "list(zip(a, a))", "list(enumerate(a))", "len(a) / 2 in range(len(a))", "max(a, key=len)",
        *(f"{name}(a)" for name in "sum any all list tuple deque int float".split()),
        *(f"a.{name}()" for name in "copy clear reverse split lower upper title capitalize strip lstrip rstrip isalpha "
          "isdigit isalnum isspace islower isupper".split()),
    ],
    "a.weight": ["a == a", "{a}", "{a: 1}", "f'{a}'", "'{}'.format(a)", "'%s' % (a,)", "{(a,)}.pop()", "print(a)", "str(a)"],
    "a.weight + log(a.number)": ["f'{a!r}'"],
    "a.len * a.key": ["{x for x in a}", "{x: 1 for x in a}", "min(a)", "max(a)", "set(a)", "frozenset(a)"],
    "a.len * a.value": ["set(a.values())"],
    "a.len * log(a.len)": ["sorted(a, key=len)"],
    "a.len * log(a.len) * a.key": ["sorted(a)", "sorted(a, reverse=True)", "a.sort()"],
    "log(a.len) * a.weight": ["sorted(a.items())"],
    "a.len * a.search(a.key)": ["max(a, key=lambda x: x in a)"],
}
ON_TWO = {
    "1": [
        "a is b", "a / b", "a // b", "len(a) % b", "divmod(a, b)", "pow(a, b)", "math.log(a + 2, b + 2)", "random.randint(a, b)",
        "a[0] = b", "a.append(b)", "a.appendleft(b)", "a.insert(len(a), b)", "a.get(0, b)", "a.setdefault(0, b)",
    ],
    "a.reach(b)": ["a[b]", "a[b] = b"],
    "a.reach(b) + a.value": ["a[b] += a[b]"],
    "b.weight if a.kind == 'dict' else a.len": ["del a[b]", "a.pop(b)"],
    "1 if a.kind == 'deque' else a.len": ["a.insert(1, b)"],
    "a.len": ["a[b:]", "a.insert(b, 1)"],
    "a.len + b.number": ["a[:b]"],
    "a.len + b.len": ["a + b"],
    "b.len + (a.len if a.kind in ('string', 'tuple') else 0)": ["a += b"],
    "b.len": ["a.extend(b)"],
    "a.len * b.number if a.kind else b.len * a.number if b.kind else 1": ["a * b"],
    "a.weight + b.weight": [f"a {sign} b" for sign in "- & | ^".split()],
    "shorter(a.weight, b.weight)": ["max(a, b)", "min(a, b)", *(f"a {sign} b" for sign in "== != < <= > >=".split())],
    "1 if a.is_int else b.number": ["a in range(b)"],
    "b.search(a.weight)": ["a in b", "a not in b", "a in b.keys()"],
    "b.weight": [
        "a.get(b, [b])", "a.setdefault(b, [b])", *(f"a.{name}(b)" for name in "add discard get startswith endswith".split()),
    ],
    "a.search(b.weight)": [
        "a.replace(b, '')", *(f"a.{name}(b)" for name in "remove index count find split strip lstrip rstrip".split()),
    ],
    "a.len * b.len": ["a.replace('a', b)"],
    "b.len * (a.len + b.key)": ["a.join(b)"],
}


def shorter(first, second):
    """A comparison ends with the shorter value, but a bound can only name one of the two."""
    return 1 if 1 in (first, second) else max(first, second)


class Shape(NamedTuple):
    """The sizes in an input. `key` is the weight of what a loop gets, and `value` of what an index gets."""
    kind: str = ""
    len: int = 1
    key: int = 1
    value: int = 1
    number: int = 1
    is_int: bool = False

    @property
    def weight(self):
        return self.len * max(self.key, self.value)

    def search(self, wanted):
        if self.kind in ("set", "dict"):
            return wanted
        return self.len * (wanted if self.kind == "string" else shorter(wanted, self.key))

    def reach(self, index):
        return {"dict": index.weight, "deque": self.len}.get(self.kind, 1)


def shape(description, sizes):
    if description == "small items":
        return Shape()
    kind, letter, parts = bounds.parts_of(description)
    weights = [1] if kind == "string" else [shape(part, sizes).weight for part in parts]
    return Shape(kind, sizes[letter], weights[0], weights[-1])


def is_within(ceiling, source, name, answer):
    """Whether the bound is at most the ceiling, whichever of the sizes are huge."""
    trial = bounds.Trial(source, name, answer)
    letters = trial.letters + trial.piece_letters
    for choice in itertools.product([2, HUGE], repeat=len(letters)):  # 1 is kept for what has no size.
        sizes = dict(zip(letters, choice))
        shapes = {name: shape(text, sizes) for name, text in trial.collections.items()}
        shapes |= {name: Shape(number=sizes[name], is_int=f"{name}: int" in source) for name in trial.numbers}
        if trial.bound(sizes) > SLACK * eval(ceiling, {"shorter": shorter, "log": int.bit_length, **shapes}):
            return False
    return True


def tried(line, types):
    """Returns the variables after running the line on small values, or None if Python refuses their types."""
    scope = {"deque": deque, "math": math, "random": random, "print": id}
    try:
        exec("".join(f"{name} = {TYPES[kind]}\n" for name, kind in zip("ab", types)) + line, scope)
    except (TypeError, AttributeError):
        return None
    except (LookupError, ValueError, ZeroDivisionError):
        pass
    return scope


def cases():
    """Yields each line of code and its ceiling, with the types of a and b."""
    for count, table in enumerate([ON_ONE, ON_TWO], 1):
        statements = [(line if re.match(r"del |for |.* \+?= ", line) else f"r = {line}", ceiling)
                      for ceiling, lines in table.items() for line in lines]
        yield from itertools.product(statements, itertools.product(TYPES, repeat=count))


def write(name, types, *lines):
    parameters = ", ".join(f"{name}: {kind}" for name, kind in zip("ab", types))
    return f"def {name}({parameters}):\n" + "".join(f"    {line}\n" for line in lines)


def is_charged_to_its_line(answer):
    """Whether the function's one line has the whole cost, and a reason for it."""
    bound = bounds.bound_in(answer)
    return bound == "1" or re.search(rf"\n +\d+ +O\({re.escape(bound)}\) .*\n +# ", answer)


def main():
    allowed, refused, followed, lines, ceilings = {}, {}, {}, {}, {}
    for at, ((line, ceiling), types) in enumerate(cases()):
        name, after = f"f{at}", tried(line, types)
        lines[name], ceilings[name] = line, ceiling
        (allowed if after else refused)[name] = write(name, types, line)

        # An operation's own cost could hide a wrong size for what it makes or changes, so that's squared.
        left = after and ("a" if after.get("r") is None else "r")
        if after and isinstance(after[left], steps.COLLECTIONS):
            followed[name] = write(name, types, line, f"if {left} is not None: print([{left}] * len({left}))")

    bounds.explain(refused, IMPORTS)
    answers, followed_answers = bounds.explain(allowed, IMPORTS), bounds.explain(followed, IMPORTS)
    assert len(answers) > 0.8 * len(allowed) and len(followed_answers) > 0.8 * len(followed)
    misplaced = [answer for answer in answers.values() if not is_charged_to_its_line(answer)]
    for answer in misplaced:
        print(answer, "The cost isn't explained on its line.", sep="\n")

    unchecked = set(lines.values()) - set(map(lines.get, answers))
    assert not unchecked, f"these never have a bound: {unchecked}"
    too_high = [name for name in answers if not is_within(ceilings[name], allowed[name], name, answers[name])]
    for name in too_high:
        print(allowed[name], answers[name].split("\n\n")[0], f"That's more than {ceilings[name]}.", "", sep="\n")

    # The checks have to be able to fail.
    for line, kind in [("a + a", "str"), ("a | a", "set"), ("a.copy()", "dict"), ("a[len(a) // 2]", "deque")]:
        [answer] = bounds.explain({"f": write("f", [kind], line)}).values()
        assert bounds.complaint(write("f", [kind], line), "f", answer.replace("O(n)", "O(1)")), line
        assert not is_within("a.len", write("f", [kind], line), "f", answer.replace("O(n)", "O(n log n)")), line
    outgrown = bounds.count_outgrown(allowed, answers) + bounds.count_outgrown(followed, followed_answers)
    return len(misplaced) + len(too_high) + outgrown > 0


sys.exit(main())
