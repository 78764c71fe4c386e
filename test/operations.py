#!/usr/bin/env -S PYTHONHASHSEED=0 python3
"""Checks the hidden cost of each operation, on each kind of value, against its counted steps.

Where Python refuses the values, the program only has to answer without crashing.
"""
import itertools
import re
import sys
from collections import deque

import bounds
import steps

IMPORTS = "from collections import deque\n"

# Each has a small value, to find out whether Python allows an operation.
TYPES = {
    "int": "0", "float": "0.5", "str": "'a'", "tuple": "(1,)",
    "list": "[1]", "list[str]": "['a']", "list[list]": "[[1]]",
    "set": "{1}", "set[str]": "{'a'}", "deque": "deque([1])", "deque[str]": "deque(['a'])",
    "dict": "{0: 1}", "dict[str, str]": "{'a': 'a'}", "dict[int, list]": "{0: [1]}",
}
ON_ONE = [
    "a[0]", "a[-1]", "a[len(a) // 2]", "a[:]", "a[1:]", "a[::-1]", "a[::2]", "a + a", "a == a", "{a}", "{a: 1}",
    "f'{a}'", "f'{a!r}'", "'{}'.format(a)", "'%s' % (a,)", "[x for x in a]", "{x for x in a}", "{x: 1 for x in a}",
    "list(a.keys())", "set(a.values())", "sorted(a.items())", "list(reversed(a))", "list(zip(a, a))",
    "sorted(a, key=len)", "max(a, key=lambda x: x in a)", "del a[0]", "del a[len(a) // 2]", "a.insert(0, 1)",
    "{(a,)}.pop()", "len(a) / 2 in range(len(a))",
    *(f"{name}(a)" for name in "len bool print str sum any all min max sorted list tuple set frozenset deque".split()),
    *(f"a.{name}()" for name in "copy clear sort reverse pop popleft split lower upper title capitalize strip lstrip "
      "rstrip isalpha isdigit isalnum isspace islower isupper".split()),
]
ON_TWO = [
    "a[b]", "a[b:]", "a[:b]", "a[b] = b", "a[b] += a[b]", "del a[b]", "a += b", "max(a, b)", "a in range(b)", "a in b.keys()",
    "a.insert(1, b)", "a.insert(b, 1)", "a.get(b, [b])", "a.setdefault(b, [b])", "a.replace(b, '')", "a.replace('a', b)",
    *(f"a {sign} b" for sign in "+ - * & | ^ == != < <= in".split()),
    *(f"a.{name}(b)" for name in "append appendleft extend pop remove index count add discard get startswith endswith "
      "find split join strip".split()),
]


def tried(line, types):
    """Returns the variables after running the line on small values, or None if Python refuses their types."""
    scope = {"deque": deque, "print": id}
    try:
        exec("".join(f"{name} = {TYPES[kind]}\n" for name, kind in zip("ab", types)) + line, scope)
    except (TypeError, AttributeError):
        return None
    except (LookupError, ValueError):
        pass
    return scope


def cases():
    """Yields each line of code, with the types of a and b."""
    for count, lines in enumerate([ON_ONE, ON_TWO], 1):
        statements = [line if re.match(r"del |.* \+?= ", line) else f"r = {line}" for line in lines]
        yield from itertools.product(statements, itertools.product(TYPES, repeat=count))


def write(name, types, *lines):
    parameters = ", ".join(f"{name}: {kind}" for name, kind in zip("ab", types))
    return f"def {name}({parameters}):\n" + "".join(f"    {line}\n" for line in lines)


def is_charged_to_its_line(answer):
    """Whether the function's one line has the whole cost, and a reason for it."""
    bound = bounds.bound_in(answer)
    return bound == "1" or re.search(rf"\n +\d+ +O\({re.escape(bound)}\) .*\n +# ", answer)


def main():
    allowed, refused, followed = {}, {}, {}
    for at, (line, types) in enumerate(cases()):
        name, after = f"f{at}", tried(line, types)
        (allowed if after else refused)[name] = write(name, types, line)

        # An operation's own cost could hide a wrong size for what it makes or changes, so that's squared.
        left = after and ("a" if after.get("r") is None else "r")
        if after and isinstance(after[left], steps.COLLECTIONS):
            followed[name] = write(name, types, line, f"if {left} is not None: print([{left}] * len({left}))")

    bounds.explain(refused, IMPORTS)
    answers, followed_answers = bounds.explain(allowed, IMPORTS), bounds.explain(followed, IMPORTS)
    assert len(answers) > 0.8 * len(allowed) and len(followed_answers) > 0.8 * len(followed)
    misplaced = [answer for answer in answers.values() if not is_charged_to_its_line(answer)]
    for answer in misplaced:
        print(answer, "The cost isn't explained on its line.", sep="\n")

    # The check has to be able to fail.
    for line, kind in [("a + a", "str"), ("a | a", "set"), ("a.copy()", "dict"), ("a[len(a) // 2]", "deque")]:
        [answer] = bounds.explain({"f": write("f", [kind], line)}).values()
        assert bounds.complaint(write("f", [kind], line), "f", answer.replace("O(n)", "O(1)")), line
    return len(misplaced) + bounds.count_outgrown(allowed, answers) + bounds.count_outgrown(followed, followed_answers) > 0


sys.exit(main())
