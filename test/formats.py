#!/usr/bin/env python3
"""Checks that a format is unknown if Python lets an argument set its width, however it's made."""
import itertools
import sys

import bounds
from helpers import report_wrong

HELPERS = "def same(x): return x\n"

# Each is a format, and a way to use it as `form`.
FORMATS = [
    *((f"%{flags}{width}f", "form % " + ("(n, 1)" if "*" in width else "n"))
      for flags in ["", "-", "+0"] for width in ["", "5", "*", ".*", "5.*"]),
    *((f"{{{outer}:{fill}{width}}}", "form.format(1, n, {'a b': n, '{': 1})")
      for outer in ["0", "0!s", "0.real", "2[{]"] for fill in ["", "*>"]
      for width in ["", "5", "{1}", "{1!s}", "{1:>1}", "{2[a b]}"]),
    ('{"a": {"b": %d}}', "form % n"), ("{ %d", "form % n"), ("{{{:5}: {{}}}}", "form.format(n)"),
]

# Each is a way for a format to get into `form`, whole or from two parts.
WHOLE = ["form = WHOLE", "form = same(WHOLE)", "form, _ = WHOLE, 0", "form = WHOLE if n else WHOLE"]
BUILT = [
    "form = HEAD + TAIL", "form = HEAD; form += TAIL", "form = same(HEAD) + same(TAIL)", "form = chr(CODE) + TAIL",
    "form = (HEAD + TAIL) * 1", "form = BACKWARD[::-1]", "form = SPREAD[::2]", "form = ''.join([HEAD, TAIL])",
    "form = f'{head}{tail}'", "form = '%s%s' % (HEAD, TAIL)", "form = SPREAD.replace('_', '')",
    "form = PLAIN if n < 0 else HEAD + TAIL", "form = PLAIN\n    for _ in range(n % 7 + 1): form = HEAD + TAIL",
    "form = max(HEAD + TAIL, '')", "form = [HEAD + TAIL][0]", "form = given or ''",
]


def write(name, text, route, use):
    parts = {"WHOLE": text, "HEAD": text[0], "TAIL": text[1:], "CODE": ord(text[0]), "BACKWARD": text[::-1],
             "SPREAD": "_".join(text), "PLAIN": " " * len(text)}
    for word, part in parts.items():
        route = route.replace(word, repr(part))
    return f"def {name}(n, given):\n    head, tail = {text[0]!r}, {text[1:]!r}\n    {route}\n    return {use}\n"


def main():
    sources, is_wide, is_whole = {}, {}, {}
    for at, ((text, use), route) in enumerate(itertools.product(FORMATS, WHOLE + BUILT)):
        name, scope = f"f{at}", {}
        sources[name] = write(name, text, route, use)
        exec(HELPERS + sources[name], scope)
        is_wide[name], is_whole[name] = len(scope[name](1000, text)) >= 1000, route in WHOLE

    # Refusing every format won't do.
    answers = bounds.explain(sources, HELPERS)
    wrong = [name for name in sources if (name in answers if is_wide[name] else is_whole[name] and name not in answers)]
    return report_wrong(wrong, sources, lambda name: f"This should be {'unknown' if is_wide[name] else 'given a bound'}.")


sys.exit(main())
