"""Has $PROGRAM explain functions, and compares the bounds that it prints with their counted steps.

The inputs are built from the assumptions that are printed with each bound.
"""
import functools
import inspect
import math
import os
import re
import subprocess
import sys
from collections import deque
from typing import NamedTuple

import steps

MAX_STEPS = 100_000
SIZES = [4, 8, 16, 32, 64, 128, 256, 512]
MAX_STEPS_FOR_LOGS = 20_000_000
SIZES_FOR_LOGS = [1 << power for power in range(4, 17)]  # In smaller ones, lesser terms can look like a log.
FIXED_SIZE = 3  # The size of an input that isn't growing.
MAX_INPUT = 70_000
POSITIVE_ITEMS = r"every item of `(\w+)` is at least 1"
KINDS = {"list": list, "tuple": tuple, "set": set, "deque": deque}

sys.setrecursionlimit(MAX_STEPS)


def all_answers(sources, helpers=""):
    """Returns the answer for each of the functions."""
    run = subprocess.run([os.environ["PROGRAM"], "-"], input="".join(sources.values()) + helpers,
                         capture_output=True, encoding="utf-8")
    assert run.returncode in (0, 1) and run.stderr == "", run.stderr
    answers = {answer.split(":")[0]: answer for answer in re.split(r"\n(?=\w+: )", run.stdout)}
    assert run.returncode == any(answers[name].startswith(f"{name}: unknown") for name in sources)
    return {name: answers[name] for name in sources}


def explain(sources, helpers=""):
    """Returns the answer for each of the functions that has a bound."""
    return {name: answer for name, answer in all_answers(sources, helpers).items() if not answer.startswith(f"{name}: unknown")}


def bound_in(answer):
    return re.match(r"\w+: O\((.*)\)", answer)[1]


def assumptions(answer):
    """Returns what's said of the inputs under the bound, as one line."""
    return " ".join(answer.split("\n\n")[0].split())


def premises(answer):
    """Returns the words after "This bound assumes that", or "" if it doesn't say that."""
    found = re.search(r"This bound assumes that (.*?)\.", assumptions(answer))
    return found[1] if found else ""


def formula(bound):
    """Returns what's inside an O(...) as a function. A size or a logarithm counts as at least 1."""
    bound = re.sub(r"log(?:\^(\d+))? (\w+)", lambda m: f"*log({m[2]})**{m[1] or 1}", bound)
    bound = re.sub(r"(\w+)!", r"factorial(\1)", bound).replace("^", "**")
    code = compile(re.sub(r"(^|\+ )\*", r"\1", bound), "bound", "eval")
    scope = {"log": lambda n: math.log2(max(n, 2)), "factorial": math.factorial, "sqrt": math.sqrt}
    return lambda sizes: eval(code, scope, {letter: max(abs(size), 1) for letter, size in sizes.items()})


def parts_of(description):
    """Returns a collection's kind, the letter for its size, and the descriptions of what it holds."""
    kind, letter, contents = re.fullmatch(r"(\w+?)s? of (?:at most )?(\w+) (.*)", description).groups()
    return kind, letter, re.fullmatch(r"entries \(from (.*?) to (.*)\)", contents).groups() if kind == "dict" else [contents]


@functools.cache
def builder(description):
    """Returns a function that makes a value such as a "list of n small items", a different one for each mark."""
    if description == "small items":
        return lambda sizes, mark: mark
    kind, letter, parts = parts_of(description)

    def build(sizes, mark):
        marks = range(mark, mark + sizes[letter])
        if kind == "string":
            return ("a b" * len(marks))[:len(marks) - 1] + chr(0x10000 + mark)
        columns = (marks if part == "small items" else [builder(part)(sizes, at) for at in marks] for part in parts)
        return dict(zip(*columns)) if kind == "dict" else KINDS[kind](*columns)

    return build


def letters_in(description):
    return re.findall(r"of (?:at most )?(\w+)", description)


def gains_a_log(ratios):
    """Whether the ratios, at sizes that double, keep rising by about the same amount.

    Under a true bound they level off. The slowest to do so is 1 - c / log n, whose rises are almost
    halved between the first of these steps and the last.
    """
    if len(ratios) < 7:
        return False
    a, b, c, d = ratios[-7::2]
    return d > 1.2 * a and min(c - b, d - c) > 0.75 * (b - a) > 0


class Run(NamedTuple):
    ratio: float  # Its steps, divided by the bound.
    was_stopped: bool
    is_running_away: bool


def finished_ratios(runs):
    return [run.ratio for run in runs if not run.was_stopped]


class Trial:
    """A function, and what its answer says about it."""

    def __init__(self, source, name, answer):
        self.code, self.name, self.bound = steps.prepare(source), name, formula(bound_in(answer))
        code = inspect.unwrap(steps.load(self.code, steps.Meter(MAX_STEPS))[name]).__code__
        self.parameters = code.co_varnames[:code.co_argcount]
        text = assumptions(answer)
        self.collections = dict(re.findall(r"`(\w+)` is a (\w+ of .*?)\.", text))
        self.numbers = [name for name in self.parameters if name not in self.collections]
        self.letters = self.numbers + letters_in(" ".join(self.collections.values()))
        self.piece_letters = re.findall(r"`split` gives have at most (\w+)", text)
        self.positive = re.findall(POSITIVE_ITEMS, text)
        self.premises = re.sub(POSITIVE_ITEMS, "True", premises(answer)).replace("≥", ">=") or "True"

    def directions(self):
        """Yields the ways for the inputs to grow: all together, each alone, and with negative numbers."""
        yield dict.fromkeys(self.letters, 1)
        if len(self.letters) > 1:
            yield from ({letter: 1} for letter in self.letters)
        if self.numbers:
            yield {letter: -1 if letter in self.numbers else 1 for letter in self.letters}

    def runs(self, direction, scales, limit):
        """Yields a Run for each scale, up to the first that has to be stopped."""
        for scale in scales:
            sizes = {letter: direction.get(letter, 0) * scale or FIXED_SIZE for letter in self.letters}
            if not eval(self.premises, {}, sizes):
                continue
            if any(math.prod(map(sizes.get, letters_in(text))) > MAX_INPUT for text in self.collections.values()):
                return
            arguments = [builder(self.collections[name])(sizes, int(name in self.positive))
                         if name in self.collections else sizes[name] for name in self.parameters]
            meter = steps.run(self.code, self.name, arguments, limit)
            sizes.update(dict.fromkeys(self.piece_letters, meter.longest_piece))

            # A fixed size is a constant. Left in, a term such as 3^6 would swamp the one that's growing.
            growing = sizes | {letter: 1 for letter in self.letters if letter not in direction}
            try:
                is_running_away = meter.was_stopped and meter.steps / self.bound(sizes) > MAX_STEPS / 50
                yield Run(meter.steps / self.bound(growing), meter.was_stopped, is_running_away)
            except OverflowError:
                return
            if meter.was_stopped:
                return

    def outgrowing_ratios(self, direction):
        """Returns the ratios that show the steps outgrowing the bound, if they do."""
        runs = []
        for run in self.runs(direction, SIZES, MAX_STEPS):
            runs.append(run)

            # A missing factor of n makes the ratio 4 times what it was two sizes ago, and then again.
            if run.is_running_away or (len(runs) >= 5 and run.ratio > 3 * runs[-3].ratio > 9 * runs[-5].ratio):
                return [run.ratio for run in runs]

        # A missing log n only shows in longer runs, which are kept for ratios that are still creeping up.
        ratios = finished_ratios(runs)
        if len(ratios) >= 3 and ratios[-1] > 1.05 * ratios[-3]:
            ratios = finished_ratios(self.runs(direction, SIZES_FOR_LOGS, MAX_STEPS_FOR_LOGS))
            if gains_a_log(ratios):
                return ratios


def complaint(source, name, answer):
    """Says how the function outgrew its bound, if it did."""
    trial = Trial(source, name, answer)
    for direction in trial.directions():
        if ratios := trial.outgrowing_ratios(direction):
            return f"as {direction} doubled, steps / bound went {[round(ratio, 2) for ratio in ratios]}"


def count_outgrown(sources, answers, helpers=""):
    """Prints each function that outgrows its bound, and returns how many do."""
    failures = 0
    for name, answer in answers.items():
        if message := complaint(sources[name] + helpers, name, answer):
            print(sources[name], answer.split("\n\n")[0], message, "", sep="\n")
            failures += 1
    print(f"{len(answers)} of {len(sources)} functions have a bound, and {failures} outgrew it")
    return failures
