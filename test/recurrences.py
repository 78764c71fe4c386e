#!/usr/bin/env python3
"""Checks the recurrences that $PROGRAM prints, as a student would: from the text alone.

It writes random recursive functions. Each printed recurrence is worked out, within any limits that
are stated beside it, and mustn't outgrow its printed solution. The function is then run, to see that
its calls really keep to those limits. Usage: recurrences.py [COUNT [SEED]]
"""
import functools
import math
import os
import random
import re
import subprocess
import sys

SMALL, LARGE = 32, 128


def write(rng, name):
    """Writes a function of a number or a list, which calls itself on pieces of that."""
    is_list = rng.random() < 0.5
    size = "len(x)" if is_list else "x"

    def call(start, stop):
        return f"{name}(x[{start}:{stop}])" if is_list else f"{name}({stop} - ({start}))"

    def calls():
        cuts = rng.choice([["a"], ["a"], ["b"], ["a", "b"], ["a", "b"], ["1"], [f"{size} // 2"], [f"{size} // 3"]])
        stops = [cut + rng.choice(["", "", "", " + 1", " + 1", " + 2", " - 1"]) for cut in cuts]
        pieces = [call(start, stop) for start, stop in zip(["0", *cuts], [*stops, size])]
        pieces = rng.choice([pieces] * 6 + [pieces[::-1], pieces[:1], pieces + [call("2", size)]])
        return [rng.choice(["", "", "", "", "if random.randint(0, 1): "]) + piece for piece in pieces]

    body = [f"if {size} <= 8: return",
            f"a = random.randint({rng.randint(1, 3)}, {size} - 5)",
            f"b = random.randint(a + 1, {size} - {rng.randint(1, 3)})",
            rng.choice(["pass", f"sum(range({size}))", f"sorted(range({size}))"])]
    if rng.random() < 0.3:
        body += ["if random.randint(0, 1):", *("    " + line for line in calls() + ["return"])]
    return f"def {name}(x):\n" + "".join(f"    {line}\n" for line in body + calls())


def evaluate(order, n):
    """Returns the value of what's inside an O(...)."""
    order = re.sub(r"log(?:\^(\d+))? n", lambda m: f"*math.log2(n + 1)**{m[1] or 1}", order)
    return eval(order.lstrip("*").replace("^", "**"), {"math": math, "n": n})


def costliest_split(costs, count, total):
    """Returns the most that `count` calls can cost, if their sizes add up to at most `total`."""
    best = [0] * (total + 1)
    for _ in range(count):
        best = [max(cost + rest for cost, rest in zip(costs, best[room::-1])) for room in range(total + 1)]
    return best[total]


@functools.cache
def outgrows(calls, work, excess, solution):
    terms = [re.fullmatch(r"(\d*)T\((.*)\)", term).groups() for term in re.split(r"(?<=\)) \+ ", calls)]
    costs = [1]
    for n in range(1, LARGE + 1):
        if excess is None:
            sizes = [(count, re.sub(r"(\d)n", r"\1*n", size).replace("/", "//")) for count, size in terms]
            below = sum(int(count or 1) * costs[max(eval(size, {"n": n}), 0)] for count, size in sizes)
        else:
            below = costliest_split(costs, sum(int(count or 1) for count, _ in terms), n + excess)
        # Any sizes up to a fixed one are base cases, and only change the constant.
        costs.append(1 if n <= 4 else below + evaluate(work, n))
    return costs[LARGE] / evaluate(solution, LARGE) > 2 * costs[SMALL] / evaluate(solution, SMALL)


def real_calls(source, name, size):
    """Runs the function once without recursing, and returns the size that it passes on each line."""
    scope, passed = {"random": random}, {}
    exec(source, scope)
    function = scope[name]
    is_list = "len(x)" in source
    scope[name] = lambda x: passed.update({sys._getframe(1).f_lineno: len(x) if is_list else x})
    function([0] * size if is_list else size)
    return passed


def complaint(source, name, answer):
    """Says what's wrong with the answer's reasoning, if anything is."""
    letter = re.search(r"Let T\((\w+)\)", answer)[1]
    text = re.sub(rf"(?<![a-z]){letter}(?![a-z'])", "n", " ".join(word for word in answer.split() if word != "#"))
    calls, work, after = re.search(r"the recurrence T\(n\) = (.*?) \+ O\((.*?)\)\. (.*)", text).groups()
    limits = re.match(r"Each call's size is less than n, and (.*?) ≤ n(?: \+ (\d+))?\. ", after)
    excess = limits and int(limits[2] or 0)
    if outgrows(calls, work, excess, re.search(r"So T\(n\) = O\((.*?)\)\.", after)[1]):
        return "the recurrence outgrows its solution"
    if not limits:
        return None

    parts = limits[1].split(" + ")
    if calls != " + ".join(f"T({part})" for part in parts):
        return "the limits aren't about the recurrence's calls"
    lines = [at for at, line in enumerate(source.split("\n"), 1) if at > 1 and f"{name}(" in line]
    line_of = dict(zip(re.findall(r"is a recursive call: T\((.*?)\)", text), lines, strict=True))
    for size in list(range(9, 19)) * 20:
        passed = real_calls(source, name, size)
        sizes = [passed.get(line_of[part]) for part in parts]
        if None not in sizes and (max(sizes) >= size or sum(sizes) > size + excess):
            return f"a call of size {size} makes calls of sizes {sizes}"


def main(count=300, seed=1):
    random.seed(seed)
    sources = {f"f{i}": write(random, f"f{i}") for i in range(count)}
    run = subprocess.run([os.environ["PROGRAM"], "-"], input="import random\n" + "".join(sources.values()),
                         capture_output=True, encoding="utf-8")
    assert run.returncode == 1 and run.stderr == "", run.stderr  # Some of them are always unknown.
    answers = {answer.split(":")[0]: answer for answer in re.split(r"\n(?=\w+: )", run.stdout)}
    bounded = [name for name in sources if not answers[name].startswith(f"{name}: unknown")]
    shared = [name for name in bounded if "share out" in answers[name]]
    assert min(len(shared), len(bounded) - len(shared)) > count / 5, f"{len(shared)} of {len(bounded)} share"

    failures = 0
    for name in bounded:
        if message := complaint(sources[name], name, answers[name]):
            print(sources[name], answers[name], message, "", sep="\n")
            failures += 1

    # The check has to be able to fail.
    assert outgrows("T(n - 1) + T(n - 2)", "n", None, "n^2") and outgrows("T(n₁) + T(n₂)", "n", 0, "n log n")
    print(f"{len(shared)} of {len(bounded)} recurrences share out the input, and {failures} of them all are wrong")
    return failures > 0


sys.exit(main(*map(int, sys.argv[1:])))
