#!/usr/bin/env python3
"""Checks the recurrences that $PROGRAM prints, as a student would: from the text alone.

It writes random recursive functions. Each printed recurrence is worked out, within any limits that
are stated beside it, and mustn't outgrow its printed solution. The function is then run, to see that
its calls really keep to those limits. Usage: recurrences.py [COUNT [SEED]]
"""
import functools
import random
import re
import sys

import bounds
from helpers import indented

BASE = 4  # Any sizes up to a fixed one are base cases, and only change the constant.
SMALL, LARGE = 32, 128
SIZES_FOR_LOGS = [1 << power for power in range(7, 14)]


def write(rng, name):
    """Writes a function of a number or a list, which calls itself on pieces of that."""
    is_list = rng.random() < 0.5
    size = "len(x)" if is_list else "x"

    def call(start, stop):
        return f"{name}(x[{start}:{stop}])" if is_list else f"{name}({stop} - ({start}))"

    def calls():
        cuts = rng.choice([["a"], ["a"], ["b"], ["a", "b"], ["a", "b"], ["1"], [f"{size} // 2"], [f"{size} // 3"]])
        stops = [cut + rng.choice(["", "", "", " + 1", " + 1", " + 2", " - 1"]) for cut in cuts]
        pieces = [call(start, stop) for start, stop in zip(["0", *cuts], [*stops, size])]
        pieces = rng.choice([pieces] * 6 + [pieces[::-1], pieces[:1], pieces + [call("2", size)]])
        return [rng.choice(["", "", "", "", "if random.randint(0, 1): "]) + piece for piece in pieces]

    body = [f"if {size} <= 8: return",
            f"a = random.randint({rng.randint(1, 3)}, {size} - 5)",
            f"b = random.randint(a + 1, {size} - {rng.randint(1, 3)})",
            rng.choice(["pass", f"sum(range({size}))", f"sorted(range({size}))"])]
    if rng.random() < 0.3:
        body += ["if random.randint(0, 1):", *indented(calls() + ["return"])]
    return f"def {name}(x):\n" + "".join(f"    {line}\n" for line in body + calls())


def costliest_split(costs, count, total):
    """Returns the most that `count` calls can cost, if their sizes add up to at most `total`."""
    best = [0] * (total + 1)
    for _ in range(count):
        best = [max(cost + rest for cost, rest in zip(costs, best[room::-1])) for room in range(total + 1)]
    return best[total]


def likely_split(costs, count, total):
    """Returns the cost of the most even split or the most uneven one, which is quicker to find."""
    largest = len(costs) - 1
    uneven = costs[largest] + costs[min(total - largest, largest)] + (count - 2) * costs[0]
    return max(uneven, count * costs[min(total // count, largest)])


def subproblems(calls):
    """Returns how many calls of each size there are, with the size as code."""
    terms = [re.fullmatch(r"(\d*)T\((.*)\)", term).groups() for term in re.split(r"(?<=\)) \+ ", calls)]
    return [(int(count or 1), re.sub(r"(\d)n", r"\1*n", size).replace("/", "//")) for count, size in terms]


def cost_table(terms, work, excess, largest, split):
    costs = [1]
    for n in range(1, largest + 1):
        if excess is None:
            below = sum(count * costs[max(eval(size, {"n": n}), 0)] for count, size in terms)
        else:
            below = split(costs, sum(count for count, _ in terms), n + excess)
        costs.append(1 if n <= BASE else below + work({"n": n}))
    return costs


def outgrows_when_huge(terms, work, solution):
    """For calls that all divide. Between these sizes, a missing log n would make the ratio 4 times as much."""
    sizes = [(count, eval(f"lambda n: {size}")) for count, size in terms]

    @functools.cache
    def cost(n):
        return 1 if n <= BASE else work({"n": n}) + sum(count * cost(size(n)) for count, size in sizes)

    def ratio(n):
        return cost(n) / solution({"n": n})

    return ratio(1 << 160) > 2 * max(ratio(multiple << 38) for multiple in range(3, 9))  # T rises in steps.


@functools.cache
def outgrows(calls, work_text, excess, solution_text):
    terms, work, solution = subproblems(calls), bounds.formula(work_text), bounds.formula(solution_text)
    costs = cost_table(terms, work, excess, LARGE, costliest_split)
    if costs[LARGE] / solution({"n": LARGE}) > 2 * costs[SMALL] / solution({"n": SMALL}):
        return True

    # It takes larger sizes to show a missing log n, and an exponential would overflow at those.
    if all("//" in size for _, size in terms):
        return outgrows_when_huge(terms, work, solution)
    if "^n" in solution_text:
        return False
    costs = cost_table(terms, work, excess, SIZES_FOR_LOGS[-1], likely_split)
    return bounds.gains_a_log([costs[n] / solution({"n": n}) for n in SIZES_FOR_LOGS])


def real_calls(source, name, size):
    """Runs the function once without recursing, and returns the size that it passes on each line."""
    scope, passed = {"random": random}, {}
    exec(source, scope)
    function = scope[name]
    is_list = "len(x)" in source
    scope[name] = lambda x: passed.update({sys._getframe(1).f_lineno: len(x) if is_list else x})
    function([0] * size if is_list else size)
    return passed


def complaint(source, name, answer):
    """Says what's wrong with the answer's reasoning, if anything is."""
    letter = re.search(r"Let T\((\w+)\)", answer)[1]
    text = re.sub(rf"(?<![a-z]){letter}(?![a-z'])", "n", " ".join(word for word in answer.split() if word != "#"))
    calls, work, after = re.search(r"the recurrence T\(n\) = (.*?) \+ O\((.*?)\)\. (.*)", text).groups()
    limits = re.match(r"Each call's size is less than n, and (.*?) ≤ n(?: \+ (\d+))?\. ", after)
    excess = limits and int(limits[2] or 0)
    if outgrows(calls, work, excess, re.search(r"So T\(n\) = O\((.*?)\)\.", after)[1]):
        return "the recurrence outgrows its solution"
    if not limits:
        return None

    parts = limits[1].split(" + ")
    if calls != " + ".join(f"T({part})" for part in parts):
        return "the limits aren't about the recurrence's calls"
    lines = [at for at, line in enumerate(source.split("\n"), 1) if at > 1 and f"{name}(" in line]
    line_of = dict(zip(re.findall(r"is a recursive call: T\((.*?)\)", text), lines, strict=True))
    for size in list(range(9, 19)) * 20:
        passed = real_calls(source, name, size)
        sizes = [passed.get(line_of[part]) for part in parts]
        if None not in sizes and (max(sizes) >= size or sum(sizes) > size + excess):
            return f"a call of size {size} makes calls of sizes {sizes}"


def main(count=300, seed=1):
    random.seed(seed)
    sources = {f"f{i}": write(random, f"f{i}") for i in range(count)}
    answers = bounds.explain(sources, "import random\n")
    assert len(answers) < count  # Some of them are always unknown.
    shared = [name for name in answers if "share out" in answers[name]]
    assert min(len(shared), len(answers) - len(shared)) > count / 5, f"{len(shared)} of {len(answers)} share"

    failures = 0
    for name in answers:
        if message := complaint(sources[name], name, answers[name]):
            print(sources[name], answers[name], message, "", sep="\n")
            failures += 1

    # The check has to be able to fail.
    assert outgrows("T(n - 1) + T(n - 2)", "n", None, "n^2") and outgrows("T(n₁) + T(n₂)", "n", 0, "n log n")
    assert outgrows("2T(n/2)", "n", None, "n") and outgrows("T(n/3) + T(2n/3)", "n log n", None, "n log n")
    assert outgrows("T(n - 1)", "n log n", None, "n^2") and outgrows("T(n₁) + T(n₂)", "n log n", 1, "n^2")
    print(f"{len(shared)} of {len(answers)} recurrences share out the input, and {failures} of them all are wrong")
    return failures > 0


sys.exit(main(*map(int, sys.argv[1:])))
