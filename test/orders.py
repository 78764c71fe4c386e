#!/usr/bin/env python3
"""Checks that $PROGRAM puts two inputs in order just where the code needs that very order.

It writes random functions that count from some inputs up to others, and so knows which orders each
needs. The other inputs only look on, from anywhere among the parameters. Each function is then run,
to see that it keeps to its bound. Usage: orders.py [COUNT [SEED]]
"""
import random
import re
import sys

import bounds

NUMBERS = ["a", "b", "c", "d", "e"]
LISTS = ["xs", "ys"]

# None of these needs an order. The last three can be cut short by one, or by a limit such as x ≥ 1.
ONLOOKERS = [
    ["print({x}, {y})"],
    ["if {x} == {y}: print({x})"],
    ["sum(range({x})), sum(range({y}))"],
    ["t = 0", "while t < {x}: t += {y}"],
    ["if {x} == 0: sum(range({y}))"],
    ["if {x} < 0: sum(range({y}))"],
]


def value(name):
    return f"len({name})" if name in LISTS else name


def loops(rng, pairs):
    """Counts up from each pair's first input to its second, one at a time or two by turns."""
    match [(low, value(high)) for low, high in pairs]:
        case [(low, high), (other_low, other_high), *_] if rng.random() < 0.5:
            return [f"i, j = {low}, {other_low}", f"while i != {high} and j != {other_high}:",
                    "    if random.randint(0, 1): i += 1", "    else: j += 1", *loops(rng, pairs[2:])]
        case [(low, high), *_]:
            return [f"i = {low}", f"while i != {high}: i += 1", *loops(rng, pairs[1:])]
    return []


def write(rng, name):
    """Returns a function, its parameters, and the pairs of them that have to be in order."""
    numbers, lists = NUMBERS[:rng.randint(3, 5)], LISTS[:rng.randint(0, 2)]
    possible = [(low, high) for at, low in enumerate(numbers) for high in numbers[at + 1:] + lists]
    needed = rng.sample(possible, rng.randint(1, 3))
    onlookers = rng.sample(ONLOOKERS, rng.randint(0, 2))

    # A mixture of rising and falling pairs is often unknown, so that's only tried now and then.
    parameters = rng.choice([numbers[:], numbers[:], numbers[::-1], numbers[::-1], rng.sample(numbers, len(numbers))])
    for each in lists:
        parameters.insert(rng.randint(0, len(parameters)), each)

    body = []
    for lines in onlookers:
        x, y = rng.sample(numbers, 2)
        body += [line.format(x=x, y=y) for line in lines]

    # A step can't be assumed to be positive if that rules out a line, and then it does need an order.
    for step in re.findall(r"t \+= (\w)", " ".join(body)):
        positive = [each for each in numbers if each == step or leads(needed, step, each)]
        body = [line for line in body if not re.match(rf"if [{''.join(positive)}] \S+ 0:", line)]

    # An input that a call changes is left out of everything else, which might need it to stay put.
    low, high = needed[0]
    if rng.random() < 0.6 and not any(low in pair for pair in needed[1:]) and not re.search(rf"\b{low}\b", " ".join(body)):
        arguments = ", ".join(f"{each} + 1" if each == low else each for each in parameters)
        body += [*loops(rng, needed[1:]), f"if {low} != {value(high)}: {name}({arguments})"]
    else:
        body += loops(rng, needed)

    header = ", ".join(f"{each}: list" if each in LISTS else each for each in parameters)
    return f"def {name}({header}):\n" + "".join(f"    {line}\n" for line in body), parameters, needed


def leads(pairs, start, end):
    return any(low == start and (high == end or leads(pairs, high, end)) for low, high in pairs)


def complaint(answer, parameters, needed):
    """Says what's wrong with the orders in the answer, if anything is."""
    letters = dict(re.findall(r"`(\w+)` is a list of (\w+)", bounds.assumptions(answer)))
    expected = [f"{letters.get(high, high)} ≥ {low}" for low in parameters for high in parameters
                if (low, high) in needed and not leads(set(needed) - {(low, high)}, low, high)]
    premises = bounds.premises(answer).split(" and ")
    orders = [premise for premise in premises if not premise[-1].isdigit()]
    if orders != expected:
        return f"the orders should be {expected}"
    if orders != [premise for premise in premises if not premise.endswith(" ≥ 1")][:len(orders)]:
        return "the orders should come before the limits such as i ≥ 0"


def main(count=300, seed=1):
    random.seed(seed)
    functions = {f"f{i}": write(random, f"f{i}") for i in range(count)}
    sources = {name: function[0] for name, function in functions.items()}
    answers = bounds.explain(sources, "import random\n")
    assert len(answers) > count / 2, f"{len(answers)} functions have a bound"

    failures = 0
    for name, answer in answers.items():
        if message := complaint(answer, *functions[name][1:]):
            print(sources[name], answer.split("\n\n")[0], message, "", sep="\n")
            failures += 1
    print(f"{failures} of {len(answers)} answers have the wrong orders")
    return failures + bounds.count_outgrown(sources, answers) > 0


sys.exit(main(*map(int, sys.argv[1:])))
