# Running Time Explainer

Reads a student's Python function, and explains line by line how its running time grows. It adds up
loops, forms and solves recurrences, and counts hidden costs such as slicing a list. The code is read
with Python's `ast`, and never run.

Building needs Python 3.11 or later, and a C compiler. Keep the whole `out/` folder together.

    stet release -o out/runtime
    out/runtime examples/week3.py                  # every function in the file
    out/runtime examples/week3.py has_duplicate    # just one
    out/runtime - collatz < examples/week3.py      # from standard input

```text
has_duplicate: O(n^2)
  `xs` is a list of n small items.

  line  cost
     2  O(n^2)  for i in range(len(xs)):
                  # Each trip takes one item from `range(len(xs))`, so there are O(n) trips.
     3  O(i)      if xs[i] in xs[:i]:
                    # `xs[:i]` copies every item in the slice: O(i).
                    # `xs[i] in xs[:i]` may search the whole list: O(i).
     4  O(1)        return True
                  # Σ O(i) over the trips, where i is O(n). That's at most O(n)
                  # trips × O(n) = O(n^2).
     5  O(1)    return False
```

The lines under the bound say what each input was taken to be. That comes from its annotation, or else
from a default such as `seen=set()`, or else from how it's used. If a guess is wrong, annotate the
parameter, as in `seen: set` or `words: list[str]`.

The exit code is 0 if every function has a bound, 1 if any is unknown, 2 if the file or the command
line can't be used, and 3 if the output couldn't be written.

## What it understands
- **Loops:** `for` and comprehensions over ranges and collections, and `while` loops in which
  something steps, halves or doubles toward a limit.
- **Recursion:** calls on a smaller size (factorial, Fibonacci), on a fraction of it (binary search,
  merge sort), on the two sides of a pivot (quicksort), and in a loop (n!).
- **Hidden costs:** slices, `in`, `+`, `*` and `==` on collections, `pop(0)`, `insert`, sorting,
  `sum`, `join`, and the common methods of lists, strings, sets, dicts and deques.
- **Helpers** in the same file, including nested ones.

Anything else is unknown, with the line responsible. That includes attributes (so linked lists and
trees), decorators, generators, `try`, mutual recursion, worklist searches of graphs, and work on a
recursive result that isn't bounded by the inputs' sizes, such as a list of all subsets.

A bound can be loose. A memo's savings aren't counted, Euclid's algorithm is O(b), a sieve is O(n^2),
and a function that halves on one branch and subtracts 1 on the other is O(n).

## What's proved, and what's tested
These rules for combining costs are proved:
- Adding two bounds loses no term of either, and makes none up.
- Multiplying two bounds accounts for the product of every pair of their terms.
- Two pieces of code in sequence keep the work and every recursive call of both, even identical calls.
- A branch keeps the work and the calls of each side, and doesn't add the two sides' calls together.

The rest is only tested: reading Python, applying those rules to it, ranking orders of growth, finding
sizes and loop lengths, and solving recurrences. Beside the examples, solutions are compared with their
recurrences' real values, and reasoning about sizes with brute force. test/soundness.py runs hundreds of
random functions, and checks that their counted steps don't outgrow their bounds. test/recurrences.py
works out hundreds of printed recurrences, checks that they don't outgrow their printed solutions, and
runs the functions to check the limits stated beside them. Both can catch a missing factor of n, but not
one of log n.
