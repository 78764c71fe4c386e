# Running Time Explainer

This program answers a student who asks why their Python function is so slow. It prints an upper bound on how the
function's running time grows, such as O(n^2), and explains that bound line by line. It adds up loops, forms and
solves recurrences, and counts hidden costs such as slicing a list. If it can't find a bound, it answers "unknown"
and names the line responsible. It only reads the code, and never runs it.

## Running it
To build it, you need Stet, Python 3.11 or later, and a C compiler. The first command below builds the program
into `out/`, and you have to keep that whole folder together. The second explains one function from an example file.

    stet release -o out/runtime
    out/runtime examples/week3.py has_duplicate

It prints this:

```text
has_duplicate: O(n^2)
  `xs` is a list of n small items.

  line  cost
     2  O(n^2)  for i in range(len(xs)):
                  # Each trip takes one item from `range(len(xs))`, so there are O(n) trips.
     3  O(i)      if xs[i] in xs[:i]:
                    # `xs[:i]` copies every item in the slice: O(i).
                    # `xs[i] in xs[:i]` may search the whole list: O(i).
     4  O(1)        return True
                  # Σ O(i) over the trips, where i is O(n). That's at most O(n)
                  # trips × O(n) = O(n^2).
     5  O(1)    return False

These are upper bounds for the worst case. They assume that numbers which steer the code are
whole, that no two inputs share an object, and that arithmetic and hashing take one step.
A small value that's added or multiplied is taken to be a number. If it's a string, annotate it.
A sum or a product of a collection's items is taken to have few digits.
```

The first line is the bound. The next says what each input was taken to be, and any assumption that the bound
needs. Then each line of the function is shown with its cost, and the remarks after `#` give the reasons.

If you leave out the function's name, every function in the file is explained. If you give `-` as the file, the
code is read from standard input.

    out/runtime examples/week3.py
    out/runtime - collatz < examples/week3.py

The exit code is 0 if every function has a bound, 1 if any is unknown, 2 if the file or the command
line can't be used, and 3 if the output couldn't be written.

## What's proved, and what's only tested
That a function never outgrows its bound is tested, and not proved. The [known limits](#known-limits) begin with
the cases where it can.

The proofs cover the arithmetic on costs: a step that's handed the right costs gives the right answer. Working
out from your code what to hand it is only tested. So is that a step gives an answer at all. If an exponent
overflows it gives none, and the function is unknown.

### Proved
- **Ranking.** Of two orders of growth in one quantity, such as n^2 and n log n, the one that's ranked higher
  really is larger, by any factor, from some n on. With several quantities, a term only covers another if it
  ranks at least as high in each of them.
- **Adding** two bounds gives one that covers both, and makes up no term.
- **Multiplying** two bounds gives one that covers each term of the first times each term of the second, and
  makes up no term.
- **Code in sequence** keeps the work and every recursive call of both pieces, even identical calls.
  **A branch** keeps those of each side, and doesn't add the two sides' calls together. Neither makes
  up any work or any call.
- **A loop** costs its number of trips times its costliest trip, and no more. Work that's a geometric series
  costs just its largest trip, plus a step for each trip. A recursive call counts once for each trip of the loops
  around it.
- **A recurrence** gets the standard solution that src/textbook.stet states, and no more. That covers the master
  theorem, a chain of single calls, calls that share out the input as in quicksort, branching calls as in
  Fibonacci, and n!. A solution is never below the work of one call. With two calls or more it's exponential,
  unless each takes a fraction of the input, or they share it out.
  - That the standard solutions are true of their recurrences is only tested.
  - They can be loose. Any call that a loop repeats n times is solved as a call on n - 1. So is a call on a
    fraction of n, if another call subtracts.
  - With unlike fractions, as in T(n/3) + T(2n/3) + O(n), it's only proved that polynomial work gets a
    polynomial solution that's no lower. Its exponent and any factor of log n are only tested.

### Only tested
Everything else is only tested, in the ways that the [last section](#working-on-it) describes. That includes these jobs:
- Reading Python without running it, guessing each parameter's kind, and choosing assumptions.
- Finding hidden costs, sizes, and code that can't be reached.
- Counting a loop's trips, finding the costliest, and seeing that a series is geometric.
- Forming a recurrence, seeing that calls share out the input, choosing the costliest of the branches'
  recurrences, and putting the first call's size into the solution.
- Everything about memos: finding them, counting what they save, and taking their starting entries as base cases.
- Taking powers and logarithms of bounds, choosing letters, and printing.

## Known limits
**A bound can be too low in these cases.**
- A small value that's added or multiplied is taken to be a number. So `print(ch * i)` in a loop is O(n), though
  it's quadratic if `ch` is `"*"`. Write `ch: str` to have that counted.
- An alias such as `Vector = list[int]` says nothing, so `a + b` on two of them is O(1). A set that's annotated by an
  alias or by `Annotated` is called a list.
- A tuple of unlike kinds, such as `tuple[str, int]`, says nothing of its items, so work on a string in one may be missed.
- A sum or a product of a collection's items is taken to have few digits, so the cost of a huge one is missed.
- A number in an f-string or a format is taken to have few digits, and no printed assumption says so. A loop
  over `f"{n:b}"` or `"%d" % n` is O(1), and so is `len(str(2**n))`.
- The doubling by `t += t` in a loop is missed if `t` may still be an item such as `xs[0]`, or is in a list when it
  reaches `str`.
- A nested `@cache` function that kept a long number may be taken to return a short one.
- A memo that's emptied through `globals()`, or by another file, is taken to keep its entries.
- An assumption can be false of a parameter's own default, as dx ≥ 1 is of `dx=0.001`. A default of
  `deque(maxlen=3)` is taken to grow without limit, so a loop that waits for that gets a bound but may never end.

**One kind of memo crashes the program.** If it's made by indexing the pairs from `enumerate` or `zip`, as in
`{p[0]: p[1] for p in enumerate([0, 1])}`, the exit code is 101 and no function in the file gets its answer.

**A bound can be too high, with no sign that it is.**
- Euclid's algorithm is O(b), and a function that halves on one branch and subtracts 1 on the other is O(n). A sieve,
  a heapsort that sifts by recursion, and one pass with a stack are O(n^2). Bottom-up merge sort is O(n^2 log n).
  Calling `f(i)` for each `i in range(n)` inside `f(n)` is O(n!), where it's really 2^n.
- A memo isn't noticed if it's tested by `memo[n] != -1` or `memo.get(n)`. It isn't counted if it's on slices of a
  string, or on a total that rises by a list's items, drops by a pair's item as in `w, v = items[i]`, or starts
  from `sum(xs)`.
- Each call from outside is counted as if the memo were empty. So calling Fibonacci for each `i in range(n)` is
  O(n^2), and a longest increasing subsequence that starts from each index is O(n^3).
- With a memo, every call is charged as the costliest, and every combination of the parameters' values is counted. A
  number takes every value in its range unless it's only ever divided by one constant, so fast exponentiation that
  subtracts 1 when n is odd is O(n).

**Some correct code is unknown.**
- These aren't supported: attributes (so linked lists and trees), work on `self`, decorators other than the two
  caches, generators, `try`, mutual recursion, worklist searches of graphs, and work on a recursive result that isn't
  bounded by the inputs' sizes, such as a list of all subsets.
- Nor are these memos: `defaultdict`, `memo.clear()` between two calls, adding to a list that a decorator keeps,
  making change from coins that are written in the code, and much work on the strings or lists that a dict keeps.
- `t += 2 * x` in a loop, and `round(mean)`, are unknown when `str` writes them into a message. So are a total from a
  table whose entries are added to each other, even if none is used twice, and a list of positions that the function
  worked out. `f"at {positions}"` gets a bound.
- A function that takes more than 30 seconds or 1 GiB to follow is unknown. Reading the file comes first, and has no
  limit of its own.

**An explanation can mislead.**
- Quicksort with `pivot = random.choice(xs)`, and a memo that starts as `{2: 1, 3: 2}`, are told that they "may never end".
- A stack named `s` is taken for a string, so `s.pop()` "isn't a supported pattern" until you annotate it.
- After `from turtle import *`, any use of `range` is unknown, and the reason doesn't mention the import.
- Code that only takes slices can be told to assume what it doesn't need, such as n ≥ hi for `a[lo:hi] == b[lo:hi]`.
- Assuming that every item is at least 1 can make a cheap line, such as a `print` under `if c < 1`, "unreachable".

## The finer rules
NOTES.md has the rules that must always hold, and the smaller ones that aren't here.

### What it understands
- **Loops:** `for` and comprehensions over ranges and collections, and `while` loops in which
  something steps, halves or doubles toward a limit.
- **Recursion:** calls on a smaller size (factorial, Fibonacci), on a fraction of it (binary search,
  merge sort), on the two sides of a pivot (quicksort), and in a loop (n!).
- **Hidden costs:** slices, `in`, `+`, `*` and `==` on collections, `pop(0)`, `insert`, sorting,
  `sum`, `join`, and the common methods of lists, strings, sets, dicts and deques.
- **Helpers** in the same file, including nested ones.
- **Memos:** `@cache`, `@lru_cache` and dicts, as [Memos](#memos) says.

Anything else is unknown, with the line responsible. After a base case such as `n == 1`, that's the line that it
would be with `n <= 1`, if that version is unknown too. So `collatz(3 * n + 1)` is blamed, and not `collatz(n // 2)`.

If a function reaches the limit on time or memory, nothing is printed on standard error, and the file's other
functions still get their answers.

### Inputs and assumptions
What an input is comes from its annotation, or else from a default such as `seen=set()`, or else from how it's used.
With `seen=None`, the value in `if seen is None: seen = set()` or `seen = seen or set()` counts as the default. If a
guess is wrong, annotate the parameter, as in `seen: set`, `words: list[str]` or `parts: tuple[str, ...]`.

A function is unknown if it uses a parameter as a collection when that's annotated as a number or with another class,
such as `Counter`, or has a default such as `Counter()`.

A bound only holds under the assumptions that are printed with it. Two inputs are only assumed to be in order if no
bound is found without that, as `i == len(xs)` needs n ≥ i. Other inputs, such as what's being searched for, are left
out of it.

Numbers are taken to be whole, unless that would leave out work. After `assert 0 < share < 1`, the answer is the one
for `share: float`, which is unknown if `share` sets the length of a loop. A cheap line that only a fraction reaches,
such as a last `else: print("bad")`, never makes a function unknown.

### Digits
A total has few digits, so `print("Total: " + str(total))` is one step, whether the total comes from `sum`, from a
loop that starts at 0 or 1, or from a helper. The same goes for a product, a difference, a mean, `True` and `False`.

The digits that `str` gives any other number are counted, or working on them is unknown. It's unknown after
`t = t * 10 + x` in a loop, and once the number has been in a list or come back from a recursive call. It's also
unknown for a total that may be made from itself twice over, as by `t += t` in a loop.

### Memos
A memo is `@cache` or `@lru_cache` from `functools`, or a dict whose entry a recursive function returns,
having tested for its key by `in` or `not in`. The key is a parameter or a tuple of them, directly or through
a variable. The dict may be a parameter, a default that the calls leave out, a variable of the enclosing
function, or defined once at the top of the file.

The bound is the number of different calls × the cost of the costliest. So Fibonacci is O(n), a longest
common subsequence is O(n * m), and knapsack is O(n * cap), assuming that every weight is at least 1. The last
remark gives the bound without the savings, if there is one. Work before the lookup, or in a base case that
isn't stored, is paid on every call. A decorator hashes every argument, so a tuple costs its length on each
call, and passing a list, set or dict is unknown.

If a memo is an input, what its default holds counts as an annotation. So `memo={0: [0], 1: [0, 1]}` is a
`dict[int, list]`. If it holds unlike kinds, working on one of its values is unknown.

The savings aren't counted, and a remark says why, if:
1. `lru_cache` has a size other than `None`, or gives no size.
2. The calls may not all share one dict, as with `memo = memo or {}`, or it may lose entries.
3. A call can recurse and then return without storing its answer under the key that it looked up, or can
   recurse without having found that key missing.
4. The key leaves out a parameter that changes, even in place.
5. A parameter that changes isn't a whole number, or no limit is found on its values.
6. The bound without them is no higher.

### Starting entries
The keys that a memo is written with are base cases. With `known = {0: 0, 1: 1}`, `if n in known` stops the
recursion as `if n == 0 or n == 1` would, so Fibonacci is O(n), assuming that n ≥ 0. That holds whether or not
the savings are counted, and a remark under the test gives the keys.

- The dict may be written at the top of the file, in the enclosing function, among the arguments of a call in
  a function, as a default, in place of `None`, or in the recursive function itself.
- Only a key that's written as a whole number counts, such as `0` or `-1`, up to 2^40. Any other is passed
  over, such as `len(s)`, a name, a tuple or `True`. So are entries that a comprehension or a later
  `memo[0] = 0` puts in.
- None counts if the dict may have lost any entry. For a default, or a dict at the top of the file, that
  includes code that the function never calls, such as `def reset(): known.clear()`. It also includes handing
  the dict to where it can't be followed, by returning it, storing it in another object, or passing it to a
  method or an imported function.
- In `def fib(n, memo={0: 0, 1: 1})` a caller could pass any dict, so the bound assumes that any `memo` that's
  passed in has those keys, and says so.
- No limit above n ≥ 1 is ever assumed, so `{2: 1, 3: 2}` is unknown, as `if n == 2 or n == 3` is.

## Working on it
`stet prove --thorough` checks the proofs, and `stet test --thorough --scripts` runs every test.

| To change | Start with |
|-|-|
| How Python is read | src/syntax.py, which translates it to the tree in src/syntax.stet, and its helpers in src/parsing/ |
| What's assumed, and which line is blamed | src/answers.stet, which runs the stages in premises, floats, keys and blame |
| What the inputs are taken to be | src/setups.stet and src/inputs.stet |
| How code is followed | src/analysis.stet and its parts. src/purposes.stet says how a survey differs from an explanation |
| Which numbers have few digits | src/digits.stet and src/totals.stet |
| The proved arithmetic | src/growth.stet, src/cost.stet and src/recurrence.stet |
| What's printed | src/report.stet |

The .tests files in src/ check examples. There, too, solutions are compared with their recurrences' real values, and
reasoning about sizes with brute force. These scripts in test/ check what the built program prints:

| Script | What it tries |
|-|-|
| soundness.py | Random functions of numbers and lists |
| mixtures.py | Random functions that build and use strings, sets, dicts and deques |
| logarithms.py | Random functions that halve, double, sort and divide |
| operations.py | Over 170 operations on 14 kinds of value. Each cost is on its own line, and is no higher than the one that's listed for it |
| memos.py | Random functions with sound and broken memos |
| effects.py | What a recursive call leaves in a table, as its caller sees it |
| ranges.py | Which values `in` has to search a range for, against the types that Python gives them |
| lengths.py | What's concluded from the length of a range or a slice with a step, against the lengths that Python gives them |
| digits.py | Numbers from many sources that reach `str` by many routes, against the lengths that Python gives them |
| totals.py | Writing out totals, means and bools, against writing out an item. Random loops, against how many items Python puts into their totals |
| shares.py | Work behind tests that no whole number passes, against the inputs that Python needs to be fractions |
| blames.py | The line and the reason after a base case with `==` or a starting key, against those after an inequality |
| formats.py | Formats that are written whole or built from pieces, against the widths that Python gives them |
| seeds.py | Random memos that start with keys and may lose them. Each with a bound has to end on small inputs, name its keys, and agree with a twin that tests for them by `==` |
| recurrences.py | Printed recurrences against their printed solutions, and the limits stated beside them |
| orders.py | The orders that random functions are told to assume, against those they need, and their steps against their bounds |
| size.sh, limits.sh | Huge files, code that could stall the parser, and reaching each limit |

The first six run each function on larger and larger inputs, and check that its counted steps don't
outgrow its bound. test/steps.py does the counting, by the textbook's costs and not by a clock. That
doesn't notice a bound that's too high, so operations.py also lists the most that each operation may cost.

Those six and recurrences.py can catch a missing factor of n or of log n, such as merge sort shown as O(n).
They miss a log n where the runs that would show it take too long, as they often do for a cost of n^2
or more.
