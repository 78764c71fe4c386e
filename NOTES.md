# Notes

## Rules that must always hold
1. My function never grows faster than the bound that I'm shown, given the assumptions printed with it. So work
   is never left out as unreachable when a fraction, or a step above 1, reaches it.
2. Costs in sequence add, costs in nested loops multiply, and a branch takes its costlier side.
3. Two recursive calls count twice, even when I wrote them identically, unless I'm told that a memo keeps
   the answer. I'm only told that if it really keeps each answer where later calls will find it.
4. Work that Python hides from me, such as copying a slice, is counted on the line that causes it.
5. If my code is outside the supported patterns, or may never finish, I get "unknown", and never a guess.
   Every unknown comes with the line responsible.
6. My code is only read. It's never run.
7. If I solve the recurrence that I'm shown, with the limits stated beside it, it never grows faster
   than the solution that I'm shown.
8. I'm never told that a parameter is one kind of collection when its annotation, or else its default,
   shows something else. Nor am I told that a memo holds small items when its default holds a string or a collection.
9. A letter in my explanation is never defined in terms of itself.
10. I'm never asked to assume that one input is at most another unless my code needs that order.
11. A memo's starting entries only count as base cases if there's no bound without them, even in a helper.
    If my bound rests on them, I'm told which keys they are.
12. A total that I write out is never unknown just because it started from 0. Rule 1 comes before this one, as it
    does for prefix sums by `xs[i] += xs[i - 1]`, which look just like Fibonacci's table.

## Other rules
These are the ones that neither SPEC.md nor README.md gives.

### Inputs
- A parameter is a small value until the code uses it as a collection. Then it's a list, unless its
  annotation, its default, its methods, its use with a string or a name such as `s`, `text` or `words`
  says otherwise. So a bare `tree.add(x)` makes `tree` a set, even if a class in the file has that method.
- A default that's written as a list, tuple, set or dict (a comprehension too), or as a call of `list`,
  `tuple`, `set`, `frozenset`, `dict`, `OrderedDict` or `deque`, is the same as annotating the
  parameter with that bare kind.
- If a default is `None`, the first value that the function puts in place of a missing one counts as the
  default. That's an assignment directly under `if p is None:`, `if p == None:` or `if not p:`, or
  `p = p or …`, `p = … if p is None else p` or `p = p if p is not None else …`. No other says anything,
  not even `p = p if p else []`.
- A string default leaves a parameter small until the code uses it as a collection, which includes `+`
  and `*`. Then it's a string.
- An annotation names its collection even if it's in quotes or allows None, as `Optional[set]` does.
  One that allows unlike kinds, such as `set | list`, says nothing.
- `tuple[X, ...]` says of its items what `list[X]` does, wherever it stands in an annotation, and so does
  `tuple[X, X]` of any length. `tuple[list[str], list[int]]` only says that they're lists.
- The other classes, which can't be used as collections, are a class in the file, one that's imported from outside
  `typing` and `collections`, and `Counter`, `defaultdict`, `ChainMap`, `bytes`, `bytearray` and `range`. A parameter
  or an item that's annotated with one is small. So is a parameter whose default calls one of those six, or a class
  in the file.
- A parameter is annotated as a number if that allows just `int`, `float`, `bool` or None, as `Optional[int]` and
  `int | float` do. `int | list` doesn't count, and nor do the items of a `list[int]`, which are called lists if
  they're used as lists.
- An annotation that names a collection, a number or such a class comes before the default, and any
  other default says nothing. That includes `0`, `b""`, `[0] * 9`, a named constant and a class that's
  imported from elsewhere, such as `Queue()`.
- A helper works on what its caller passes, whatever its own annotations and defaults are.
- A bound treats every parameter as an input, even one with a default. A number stands for its
  absolute value.

### Assumptions and fractions
- If a function only ends for some inputs, as when its base case is `n == 0`, it gets a bound with an
  assumption such as n ≥ 0. An assumption never rules out a statement other than a plain `return` or a `raise`.
- An order such as n ≥ i isn't assumed if limits such as step ≥ 1 would do in its place. It's never stated by way of
  a third input. One that follows from a chain of needed orders isn't printed. If either of two would do, one is.
- An order is needed if nothing else that can be printed gives a bound. `while c != a + b: c += 1` assumes
  b ≥ c, and step ≥ total is assumed if step ≥ 1 would rule out the work under an `if step == 0:`.
- Orders are printed by where the smaller input stands among the parameters, and then the limits. But
  limits of 1 come first if they and rising orders, as in `f(step, i, n)`, gave the bound straight away.
  That reads "step ≥ 1 and n ≥ i and i ≥ 0".
- Numbers are also assumed not to be negative where that gives a lower bound, and the answer says so.
- Where only a fraction can reach work that may take more than O(1), the inputs that it needs are taken to be floats,
  even if they're annotated `int`. If either of two inputs would do, it's the first. So it is where a cheap
  line that only a fraction reaches, such as `step = p`, makes other work costlier.
- Any other line that only a fraction reaches may be said to be unreachable.

### Recursion
- A base case is widened for blame if it's written with `==`, `!=`, `in (0, 1)` or `not n`, or is a memo's starting
  key. It's `>=` where the calls count up. Of several base cases, as many are widened as leave the function
  unknown, the earliest first, and I get that version's reason as well as its line.
- Calls that go both ways, or neither, are taken to count down to a constant, and up to any other limit. So with
  `i == len(xs)`, `f(i - 1)` is blamed and not `f(i + 1)`, but with `i == 100` it's the other way round.
- If the first call's size is an input's, a call's size goes by that input's letter. If the letter would
  then be in its own definition, as in "n is n - i", or in the work of one call, it gets an unused one.
- "where i is O(i)", in nested loops on one variable, and "In the first call, n is O(n)" are limits, and
  not definitions of a letter.
- Where the answer says that calls share out the input, each has a size of its own in the cost column,
  its remark and the recurrence: n₁, n₂ and so on, in the order in which they're explained. The
  numbering goes on through any other branch whose calls share out the input.
- A remark after that recurrence gives the limits on its calls: each is less than n, and n₁ + n₂ ≤ n,
  or ≤ n + 1 if the parts may add up to 1 more.
- Of branches that tie as the costliest, the first whose calls share out the input is shown, or else
  the first of all.
- If a branch whose calls share out the input isn't the costliest, they're written as they shrink. So
  its line can say `2T(n - 1)` while a branch such as `8T(n/2)` is called the costliest.

### Costs
- Arithmetic, and looking up a short key in a set or a dict, count as one step, as in a first course.
  Huge integers and hash collisions are ignored.
- An operation that's always quick is never shown as slow. One that depends on its values is taken at its
  worst: comparing two collections costs the size of one, whatever their kinds, and `&` or `-` on sets both.
- A side of a branch that can never run costs nothing, and is pointed out.
- `append` is one step on average. `+=` on a string copies it, though CPython sometimes avoids that.
- Reading, inserting or deleting at a fixed distance from either end of a deque is one step.
- A format for `%` or `format` has to be a fixed string that's written in one piece, and not added up,
  sliced or otherwise built. One that takes its width from an argument, as `"%*d"` and `"{:{}}"` do, is
  unknown wherever it's written.
- A range whose step is a variable may have any length from 1 up to what a step of 1 would give it.
- `x in range(n)` searches the range if x may not be an int, as with `a / b`, `None` or a string.
  A small input is taken to be an int, unless its annotation allows `float`.
- Exponents and bases are rounded up to thousandths, so Fibonacci is O(1.619^n).

### What's followed
- A name from outside the function is followed only if it's a function or an unchanging constant that's
  defined once in the file, or the memo of this function or of one that it calls.
- A nested function is only explained where it's called. A method is named `Class.method`.
- A method's first parameter is its own object, whatever it's called. The method is unknown if it does
  anything with that but return it.
- A nested function's defaults are counted on the line of its `def`.
- A function is unknown if its code nests 100 deep, or if its calls and blocks together nest 300 deep. Some forms
  can't nest as deep as that, and comprehensions only 22 deep.

### Digits
- `str(n)` has O(log n) characters. If a number's size has been lost, the `str` itself is still one step for each number.
- A number in a collection reaches `str` when the collection does. So `"at " + str(positions)` has a bound if
  they're an input's items.
- An input collection's items have few digits, as do the result of `/` and a parameter that's annotated as just
  a `float`. A total doesn't if it may have been changed by a constant more than once, as by `x *= 2` in a loop.
- A number that's added to itself over and over isn't a sum of items, as `t += t` in a loop is `t *= 2`. That goes for
  any total whose earlier value may be on both sides of the sum or the product that makes it, as with
  `a, b = b, a + b` in a loop, or two calls that a counted memo answers.
- The 0 or 0.0 that a total starts from doesn't count as a constant in it, and nor does the 1 or 1.0 that a
  product starts from.
- A total or a quotient is only taken to be short if the function has no bound without that. So, by themselves,
  `str(sum(xs)) == s` costs the length of `s`, and `str(n / 2)` has O(log n) characters.

### Memos
- `@cache` and `@lru_cache` count however they're imported.
- A dict that the recursive function makes for itself is a memo that the calls don't share, so the answer says
  why it saves nothing.
- A parameter that's used as a memo is guessed to be a dict, unless its annotation or default says otherwise.
- What a memo's default holds counts all the way down, so `{0: [""]}` is `dict[int, list[str]]`. None is passed over,
  and an annotation that names a collection comes first. The default may be what replaces `None`, or a name for a
  dict at the top of the file.
- If its values are of unlike kinds, or are such as `bytes` or a `Counter`, it's said to hold "values of unknown size".
  Its keys say nothing, and nor does a value whose kind isn't written out, such as `make()`.
- A dict default that some calls pass on and others leave out is only shared if the first call is known to
  have left it out too.
- In the costliest call, a recursive call costs only its lookup. That includes a base case that a number can
  overshoot into by any distance.
- A parameter that's only ever divided by the same constant, however that's rounded, takes O(log n) values.
- A list that's changed in place is a parameter that changes, as in `used[i] = True` or even `calls[0] += 1`.
- The bound without the savings is given under the same assumptions as the one with them.
- If savings aren't counted, the answer is the one without them. One remark gives the first of README.md's reasons
  that holds, in place of those about remembered and reused answers.
- Where a number drops by an item of an input list and is stopped at zero, before the call or in a base case,
  every item is assumed to be at least 1, and the answer says so. Only a counted memo gets this assumption.
  A tuple, set or deque counts as a list here. It's made where the item is subtracted, so it rules out no
  earlier test such as `if c <= 0: continue`.
- A decorator's hashing is counted on the calling line. A string costs one step if it's a parameter that's passed
  on unchanged. Passing a deque is unknown, as passing a list is.
- Hashing the first call's arguments belongs to its caller, so it isn't in the bound of the decorated function
  itself. `@cache` on `def first(xs): return xs[0]` is O(1).
- An input that would be guessed to be a list is a tuple, if it's a decorated function's. So is one that's passed
  to such a function, unless it has already been used as only a list can be.
- A decorator hands out the same object each time, so taking from an answer that it keeps is unknown, as adding to
  one is. If what a nested function reads may have changed since an earlier call, its answer has no known size.

### A memo's starting entries
- Each call from outside finds the starting entries in the memo, though it's counted as finding no others.
- A `copy()` has the same keys. So does a dict that a helper returns, unless a decorator keeps it.
- `+0` is written as a whole number, but `1.0` and `2 - 1` aren't.
- Only the keys that every call's dict is sure to have count.
- A test for the key that counts them gets one remark, which gives the keys in rising order. If either of two tests
  would do, it's the first, and if both are needed, each gets the remark.
