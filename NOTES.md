# Notes

## Open questions about the spec
- **Is "where i is O(i)" a letter that's defined by itself?** It's printed when an inner loop changes the
  same variable as the loop around it, and "In the first call, n is O(n)" is like it. These are taken to
  be limits and not definitions, so they stay as they are. The inner one could be written i'.
- **Should a limit such as step ≥ 1 always come after the orders?** The ticket says that it does now, but
  some answers say "step ≥ 1 and n ≥ i and i ≥ 0". They have neither fault, so they stay as they are.
- **Is an order needed if nothing else that can be printed gives a bound?** It's taken to be, so that the
  function keeps its bound. `while c != a + b: c += 1` assumes b ≥ c, though a + b ≥ c would do. And
  step ≥ total is assumed if step ≥ 1 would rule out the work under an `if step == 0:`.

## Rules that must always hold
1. My function never grows faster than the bound that I'm shown, given the assumptions printed with it.
2. Costs in sequence add, costs in nested loops multiply, and a branch takes its costlier side.
3. Two recursive calls count twice, even when I wrote them identically.
4. Work that Python hides from me, such as copying a slice, is counted on the line that causes it.
5. If my code is outside the supported patterns, or may never finish, I get "unknown" and the line
   responsible, and never a guess.
6. My code is only read. It's never run.
7. If I solve the recurrence that I'm shown, with the limits stated beside it, it never grows faster
   than the solution that I'm shown.
8. I'm never told that a parameter is one kind of collection when its annotation, or else its default,
   shows something else.
9. A letter in my explanation is never defined in terms of itself.
10. I'm never asked to assume that one input is at most another unless my code needs that order.

## Other rules
- Arithmetic, and looking up a short key in a set or a dict, count as one step, as in a first course.
  Huge integers and hash collisions are ignored.
- What each input is comes from its annotation, its default and its use, and is printed with the bound.
- A parameter is a small value until the code uses it as a collection. Then it's a list, unless its
  annotation, its default, its methods, its use with a string or a name such as `s`, `text` or `words`
  says otherwise. So a bare `tree.add(x)` makes `tree` a set, even if a class in the file has that method.
- A default that's written as a list, tuple, set or dict (a comprehension too), or as a call of `list`,
  `tuple`, `set`, `frozenset`, `dict`, `OrderedDict` or `deque`, is the same as annotating the
  parameter with that bare kind.
- If a default is `None`, the first value that the function puts in place of a missing one counts as the
  default. That's an assignment directly under `if p is None:`, `if p == None:` or `if not p:`, or
  `p = p or …`, `p = … if p is None else p` or `p = p if p is not None else …`. No other says anything,
  not even `p = p if p else []`.
- A string default leaves a parameter small until the code uses it as a collection, which includes `+`
  and `*`. Then it's a string.
- An annotation names its collection even if it's in quotes or allows None, as `Optional[set]` does.
  One that allows unlike kinds, such as `set | list`, says nothing.
- A parameter or an item that's annotated with any other class is small, and the function is unknown
  if it's used as a collection. That means a class in the file, one that's imported from outside
  `typing` and `collections`, or `Counter`, `defaultdict`, `ChainMap`, `bytes`, `bytearray` or `range`.
  A default that calls one of those six, or a class in the file, does the same.
- A parameter whose annotation allows just `int`, `float`, `bool` or None, as `Optional[int]` and
  `int | float` do, makes the function unknown where it's used as a collection. `int | list` doesn't, and
  nor do the items of a `list[int]`, which are called lists if they're used as lists.
- An annotation that names a collection, a number or such a class comes before the default, and any
  other default says nothing. That includes `0`, `b""`, `[0] * 9`, a named constant and a class that's
  imported from elsewhere, such as `Queue()`.
- A helper works on what its caller passes, whatever its own annotations and defaults are.
- A bound treats every parameter as an input, even one with a default. A number stands for its
  absolute value.
- If a function only ends for some inputs, as when its base case is `n == 0`, it gets a bound with an
  assumption such as n ≥ 0. An assumption never rules out a statement other than a plain `return` or a `raise`.
- An order such as n ≥ i is only assumed if there's no bound without it, even with limits such as
  step ≥ 1 in its place. It's never assumed just to lower the bound, nor stated by way of a third input.
  One that follows from a chain of needed orders isn't printed. If either of two would do, one is.
- Orders are printed by where the smaller input stands among the parameters, and then the limits. But
  limits of 1 come first if they and rising orders, as in `f(step, i, n)`, gave the bound straight away.
- Numbers are also assumed not to be negative where that gives a lower bound, and the answer says so.
- If the first call's size is an input's, a call's size goes by that input's letter. If the letter would
  then be in its own definition, as in "n is n - i", or in the work of one call, it gets an unused one.
- Where the answer says that calls share out the input, each has a size of its own in the cost column,
  its remark and the recurrence: n₁, n₂ and so on, in the order in which they're explained. The
  numbering goes on through any other branch whose calls share out the input.
- A remark after that recurrence gives the limits on its calls: each is less than n, and n₁ + n₂ ≤ n,
  or ≤ n + 1 if the parts may add up to 1 more.
- Of branches that tie as the costliest, the first whose calls share out the input is shown, or else
  the first of all.
- If a branch whose calls share out the input isn't the costliest, they're written as they shrink. So
  its line can say `2T(n - 1)` while a branch such as `8T(n/2)` is called the costliest.
- A memo's savings aren't counted. A hand-written one gets the exponential bound and a warning, and
  `@cache` is unknown.
- An operation that's always quick is never shown as slow. One that depends on its values is taken at its
  worst: comparing two collections costs the size of one, whatever their kinds, and `&` or `-` on sets both.
- A side of a branch that can never run costs nothing, and is pointed out.
- `append` is one step on average. `+=` on a string copies it, though CPython sometimes avoids that.
- Reading, inserting or deleting at a fixed distance from either end of a deque is one step.
- A number in an f-string takes a fixed number of characters. `str(n)` has O(log n).
- A format for `%` or `format` has to be a fixed string that's written in one piece, and not added up,
  sliced or otherwise built. One that takes its width from an argument, as `"%*d"` and `"{:{}}"` do, is
  unknown wherever it's written.
- `x in range(n)` searches the range if x may not be an int, as with `a / b`, `None` or a string.
  A small input is taken to be an int, unless its annotation allows `float`.
- Exponents and bases are rounded up to thousandths, so Fibonacci is O(1.619^n).
- A name from outside the function is followed only if it's a function or an unchanging constant that's
  defined once in the file.
- A nested function is only explained where it's called. A method is named `Class.method`.
- A method's first parameter is its own object, whatever it's called. The method is unknown if it does
  anything with that but return it.
- A nested function's defaults are counted on the line of its `def`.
- A function is unknown if following it takes more than 30 seconds or 1 GiB, if its code nests 100
  deep, or if its calls and blocks together nest 300 deep. Some forms can't nest as deep as that, and
  comprehensions only 22 deep.
