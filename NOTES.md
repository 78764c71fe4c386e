# Notes

## Open questions about the spec
- **Is a number that's added to itself over and over "a sum of a collection's items"?** It's taken not to be, as
  `t += t` in a loop is `t *= 2`. But it has always passed for one if it starts from `xs[0]`, or is in a list when it
  reaches `str`. Those answers stay as they are, though their digits are missed.
- **Should a table whose entries are added to each other be trusted?** It isn't, since prefix sums by `xs[i] += xs[i - 1]`
  look just like Fibonacci's table. So work on `str(xs[r] - xs[l])` is unknown after that, and rule 1 comes before rule 16.

## Rules that must always hold
1. My function never grows faster than the bound that I'm shown, given the assumptions printed with it.
2. Costs in sequence add, costs in nested loops multiply, and a branch takes its costlier side.
3. Two recursive calls count twice, even when I wrote them identically, unless I'm told that a memo keeps
   the answer.
4. Work that Python hides from me, such as copying a slice, is counted on the line that causes it.
5. If my code is outside the supported patterns, or may never finish, I get "unknown" and the line
   responsible, and never a guess.
6. My code is only read. It's never run.
7. If I solve the recurrence that I'm shown, with the limits stated beside it, it never grows faster
   than the solution that I'm shown.
8. I'm never told that a parameter is one kind of collection when its annotation, or else its default,
   shows something else. Nor am I told that a memo holds small items when its default holds a string or a collection.
9. A letter in my explanation is never defined in terms of itself.
10. I'm never asked to assume that one input is at most another unless my code needs that order.
11. I'm only credited with a memo's savings if it really keeps each answer where later calls will find it.
12. If my bound rests on a memo's starting entries, I'm told which keys they are.
13. Code that has a bound without its memo's starting entries keeps that answer.
14. My bound never leaves out work as unreachable when a fraction, or a step above 1, reaches it.
15. If my function is unknown, I'm given the line responsible.
16. A total that I write out is never unknown just because it started from 0.

## Other rules
- Arithmetic, and looking up a short key in a set or a dict, count as one step, as in a first course.
  Huge integers and hash collisions are ignored.
- What each input is comes from its annotation, its default and its use, and is printed with the bound.
- A parameter is a small value until the code uses it as a collection. Then it's a list, unless its
  annotation, its default, its methods, its use with a string or a name such as `s`, `text` or `words`
  says otherwise. So a bare `tree.add(x)` makes `tree` a set, even if a class in the file has that method.
- A default that's written as a list, tuple, set or dict (a comprehension too), or as a call of `list`,
  `tuple`, `set`, `frozenset`, `dict`, `OrderedDict` or `deque`, is the same as annotating the
  parameter with that bare kind.
- If a default is `None`, the first value that the function puts in place of a missing one counts as the
  default. That's an assignment directly under `if p is None:`, `if p == None:` or `if not p:`, or
  `p = p or …`, `p = … if p is None else p` or `p = p if p is not None else …`. No other says anything,
  not even `p = p if p else []`.
- A string default leaves a parameter small until the code uses it as a collection, which includes `+`
  and `*`. Then it's a string.
- An annotation names its collection even if it's in quotes or allows None, as `Optional[set]` does.
  One that allows unlike kinds, such as `set | list`, says nothing.
- `tuple[X, ...]` says of its items what `list[X]` does, wherever it stands in an annotation, and so does
  `tuple[X, X]` of any length. One of unlike kinds says nothing of them, and `tuple[list[str], list[int]]` only
  says that they're lists.
- A parameter or an item that's annotated with any other class is small, and the function is unknown
  if it's used as a collection. That means a class in the file, one that's imported from outside
  `typing` and `collections`, or `Counter`, `defaultdict`, `ChainMap`, `bytes`, `bytearray` or `range`.
  A default that calls one of those six, or a class in the file, does the same.
- A parameter whose annotation allows just `int`, `float`, `bool` or None, as `Optional[int]` and
  `int | float` do, makes the function unknown where it's used as a collection. `int | list` doesn't, and
  nor do the items of a `list[int]`, which are called lists if they're used as lists.
- An annotation that names a collection, a number or such a class comes before the default, and any
  other default says nothing. That includes `0`, `b""`, `[0] * 9`, a named constant and a class that's
  imported from elsewhere, such as `Queue()`.
- A helper works on what its caller passes, whatever its own annotations and defaults are.
- A bound treats every parameter as an input, even one with a default. A number stands for its
  absolute value.
- If a function only ends for some inputs, as when its base case is `n == 0`, it gets a bound with an
  assumption such as n ≥ 0. An assumption never rules out a statement other than a plain `return` or a `raise`.
- If a function with a base case such as `n == 1` would still be unknown with `n <= 1`, I get that version's line
  and reason. That goes for `!=`, `in (0, 1)`, `not n` and a memo's starting keys too. Of several base cases, as many
  are widened as leave it unknown, the earliest first.
  It's `>=` where the calls count up.
- Calls that go both ways, or neither, are taken to count down to a constant, and up to any other limit. So with
  `i == len(xs)`, `f(i - 1)` is blamed and not `f(i + 1)`, but with `i == 100` it's the other way round.
- An order such as n ≥ i is only assumed if there's no bound without it, even with limits such as
  step ≥ 1 in its place. It's never assumed just to lower the bound, nor stated by way of a third input.
  One that follows from a chain of needed orders isn't printed. If either of two would do, one is.
- An order is needed if nothing else that can be printed gives a bound. `while c != a + b: c += 1` assumes
  b ≥ c, and step ≥ total is assumed if step ≥ 1 would rule out the work under an `if step == 0:`.
- Orders are printed by where the smaller input stands among the parameters, and then the limits. But
  limits of 1 come first if they and rising orders, as in `f(step, i, n)`, gave the bound straight away.
  That reads "step ≥ 1 and n ≥ i and i ≥ 0".
- Numbers are also assumed not to be negative where that gives a lower bound, and the answer says so.
- If the first call's size is an input's, a call's size goes by that input's letter. If the letter would
  then be in its own definition, as in "n is n - i", or in the work of one call, it gets an unused one.
- "where i is O(i)", in nested loops on one variable, and "In the first call, n is O(n)" are limits, and
  not definitions of a letter.
- Where the answer says that calls share out the input, each has a size of its own in the cost column,
  its remark and the recurrence: n₁, n₂ and so on, in the order in which they're explained. The
  numbering goes on through any other branch whose calls share out the input.
- A remark after that recurrence gives the limits on its calls: each is less than n, and n₁ + n₂ ≤ n,
  or ≤ n + 1 if the parts may add up to 1 more.
- Of branches that tie as the costliest, the first whose calls share out the input is shown, or else
  the first of all.
- If a branch whose calls share out the input isn't the costliest, they're written as they shrink. So
  its line can say `2T(n - 1)` while a branch such as `8T(n/2)` is called the costliest.
- An operation that's always quick is never shown as slow. One that depends on its values is taken at its
  worst: comparing two collections costs the size of one, whatever their kinds, and `&` or `-` on sets both.
- A side of a branch that can never run costs nothing, and is pointed out.
- Where only a fraction can reach work that may take more than O(1), the answer is as with those inputs annotated
  `float`, even if they're annotated `int`. If either of two inputs would do, it's the first. So it is where a cheap
  line that only a fraction reaches, such as `step = p`, makes other work costlier.
- Any other line that only a fraction reaches, such as a last `else: print("bad")`, never makes a function unknown,
  and may be said to be unreachable.
- `append` is one step on average. `+=` on a string copies it, though CPython sometimes avoids that.
- Reading, inserting or deleting at a fixed distance from either end of a deque is one step.
- A number in an f-string takes a fixed number of characters. `str(n)` has O(log n).
- If a number's size has been lost, as it is in a list or in what a recursive call returns, work on the string that
  `str` makes of it is unknown, unless it has few digits as below. The `str` itself is one step for each number.
- A number in a collection reaches `str` when the collection does. So `"at " + str(positions)` is unknown if the
  function worked out those positions. It isn't if they're an input's items, or with an f-string.
- An input collection's items have few digits, as do their sums, differences and products, the result of `/`, `True`,
  `False` and a parameter that's annotated as just a `float`. One that may have been changed by a constant more than
  once, as by `x *= 2` in a loop, doesn't. Nor does one whose earlier value may be on both sides of the sum or the
  product that makes it, as with `t += t` or `a, b = b, a + b` in a loop, or two calls that a counted memo answers.
- The 0 or 0.0 that a total starts from doesn't count as a constant in it, and nor does the 1 or 1.0 that a
  product starts from.
- A function that has a bound without knowing that a total or a quotient is short keeps that answer. So, by themselves,
  `str(sum(xs)) == s` costs the length of `s`, and `str(n / 2)` has O(log n) characters.
- A format for `%` or `format` has to be a fixed string that's written in one piece, and not added up,
  sliced or otherwise built. One that takes its width from an argument, as `"%*d"` and `"{:{}}"` do, is
  unknown wherever it's written.
- A range whose step is a variable may have any length from 1 up to what a step of 1 would give it.
- `x in range(n)` searches the range if x may not be an int, as with `a / b`, `None` or a string.
  A small input is taken to be an int, unless its annotation allows `float`.
- Exponents and bases are rounded up to thousandths, so Fibonacci is O(1.619^n).
- A name from outside the function is followed only if it's a function or an unchanging constant that's
  defined once in the file, or the memo of this function or of one that it calls.
- A nested function is only explained where it's called. A method is named `Class.method`.
- A method's first parameter is its own object, whatever it's called. The method is unknown if it does
  anything with that but return it.
- A nested function's defaults are counted on the line of its `def`.
- A function is unknown if following it takes more than 30 seconds or 1 GiB, if its code nests 100
  deep, or if its calls and blocks together nest 300 deep. Some forms can't nest as deep as that, and
  comprehensions only 22 deep.

## Memos
- A memo is `@cache` or `@lru_cache` from `functools`, however it's imported. Any other decorator is unknown.
- So is a dict whose entry a recursive function returns, having tested for its key by `in` or `not in`. The key
  is a parameter or a tuple of them, directly or through a variable. The dict is a parameter, a default that
  the calls leave out, a variable of the enclosing function, or defined once at the top of the file.
- A dict that the recursive function makes for itself is a memo that the calls don't share, so the answer says
  why it saves nothing.
- A parameter that's used as a memo is guessed to be a dict, unless its annotation or default says otherwise.
- If a memo is an input, and its default's values are strings or collections of one kind, that's the same as
  annotating it, as with `dict[int, list]`. That goes for what's inside them too, so `{0: [""]}` is
  `dict[int, list[str]]`. None is passed over, and an annotation that names a collection comes first. The default
  may be what replaces `None`, or a name for a dict at the top of the file.
- If they're of unlike kinds, or are such as `bytes` or a `Counter`, it holds "values of unknown size", and working on one
  is unknown. Its keys say nothing, and nor does a value whose kind isn't written out, such as `make()`.
- A dict default that some calls pass on and others leave out is only shared if the first call is known to
  have left it out too.
- The bound is the number of different calls × the cost of the costliest, in which a recursive call costs only
  its lookup. The last remark gives the bound without the savings, if there is one under the same assumptions.
- The different calls are the product of the number of values of each parameter that changes. One that's only
  ever divided by the same constant, however that's rounded, takes O(log n) values.
- Where a number drops by an item of an input list and is stopped at zero, before the call or in a base case,
  every item is assumed to be at least 1, and the answer says so. Only a counted memo gets this assumption.
  A tuple, set or deque counts as a list here. It's made where the item is subtracted, so it rules out no
  earlier test such as `if c <= 0: continue`.
- Work before the lookup, or in a base case that isn't stored, is paid on every call, as part of its lookup.
  So is a base case that a number can overshoot into by any distance.
- A decorator hashes every argument, on the calling line. A tuple costs its length, and a string costs one
  step if it's a parameter that's passed on unchanged. Passing a list, set, dict or deque is unknown.
- Hashing the first call's arguments belongs to its caller, so it isn't in the bound of the decorated function
  itself. `@cache` on `def first(xs): return xs[0]` is O(1).
- An input that would be guessed to be a list is a tuple, if it's a decorated function's. So is one that's passed
  to such a function, unless it has already been used as only a list can be.
- Each call from outside is counted as if the memo had only its starting entries.
- Savings aren't counted if any of these holds. The answer is then the one without them, and one remark gives
  the first that holds, in place of those about remembered and reused answers.
  1. `lru_cache` has a size other than `None`, or gives no size.
  2. The calls may not all share one dict, or it may lose entries. `memo = memo or {}` doesn't share an empty one.
  3. A call can recurse and then return without storing its answer under the key that it looked up, or can
     recurse without having found that key missing.
  4. The key leaves out a parameter that changes. A list that's changed in place does, as in `used[i] = True`
     or even `calls[0] += 1`.
  5. A parameter that changes isn't a whole number, or no limit is found on its values.
  6. The bound without the savings is no higher.
- A decorator hands out the same object each time, so adding to or taking from an answer that it keeps is
  unknown. If what a nested function reads may have changed since an earlier call, its answer has no known size.

## A memo's starting entries
- The keys that a memo is written with are base cases: with `{0: 0, 1: 1}`, the test for the key stops the
  recursion as `if n == 0 or n == 1` would. That holds whether or not the savings are counted.
- The dict may be written at the top of the file, in the enclosing function, among a call's arguments, as a
  default, in place of `None`, or in the recursive function itself. A `copy()` has the same keys. So does one that
  a helper returns, unless a decorator keeps it.
- Only a key that's written as a whole number counts, with or without a sign. Any other is passed over, including
  `True`, `1.0`, `2 - 1`, a named constant, and a number beyond 2^40, which is too large to follow anywhere.
- Only the keys that every call's dict is sure to have count, and none does if the dict may have lost any entry.
- A default, or a dict at the top of the file, may have lost entries if any code in the file could remove one,
  even code that the function never calls. So it may if it's returned, stored in another object, or passed to a
  method or an imported function. Other files are taken to leave it alone.
- If the memo is an input, the bound assumes that any that's passed in has the keys of its default, and says so.
  A caller could pass `{}`, but the keys still count.
- No limit above n ≥ 1 is ever assumed. So `{2: 1, 3: 2}` is unknown, as `if n == 2 or n == 3` is.
- A test for the key only counts the starting entries if there's no bound without that, even in a helper. It then
  gets one remark, which gives the keys in rising order. If either of two tests would do, it's the first, and
  if both are needed, each gets the remark.
