# Reviews

Still open are the second review's bugs 3 and 5, and every gap but the second review's gap 3. The first review's
bug 3 is only mended where a fraction reaches work that may take more than O(1), as in its example. The rest are fixed.

## 2027-01-09, at d575c00

### What was tried
- About 300 functions by hand: textbook sorts, searches and recursions, loops that never end, shared lists,
  hidden costs, and sound and broken memos, with and without starting keys.
- About 11,000 random functions, run in Python to see whether a line that's said to be unreachable ever runs.
  None did, though none of them had the range in bug 1.
- 11,659 real Python files, from the standard library and installed packages. None crashed it or took 10 seconds.
- Links, pipes, a full disk, a file cut short or written twice, CR line ends, other encodings, control
  characters, its own output as input, and a file of 20,000 functions. All were handled.

### Bugs, worst first
**1. The length of a range whose step is a variable is taken to be as if the step were 1.** Code that runs is
then called unreachable, and left out of the bound.

```python
def skipped_pairs(n, k):
    if n < 1 or k < 1:
        return
    skipped = n - len(range(0, n, k))
    for i in range(skipped):
        for j in range(skipped):
            print(i, j)

def pad(n, k):
    if k < 1:
        return []
    xs = list(range(0, n, k))
    while len(xs) < n:
        xs.insert(0, 0)
    return xs
```

- Right: O(n^2) or unknown for both, by rule 1 in NOTES.md. With k = 2, `skipped_pairs` prints 2,500, 10,000 and
  40,000 lines for n = 100, 200 and 400, and `pad` inserts at the front n/2 times.
- Seen: `skipped_pairs: O(1)` and `pad: O(n)`, with no limit assumed on n or k, and exit code 0. The inner `for` and
  `xs.insert(0, 0)` "can't be reached here".
- With `print(xs)` in place of the `insert`, `pad(4, 2)` never ends. Rule 5 asks for unknown, and it's still O(n).

**2. A memo whose default starts with lists or strings makes an exponential function O(n).**

```python
def word(n, memo={0: [0], 1: [0, 1]}):
    if n not in memo:
        memo[n] = word(n - 1, memo) + word(n - 2, memo)
    return memo[n]
```

- Right: an exponential bound, or unknown. `word(10)`, `word(20)` and `word(30)` build lists of 144, 17,711 and
  2,178,309 items. It is unknown if the two calls leave `memo` out, which runs just the same.
- Seen: `word: O(n)`, with the line that joins the lists at O(1). So is the same function with `{0: "a", 1: "ab"}`.
- The answer does say that `memo` is a dict "from small items to small items". But that's false of the very default
  whose keys it takes as base cases, so the bound doesn't hold for a plain `word(n)`.

**3. Assuming that every item is at least 1 can rule out a statement.** This one is small, as the bound is true
under what's printed.

```python
def ways(coins, t, memo={}):
    if t <= 0:
        return 1
    if t in memo:
        return memo[t]
    total = 0
    for c in coins:
        total += ways(coins, t - c, memo)
        if c < 1:
            print("bad coin in", coins)
    memo[t] = total
    return total
```

- Right: the `print` is counted, or the function is unknown. NOTES.md says that "an assumption never rules out a
  statement other than a plain `return` or a `raise`".
- Seen: O(n * t), assuming that every item of `coins` is at least 1, and the `print` "can't be reached here".

### Gaps for the owner to decide
README.md or NOTES.md allows each of these, but a student could be misled.

1. **A number's digits can be missed, and no printed assumption says so.** `for bit in f"{n:b}"` is said to make
   O(1) trips. `sum(int(d) for d in f"{n}")` is O(1), as it is with `"%d" % n`, but O(log n) with `str(n)`. With
   `f"{2**n}"` it's still O(1), though there are about 0.3n digits. `len(str(2**n))` is O(1) too. NOTES.md says that
   a number in an f-string has a fixed length, but rule 1 only allows for assumptions that are printed.
2. **Two common ways to write a memo aren't noticed.** Fibonacci with `if memo[n] != -1:` on a list, or with
   `if memo.get(n) is not None:`, takes linear time. It's shown as O(1.619^n), with no remark that it may be far less.
3. **Some textbook functions get a bound above the textbook's, with no sign that it's loose.** Heapsort is O(n^2),
   bottom-up merge sort is O(n^2 log n), and one pass with a stack (`while st and st[-1] < x: st.pop()`) is O(n^2).
   Calling `f(i)` for each `i in range(n)` inside `f(n)` is O(n!), where it's 2^n. A list of `fib(i)` for each
   `i in range(n)`, with one memo, is O(n^2).
4. **A function that's correct can be told that it "may never end".** That happens to a memo that starts as
   `{2: 1, 3: 2}`, which is an open question in NOTES.md, and to quicksort with `pivot = random.choice(xs)`.
5. **A stack named `s` is taken for a string.** So `while s: s.pop()` is unknown, because `s.pop()` "isn't a supported
   pattern". That answer doesn't say what `s` was taken to be, or that annotating it would help.

## 2027-01-09, a second review, at c96cc95

The code is as it was at d575c00, so the bugs above are still there, and aren't repeated.

### What was tried
- About 170 functions by hand: inputs that are fractions, slices between two inputs, annotations, `key=`, powers,
  numbers turned into strings, and memos that a comprehension makes. Large textbook functions, with loops up to
  six deep, each took under a second.
- About 17,000 random functions with nested and recursive helpers that change the lists, dicts and sets around them.
  About 10,000 got a bound and were run in Python. None outgrew it or ran a line that its answer left out, and none
  crashed the program. I stopped it on five, after 8 seconds. Their inputs were just two whole numbers and a list.
- 600 f-strings with comprehensions in them, over several lines or in pieces, and not all ASCII. All got a bound.

### Bugs, worst first
**1. Checking that an input is between 0 and 1 can make a whole function O(1).**

```python
def sample(xs, share=0.5):
    assert 0 < share < 1
    out = []
    for i in range(int(share * len(xs))):
        if xs[i] not in out:
            out.append(xs[i])
    return out

def singles(xs, train, test):
    if not (0 < train < 1 and 0 < test < 1):
        raise ValueError("shares are between 0 and 1")
    return [x for x in xs if xs.count(x) == 1]

def grow(x, rate):
    assert 0 < rate < 1
    while x > 1:
        x = x / rate
```

- Right: O(n^2) or unknown for the first two, and unknown for `grow`, by rule 5 in NOTES.md. `sample(xs)` makes 1,225,
  4,950 and 19,900 comparisons on 100, 200 and 400 different items, and `grow(2, 0.5)` never ends.
- Seen: O(1) for all three, and exit code 0. All that follows the check "can't be reached here", and `xs` is called a
  number or another small value.
- The last lines of every answer do assume that numbers are whole. But no call that passes the check meets that, and
  NOTES.md says that "an assumption never rules out a statement other than a plain `return` or a `raise`".
- `singles` is O(n^2) if it only checks `train`. `sample` is unknown with `share: float`, and `grow` without its check.

**2. `str(x)` has O(1) digits if x came from a tuple, a list or a recursive call, and was an input or a sum of inputs.**

```python
def fib(n, a, b):
    return a if n <= 0 else fib(n - 1, b, a + b)

def repeats(n, a, b):
    digits = str(fib(n, a, b))
    return [digits.count(d) for d in digits]

def show(a, b):
    for x in (a, b):
        for d in str(x):
            print(d)
```

- Right: O(n^2) or unknown for `repeats`, and O(log a + log b) or unknown for `show`, by rule 1. `repeats(n, 0, 1)`
  has 209, 418 and 836 digits for n = 1,000, 2,000 and 4,000, and goes through them once for each. NOTES.md says that
  `str(n)` has O(log n) characters. The printed assumption of few digits is only about a collection's items.
- Seen: `repeats: O(n)`, with "O(1) trips" over `digits`, and `show: O(1)`. With `str(a)`, the loop is O(log a).

**3. Code that only takes slices is told to assume orders that it doesn't need.**

```python
def rows(names, ages, marks, start, stop):
    return names[start:stop], ages[start:stop], marks[start:stop]

def same(a, b, lo, hi):
    return a[lo:hi] == b[lo:hi]
```

- Right: a bound with no order, by rule 10, such as O(n + m + k) for `rows`. A slice is never longer than its list,
  whatever its ends are.
- Seen: `rows: O(m + stop)`, assuming "that start ≥ k and n ≥ stop and stop ≥ 0". As k is `len(marks)`, that only
  covers calls where the last slice is empty. `same` assumes n ≥ hi.
- The textbook's `merge(a, lo, mid, hi)`, which starts with `a[lo:mid+1]` and `a[mid+1:hi+1]`, assumes hi ≥ mid. Even
  `return xs[start:end]` assumes start ≥ 0, and is O(n + end).

**4. What a tuple's annotation says of its items is ignored.**

```python
def backwards(parts: tuple[str, ...]):
    out = parts[0]
    for p in parts:
        out = p + out
    return out

def find(groups: tuple[set, ...], x):
    return [x in g for g in groups]
```

- Right: O(n^2 * m) for `backwards`, which it gets with `list[str]`. README.md and the answer both say to annotate a
  string to have it counted. `groups` holds sets, and rule 8 says that I'm not told of another kind than I annotated.
- Seen: `backwards: O(n)`, on "a tuple of n small items". `find` is O(n * m), on "a tuple of n lists". The strings in
  `list[tuple[str, int]]` are lost in the same way.

**5. A memo that's made by indexing the pairs from `enumerate` or `zip` crashes the program.** Few would write this.

```python
memo = {p[0]: p[1] for p in enumerate([0, 1])}

def fib(n):
    if n < 2:
        return n
    if n not in memo:
        memo[n] = fib(n - 1) + fib(n - 2)
    return memo[n]
```

- Right: O(n), as with `{i: v for i, v in enumerate([0, 1])}`, or unknown.
- Seen: `Panic at src/calls.stet:19 "all code is in a function"`, a stack trace, and exit code 101. None of the file's
  other functions gets its answer.

### Gaps for the owner to decide
1. **An alias for a type says nothing.** After `Vector = list[int]`, `def cat(a: Vector, b: Vector): return a + b` is
   O(1), on two small values. After `Seen = set[int]`, `seen: Seen` is called a list, as `Annotated[set, "x"]` is.
2. **An assumption can be false of a parameter's own default.** With `dx=0.001`, `while a < b: a += dx` is O(b),
   "assuming that dx ≥ 1". And with `window=deque(maxlen=3)`, `while len(window) < len(xs): window.append(0)` is O(n),
   though it never ends on four items. No assumption is printed for that one.
3. **Backtracking is told that it may never end, when the real obstacle is its loop.** That happens to n queens with
   `if r == n`, and to `for digit in range(k): count(n - 1, k)` with `if n == 0`. With `if n <= 0`, the second is
   still unknown, but is given the true reason.
4. **`from turtle import *` makes any use of `range` unknown.** The reason given is that "`range` isn't a function
   that's defined exactly once in this file", and the import isn't mentioned.
