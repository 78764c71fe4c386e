# Reviews

## 2027-01-09, at d575c00

### What was tried
- About 300 functions by hand: textbook sorts, searches and recursions, loops that never end, shared lists,
  hidden costs, and sound and broken memos, with and without starting keys.
- About 11,000 random functions, run in Python to see whether a line that's said to be unreachable ever runs.
  None did, though none of them had the range in bug 1.
- 11,659 real Python files, from the standard library and installed packages. None crashed it or took 10 seconds.
- Links, pipes, a full disk, a file cut short or written twice, CR line ends, other encodings, control
  characters, its own output as input, and a file of 20,000 functions. All were handled.

### Bugs, worst first
**1. The length of a range whose step is a variable is taken to be as if the step were 1.** Code that runs is
then called unreachable, and left out of the bound.

```python
def skipped_pairs(n, k):
    if n < 1 or k < 1:
        return
    skipped = n - len(range(0, n, k))
    for i in range(skipped):
        for j in range(skipped):
            print(i, j)

def pad(n, k):
    if k < 1:
        return []
    xs = list(range(0, n, k))
    while len(xs) < n:
        xs.insert(0, 0)
    return xs
```

- Right: O(n^2) or unknown for both, by rule 1 in NOTES.md. With k = 2, `skipped_pairs` prints 2,500, 10,000 and
  40,000 lines for n = 100, 200 and 400, and `pad` inserts at the front n/2 times.
- Seen: `skipped_pairs: O(1)` and `pad: O(n)`, with no limit assumed on n or k, and exit code 0. The inner `for` and
  `xs.insert(0, 0)` "can't be reached here".
- With `print(xs)` in place of the `insert`, `pad(4, 2)` never ends. Rule 5 asks for unknown, and it's still O(n).

**2. A memo whose default starts with lists or strings makes an exponential function O(n).**

```python
def word(n, memo={0: [0], 1: [0, 1]}):
    if n not in memo:
        memo[n] = word(n - 1, memo) + word(n - 2, memo)
    return memo[n]
```

- Right: an exponential bound, or unknown. `word(10)`, `word(20)` and `word(30)` build lists of 144, 17,711 and
  2,178,309 items. It is unknown if the two calls leave `memo` out, which runs just the same.
- Seen: `word: O(n)`, with the line that joins the lists at O(1). So is the same function with `{0: "a", 1: "ab"}`.
- The answer does say that `memo` is a dict "from small items to small items". But that's false of the very default
  whose keys it takes as base cases, so the bound doesn't hold for a plain `word(n)`.

**3. Assuming that every item is at least 1 can rule out a statement.** This one is small, as the bound is true
under what's printed.

```python
def ways(coins, t, memo={}):
    if t <= 0:
        return 1
    if t in memo:
        return memo[t]
    total = 0
    for c in coins:
        total += ways(coins, t - c, memo)
        if c < 1:
            print("bad coin in", coins)
    memo[t] = total
    return total
```

- Right: the `print` is counted, or the function is unknown. NOTES.md says that "an assumption never rules out a
  statement other than a plain `return` or a `raise`".
- Seen: O(n * t), assuming that every item of `coins` is at least 1, and the `print` "can't be reached here".

### Gaps for the owner to decide
README.md or NOTES.md allows each of these, but a student could be misled.

1. **A number's digits can be missed, and no printed assumption says so.** `for bit in f"{n:b}"` is said to make
   O(1) trips. `sum(int(d) for d in f"{n}")` is O(1), as it is with `"%d" % n`, but O(log n) with `str(n)`. With
   `f"{2**n}"` it's still O(1), though there are about 0.3n digits. `len(str(2**n))` is O(1) too. NOTES.md says that
   a number in an f-string has a fixed length, but rule 1 only allows for assumptions that are printed.
2. **Two common ways to write a memo aren't noticed.** Fibonacci with `if memo[n] != -1:` on a list, or with
   `if memo.get(n) is not None:`, takes linear time. It's shown as O(1.619^n), with no remark that it may be far less.
3. **Some textbook functions get a bound above the textbook's, with no sign that it's loose.** Heapsort is O(n^2),
   bottom-up merge sort is O(n^2 log n), and one pass with a stack (`while st and st[-1] < x: st.pop()`) is O(n^2).
   Calling `f(i)` for each `i in range(n)` inside `f(n)` is O(n!), where it's 2^n. A list of `fib(i)` for each
   `i in range(n)`, with one memo, is O(n^2).
4. **A function that's correct can be told that it "may never end".** That happens to a memo that starts as
   `{2: 1, 3: 2}`, which is an open question in NOTES.md, and to quicksort with `pivot = random.choice(xs)`.
5. **A stack named `s` is taken for a string.** So `while s: s.pop()` is unknown, because `s.pop()` "isn't a supported
   pattern". That answer doesn't say what `s` was taken to be, or that annotating it would help.
