import ./helpers { all_reports, bound, explained }

test "a number needn't be whole if the code expects a fraction" {
  expect bound("def f(xs, p):\n  if 0 < p < 1: xs.sort()") == "O(n log n)"
  expect bound("def f(xs, p): return sorted(xs) if 0 < p < 1 else 0") == "O(n log n)"
  expect bound("def f(xs, p):\n  if 0 < p < 1: mystery(xs)") == "unknown at line 2"
  expect bound("def f(n, step: float):\n  while n > 0: n -= step") == "unknown at line 2"
}

test "two inputs may both have to be fractions" {
  source = """
    def singles(xs, train, test):
        if not (0 < train < 1 and 0 < test < 1):
            raise ValueError("shares are between 0 and 1")
        return [x for x in xs if xs.count(x) == 1]
    """
  expect all_reports(source) == """
    singles: O(n^2)
      `xs` is a list of n small items. `train`, `test` are numbers, or other small values.

      line  cost
         2  O(1)    if not (0 < train < 1 and 0 < test < 1):
         3  O(1)      raise ValueError("shares are between 0 and 1")
         4  O(n^2)  return [x for x in xs if xs.count(x) == 1]
                      # `[x for x in xs if xs.count(x) == 1]` is a loop.
                      # Each trip takes one item from `xs`, so there are O(n) trips.
                      # `xs.count(x)` may search the whole list: O(n).
                      # The body's cost is multiplied: O(n) trips × O(n) = O(n^2).

    """
}

test "work that only a fraction reaches may have no bound" {
  source = """
    def sample(xs, share=0.5):
        assert 0 < share < 1
        out = []
        for i in range(int(share * len(xs))):
            if xs[i] not in out:
                out.append(xs[i])
        return out

    def grow(x, rate):
        assert 0 < rate < 1
        while x > 1:
            x = x / rate
    """
  expect all_reports(source) == """
    sample: unknown
      line 4: for i in range(int(share * len(xs))):
      There's no answer because no bound was found on the sizes in `range(int(share * len(xs)))`.

    grow: unknown
      line 11: while x > 1:
      There's no answer because nothing was found that moves toward the end of this loop on every trip,
      so it may never end.

    """
}

// Returns the report on `f`, whose parameters after `xs` are `numbers`.
fn with_numbers(numbers: Str, body: Str) -> Text { explained("def f(xs, {numbers}):\n  {body}") }

test "work is counted wherever only a fraction gets to it" {
  body = each(
    "if 0 < p < q < 1 and xs.count(p) > 1: return True",
    "for x in xs:\n    if not 0 < p < q < 1: return",
    "while 0 < p < q < 1: p *= 2",
    "if 0 < p < q < 1: raise ValueError(sorted(xs))",
    "if 0 < p < q < 1: f(xs, p, q)",
    "if 0 < p < q < 1: xs.shuffle()",
    "assert 0 < p < q < 1\n  for i in range(p): pass",
    "out = []\n  for x in xs: out.append(x)\n  if 0 < p < q < 1: out.sort()",
    "random.randint(0, n)\n  assert 0 < p < q < 1\n  xs.sort()\nimport random",
    "while n != 0: n -= 1\n  assert 0 < p < q < 1\n  xs.sort()",
    "assert 0 < p < 1\n  xs.sort()\n  assert q > 0 and p + q == 1\n  for i in range(q): pass",
  )
  expect with_numbers("n, p, q", body) == with_numbers("n, p: float, q: float", body)
}

test "so it is if a cheap line that only a fraction reaches makes it costlier" {
  (numbers, body) = each(
    ("p: float, q", "step = 1\n  if 0 < p < 1: step = p\n  while n > 0: n -= step"),
    ("p: float, q", "while n > 0: n -= p if 0 < p < 1 else 1"),
    ("p: float, q", "while n > 0:\n    if 0 < p < 1: continue\n    n -= 1"),
    ("p: float, q: float", "k = n\n  if 0 < p < q < 1: k = n * n\n  for i in range(k): pass"),
  )
  expect with_numbers("n, p, q", body) == with_numbers("n, {numbers}", body)
}

test "a helper's check counts for the call that's given the fraction" {
  expect bound("""
    def f(xs, ys, p, q): g(xs, 0.2, 0.5); g(ys, p, q)
    def g(items, p, q):
      if 0 < p < q < 1: items.sort()
    """)
    == "O(n log n + m log m)"
}

test "an item that a memo subtracts may be the fraction" {
  source = """
    def ways(coins, t, memo=\{}):
      if t <= 0: return 1
      if t not in memo:
        memo[t] = 0
        for c in coins:
          if 1 < c < 2: print(coins)
          memo[t] += ways(coins, t - c, memo)
      return memo[t]
    """
  expect explained(source) == explained(source.replace("(coins, t, ", "(coins: list[float], t, "))
}

test "a cheap line that only a fraction reaches is shown, if that leaves a bound" {
  source = """
    def describe(p):
        if p <= 0:
            print("never")
        elif p >= 1:
            print("always")
        else:
            print("sometimes")
    """
  expect all_reports(source) == """
    describe: O(1)
      `p` is a number, or another small value.

      line  cost
         2  O(1)  if p <= 0:
         3  O(1)    print("never")
                    # Otherwise:
         4  O(1)    elif p >= 1:
         5  O(1)      print("always")
                      # Otherwise:
         7  O(1)      print("sometimes")

    """
}

test "a last else that does little changes nothing" {
  last = each("print('bad')", "print(f'bad \{n}')", "return -1", "r = None", "raise ValueError(n)")
  work = each("f(n - 1)", "sum(range(n))", "[0] * randint(0, n)")
  expect bound(
    "def f(n):\n  if n <= 0: r = 0\n  elif n >= 1: r = {work}\n  else: {last}\nfrom random import randint"
  ) == "O(n)"
}

test "nor does work that no fraction reaches either" {
  never_true = each("n < 0", "n * n < 0", "n // 2 > n", "max(n, 1) < 1", "not range(n)")
  expect bound("""
    def f(n):
      if n <= 0: return
      if {never_true}: f(n)
      f(n - 1)
    """)
    == "O(n)"
}

test "a base case whose numbers are too large ends the search for work that a fraction reaches" {
  expect bound("""
    def f(xs, n, p, q):
      if 0 < p < 1: g(n, n)
      if 0 < q < 1: xs.sort()
    def g(n, k):
      if n * 2**40 == k: return
      g(n * 2**40, k)
    """)
    == "unknown at line 6"
}
