import ./helpers { bound, explained }

fn recursive(body: Str) -> Text { "def f(n):\n  if n <= 1: return 1\n  {body}" }

test "the standard recurrences" {
  expect bound(recursive("return n * f(n - 1)")) == "O(n)"
  expect bound(recursive("return f(n - 1) + f(n - 2)")) == "O(1.619^n)"
  expect bound(recursive("return f(n // 2)")) == "O(log n)"
  expect bound(recursive("return f(n // 2) + f(n - n // 2) + sum(range(n))")) == "O(n log n)"
  expect bound(recursive("return f(n // 3) + f(2 * n // 3) + sum(range(n))")) == "O(n log n)"
  expect bound(recursive("for i in range(3): f(n // 2)")) == "O(n^1.585)"
  expect bound(recursive("for i in range(n): f(n - 1)")) == "O(n!)"
}

test "two calls count twice even when they're identical, and a saved answer counts once" {
  expect bound(recursive("return f(n - 1) + f(n - 1)")) == "O(2^n)"
  expect bound(recursive("return f(n // 2) * f(n // 2)")) == "O(n)"
  expect bound(recursive("return f(n - 1) if f(n - 1) > 0 else 0")) == "O(2^n)"
  expect bound(recursive("return f(n - 1) or f(n - 1)")) == "O(2^n)"
  expect bound(recursive("half = f(n // 2)\n  return half * half")) == "O(log n)"
  expect explained(recursive("return f(n - 1) + f(n - 1)")).contains("T(n) = 2T(n - 1) + O(1)")
}

test "loops around a call multiply its count" {
  expect bound(recursive("for i in range(2):\n    for j in range(3): f(n - 1)")) == "O(6^n)"
  expect bound(recursive("for i in range(n + 2): f(n - 1)")) == "O(n^2 * n!)"
  (outer, inner) = each(("n", "2"), ("2", "n"), ("n", "n"), ("1", "n * n"))
  expect bound(recursive("for i in range({outer}):\n    for j in range({inner}): f(n - 1)"))
    == "unknown at line 4"
}

test "calls on different sides of a branch don't add up" {
  expect bound(recursive("if n % 3: return f(n - 1)\n  return f(n - 1)")) == "O(n)"
  expect bound(recursive("return f(n // 2) if n % 2 else f(n // 2)")) == "O(log n)"
  expect bound(recursive("if n % 3: return f(n // 2)\n  return f(n - 1) + f(n - 1)")) == "O(2^n)"
}

test "a slice makes recursion over a list quadratic, and an index doesn't" {
  expect bound("def f(xs): return xs[0] + f(xs[1:]) if xs else 0") == "O(n^2)"
  expect bound("""
    def f(xs):
      def from_here(i): return 0 if i == len(xs) else xs[i] + from_here(i + 1)
      return from_here(0)
    """)
    == "O(n)"
}

test "merge sort, whose work depends on the length of what it returns" {
  expect bound("""
    def sort(xs):
      if len(xs) <= 1: return xs
      mid = len(xs) // 2
      return merge(sort(xs[:mid]), sort(xs[mid:]))
    def merge(a, b):
      out, i, j = [], 0, 0
      while i < len(a) and j < len(b):
        if a[i] <= b[j]:
          out.append(a[i]); i += 1
        else:
          out.append(b[j]); j += 1
      return out + a[i:] + b[j:]
    """)
    == "O(n log n)"
}

test "quicksort, whose calls share out the input" {
  expect bound("""
    def f(xs): sort(xs, 0, len(xs) - 1)
    def sort(xs, lo, hi):
      if lo >= hi: return
      at = lo
      for j in range(lo, hi):
        if xs[j] < xs[hi]:
          xs[at], xs[j] = xs[j], xs[at]
          at += 1
      sort(xs, lo, at - 1)
      sort(xs, at + 1, hi)
    """)
    == "O(n^2)"
}

test "a recursive helper is solved for the size that it's given" {
  twice = "\ndef g(k): return 1 if k <= 0 else g(k - 1) + g(k - 1)"
  expect bound("def f(n): return g(2 * n){twice}") == "O(4^n)"
  expect bound("def f(n): return g(20){twice}") == "O(1)"
  expect bound("def f(n):\n  for i in range(n): g(i){twice}") == "O(2^n)"
  expect bound("def f(n): return g(n * n){twice}") == "unknown at line 2"
}

test "what the calls change is seen afterward" {
  fill = "\ndef g(out, n):\n  if n <= 0: return\n  out.append(n)\n  g(out, n - 1); g(out, n - 1)"
  expect bound("def f(n):\n  out = []\n  g(out, n)\n  return out{fill}") == "O(2^n)"
  expect bound("def f(n):\n  out = []\n  g(out, n)\n  out.sort(){fill}") == "unknown at line 4"
}

test "recursion that may never end is unknown" {
  expect bound("def f(n):\n  return f(n - 1)") == "unknown at line 2"
  expect bound("def f(xs):\n  return f(xs[1:])") == "unknown at line 2"
  expect bound(recursive("f(n - 1)\n  f(n)")) == "unknown at line 4"
  expect bound(recursive("return f(n + 1)")) == "unknown at line 3"
  expect bound("def f(n):\n  if n == 0: return\n  f(n - 2)") == "unknown at line 3"
  expect bound("def f(xs):\n  if xs: f(xs[len(xs) // 2:])") == "unknown at line 2"
}

test "quicksort that builds new lists" {
  expect bound("""
    def sort(xs):
      if len(xs) <= 1: return xs
      low, high = [], []
      for x in xs[1:]:
        if x < xs[0]: low.append(x)
        else: high.append(x)
      return sort(low) + [xs[0]] + sort(high)
    """)
    == "O(n^2)"
}

// Returns the report on a function that cuts its list at some k, with items on both sides.
fn cutting(body: Str) -> Text {
  explained("def f(xs):\n  for k in range(1, len(xs) - 2):\n    if xs[k]:\n      {body}")
}

test "parts that overlap are said to, and others aren't" {
  (first, limit) = each(("k - 1", "n"), ("k", "n"), ("k + 1", "n + 1"))
  expect cutting("return f(xs[:{first}]), f(xs[k:])").contains(
    "T(n) = T(n₁) + T(n₂) + O(n). Each call's size is less than n, and n₁ + n₂ ≤ {limit}. The"
  )
}

// That is T(n) = 2T(n - 1) + 2T(n - 3) + O(n).
test "calls that a loop repeats don't share out the input" {
  expect cutting("for j in range(2): f(xs[:k]), f(xs[k:])\n      return")
    .starts_with("f: O(2.36^n)")
}

test "calls that share out the input are numbered as they're explained" {
  many = cutting("return f(xs[k:]), f(xs[:k]){", f(xs[:0])".repeat(9)}")
  expect many.contains("`f(xs[k:])` is a recursive call: T(n₁).")
  expect many.contains("n₈ + n₉ + n₁₀ + n₁₁ ≤ n.")

  branches = cutting("return (f(xs[:k]), f(xs[k:])) if xs[0] else (f(xs[:k + 1]), f(xs[k:]))")
  expect branches.contains("max(T(n₁) + T(n₂), T(n₃) + T(n₄)) + O(n)")
  expect branches.contains("through the branches gives the recurrence T(n) = T(n₁) + T(n₂) + O(n).")
}

test "calls that share out the input are shown in any tie, wherever they're written" {
  half = "f(xs[:len(xs) // 2])"
  other = each("f(xs[1:])", "f(xs[2:])", "f(xs[:k])", "{half}, {half}, {half}, {half}")
  sharing = "f(xs[:k]), f(xs[k:])"
  (first, second) = each((other, sharing), (sharing, other))
  text = cutting(
    each(
      "return ({first}) if xs[0] else ({second})",
      "if xs[0]: return {first}\n      return {second}",
      "if xs[0]: {first}\n      elif xs[1]: {half}\n      else: {second}\n      return",
    )
  )
  expect text.starts_with("f: O(n^2)") and not text.contains("2T(n - 1)")
  expect text.contains(
    "gives the recurrence T(n) = T(n₁) + T(n₂) + O(n). Each call's size is less than n, and n₁ + n₂ ≤ n."
  )
}

test "so they are if the single call is one of them" {
  expect cutting("f(xs[:k])\n      if xs[0]: return\n      return f(xs[k:])")
    .contains("gives the recurrence T(n) = T(n₁) + T(n₂) + O(n).")
}

test "a branch that's costlier than they are is still the one that's shown" {
  costlier = "f(xs[:len(xs) // 2]), ".repeat(8)
  sharing = "f(xs[:k]), f(xs[k:])"
  (first, second) = each((costlier, sharing), (sharing, costlier))
  expect cutting("return ({first}) if xs[0] else ({second})")
    .contains("gives the recurrence T(n) = 8T(n/2) + O(n).")
}

test "other calls are written as they shrink" {
  halves = "f(xs[:len(xs) // 2]), f(xs[len(xs) // 2:])"
  expect cutting("return {halves}").contains("T(n) = 2T(n/2) + O(n). The calls go")
  expect cutting("return ({halves}) if xs[0] else (f(xs[:k]), f(xs[k:]))")
    .contains("max(2T(n/2), T(n₁) + T(n₂)) + O(n)")
  expect not cutting("return (f(xs[:k]), f(xs[k:])) if xs[0] else (f(xs[1:]), f(xs[1:]))")
    .contains("₁")
}

test "a base case can list its values" {
  expect bound("def f(n): return n if n in (0, 1) else f(n - 1) + f(n - 2)") == "O(1.619^n)"
}

test "work that grows as the size falls below its base case isn't lost" {
  expect bound("def f(xs):\n  if not xs: f(xs + [1])\n  return xs[:]") == "unknown at line 3"
}

test "a base case's work counts once in a chain, and at every leaf of a tree" {
  start = "def f(n, xs):\n  if n <= 1: return sum(xs)\n  return f(n // 2, xs)"
  expect bound(start) == "O(log n + m)"
  expect bound("{start} + f(n // 2, xs)") == "O(n * m)"
}

test "an argument that grows with each call is as large as the calls are deep" {
  (smaller, expected) = each(("n - 1", "O(n^2)"), ("n // 2", "O(log^2 n)"))
  expect bound("def f(n): g(n, '')\ndef g(n, path):\n  if n > 1: g({smaller}, path + 'x')")
    == expected
}

test "what the calls add to any kind of collection, or to its items, is seen afterward" {
  (empty, grow, used) = each(
    ("set()", "out.add(n)", "list(out)"),
    ("\{}", "out[n] = n", "list(out)"),
    ("['']", "out[0] = out[0] + 'x'", "out[0][:]"),
    ("['']", "out[0] = 'x' * n", "out[0][:]"),
  )
  fill = "\ndef g(out, n):\n  if n <= 0: return\n  g(out, n - 1); {grow}; g(out, n - 1)"
  expect bound("def f(n):\n  out = {empty}\n  g(out, n)\n  {used}{fill}").starts_with("unknown")
}

// Each row is twice as long as the one before.
test "a row that a call stores, and then fills, isn't taken to be empty" {
  expect bound("""
    def f(n):
      rows = [[]]
      def go(i):
        if i <= 0: return
        go(i - 1)
        before, row = rows[0], []
        rows[0] = row
        for x in before: row += [x, x]
        row.append(1)
      go(n)
    """)
    == "unknown at line 8"
}

test "calls that only move a list's items about leave them as long as they were" {
  move = each("xs[i], xs[0] = xs[0], xs[i]", "xs[i] = xs[0][1:]", "xs[i] = ''", "xs.reverse()")
  expect bound(
    "def f(xs: list[str], i):\n  if i <= 0: return\n  f(xs, i - 1); xs[0][:]; xs[:]; {move}"
  ) == "O(n * i + m * i)"
}

test "a recursive call can change a collection that holds another from the same line" {
  (inner, change) = (each("[v]", "\{0: v}", "[(v, 1)]"), each("t[0] = 1", "t[0] = ''", "t[0] = []"))
  expect bound("""
    def f(n): go(n, nested())
    def wrap(v): return {inner}
    def nested(): return wrap({each("wrap(0)", "wrap(wrap(0))")})
    def go(n, t):
      if n <= 0: return
      {change}
      go(n - 1, t)
    """)
    == "O(n)"
}
