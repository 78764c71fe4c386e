import ./helpers { bound, explained }

// Whether the report explains a recursion, and never defines a size with that size's own letter.
fn defines_sizes_soundly(source: Str) -> Bool {
  report = explained(source)
  definitions = report.split_text(" be the cost of a call, where ")
  report.contains("Let T(") and definitions[1..].all(rest => {
    (letter, meaning) = rest.cut_text(". ").0.cut_text(" is ")
    meaning is some(text) and not text.split_in(ascii_set(" ()[]")).has(letter)
  })
}

// Each of these takes an index and a limit, which is named LIMIT.
const counters: List<Text> = [
  "def go(i, LIMIT):\n  if i < LIMIT: go(i + 1, LIMIT)",
  "def go(i, LIMIT):\n  if i < LIMIT: go(i, LIMIT - 1)",
  "def go(i, LIMIT):\n  if i < LIMIT: go(i + 1, LIMIT - 1), go(i + 2, LIMIT)",
  "def go(i, LIMIT):\n  if LIMIT - i > 1: go(i, (i + LIMIT) // 2), go((i + LIMIT) // 2, LIMIT)",
  "def go(i, LIMIT):\n  if i >= LIMIT: return\n  sum(range(i, LIMIT)), go(i + 1, LIMIT)",
  "def go(i, LIMIT):\n  if i >= LIMIT: return\n  sum(range(LIMIT)), go(i + 1, LIMIT)",
]

test "a call's size is never defined by its own letter, whatever the caller passes" {
  caller = each(
    "def f(xs): go(0, len(xs))",
    "def f(n): go(0, n)",
    "def f(k): go(0, k)",
    "def f(n, m): go(0, m), go(0, n)",
    "def f(n, m):\n  while m > 0: go(0, m); m -= 1",
    "def f(n):\n  m = n + 1\n  while m > 0: go(1, m); m -= 1",
    "def f(n):\n  if n > 0: go(0, n), f(n - 1)",
  )
  expect defines_sizes_soundly("{caller}\n{each(counters).replace("LIMIT", each("end", "n", "k"))}")
}

test "nor is it when the letter names a list" {
  expect defines_sizes_soundly("def f(xs): go(xs)\ndef go(n):\n  if n: go(n[1:])")
}

test "nor when the helper has used up the letters" {
  caller = each(
    "def f(size): go(0, size)",
    "def f(n): go(0, n)",
    "def f(size):\n  while size > 0: go(0, size); size -= 1",
  )
  helper = each(counters).replace("LIMIT", each("end", "size"))
  expect defines_sizes_soundly("{caller}\n{helper}\n  n = m = k = p = q = r = u = v = w = 0")
}

test "a helper that starts at 0 is explained as one that starts at 1 is" {
  (inputs, limit) = each(("xs", "len(xs)"), ("k", "k"), ("n, m", "m"), ("ys: list, xs", "len(xs)"))
  calls = each("go(i + 1)", "go(i + 1), go(i + 2)", "sum(range(i, {limit})), go(i + 1)")
  start = "def f({inputs}):\n  def go(i):\n    if i < {limit}: {calls}\n  go"
  expect explained("{start}(0)") == explained("{start}(1)").replace("go(1)", "go(0)")
}

test "a letter is found for the size, though its caller's variables have the first ones" {
  source = """
    def f(n):
      m, k = n + 1, n + 2
      while m > 0 and k > 0:
        go(0, n, m, k)
        m -= 1; k -= 1
    def go(i, end, a, b):
      if i < end: sum(range(a)), sum(range(b)), go(i + 1, end, a, b)
    """
  expect bound(source.replace("go(0", each("go(0", "go(1"))) == "O(n^3)"
}

// Each is a base case with an equation, the same with an inequality, and a step toward it.
fn base_case() -> (Text, Text, Text) {
  each(
    ("n == 0", "n <= 0", "n - 1, k, xs"),
    ("1 == n", "1 >= n", "n // 2, k, xs"),
    ("n == 0 or n == 1", "n <= 0 or n <= 1", "n - 2, k, xs"),
    ("n in (1, 2)", "n <= 2", "n - 1, k, xs"),
    ("not n", "n <= 0", "n - 1, k, xs"),
    ("n == 10", "n >= 10", "n + 1, k, xs"),
    ("n == len(xs)", "n >= len(xs)", "n + 1, k, xs"),
    ("len(xs) == n", "len(xs) >= n", "n, k, xs + [0]"),
    ("len(xs) == 1", "len(xs) <= 1", "n, k, xs[1:]"),
    ("k == n", "k <= n", "n + 1, k - 1, xs"),
    ("k == 0 or k == n", "k <= 0 or k >= n", "n - 1, k, xs"),
  )
}

// Each has no bound, whatever its base case is.
fn faulty_work() -> Text {
  each(
    "(f(STEP),\n    f(n, k, xs))",
    "(f(n, k, xs),\n    f(STEP))",
    "[f(STEP, m) for i in range(m)]",
  )
}

test "an equation in a base case gets the line and the reason that an inequality does" {
  (equation, inequality, step) = base_case()
  body = each(
    "if BASE: return 1\n  return WORK",
    "if not (BASE):\n    return WORK",
    "return (BASE) or \\\n    WORK",
    "return 1 if BASE else \\\n    WORK",
  )
  source = "def f(n, k, xs, m=0):\n  {body.replace("WORK", faulty_work().replace("STEP", step))}"
  expected = explained(source.replace("BASE", inequality))
  expect expected.starts_with("f: unknown")
  expect explained(source.replace("BASE", equation)) == expected
}

test "so does a memo's starting key" {
  (keys, inequality, step) = each(
    ("1: 0", "n <= 1", "n // 2"),
    ("0: 0, 1: 1", "n <= 1", "n - 2"),
    ("9: 0, 10: 1", "n >= 9", "n + 1"),
  )
  source = """
    def f(n, k):
      BASE
      if n in known: return known[n]
      WORK
      return known[n]
    known = \{KEYS}
    """.replace(
    "WORK",
    each("f({step}, k)\n  known[n] = f(3 * n + 1, k)", "for i in range(k): f({step}, k)"),
  )
  expected = explained(source.replace("BASE", "if {inequality}: return 0").replace("KEYS", ""))
  expect expected.starts_with("f: unknown")
  expect explained(source.replace("BASE", "pass").replace("KEYS", keys)) == expected
}

test "a helper whose base case is an equation isn't blamed for what comes after it" {
  fault = each("while n: pass", "n.size", "odd(n)")
  expect bound("""
    def f(n):
      down(n)
      {fault}
    def odd(n): return 0 if n == 0 else odd(n - 2)
    def down(n): return 0 if n == 0 else down(n - 1)
    """)
    == "unknown at line {if fault == "odd(n)" { 4 } else { 3 }}"
}

test "an equation that can be stepped over is still the reason, if nothing else is" {
  expect bound("def f(n, k):\n  if n == 0 or k == 0: return\n  f(n - 1, k)\n  f(n, k - 2)")
    == "unknown at line 4"
  expect bound("def f(n, k):\n  if n == 0 or k == 0: return\n  f(n, k - 2)\n  f(n - 1, k)")
    == "unknown at line 3"
}

test "an equation that isn't a base case is left alone" {
  expect bound("""
    def f(n):
      if n == 4:
        m = n
        while m != 0: m -= 1
      f(n)
    """)
    == "unknown at line 5"
}
