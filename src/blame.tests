import ./helpers { all_reports, bound, explained }

test "after a base case with ==, the call or the loop that's responsible is blamed" {
  source = """
    def collatz(n):
        if n == 1:
            return 0
        if n % 2 == 0:
            return 1 + collatz(n // 2)
        return 1 + collatz(3 * n + 1)

    def count(n, k):
        if n == 0:
            return
        for digit in range(k):
            count(n - 1, k)
    """
  expect all_reports(source) == """
    collatz: unknown
      line 6: return 1 + collatz(3 * n + 1)
      There's no answer because `collatz(3 * n + 1)` wasn't found to get closer to a base case, so the
      recursion may never end.

    count: unknown
      line 12: count(n - 1, k)
      There's no answer because a loop repeats `count(n - 1, k)`, and its length isn't fixed or within
      the size of the call.

    """
}

test "a memo's starting key gets the blame that an inequality does" {
  expect explained("""
    def f(n):
      if n in known: return known[n]
      known[n] = f(n // 2) if n % 2 == 0 else f(3 * n + 1)
      return known[n]
    known = \{1: 0}
    """)
    .contains("because `f(3 * n + 1)` wasn't found")
}

test "a helper whose base case is an equation isn't blamed for what comes after it" {
  fault = each("while n: pass", "n.size", "odd(n)")
  expect bound("""
    def f(n):
      down(n)
      {fault}
    def odd(n): return 0 if n == 0 else odd(n - 2)
    def down(n): return 0 if n == 0 else down(n - 1)
    """)
    == "unknown at line {if fault == "odd(n)" { 4 } else { 3 }}"
}

test "an equation that can be stepped over is still the reason, if nothing else is" {
  expect bound("def f(n, k):\n  if n == 0 or k == 0: return\n  f(n - 1, k)\n  f(n, k - 2)")
    == "unknown at line 4"
  expect bound("def f(n, k):\n  if n == 0 or k == 0: return\n  f(n, k - 2)\n  f(n - 1, k)")
    == "unknown at line 3"
}

test "an equation that isn't a base case is left alone" {
  expect bound("""
    def f(n):
      if n == 4:
        m = n
        while m != 0: m -= 1
      f(n)
    """)
    == "unknown at line 5"
  expect bound("def f(n):\n  if n != 4: f(n)\n  else: print(n)\n  f(n - 1)") == "unknown at line 2"
}

test "calls that go both ways are taken to count down to a constant, and up to any other limit" {
  (base, toward, away) = each(
    ("a == 0", "a - 1, b", "a + 1, b"),
    ("b == a", "a + 1, b", "a - 1, b"),
    ("a == b", "a, (a + b) // 2", "(a + b) // 2, b"),
  )
  (first, second, line) = each((toward, away, 4), (away, toward, 3))
  expect bound("def f(a, b):\n  if {base}: return\n  f({first})\n  f({second})")
    == "unknown at line {line}"
}
