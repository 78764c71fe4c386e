import ./helpers { all_reports, bound, explained }

fn assumes(source: Str, expected: Str, premises: Str) -> Bool {
  bound(source) == expected and explained(source).contains("This bound assumes that {premises}.")
}

test "a base case that could be missed becomes an assumption" {
  expect assumes("def f(n, x): return x if n == 0 else f(n - 1, x)", "O(n)", "n ≥ 0")
  expect assumes("def f(n): return 1 if n == 1 else n * f(n - 1)", "O(n)", "n ≥ 1")
  expect assumes("def f(xs): return xs[0] if len(xs) == 1 else f(xs[1:])", "O(n^2)", "n ≥ 1")
  expect assumes(
    "def f(xs, i): return 0 if i == len(xs) else f(xs, i + 1)",
    "O(n)",
    "n ≥ i and i ≥ 0",
  )
  expect assumes(
    "def f(n, k): return 1 if k == 0 or k == n else f(n - 1, k - 1) + f(n - 1, k)",
    "O(2^n)",
    "n ≥ k and k ≥ 0",
  )
  expect assumes("def f(n, step):\n  while n > 0: n -= step", "O(n)", "step ≥ 1")
}

test "a limit is assumed if it lowers the bound, or if a loop needs it to end" {
  source = """
    def windows(n, k):
        for i in range(n - k):
            print(i)

    def climb(start, stop, step):
        while start < stop:
            start += step
        return start
    """
  expect all_reports(source) == """
    windows: O(n)
      `n`, `k` are numbers, or other small values. This bound assumes that k ≥ 0.

      line  cost
         2  O(n)  for i in range(n - k):
                    # Each trip takes one item from `range(n - k)`, so there are O(n) trips.
         3  O(1)    print(i)
                    # The body's cost is multiplied: O(n) trips × O(1) = O(n).

    climb: O(stop)
      `start`, `stop`, `step` are numbers, or other small values. This bound assumes that step ≥ 1 and
      start ≥ 0.

      line  cost
         6  O(stop)  while start < stop:
                       # `start` goes up by at least 1 on each trip, and can only go O(stop) before the
                       # loop ends, so there are O(stop) trips.
         7  O(1)       start += step
                       # The body's cost is multiplied: O(stop) trips × O(1) = O(stop).
         8  O(1)     return start

    """
}

test "nothing is assumed that isn't needed" {
  expect not explained("def f(n): return 1 if n <= 0 else f(n - 1)").contains("assumes")
  expect assumes(
    "def f(xs, k):\n  for i in range(len(xs) - k): sum(xs[i:i + k])",
    "O(n * k)",
    "k ≥ 0",
  )
}

test "an assumption never hides the code that's at fault" {
  expect bound("def f(n):\n  while n < 0: pass") == "unknown at line 2"
  expect bound("def f(i, n):\n  if i <= n: return\n  f(i, n)") == "unknown at line 3"
  expect bound("def f(xs, n):\n  if n < 0: return xs[:] * len(xs)\n  return [0] * n + xs")
    == "O(m^2 + n)"
}

test "an input that's only carried along isn't put in order" {
  (step, expected) = each(
    ("f(xs, i + 1, x - xs[i]) or f(xs, i + 1, x)", "O(2^n)"),
    ("f(xs, i + 1, x) if xs[i] > x else max(f(xs, i + 1, x), f(xs, i + 1, x - xs[i]))", "O(2^n)"),
    ("f(xs, i + 1, max(x, xs[i]))", "O(n)"),
  )
  source = "def f(xs, i, x):\n  if i == len(xs): return x\n  return {step}"
  expect assumes(source, expected, "n ≥ i and i ≥ 0")
}

test "an order isn't assumed just to make a step positive" {
  source = """
    def f(xs, i, total, step):
      while i != len(xs): i += 1
      while total > 0: total -= step
    """
  expect assumes(source, "O(n + total)", "n ≥ i and step ≥ 1 and i ≥ 0")
}

test "an order goes even if the limits that replace it have to be chosen with care" {
  source = """
    def f(xs, i, total, step):
      if i == 0: xs.sort()
      while i != len(xs): i += 1
      while total > 0: total -= step
    """
  expect assumes(source, "O(n log n + total)", "n ≥ i and step ≥ 1 and i ≥ 0")
}

test "an order stays if the only limit that could replace it would rule out a line" {
  source = """
    def f(total, step):
      if step == 0: print(total)
      while total > 0: total -= step
    """
  expect assumes(source, "O(1)", "step ≥ total")
}

test "the limit that replaces an order is on the input that needs it" {
  source = """
    def f(step, total, i):
      if i == 0: print(total)
      while total > 0: total -= step
      while i != step: i += 1
    """
  expect assumes(source, "O(step + total)", "step ≥ i and step ≥ 1 and i ≥ 0")
}
