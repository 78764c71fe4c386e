import ./helpers { bound, explained }

test "a quantity that moves by steps" {
  expect bound("def f(n):\n  while n > 0: n -= 3") == "O(n)"
  expect bound("def f(xs):\n  while xs: xs.pop()") == "O(n)"
  expect bound("def f(xs):\n  while xs: xs.pop(0)") == "O(n^2)"
  expect bound("def f(xs):\n  while xs != []: xs = xs[1:]") == "O(n^2)"
  expect bound("def f(xs):\n  i = 0\n  while i != len(xs): i += 1") == "O(n)"
  expect bound("def f(n):\n  i = 0\n  while True:\n    if i > n: break\n    i += 1") == "O(n)"
  expect bound("def f(n):\n  i = 2\n  while i * i <= n: i += 1") == "O(sqrt(n))"
}

test "a quantity that moves by a factor" {
  expect bound("def f(n):\n  while n > 0: n //= 10") == "O(log n)"
  expect bound("def f(n):\n  while n > 1: n = int(n / 2)") == "O(log n)"
  expect bound("def f(n):\n  i = 1\n  while i < n: i *= 2") == "O(log n)"
  expect bound("def f(xs):\n  i = 1\n  while i < len(xs):\n    sum(xs)\n    i *= 2") == "O(n log n)"
}

test "work that halves with its loop is a geometric series" {
  source = "def f(n):\n  while n > 0:\n    for i in range(n): pass\n    n //= 2"
  expect bound(source) == "O(n)"
  expect explained(source).contains("where n' (the current `n`) is O(n). That's a geometric series")
}

fn binary_search(condition: Str, found: Str, too_low: Str) -> Text {
  bound("""
    def f(xs, x):
      lo, hi, found = 0, len(xs) - 1, False
      while {condition}:
        mid = (lo + hi) // 2
        if xs[mid] == x: {found}
        elif xs[mid] < x: {too_low}
        else: hi = mid - 1
    """)
}

test "binary search, and the slip that makes it loop forever" {
  expect binary_search("lo <= hi", "return mid", "lo = mid + 1") == "O(log n)"
  expect binary_search("lo <= hi and not found", "found = True", "lo = mid + 1") == "O(log n)"
  expect binary_search("lo <= hi", "return mid", "lo += 1") == "O(n)"
  expect binary_search("lo <= hi", "return mid", "lo = mid") == "unknown at line 3"
  expect binary_search("lo <= hi", "found = True", "lo = mid + 1") == "unknown at line 3"
}

test "two indexes that take turns" {
  expect bound("""
    def merge(a, b):
      out, i, j = [], 0, 0
      while i < len(a) and j < len(b):
        if a[i] <= b[j]:
          out.append(a[i]); i += 1
        else:
          out.append(b[j]); j += 1
      return out + a[i:] + b[j:]
    """)
    == "O(n + m)"
}

test "insertion sort" {
  expect bound("""
    def f(xs):
      for i in range(1, len(xs)):
        key, j = xs[i], i - 1
        while j >= 0 and xs[j] > key:
          xs[j + 1] = xs[j]
          j -= 1
        xs[j + 1] = key
    """)
    == "O(n^2)"
}

test "a loop that may never end is unknown" {
  code = each(
    "while True: pass",
    "while n > 0: n += 1",
    "while n != 0: n -= 2",
    "while i < n: i *= 2",
    "while i < n: i += 1; n += 1",
    "while i < n: i += xs[i]",
    "while xs: xs.append(xs.pop())",
    "while n > 1: n = 3 * n + 1 if n % 2 else n // 2",
    "while i < n:\n    if xs[i]: continue\n    i += 1",
  )
  expect bound("def f(n, xs):\n  i = 0\n  {code}") == "unknown at line 3"
}
