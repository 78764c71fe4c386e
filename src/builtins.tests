import ./helpers { all_reports, bound, explained }

test "built-in functions that go through their argument" {
  call = each("sum(xs)", "max(xs)", "any(xs)", "list(xs)", "set(xs)", "print(xs)", "str(xs[:])")
  expect bound("def f(xs: list): return {call}") == "O(n)"
}

test "ranges and views" {
  expect bound("def f(n): return range(n)") == "O(1)"
  expect bound("def f(n, x): return x in range(n)") == "O(1)"
  expect bound("def f(n): return sum(range(0, n * n, 2))") == "O(n^2)"
  expect bound("def f(n): return sum(range(n, 0, -1))") == "O(n)"
  expect bound("def f(n): return sum(range(int(n ** 0.5)))") == "O(sqrt(n))"
  expect bound("def f(d): return list(enumerate(d.values()))") == "O(n)"
  expect bound("def f(d, x): return x in d.keys()") == "O(1)"
  expect bound("def f(xs): return list(zip(xs, [1, 2]))") == "O(1)"
}

test "a range is searched for anything but an int" {
  wanted = each("n / 2", "n ** 0.5", "x", "s", "(n, n)")
  expect bound("def f(n, x: float, s: str): return {wanted} in range(n)") == "O(n)"
  expect bound("def f(n, xs): return xs[0] in range(n) or xs[1] + 1 in range(n)") == "O(1)"
}

test "a quotient is a float, even if it's whole" {
  expect bound("def f(n, m): return n / m in range(n)") == "O(n)"
}

test "a range that's kept in a variable isn't explained as a tuple" {
  expect not explained("def f(n, x):\n  valid = range(n)\n  return x in valid").contains("tuple")
}

test "a range only costs anything when its numbers are gone through" {
  (use, expected) = each(
    ("return n in r, r.count(n), r.index(n)", "O(1)"),
    ("return r[1:], r[::-1], r[n], len(r)", "O(1)"),
    ("print(r, r == r, \{r}, f'\{r}')", "O(1)"),
    ("return n / 2 in r", "O(n)"),
    ("return r.count(0.5)", "O(n)"),
    ("return sum(r[1:])", "O(n)"),
    ("return set(r)", "O(n)"),
    ("[].extend(r)", "O(n)"),
    ("for i in r: pass", "O(n)"),
    ("while r: r = r[1:]", "O(n)"),
    ("while r != (): r = r[1:]", "unknown at line 3"),
  )
  expect bound("def f(n):\n  r = range(n)\n  {use}") == expected
}

test "what's extended with a range or a table is a list" {
  expect explained("def f(xs, n): xs += {each("range(n)", "\{n}", "\{n: 1}")}")
    .contains("`xs` is a list")
}

test "sorting" {
  expect bound("def f(xs): return sorted(xs, reverse=True)") == "O(n log n)"
  expect bound("def f(xs: list[str]): xs.sort()") == "O(n * m log n)"
  expect bound("def f(xs): xs.sort(key=len)") == "O(n log n)"
  expect bound("def f(xs): xs.sort(key=lambda x: xs.count(x))") == "O(n^2)"
  expect bound("def f(xs, ys): xs.sort(key=lambda x: ys.append(x))") == "unknown at line 1"
}

test "joining and splitting" {
  expect bound("def f(words): return ' '.join(words)") == "O(n * m)"
  expect bound("def f(s): return ''.join(reversed(s))") == "O(n)"
  expect explained("def f(line): return set(line.split())")
    .contains("gives have at most m characters")
}

test "what isn't known is unknown" {
  call = each("sum(range(max(xs)))", "map(str, xs)", "sum([xs, xs], [])", "eval(xs)", "zip(xs, xs)")
  expect bound("def f(xs):\n  return {call}") == "unknown at line 2"
}

test "a range whose step is a variable may skip numbers" {
  source = """
    def skipped_pairs(n, k):
        if n < 1 or k < 1:
            return
        skipped = n - len(range(0, n, k))
        for i in range(skipped):
            for j in range(skipped):
                print(i, j)
    """
  expect all_reports(source) == """
    skipped_pairs: O(n^2)
      `n`, `k` are numbers, or other small values.

      line  cost
         2  O(1)    if n < 1 or k < 1:
         3  O(1)      return
         4  O(1)    skipped = n - len(range(0, n, k))
         5  O(n^2)  for i in range(skipped):
                      # Each trip takes one item from `range(skipped)`, so there are O(n) trips.
         6  O(n)      for j in range(skipped):
                        # Each trip takes one item from `range(skipped)`, so there are O(n) trips.
         7  O(1)        print(i, j)
                        # The body's cost is multiplied: O(n) trips × O(1) = O(n).
                      # The body's cost is multiplied: O(n) trips × O(n) = O(n^2).

    """
}

test "so a loop that waits for it to be full may never end" {
  source = """
    def pad(n, k):
        if k < 1:
            return []
        xs = list(range(0, n, k))
        while len(xs) < n:
            print(xs)
        return xs
    """
  expect all_reports(source) == """
    pad: unknown
      line 5: while len(xs) < n:
      There's no answer because nothing was found that moves toward the end of this loop on every trip,
      so it may never end.

    """
}
