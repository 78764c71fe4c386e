import ./helpers { all_reports, bound, cached }

test "a number has O(log n) digits" {
  expect bound("def f(n):\n  for digit in str(n): pass") == "O(log n)"
}

test "a number that a recursive call returns may have any number of digits" {
  source = """
    def fib(n, memo=\{}):
        if n < 2:
            return n
        if n not in memo:
            memo[n] = fib(n - 1) + fib(n - 2)
        return memo[n]

    def repeats(n):
        digits = str(fib(n))
        return [digits.count(d) for d in digits]
    """
  expect all_reports(source).ends_with("""
    repeats: unknown
      line 10: return [digits.count(d) for d in digits]
      There's no answer because no bound was found on the sizes in `digits.count(d)`.

    """)
}

test "so may one that has been in a tuple" {
  expect bound("def f(a, b):\n  for x in (a, b):\n    for d in str(x): print(d)")
    == "unknown at line 3"
}

test "a float has few digits, and so has any number in an f-string" {
  loop_over = "def f(a, b, p: float):\n  for x in (a, b):\n    for d in IT: print(d)"
  expect bound(loop_over.replace("IT", each("str(p)", "f'\{x}'", "f'\{x!r}'"))) == "O(1)"
}

test "an input that's only guessed to be a float may still be a long int" {
  expect bound("def f(n):\n  if 0 < n < 1: print('bad')\n  for d in str(n): pass") == "O(log n)"
}

test "the digits of the numbers in a tuple are counted" {
  expect bound("def f(a, b):\n  for d in str((a, b)): pass") == "O(log a + log b)"
}

test "a list of positions that were worked out can only be written by an f-string" {
  source = "def f(xs):\n  positions = [i for i, x in enumerate(xs) if x]\n  return "
  expect bound(source + "'at ' + str(positions)") == "unknown at line 3"
  expect bound(source + "f'at \{positions}'") == "O(n)"
}

test "the f-string is then charged for each position" {
  source = """
    def by_str(xs, x):
        positions = [i for i in range(len(xs)) if xs[i] == x]
        return "at " + str(positions)

    def by_format(xs, x):
        positions = [i for i in range(len(xs)) if xs[i] == x]
        return f"at \{positions}"
    """
  expect all_reports(source) == """
    by_str: unknown
      line 3: return "at " + str(positions)
      There's no answer because no bound was found on the sizes in `"at " + str(positions)`.

    by_format: O(n)
      `xs` is a list of n small items. `x` is a number, or another small value.

      line  cost
         6  O(n)  positions = [i for i in range(len(xs)) if xs[i] == x]
                    # `[i for i in range(len(xs)) if xs[i] == x]` is a loop.
                    # Each trip takes one item from `range(len(xs))`, so there are O(n) trips.
                    # The body's cost is multiplied: O(n) trips × O(1) = O(n).
         7  O(n)  return f"at \{positions}"
                    # `f"at \{positions}"` builds a new string: O(n).

    """
}

test "a total that starts from 0 can be written out" {
  source = """
    def report(xs):
        total = 0
        for x in xs:
            total += x
        print("Total: " + str(total))
    """
  expect all_reports(source) == """
    report: O(n)
      `xs` is a list of n small items.

      line  cost
         2  O(1)  total = 0
         3  O(n)  for x in xs:
                    # Each trip takes one item from `xs`, so there are O(n) trips.
         4  O(1)    total += x
                    # The body's cost is multiplied: O(n) trips × O(1) = O(n).
         5  O(1)  print("Total: " + str(total))

    """
}

test "so can a product that starts from 1, and a difference" {
  source = """
    def product(xs):
        p = 1
        for x in xs:
            p *= x
        return "Product: " + str(p)

    def spread(xs):
        return "Range: " + str(max(xs) - min(xs))
    """
  expect all_reports(source) == """
    product: O(n)
      `xs` is a list of n small items.

      line  cost
         2  O(1)  p = 1
         3  O(n)  for x in xs:
                    # Each trip takes one item from `xs`, so there are O(n) trips.
         4  O(1)    p *= x
                    # The body's cost is multiplied: O(n) trips × O(1) = O(n).
         5  O(1)  return "Product: " + str(p)

    spread: O(n)
      `xs` is a list of n small items.

      line  cost
         8  O(n)  return "Range: " + str(max(xs) - min(xs))
                    # `max(xs)` looks at every item: O(n).
                    # `min(xs)` looks at every item: O(n).

    """
}

test "so can the sum of each row" {
  source = """
    def row_totals(grid):
        for row in grid:
            print(str(sum(row)))
    """
  expect all_reports(source) == """
    row_totals: O(n * m)
      `grid` is a list of n lists of at most m small items.

      line  cost
         2  O(n * m)  for row in grid:
                        # Each trip takes one item from `grid`, so there are O(n) trips.
         3  O(m)        print(str(sum(row)))
                          # `sum(row)` looks at every item: O(m).
                        # The body's cost is multiplied: O(n) trips × O(m) = O(n * m).

    """
}

test "so can a running total" {
  source = """
    def running(xs):
        parts = []
        t = 0
        for x in xs:
            t += x
            parts.append(str(t))
        return " ".join(parts)
    """
  expect all_reports(source) == """
    running: O(n)
      `xs` is a list of n small items.

      line  cost
         2  O(1)  parts = []
         3  O(1)  t = 0
         4  O(n)  for x in xs:
                    # Each trip takes one item from `xs`, so there are O(n) trips.
         5  O(1)    t += x
         6  O(1)    parts.append(str(t))
                    # The body's cost is multiplied: O(n) trips × O(1) = O(n).
         7  O(n)  return " ".join(parts)
                    # `" ".join(parts)` copies every part into a new string: O(n).

    """
}

test "so can a total from a helper" {
  source = """
    def dot(xs, ys):
        t = 0
        for i in range(len(xs)):
            t += xs[i] * ys[i]
        return t

    def show(xs, ys):
        print("Dot: " + str(dot(xs, ys)))
    """
  expect all_reports(source).ends_with("""
    show: O(n)
      `xs` is a list of n small items. `ys` is a list of m small items.

      line  cost
         8  O(n)  print("Dot: " + str(dot(xs, ys)))
                    # `dot(xs, ys)` runs these lines:
         2  O(1)      t = 0
         3  O(n)      for i in range(len(xs)):
                        # Each trip takes one item from `range(len(xs))`, so there are O(n) trips.
         4  O(1)        t += xs[i] * ys[i]
                        # The body's cost is multiplied: O(n) trips × O(1) = O(n).
         5  O(1)      return t
                    # So `dot(xs, ys)` costs O(n).

    """)
}

test "so can a mean, even if it's rounded" {
  source = """
    def mean(xs):
        m = sum(xs) / len(xs)
        print("Mean: " + str(m))
        print("About: " + str(round(m, 2)))
    """
  expect all_reports(source) == """
    mean: O(n)
      `xs` is a list of n small items.

      line  cost
         2  O(n)  m = sum(xs) / len(xs)
                    # `sum(xs)` looks at every item: O(n).
         3  O(1)  print("Mean: " + str(m))
         4  O(1)  print("About: " + str(round(m, 2)))

    """
}

test "so can what `all` gives" {
  source = """
    def passed(marks):
        return "All passed: " + str(all(marks))
    """
  expect all_reports(source) == """
    passed: O(n)
      `marks` is a list of n small items.

      line  cost
         2  O(n)  return "All passed: " + str(all(marks))
                    # `all(marks)` looks at every item: O(n).

    """
}

test "a number that a constant keeps scaling can't" {
  source = """
    def joined(xs):
        t = 0
        for x in xs:
            t = t * 10 + x
        return "Number: " + str(t)

    def grown(xs, n):
        t = sum(xs)
        for i in range(n):
            t *= 2
        return "Grown: " + str(t)
    """
  expect all_reports(source) == """
    joined: unknown
      line 5: return "Number: " + str(t)
      There's no answer because no bound was found on the sizes in `"Number: " + str(t)`.

    grown: unknown
      line 11: return "Grown: " + str(t)
      There's no answer because no bound was found on the sizes in `"Grown: " + str(t)`.

    """
}

test "nor can a total that keeps being made from itself twice over" {
  step = each(
    "t += t",
    "t = t + x + t",
    "t **= 2",
    "t = sum([t, t])",
    "t, u = u, t + u",
    "t = add(t, t)",
  )
  source = "def f(xs):\n  t = u = sum(xs)\n  for x in xs: {step}\n  print(str(t))"
  expect bound(source + "\ndef add(a, b): return a + b") == "unknown at line 4"
}

test "that includes one from a table whose entries are added to each other" {
  source = """
    def doubled(xs):
        t = sum(xs)
        for x in xs:
            t += t
        return "Total: " + str(t)

    def between(xs, l, r):
        for i in range(1, len(xs)):
            xs[i] += xs[i - 1]
        return "Sum: " + str(xs[r] - xs[l])
    """
  expect all_reports(source) == """
    doubled: unknown
      line 5: return "Total: " + str(t)
      There's no answer because no bound was found on the sizes in `"Total: " + str(t)`.

    between: unknown
      line 10: return "Sum: " + str(xs[r] - xs[l])
      There's no answer because no bound was found on the sizes in `"Sum: " + str(xs[r] - xs[l])`.

    """
}

test "nor one that a recursive call doubles" {
  source = """
    def f(xs, n): print(str(doubled(xs, n)))
    def doubled(xs, n):
      if n <= 0: return sum(xs)
      half = doubled(xs, n - 1)
      return half + half
    """
  expect bound(source) == "unknown at line 1"
}

test "nor what a decorator may have kept from before it was a total" {
  source = """
    def f(xs, n):
      t = 2 ** n
      @cache
      def kept(): return t
      kept()
      t = sum(xs)
      print(str(kept()))
    """
  expect bound(cached(source)) == "unknown at line 7"
}

test "a function that has a bound without knowing that a total is short keeps it" {
  expect bound("def f(xs, s: str): return str(sum(xs)) == s") == "O(n + m)"
  expect bound("def f(n): print(str(n / 2))") == "O(log n)"
}

test "so its explanation counts the digits of a quotient, and the whole of a comparison" {
  source = """
    def matches(xs, s: str):
        return str(sum(xs)) == s

    def half(n):
        return "Half: " + str(n / 2)
    """
  expect all_reports(source) == """
    matches: O(n + m)
      `xs` is a list of n small items. `s` is a string of m characters.

      line  cost
         2  O(n + m)  return str(sum(xs)) == s
                        # `sum(xs)` looks at every item: O(n).
                        # `str(sum(xs)) == s` compares item by item: O(m).

    half: O(log n)
      `n` is a number, or another small value.

      line  cost
         5  O(log n)  return "Half: " + str(n / 2)
                        # `"Half: " + str(n / 2)` copies both sides into a new string: O(log n).

    """
}

test "a total isn't blamed for what comes after it" {
  expect bound("def f(xs):\n  print(str(sum(xs)))\n  while xs: pass") == "unknown at line 3"
}

test "products that start from 1 can be combined, and so can totals that start from 0.0" {
  (start, operator) = each(("1", "*"), ("1.0", "*"), ("0.0", "+"))
  source = """
    def f(xs):
      a = b = {start}
      for x in xs: a {operator}= x
      for x in xs: b {operator}= x
      print(str(a - b))
    """
  expect bound(source) == "O(n)"
}

test "a total stays short if the first thing that's added to it is an empty product" {
  expect bound("def f(xs):\n  t, p = 0, 1\n  for x in xs: t += p; p *= x\n  print(str(t))")
    == "O(n)"
}

test "a helper may add up the totals of two halves" {
  source = """
    def f(xs): print(str(total(xs, 0, len(xs))))
    def total(xs, lo, hi):
      if lo >= hi: return 0
      mid = (lo + hi) // 2
      return total(xs, lo, mid) + xs[mid] + total(xs, mid + 1, hi)
    """
  expect bound(source) == "O(n)"
}

test "but two calls that a memo answers may be the same total" {
  source = """
    def f(xs, n):
      @cache
      def grown(i): return sum(xs) if i <= 0 else grown(i - 1) + grown(i - 1)
      print(str(grown(n)))
    """
  expect bound(cached(source)) == "unknown at line 4"
}

test "and so may two that hand back a total from outside" {
  (leaf, call) = each(("t", "twice(0, 1)"), ("u", "twice(t, 1)"))
  source = """
    def f(xs):
      t = sum(xs)
      def twice(u, k): return {leaf} if k <= 0 else twice(u, k - 1) + twice(u, k - 1)
      for x in xs: t = {call}
      print(str(t))
    """
  expect bound(source) == "unknown at line 5"
}

test "a memo may add up items that it follows as numbers" {
  source = """
    def f(ws, room):
      @cache
      def fill(i, left):
        if i >= len(ws): return 0
        if ws[i] > left: return fill(i + 1, left)
        return max(fill(i + 1, left), ws[i] + fill(i + 1, left - ws[i]))
      print(str(fill(0, room)))
    """
  expect bound(cached(source)) == "O(n * room)"
}

test "a quotient is short even if no bound is known on what was divided" {
  expect bound("def f(n):\n  t = 1\n  for i in range(n): t *= 2\n  print(str(t / 2))") == "O(n)"
}

test "True and False are short, even from a recursive call" {
  source = """
    def f(xs): print("In order: " + str(in_order(xs, 1)))
    def in_order(xs, i):
      if i >= len(xs): return True
      if xs[i - 1] > xs[i]: return False
      return in_order(xs, i + 1)
    """
  expect bound(source) == "O(n)"
}

test "a recursive call's answer may be one that a decorator kept from before, too" {
  source = """
    def f(xs, n):
      t = 2 ** n
      @cache
      def kept(i, is_shown):
        if is_shown: print(str(kept(i - 1, False)))
        return t
      kept(0, False)
      t = sum(xs)
      kept(1, True)
    """
  expect bound(cached(source)) == "unknown at line 5"
}
