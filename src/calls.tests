import ./helpers { bound, explained }

const total = "\ndef total(items, start=0):\n  for item in items: start += item\n  return start"

test "a helper costs what its body does, on the arguments that it's given" {
  expect bound("def f(xs):\n  for x in xs: total(xs){total}") == "O(n^2)"
  expect bound("def f(xs):\n  for x in xs: total(start=1, items=xs[:5]){total}") == "O(n)"
  expect explained("def f(xs): return total(xs){total}").contains("So `total(xs)` costs O(n).")
  expect bound("def f(xs):\n  total(xs, 1, 2){total}") == "unknown at line 2"
}

test "a helper's changes and results are seen by its caller" {
  expect bound("""
    def f(n):
      out = []
      def fill(k):
        for i in range(k): out.append(i)
      for i in range(n): fill(n)
      out.sort()
    """)
    == "O(n^2 log n)"
  expect bound("""
    def f(xs): return sorted(doubled(doubled(xs)))
    def doubled(xs):
      out = []
      for x in xs: out += [x, x]
      return out
    """)
    == "O(n log n)"
}

test "an operand sees a change that a later operand makes" {
  expect bound("""
    def f(n):
      out = []
      for x in out + grow(out, n):
        for i in range(n): pass
    def grow(xs, n):
      xs += [0] * n
      return []
    """)
    == "O(n^2)"
}

test "the line that's responsible may be in a helper" {
  expect bound("def f(x): return g(x)\ndef g(x):\n  return x.next") == "unknown at line 3"
  expect bound("def f(x): return g(x)\ndef g(x):\n  return f(x - 1)") == "unknown at line 3"
  expect bound("def f(x): return g(x)\ndef g(x, seen=[]):\n  seen.append(x)") == "unknown at line 2"
}

test "a nested function's default is worked out each time that it's defined" {
  expect bound("""
    def f(xs):
      for x in xs:
        def rest(items=xs[1:]): return items
    """)
    == "O(n^2)"
}

test "a comprehension is a loop" {
  expect bound("def f(xs, ys): return [x for x in xs if x in ys]") == "O(n * m)"
  expect bound("def f(n, m): return [[0] * m for _ in range(n)]") == "O(n * m)"
  expect bound("def f(xs): return sorted(x * y for x in xs for y in xs)") == "O(n^2 log n)"
  expect bound("def f(xs): return \{x: xs.count(x) for x in xs}") == "O(n^2)"
  expect bound("def f(xs):\n  lazy = (x for x in xs)") == "unknown at line 2"
}

test "calls that are nested too deeply are unknown" {
  source = List.filled_by(1000, i => "def f{i}(x): return f{i + 1}(x)\n").join("")
  expect bound(source).starts_with("unknown at line")
}
