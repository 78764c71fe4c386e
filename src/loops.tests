import ./helpers { bound, explained }

test "loops in sequence add, and nested loops multiply" {
  expect bound("def f(a, b):\n  for x in a: pass\n  for y in b: pass") == "O(n + m)"
  expect bound("def f(a, b):\n  for x in a:\n    for y in b: pass") == "O(n * m)"
  expect bound("def f(grid):\n  for row in grid:\n    for x in row: print(x)") == "O(n * m)"
  expect bound("def f(n):\n  for i in range(n):\n    for j in range(i, i + 3): pass") == "O(n)"
  expect bound("def f(xs):\n  for i, x in enumerate(xs):\n    print(sum(xs[:i]))") == "O(n^2)"
}

test "a triangle of loops is explained as a sum" {
  text = explained("def f(n):\n  for i in range(n):\n    for j in range(i): pass")
  expect text.contains("3 O(i) for j in range(i)")
  expect text.contains(
    "Σ O(i) over the trips, where i is O(n). That's at most O(n) trips × O(n) = O(n^2)."
  )
}

test "a sum of powers is geometric" {
  expect bound("def f(n):\n  for i in range(n):\n    for j in range(2 ** i): pass") == "O(2^n)"
}

test "what leaves the loop runs once" {
  expect bound("def f(xs):\n  for x in xs:\n    if x: return xs[:]") == "O(n)"
  expect bound("def f(xs):\n  for x in xs:\n    if x: raise ValueError(xs[:])") == "O(n)"
  expect bound("def f(xs):\n  for x in xs:\n    if x: continue\n    xs[:]") == "O(n^2)"
  expect bound("def f(xs):\n  for x in xs:\n    break") == "O(1)"
  expect bound("def f(xs):\n  for x in xs:\n    if x: break\n  else: xs.sort()") == "O(n log n)"
}

test "what a loop builds gets slower to use" {
  expect bound("def f(xs):\n  seen = []\n  for x in xs:\n    if x not in seen: seen.append(x)")
    == "O(n^2)"
  expect bound("def f(xs):\n  seen = set()\n  for x in xs:\n    if x not in seen: seen.add(x)")
    == "O(n)"
  expect bound("def f(s):\n  out = ''\n  for c in s: out = c + out") == "O(n^2)"
  expect bound("def f(n):\n  k = 0\n  for i in range(n): k += i\n  for i in range(k): pass")
    == "O(n^2)"
}

test "sizes are followed through nested loops and other names" {
  expect bound("""
    def f(n):
      out = []
      other = out
      for i in range(n):
        for j in range(n):
          for k in range(n): other.append(k)
      return sorted(out)
    """)
    == "O(n^3 log n)"
  expect bound("""
    def f(n, m):
      table = []
      for i in range(n):
        row = []
        for j in range(m): row.append(j)
        table.append(row)
      for row in table: row.sort()
    """)
    == "O(n * m log m)"
}

// One limit stands for every row, so a change to a row that's already stored may be to any of them.
test "a row that grows after it's stored gets a loose bound" {
  expect bound("""
    def f(n):
      table = []
      for i in range(n):
        row = []
        table.append(row)
        for j in range(n): row.append(j)
      for row in table: sum(row)
    """)
    == "O(n^3)"
}

test "a loop that feeds itself is unknown" {
  expect bound("def f(xs):\n  for x in xs:\n    xs.append(x)") == "unknown at line 2"
  expect bound("def f(n):\n  s = 'a'\n  for i in range(n):\n    s = s + s") == "unknown at line 4"
  expect bound("def f(n):\n  k = 1\n  for i in range(n): k *= 2\n  return [0] * k")
    == "unknown at line 4"
  expect bound("def f(xs):\n  k = 1\n  for x in xs:\n    k *= 2\n    xs[:k]") == "O(n^2)"
}

test "the items of a list named `words` are strings" {
  expect bound("def f(words):\n  best = ''\n  for w in words:\n    if len(w) > len(best): best = w")
    == "O(n)"
}

test "an f-string that grows in a loop" {
  expect bound("def f(n):\n  s = ''\n  for i in range(n): s = f'\{s}, \{i}'") == "O(n^2)"
  expect bound("def f(n):\n  s = 'a'\n  for i in range(n): s = f'\{s}\{s}'") == "unknown at line 3"
  expect bound("def f(n):\n  s = 'a'\n  for i in range(n): s = f'\{s!r}'") == "unknown at line 3"
}
