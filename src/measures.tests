import ./helpers { bound, explained }

// Whether the report explains a recursion, and never defines a size with that size's own letter.
fn defines_sizes_soundly(source: Str) -> Bool {
  report = explained(source)
  definitions = report.split_text(" be the cost of a call, where ")
  report.contains("Let T(") and definitions[1..].all(rest => {
    (letter, meaning) = rest.cut_text(". ").0.cut_text(" is ")
    meaning is some(text) and not text.split_in(ascii_set(" ()[]")).has(letter)
  })
}

// Each of these takes an index and a limit, which is named LIMIT.
const counters: List<Text> = [
  "def go(i, LIMIT):\n  if i < LIMIT: go(i + 1, LIMIT)",
  "def go(i, LIMIT):\n  if i < LIMIT: go(i, LIMIT - 1)",
  "def go(i, LIMIT):\n  if i < LIMIT: go(i + 1, LIMIT - 1), go(i + 2, LIMIT)",
  "def go(i, LIMIT):\n  if LIMIT - i > 1: go(i, (i + LIMIT) // 2), go((i + LIMIT) // 2, LIMIT)",
  "def go(i, LIMIT):\n  if i >= LIMIT: return\n  sum(range(i, LIMIT)), go(i + 1, LIMIT)",
  "def go(i, LIMIT):\n  if i >= LIMIT: return\n  sum(range(LIMIT)), go(i + 1, LIMIT)",
]

test "a call's size is never defined by its own letter, whatever the caller passes" {
  caller = each(
    "def f(xs): go(0, len(xs))",
    "def f(n): go(0, n)",
    "def f(k): go(0, k)",
    "def f(n, m): go(0, m), go(0, n)",
    "def f(n, m):\n  while m > 0: go(0, m); m -= 1",
    "def f(n):\n  m = n + 1\n  while m > 0: go(1, m); m -= 1",
    "def f(n):\n  if n > 0: go(0, n), f(n - 1)",
  )
  expect defines_sizes_soundly("{caller}\n{each(counters).replace("LIMIT", each("end", "n", "k"))}")
}

test "nor is it when the letter names a list" {
  expect defines_sizes_soundly("def f(xs): go(xs)\ndef go(n):\n  if n: go(n[1:])")
}

test "nor when the helper has used up the letters" {
  caller = each(
    "def f(size): go(0, size)",
    "def f(n): go(0, n)",
    "def f(size):\n  while size > 0: go(0, size); size -= 1",
  )
  helper = each(counters).replace("LIMIT", each("end", "size"))
  expect defines_sizes_soundly("{caller}\n{helper}\n  n = m = k = p = q = r = u = v = w = 0")
}

test "a helper that starts at 0 is explained as one that starts at 1 is" {
  (inputs, limit) = each(("xs", "len(xs)"), ("k", "k"), ("n, m", "m"), ("ys: list, xs", "len(xs)"))
  calls = each("go(i + 1)", "go(i + 1), go(i + 2)", "sum(range(i, {limit})), go(i + 1)")
  start = "def f({inputs}):\n  def go(i):\n    if i < {limit}: {calls}\n  go"
  expect explained("{start}(0)") == explained("{start}(1)").replace("go(1)", "go(0)")
}

test "a letter is found for the size, though its caller's variables have the first ones" {
  source = """
    def f(n):
      m, k = n + 1, n + 2
      while m > 0 and k > 0:
        go(0, n, m, k)
        m -= 1; k -= 1
    def go(i, end, a, b):
      if i < end: sum(range(a)), sum(range(b)), go(i + 1, end, a, b)
    """
  expect bound(source.replace("go(0", each("go(0", "go(1"))) == "O(n^3)"
}
