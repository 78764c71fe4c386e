import ./helpers { bound, explained }

test "straight-line arithmetic takes constant time" {
  expect bound("def f(a, b):\n  c = a * b + 10 ** 30\n  c //= 2\n  return c if c > a or b else -a")
    == "O(1)"
  expect bound("def f(): pass") == "O(1)"
}

test "unsupported code is blamed on its own line" {
  expect bound("def f(a):\n  b = 1\n  if a:\n    with a: pass") == "unknown at line 4"
  expect bound("def f(a):\n  return (a +\n    a.weight)") == "unknown at line 3"
  expect bound("def f(a):\n  return mystery(a)") == "unknown at line 2"
  expect bound("@cache\ndef f(a): return a") == "unknown at line 1"
  expect bound("def f(a):\n  a.b = 1") == "unknown at line 2"
}

test "code that can't run is pointed out" {
  expect explained("def f(xs):\n  if len(xs) > 5 and len(xs) // 2 < 1:\n    return 1")
    .contains("`return 1` can't be reached")
  expect explained("def f(a):\n  count += 1").contains("never finishes")
}

// Returns a line that has `code` in one of the places where Python works out an expression.
fn line_with(code: Str) -> Text {
  each(
    "a: list = {code}",
    "d[len({code})] = 1",
    "d[len({code})] += 1",
    "del d[len({code})]",
    "for d[len({code})] in [1]: pass",
    "assert n, {code}",
    "raise ValueError({code})",
    "raise ValueError from {code}",
    "'a'[::len({code})]",
    "f'\{1:\{len({code})}}'",
    "0 < len({code}) < n",
    "print(end=len({code}))",
    "sorted([1], reverse=len({code}))",
    "list(enumerate([1], len({code})))",
    "isinstance(n, ({code}, int)[1])",
    "isinstance(n, int if {code} else str)",
    "def g(a={code}): pass",
    "def g(*, a=len({code})): pass",
    "def g(a: {code}): pass",
    "def g() -> {code}: pass",
  )
}

test "work is counted or refused, wherever it's written" {
  answer = bound(
    "def f(xs: list, n, d: dict):\n  {line_with(each("xs[:]", "xs + xs", "[x for x in xs]"))}"
  )
  expect answer == "O(m)" or answer == "unknown at line 2"
}

test "a type or a default that takes no work doesn't stand in the way" {
  line = each(
    "isinstance(xs, (int, list))",
    "isinstance(xs, int | numbers.Real)",
    "def g(a: list[int] | None = None, b=[], c=len(xs) - 1, *, d: 'Node', e: Callable[[int], int]) -> tuple[int, ...]: pass",
  )
  expect bound("def f(xs: list):\n  {line}") == "O(1)"
}

test "a chain in the middle of another is worked out in its turn, and keeps its value" {
  kept = "len([x for x in xs if 0 < x < 9])"
  expect bound("def f(xs): return 0 < {kept} < 9") == "O(n)"
  expect bound("def f(xs, ys: list): return len(ys[:]) < {kept} <= 9 != sorted(xs)")
    == "O(n log n + m)"
  expect bound("def f(xs, ys: list): return xs.extend(ys) != {kept} < 9") == "O(n + m)"
  expect explained("def f(xs):\n  if 1 < (0 < xs[0] < 9) < 9: xs.sort()")
    .contains("can't be reached")
  expect bound("def f(xs):\n  while 0 < len(xs) + 0 * (0 < xs[0] < 9) < 1 + len(xs): xs.pop()")
    == "O(n)"
}

test "a constant costs what it would if it were written out" {
  constant = each("(1, 2, 3)", "2 * 5", "-1", "'ab' * 3", "((1, 2), 'a')", "'%d'")
  use = each("xs[N:]", "[x for x in xs if x in N]", "xs * N", "N + N", "N % 1", "N[0] * xs")
  expect bound("def f(xs): return {use}\nN = {constant}")
    == bound("def f(xs): return {use.replace("N", "({constant})")}")
}

test "code that's too deep to read is blamed on its statement, and shallower code has a bound" {
  (depth, expected) = each((80, "O(1)"), (90, "unknown at line 3"))
  expect bound("def f(x):\n  x += 1\n  return {"(0 < ".repeat(depth)}x{" < 9)".repeat(depth)}")
    == expected
}

test "a statement takes one step, however large the values that it passes along" {
  kind = each("str", "tuple", "list[list]", "set[str]", "deque[str]", "dict[str, list]", "int")
  line = each(
    "b = c = a",
    "b, c = a, [a, (a, \{1: a})]",
    "b, c = [a, a]",
    "b = a or a; c = a and a; d = a if a else a",
    "if not a or a is None: pass",
    "while a: break",
    "for b in [a, a]: continue",
    "assert a, a",
    "raise ValueError(a)",
    "return a",
    "same(a); same(x=a)",
  )
  expect bound("def f(a: {kind}):\n  {line}\ndef same(x): return x") == "O(1)"
}
