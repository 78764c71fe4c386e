import ./helpers { bound, explained }

test "straight-line arithmetic takes constant time" {
  expect bound("def f(a, b):\n  c = a * b + 10 ** 30\n  c //= 2\n  return c if c > a or b else -a")
    == "O(1)"
  expect bound("def f(): pass") == "O(1)"
}

test "unsupported code is blamed on its own line" {
  expect bound("def f(a):\n  b = 1\n  if a:\n    with a: pass") == "unknown at line 4"
  expect bound("def f(a):\n  return (a +\n    a.weight)") == "unknown at line 3"
  expect bound("def f(a):\n  return mystery(a)") == "unknown at line 2"
  expect bound("@cache\ndef f(a): return a") == "unknown at line 1"
  expect bound("def f(a):\n  a.b = 1") == "unknown at line 2"
}

test "code that can't run is pointed out" {
  expect explained("def f(xs):\n  if len(xs) > 5 and len(xs) // 2 < 1:\n    return 1")
    .contains("`return 1` can't be reached")
  expect explained("def f(a):\n  count += 1").contains("never finishes")
}
