import ./helpers { bound }

fn quicksort(source: Str, between: Str, upper: Str) -> Text {
  bound("""
    def f(xs):
      if len(xs) <= 1: return
      pivot = xs[len(xs) // 2]
      low = [x for x in {source} if x < pivot]
      {between}
      high = [x for x in {source} if x {upper} pivot]
      f(low); f(high)
    """)
}

test "comprehensions on the two sides of a pivot share out the list" {
  expect quicksort("xs[1:]", "pass", ">=") == "O(n^2)"
  expect quicksort("xs", "pass", ">") == "O(n^2)"
  expect bound("""
    def f(xs):
      if not xs: return []
      return f([x for x in xs[1:] if x <= xs[0]]) + [xs[0]] + f([x for x in xs[1:] if x > xs[0]])
    """)
    == "O(n^2)"
}

test "they don't if they overlap, or if anything changes between them" {
  expect quicksort("xs[1:]", "pass", "<=") == "O(2^n)"
  expect quicksort(
    "xs[1:]",
    each("pivot -= 9", "xs.reverse()", "xs[1] = 0", "if low: pivot = 0"),
    ">=",
  ) == "O(2^n)"
}

test "a side that keeps the pivot may be the whole list" {
  expect quicksort("xs", "pass", ">=") == "unknown at line 7"
  expect quicksort("xs", "if low: pivot = 0\n  else: pivot = xs[0]", ">") == "unknown at line 8"
}
