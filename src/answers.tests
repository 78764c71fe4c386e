import sim
import ./helpers { all_reports, bound, explained }
import ./syntax { Parser }

fn assumes(source: Str, expected: Str, premises: Str) -> Bool {
  bound(source) == expected and explained(source).contains("This bound assumes that {premises}.")
}

test "a base case that could be missed becomes an assumption" {
  expect assumes("def f(n, x): return x if n == 0 else f(n - 1, x)", "O(n)", "n ≥ 0")
  expect assumes("def f(n): return 1 if n == 1 else n * f(n - 1)", "O(n)", "n ≥ 1")
  expect assumes("def f(xs): return xs[0] if len(xs) == 1 else f(xs[1:])", "O(n^2)", "n ≥ 1")
  expect assumes(
    "def f(xs, i): return 0 if i == len(xs) else f(xs, i + 1)",
    "O(n)",
    "n ≥ i and i ≥ 0",
  )
  expect assumes(
    "def f(n, k): return 1 if k == 0 or k == n else f(n - 1, k - 1) + f(n - 1, k)",
    "O(2^n)",
    "n ≥ k and k ≥ 0",
  )
  expect assumes("def f(n, step):\n  while n > 0: n -= step", "O(n)", "step ≥ 1")
}

test "nothing is assumed that isn't needed" {
  expect not explained("def f(n): return 1 if n <= 0 else f(n - 1)").contains("assumes")
  expect assumes(
    "def f(xs, k):\n  for i in range(len(xs) - k): sum(xs[i:i + k])",
    "O(n * k)",
    "k ≥ 0",
  )
}

test "an assumption never hides the code that's at fault" {
  expect bound("def f(n):\n  while n < 0: pass") == "unknown at line 2"
  expect bound("def f(i, n):\n  if i <= n: return\n  f(i, n)") == "unknown at line 3"
  expect bound("def f(xs, n):\n  if n < 0: return xs[:] * len(xs)\n  return [0] * n + xs")
    == "O(m^2 + n)"
}

test "a number needn't be whole if the code expects a fraction" {
  expect bound("def f(xs, p):\n  if 0 < p < 1: xs.sort()") == "O(n log n)"
  expect bound("def f(xs, p): return sorted(xs) if 0 < p < 1 else 0") == "O(n log n)"
  expect bound("def f(xs, p):\n  if 0 < p < 1: mystery(xs)") == "unknown at line 2"
  expect bound("def f(n, step: float):\n  while n > 0: n -= step") == "unknown at line 2"
}

test "code that would take too long to follow is unknown" {
  sim.allow_panics(2)  // The limit stops the helper thread, and the task that waits for it.
  source =
    List.filled_by(60, i => "def f{i}(): f{i + 1}(); f{i + 1}()\n").join("") + "def f60(): pass"
  expect find(Parser.parse(source), 0, time_limit: 200ms) is :unknown(Unknown { line: 1, .. })
}

test "collections that calls store in each other are followed in good time" {
  store = each("A.append(B)", "A[0] = B", "A.append((B, 1))", "A[0] = [B]")
  source = """
    def link(n, a: list, b: list):
      if n > 1: link(n - 1, a, b)
      elif n == 1: {store.replace("A", "a").replace("B", "b")}
      else: {store.replace("A", "b").replace("B", "a")}
    """
  expect find(Parser.parse(source), 0, time_limit: 5s)
    is :bounded(Explanation { bound_text: "O(n)", .. })
}

test "an input that's only carried along isn't put in order" {
  (step, expected) = each(
    ("f(xs, i + 1, x - xs[i]) or f(xs, i + 1, x)", "O(2^n)"),
    ("f(xs, i + 1, x) if xs[i] > x else max(f(xs, i + 1, x), f(xs, i + 1, x - xs[i]))", "O(2^n)"),
    ("f(xs, i + 1, max(x, xs[i]))", "O(n)"),
  )
  source = "def f(xs, i, x):\n  if i == len(xs): return x\n  return {step}"
  expect assumes(source, expected, "n ≥ i and i ≥ 0")
}

test "an order isn't assumed just to make a step positive" {
  source = """
    def f(xs, i, total, step):
      while i != len(xs): i += 1
      while total > 0: total -= step
    """
  expect assumes(source, "O(n + total)", "n ≥ i and step ≥ 1 and i ≥ 0")
}

test "an order goes even if the limits that replace it have to be chosen with care" {
  source = """
    def f(xs, i, total, step):
      if i == 0: xs.sort()
      while i != len(xs): i += 1
      while total > 0: total -= step
    """
  expect assumes(source, "O(n log n + total)", "n ≥ i and step ≥ 1 and i ≥ 0")
}

test "an order stays if the only limit that could replace it would rule out a line" {
  source = """
    def f(total, step):
      if step == 0: print(total)
      while total > 0: total -= step
    """
  expect assumes(source, "O(1)", "step ≥ total")
}

test "the limit that replaces an order is on the input that needs it" {
  source = """
    def f(step, total, i):
      if i == 0: print(total)
      while total > 0: total -= step
      while i != step: i += 1
    """
  expect assumes(source, "O(step + total)", "step ≥ i and step ≥ 1 and i ≥ 0")
}

test "two inputs may both have to be fractions" {
  source = """
    def singles(xs, train, test):
        if not (0 < train < 1 and 0 < test < 1):
            raise ValueError("shares are between 0 and 1")
        return [x for x in xs if xs.count(x) == 1]
    """
  expect all_reports(source) == """
    singles: O(n^2)
      `xs` is a list of n small items. `train`, `test` are numbers, or other small values.

      line  cost
         2  O(1)    if not (0 < train < 1 and 0 < test < 1):
         3  O(1)      raise ValueError("shares are between 0 and 1")
         4  O(n^2)  return [x for x in xs if xs.count(x) == 1]
                      # `[x for x in xs if xs.count(x) == 1]` is a loop.
                      # Each trip takes one item from `xs`, so there are O(n) trips.
                      # `xs.count(x)` may search the whole list: O(n).
                      # The body's cost is multiplied: O(n) trips × O(n) = O(n^2).

    """
}

test "work that only a fraction reaches may have no bound" {
  source = """
    def sample(xs, share=0.5):
        assert 0 < share < 1
        out = []
        for i in range(int(share * len(xs))):
            if xs[i] not in out:
                out.append(xs[i])
        return out

    def grow(x, rate):
        assert 0 < rate < 1
        while x > 1:
            x = x / rate
    """
  expect all_reports(source) == """
    sample: unknown
      line 4: for i in range(int(share * len(xs))):
      There's no answer because no bound was found on the sizes in `range(int(share * len(xs)))`.

    grow: unknown
      line 11: while x > 1:
      There's no answer because nothing was found that moves toward the end of this loop on every trip,
      so it may never end.

    """
}
