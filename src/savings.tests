import ./helpers { all_reports, bound, cached, explained }

test "each different call is worked out once" {
  source = """
    from functools import cache

    @cache
    def fib(n):
        if n < 2:
            return n
        return fib(n - 1) + fib(n - 2)

    @cache
    def power(x, n):
        if n == 0:
            return 1
        if n % 2 == 0:
            return power(x, n // 2) * power(x, n // 2)
        return x * power(x, n // 2) * power(x, n // 2)
    """
  expect all_reports(source) == """
    fib: O(n)
      `n` is a number, or another small value.

      line  cost
                  # It calls itself, but `@cache` keeps its answers, so each different call is worked
                  # out once.
         5  O(1)  if n < 2:
         6  O(1)    return n
         7  O(1)  return fib(n - 1) + fib(n - 2)
                    # `fib(n - 1)` is looked up, or counted as a call of its own: O(1).
                    # `fib(n - 2)` is looked up, or counted as a call of its own: O(1).
                  # `n` takes O(n) values.
                  # The total is O(n) different calls × O(1) = O(n).
                  # Without these savings, the bound would be O(1.619^n).

    power: O(log n)
      `x`, `n` are numbers, or other small values. This bound assumes that n ≥ 0.

      line  cost
                  # It calls itself, but `@cache` keeps its answers, so each different call is worked
                  # out once.
        11  O(1)  if n == 0:
        12  O(1)    return 1
        13  O(1)  if n % 2 == 0:
        14  O(1)    return power(x, n // 2) * power(x, n // 2)
                      # `power(x, n // 2)` is looked up, or counted as a call of its own: O(1).
                      # `power(x, n // 2)` is looked up, or counted as a call of its own: O(1).
        15  O(1)  return x * power(x, n // 2) * power(x, n // 2)
                    # `power(x, n // 2)` is looked up, or counted as a call of its own: O(1).
                    # `power(x, n // 2)` is looked up, or counted as a call of its own: O(1).
                  # `n` takes O(log n) values.
                  # The total is O(log n) different calls × O(1) = O(log n).
                  # Without these savings, the bound would be O(n).

    """
}

test "hashing is part of the costliest call" {
  source = """
    import functools

    @functools.lru_cache(maxsize=None)
    def rod(prices, n):
        if n == 0:
            return 0
        best = 0
        for i in range(1, n + 1):
            best = max(best, prices[i - 1] + rod(prices, n - i))
        return best
    """
  expect all_reports(source) == """
    rod: O(m * n^2)
      `prices` is a tuple of m small items. `n` is a number, or another small value.

      line  cost
                      # It calls itself, but `@functools.lru_cache(maxsize=None)` keeps its answers, so
                      # each different call is worked out once.
         5  O(1)      if n == 0:
         6  O(1)        return 0
         7  O(1)      best = 0
         8  O(m * n)  for i in range(1, n + 1):
                        # Each trip takes one item from `range(1, n + 1)`, so there are O(n) trips.
         9  O(m)        best = max(best, prices[i - 1] + rod(prices, n - i))
                          # `rod(prices, n - i)` hashes its arguments: O(m).
                          # `rod(prices, n - i)` is looked up, or counted as a call of its own: O(1).
                        # The body's cost is multiplied: O(n) trips × O(m) = O(m * n).
        10  O(1)      return best
                      # `n` takes O(n) values.
                      # The total is O(n) different calls × O(m * n) = O(m * n^2).
                      # Without these savings, the bound would be O(m * n!).

    """
}

test "savings aren't counted if there's no limit or no gain, and the calls have to end" {
  source = """
    from functools import cache

    def subset_sum(xs, target):
        @cache
        def go(i, left):
            if i == len(xs):
                return left == 0
            return go(i + 1, left) or go(i + 1, left - xs[i])
        return go(0, target)

    @cache
    def factorial(n):
        if n <= 1:
            return 1
        return n * factorial(n - 1)

    @cache
    def spin(n):
        if n <= 1:
            return 1
        return spin(n) + spin(n - 1)
    """
  expect all_reports(source) == """
    subset_sum: O(2^n)
      `xs` is a list of n small items. `target` is a number, or another small value.

      line  cost
         9  O(2^n)            return go(0, target)
                                # `go(0, target)` runs these lines:
                                  # It calls itself. Let T(m) be the cost of a call, where m is n - i.
         6  O(1)                  if i == len(xs):
         7  O(1)                    return left == 0
         8  2T(m - 1) + O(1)      return go(i + 1, left) or go(i + 1, left - xs[i])
                                    # `go(i + 1, left)` is a recursive call: T(m - 1).
                                    # `go(i + 1, left - xs[i])` is a recursive call: T(m - 1).
                                  # The memo's savings aren't counted, because no limit was found on the
                                  # values of `left`.
                                  # The costliest way through the branches gives the recurrence
                                  # T(m) = 2T(m - 1) + O(1).
                                  # Adding 1 to m multiplies the number of calls by up to 2. So
                                  # T(m) = O(2^m).
                                  # In the first call, m is O(n), so the total is O(2^n).
                                # So `go(0, target)` costs O(2^n).

    factorial: O(n)
      `n` is a number, or another small value.

      line  cost
                             # It calls itself. Let T(n) be the cost of a call.
        13  O(1)             if n <= 1:
        14  O(1)               return 1
        15  T(n - 1) + O(1)  return n * factorial(n - 1)
                               # `factorial(n - 1)` is a recursive call: T(n - 1).
                             # The memo doesn't lower this bound.
                             # The lines add up to the recurrence T(n) = T(n - 1) + O(1).
                             # The calls form one chain, at most O(n) long, and their work adds up. So
                             # T(n) = O(n).

    spin: unknown
      line 21: return spin(n) + spin(n - 1)
      There's no answer because `spin(n)` wasn't found to get closer to a base case, so the recursion
      may never end.

    """
}

// Returns a cached function whose body is on line 3.
fn kept(parameters: Str, body: Str) -> Text { cached("@cache\ndef f({parameters}):\n  {body}") }

test "the values of the parameters that change are multiplied" {
  expect bound(
    kept(
      "a, b, c",
      """
        if a <= 0 or b <= 0 or c <= 0: return 1
          return f(a - 1, b, c) + f(a, b - 1, c) + f(a, b, c - 1)
        """,
    )
  ) == "O(a * b * c)"
  expect bound(kept("n, k", "return 1 if n <= 0 else f(n - 1, k) + f(k=k, n=n - 2)")) == "O(n)"
  expect bound(kept("n, k", "return 1 if n <= 0 else f(n - 1, 0) + f(n - 1, 1)")) == "O(n)"
  expect bound(kept("n, k", "return 1 if n <= 0 else f(n - 1, k + 1) + f(n - 1, k)")) == "O(n^2)"
  expect bound(kept("n, k=7", "return 1 if n <= 0 else f(n - 1) + f(n - 2)")) == "O(n)"
}

test "only a parameter that's always divided by the same constant takes O(log n) values" {
  (calls, expected) = each(
    ("f(n // 3) + f(n // 3)", "O(log n)"),
    ("f(n >> 1) + f(n - n // 2)", "O(log n)"),
    ("f(n // 2) + f(n // 3)", "O(n^0.788)"),
    ("f(n // 2) + f(n - 1)", "O(n)"),
  )
  expect bound(kept("n", "return 1 if n <= 1 else {calls}")) == expected
}

test "a memo can give a bound to calls that have none without it" {
  text = explained(
    kept(
      "n",
      """
        best, i = n, 1
          while i * i <= n:
            best = min(best, 1 + f(n - i * i))
            i += 1
          return best
        """,
    )
  )
  expect text.starts_with("f: O(n^1.5)") and not text.contains("Without these savings")
}

test "a parameter that changes has to be a whole number with a limit" {
  (argument, reason) = each(
    ("x / 2", "`x` changes, and may not be a whole number"),
    ("x[1:]", "`x` changes, and may not be a whole number"),
    ("2 * x", "no limit was found on the values of `x`"),
    ("x ^ n", "no limit was found on the values of `x`"),
  )
  text = explained(kept("n, x", "return 1 if n <= 0 else f(n - 1, {argument}) + f(n - 1, x)"))
  expect text.contains("2^n)") and text.contains("aren't counted, because {reason}.")
}

test "calls that may go round and round are unknown, however few they are" {
  calls = each("f(n - 1) + f(min(n + 1, 9))", "f(9 - n)", "f(n % 7)", "f(n // 2) + f(3 * n + 1)")
  expect bound(kept("n", "if n <= 1 or n > 9: return 1\n  return {calls}")) == "unknown at line 4"
}

// No call has its answer kept until the list is empty.
test "a call that's made again before it has returned isn't taken to be looked up" {
  expect bound(cached("""
    def f(n):
      xs = [0] * n
      @cache
      def go(k):
        if not xs: return
        xs.pop()
        go(k)
      go(0)
    """))
    == "O(n)"
}

test "a base case that the decorator keeps is paid for once" {
  expect bound(
    kept(
      "n, s",
      """
        if n <= 0: return s.count('a')
          return sum(f(i, s) for i in range(n))
        """,
    )
  ) == "O(n^2 + n * m)"
}

test "each call from outside is counted as if the memo were empty" {
  fib = "\n@cache\ndef g(k): return k if k < 2 else g(k - 1) + g(k - 2)"
  expect bound(cached("def f(n):\n  for i in range(n): g(i){fib}")) == "O(n^2)"
}

test "one remark takes the place of the one about calls that are written twice" {
  text = explained(cached("@lru_cache\ndef f(n): return 1 if n <= 0 else f(n - 1) + f(n - 1)"))
  expect text.starts_with("f: O(2^n)") and not text.contains("Python doesn't reuse")
  expect explained(kept("n", "return n")).contains("The memo doesn't lower this bound.")
}

test "a parameter takes no more values than it can step to" {
  expect bound(kept("n, k", "return 1 if n <= 0 else f(n - 1, k + 2) + f(n - 1, k - 3)"))
    == "O(n^2)"
}

test "a flag takes a fixed number of values" {
  flipped = each("1 - turn", "not turn", "-turn")
  expect bound(cached("""
    def f(n):
      @cache
      def go(i, turn): return 0 if i >= n else go(i + 1, {flipped}) + go(i + 2, turn)
      return go(0, 1)
    """))
    == "O(n)"
}

test "a number is assumed not to be negative if that gets the savings counted" {
  text = explained(kept("n, k", "return 1 if n <= 0 else f(n - 1, k // 2) + f(n - 1, k // 3)"))
  expect text.starts_with("f: O(n * k)") and text.contains("This bound assumes that k ≥ 0.")
}
