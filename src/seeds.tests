import ./helpers { all_reports, bound, cached, explained, fibonacci }

test "the keys of a dict in the enclosing function are base cases" {
  source = """
    def stairs(n):
        memo = \{1: 1, 2: 2}
        def ways(k):
            if k not in memo:
                memo[k] = ways(k - 1) + ways(k - 2)
            return memo[k]
        return ways(n)
    """
  expect all_reports(source) == """
    stairs: O(n)
      `n` is a number, or another small value. This bound assumes that n ≥ 1.

      line  cost
         2  O(1)  memo = \{1: 1, 2: 2}
         7  O(n)  return ways(n)
                    # `ways(n)` runs these lines:
                      # It calls itself, but `memo` keeps its answers, so each different call is worked
                      # out once.
         4  O(1)      if k not in memo:
                        # `memo` starts with the keys 1 and 2, so those are base cases.
         5  O(1)        memo[k] = ways(k - 1) + ways(k - 2)
                          # `ways(k - 1)` is looked up, or counted as a call of its own: O(1).
                          # `ways(k - 2)` is looked up, or counted as a call of its own: O(1).
         6  O(1)      return memo[k]
                      # `k` takes O(n) values.
                      # The total is O(n) different calls × O(1) = O(n).
                      # Without these savings, the bound would be O(1.619^n).
                    # So `ways(n)` costs O(n).

    """
}

test "so are those of a dict among a call's arguments, in rising order" {
  source = """
    def tribonacci(n):
        def go(k, memo):
            if k in memo:
                return memo[k]
            memo[k] = go(k - 1, memo) + go(k - 2, memo) + go(k - 3, memo)
            return memo[k]
        return go(n, \{2: 1, 0: 0, 1: 1})
    """
  expect all_reports(source) == """
    tribonacci: O(n)
      `n` is a number, or another small value. This bound assumes that n ≥ 0.

      line  cost
         7  O(n)  return go(n, \{2: 1, 0: 0, 1: 1})
                    # `go(n, \{2: 1, 0: 0, 1: 1})` runs these lines:
                      # It calls itself, but `memo` keeps its answers, so each different call is worked
                      # out once.
         3  O(1)      if k in memo:
                        # `memo` starts with the keys 0, 1 and 2, so those are base cases.
         4  O(1)        return memo[k]
         5  O(1)      memo[k] = go(k - 1, memo) + go(k - 2, memo) + go(k - 3, memo)
                        # `go(k - 1, memo)` is looked up, or counted as a call of its own: O(1).
                        # `go(k - 2, memo)` is looked up, or counted as a call of its own: O(1).
                        # `go(k - 3, memo)` is looked up, or counted as a call of its own: O(1).
         6  O(1)      return memo[k]
                      # `k` takes O(n) values.
                      # The total is O(n) different calls × O(1) = O(n).
                      # Without these savings, the bound would be O(1.84^n).
                    # So `go(n, \{2: 1, 0: 0, 1: 1})` costs O(n).

    """
}

const first_two = "memo = \{0: 0, 1: 1}"
const only_if_missing = "if n not in memo: "

// Returns a function that starts a memo on line 2, and then hands it to a Fibonacci with no other
// base case. That runs `step` on line 7, just before it recurses.
fn handing_over(start: Str, step: Str = "pass", passed: Str = "memo") -> Text {
  guard = "if n in memo: return memo[n]\n  {step}\n  "
  """
    def g(n, s: str):
      {start}
      return f(n, memo)
    {fibonacci("memo=None", "if memo is None: {first_two}", ", {passed}", guard)}
    def forget(table): table.pop(0)
    ONE = 1
    """
}

fn rests_on(source: Str, bound_text: Str, keys: Str) -> Bool {
  text = explained(source)
  bound(source) == bound_text
    and text.count("starts with") == 1
    and text.contains("`memo` starts with the keys {keys}, so those are base cases.")
}

test "a dict can start in place of None" {
  fallback = each(
    "if memo is None: {first_two}",
    "if not memo: {first_two}",
    "memo = memo or \{0: 0, 1: 1}",
    "{first_two} if memo is None else memo",
  )
  source = handing_over("memo = None").replace("if memo is None: {first_two}", fallback)
  expect rests_on(source, "O(n)", "0 and 1")
  expect bound(handing_over("memo = \{}")) == "unknown at line 8"
}

test "only a key that's written as a whole number counts" {
  other = each("len(s)", "n", "ONE", "(1, 2)", "True", "1.0", "2 - 1", "~-2", "'1'", "2 ** 50")
  expect rests_on(handing_over("memo = \{{other}: 5, 1: 1, 0: 0}"), "O(n)", "0 and 1")
  expect bound(handing_over("memo = \{0: 0, {other}: 1}")).starts_with("unknown")
}

test "a key can have a sign, and is only given once" {
  source = handing_over("memo = \{+0: 1, -1: 0, 0x0: 1, 10: 89}").replace(first_two, "pass")
  expect rests_on(source, "O(n)", "-1, 0 and 10")
}

test "keys that a call can step over don't stop it" {
  keys = each("0: 0", "0: 0, 2: 1", "-2: 0, 0: 1", "1: 1, 1: 1")
  expect bound(handing_over("memo = \{{keys}}").replace(first_two, "pass")) == "unknown at line 8"
}

test "only the keys that every call's dict has count" {
  expect rests_on(handing_over("{first_two} if s else \{0: 0, 1: 1, 2: 1}"), "O(n)", "0 and 1")
  expect bound(handing_over("{first_two} if s else \{0: 0}")) == "unknown at line 8"
  expect bound(handing_over(first_two, passed: each("\{}", "\{0: 0}"))) == "unknown at line 8"
}

test "a dict that may have lost entries has no base cases" {
  loss = each("del memo[0]", "memo.pop(n)", "memo.clear()", "forget(memo)", "memo = \{}")
  expect bound(handing_over("{first_two}; {loss}")).starts_with("unknown")
  expect bound(handing_over(first_two, "if n == 5: {loss}")).starts_with("unknown")
}

test "that includes losing them by another name" {
  loss = each("other = memo; other.pop(0)", "box = [memo]; box[0].pop(0)", "(memo, 1)[0].pop(0)")
  expect bound(handing_over("{first_two}; {loss}")) == "unknown at line 8"
  expect bound(handing_over(first_two, loss)) == "unknown at line 8"
}

test "or once the calls have returned" {
  source = handing_over(first_two).replace("\n  return memo[n]", "\n  return memo.pop(n - 1)")
  expect bound(source) == "unknown at line 8"
}

test "they're base cases where the savings aren't counted" {
  source = each(
    handing_over(first_two, passed: "None"),
    handing_over(first_two, passed: "\{0: 0, 1: 1}"),
    handing_over(first_two, first_two),
    handing_over(first_two).replace("memo[n] = ", "return ").replace("\n  return memo[n]", ""),
    handing_over(first_two).replace("if n in memo:", "found = n in memo\n  if found:"),
  )
  expect rests_on(source, "O(1.619^n)", "0 and 1")
  expect explained(source).contains("The memo's savings aren't counted")
}

test "a copy has the same keys" {
  expect rests_on(handing_over("table = \{0: 0, 1: 1}; memo = table.copy()"), "O(n)", "0 and 1")
}

test "the test for the key can be written in several ways" {
  lookup = each(
    "if n in memo.keys():",
    "key = n\n  if key in memo:",
    "if n in memo: print(n)\n  if n in memo:",
  )
  expect rests_on(handing_over(first_two).replace("if n in memo:", lookup), "O(n)", "0 and 1")
}

test "a test that doesn't always stop the recursion isn't a base case" {
  lookup = each("if n in memo and memo[n] > 0:", "if n % 2 and n in memo:")
  expect bound(handing_over(first_two).replace("if n in memo:", lookup)) == "unknown at line 8"
}

test "a dict that isn't a memo has no base cases" {
  expect bound(handing_over(first_two).replace("return memo[n]", "return n")) == "unknown at line 8"
}

test "a function with a base case of its own gets no remark, even as a helper" {
  expect not explained(handing_over(first_two, "if n == 0 or n == 1: return n"))
    .contains("starts with")
  expect rests_on(
    """
      def g(n):
        return own(n, \{5: 5, 6: 8}) + f(n, \{0: 0, 1: 1})
      def own(n, memo):
        if n < 2: return n
        if n not in memo: memo[n] = own(n - 1, memo) + own(n - 2, memo)
        return memo[n]
      def f(n, memo):
        if n not in memo: memo[n] = f(n - 1, memo) + f(n - 2, memo)
        return memo[n]
      """,
    "O(n)",
    "0 and 1",
  )
}

test "the keys of a dict at the top of the file are base cases" {
  source = """
    known = \{0: 0, 1: 1}

    def fibonacci(n):
        if n in known:
            return known[n]
        res = fibonacci(n - 1) + fibonacci(n - 2)
        known[n] = res
        return res
    """
  expect all_reports(source) == """
    fibonacci: O(n)
      `n` is a number, or another small value. This bound assumes that n ≥ 0.

      line  cost
                  # It calls itself, but `known` keeps its answers, so each different call is worked out
                  # once.
         4  O(1)  if n in known:
                    # `known` starts with the keys 0 and 1, so those are base cases.
         5  O(1)    return known[n]
         6  O(1)  res = fibonacci(n - 1) + fibonacci(n - 2)
                    # `fibonacci(n - 1)` is looked up, or counted as a call of its own: O(1).
                    # `fibonacci(n - 2)` is looked up, or counted as a call of its own: O(1).
         7  O(1)  known[n] = res
         8  O(1)  return res
                  # `n` takes O(n) values.
                  # The total is O(n) different calls × O(1) = O(n).
                  # Without these savings, the bound would be O(1.619^n).

    """
}

test "one key is one base case" {
  source = """
    counts = \{1: 0}

    def comparisons(n):
        if n in counts:
            return counts[n]
        counts[n] = comparisons(n // 2) + comparisons(n // 2) + n
        return counts[n]
    """
  expect all_reports(source) == """
    comparisons: O(log n)
      `n` is a number, or another small value. This bound assumes that n ≥ 1.

      line  cost
                  # It calls itself, but `counts` keeps its answers, so each different call is worked
                  # out once.
         4  O(1)  if n in counts:
                    # `counts` starts with the key 1, so that's a base case.
         5  O(1)    return counts[n]
         6  O(1)  counts[n] = comparisons(n // 2) + comparisons(n // 2) + n
                    # `comparisons(n // 2)` is looked up, or counted as a call of its own: O(1).
                    # `comparisons(n // 2)` is looked up, or counted as a call of its own: O(1).
         7  O(1)  return counts[n]
                  # `n` takes O(log n) values.
                  # The total is O(log n) different calls × O(1) = O(log n).
                  # Without these savings, the bound would be O(n).

    """
}

test "a memo that never stores an answer still has its base cases" {
  source = """
    known = \{0: 0, 1: 1}

    def forgetful(n):
        if n in known:
            return known[n]
        return forgetful(n - 1) + forgetful(n - 2)
    """
  expect all_reports(source) == """
    forgetful: O(1.619^n)
      `n` is a number, or another small value. This bound assumes that n ≥ 0.

      line  cost
                                        # It calls itself. Let T(n) be the cost of a call.
         4  O(1)                        if n in known:
                                          # `known` starts with the keys 0 and 1, so those are base
                                          # cases.
         5  O(1)                          return known[n]
         6  T(n - 1) + T(n - 2) + O(1)  return forgetful(n - 1) + forgetful(n - 2)
                                          # `forgetful(n - 1)` is a recursive call: T(n - 1).
                                          # `forgetful(n - 2)` is a recursive call: T(n - 2).
                                        # The memo's savings aren't counted, because line 6 can return
                                        # without storing its answer.
                                        # The lines add up to the recurrence
                                        # T(n) = T(n - 1) + T(n - 2) + O(1).
                                        # Adding 1 to n multiplies the number of calls by up to 1.619.
                                        # So T(n) = O(1.619^n).

    """
}

test "the keys of a default are base cases" {
  source = """
    def fib(n):
        def go(k, memo=\{0: 0, 1: 1}):
            if k in memo:
                return memo[k]
            memo[k] = go(k - 1) + go(k - 2)
            return memo[k]
        return go(n)
    """
  expect all_reports(source) == """
    fib: O(n)
      `n` is a number, or another small value. This bound assumes that n ≥ 0.

      line  cost
         2  O(1)  def go(k, memo=\{0: 0, 1: 1}):
         7  O(n)  return go(n)
                    # `go(n)` runs these lines:
                      # It calls itself, but `memo` keeps its answers, so each different call is worked
                      # out once.
         3  O(1)      if k in memo:
                        # `memo` starts with the keys 0 and 1, so those are base cases.
         4  O(1)        return memo[k]
         5  O(1)      memo[k] = go(k - 1) + go(k - 2)
                        # `go(k - 1)` is looked up, or counted as a call of its own: O(1).
                        # `go(k - 2)` is looked up, or counted as a call of its own: O(1).
         6  O(1)      return memo[k]
                      # `k` takes O(n) values.
                      # The total is O(n) different calls × O(1) = O(n).
                      # Without these savings, the bound would be O(1.619^n).
                    # So `go(n)` costs O(n).

    """
}

test "a function that has a bound without its starting entries keeps it" {
  source = """
    known = \{0: 0, 1: 1}

    def both(n):
        if n in known:
            return known[n]
        if n < 2:
            return n
        known[n] = both(n - 1) + both(n - 2)
        return known[n]
    """
  expect all_reports(source) == """
    both: O(n)
      `n` is a number, or another small value.

      line  cost
                  # It calls itself, but `known` keeps its answers, so each different call is worked out
                  # once.
         4  O(1)  if n in known:
         5  O(1)    return known[n]
         6  O(1)  if n < 2:
         7  O(1)    return n
         8  O(1)  known[n] = both(n - 1) + both(n - 2)
                    # `both(n - 1)` is looked up, or counted as a call of its own: O(1).
                    # `both(n - 2)` is looked up, or counted as a call of its own: O(1).
         9  O(1)  return known[n]
                  # `n` takes O(n) values.
                  # The total is O(n) different calls × O(1) = O(n).
                  # Without these savings, the bound would be O(1.619^n).

    """
}

// Returns a Fibonacci whose memo is at the top of the file, followed by other code.
fn with_file_memo(rest: Str) -> Text {
  "{fibonacci("", passed: "", guard: only_if_missing)}\n{first_two}\n{rest}"
}

test "the rest of the file may read a lasting dict, or add to it" {
  rest = each(
    "print(f(9), memo, len(memo), f'\{memo}', '%s' % memo, sorted(memo), max(memo, key=abs))",
    "for k in memo: print(k, memo[k], memo.get(k), memo.items(), k in memo)",
    "memo[2] = 1; memo.update(\{3: 2}); memo.setdefault(4, 3)",
    "memo.copy().clear()",
    "def show(n, table=memo):\n  other = table or \{}\n  print(other)\nshow(1, table=memo)",
    "def other(memo): memo.clear()",
    "def other():\n  memo = \{0: 0}\n  del memo[0]",
  )
  expect rests_on(with_file_memo(rest), "O(n)", "0 and 1")
}

test "but it has no base cases if any code could remove an entry" {
  rest = each(
    "memo.clear()",
    "del memo[0]",
    "def reset(): memo.popitem()",
    "class Resetter:\n  def reset(self): memo.pop(1)",
    "reset = lambda: memo.clear()",
    "reset = memo.clear",
    "dict.clear(memo)",
    "other = memo\nother.clear()",
    "for table in [memo]: table.clear()",
    "def get(): return memo\nget().clear()",
    "def reset(k, table): table.clear()\nreset(1, memo)",
    "def reset(k, table): table.clear()\nreset(table=memo, k=1)",
    "def reset(k, table, spare=0): table.clear()\nreset(*[], 1, memo)",
    "def reset(*tables, last=0): tables[0].clear()\nreset(memo)",
    "def reset(table=memo): table.clear()",
    "def reset(k):\n  table = memo if k else \{}\n  def inner(): table.clear()",
    "def keep():\n  global other\n  other = memo\nkeep(); other.clear()",
    "@clearing\ndef show(table): print(table)\nshow(memo)",
    "from elsewhere import reset\nreset(memo)",
  )
  expect bound(with_file_memo(rest)) == "unknown at line 3"
}

test "the recursive call is then blamed" {
  source = """
    known = \{0: 0, 1: 1}

    def reset():
        known.clear()

    def fib(n):
        if n not in known:
            known[n] = fib(n - 1) + fib(n - 2)
        return known[n]
    """
  expect all_reports(source).ends_with("""
    fib: unknown
      line 8: known[n] = fib(n - 1) + fib(n - 2)
      There's no answer because `fib(n - 1)` wasn't found to get closer to a base case, so the recursion
      may never end.

    """)
}

test "a default may have lost its entries in an earlier call" {
  source = """
    def g(n): return f(n)
    def f(n, memo=\{0: 0, 1: 1}):
      if n not in memo: memo[n] = f(n - 1, memo) + f(n - 2, memo)
      answer = memo[n]
      STEP
      return answer
    """
  expect rests_on(source.replace("STEP", "pass"), "O(n)", "0 and 1")
  expect bound(source.replace("STEP", "def reset(): memo.clear()")) == "unknown at line 3"
}

// Returns a Fibonacci that has its memo as an input, and runs `start` on line 2.
fn with_input_memo(parameters: Str, start: Str = "pass", passed: Str = ", memo") -> Text {
  "{fibonacci(parameters, start, passed, only_if_missing)}\nTABLE = \{0: 0, 1: 1}"
}

test "a memo that's an input is assumed to have the keys of its default" {
  source = each(
    with_input_memo("memo=\{0: 0, 1: 1}"),
    with_input_memo("memo=\{0: 0, 1: 1}", passed: ""),
    fibonacci("memo=\{0: 0, 1: 1}", guard: "if n in memo: return memo[n]\n  pass\n  "),
    with_input_memo("memo=TABLE"),
    with_input_memo("memo=None", "if memo is None: {first_two}"),
    with_input_memo("memo=None", "memo = memo or \{0: 0, 1: 1}"),
    with_input_memo("memo=\{0: 0, 1: 1}, weights=\{5: 1}")
      .replace("f(n - 2, memo)", "f(n - 2, memo, weights)")
      .replace("f(n - 1, memo)", "f(n - 1, memo, weights)"),
  )
  expect rests_on(source, "O(n)", "0 and 1")
  expect explained(source)
    .contains("assumes that n ≥ 0 and any `memo` that's passed in has the keys 0 and 1. line")
}

test "that's printed with its other assumptions" {
  source = """
    def fib(n, memo=\{0: 0, 1: 1}):
        if n not in memo:
            memo[n] = fib(n - 1, memo) + fib(n - 2, memo)
        return memo[n]
    """
  expect all_reports(source) == """
    fib: O(n)
      `memo` is a dict of m entries (from small items to small items). `n` is a number, or another small
      value. This bound assumes that n ≥ 0 and any `memo` that's passed in has the keys 0 and 1.

      line  cost
                  # It calls itself, but `memo` keeps its answers, so each different call is worked out
                  # once.
         2  O(1)  if n not in memo:
                    # `memo` starts with the keys 0 and 1, so those are base cases.
         3  O(1)    memo[n] = fib(n - 1, memo) + fib(n - 2, memo)
                      # `fib(n - 1, memo)` is looked up, or counted as a call of its own: O(1).
                      # `fib(n - 2, memo)` is looked up, or counted as a call of its own: O(1).
         4  O(1)  return memo[n]
                  # `n` takes O(n) values.
                  # The total is O(n) different calls × O(1) = O(n).
                  # Without these savings, the bound would be O(1.619^n).

    """
}

test "but not if the function doesn't need that" {
  source = with_input_memo("memo=None", "if memo is None: memo = \{0: 0}\n  {first_two}")
  expect rests_on(source, "O(1.619^n)", "0 and 1")
  expect not explained(source).contains("passed in")
}

test "nothing is assumed of an input whose default has no keys, or may have lost them" {
  source = each(
    with_input_memo("memo"),
    with_input_memo("memo=\{}"),
    with_input_memo("memo=None", "if memo is None: memo = \{}"),
    with_input_memo("memo=TABLE") + "\nTABLE.clear()",
    with_input_memo("memo=\{0: 0, 1: 1}", "def reset(): memo.clear()"),
  )
  expect bound(source) == "unknown at line 3"
}

test "a dict that's passed in keeps its keys past a line that replaces None" {
  fallback = each(
    "if memo is None: memo = \{}",
    "if memo == None: memo = \{5: 5}",
    "memo = \{} if memo is None else memo",
    "memo = memo if memo is not None else dict()",
    "memo = memo or \{}",
    "if not memo: memo = \{}",
  )
  source = handing_over(first_two).replace("if memo is None: {first_two}", fallback)
  expect explained(source).contains("`memo` starts with the keys 0 and 1")

  // Each of these may really get the other dict.
  start = each("{first_two} if s else None", "{first_two}; memo.clear(); memo = memo or None")
  expect bound(source.replace(first_two, start)) == "unknown at line 8"
  expect bound(source.replace("n - 2, memo", "n - 2")) == "unknown at line 8"
}

test "an input whose default is None may still be None" {
  source = with_input_memo("memo=None", "if memo is None: {first_two}; memo = \{}")
  expect bound(source) == "unknown at line 3"
}

test "a helper can make the dict, unless a decorator hands the same one to others" {
  source = handing_over("memo = start().copy()") + "\nDECORATOR\ndef start(): return \{0: 0, 1: 1}"
  expect rests_on(source.replace("DECORATOR", ""), "O(n)", "0 and 1")
  expect bound(cached(source.replace("DECORATOR", "@cache"))) == "unknown at line 8"
}
