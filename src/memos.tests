import ./helpers { all_reports, bound, explained, fibonacci }

test "a dict can be a variable of the enclosing function" {
  source = """
    def lcs(a: str, b: str):
        memo = \{}
        def go(i, j):
            if i == len(a) or j == len(b):
                return 0
            if (i, j) not in memo:
                if a[i] == b[j]:
                    memo[i, j] = 1 + go(i + 1, j + 1)
                else:
                    memo[i, j] = max(go(i + 1, j), go(i, j + 1))
            return memo[i, j]
        return go(0, 0)
    """
  expect all_reports(source) == """
    lcs: O(n * m)
      `a` is a string of n characters. `b` is a string of m characters.

      line  cost
         2  O(1)      memo = \{}
        12  O(n * m)  return go(0, 0)
                        # `go(0, 0)` runs these lines:
                          # It calls itself, but `memo` keeps its answers, so each different call is
                          # worked out once.
         4  O(1)          if i == len(a) or j == len(b):
         5  O(1)            return 0
         6  O(1)          if (i, j) not in memo:
         7  O(1)            if a[i] == b[j]:
         8  O(1)              memo[i, j] = 1 + go(i + 1, j + 1)
                                # `go(i + 1, j + 1)` is looked up, or counted as a call of its own:
                                # O(1).
                              # Otherwise:
        10  O(1)              memo[i, j] = max(go(i + 1, j), go(i, j + 1))
                                # `go(i + 1, j)` is looked up, or counted as a call of its own: O(1).
                                # `go(i, j + 1)` is looked up, or counted as a call of its own: O(1).
        11  O(1)          return memo[i, j]
                          # `i` takes O(n) values.
                          # `j` takes O(m) values.
                          # The total is O(n * m) different calls × O(1) = O(n * m).
                          # Without these savings, the bound would be O(2^n * 2^m).
                        # So `go(0, 0)` costs O(n * m).

    """
}

test "a memo that saves nothing says why" {
  source = """
    def unshared(n, memo=None):
        if memo is None:
            memo = \{}
        if n in memo:
            return memo[n]
        if n < 2:
            return n
        memo[n] = unshared(n - 1) + unshared(n - 2)
        return memo[n]

    def unstored(n, memo=\{}):
        if n in memo:
            return memo[n]
        if n < 2:
            return n
        return unstored(n - 1, memo) + unstored(n - 2, memo)
    """
  expect all_reports(source) == """
    unshared: O(1.619^n)
      `memo` is a dict of m entries (from small items to small items). `n` is a number, or another small
      value.

      line  cost
                                        # It calls itself. Let T(n) be the cost of a call.
         2  O(1)                        if memo is None:
         3  O(1)                          memo = \{}
         4  O(1)                        if n in memo:
         5  O(1)                          return memo[n]
         6  O(1)                        if n < 2:
         7  O(1)                          return n
         8  T(n - 1) + T(n - 2) + O(1)  memo[n] = unshared(n - 1) + unshared(n - 2)
                                          # `unshared(n - 1)` is a recursive call: T(n - 1).
                                          # `unshared(n - 2)` is a recursive call: T(n - 2).
         9  O(1)                        return memo[n]
                                        # The memo's savings aren't counted, because `unshared(n - 1)`
                                        # may not get the same `memo`.
                                        # The lines add up to the recurrence
                                        # T(n) = T(n - 1) + T(n - 2) + O(1).
                                        # Adding 1 to n multiplies the number of calls by up to 1.619.
                                        # So T(n) = O(1.619^n).

    unstored: O(1.619^n)
      `memo` is a dict of m entries (from small items to small items). `n` is a number, or another small
      value.

      line  cost
                                        # It calls itself. Let T(n) be the cost of a call.
        12  O(1)                        if n in memo:
        13  O(1)                          return memo[n]
        14  O(1)                        if n < 2:
        15  O(1)                          return n
        16  T(n - 1) + T(n - 2) + O(1)  return unstored(n - 1, memo) + unstored(n - 2, memo)
                                          # `unstored(n - 1, memo)` is a recursive call: T(n - 1).
                                          # `unstored(n - 2, memo)` is a recursive call: T(n - 2).
                                        # The memo's savings aren't counted, because line 16 can return
                                        # without storing its answer.
                                        # The lines add up to the recurrence
                                        # T(n) = T(n - 1) + T(n - 2) + O(1).
                                        # Adding 1 to n multiplies the number of calls by up to 1.619.
                                        # So T(n) = O(1.619^n).

    """
}

fn is_unsaved(source: Str, reason: Str) -> Bool {
  text = explained(source)
  text.contains("1.619^n)")
    and text.contains("The memo's savings aren't counted, because {reason}.")
    and not text.contains("remembered")
}

test "a memo is guessed to be a dict, unless it's declared otherwise" {
  expect explained(fibonacci("memo")).starts_with("f: O(n) `memo` is a dict")
  expect explained("def g(n, table): return f(n, table)\n{fibonacci("memo")}")
    .starts_with("g: O(n) `table` is a dict")

  as_list = explained(fibonacci(each("memo: list", "memo=[]")))
  expect as_list.starts_with("f: O(m * 1.619^n) `memo` is a list")
  expect as_list.contains("If line 3 finds remembered answers") and not as_list.contains("savings")
  expect bound(fibonacci("memo: Counter")) == "unknown at line 3"
}

test "a dict that replaces None is shared" {
  start = each(
    "if memo is None: memo = \{}",
    "if memo == None: memo = dict()",
    "memo = \{} if memo is None else memo",
    "memo = memo if memo is not None else \{}",
    "memo = memo or \{0: 0}",
    "if not memo: memo = \{0: 0, 1: 1}",
  )
  source = fibonacci("memo=None", start, each(", memo", ", memo=memo"))
  expect bound(each(source, "def g(n): return f(n)\n{source}")) == "O(n)"
}

// Nothing is stored until both calls have returned, so each gets an empty dict and makes its own.
test "one that replaces an empty dict isn't" {
  start = each(
    "memo = memo or \{}",
    "if not memo: memo = \{}",
    "memo = \{}",
    "if n > 5: memo = \{}",
    "if n % 2: memo = memo or \{0: 0}",
  )
  expect is_unsaved(
    fibonacci("memo=None", start),
    "`f(n - 1, memo)` may not get the same `memo`, which line 2 can replace",
  )
}

test "nor is one that each call makes, or is given, anew" {
  expect is_unsaved(
    fibonacci("", "memo = \{}", ""),
    "`f(n - 1)` may not get the same `memo`, which line 2 can replace",
  )
  expect is_unsaved(
    fibonacci("memo", passed: ", \{}"),
    "`f(n - 1, \{})` may not get the same `memo`",
  )
}

test "a dict that may lose entries saves nothing" {
  start = each(
    "if n - 2 in memo: del memo[n - 2]",
    "other = memo; other.pop(n - 2)",
    "forget(memo, n - 2)",
  )
  source = "{fibonacci("memo: dict", start)}\ndef forget(table, k): table.pop(k)"
  expect is_unsaved(source, "`memo` may lose entries")
}

test "the key has to have each parameter that changes" {
  (start, passed) = each(
    ("pass", "k + 1"),
    ("k += 1", "k"),
    ("pass", "k / 2"),
    ("k.append(n)", "k"),
    ("k[0] = n", "k"),
  )
  expect is_unsaved(
    fibonacci("k, memo", start, ", {passed}, memo"),
    "the key leaves out `k`, which changes",
  )
  expect bound(fibonacci("k, memo", "j = k", ", {each("k", "j")}, memo")) == "O(n)"
  expect bound(fibonacci("xs, memo", "xs[0]", ", xs, memo")) == "O(n)"
}

test "the first reason that holds is the one that's given" {
  unstored = fibonacci("k, memo", "FIRST", ", k + 1, PASSED").replace("memo[n] = ", "return ")
  expect is_unsaved(
    unstored.replace("FIRST", "pass").replace("PASSED", "\{}"),
    "`f(n - 1, k + 1, \{})` may not get the same `memo`",
  )

  shared = unstored.replace("PASSED", "memo")
  expect is_unsaved(shared.replace("FIRST", "memo.pop(0)"), "`memo` may lose entries")
  expect is_unsaved(shared.replace("FIRST", "pass"), "line 5 can return without storing its answer")
}

// Each of the n different calls makes n more.
fn rod(before: Str, after: Str) -> Text {
  bound("""
    def f(n, xs, memo):
      {before}
      if n in memo: return memo[n]
      {after}
      best = 0
      for i in range(n): best = max(best, f(i, xs, memo))
      memo[n] = best
      return best
    """)
}

test "work before the lookup, or in a base case that isn't stored, is paid on every call" {
  expect rod("sum(xs)", "pass") == "O(n^2 * m)"
  expect rod("if n == 0: return sum(xs)", "pass") == "O(n^2 * m)"
  expect rod("pass", "if n == 0: return sum(xs)") == "O(n^2 * m)"
  expect rod("if n in memo: sum(xs)", "pass") == "O(n^2 * m)"
  expect rod("if n == 0:\n    memo[n] = sum(xs)\n    return memo[n]", "pass") == "O(n^2 * m)"
}

test "work that's stored after a miss is paid once for each key" {
  expect rod("pass", "sum(xs)") == "O(n^2 + n * m)"
  expect rod("pass", "if n == 0:\n    memo[n] = sum(xs)\n    return memo[n]") == "O(n^2 + n * m)"
}

test "a dict can be a default that the calls leave out" {
  source = """
    def fib(n, memo=\{}):
        if n in memo:
            return memo[n]
        if n < 2:
            return n
        memo[n] = fib(n - 1) + fib(n - 2)
        return memo[n]

    def stairs(n, memo):
        if n <= 2:
            return n
        if n not in memo:
            memo[n] = stairs(n - 1, memo) + stairs(n - 2, memo)
        return memo[n]
    """
  expect all_reports(source) == """
    fib: O(n)
      `memo` is a dict of m entries (from small items to small items). `n` is a number, or another small
      value.

      line  cost
                  # It calls itself, but `memo` keeps its answers, so each different call is worked out
                  # once.
         2  O(1)  if n in memo:
         3  O(1)    return memo[n]
         4  O(1)  if n < 2:
         5  O(1)    return n
         6  O(1)  memo[n] = fib(n - 1) + fib(n - 2)
                    # `fib(n - 1)` is looked up, or counted as a call of its own: O(1).
                    # `fib(n - 2)` is looked up, or counted as a call of its own: O(1).
         7  O(1)  return memo[n]
                  # `n` takes O(n) values.
                  # The total is O(n) different calls × O(1) = O(n).
                  # Without these savings, the bound would be O(1.619^n).

    stairs: O(n)
      `memo` is a dict of m entries (from small items to small items). `n` is a number, or another small
      value.

      line  cost
                  # It calls itself, but `memo` keeps its answers, so each different call is worked out
                  # once.
        10  O(1)  if n <= 2:
        11  O(1)    return n
        12  O(1)  if n not in memo:
        13  O(1)    memo[n] = stairs(n - 1, memo) + stairs(n - 2, memo)
                      # `stairs(n - 1, memo)` is looked up, or counted as a call of its own: O(1).
                      # `stairs(n - 2, memo)` is looked up, or counted as a call of its own: O(1).
        14  O(1)  return memo[n]
                  # `n` takes O(n) values.
                  # The total is O(n) different calls × O(1) = O(n).
                  # Without these savings, the bound would be O(1.619^n).

    """
}

test "a dict can be defined at the top of the file" {
  source = """
    known = \{}

    def paths(r, c):
        if r == 0 or c == 0:
            return 1
        key = (r, c)
        if key in known:
            return known[key]
        ways = paths(r - 1, c) + paths(r, c - 1)
        known[key] = ways
        return ways
    """
  expect all_reports(source) == """
    paths: O(r * c)
      `r`, `c` are numbers, or other small values. This bound assumes that r ≥ 0 and c ≥ 0.

      line  cost
                  # It calls itself, but `known` keeps its answers, so each different call is worked out
                  # once.
         4  O(1)  if r == 0 or c == 0:
         5  O(1)    return 1
         6  O(1)  key = (r, c)
         7  O(1)  if key in known:
         8  O(1)    return known[key]
         9  O(1)  ways = paths(r - 1, c) + paths(r, c - 1)
                    # `paths(r - 1, c)` is looked up, or counted as a call of its own: O(1).
                    # `paths(r, c - 1)` is looked up, or counted as a call of its own: O(1).
        10  O(1)  known[key] = ways
        11  O(1)  return ways
                  # `r` takes O(r) values.
                  # `c` takes O(c) values.
                  # The total is O(r * c) different calls × O(1) = O(r * c).
                  # Without these savings, the bound would be O(2^r * 2^c).

    """
}

test "a lasting dict can be made in several ways" {
  made = each("\{}", "dict()", "OrderedDict()", "\{0: 0, 1: 1}", "\{i: i for i in range(2)}")
  source = each(
    fibonacci("memo={made}", passed: ""),
    "{fibonacci("", passed: "")}\nmemo = {made}",
    "{fibonacci("", passed: "")}\nmemo: dict[int, int] = {made}",
    "{fibonacci("memo=TABLE", passed: "")}\nTABLE = {made}",
  )
  expect bound(each(source, "def g(n): return f(n)\n{source}")) == "O(n)"
}

test "a dict at the top of the file has to be defined once, and by itself" {
  rest = each(
    "memo = \{}\nmemo = \{}",
    "memo = \{}\ndef reset():\n  global memo",
    "memo = \{0: f(0)}",
    "memo = \{0: memo}",
    "memo = defaultdict(int)",
    "memo = other = \{}",
    "memo = []",
  )
  expect bound("{fibonacci("", passed: "")}\n{rest}") == "unknown at line 3"
}

test "a lasting dict that isn't a memo is still unknown" {
  expect explained("def f(n): return seen[n]\nseen = \{}")
    .contains("because `seen` isn't a parameter, a local variable or a constant.")
  expect explained("def f(n, seen=\{}):\n  if n > 0: f(n - 1)")
    .contains("because the default `\{}` isn't supported.")
  expect bound("def g(): memo.clear()\n{fibonacci("", passed: "")}\nmemo = \{}")
    == "unknown at line 1"
}

test "a default and a dict that's passed on are only the same if the first call had the default" {
  source = fibonacci("memo=\{}").replace("n - 2, memo", "n - 2")
  expect is_unsaved(source, "`f(n - 2)` may not get the same `memo`")
  expect bound("def g(n): return f(n)\n{source}") == "O(n)"
  expect bound("def g(n): return f(n, \{})\n{source}") == "O(1.619^n)"
}

test "a lasting dict may lose entries in a helper" {
  source = "{fibonacci("", "forget(n)", "")}\nmemo = \{}\ndef forget(k): del memo[k - 2]"
  expect is_unsaved(source, "`memo` may lose entries")
}

test "a lasting dict may have been filled elsewhere" {
  expect bound("""
    def f(n, xs):
      if n < 2 or n in memo: return memo[n]
      memo[n] = f(n - 1, xs) + f(n - 2, xs) + sum(xs)
      return memo[n]
    memo = \{}
    memo[0] = memo[1] = 1
    """)
    == "O(n * m)"
}

test "a memo can hold pairs" {
  (parameter, passed) = each(("", ""), ("memo=\{}", ""), ("memo", ", memo"))
  expect bound("""
    def f(n, {parameter}):
      if n in memo: return memo[n]
      if n < 2: return n, 1
      (a, b), (c, d) = f(n - 1{passed}), f(n - 2{passed})
      memo[n] = a + c, b + d
      return memo[n]
    memo = \{}
    """)
    == "O(n)"
}

test "a memo that starts with lists or strings isn't taken to hold small items" {
  source = """
    def word(n, memo=\{0: [0], 1: [0, 1]}):
        if n not in memo:
            memo[n] = word(n - 1, memo) + word(n - 2, memo)
        return memo[n]

    def text(n, memo=\{0: "a", 1: "ab"}):
        if n not in memo:
            memo[n] = text(n - 1, memo) + text(n - 2, memo)
        return memo[n]
    """
  expect all_reports(source) == """
    word: unknown
      line 3: memo[n] = word(n - 1, memo) + word(n - 2, memo)
      There's no answer because no bound was found on the sizes in
      `word(n - 1, memo) + word(n - 2, memo)`.

    text: unknown
      line 8: memo[n] = text(n - 1, memo) + text(n - 2, memo)
      There's no answer because no bound was found on the sizes in
      `text(n - 1, memo) + text(n - 2, memo)`.

    """
}

// Returns the report on a function whose memo is an input, and starts as `default`.
fn starting_as(default: Str, annotation: Str, form: Int, work: Str) -> Text {
  lookup = "if n < 0: return None\n  if n not in memo: memo[n] = {work}\n  return memo[n]"
  (header, rest) = match form {
    0 => (default, "  {lookup}")
    1 => ("None", "  if memo is None: memo = {default}\n  {lookup}")
    2 => ("KNOWN", "  {lookup}\nKNOWN = {default}")
    else => (default, "  return go(n, memo)\ndef go(n, memo):\n  {lookup.replace("f(", "go(")}")
  }

  explained("def f(n, memo{annotation}={header}):\n{rest}\nA = 'a'\nROW = [0]\ndef make(): pass")
    .replace("memo{annotation}=", "memo=")
}

fn any_work() -> Text { each("f(n - 1, memo)", "f(n - 1, memo) + f(n - 2, memo)") }

test "a memo that starts with one kind gives the same answer as that annotation" {
  (default, kind) = each(
    ("\{0: [0], 1: [0, 1]}", "list"),
    ("\{0: [], 1: None}", "list"),
    ("\{0: [0] * 3, 1: ROW}", "list"),
    ("\{0: sorted('ab'), 1: 'a b'.split()}", "list[str]"),
    ("\{0: [''], 1: []}", "list[str]"),
    ("\{i: [i] for i in range(2)}", "list"),
    ("\{0: 'a', 1: f'b'}", "str"),
    ("\{0: A, 1: 2 * A + str(1), 2: '%d' % (1,), 3: A.upper()[1:]}", "str"),
    ("\{i: s for i, s in enumerate(['a', 'ab'])}", "str"),
    ("dict([(0, 'a')], b='b')", "str"),
    ("dict.fromkeys([0, 1], 'a')", "str"),
    ("\{0: (0, 1)}", "tuple"),
    ("\{0: \{1}, 1: frozenset()}", "set"),
    ("\{0: \{1: [1]}}", "dict[int, list]"),
  )
  form = each(0..4)
  expect starting_as(default, "", form, "f(n - 1, memo)")
    == starting_as(default, ": dict[int, {kind}]", form, "f(n - 1, memo)")
}

test "so it does if the calls add up what it holds, or if it's annotated as a bare dict" {
  (default, kind) = each(("\{0: [0], 1: [0, 1]}", "list"), ("\{0: 'a'}", "str"))
  (form, work) = (each(0..4), any_work())
  expect starting_as(default, each("", ": dict"), form, work)
    == starting_as(default, ": dict[int, {kind}]", form, work)
}

test "one that starts with unlike kinds isn't said to hold small items, or to add them in a step" {
  default = each(
    "\{0: 0, 1: [1]}",
    "\{0: 'a', 1: [1]}",
    "\{0: b'a'}",
    "\{0: [0, 'a']}",
    "\{0: 'a', 1: make()}",
  )
  form = each(0..4)
  expect not starting_as(default, "", form, "f(n - 1, memo)").contains("small items)")
  expect starting_as(default, "", form, "f(n - 1, memo) + f(n - 2, memo)").starts_with("f: unknown")
}

test "any other default still holds small items" {
  default = each(
    "\{}",
    "\{0: 0, 1: None}",
    "\{'a': 1}",
    "\{(0, 0): 2 * 3}",
    "\{0: float('inf'), 1: len(A)}",
  )
  expect starting_as(default, "", each(0..4), any_work()).contains("small items to small items)")
}

test "so does a dict that isn't a memo, and an annotation comes before a memo's default" {
  expect explained("def f(n, table=\{0: [0]}): return table[n]").contains("to small items)")
  expect starting_as("\{0: [[0]]}", ": dict[int, set]", 0, "f(n - 1, memo)")
    .contains("to sets of at most k small items)")
}

test "a default counts if a helper is given a copy of it, or what replaced None" {
  start = each(
    "def f(n, memo=\{0: 'a'}): return go(n, memo.copy())",
    "def f(n, memo=None):\n  memo = memo or \{0: 'a'}\n  return go(n, memo)",
  )
  expect explained("""
    {start}
    def go(n, memo):
      if n < 0: return None
      if n not in memo: memo[n] = go(n - 1, memo)
      return memo[n]
    """)
    .contains("from small items to strings")
}
