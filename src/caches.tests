import ./helpers { bound, cached, explained, whole_report }
import ./syntax { Parser }

fn cache_in(header: Str) -> syntax.Cache? {
  Parser.parse("{header}\ndef f(n): return n").functions[0].cache
}

test "a cache is known however it's imported" {
  header = each(
    "from functools import cache\n@cache",
    "from functools import cache as keep\n@keep",
    "from functools import *\n@cache",
    "from functools import *\nfrom functools import cache\n@cache",
    "import functools\n@functools.cache",
    "import functools\nimport functools\n@functools.cache",
    "import functools as ft\n@ft.lru_cache(None)",
    "from functools import *\n@lru_cache(maxsize=None)",
    "from functools import lru_cache as cache\n@cache(typed=True, maxsize=None)",
    "from functools import lru_cache\nSIZE = None\n@lru_cache(SIZE)",
  )
  expect cache_in(header)?.keeps_all == true
  expect bound("{header}\ndef f(xs): return len(xs)") == "O(1)"
}

test "a function can import a cache for itself" {
  expect bound("def f(n):\n  import functools\n  @functools.cache\n  def g(k): return k\n  g(n)")
    == "O(1)"
}

test "an lru_cache with a size, or that gives none, may forget answers" {
  options = each("", "()", "(128)", "(maxsize=0)", "(typed=True)", "(2 ** 20)", "(**options)")
  expect cache_in("from functools import lru_cache\n@lru_cache{options}")?.keeps_all == false
}

test "any other decorator is unknown" {
  header = each(
    "from mine import cache\n@cache",
    "from .functools import cache\n@cache",
    "from functools import cache; cache = print\n@cache",
    "from functools import cache\n@cache()",
    "from functools import wraps\n@wraps(print)",
    "from functools import lru_cache\n@lru_cache(lambda f: print)",
    "from functools import cache\n@timed\n@cache",
  )
  expect bound("{header}\ndef f(n): return n") == "unknown at line 2"
  expect bound(cached("@cache\n@timed\ndef f(n): return n")) == "unknown at line 2"
  expect bound(cached("class C:\n  cache = print\n  @cache\n  def f(self): pass"))
    == "unknown at line 3"
}

test "a nested function's options are worked out where it's defined" {
  expect bound(cached("def f(xs):\n  @lru_cache(sum(xs))\n  def g(): pass")) == "O(n)"
}

fn passing(parameter: Str, argument: Str) -> Text {
  bound(cached("def f({parameter}):\n  g({argument})\n@cache\ndef g(x): return len(x)"))
}

test "a decorator hashes every argument" {
  expect passing("xs", "xs") == "O(n)"
  expect passing("xs", "x=xs") == "O(n)"
  expect passing("xs: list", "tuple(xs)") == "O(n)"
  expect passing("s", "s") == "O(1)"
  expect passing("s: str", "(s, 1)") == "O(n)"
  expect bound(cached("@cache\ndef f(rows, n):\n  if n > 0: f(rows, n - 1)\n  rows[0][0]"))
    == "O(m * k * n)"
}

test "a string that has changed is hashed in full" {
  expect bound(
    cached("def f(s, n):\n  s = s[1:]\n  for i in range(n): g(s)\n@cache\ndef g(t): pass")
  ) == "O(m * n)"
}

test "passing a list, a set or a dict is unknown" {
  (parameter, argument) = each(
    ("xs: list", "xs"),
    ("xs: set", "xs"),
    ("xs: dict", "xs"),
    ("xs=[]", "xs"),
    ("xs", "list(xs)"),
    ("n", "(n, [n])"),
  )
  expect passing(parameter, argument) == "unknown at line 2"
  expect bound(cached("def f(xs):\n  xs.sort()\n  g(xs)\n@cache\ndef g(x): pass"))
    == "unknown at line 3"
  expect bound(cached("@cache\ndef f(xs: list): return xs[0]")) == "unknown at line 2"
}

test "what would be guessed to be a list is a tuple" {
  expect explained(cached("@cache\ndef f(xs): return xs[0]")).contains("`xs` is a tuple of n")
  expect explained(cached("def f(xs): return g(xs)\n@cache\ndef g(x): return x[0][0]"))
    .contains("`xs` is a tuple of n tuples of at most m")
  expect bound(cached("@cache\ndef f(xs): xs.append(1)")) == "unknown at line 2"
}

test "a cache that may forget gets the bound without its savings" {
  source = """
    from functools import lru_cache

    @lru_cache(maxsize=100)
    def paths(r, c):
        if r == 0 or c == 0:
            return 1
        return paths(r - 1, c) + paths(r, c - 1)
    """
  expect whole_report(source) == """
    paths: O(2^r * 2^c)
      `r`, `c` are numbers, or other small values. This bound assumes that r ≥ 0 and c ≥ 0.

      line  cost
                              # It calls itself. Let T(n) be the cost of a call, where n is r + c.
         5  O(1)              if r == 0 or c == 0:
         6  O(1)                return 1
         7  2T(n - 1) + O(1)  return paths(r - 1, c) + paths(r, c - 1)
                                # `paths(r - 1, c)` is a recursive call: T(n - 1).
                                # `paths(r, c - 1)` is a recursive call: T(n - 1).
                              # The memo's savings aren't counted, because `@lru_cache(maxsize=100)` may
                              # forget answers. Use `@cache` to keep them all.
                              # The lines add up to the recurrence T(n) = 2T(n - 1) + O(1).
                              # Adding 1 to n multiplies the number of calls by up to 2. So
                              # T(n) = O(2^n).
                              # In the first call, n is O(r + c), so the total is O(2^r * 2^c).

    """
}

// Each call gets the same list, which is longer each time.
test "an answer that a decorator keeps can't be added to" {
  helper = "\n@cache\ndef g(k): return [k]"
  change = each("row.append(i)", "row += row", "row.pop()", "row[0] = 'x' * i")
  expect bound(cached("def f(n):\n  for i in range(n):\n    row = g(0)\n    {change}{helper}"))
    == "unknown at line 4"
  expect bound(cached("def f(n):\n  row = g(0)[:]\n  row.append(n)\n  g(0).sort(){helper}"))
    == "O(1)"
}

test "nor can it by the function itself, though that can build its own" {
  start = "@cache\ndef f(n):\n  if n <= 0: return []\n"
  expect bound(cached("{start}  row = f(n - 1)\n  row.append(n)\n  return row"))
    == "unknown at line 5"
  expect bound(cached("{start}  row = f(n - 1)[:]\n  row.append(n)\n  return row")) == "O(n^2)"
}

test "a call that's answered from the cache changes nothing" {
  expect bound(cached("def f(xs):\n  @cache\n  def drop(): xs.pop()\n  while xs: drop()"))
    == "unknown at line 4"
}

test "an answer may be from before the variables that it reads changed" {
  start = "def f(xs, n):\n  def inner(): return xs[:]\n  @cache\n  def g(): return inner()\n  g()"
  expect bound(cached("{start}\n  for i in range(n): sum(g())")) == "O(m * n)"
  expect bound(cached("{start}\n  xs = []\n  for i in range(n): sum(g())")) == "unknown at line 7"
  expect bound(cached("{start}\n  xs.clear()\n  for i in range(n): sum(g())"))
    == "unknown at line 7"
}

test "so may one from an earlier trip of a loop" {
  expect bound(cached("""
    def f(n):
      @cache
      def g(): return [0] * k
      for k in range(n, 0, -1):
        for j in range(n - k): sum(g())
    """))
    == "unknown at line 5"
}
