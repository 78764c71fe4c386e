// Whole answers, as a student reads them.
import ./helpers { whole_report }

test "quicksort's calls each have a size of their own" {
  source = """
    def quick(xs):
        if len(xs) <= 1:
            return xs
        p = xs[0]
        less = [x for x in xs[1:] if x < p]
        more = [x for x in xs[1:] if x >= p]
        return quick(less) + [p] + quick(more)
    """
  expect whole_report(source) == """
    quick: O(n^2)
      `xs` is a list of n small items.

      line  cost
                                  # It calls itself. Let T(n) be the cost of a call, where n is len(xs).
         2  O(1)                  if len(xs) <= 1:
         3  O(1)                    return xs
         4  O(1)                  p = xs[0]
         5  O(n)                  less = [x for x in xs[1:] if x < p]
                                    # `[x for x in xs[1:] if x < p]` is a loop.
                                    # `xs[1:]` copies every item in the slice: O(n).
                                    # Each trip takes one item from `xs[1:]`, so there are O(n) trips.
                                    # The body's cost is multiplied: O(n) trips × O(1) = O(n).
         6  O(n)                  more = [x for x in xs[1:] if x >= p]
                                    # `[x for x in xs[1:] if x >= p]` is a loop.
                                    # `xs[1:]` copies every item in the slice: O(n).
                                    # Each trip takes one item from `xs[1:]`, so there are O(n) trips.
                                    # The body's cost is multiplied: O(n) trips × O(1) = O(n).
         7  T(n₁) + T(n₂) + O(n)  return quick(less) + [p] + quick(more)
                                    # `quick(less)` is a recursive call: T(n₁).
                                    # `quick(less) + [p]` copies both sides into a new list: O(n).
                                    # `quick(more)` is a recursive call: T(n₂).
                                    # `quick(less) + [p] + quick(more)` copies both sides into a new
                                    # list: O(n).
                                  # The lines add up to the recurrence T(n) = T(n₁) + T(n₂) + O(n).
                                  # Each call's size is less than n, and n₁ + n₂ ≤ n.
                                  # The calls share out the input, so at worst there are O(n) of them in
                                  # all, and their work adds up. So T(n) = O(n^2).

    """
}

test "so do those of a quicksort that works in place" {
  source = """
    def sort(xs, lo, hi):
        if lo < hi:
            p = lo
            for j in range(lo, hi):
                if xs[j] <= xs[hi]:
                    xs[p], xs[j] = xs[j], xs[p]
                    p += 1
            xs[p], xs[hi] = xs[hi], xs[p]
            sort(xs, lo, p - 1)
            sort(xs, p + 1, hi)
    """
  expect whole_report(source) == """
    sort: O(hi^2)
      `xs` is a list of n small items. `lo`, `hi` are numbers, or other small values. This bound assumes
      that lo ≥ 0.

      line  cost
                                  # It calls itself. Let T(m) be the cost of a call, where m is hi - lo.
         2  T(m₁) + T(m₂) + O(m)  if lo < hi:
         3  O(1)                    p = lo
         4  O(m)                    for j in range(lo, hi):
                                      # Each trip takes one item from `range(lo, hi)`, so there are O(m)
                                      # trips.
         5  O(1)                      if xs[j] <= xs[hi]:
         6  O(1)                        xs[p], xs[j] = xs[j], xs[p]
         7  O(1)                        p += 1
                                      # The body's cost is multiplied: O(m) trips × O(1) = O(m).
         8  O(1)                    xs[p], xs[hi] = xs[hi], xs[p]
         9  T(m₁) + O(1)            sort(xs, lo, p - 1)
                                      # `sort(xs, lo, p - 1)` is a recursive call: T(m₁).
        10  T(m₂) + O(1)            sort(xs, p + 1, hi)
                                      # `sort(xs, p + 1, hi)` is a recursive call: T(m₂).
                                  # The lines add up to the recurrence T(m) = T(m₁) + T(m₂) + O(m).
                                  # Each call's size is less than m, and m₁ + m₂ ≤ m.
                                  # The calls share out the input, so at worst there are O(m) of them in
                                  # all, and their work adds up. So T(m) = O(m^2).
                                  # In the first call, m is O(hi), so the total is O(hi^2).

    """
}

test "calls that don't share out the input are exponential" {
  source = """
    def largest(xs):
        if len(xs) == 1:
            return xs[0]
        if xs[0] > largest(xs[1:]):
            return xs[0]
        return largest(xs[1:])
    """
  expect whole_report(source) == """
    largest: O(2^n)
      `xs` is a list of n small items. This bound assumes that n ≥ 1.

      line  cost
                             # It calls itself. Let T(n) be the cost of a call, where n is len(xs).
         2  O(1)             if len(xs) == 1:
         3  O(1)               return xs[0]
         4  T(n - 1) + O(n)  if xs[0] > largest(xs[1:]):
                               # `xs[1:]` copies every item in the slice: O(n).
                               # `largest(xs[1:])` is a recursive call: T(n - 1).
         5  O(1)               return xs[0]
         6  T(n - 1) + O(n)  return largest(xs[1:])
                               # `xs[1:]` copies every item in the slice: O(n).
                               # `largest(xs[1:])` is a recursive call: T(n - 1).
                             # Python doesn't reuse the answer to `largest(xs[1:])`, so it counts each
                             # time that it's written.
                             # The costliest way through the branches gives the recurrence
                             # T(n) = 2T(n - 1) + O(n).
                             # Adding 1 to n multiplies the number of calls by up to 2. So
                             # T(n) = O(2^n).

    """
}

test "a default shows that a parameter is a set" {
  source = """
    def any_seen(xs, seen=set()):
        for x in xs:
            if x in seen:
                return True
        return False
    """
  expect whole_report(source) == """
    any_seen: O(n)
      `xs` is a list of n small items. `seen` is a set of m small items.

      line  cost
         2  O(n)  for x in xs:
                    # Each trip takes one item from `xs`, so there are O(n) trips.
         3  O(1)    if x in seen:
         4  O(1)      return True
                    # The body's cost is multiplied: O(n) trips × O(1) = O(n).
         5  O(1)  return False

    """
}

test "a memo is a dict, and its savings are counted" {
  source = """
    def fib(n, memo=\{}):
        if n in memo:
            return memo[n]
        if n < 2:
            return n
        memo[n] = fib(n - 1, memo) + fib(n - 2, memo)
        return memo[n]
    """
  expect whole_report(source) == """
    fib: O(n)
      `memo` is a dict of m entries (from small items to small items). `n` is a number, or another small
      value.

      line  cost
                  # It calls itself, but `memo` keeps its answers, so each different call is worked out
                  # once.
         2  O(1)  if n in memo:
         3  O(1)    return memo[n]
         4  O(1)  if n < 2:
         5  O(1)    return n
         6  O(1)  memo[n] = fib(n - 1, memo) + fib(n - 2, memo)
                    # `fib(n - 1, memo)` is looked up, or counted as a call of its own: O(1).
                    # `fib(n - 2, memo)` is looked up, or counted as a call of its own: O(1).
         7  O(1)  return memo[n]
                  # `n` takes O(n) values.
                  # The total is O(n) different calls × O(1) = O(n).
                  # Without these savings, the bound would be O(1.619^n).

    """
}

test "a list default counts even if the code only prints it" {
  source = """
    def show(n, path=[]):
        for i in range(n):
            print(path)
    """
  expect whole_report(source) == """
    show: O(n * m)
      `path` is a list of m small items. `n` is a number, or another small value.

      line  cost
         2  O(n * m)  for i in range(n):
                        # Each trip takes one item from `range(n)`, so there are O(n) trips.
         3  O(m)        print(path)
                          # `print(path)` writes out every item: O(m).
                        # The body's cost is multiplied: O(n) trips × O(m) = O(n * m).

    """
}

test "a string default that's searched is a string" {
  source = """
    def count_vowels(text, vowels="aeiou"):
        count = 0
        for c in text:
            if c in vowels:
                count += 1
        return count
    """
  expect whole_report(source) == """
    count_vowels: O(n * m)
      `text` is a string of n characters. `vowels` is a string of m characters.

      line  cost
         2  O(1)      count = 0
         3  O(n * m)  for c in text:
                        # Each trip takes one item from `text`, so there are O(n) trips.
         4  O(m)        if c in vowels:
                          # `c in vowels` may search the whole string: O(m).
         5  O(1)          count += 1
                        # The body's cost is multiplied: O(n) trips × O(m) = O(n * m).
         6  O(1)      return count

    """
}

test "a string default that's only passed along is small" {
  source = """
    def hanoi(n, start="A", spare="B", end="C"):
        if n == 0:
            return
        hanoi(n - 1, start, end, spare)
        print(start, end)
        hanoi(n - 1, spare, start, end)
    """
  expect whole_report(source) == """
    hanoi: O(2^n)
      `n`, `start`, `spare`, `end` are numbers, or other small values. This bound assumes that n ≥ 0.

      line  cost
                             # It calls itself. Let T(n) be the cost of a call.
         2  O(1)             if n == 0:
         3  O(1)               return
         4  T(n - 1) + O(1)  hanoi(n - 1, start, end, spare)
                               # `hanoi(n - 1, start, end, spare)` is a recursive call: T(n - 1).
         5  O(1)             print(start, end)
         6  T(n - 1) + O(1)  hanoi(n - 1, spare, start, end)
                               # `hanoi(n - 1, spare, start, end)` is a recursive call: T(n - 1).
                             # The lines add up to the recurrence T(n) = 2T(n - 1) + O(1).
                             # Adding 1 to n multiplies the number of calls by up to 2. So
                             # T(n) = O(2^n).

    """
}

test "a small value that's repeated is taken to be a number" {
  source = """
    def triangle(ch, n):
        for i in range(n):
            print(ch * i)
    """
  expect whole_report(source) == """
    triangle: O(n)
      `ch`, `n` are numbers, or other small values.

      line  cost
         2  O(n)  for i in range(n):
                    # Each trip takes one item from `range(n)`, so there are O(n) trips.
         3  O(1)    print(ch * i)
                    # The body's cost is multiplied: O(n) trips × O(1) = O(n).

    """
}

test "a set that's put in place of None is the default" {
  source = """
    def repeats(xs, seen=None):
        if seen is None:
            seen = set()
        for x in xs:
            if x in seen:
                return True
            seen.add(x)
        return False
    """
  expect whole_report(source) == """
    repeats: O(n)
      `xs` is a list of n small items. `seen` is a set of m small items.

      line  cost
         2  O(1)  if seen is None:
         3  O(1)    seen = set()
         4  O(n)  for x in xs:
                    # Each trip takes one item from `xs`, so there are O(n) trips.
         5  O(1)    if x in seen:
         6  O(1)      return True
         7  O(1)    seen.add(x)
                    # The body's cost is multiplied: O(n) trips × O(1) = O(n).
         8  O(1)  return False

    """
}

test "so is a list that follows `or`" {
  source = """
    def show(n, path=None):
        path = path or []
        for i in range(n):
            print(path)
    """
  expect whole_report(source) == """
    show: O(n * m)
      `path` is a list of m small items. `n` is a number, or another small value.

      line  cost
         2  O(1)      path = path or []
         3  O(n * m)  for i in range(n):
                        # Each trip takes one item from `range(n)`, so there are O(n) trips.
         4  O(m)        print(path)
                          # `print(path)` writes out every item: O(m).
                        # The body's cost is multiplied: O(n) trips × O(m) = O(n * m).

    """
}

test "a Counter default isn't taken for a list" {
  source = """
    from collections import Counter

    def tally(xs, counts=Counter()):
        for x in xs:
            counts[x] += 1
        return sorted(counts)
    """
  expect whole_report(source) == """
    tally: unknown
      line 5: counts[x] += 1
      There's no answer because the default of `counts` names a class whose costs aren't known.

    """
}

test "a frozenset default is a set" {
  source = """
    def kept(xs, stop=frozenset()):
        return [x for x in xs if x not in stop]
    """
  expect whole_report(source) == """
    kept: O(n)
      `xs` is a list of n small items. `stop` is a set of m small items.

      line  cost
         2  O(n)  return [x for x in xs if x not in stop]
                    # `[x for x in xs if x not in stop]` is a loop.
                    # Each trip takes one item from `xs`, so there are O(n) trips.
                    # The body's cost is multiplied: O(n) trips × O(1) = O(n).

    """
}

test "an int isn't taken for a list" {
  source = """
    def digits(n: int):
        return len(n)
    """
  expect whole_report(source) == """
    digits: unknown
      line 2: return len(n)
      There's no answer because `n` is annotated as a number.

    """
}

test "calls that share out the input are shown, though a single call ties with them" {
  source = """
    def ways(xs):
        if len(xs) <= 1:
            return 1
        p = xs[0]
        if p == 0:
            return ways(xs[1:])
        lo = [x for x in xs if x < p]
        hi = [x for x in xs if x > p]
        return ways(lo) + ways(hi)
    """
  expect whole_report(source) == """
    ways: O(n^2)
      `xs` is a list of n small items.

      line  cost
                                  # It calls itself. Let T(n) be the cost of a call, where n is len(xs).
         2  O(1)                  if len(xs) <= 1:
         3  O(1)                    return 1
         4  O(1)                  p = xs[0]
         5  T(n - 1) + O(n)       if p == 0:
         6  T(n - 1) + O(n)         return ways(xs[1:])
                                      # `xs[1:]` copies every item in the slice: O(n).
                                      # `ways(xs[1:])` is a recursive call: T(n - 1).
         7  O(n)                  lo = [x for x in xs if x < p]
                                    # `[x for x in xs if x < p]` is a loop.
                                    # Each trip takes one item from `xs`, so there are O(n) trips.
                                    # The body's cost is multiplied: O(n) trips × O(1) = O(n).
         8  O(n)                  hi = [x for x in xs if x > p]
                                    # `[x for x in xs if x > p]` is a loop.
                                    # Each trip takes one item from `xs`, so there are O(n) trips.
                                    # The body's cost is multiplied: O(n) trips × O(1) = O(n).
         9  T(n₁) + T(n₂) + O(1)  return ways(lo) + ways(hi)
                                    # `ways(lo)` is a recursive call: T(n₁).
                                    # `ways(hi)` is a recursive call: T(n₂).
                                  # The costliest way through the branches gives the recurrence
                                  # T(n) = T(n₁) + T(n₂) + O(n).
                                  # Each call's size is less than n, and n₁ + n₂ ≤ n.
                                  # The calls share out the input, so at worst there are O(n) of them in
                                  # all, and their work adds up. So T(n) = O(n^2).

    """
}

test "quick operations on large collections take one step" {
  source = """
    def sift(xs, seen: set, counts: dict, text):
        for x in xs:
            seen.discard(x)
            counts.setdefault(x, 0)
            text.startswith("a")
    """
  expect whole_report(source) == """
    sift: O(n)
      `xs` is a list of n small items. `seen` is a set of m small items. `counts` is a dict of k entries
      (from small items to small items). `text` is a string of p characters.

      line  cost
         2  O(n)  for x in xs:
                    # Each trip takes one item from `xs`, so there are O(n) trips.
         3  O(1)    seen.discard(x)
         4  O(1)    counts.setdefault(x, 0)
         5  O(1)    text.startswith("a")
                    # The body's cost is multiplied: O(n) trips × O(1) = O(n).

    """
}

test "a helper that starts at index 0 has a letter of its own" {
  source = """
    def total(xs):
        def go(i):
            if i >= len(xs):
                return 0
            return xs[i] + go(i + 1)
        return go(0)
    """
  expect whole_report(source) == """
    total: O(n)
      `xs` is a list of n small items.

      line  cost
         6  O(n)             return go(0)
                               # `go(0)` runs these lines:
                                 # It calls itself. Let T(m) be the cost of a call, where m is n - i.
         3  O(1)                 if i >= len(xs):
         4  O(1)                   return 0
         5  T(m - 1) + O(1)      return xs[i] + go(i + 1)
                                   # `go(i + 1)` is a recursive call: T(m - 1).
                                 # The lines add up to the recurrence T(m) = T(m - 1) + O(1).
                                 # The calls form one chain, at most O(m) long, and their work adds up.
                                 # So T(m) = O(m).
                                 # In the first call, m is O(n), so the total is O(n).
                               # So `go(0)` costs O(n).

    """
}

test "so does one that counts up to a number" {
  source = """
    def stairs(n):
        def ways(i):
            if i >= n:
                return 1
            return ways(i + 1) + ways(i + 2)
        return ways(0)
    """
  expect whole_report(source) == """
    stairs: O(1.619^n)
      `n` is a number, or another small value.

      line  cost
         6  O(1.619^n)                  return ways(0)
                                          # `ways(0)` runs these lines:
                                            # It calls itself. Let T(m) be the cost of a call, where m is
                                            # n - i.
         3  O(1)                            if i >= n:
         4  O(1)                              return 1
         5  T(m - 1) + T(m - 2) + O(1)      return ways(i + 1) + ways(i + 2)
                                              # `ways(i + 1)` is a recursive call: T(m - 1).
                                              # `ways(i + 2)` is a recursive call: T(m - 2).
                                            # The lines add up to the recurrence
                                            # T(m) = T(m - 1) + T(m - 2) + O(1).
                                            # Adding 1 to m multiplies the number of calls by up to 1.619.
                                            # So T(m) = O(1.619^m).
                                            # In the first call, m is O(n), so the total is O(1.619^n).
                                          # So `ways(0)` costs O(1.619^n).

    """
}

test "a helper keeps the input's letter if its size is defined without it" {
  source = """
    def total(xs):
        def go(lo, hi):
            if hi - lo <= 1:
                return 1
            mid = (lo + hi) // 2
            return go(lo, mid) + go(mid, hi)
        return go(0, len(xs))
    """
  expect whole_report(source) == """
    total: O(n)
      `xs` is a list of n small items.

      line  cost
         7  O(n)            return go(0, len(xs))
                              # `go(0, len(xs))` runs these lines:
                                # It calls itself. Let T(n) be the cost of a call, where n is hi - lo.
         3  O(1)                if hi - lo <= 1:
         4  O(1)                  return 1
         5  O(1)                mid = (lo + hi) // 2
         6  2T(n/2) + O(1)      return go(lo, mid) + go(mid, hi)
                                  # `go(lo, mid)` is a recursive call: T(n/2).
                                  # `go(mid, hi)` is a recursive call: T(n/2).
                                # The lines add up to the recurrence T(n) = 2T(n/2) + O(1).
                                # The calls go O(log n) levels deep, and each level does more work than
                                # the one above, so the O(n) calls at the bottom dominate. So
                                # T(n) = O(n).
                              # So `go(0, len(xs))` costs O(n).

    """
}

test "what a search looks for isn't put in order with its list's length" {
  source = """
    def find(xs, i, target):
        if i == len(xs):
            return -1
        if xs[i] == target:
            return i
        return find(xs, i + 1, target)
    """
  expect whole_report(source) == """
    find: O(n)
      `xs` is a list of n small items. `i`, `target` are numbers, or other small values. This bound
      assumes that n ≥ i and i ≥ 0.

      line  cost
                             # It calls itself. Let T(m) be the cost of a call, where m is n - i.
         2  O(1)             if i == len(xs):
         3  O(1)               return -1
         4  O(1)             if xs[i] == target:
         5  O(1)               return i
         6  T(m - 1) + O(1)  return find(xs, i + 1, target)
                               # `find(xs, i + 1, target)` is a recursive call: T(m - 1).
                             # The lines add up to the recurrence T(m) = T(m - 1) + O(1).
                             # The calls form one chain, at most O(m) long, and their work adds up. So
                             # T(m) = O(m).
                             # In the first call, m is O(n), so the total is O(n).

    """
}

test "a grid may be wide or tall" {
  source = """
    def paths(rows, cols, r, c):
        if r == rows or c == cols:
            return 1
        return paths(rows, cols, r + 1, c) + paths(rows, cols, r, c + 1)
    """
  expect whole_report(source) == """
    paths: O(2^rows * 2^cols)
      `rows`, `cols`, `r`, `c` are numbers, or other small values. This bound assumes that rows ≥ r and
      cols ≥ c and r ≥ 0 and c ≥ 0.

      line  cost
                              # It calls itself. Let T(n) be the cost of a call, where n is rows + cols
                              # - r - c.
         2  O(1)              if r == rows or c == cols:
         3  O(1)                return 1
         4  2T(n - 1) + O(1)  return paths(rows, cols, r + 1, c) + paths(rows, cols, r, c + 1)
                                # `paths(rows, cols, r + 1, c)` is a recursive call: T(n - 1).
                                # `paths(rows, cols, r, c + 1)` is a recursive call: T(n - 1).
                              # The lines add up to the recurrence T(n) = 2T(n - 1) + O(1).
                              # Adding 1 to n multiplies the number of calls by up to 2. So
                              # T(n) = O(2^n).
                              # In the first call, n is O(rows + cols), so the total is
                              # O(2^rows * 2^cols).

    """
}

test "a loop's two indexes needn't be in order" {
  source = """
    def advance(a, b, i, j):
        while i != len(a) and j != len(b):
            if a[i] < b[j]:
                i += 1
            else:
                j += 1
        return i
    """
  expect whole_report(source) == """
    advance: O(n + m)
      `a` is a list of n small items. `b` is a list of m small items. `i`, `j` are numbers, or other
      small values. This bound assumes that n ≥ i and m ≥ j and i ≥ 0 and j ≥ 0.

      line  cost
         2  O(n + m)  while i != len(a) and j != len(b):
                        # `i + j` goes up by at least 1 on each trip, and can only go O(n + m) before
                        # the loop ends, so there are O(n + m) trips.
         3  O(1)        if a[i] < b[j]:
         4  O(1)          i += 1
                          # Otherwise:
         6  O(1)          j += 1
                        # The body's cost is multiplied: O(n + m) trips × O(1) = O(n + m).
         7  O(1)      return i

    """
}

test "a chain of orders is assumed if each link is needed" {
  source = """
    def advance(xs, lo, mid, hi):
        i, j = lo, mid
        while i != mid and j != hi:
            if xs[i] < xs[j]:
                i += 1
            else:
                j += 1
        return i
    """
  expect whole_report(source) == """
    advance: O(hi)
      `xs` is a list of n small items. `lo`, `mid`, `hi` are numbers, or other small values. This bound
      assumes that mid ≥ lo and hi ≥ mid and lo ≥ 0.

      line  cost
         2  O(1)   i, j = lo, mid
         3  O(hi)  while i != mid and j != hi:
                     # `i + j` goes up by at least 1 on each trip, and can only go O(hi) before the loop
                     # ends, so there are O(hi) trips.
         4  O(1)     if xs[i] < xs[j]:
         5  O(1)       i += 1
                       # Otherwise:
         7  O(1)       j += 1
                     # The body's cost is multiplied: O(hi) trips × O(1) = O(hi).
         8  O(1)   return i

    """
}
