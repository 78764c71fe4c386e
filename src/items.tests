import ./helpers { all_reports, bound, cached, explained }

test "a number can drop by an item that's assumed to be at least 1" {
  source = """
    from functools import cache

    def knapsack(weights, values, cap):
        @cache
        def best(i, room):
            if i == len(weights):
                return 0
            skip = best(i + 1, room)
            if weights[i] > room:
                return skip
            return max(skip, values[i] + best(i + 1, room - weights[i]))
        return best(0, cap)

    def change(coins, amount):
        @cache
        def fewest(left):
            if left == 0:
                return 0
            least = amount + 1
            for c in coins:
                if c <= left:
                    least = min(least, 1 + fewest(left - c))
            return least
        return fewest(amount)
    """
  expect all_reports(source) == """
    knapsack: O(n * cap)
      `weights` is a list of n small items. `values` is a list of m small items. `cap` is a number, or
      another small value. This bound assumes that every item of `weights` is at least 1.

      line  cost
        12  O(n * cap)  return best(0, cap)
                          # `best(0, cap)` runs these lines:
                            # It calls itself, but `@cache` keeps its answers, so each different call is
                            # worked out once.
         6  O(1)            if i == len(weights):
         7  O(1)              return 0
         8  O(1)            skip = best(i + 1, room)
                              # `best(i + 1, room)` is looked up, or counted as a call of its own: O(1).
         9  O(1)            if weights[i] > room:
        10  O(1)              return skip
        11  O(1)            return max(skip, values[i] + best(i + 1, room - weights[i]))
                              # `best(i + 1, room - weights[i])` is looked up, or counted as a call of
                              # its own: O(1).
                            # `i` takes O(n) values.
                            # `room` takes O(cap) values.
                            # The total is O(n * cap) different calls × O(1) = O(n * cap).
                            # Without these savings, the bound would be O(2^n).
                          # So `best(0, cap)` costs O(n * cap).

    change: O(n * amount)
      `coins` is a list of n small items. `amount` is a number, or another small value. This bound
      assumes that every item of `coins` is at least 1.

      line  cost
        24  O(n * amount)  return fewest(amount)
                             # `fewest(amount)` runs these lines:
                               # It calls itself, but `@cache` keeps its answers, so each different call
                               # is worked out once.
        17  O(1)               if left == 0:
        18  O(1)                 return 0
        19  O(1)               least = amount + 1
        20  O(n)               for c in coins:
                                 # Each trip takes one item from `coins`, so there are O(n) trips.
        21  O(1)                 if c <= left:
        22  O(1)                   least = min(least, 1 + fewest(left - c))
                                     # `fewest(left - c)` is looked up, or counted as a call of its own:
                                     # O(1).
                                 # The body's cost is multiplied: O(n) trips × O(1) = O(n).
        23  O(1)               return least
                               # `left` takes O(amount) values.
                               # The total is O(amount) different calls × O(n) = O(n * amount).
                             # So `fewest(amount)` costs O(n * amount).

    """
}

// Returns a function that makes change. `before` is on line 2, and `body` begins on line 6.
fn change(body: Str, before: Str = "pass", coins: Str = "coins") -> Text {
  cached("""
    def f({coins}, amount):
      {before}
      @cache
      def go(left):
        if left == 0: return 1
        {body}
      return go(amount)
    """)
}

const guarded = "return sum(go(left - c) for c in coins if c <= left)"
const assumption = "every item of `coins` is at least 1."

test "the stop may come before the call or in a base case" {
  body = each(
    guarded,
    "return sum(go(left - c) for c in coins if left - c >= 0)",
    "return sum(go(left - coins[i]) for i in range(len(coins)) if coins[i] <= left)",
    "return sum(go(max(left - c, 0)) for c in coins if left > 0)",
    "if left < 0: return 0\n    return sum(go(left - c) for c in coins)",
    "for c in coins:\n      if c <= 0: continue\n      rest = left - c\n      if rest >= 0: go(rest)",
  )
  text = explained(change(body))
  expect text.starts_with("f: O(n * amount)") and text.contains(assumption)
  expect not text.contains("can't be reached")
}

test "a number that isn't stopped, or that rises, has no limit" {
  body = each(
    "return sum(go(left - c) for c in coins)",
    "return sum(go(left + c) for c in coins if left < 99)",
    "return sum(go(left - coins[i]) for i in range(len(coins)) if coins[i - 1] <= left)",
    "if coins[0] > left: return 0\n    coins.reverse()\n    return go(left - coins[0])",
  )
  expect bound(change(body)).starts_with("unknown")
}

test "the list can be reordered, but anything that's put in it may be 0" {
  expect bound(change(guarded, "coins = sorted(coins)")) == "O(n log n + n * amount)"
  before = each(
    "coins.append(0)",
    "coins = coins + [0]",
    "coins[0] -= 1",
    "coins = [c if c % 2 else 0 for c in coins]",
    "coins = [c + c for c in coins]",
  )
  expect bound(change(guarded, before)) == "unknown at line 6"
  expect bound(change(guarded, coins: "coins: list[float]")) == "unknown at line 6"
}

test "only a counted memo gets the assumption" {
  expect bound(change(guarded).replace("@cache", each("", "@lru_cache"))) == "unknown at line 6"
  text = explained(cached("""
    @cache
    def f(coins, i, left):
      if i <= 0 or coins[i] > left: return 0
      return f(coins, i - 1, left - coins[i])
    """))
  expect text.contains("The memo doesn't lower this bound.") and not text.contains("every item")
}

test "it's only made of the lists that need it, and is printed with the other assumptions" {
  text = explained("""
    def f(coins, fees, i, left, memo):
      if i == len(coins): return 0
      if (i, left) not in memo:
        best = f(coins, fees, i + 1, left, memo)
        if coins[i] <= left: best = max(best, f(coins, fees, i, left - coins[i], memo) - fees[i])
        memo[i, left] = best
      return memo[i, left]
    """)
  expect text.starts_with("f: O(n * left)")
  expect text.contains("This bound assumes that n ≥ i and i ≥ 0 and {assumption}")
}

// The calls below 0 could all be different, so the decorator saves them nothing.
test "a base case that's overshot is paid for on every call" {
  body = "return sum(go(left - c) for c in coins)"
  expect bound(change("if left < 0: return sum(coins)\n    {body}")) == "O(n^2 * amount)"
  expect bound(change("if left < 0: return 0\n    {body}").replace("return 1", "return sum(coins)"))
    == "O(n * amount)"
}
