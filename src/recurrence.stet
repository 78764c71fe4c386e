// Solves the standard kinds of recurrence, and says how.
import big
import ./growth { Growth, Pace, Symbol, unit }

pub type Positive = Int where it >= 1

// How the size of a recursive call compares with n, the size of its caller.
pub type Shrink = less_by(Positive) | fraction(numerator: Positive, denominator: Positive)

// How many times a call is made: a fixed number, or n plus a number.
pub type Count = fixed(Positive) | size_plus(growth.Natural)

spec fn Count.at(self, n: Int) -> Int {
  match self {
    :fixed(times) => times
    :size_plus(more) => n + more
  }
}

spec fn product_at(counts: [Count], n: Int) -> Int {
  last = counts.last() else return 1
  product_at(counts[..counts.size - 1], n) * last.at(n)
}

// How many times a call is made inside loops of these lengths. It's none if that isn't a Count.
pub fn nested_count(loops: [Count]) -> Count? {
  claim if succeeds {
    if result is some(count) {
      every n: Int { count.at(n) == product_at(loops, n) }
    }
  }

  claim if succeeds {
    if loops.size == 1 or loops.all(trips => trips is :fixed(_)) { result is not none }
  }

  var count: Count = :fixed(1)
  for at, trips in loops {
    invariant every n: Int { count.at(n) == product_at(loops[..at], n) }

    count = match (count, trips) {
      (:fixed(so_far), :fixed(times)) =>
        :fixed(u32.of(so_far.checked_mul(times) else -1) else fail growth.TooSteep {})
      (:fixed(1), :size_plus(_)) => trips
      else => return none
    }
  }

  count
}

// A call with a subscript is written with a size of its own, as in T(n₁).
pub data Subproblem { count: Count, shrink: Shrink, subscript: Positive? = none }

// T(size) is the sum of the calls and the work. Every call is smaller than its caller.
pub data Recurrence {
  size: Symbol,
  calls: List<Subproblem>,
  work: Growth,
  is_partition: Bool = false,  // The calls' sizes add up to at most their caller's plus a constant.
} where not calls.is_empty()

// `uses_partition` means that it only holds because the calls share out the input.
pub data Solution { total: Growth, reason: Text, uses_partition: Bool }

// Stands for `count` calls whose size is numerator / denominator of their caller's.
data Share { count: Positive, numerator: Positive, denominator: Positive }

type Balance = shrinking | level | growing

type Method =
  | chain
  | divided(shares: List<Share>, exponent: growth.Natural)
  | partition
  | branching(base: growth.Base)
  | factorial(Pace)

// Calls that subtract more than this are solved as if they subtracted this, which keeps powers
// small.
const max_step = 1000

fn power(base: Int, exponent: Int) -> big.Integer { big.Integer.from_int(base).pow(exponent) }

// Whether the sum of count * share^exponent is exactly 1. It may miss a tie between unlike shares,
// which only raises the bound by a thousandth.
fn is_level(shares: [Share], exponent: growth.Natural) -> Bool {
  first = shares[0]
  if shares.all(
    share => share.numerator * first.denominator == first.numerator * share.denominator
  ) {
    calls = power(shares.sum(share => share.count), unit)
    return calls.mul(power(first.numerator, exponent)) == power(first.denominator, exponent)
  }

  if exponent % unit != 0 { return false }
  var sum = big.Integer.from_int(0), whole = big.Integer.from_int(1)
  for share in shares {
    below = power(share.denominator, exponent / unit)
    sum = sum.mul(below)
      .add(whole.mul(power(share.numerator, exponent / unit)).mul_int(share.count))
    whole = whole.mul(below)
  }

  sum == whole
}

// How the work changes from one level of calls to the next, if each call does n^exponent.
fn balance(shares: [Share], exponent: growth.Natural) -> Balance {
  var ratio = 0.0
  for share in shares {
    fraction = F64(share.numerator) / F64(share.denominator)
    ratio += F64(share.count) * fraction.pow(F64(exponent) / F64(unit))
  }

  // Floats only decide when the answer is far beyond their rounding errors.
  if ratio < 1.0 - 1e-9 { return :shrinking }
  if ratio < 1.0 + 1e-9 and is_level(shares, exponent) { :level } else { :growing }
}

// Returns the least number from 0 up that's large enough.
fn least(is_enough: fn(Int) -> Bool) -> Int {
  var high = 1
  while not is_enough(high) { high = high.checked_mul(2) else fail growth.TooSteep {} }
  high.partition_point(n => not is_enough(n))
}

// Whether base^n is at least the sum of count * base^(n - step).
fn outgrows(base: Int, steps: [(Positive, Positive)]) -> Bool {
  longest = steps.map(call => call.1).max() else return true
  var sum = big.Integer.from_int(0)
  for (count, step) in steps {
    sum = sum.add(power(unit, step).mul(power(base, longest - step)).mul_int(count))
  }

  sum.compare(power(base, longest)) <= 0
}

fn Recurrence.method(self) -> Method {
  var shares = List<Share>(), steps = List<(Positive, Positive)>(), loops = 0, extra = 0
  for call in @calls {
    match call.count {
      :size_plus(more) => {
        loops += 1
        extra += more
      }
      :fixed(count) => {
        extra += count
        match call.shrink {
          :less_by(step) => steps.push((count, min(step, max_step)))
          :fraction(numerator, denominator) => {
            shares.push(Share { count, numerator, denominator })
            steps.push((count, 1))
          }
        }
      }
    }
  }

  if loops > 0 {
    degree = extra.checked_mul(unit) else fail growth.TooSteep {}
    return :factorial(Pace { factorials: 1, base: loops * unit, degree })
  }

  if shares.size == @calls.size {
    return :divided(shares, least(exponent => balance(shares, exponent) != :growing))
  }

  if extra == 1 { return :chain }
  if @is_partition { return :partition }
  :branching(unit + least(above => outgrows(unit + above, steps)))
}

// Returns how the total grows with n, when the work of one call grows at the pace `work`.
fn Method.total(self, work: Pace) -> Pace {
  linear = Pace { degree: unit }
  match self {
    :chain => if work.is_exponential() { work } else { work.times(linear) }
    :partition => work.times(linear)
    :divided(shares, exponent) => if work.is_exponential() {
      work
    } else {
      match balance(shares, work.degree) {
        :shrinking => work
        :level => work.times(Pace { logs: 1 })
        :growing => Pace { degree: exponent }
      }
    }
    :branching(base) => if work.factorials == 0 and work.base < base {
      Pace { base }
    } else {
      work.times(linear)
    }
    :factorial(calls) => if work.factorials == 0 { calls } else { calls.times(work) }
  }
}

fn Method.reason(self, size: Str, work: Pace) -> Text {
  match self {
    :chain => "The calls form one chain, at most O({size}) long, and their work adds up"
    :partition => "The calls share out the input, so at worst there are O({size}) of them in all, and their work adds up"
    :divided(shares, exponent) => {
      levels = "The calls go O(log {size}) levels deep"
      match if work.is_exponential() { Balance.shrinking } else { balance(shares, work.degree) } {
        :shrinking => "{levels}, and each level does a fraction of the work of the one above, so the top call dominates"
        :level => "{levels}, and no level does more work than the top call, so the two multiply"
        :growing => {
          calls = Growth.of(0, Pace { degree: exponent }).text(_ => size)
          "{levels}, and each level does more work than the one above, so the {calls} calls at the bottom dominate"
        }
      }
    }
    :branching(base) =>
      "Adding 1 to {size} multiplies the number of calls by up to {growth.decimal_text(base)}"
    :factorial(_) => "Each call makes about {size} more, each of which makes one fewer, and so on, and those counts multiply"
  }
}

pub fn Recurrence.solve(self, size_name: Str) -> Solution {
  method = @method()
  var total = Growth.of(@size, method.total(Pace {})), steepest = Pace {}
  for term in @work.terms {
    pace = term.pace(@size)
    if steepest.is_at_most(pace) { steepest = pace }
    total = total.plus(Growth.of(@size, method.total(pace)).times(term.without(@size).growth()))
  }

  Solution {
    total,
    reason: method.reason(size_name, steepest),
    uses_partition: method is :partition,
  }
}

const subscript_digits: List<Text> = ["₀", "₁", "₂", "₃", "₄", "₅", "₆", "₇", "₈", "₉"]

// Writes the call's size, given the name of its caller's.
pub fn Subproblem.size_text(self, size: Str) -> Text {
  if @subscript is some(number) {
    return size + "{number}".bytes.map(digit => subscript_digits[digit - '0']).join("")
  }

  match @shrink {
    :less_by(step) => "{size} - {step}"
    :fraction(1, denominator) => "{size}/{denominator}"
    :fraction(numerator, denominator) => "{numerator}{size}/{denominator}"
  }
}

// Writes it as in T(n) = 2T(n/2) + O(n).
pub fn Recurrence.text(self, name_of: fn(Symbol) -> Text) -> Text {
  size = name_of(@size)
  var counts = Map<Text, Int>(), parts = List<Text>()
  for call in @calls {
    match call.count {
      :fixed(count) => counts.get_or_insert(call.size_text(size), 0) += count
      :size_plus(0) => parts.push("{size} * T({call.size_text(size)})")
      :size_plus(more) => parts.push("({size} + {more}) * T({call.size_text(size)})")
    }
  }

  for smaller, count in counts {
    parts.push("{if count == 1 { "" } else { "{count}" }}T({smaller})")
  }

  "T({size}) = {parts.join(" + ")} + {@work.text(name_of)}"
}

// Says what's known of the sizes of calls that share out the input. Together they may be `overlap`
// more than their caller's.
pub fn Recurrence.partition_text(self, size: Str, overlap: growth.Natural) -> Text {
  sum = @calls.map(call => call.size_text(size)).join(" + ")
  extra = if overlap == 0 { "" } else { " + {overlap}" }
  "Each call's size is less than {size}, and {sum} ≤ {size}{extra}"
}
