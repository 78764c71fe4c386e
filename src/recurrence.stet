// Solves the standard kinds of recurrence, and says how.
part textbook

import big
import ./growth { Growth, Natural, Pace, Symbol, Term, unit }

pub type Positive = Int where it >= 1

// How the size of a recursive call compares with n, the size of its caller.
pub type Shrink = less_by(Positive) | fraction(numerator: Positive, denominator: Positive)

// How many times a call is made: a fixed number, or n plus a number.
pub type Count = fixed(Positive) | size_plus(Natural)

spec fn Count.at(self, n: Int) -> Int {
  match self {
    :fixed(times) => times
    :size_plus(more) => n + more
  }
}

spec fn product_at(counts: [Count], n: Int) -> Int {
  last = counts.last() else return 1
  product_at(counts[..counts.size - 1], n) * last.at(n)
}

// How many times a call is made inside loops of these lengths. It's none if that isn't a Count.
pub fn nested_count(loops: [Count]) -> Count? {
  claim if succeeds {
    if result is some(count) {
      every n: Int { count.at(n) == product_at(loops, n) }
    }
  }

  claim if succeeds {
    if loops.size == 1 or loops.all(trips => trips is :fixed(_)) { result is not none }
  }

  var count: Count = :fixed(1)
  for trips in loops {
    count = match (count, trips) {
      (:fixed(so_far), :fixed(times)) =>
        :fixed(u32.of(so_far.checked_mul(times) else -1) else fail growth.TooSteep {})
      (:fixed(1), :size_plus(_)) => trips
      else => return none
    }
  }

  count
}

// A call with a subscript is written with a size of its own, as in T(n₁).
pub data Subproblem { count: Count, shrink: Shrink, subscript: Positive? = none }
  where not (shrink is :fraction(numerator, denominator) and numerator >= denominator)

// T(size) is the sum of the calls and the work.
pub data Recurrence {
  size: Symbol,
  calls: List<Subproblem>,
  work: Growth,
  is_partition: Bool = false,  // The calls' sizes add up to at most their caller's plus a constant.
} where not calls.is_empty()

// `uses_partition` means that it only holds because the calls share out the input.
pub data Solution { total: Growth, reason: Text, uses_partition: Bool }

// Stands for `count` calls whose size is numerator / denominator of their caller's.
data Share { count: Positive, numerator: Positive, denominator: Positive }

// How the work changes from one level of calls to the next.
type Balance = shrinking | level | growing

// In `divided`, the exponent is the least for which work of n^exponent isn't growing. In
// `factorial`, each call makes at most loops * n + extra more.
type Method =
  | chain
  | divided(exponent: Natural, is_level: Bool)
  | partition
  | branching(base: growth.Base)
  | factorial(loops: Positive, extra: Natural)

// Calls that subtract more than this are solved as if they subtracted this, which keeps powers
// small.
const max_step = 1000

fn power(base: Int, exponent: Size) -> big.Integer {
  claim result.value() == base.power(exponent)

  proof same_power(base, exponent)
  big.Integer.from_int(base).pow(exponent)
}

// Returns the least number from 0 up that's large enough.
inline fn least(is_enough: fn(Int) -> Bool) -> Natural {
  claim if succeeds {
    is_enough(result) and (result == 0 or not is_enough(result - 1))
  }

  var high = 1
  while not is_enough(high) { high = high.checked_mul(2) else fail growth.TooSteep {} }
  high.partition_point(n => not is_enough(n))
}

// The balance of calls that are all the same size, if each does n^exponent.
fn Share.balance(self, exponent: Natural) -> Balance {
  claim (result is :level) == (@excess(exponent) == 0)
  claim (result is :growing) == (@excess(exponent) > 0)

  below = power(@count, unit).mul(power(@numerator, exponent))
  match below.compare(power(@denominator, exponent)) {
    -1 => :shrinking
    0 => :level
    else => :growing
  }
}

// Whether the sum of count * share^exponent is exactly 1. It misses a tie at an exponent that isn't
// whole, which only raises the bound by a thousandth.
fn is_level(shares: [Share], exponent: Natural) -> Bool {
  if exponent % unit != 0 { return false }
  var sum = big.Integer.from_int(0), whole = big.Integer.from_int(1)
  for share in shares {
    below = power(share.denominator, exponent / unit)
    sum = sum.mul(below)
      .add(whole.mul(power(share.numerator, exponent / unit)).mul_int(share.count))
    whole = whole.mul(below)
  }

  sum == whole
}

// The balance of calls of unlike sizes, if each does n^exponent.
fn mixed_balance(shares: [Share], exponent: Natural) -> Balance {
  var ratio = 0.0
  for share in shares {
    fraction = F64(share.numerator) / F64(share.denominator)
    ratio += F64(share.count) * fraction.pow(F64(exponent) / F64(unit))
  }

  // Floats only decide when the answer is far beyond their rounding errors.
  if ratio < 1.0 - 1e-9 { return :shrinking }
  if ratio < 1.0 + 1e-9 and is_level(shares, exponent) { :level } else { :growing }
}

// The part of the count that doesn't depend on n.
fn Count.constant(self) -> Natural {
  match self {
    :fixed(times) => times
    :size_plus(more) => more
  }
}

// A call on a fraction of n is at least 1 smaller.
fn Subproblem.step(self) -> Positive {
  if @shrink is :less_by(step) { min(step, max_step) } else { 1 }
}

fn Subproblem.share(self) -> Share? {
  (:fixed(count), :fraction(numerator, denominator)) = (@count, @shrink) else return none
  Share { count, numerator, denominator }
}

// Whether base^n is at least the sum of count * base^(n - step).
fn Recurrence.is_outgrown_by(self, base: Int) -> Bool {
  claim result == @is_within(base)

  longest = @longest_step()
  var sum = big.Integer.from_int(0)
  for at, call in @calls {
    invariant sum.value() == @calls[..at].sum(done => done.branches(base, longest))

    below = power(unit, call.step()).mul(power(base, longest - call.step()))
    sum = sum.add(below.mul_int(call.count.constant()))
  }

  sum.compare(power(base, longest)) <= 0
}

fn Recurrence.longest_step(self) -> Positive {
  claim every call in @calls { call.step() <= result }

  @calls.map(call => call.step()).max() else panic("there are calls")
}

fn Recurrence.method(self) -> Method {
  claim if succeeds { @is_solved_by(result) }

  loops = @calls.count(call => call.count is :size_plus(_))
  count = @calls.sum(call => call.count.constant())
  if loops > 0 { return :factorial(loops, count) }

  if @calls[0].share() is some(first) and @calls.all(call => call.shrink == @calls[0].shrink) {
    share = Share { ..first, count }
    exponent = least(degree => share.balance(degree) != :growing)
    return :divided(exponent, share.balance(exponent) is :level)
  }

  if @calls.all(call => call.shrink is :fraction(_, _)) {
    shares = @calls.filter_map(call => call.share())
    exponent = least(degree => mixed_balance(shares, degree) != :growing)
    return :divided(exponent, mixed_balance(shares, exponent) is :level)
  }

  if count == 1 { return :chain }
  if @is_partition { return :partition }
  :branching(unit + least(above => @is_outgrown_by(unit + above)))
}

fn balance(work: Pace, exponent: Natural, is_level: Bool) -> Balance {
  if work.is_exponential() { return :shrinking }
  if work.degree < exponent { return :growing }
  if work.degree == exponent and is_level { :level } else { :shrinking }
}

// Returns how the total grows with n, when the work of one call grows at the pace `work`.
fn Method.total(self, work: Pace) -> Pace {
  linear = Pace { degree: unit }
  match self {
    :chain => if work.is_exponential() { work } else { work.times(linear) }
    :partition => work.times(linear)
    :divided(exponent, is_level) => match balance(work, exponent, is_level) {
      :shrinking => work
      :level => work.times(Pace { logs: 1 })
      :growing => Pace { degree: exponent }
    }
    :branching(base) => if work.factorials == 0 and work.base < base {
      Pace { base }
    } else {
      work.times(linear)
    }
    :factorial(loops, extra) => {
      degree = extra.checked_mul(unit) else fail growth.TooSteep {}
      calls = Pace { factorials: 1, base: loops * unit, degree }
      if work.factorials == 0 { calls } else { calls.times(work) }
    }
  }
}

fn Method.reason(self, size: Str, work: Pace) -> Text {
  match self {
    :chain => "The calls form one chain, at most O({size}) long, and their work adds up"
    :partition => "The calls share out the input, so at worst there are O({size}) of them in all, and their work adds up"
    :divided(exponent, is_level) => {
      levels = "The calls go O(log {size}) levels deep"
      match balance(work, exponent, is_level) {
        :shrinking => "{levels}, and each level does a fraction of the work of the one above, so the top call dominates"
        :level => "{levels}, and no level does more work than the top call, so the two multiply"
        :growing => {
          calls = Growth.of(0, Pace { degree: exponent }).text(_ => size)
          "{levels}, and each level does more work than the one above, so the {calls} calls at the bottom dominate"
        }
      }
    }
    :branching(base) =>
      "Adding 1 to {size} multiplies the number of calls by up to {growth.decimal_text(base)}"
    :factorial(_, _) => "Each call makes about {size} more, each of which makes one fewer, and so on, and those counts multiply"
  }
}

// Returns what one term of the work adds up to over all of the calls.
fn Recurrence.total(self, method: Method, work: Term) -> Term {
  proved require @is_solved_by(method)
  claim if succeeds { @adds_up_to(work, result) }
  claim if succeeds { work.is_at_most(result) }

  // Two calls that each take most of the input are never shown as a polynomial.
  claim if succeeds and @fixed_count() >= 2 and not @divides() and not @is_partition {
    result.pace(@size).is_exponential()
  }

  proof one_is_too_small(self)
  pace = work.pace(@size)
  total = method.total(pace)
  prove @has_solution(pace, total) by { one_exponent_decides(self, method, pace.degree) }
  work.with_pace(@size, total)
}

pub fn Recurrence.solve(self, size_name: Str) -> Solution {
  // Each term of the work gets the textbook's solution.
  claim if succeeds {
    every work in @work.terms { @is_accounted_for(work, result.total) }
  }

  // Nothing else is in it.
  claim if succeeds {
    every total in result.total.terms {
      @adds_up_to(Term {}, total) or any work in @work.terms { @adds_up_to(work, total) }
    }
  }

  // A recursion never costs less than its first call.
  claim if succeeds { @work.is_at_most(result.total) }

  method = @method()
  var total = @total(method, Term {}).growth(), steepest = Pace {}
  for at, term in @work.terms {
    invariant every done in @work.terms[..at] { @is_accounted_for(done, total) }
    invariant every done in @work.terms[..at] { total.covers(done) }

    pace = term.pace(@size)
    if steepest.is_at_most(pace) { steepest = pace }
    spec before = total
    sum = @total(method, term)
    total = total.plus(sum.growth())
    prove total.covers(sum) and @is_accounted_for(term, total)
    prove every done in @work.terms[..at] { @is_accounted_for(done, total) } by {
      stays_accounted_for(self, done, before, total)
    }
  }

  Solution {
    total,
    reason: method.reason(size_name, steepest),
    uses_partition: method is :partition,
  }
}

const subscript_digits: List<Text> = ["₀", "₁", "₂", "₃", "₄", "₅", "₆", "₇", "₈", "₉"]

// Writes the call's size, given the name of its caller's.
pub fn Subproblem.size_text(self, size: Str) -> Text {
  if @subscript is some(number) {
    return size + "{number}".bytes.map(digit => subscript_digits[digit - '0']).join("")
  }

  match @shrink {
    :less_by(step) => "{size} - {step}"
    :fraction(1, denominator) => "{size}/{denominator}"
    :fraction(numerator, denominator) => "{numerator}{size}/{denominator}"
  }
}

// Writes it as in T(n) = 2T(n/2) + O(n).
pub fn Recurrence.text(self, name_of: fn(Symbol) -> Text) -> Text {
  size = name_of(@size)
  var counts = Map<Text, Int>(), parts = List<Text>()
  for call in @calls {
    match call.count {
      :fixed(count) => counts.get_or_insert(call.size_text(size), 0) += count
      :size_plus(0) => parts.push("{size} * T({call.size_text(size)})")
      :size_plus(more) => parts.push("({size} + {more}) * T({call.size_text(size)})")
    }
  }

  for smaller, count in counts {
    parts.push("{if count == 1 { "" } else { "{count}" }}T({smaller})")
  }

  "T({size}) = {parts.join(" + ")} + {@work.text(name_of)}"
}

// Says what's known of the sizes of calls that share out the input. Together they may be `overlap`
// more than their caller's.
pub fn Recurrence.partition_text(self, size: Str, overlap: Natural) -> Text {
  sum = @calls.map(call => call.size_text(size)).join(" + ")
  extra = if overlap == 0 { "" } else { " + {overlap}" }
  "Each call's size is less than {size}, and {sum} ≤ {size}{extra}"
}
