// The standard solutions, stated in exact arithmetic for the solver's claims. That they're true of
// their recurrences is taken from the textbook, and tested.
part of recurrence

// Has the sign of count * (numerator / denominator)^(degree / 1000) - 1. So it's positive if work
// of that degree grows from one level of calls to the next.
spec fn excess(count: Int, numerator: Int, denominator: Int, degree: Int) -> Int {
  count.power(unit) * numerator.power(degree) - denominator.power(degree)
}

spec fn Share.excess(self, degree: Int) -> Int { excess(@count, @numerator, @denominator, degree) }

spec fn Recurrence.loop_count(self) -> Int { @calls.count(call => call.count is :size_plus(_)) }

spec fn Recurrence.fixed_count(self) -> Int { @calls.sum(call => call.count.at(0)) }

spec fn Recurrence.divides(self) -> Bool {
  every call in @calls { call.shrink is :fraction(_, _) }
}

spec fn Recurrence.is_even(self) -> Bool {
  every call in @calls { call.shrink == @calls[0].shrink }
}

// This is count * base^(n - step), for a base in thousandths, and multiplied by 1000^n.
spec fn Subproblem.branches(self, base: Int, n: Int) -> Int {
  step = if @shrink is :less_by(amount) { min(amount, max_step) } else { 1 }
  Int(unit).power(step) * base.power(n - step) * @count.at(0)
}

// Whether base^n is enough to pay for the calls, if each of those costs base^(its own size).
spec fn Recurrence.is_within(self, base: Int) -> Bool {
  n = @longest_step()
  @calls.sum(call => call.branches(base, n)) <= base.power(n)
}

spec fn Recurrence.is_least_base(self, base: Int) -> Bool {
  @is_within(base) and (base == unit or not @is_within(base - 1))
}

// Whether `total` is `work` times n^degree (log n)^logs.
spec fn is_raised(total: Pace, work: Pace, degree: Int, logs: Int) -> Bool {
  total.factorials == work.factorials
    and total.base == work.base
    and total.degree == work.degree + degree
    and total.logs == work.logs + logs
}

// The master theorem, for T(n) = count * T(n * numerator / denominator) + work.
spec fn is_master_solution(
  count: Int,
  numerator: Int,
  denominator: Int,
  work: Pace,
  total: Pace,
) -> Bool {
  at_work = excess(count, numerator, denominator, work.degree)
  if at_work < 0 { return total == work }
  if at_work == 0 { return is_raised(total, work, 0, 1) }
  total == Pace { degree: total.degree }
    and excess(count, numerator, denominator, total.degree) <= 0
    and excess(count, numerator, denominator, total.degree - 1) > 0
}

// Whether T(n) grows at the pace `total`, if the work of a call grows at the pace `work`.
spec fn Recurrence.has_solution(self, work: Pace, total: Pace) -> Bool {
  opaque
  is_polynomial = work.factorials == 0 and work.base == unit

  // T(n) = (a * n + b) * T(n - 1) + work is at most a^n * n^b * n!, unless the work is factorial.
  if @loop_count() > 0 {
    factor = if work.factorials == 0 { Pace {} } else { work }
    return total.factorials == factor.factorials + 1
      and total.base == factor.base * @loop_count()
      and total.degree == factor.degree + @fixed_count() * unit
      and total.logs == factor.logs
  }

  if @calls[0].shrink is :fraction(numerator, denominator) and @divides() {
    if not is_polynomial { return total == work }

    // With unlike fractions it's decided by floats, and this only says that it's a polynomial.
    if not @is_even() { return total.factorials == 0 and total.base == unit }
    return is_master_solution(@fixed_count(), numerator, denominator, work, total)
  }

  // There are O(n) calls in a chain or a partition. Along a chain, exponential work is geometric.
  if @fixed_count() == 1 {
    return is_raised(total, work, if is_polynomial { unit } else { 0 }, 0)
  }

  if @is_partition { return is_raised(total, work, unit, 0) }

  any base: growth.Base {
    @is_least_base(base)
      and if work.factorials == 0 and work.base < base {
        total == Pace { base }
      } else {
        is_raised(total, work, unit, 0)
      }
  }
}

// The same for a whole term, whose other quantities are the same in every call.
pub spec fn Recurrence.adds_up_to(self, work: Term, total: Term) -> Bool {
  @has_solution(work.pace(@size), total.pace(@size))
    and every other: Symbol { other == @size or total.pace(other) == work.pace(other) }
}

pub spec fn Recurrence.is_accounted_for(self, work: Term, bound: Growth) -> Bool {
  any total: Term { @adds_up_to(work, total) and bound.covers(total) }
}

spec fn Recurrence.is_solved_by(self, method: Method) -> Bool {
  if @loop_count() > 0 {
    return method is :factorial(loops, extra) and loops == @loop_count() and extra == @fixed_count()
  }

  if @calls[0].shrink is :fraction(numerator, denominator) and @divides() {
    :divided(exponent, is_level) = method else return false
    at_exponent = excess(@fixed_count(), numerator, denominator, exponent)
    return not @is_even()
      or (at_exponent <= 0
        and is_level == (at_exponent == 0)
        and (exponent == 0 or excess(@fixed_count(), numerator, denominator, exponent - 1) > 0))
  }

  if @fixed_count() == 1 { return method is :chain }
  if @is_partition { return method is :partition }
  method is :branching(base) and @is_least_base(base)
}

// Once the work stops growing from level to level, any steeper work shrinks.
proof fn excess_falls(count: Int, numerator: Int, denominator: Int, low: Int, high: Int) {
  require 1 <= numerator < denominator,
    0 <= low < high,
    excess(count, numerator, denominator, low) <= 0
  claim excess(count, numerator, denominator, high) < 0

  if high > low + 1 { excess_falls(count, numerator, denominator, low, high - 1) }
  prove count.power(unit) * numerator.power(high - 1) * numerator
    <= denominator.power(high - 1) * numerator
}

// So comparing a degree with the method's exponent says which case of the master theorem it's in.
proof fn one_exponent_decides(recurrence: Recurrence, method: Method, degree: Natural) {
  require recurrence.is_solved_by(method)
  claim if method is :divided(exponent, _)
      and recurrence.is_even()
      and recurrence.calls[0].shrink is :fraction(p, q) {
    at_degree = excess(recurrence.fixed_count(), p, q, degree)
    (degree <= exponent or at_degree < 0) and (degree >= exponent or at_degree > 0)
  }

  :divided(exponent, _) = method else return
  :fraction(p, q) = recurrence.calls[0].shrink else return
  if not recurrence.is_even() { return }
  count = recurrence.fixed_count()
  if degree > exponent { excess_falls(count, p, q, exponent, degree) }
  if degree < exponent - 1 and excess(count, p, q, degree) <= 0 {
    excess_falls(count, p, q, degree, exponent - 1)
  }
}

proof fn stays_accounted_for(recurrence: Recurrence, work: Term, low: Growth, high: Growth) {
  require recurrence.is_accounted_for(work, low), low.is_at_most(high)
  claim recurrence.is_accounted_for(work, high)
}

proof fn one_is_too_small(recurrence: Recurrence) {
  claim if recurrence.fixed_count() >= 2 { not recurrence.is_within(unit) }

  n = recurrence.longest_step()
  branches_at_one(recurrence.calls, n)
}

proof fn branches_at_one(calls: [Subproblem], n: Int) {
  require every call in calls { call.step() <= n }
  claim calls.sum(call => call.branches(unit, n))
    == Int(unit).power(n) * calls.sum(call => call.count.at(0))

  last = calls.last() else return
  branches_at_one(calls[..calls.size - 1], n)
  power_of_sum(unit, last.step(), n - last.step())
}

proof fn same_power(base: Int, exponent: Int) {
  require exponent >= 0
  claim big.power(base, exponent) == base.power(exponent)

  if exponent > 0 { same_power(base, exponent - 1) }
}
