const one = Growth {}
const n = Growth.of(0)

fn name(symbol: Symbol) -> Text {
  if symbol == 0 { "n" } else { "m" }
}

fn minus(count: Positive, step: Positive) -> Subproblem {
  Subproblem { count: :fixed(count), shrink: :less_by(step) }
}

fn share(count: Positive, numerator: Positive, denominator: Positive) -> Subproblem {
  Subproblem { count: :fixed(count), shrink: :fraction(numerator, denominator) }
}

fn solved(calls: [Subproblem], work: Growth, is_partition: Bool = false) -> Text {
  recurrence = Recurrence { size: 0, calls, work, is_partition }
  "{recurrence.text(name)} is {recurrence.solve("n").total.text(name)}"
}

test "recurrences that divide" {
  expect solved([share(1, 1, 2)], one) == "T(n) = T(n/2) + O(1) is O(log n)"
  expect solved([share(1, 1, 2)], n) == "T(n) = T(n/2) + O(n) is O(n)"
  expect solved([share(2, 1, 2)], one) == "T(n) = 2T(n/2) + O(1) is O(n)"
  expect solved([share(1, 1, 2), share(1, 1, 2)], n) == "T(n) = 2T(n/2) + O(n) is O(n log n)"
  expect solved([share(2, 1, 2)], n.times(n.log())) == "T(n) = 2T(n/2) + O(n log n) is O(n log^2 n)"
  expect solved([share(3, 1, 2)], n) == "T(n) = 3T(n/2) + O(n) is O(n^1.585)"
  expect solved([share(7, 1, 2)], n.times(n)) == "T(n) = 7T(n/2) + O(n^2) is O(n^2.808)"
  expect solved([share(8, 1, 2)], n.times(n)) == "T(n) = 8T(n/2) + O(n^2) is O(n^3)"
  expect solved([share(3, 2, 3)], one) == "T(n) = 3T(2n/3) + O(1) is O(n^2.71)"
  expect solved([share(2, 1, 4)], n.power(500)) == "T(n) = 2T(n/4) + O(sqrt(n)) is O(sqrt(n) log n)"
  expect solved([share(1, 1, 3), share(1, 2, 3)], n)
    == "T(n) = T(n/3) + T(2n/3) + O(n) is O(n log n)"
  expect solved([share(1, 1, 5), share(1, 7, 10)], n) == "T(n) = T(n/5) + T(7n/10) + O(n) is O(n)"
  expect solved([share(2, 1, 2)], n.plus(Growth.of(1)))
    == "T(n) = 2T(n/2) + O(n + m) is O(n log n + n * m)"
}

test "recurrences that subtract" {
  expect solved([minus(1, 1)], one) == "T(n) = T(n - 1) + O(1) is O(n)"
  expect solved([minus(1, 2)], n) == "T(n) = T(n - 2) + O(n) is O(n^2)"
  expect solved([minus(1, 1), minus(1, 1)], n) == "T(n) = 2T(n - 1) + O(n) is O(2^n)"
  expect solved([minus(1, 1), minus(1, 2)], one)
    == "T(n) = T(n - 1) + T(n - 2) + O(1) is O(1.619^n)"
  expect solved([minus(4, 2)], one) == "T(n) = 4T(n - 2) + O(1) is O(2^n)"
  expect solved([minus(2, 1 << 40)], one).ends_with("O(1.001^n)")
  expect solved([minus(2, 1)], Growth.of(0, Pace { base: 2000 })).ends_with("O(n * 2^n)")
  parts = [1, 2].map(subscript => Subproblem { ..minus(1, 1), subscript })
  expect solved(parts, n, is_partition: true) == "T(n) = T(n₁) + T(n₂) + O(n) is O(n^2)"
  expect solved([Subproblem { count: :size_plus(0), shrink: :less_by(1) }], n)
    == "T(n) = n * T(n - 1) + O(n) is O(n!)"
}

fn value(pace: Pace, size: F64) -> F64 {
  var product = (F64(pace.base) / 1000.0).pow(size) * size.pow(F64(pace.degree) / 1000.0)
  for _ in 0..pace.factorials {
    for i in 1..=size.to_int_clamped(0, 1000) { product *= F64(i) }
  }

  product * (size + 1.0).ln().powi(pace.logs)
}

// Works T out from its definition.
fn actual(calls: [Subproblem], work: Pace, size: F64, edit known: Map<Int, F64>) -> F64 {
  if size < 1.0 { return 1.0 }
  key = (size.ln() * 1e6).to_int() else panic("the size is finite")
  if known.get(key) is some(cost) { return cost }
  var cost = value(work, size)
  for call in calls {
    smaller = match call.shrink {
      :less_by(step) => size - F64(step)
      :fraction(numerator, denominator) => (size * F64(numerator) / F64(denominator)).floor()
    }

    count = match call.count {
      :fixed(times) => F64(times)
      :size_plus(more) => size + F64(more)
    }

    cost += count * actual(calls, work, smaller, edit known)
  }

  known[key] = cost
  cost
}

fn actual_over_bound(calls: [Subproblem], work: Pace, size: F64) -> F64 {
  var known = Map<Int, F64>()
  total = Recurrence { size: 0, calls, work: Growth.of(0, work) }.solve("n").total
  actual(calls, work, size, edit known) / value(total.terms[0].pace(0), size)
}

// A missing factor of log n would triple the ratio, and an extra one would leave a third. The sizes
// are huge because some sums are slow to level off, such as that of 3T(n/2) + 2T(n/3) + n^2. Both
// are powers of 4, since T rises in steps.
test "a solution that divides grows as its recurrence does" {
  var calls: List<Subproblem> = [share(each(1, 2, 3, 8), 1, each(2, 4))]
  if each(false, true) { calls.push(each(share(1, 1, 2), share(2, 1, 3))) }
  work = Pace { degree: each(0, 500, 1000, 2000, 3000), logs: each(0, 1) }
  small = F64(1 << 50).powi(2)
  change = actual_over_bound(calls, work, small.powi(3)) / actual_over_bound(calls, work, small)
  expect 0.5 < change < 2.0
}

test "no solution that subtracts is outgrown by its recurrence" {
  count: Count = each(:fixed(1), :fixed(3), :size_plus(0), :size_plus(2))
  var calls: List<Subproblem> = [Subproblem { count, shrink: :less_by(each(1, 2)) }]
  if each(false, true) { calls.push(each(minus(1, 3), share(1, 1, 2))) }
  work = each(Pace {}, Pace { degree: 2000 }, Pace { base: 2000 }, Pace { base: 3000 })
  expect actual_over_bound(calls, work, 120.0) < 1.5 * actual_over_bound(calls, work, 40.0)
}
