const n = Growth.of(0)
const m = Growth.of(1)

fn shown(growth: Growth) -> Text {
  growth.text(symbol => if symbol == 0 { "n" } else { "m" })
}

test "a sum keeps only the terms that matter" {
  expect shown(Growth {}) == "O(1)"
  expect shown(n.plus(n).plus(Growth {})) == "O(n)"
  expect shown(m.plus(n)) == "O(n + m)"
  expect shown(n.plus(n.times(n)).plus(n.times(n.log()))) == "O(n^2)"
  expect shown(n.times(m).plus(n).plus(m)) == "O(n * m)"
}

test "products, powers and logarithms" {
  doubling = Growth.of(0, Pace { base: 2000 })
  expect shown(n.plus(m).times(n)) == "O(n^2 + n * m)"
  expect shown(n.times(n.log()).times(n.log())) == "O(n log^2 n)"
  expect shown(n.power(500)) == "O(sqrt(n))"
  expect shown(n.power(1585).power(500)) == "O(n^0.793)"
  expect shown(n.power(10_000)) == "O(n^10)"
  expect shown(n.times(m).log()) == "O(log n + log m)"
  expect shown(doubling.times(doubling).times(n)) == "O(n * 4^n)"
  expect shown(doubling.log()) == "O(n)"
  expect shown(Growth.of(0, Pace { factorials: 1 }).log()) == "O(n log n)"
  expect shown(Growth {}.log()) == "O(1)"
}

test "the usual orders are ranked as in the textbook" {
  ranked = [
    Growth {},
    n.log(),
    n.power(500),
    n,
    n.times(n.log()),
    n.power(99_000),
    Growth.of(0, Pace { base: 1001 }),
    Growth.of(0, Pace { base: 99_000 }),
    Growth.of(0, Pace { factorials: 1 }),
  ]
  for i, low in ranked {
    for j, high in ranked { expect low.is_below(high) == (i < j) }
  }

  expect not n.is_at_most(m) and not m.is_at_most(n)
}

test "an exponent that overflows is a failure" {
  expect n.power(1 << 50).power(1 << 50) fails TooSteep {}
}

type Exponent = Int where 0 <= it <= 3

fn polynomial(terms: [(Exponent, Exponent)]) -> Growth {
  var sum = Growth {}
  for (i, j) in terms {
    sum = sum.plus(Growth.of(0, Pace { degree: i * unit })
      .times(Growth.of(1, Pace { degree: j * unit })))
  }

  sum
}

fn largest_term(growth: Growth, x: Int, y: Int) -> Int? {
  growth.terms
    .map(term => x.pow(term.pace(0).degree / unit) * y.pow(term.pace(1).degree / unit))
    .max()
}

test "sums and products agree with arithmetic" (
  left: List<(Exponent, Exponent)>,
  right: List<(Exponent, Exponent)>,
) {
  x = each(1, 3, 20)
  y = each(1, 7)
  a = left.map(((i, j)) => x.pow(i) * y.pow(j)).max() else 1
  b = right.map(((i, j)) => x.pow(i) * y.pow(j)).max() else 1
  expect largest_term(polynomial(left).plus(polynomial(right)), x, y) == max(a, b)
  expect largest_term(polynomial(left).times(polynomial(right)), x, y) == a * b
}
