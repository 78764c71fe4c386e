// Proves that `Pace.is_at_most` ranks paces as their values do, once n is large enough.
part of growth

spec fn factorial(n: Int) -> Int {
  claim result >= 1

  if n <= 0 { 1 } else { n * factorial(n - 1) }
}

// It's rounded down.
spec fn log2(n: Int) -> Int {
  claim result >= 0
  claim if n >= 1 { Int(2).power(result) <= n < Int(2).power(result + 1) }

  if n <= 1 { 0 } else { 1 + log2(n / 2) }
}

// This is n^0.001, to within a factor of 2.
spec fn root(n: Int) -> Int { Int(2).power(log2(n) / unit) }

spec fn Pace.polynomial_at(self, n: Int) -> Int { root(n).power(@degree) * log2(n).power(@logs) }

// Its value at n. Bases are in thousandths, so every pace's is 1000^n times too large.
spec fn Pace.value_at(self, n: Int) -> Int {
  factorial(n).power(@factorials) * (Int(@base).power(n) * @polynomial_at(n))
}

// Of two different paces, the one that's ranked higher is larger by any factor that you like, from
// some n on.
pub proof fn ranking_is_true(low: Pace, high: Pace, factor: Int, n: Int) {
  require low.is_at_most(high), low != high, factor >= 1, n >= low.overtaken_at(factor)
  claim 1 <= factor * low.value_at(n) <= high.value_at(n)

  n_is_large(low, factor, n)
  is_positive(low, n)
  is_positive(high, n)
  if low.factorials != high.factorials {
    more_factorials_win(low, high, factor, n)
  } else {
    if low.base != high.base {
      larger_base_wins(low, factor, n)
      power_grows_with_base(low.base + 1, high.base, n)
      scale_up(1, high.polynomial_at(n), Int(high.base).power(n))
    } else {
      polynomial_wins(low, high, factor, n)
      scale_up(factor * low.polynomial_at(n), high.polynomial_at(n), Int(low.base).power(n))
    }

    scale_up(
      factor * (Int(low.base).power(n) * low.polynomial_at(n)),
      Int(high.base).power(n) * high.polynomial_at(n),
      factorial(n).power(low.factorials),
    )
  }
}

// From here on, every higher pace is at least `factor` times this one.
spec fn Pace.overtaken_at(self, factor: Int) -> Int {
  max(
    max(Int(2).power(@overtaken_at_log(factor)), 2 * (@base + 1) * (@base + 1)),
    crossover(factor, @degree + @logs, @base),
  )
}

spec fn Pace.overtaken_at_log(self, factor: Int) -> Int {
  max(factor, unit * crossover(factor * Int(unit).power(@logs), @logs, 1))
}

// From here on, (base + 1)^n is at least factor * (n + 1)^degree * base^n.
spec fn crossover(factor: Int, degree: Int, base: Int) -> Int {
  (degree + 1) * (factor * (degree + 1).power(degree) * base.power(degree + 1))
}

proof fn scale_up(low: Int, high: Int, factor: Int) {
  require low <= high, factor >= 0
  claim low * factor <= high * factor
}

proof fn multiply(a: Int, b: Int, c: Int, d: Int) {
  require 0 <= a <= b, 0 <= c <= d
  claim 0 <= a * c <= b * d
}

proof fn n_is_large(pace: Pace, factor: Int, n: Int) {
  require factor >= 1, n >= pace.overtaken_at(factor)
  claim n >= 2 and log2(n) >= pace.overtaken_at_log(factor)

  if log2(n) < pace.overtaken_at_log(factor) {
    power_grows_with_exponent(2, log2(n) + 1, pace.overtaken_at_log(factor))
  }
}

proof fn is_positive(pace: Pace, n: Int) {
  require n >= 2
  claim pace.polynomial_at(n) >= 1 and Int(pace.base).power(n) * pace.polynomial_at(n) >= 1
  claim pace.value_at(n) >= 1
}

proof fn bernoulli(base: Int, n: Int) {
  require base >= 1, n >= 0
  claim (base + n) * base.power(n) <= base * (base + 1).power(n)

  if n > 0 { bernoulli(base, n - 1) }
}

// Cuts n into `parts` equal pieces, and uses Bernoulli's inequality on each.
proof fn bernoulli_in_parts(base: Int, n: Int, parts: Int) {
  require base >= 1, n >= 0, parts >= 1
  claim (n / parts + 1).power(parts) * base.power(n) <= base.power(parts) * (base + 1).power(n)

  piece = n / parts
  whole = piece * parts
  bernoulli(base, piece)
  power_grows_with_base((piece + 1) * base.power(piece), base * (base + 1).power(piece), parts)
  power_of_product(piece + 1, base.power(piece), parts)
  power_of_product(base, (base + 1).power(piece), parts)
  power_of_power(base, piece, parts)
  power_of_power(base + 1, piece, parts)
  multiply(
    (piece + 1).power(parts) * base.power(whole),
    base.power(parts) * (base + 1).power(whole),
    base.power(n - whole),
    (base + 1).power(n - whole),
  )
  power_of_sum(base, whole, n - whole)
  power_of_sum(base + 1, whole, n - whole)
}

proof fn exponential_wins(factor: Int, degree: Int, base: Int, n: Int) {
  require factor >= 1, degree >= 0, base >= 1, n >= 0, n >= crossover(factor, degree, base)
  claim factor * (n + 1).power(degree) * base.power(n) <= (base + 1).power(n)

  parts = degree + 1
  piece = n / parts + 1
  prove factor * parts.power(degree) * base.power(parts) <= piece
  power_grows_with_base(n + 1, parts * piece, degree)
  power_of_product(parts, piece, degree)
  scale_up(
    (n + 1).power(degree),
    parts.power(degree) * piece.power(degree),
    factor * base.power(parts),
  )
  scale_up(factor * (n + 1).power(degree) * base.power(parts), piece.power(parts), base.power(n))
  bernoulli_in_parts(base, n, parts)
}

proof fn root_beats_logs(pace: Pace, factor: Int, n: Int) {
  require factor >= 1, log2(n) >= pace.overtaken_at_log(factor)
  claim factor * log2(n).power(pace.logs) <= root(n)

  exponent = log2(n) / unit
  exponential_wins(factor * Int(unit).power(pace.logs), pace.logs, 1, exponent)
  power_grows_with_base(log2(n), unit * (exponent + 1), pace.logs)
  power_of_product(unit, exponent + 1, pace.logs)
}

proof fn polynomial_wins(low: Pace, high: Pace, factor: Int, n: Int) {
  require low.degree < high.degree or (low.degree == high.degree and low.logs < high.logs)
  require factor >= 1, log2(n) >= low.overtaken_at_log(factor)
  claim factor * low.polynomial_at(n) <= high.polynomial_at(n)

  if low.degree == high.degree {
    power_grows_with_exponent(log2(n), low.logs + 1, high.logs)
    scale_up(factor * log2(n).power(low.logs), log2(n).power(high.logs), root(n).power(low.degree))
  } else {
    root_beats_logs(low, factor, n)
    scale_up(factor * log2(n).power(low.logs), root(n), root(n).power(low.degree))
    power_grows_with_exponent(root(n), low.degree + 1, high.degree)
  }
}

proof fn log_is_small(n: Int) {
  require n >= 0
  claim log2(n) <= n
}

proof fn larger_base_wins(pace: Pace, factor: Int, n: Int) {
  require factor >= 1, n >= 2, n >= crossover(factor, pace.degree + pace.logs, pace.base)
  claim factor * (Int(pace.base).power(n) * pace.polynomial_at(n)) <= (pace.base + 1).power(n)

  log_is_small(n)
  power_grows_with_exponent(2, log2(n) / unit, log2(n))
  power_grows_with_base(root(n), n + 1, pace.degree)
  power_grows_with_base(log2(n), n + 1, pace.logs)
  power_of_sum(n + 1, pace.degree, pace.logs)
  exponential_wins(factor, pace.degree + pace.logs, pace.base, n)
}

// Each factor of n! after the first few is at least `least`.
proof fn factorial_floor(least: Int, n: Int) {
  require 1 <= least <= n
  claim least.power(n - least) <= factorial(n)

  if n > least { factorial_floor(least, n - 1) }
}

proof fn factorial_wins(base: Int, n: Int) {
  require base >= 1, n >= 2 * base * base
  claim base.power(n) <= factorial(n)

  square = base * base
  factorial_floor(square, n)
  power_of_product(base, base, n - square)
  power_of_sum(base, n - square, n - square)
}

proof fn more_factorials_win(low: Pace, high: Pace, factor: Int, n: Int) {
  require low.factorials < high.factorials, factor >= 1, n >= 2, n >= low.overtaken_at(factor)
  claim factor * low.value_at(n) <= high.value_at(n)

  larger_base_wins(low, factor, n)
  factorial_wins(low.base + 1, n)
  scale_up(
    factor * (Int(low.base).power(n) * low.polynomial_at(n)),
    factorial(n),
    factorial(n).power(low.factorials),
  )
  power_grows_with_exponent(factorial(n), low.factorials + 1, high.factorials)
}

// Any two paces can be ranked, and only equal ones tie. With `ranking_is_true`, that leaves just
// one right answer for each pair.
pub proof fn ranking_is_total(a: Pace, b: Pace) {
  claim a.is_at_most(b) or b.is_at_most(a)
  claim (a.is_at_most(b) and b.is_at_most(a)) == (a == b)
}
