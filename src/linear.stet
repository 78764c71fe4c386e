// Exact sums of whole multiples of quantities, such as hi - lo + 1.
import ./growth { Symbol }

// A coefficient or a constant has no room left in an Int.
pub data TooLarge {}

// The terms are in order of their symbols, and no coefficient is 0, so equal sums are `==`.
pub type Linear { pub readonly terms: List<(Symbol, Int)>, pub readonly constant: Int }

pub fn number(constant: Int) -> Linear { Linear { terms: [], constant } }

pub fn symbol(symbol: Symbol) -> Linear { Linear { terms: [(symbol, 1)], constant: 0 } }

pub fn Linear.as_number(self) -> Int? {
  if @terms.is_empty() { @constant } else { none }
}

pub fn Linear.as_symbol(self) -> Symbol? {
  if @terms is [(only, 1)] and @constant == 0 { only } else { none }
}

pub fn Linear.coefficient(self, wanted: Symbol) -> Int {
  for (each_symbol, coefficient) in @terms {
    if each_symbol == wanted { return coefficient }
  }

  0
}

fn weighted_sum(a: Int, a_weight: Int, b: Int, b_weight: Int) -> Int {
  left = a.checked_mul(a_weight) else fail TooLarge {}
  right = b.checked_mul(b_weight) else fail TooLarge {}
  sum = left.checked_add(right) else fail TooLarge {}
  if sum == Int.min_value() { fail TooLarge {} }  // It couldn't be negated.
  sum
}

// Returns a * a_weight + b * b_weight.
pub fn combine(a: Linear, a_weight: Int, b: Linear, b_weight: Int) -> Linear {
  var terms = List<(Symbol, Int)>(), i = 0, j = 0
  while i < a.terms.size or j < b.terms.size {
    is_in_a = j == b.terms.size or (i < a.terms.size and a.terms[i].0 <= b.terms[j].0)
    is_in_b = i == a.terms.size or (j < b.terms.size and b.terms[j].0 <= a.terms[i].0)
    from_a = if is_in_a { a.terms[i].1 } else { 0 }
    from_b = if is_in_b { b.terms[j].1 } else { 0 }
    coefficient = weighted_sum(from_a, a_weight, from_b, b_weight)
    if coefficient != 0 {
      terms.push((if is_in_a { a.terms[i].0 } else { b.terms[j].0 }, coefficient))
    }

    if is_in_a { i += 1 }
    if is_in_b { j += 1 }
  }

  Linear { terms, constant: weighted_sum(a.constant, a_weight, b.constant, b_weight) }
}

pub fn Linear.plus(self, other: Linear) -> Linear { combine(self, 1, other, 1) }

pub fn Linear.minus(self, other: Linear) -> Linear { combine(self, 1, other, -1) }

pub fn Linear.times(self, factor: Int) -> Linear { combine(self, factor, number(0), 0) }

pub fn Linear.offset(self, amount: Int) -> Linear { @plus(number(amount)) }

pub fn Linear.negated(self) -> Linear {
  Linear {
    terms: @terms.map(((each_symbol, factor)) => (each_symbol, -factor)),
    constant: -@constant,
  }
}

// Replaces all of the symbols at once.
pub fn Linear.substitute(self, values: Map<Symbol, Linear>) -> Linear {
  var sum = number(@constant)
  for (each_symbol, coefficient) in @terms {
    sum = combine(sum, 1, values.get(each_symbol) else symbol(each_symbol), coefficient)
  }

  sum
}

// Returns the smallest sum that's at least 0 for the same whole numbers: 2x - 1 becomes x - 1.
pub fn Linear.reduced(take self) -> Linear {
  var divisor = 0
  for (_, coefficient) in @terms { divisor = divisor.gcd(coefficient) }
  if divisor <= 1 { return self }
  Linear {
    terms: @terms.map(((each_symbol, coefficient)) => (each_symbol, coefficient / divisor)),
    constant: @constant.floor_div(divisor),
  }
}

// Writes what's added before what's subtracted.
pub fn Linear.text(self, name_of: fn(Symbol) -> Text) -> Text {
  var parts = @terms.map(((each_symbol, factor)) => {
    (factor < 0, "{if factor.abs() == 1 { "" } else { "{factor.abs()} * " }}{name_of(each_symbol)}")
  })

  if @constant != 0 or parts.is_empty() { parts.push((@constant < 0, "{@constant.abs()}")) }
  parts.sort_by(part => part.0)

  var text = ""
  for (is_negative, part) in parts {
    if not text.is_empty() {
      text.add(if is_negative { " - " } else { " + " })
    } else if is_negative {
      text.add("-")
    }

    text.add(part)
  }

  text
}
