// Orders of growth, such as n^2 + m log m: what's left of a cost once its constants are dropped.
part ranking

// Identifies a quantity, such as the length of a list.
pub type Symbol = Int

// Bases and exponents are counted in thousandths, and always rounded up, so bounds stay bounds.
pub const unit = 1000

pub type Natural = Int where it >= 0
pub type Base = Int where it >= unit

// An exponent or a base no longer fits in an Int.
pub data TooSteep {}

// How fast a cost grows with one quantity n: (n!)^factorials * base^n * n^degree * (log n)^logs.
pub data Pace { factorials: Natural = 0, base: Base = unit, degree: Natural = 0, logs: Natural = 0 }

pub fn Pace.is_at_most(self, other: Pace) -> Bool {
  if @factorials != other.factorials { return @factorials < other.factorials }
  if @base != other.base { return @base < other.base }
  if @degree != other.degree { return @degree < other.degree }
  @logs <= other.logs
}

pub fn Pace.is_exponential(self) -> Bool { @factorials > 0 or @base > unit }

fn add(a: Int, b: Int) -> Int { a.checked_add(b) else fail TooSteep {} }

// Multiplies by a number of thousandths, and rounds up.
fn scale(a: Int, thousandths: Int) -> Int {
  (a.checked_mul(thousandths) else fail TooSteep {}).ceil_div(unit)
}

pub fn Pace.times(self, other: Pace) -> Pace {
  Pace {
    factorials: add(@factorials, other.factorials),
    base: scale(@base, other.base),
    degree: add(@degree, other.degree),
    logs: add(@logs, other.logs),
  }
}

fn Pace.power(self, exponent: Natural) -> Pace {
  var base = unit
  if @base > unit {
    for _ in 0..exponent.ceil_div(unit) { base = scale(base, @base) }
  }

  Pace {
    factorials: scale(@factorials, exponent),
    base,
    degree: scale(@degree, exponent),
    logs: scale(@logs, exponent),
  }
}

// A product with a factor for each quantity that it depends on. With no factors, it's 1.
pub data Term { factors: Map<Symbol, Pace> = Map() }

pub fn Term.pace(self, symbol: Symbol) -> Pace { @factors.get(symbol) else Pace {} }

// The left grows no faster than the right with any quantity.
spec fn is_within(left: Term, right: Term) -> Bool {
  every symbol: Symbol { left.pace(symbol).is_at_most(right.pace(symbol)) }
}

pub fn Term.is_at_most(self, other: Term) -> Bool {
  claim result == is_within(self, other)

  @factors.all((symbol, pace) => pace.is_at_most(other.pace(symbol)))
}

// Exponents add, and bases multiply, to the next thousandth.
spec fn is_product(product: Term, left: Term, right: Term) -> Bool {
  every symbol: Symbol {
    product.pace(symbol).factorials == left.pace(symbol).factorials + right.pace(symbol).factorials
      and product.pace(symbol).base
        == (left.pace(symbol).base * right.pace(symbol).base).ceil_div(unit)
      and product.pace(symbol).degree == left.pace(symbol).degree + right.pace(symbol).degree
      and product.pace(symbol).logs == left.pace(symbol).logs + right.pace(symbol).logs
  }
}

pub fn Term.times(self, other: Term) -> Term {
  claim if succeeds { is_product(result, self, other) }
  claim if succeeds { @is_at_most(result) }

  var factors = copy @factors
  for symbol, pace in other.factors { factors[symbol] = @pace(symbol).times(pace) }
  Term { factors }
}

pub fn Term.with_pace(self, symbol: Symbol, pace: Pace) -> Term {
  var factors = copy @factors
  factors[symbol] = pace
  Term { factors }
}

pub fn Term.without(self, symbol: Symbol) -> Term {
  var factors = copy @factors
  factors.retain((each_symbol, _) => each_symbol != symbol)
  Term { factors }
}

pub fn Term.growth(self) -> Growth { Growth { terms: [self] } }

// A sum of terms. `Growth {}` is O(1).
pub data Growth { terms: List<Term> = [Term {}] } where not terms.is_empty()

pub fn Growth.of(symbol: Symbol, pace: Pace = Pace { degree: unit }) -> Growth {
  if pace == Pace {} { return Growth {} }
  Term { factors: Map.of_pairs([(symbol, pace)]) }.growth()
}

pub spec fn Growth.has_term(self, term: Term) -> Bool {
  any own in @terms { identical(own, term) }
}

pub fn Growth.covers(self, term: Term) -> Bool { @terms.any(own => term.is_at_most(own)) }

pub fn Growth.is_at_most(self, other: Growth) -> Bool {
  claim result == every low in @terms {
    any high in other.terms { is_within(low, high) }
  }

  @terms.all(term => other.covers(term))
}

pub fn Growth.is_below(self, other: Growth) -> Bool {
  @is_at_most(other) and not other.is_at_most(self)
}

pub fn Growth.is_constant(self) -> Bool { @is_at_most(Growth {}) }

pub fn Growth.symbols(self) -> List<Symbol> {
  Set.of(@terms.flat_map(term => term.factors.keys())).into_list().sorted()
}

pub fn Growth.without(self, symbol: Symbol) -> Growth {
  var rest = Growth {}
  for term in @terms { rest.include(term.without(symbol)) }
  rest
}

fn Growth.include(edit self, term: Term) {
  claim @covers(term)
  claim every low: Term {
    if (old self).covers(low) { @covers(low) }
  }

  claim every own in @terms { identical(own, term) or (old self).has_term(own) }

  if @covers(term) { return }
  @terms.retain(own => not own.is_at_most(term))
  @terms.push(term)
}

// Once constants are dropped, this is also the larger of the two.
pub fn Growth.plus(self, other: Growth) -> Growth {
  // Neither cost is lost, and none is made up.
  claim @is_at_most(result) and other.is_at_most(result)
  claim every term in result.terms { @has_term(term) or other.has_term(term) }

  var sum = copy self
  for term in other.terms { sum.include(term) }
  sum
}

spec fn covers_product(growth: Growth, left: Term, right: Term) -> Bool {
  any product: Term { is_product(product, left, right) and growth.covers(product) }
}

// Whether it accounts for the product of any two of their terms.
pub spec fn Growth.covers_products(self, a: Growth, b: Growth) -> Bool {
  every left in a.terms {
    every right in b.terms { covers_product(self, left, right) }
  }
}

pub proof fn keeps_products(low: Growth, high: Growth, a: Growth, b: Growth) {
  require low.covers_products(a, b), low.is_at_most(high)
  claim high.covers_products(a, b)
}

// Whether `term` is the product of one of this sum's terms and one of the other's.
pub spec fn Growth.has_product(self, other: Growth, term: Term) -> Bool {
  any left in @terms {
    any right in other.terms { is_product(term, left, right) }
  }
}

pub fn Growth.times(self, other: Growth) -> Growth {
  claim if succeeds { result.covers_products(self, other) }

  // Multiplying never makes a cost smaller.
  claim if succeeds { @is_at_most(result) }

  // Nothing else is in it, but for the one step that every cost includes.
  claim if succeeds {
    every term in result.terms { term.factors.is_empty() or @has_product(other, term) }
  }

  var product = Growth {}
  for left in @terms {
    for right in other.terms { product.include(left.times(right)) }
  }

  product
}

// The exponent is in thousandths. A sum is as large as its largest term, so each is raised alone.
pub fn Growth.power(self, exponent: Natural) -> Growth {
  var raised = Growth {}
  for term in @terms {
    var factors = Map<Symbol, Pace>()
    for symbol, pace in term.factors { factors[symbol] = pace.power(exponent) }
    raised.include(Term { factors })
  }

  raised
}

// A Pace can't hold log log n, so that's rounded up to log n.
pub fn Growth.log(self) -> Growth {
  var logarithm = Growth {}
  for term in @terms {
    for symbol, pace in term.factors {
      degree = if pace.is_exponential() { unit } else { 0 }
      logs = if pace.factorials == 0 and pace.base > unit { 0 } else { 1 }
      logarithm = logarithm.plus(Growth.of(symbol, Pace { degree, logs }))
    }
  }

  logarithm
}

// Writes thousandths as a decimal, such as 1.585 or 2.
pub fn decimal_text(thousandths: Int) -> Text {
  var text = "{thousandths / unit}.{(thousandths % unit).zero_pad(3)}"
  while text.ends_with("0") { _ = text.pop() }
  text.trim_suffix(".")
}

fn raised_text(text: Str, exponent: Str) -> Text {
  if exponent == "1" { text } else { "{text}^{exponent}" }
}

// Factors are in their usual order, as in 2^n n m log n.
fn Term.text(self, name_of: fn(Symbol) -> Text) -> Text {
  var exponentials = List<Text>(), powers = List<Text>(), logs = List<Text>()
  for symbol in @factors.keys().sorted() {
    name = name_of(symbol)
    pace = @pace(symbol)
    if pace.factorials > 0 {
      exponentials.push(raised_text("{name}!", "{pace.factorials}"))
    }

    if pace.base > unit { exponentials.push("{decimal_text(pace.base)}^{name}") }
    if pace.degree == unit / 2 {
      powers.push("sqrt({name})")
    } else if pace.degree > 0 {
      powers.push(raised_text(name, decimal_text(pace.degree)))
    }

    if pace.logs > 0 { logs.push("{raised_text("log", "{pace.logs}")} {name}") }
  }

  product = (powers + exponentials).join(" * ")
  text = "{product} {logs.join(" ")}"
  if text.is_blank() { "1" } else { text.trim() }
}

// Writes it as in O(n^2 + m), with the terms in the order of their symbols.
pub fn Growth.text(self, name_of: fn(Symbol) -> Text) -> Text {
  terms = @terms.sorted_by(term => term.factors.keys().sorted())
  "O({terms.map(term => term.text(name_of)).join(" + ")})"
}
