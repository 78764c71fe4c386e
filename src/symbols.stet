// Names the quantities in a function, and turns exact facts about them into orders of growth.
import ./facts { Case, Facts, Limit }
import ./growth { Growth, Pace, Symbol, unit }
import ./linear { Linear }

// An upper bound. Constant factors matter in an exponent, so `exact` keeps them where it can.
// In both, a symbol stands for its absolute value.
pub data Extent { growth: Growth = Growth {}, exact: Linear? = none }

pub type Role =
  | measured  // Costs are written in terms of it, as they are of an input or of a loop's variable.
  | bounded(Extent)  // It's replaced with this bound on its absolute value.
  | hidden  // Only the facts say anything about it.

// A scope is a symbol, and a bound within it uses only measured symbols that are older.
pub const everything = Int.max_value()

pub type Symbols {
  roles: Map<Symbol, Role> = Map(),
  names: Map<Symbol, Text> = Map(),
  pub readonly next: Symbol = 0,
  measured: List<Symbol> = [],
  reserved: Set<Symbol> = Set(),
}

pub fn Symbols.new() -> Symbols { Symbols {} }

pub fn Symbols.add(edit self, role: Role = :hidden) -> Symbol {
  symbol = @next
  @next += 1
  if role is not :hidden { @set_role(symbol, role) }
  symbol
}

pub fn Symbols.is_in_use(self, name: Str) -> Bool {
  @measured.any(symbol => @reserved.has(symbol) and @name(symbol) == name)
}

// Adds a measured symbol. If its name is in use, as n is in `while n > 1: n //= 2`, it becomes n'.
pub fn Symbols.add_named(edit self, name: Str, is_reserved: Bool = true) -> Symbol {
  var unused = "{name}"
  while @is_in_use(unused) { unused.add("'") }
  symbol = @add(:measured)
  @rename(symbol, unused)
  if is_reserved { @reserved.add(symbol) }
  symbol
}

pub fn Symbols.rename(edit self, symbol: Symbol, name: Str) { @names[symbol] = name }

pub fn Symbols.name(self, symbol: Symbol) -> Text { @names.get(symbol) else "limit" }

pub fn Symbols.is_measured(self, symbol: Symbol) -> Bool { @measured.has(symbol) }

pub fn Symbols.text(self, growth: Growth) -> Text { growth.text(symbol => @name(symbol)) }

pub fn Symbols.set_role(edit self, symbol: Symbol, role: Role) {
  @roles[symbol] = role
  @measured.retain(other => other != symbol)
  if role is :measured { @measured.push(symbol) }
}

// Hides the measured symbols that are outside `scope`.
pub fn Symbols.retire(edit self, scope: Symbol) {
  for symbol in @measured.filter(symbol => symbol >= scope) { @set_role(symbol, :hidden) }
}

// Bounds the larger of the two.
pub fn Extent.or_else(self, other: Extent) -> Extent {
  growth = @growth.plus(other.growth)
  (some(left), some(right)) = (@exact, other.exact) else return Extent { growth }
  var exact = left.offset(max(right.constant, left.constant) - left.constant)
  for (symbol, coefficient) in right.terms {
    exact = linear.combine(
      exact,
      1,
      linear.symbol(symbol),
      max(coefficient - left.coefficient(symbol), 0),
    )
  }

  Extent { growth, exact }
}

// Returns how a factor such as x^2 or 2^x grows, when this bounds x.
pub fn Extent.at_pace(self, pace: Pace) -> Growth? {
  var growth = Growth {}
  if pace.degree > 0 { growth = @growth.power(pace.degree) }
  if pace.logs > 0 { growth = growth.times(@growth.log().power(pace.logs * unit)) }
  if not pace.is_exponential() or @growth.is_constant() { return growth }

  exact = try @exact
  for (symbol, coefficient) in exact.terms {
    exponent = coefficient.checked_mul(unit) else fail growth.TooSteep {}
    growth = growth.times(Growth.of(symbol, Pace { base: pace.base }).power(exponent))
  }

  if pace.factorials == 0 { return growth }

  // (n + c)! is O(n^c n!).
  [(symbol, 1)] = exact.terms else return none
  degree = max(exact.constant, 0).checked_mul(unit) else fail growth.TooSteep {}
  growth.times(Growth.of(symbol, Pace { factorials: 1, degree }).power(pace.factorials * unit))
}

fn Symbols.extent(self, symbol: Symbol, scope: Symbol) -> Extent? {
  match try @roles.get(symbol) {
    :hidden => none
    :measured if symbol >= scope => none
    :measured => Extent { growth: Growth.of(symbol), exact: linear.symbol(symbol) }
    :bounded(extent) => {
      growth = try @resolve(extent.growth, scope)
      exact = extent.exact else return Extent { growth }
      Extent { growth, exact: @sum_extent(exact, scope)?.exact }
    }
  }
}

// Rewrites `growth` within `scope`. It's none if it depends on something that has no bound there.
pub fn Symbols.resolve(self, growth: Growth, scope: Symbol) -> Growth? {
  var sum = Growth {}
  for term in growth.terms {
    var product = Growth {}
    for symbol, pace in term.factors {
      product = product.times(try (try @extent(symbol, scope)).at_pace(pace))
    }

    sum = sum.plus(product)
  }

  sum
}

// Bounds a sum by the absolute values of its terms.
fn Symbols.sum_extent(self, sum: Linear, scope: Symbol) -> Extent? {
  var growth = Growth {}, exact: Linear? = linear.number(sum.constant)
  for (symbol, coefficient) in sum.terms {
    extent = try @extent(symbol, scope)
    growth = growth.plus(extent.growth)
    exact = match (exact, extent.exact) {
      (some(so_far), some(part)) => linear.combine(so_far, 1, part, coefficient.abs())
      else => none
    }
  }

  Extent { growth, exact }
}

fn Symbols.limit_extent(self, limit: Limit, case: Case, scope: Symbol) -> Extent? {
  // What's subtracted can be left out, unless it may be negative.
  var sum = linear.number(limit.sum.constant)
  for (symbol, coefficient) in limit.sum.terms {
    term = linear.symbol(symbol).times(coefficient)
    most = if coefficient < 0 { case.ceiling(term) } else { none }
    sum = if most is some(n) { sum.offset(n) } else { sum.plus(term) }
  }

  var divided = linear.number(max(sum.constant, sum.constant.ceil_div(limit.divisor)))
  for (symbol, coefficient) in sum.terms {
    divided =
      linear.combine(divided, 1, linear.symbol(symbol), coefficient.abs().ceil_div(limit.divisor))
  }

  @sum_extent(divided, scope)
}

// Returns the lowest bound that it finds. Of two that can't be compared, it takes the one with
// newer symbols, which is O(i) and not O(n) for a loop's variable.
pub fn Symbols.upper_in_case(self, quantity: Linear, case: Case, scope: Symbol) -> Extent? {
  if quantity.as_number() is not none { return Extent { exact: copy quantity } }
  var is_allowed = Map<Symbol, Bool>()
  groups = case.limits(quantity, symbol => {
    is_allowed.get_or_insert_by(symbol, () => (@extent(symbol, scope) catch _ { none }) is not none)
  })

  var best: Extent? = none
  for group in groups {
    extents = group.filter_map(limit => @limit_extent(limit, case, scope))
    for extent in extents.sorted_by(extent => -(extent.growth.symbols().first() else everything)) {
      if best is some(known) and not extent.growth.is_below(known.growth) { continue }
      best = extent
    }
  }

  best
}

pub fn Symbols.upper(self, quantity: Linear, facts: Facts, scope: Symbol = everything) -> Extent? {
  var extents = List<Extent>()
  for case in facts.cases { extents.push(try @upper_in_case(quantity, case, scope)) }
  var largest = extents.pop() else return Extent { exact: linear.number(0) }
  for extent in extents { largest = largest.or_else(extent) }
  largest
}

// Bounds the absolute value of `quantity`.
pub fn Symbols.magnitude(
  self,
  quantity: Linear,
  facts: Facts,
  scope: Symbol = everything,
) -> Extent? {
  above = try @upper(quantity, facts, scope)
  if facts.floor(quantity) is some(least) {
    return above.or_else(Extent { exact: linear.number(-least) })
  }

  above.or_else(try @upper(quantity.negated(), facts, scope))
}
