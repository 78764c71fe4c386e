// Arithmetic takes one step. This works out what's known of its result.
part of analysis

// Larger constants are only known to be constant, which leaves room for arithmetic on the rest.
const max_constant = 1 << 40

fn Analysis.arithmetic(
  edit self,
  operator: Operator,
  left: Value,
  right: Value,
  expression: Expression,
) -> Value {
  if operator is :subtract { @note_drop(right) }
  if @fraction_arithmetic(operator, left, right) is some(outcome) { return outcome }

  // Until they're used in some other way, two inputs that are added may yet turn out to be lists.
  is_ambiguous =
    operator is :add and not left.origins().is_empty() and not right.origins().is_empty()
  origins = if is_ambiguous { values.union(left.origins(), right.origins()) } else { [] }
  may_make_fraction = operator is :divide
    or (operator is :power
      and not (right is :number(exponent, _) and @state.facts.entails(exponent)))
  is_int = left.is_int() and right.is_int() and not may_make_fraction
  digits = @digits_after(operator, left, right, expression)
  match (left, operator, right) {
    (:number(a, _), :add, :number(b, _)) => :number(a.plus(b), origins)
    (:near(a), :add, :number(b, _)) | (:number(a, _), :add, :near(b)) => :near(a.plus(b))
    (:number(a, _), :divide, :number(b, _)) if b.as_number() is some(divisor) and divisor > 0 => {
      :near(@quotient(a, divisor))
    }
    (:number(a, _), _, :number(b, _)) => {
      outcome = @whole_arithmetic(operator, a, b) else return values.opaque(is_int, digits)
      values.whole(outcome)
    }
    else => :scalar(values.Small { origins, is_int, digits })
  }
}

fn Analysis.whole_arithmetic(edit self, operator: Operator, a: Linear, b: Linear) -> Linear? {
  match operator {
    :add => a.plus(b)
    :subtract => a.minus(b)
    :multiply => @product(a, b)
    :floor_divide => @floor_divide(a, b)
    :remainder => @remainder(a, b)
    :power => @power(a, b)
    :shift_left => {
      factor = try @power(linear.number(2), b)
      @product(a, factor)
    }
    :shift_right => {
      divisor = try @power(linear.number(2), b)
      @floor_divide(a, divisor)
    }
    :divide | :bit_and | :bit_or | :bit_xor => none
  }
}

fn Analysis.order_of(self, number: Linear) -> Growth? {
  @symbols.magnitude(number, @state.facts)?.growth
}

fn is_modest(number: Linear) -> Bool {
  number.constant.abs() <= max_constant and number.terms.all(term => term.1.abs() <= max_constant)
}

fn Analysis.product(edit self, a: Linear, b: Linear) -> Linear {
  for (factor, other) in [(a, b), (b, a)] {
    constant = factor.as_number() else continue
    exact = other.times(constant) catch _ { break }
    if is_modest(exact) { return exact }
  }

  order: Growth? = match (@order_of(a), @order_of(b)) {
    (some(left), some(right)) => left.times(right)
    else => none
  }

  product = @fresh_of_order(order)
  if a == b or (@state.facts.entails(a) and @state.facts.entails(b)) { @state.facts.add(product) }
  if a == b and product.as_symbol() is some(square) {
    @square_roots[square] = a
    @state.facts.add(product.minus(a))
  }

  product
}

fn Analysis.quotient(edit self, dividend: Linear, divisor: Int) -> Linear {
  require divisor > 0

  if dividend.as_number() is some(number) { return linear.number(number.floor_div(divisor)) }
  @divisors.add(divisor)
  quotient = @fresh()
  remainder = dividend.minus(quotient.times(divisor))
  @state.facts.add(remainder)
  @state.facts.add(linear.number(divisor - 1).minus(remainder))
  quotient
}

fn Analysis.floor_divide(edit self, a: Linear, b: Linear) -> Linear {
  if b.as_number() is some(divisor) and divisor > 0 { return @quotient(a, divisor) }
  if not (@state.facts.entails(a) and @state.facts.entails(b)) {
    return @fresh_of_order(@order_of(a))
  }

  most = if @state.facts.entails(b.offset(-2)) { @quotient(a, 2) } else { a }
  @fresh_between(linear.number(0), most)
}

fn Analysis.remainder(edit self, a: Linear, b: Linear) -> Linear {
  if b.as_number() is some(divisor) and divisor > 0 {
    return a.minus(@quotient(a, divisor).times(divisor))
  }

  if @state.facts.entails(b) {
    @fresh_between(linear.number(0), b.offset(-1))
  } else {
    @fresh_of_order(@order_of(b))
  }
}

// It's none if the exponent may be negative, since the result would be a float.
fn Analysis.power(edit self, base: Linear, exponent: Linear) -> Linear? {
  if not @state.facts.entails(exponent) { return none }
  var order: Growth? = none
  match (base.as_number(), exponent.as_number()) {
    (some(a), some(b)) => {
      if a.checked_pow(b) is some(exact) and -max_constant <= exact <= max_constant {
        return linear.number(exact)
      }

      order = Growth {}
    }
    (none, some(2)) => return @product(base, base)
    (none, some(b)) if 0 <= b <= max_constant =>
      order = @order_of(base).map(growth => growth.power(b * unit))
    (some(a), none) if 1 <= a <= max_constant => {
      if @symbols.upper(exponent, @state.facts) is some(extent) {
        order = extent.at_pace(Pace { base: a * unit })
      }
    }
    else => {}
  }

  power = @fresh_of_order(order)
  if @state.facts.entails(base.offset(-1)) { @state.facts.add(power.offset(-1)) }
  power
}

// Returns the whole part of the square root.
fn Analysis.square_root(edit self, number: Linear) -> Linear {
  order = @symbols.upper(number, @state.facts).map(extent => extent.growth.power(unit / 2))
  root = @fresh_of_order(order)
  @state.facts.add(root)
  root
}

// Splits on whether low + gap <= high.
fn Analysis.is_ordered(edit self, low: Linear, high: Linear, gap: Int) -> Fork {
  (low_root, high_root) = (@room_for_root(low, high), @room_for_root(high, low))
  @gaps.push(high.minus(low))
  margin = high.minus(low).offset(-gap)
  var fork = @fork(@state.facts.given(margin), @state.facts.given(margin.negated().offset(-1)))
  if low_root is some(fact) { fork.yes.state.facts.add(fact) }
  if high_root is some(fact) { fork.no.state.facts.add(fact) }
  fork
}

// If `square` is i * i, returns the fact about i that follows when it's at most `limit`.
fn Analysis.room_for_root(edit self, square: Linear, limit: Linear) -> Linear? {
  root = try @square_roots.get(try square.as_symbol())
  @square_root(limit).minus(root)
}

fn whole_part(value: Value) -> Linear? {
  if value is :number(number, _) | :near(number) { number } else { none }
}

fn Analysis.compare_numbers(edit self, relation: Relation, left: Value, right: Value) -> Fork {
  if both_in_parts(left, right) is some((a, b)) {
    return @compare_numbers(relation, values.whole(a), values.whole(b))
  }

  (some(a), some(b)) =
    (whole_part(@as_near(left)), whole_part(@as_near(right))) else return @undecided()
  if left is :number(_, _) and right is :number(_, _) {
    return match relation {
      :less => @is_ordered(a, b, 1)
      :at_most => @is_ordered(a, b, 0)
      :greater => @is_ordered(b, a, 1)
      :at_least => @is_ordered(b, a, 0)
      :equal => @is_zero(a.minus(b))
      :member | :same => @undecided()
    }
  }

  // With a float, the whole parts may be equal whichever way the comparison goes.
  fork = @fork(@state.facts.given(b.minus(a)), @state.facts.given(a.minus(b)))
  match relation {
    :less | :at_most => fork
    :greater | :at_least => fork.opposite()
    :equal | :member | :same => @undecided()
  }
}
