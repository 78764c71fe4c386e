// A survey follows an input that may be a fraction as a whole number of tiny parts. That shows that
// it can pass `0 < p < 1`, and that it still can't pass `p < 0 and p > 0`.
part of analysis

// Returns both values in parts, if one is a fraction and the other is followed too.
fn both_in_parts(a: Value, b: Value) -> (Linear, Linear)? {
  if not a.is_fraction() and not b.is_fraction() { return none }
  (try a.in_parts(), try b.in_parts())
}

fn Analysis.fraction_arithmetic(
  edit self,
  operator: Operator,
  left: Value,
  right: Value,
) -> Value? {
  (a, b) = try both_in_parts(left, right)
  match (left, operator, right) {
    (_, :add, _) => values.fraction(a.plus(b))
    (_, :subtract, _) => values.fraction(a.minus(b))
    (:number(factor, _), :multiply, _) => values.fraction(@product(factor, b))
    (_, :multiply, :number(factor, _)) => values.fraction(@product(a, factor))
    (_, :multiply, _) if a == b or (@state.facts.entails(a) and @state.facts.entails(b)) =>
      values.fraction(@any_size())
    (_, :remainder, _) => values.fraction(@remainder(a, b))
    (_, :floor_divide, _) if b.as_number() is not none => values.whole(@floor_divide(a, b))
    (_, :divide, _) if b.as_number() is some(divisor) and divisor > 0 =>
      :near(@quotient(a, divisor))
    else => none
  }
}

// Keeps only a fraction's whole part.
fn Analysis.as_near(edit self, value: Value) -> Value {
  :scalar(values.Small { parts: some(parts), .. }) = value else return value
  :near(@quotient(parts, values.parts_in_one))
}

// Python stops with an error if a count or a position isn't whole.
fn Analysis.as_whole(edit self, value: Value) -> Value {
  :scalar(values.Small { parts: some(parts), .. }) = value else return value
  number = @fresh()
  @state.facts.equate(parts, number.times(values.parts_in_one))
  values.whole(number)
}
