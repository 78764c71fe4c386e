// Works out the digits of what the code computes, and what it costs to write that out. There are
// two sets of rules, and every difference between them is one of the matches in this file.
//
// The *basic* rules are tried first. They never trust a lone number that the function worked out
// and stopped following, so writing one out gives a string of unknown length. They can afford to be
// rough about how it was made: any float constant is just a constant, an operand's facts aren't
// consulted, and nothing records which sums went into it.
//
// The rules for *totals* are tried if that leaves the function unknown. They do trust such a number
// if it has few digits, so they have to notice one that's made from itself twice over. Each number
// records the operations that went into it, a recursive call's are told from its caller's, and what
// a decorator may have kept is long. They also know that 0.0, 1.0, a flag, a followed item and a
// quotient are short.
part of analysis

// An f-string's conversion, such as `!r`, counts fewer digits than `str` does.
type Writer = str | conversion

fn Analysis.digit_rules(self) -> digits.Rules { @setup.switches.digit_rules }

// Returns the digits of None, a float or a huge integer.
fn Analysis.constant_digits(self, constant: Expression) -> Digits {
  match @digit_rules() {
    :basic => digits.few
    :totals => {
      // A total may start from 0.0, and a product from 1.0.
      number = constant.text.to_float()
      if number == 0.0 { digits.of_items } else if number == 1.0 { digits.one } else { digits.few }
    }
  }
}

fn Analysis.operand_digits(self, value: Value) -> Digits {
  match @digit_rules() {
    :basic => value.digits()
    :totals if @is_followed_item(value) => digits.of_items
    :totals if digits.is_flag(value, @state.facts) => digits.few
    :totals => value.digits()
  }
}

// Returns the digits of the sum or the product that `expression` makes.
fn Analysis.combine(
  self,
  a: Digits,
  b: Digits,
  expression: Expression,
  is_product: Bool = false,
) -> Digits {
  match @digit_rules() {
    :basic => a.combined(b)
    :totals => {
      calls = @frames.filter_map(frame => frame.call)
      a.combined_at(b, is_product, calls + @place + [expression.id])
    }
  }
}

fn Analysis.digits_after(
  self,
  operator: Operator,
  left: Value,
  right: Value,
  expression: Expression,
) -> Digits {
  (a, b) = (@operand_digits(left), @operand_digits(right))
  match operator {
    :add | :subtract => @combine(a, b, expression)
    :multiply => @combine(a, b, expression, is_product: true)
    :floor_divide | :shift_right => a
    :remainder => b
    :bit_and | :bit_or | :bit_xor => a.or_else(b)
    :divide => digits.few
    :power if whole_part(right)?.as_number() is not none =>
      @combine(a, a, expression, is_product: true)
    :power | :shift_left => digits.many
  }
}

// Tells the totals that a recursive call works out from another call's, so that the two can be
// added.
fn Analysis.as_worked_out(self, take value: Value, call: Expression, arrival: State) -> Value {
  match @digit_rules() {
    :basic => {}
    :totals if @frame().saving is not none => {}  // A memo may hand both of them the same one.
    :totals => {
      given = @operations_given(arrival)
      value.edit_digits(known => { known = known.made_by(call.id, given) })
    }
  }

  value
}

// Returns the operations behind every number that a recursive call can see when it starts.
fn Analysis.operations_given(self, arrival: State) -> List<digits.Operation> {
  var given = List<digits.Operation>()
  for variable in Set.of(walks.variables(walks.reachable_expressions(@module, @frame().function))) {
    var seen = arrival.get(variable)
    seen.edit_digits(known => given.extend(known.operations))
  }

  given
}

// A decorator's stale answer may have been made from anything.
fn Analysis.as_kept(self, take answer: Value) -> Value {
  match @digit_rules() {
    :basic => {}
    :totals => if @frame().is_stale {
      answer.edit_digits(kept => { kept = digits.many })
    }
  }

  answer
}

// Bounds the digits of a quotient or a root, given its whole part.
fn Analysis.float_digits(self, whole: Linear) -> Growth? {
  match @digit_rules() {
    :basic => @followed_digits(whole)
    :totals => Growth {}
  }
}

// Bounds the digits of a number that isn't followed, and that no input was a source of.
fn Analysis.worked_out_digits(self, small: values.Small) -> Growth? {
  match @digit_rules() {
    :basic => none
    :totals if small.is_leftover => none  // Any code may have put it in the memo.
    :totals => if small.digits.are_many() { none } else { Growth {} }
  }
}

fn Analysis.followed_digits(self, number: Linear) -> Growth? { (try @order_of(number)).log() }

// Bounds the digits of every number in the value.
fn Analysis.most_digits(self, value: Value) -> Growth? {
  match value {
    :number(number, _) => @followed_digits(number)
    :near(whole) => @float_digits(whole)
    _ if value.digits().are_many() => none
    :collection(collection) => @most_digits(collection.item)
    :tuple(parts) => {
      var most = Growth {}
      for part in parts { most = most.plus(try @most_digits(part)) }
      most
    }
    :nothing | :scalar(_) | :mixed => Growth {}
  }
}

// Bounds the characters that each number in the value is written with.
fn Analysis.written_digits(self, value: Value, writer: Writer) -> Growth? {
  match (value, writer) {
    // Both count the digits of a lone number that's followed, or that the function worked out.
    (:number(_, _) | :near(_), _) => @most_digits(value)
    (:scalar(small), _) if small.origins.is_empty() => @worked_out_digits(small)

    // That leaves a number that may be an input's, and those in a collection.
    (_, :str) => @most_digits(value)
    (_, :conversion) => Growth {}
  }
}

// Returns the string that the value is written as.
fn Analysis.written(edit self, value: Value, writer: Writer, expression: Expression) -> Value {
  var work = Growth {}
  if not value.is_scalar() {
    work = @weight(value, expression)
    @charge(work, expression, "builds a new string")
  }

  size = @fresh_of_order(@written_digits(value, writer).map(each_number => work.times(each_number)))
  @state.facts.add(size)
  values.string(size)
}
