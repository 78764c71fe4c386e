// Evaluates expressions, and splits a path in two at a condition.
part of analysis

data Fork { yes: Path, no: Path }

fn Fork.opposite(take self) -> Fork { Fork { yes: @no, no: @yes } }

// A value that's still needed is kept with the variables, so that it sees any change to its object.
fn temporary(expression: Expression) -> Variable {
  Variable { scope: -1 - expression.id, name: expression.text }
}

fn Analysis.release(edit self, variable: Variable) -> Value {
  @state.variables.swap_remove(variable) else panic("it was held")
}

fn Analysis.evaluate_all(edit self, expressions: [Expression]) -> List<Value> {
  for expression in expressions {
    value = @evaluate(expression)
    @state.variables[temporary(expression)] = value
  }

  expressions.map(expression => @release(temporary(expression)))
}

fn Analysis.evaluate_pair(edit self, left: Expression, right: Expression) -> (Value, Value) {
  first = @evaluate(left)
  @state.variables[temporary(left)] = first
  second = @evaluate(right)
  (@release(temporary(left)), second)
}

fn Analysis.evaluate(edit self, expression: Expression) -> Value {
  max_depth 300

  match expression.form {
    :integer(number) => values.whole(linear.number(number))
    :other_constant => values.opaque(digits: @constant_digits(expression))
    :string(size) =>
      :collection(Collection { kind: :text, size: linear.number(size), is_literal: true })
    :variable(variable) => @state.variables.get(variable) else fail Unreached {}
    :lasting_dict(variable, reason) => @state.variables.get(variable)
      else fail Unknown { line: expression.line, reason }
    :constant(at) => @evaluate(Expression { ..expression, form: @module.constants[at] })
    :binary(operator, left, right) => {
      (first, second) = @evaluate_pair(left, right)
      @operate(operator, first, second, expression)
    }
    :comparison(_, _, _) | :opposite(_) | :holding(_, _) => {
      var fork = @test(expression)
      fork.yes.state.variables[temporary(expression)] = values.whole(linear.number(1))
      fork.no.state.variables[temporary(expression)] = values.whole(linear.number(0))
      @rejoin(fork, expression)
    }
    :both(left, right) | :either(left, right) => {
      first = @evaluate(left)
      @state.variables[temporary(expression)] = first
      var fork = @truth(first)
      if expression.form is :either(_, _) { fork = fork.opposite() }
      fork.yes = @evaluate_on(fork.yes, right, temporary(expression))
      @rejoin(fork, expression)
    }
    :choice(condition, yes, no) => {
      var fork = @test(condition)
      fork.yes = @evaluate_on(fork.yes, yes, temporary(expression))
      fork.no = @evaluate_on(fork.no, no, temporary(expression))
      @rejoin(fork, expression)
    }
    :template(parts) => @template(@evaluate_all(parts), expression)
    :conversion(conversion) => @written(@evaluate(conversion.value), :conversion, expression)
    :display(kind, items) => @display(kind, items, expression)
    :index(whole, key) => {
      (first, second) = @evaluate_pair(whole, key)
      @recall_item(whole, second, @index(first, second, expression))
    }
    :slice(slice) => @slice(slice, expression)
    :method(receiver, name, arguments) => @call_method(receiver, name, arguments, expression)
    :builtin(name, arguments) => @call_builtin(name, arguments, expression)
    :call(function, arguments) => @call(function, arguments, expression)
    :comprehension(comprehension) => {
      if comprehension.is_lazy {
        fail Unknown {
          line: expression.line,
          reason: "a generator is only supported inside a call such as `sum` or `join`",
        }
      }

      @comprehend(comprehension, expression)
    }
    :unsupported(reason) => fail Unknown { line: expression.line, reason }
    :key_function(_, _) => fail unsupported(expression)
  }
}

fn Analysis.dead_end(self) -> Path { Path { state: state.unreachable(), cost: @cost } }

// Goes on from `start` into a conditional operand.
fn Analysis.enter(edit self, take start: Path) {
  @resume(start)
  if not @visit() { fail Unreached {} }
}

// Continues `start` by putting the value of `expression` in a variable.
fn Analysis.evaluate_on(
  edit self,
  take start: Path,
  expression: Expression,
  into: Variable,
) -> Path {
  if not start.state.is_reachable() { @remark_dead("`{expression.text}`") }
  @inside(expression.id, analysis => {
    {
      analysis.enter(start)
      analysis.state.variables[into] = analysis.evaluate(expression)
      analysis.path()
    } catch Unreached(_) {
      analysis.dead_end()
    }
  })
}

// Joins the two sides, and returns the value that they left for `expression`.
fn Analysis.rejoin(edit self, take fork: Fork, expression: Expression) -> Value {
  joined = @join(fork.yes, fork.no)
  @resume(joined)
  @release(temporary(expression))
}

fn Analysis.test_on(edit self, take start: Path, condition: Expression) -> Fork {
  @inside(condition.id, analysis => {
    {
      analysis.enter(start)
      analysis.test(condition)
    } catch Unreached(_) {
      Fork { yes: analysis.dead_end(), no: analysis.dead_end() }
    }
  })
}

fn Analysis.test(edit self, condition: Expression) -> Fork {
  match condition.form {
    :opposite(inner) => @test(inner).opposite()
    :both(left, right) => {
      first = @test(left)
      second = @test_on(first.yes, right)
      Fork { yes: second.yes, no: @join(first.no, second.no) }
    }
    :either(left, right) => {
      first = @test(left)
      second = @test_on(first.no, right)
      Fork { yes: @join(first.yes, second.yes), no: second.no }
    }
    :holding(held, inner) => {
      for (variable, operand) in held { @state.variables[variable] = @evaluate(operand) }
      var fork = @test(inner)
      for (variable, _) in held {
        _ = fork.yes.state.variables.swap_remove(variable)
        _ = fork.no.state.variables.swap_remove(variable)
      }

      fork
    }
    :comparison(:member, left, right) if right.form is :method(_, "keys", _) => {
      @state.variables[temporary(left)] = @evaluate(left)
      _ = @gather(right)
      wanted = @release(temporary(left))
      @charge(@weight(wanted, condition), condition, "hashes its key")
      @test_for_key(wanted, condition)
    }
    :comparison(relation, left, right) => {
      (first, second) = @evaluate_pair(left, right)
      if (relation, first, second) is (:equal, :number(a, _), :number(b, _)) {
        return @equation(a, b, condition)
      }

      var fork = @compare(relation, first, second, condition)
      if relation is :same | :equal and right.form is :other_constant and first.has_keys() {
        fork.yes.state.is_moot = true
      }

      fork
    }
    else => {
      value = @evaluate(condition)
      :number(number, _) = value else return @truth(value)
      @equation(number, linear.number(0), condition).opposite()
    }
  }
}

fn Analysis.fork(edit self, take yes: Facts, take no: Facts) -> Fork {
  if yes.is_impossible() or no.is_impossible() { @has_dead_end = true }
  Fork {
    yes: Path { state: State { variables: @state.variables, facts: yes }, cost: @cost },
    no: Path { state: State { variables: @state.variables, facts: no }, cost: @cost },
  }
}

fn Analysis.undecided(self) -> Fork { Fork { yes: @path(), no: @path() } }

fn Analysis.is_zero(edit self, quantity: Linear) -> Fork {
  @gaps.push(quantity)
  known = @state.facts
  @fork(
    known.given(quantity).given(quantity.negated()),
    known.given(quantity.offset(-1)).either(known.given(quantity.negated().offset(-1))),
  )
}

fn Analysis.truth(edit self, value: Value) -> Fork {
  match value {
    :number(number, _) | :scalar(values.Small { parts: some(number), .. }) =>
      @is_zero(number).opposite()
    :collection(collection) if not collection.may_be_scalar => {
      var fork = @is_zero(collection.size).opposite()
      fork.no.state.is_moot = value.has_keys()
      fork
    }
    else => @undecided()
  }
}
