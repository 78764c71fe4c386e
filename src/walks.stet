// Lists the pieces of a student's code, for questions that don't depend on its values.
import ./syntax { Arguments, Expression, Module, Statement, Variable }

// Returns every statement in the body, at any depth, in the order in which they're written.
pub fn statements(body: [Statement]) -> List<read Statement> {
  var all = List<read Statement>()
  for statement in body {
    all.push(statement)
    match statement.action {
      :branch(_, yes, no) => all.append(statements(yes) + statements(no))
      :repeat(code) => all.append(statements(code.body) + statements(code.otherwise))
      else => {}
    }
  }

  all
}

fn parts_of_all(wholes: [Expression]) -> List<read Expression> {
  var all = List<read Expression>()
  for whole in wholes { all.append(parts(whole)) }
  all
}

fn argument_parts(arguments: Arguments) -> List<read Expression> {
  var all = parts_of_all(arguments.positional)
  for (_, value) in arguments.named { all.append(parts(value)) }
  all
}

fn optional_parts(whole: Expression?) -> List<read Expression> {
  if whole is some(expression) { parts(expression) } else { [] }
}

// Returns the expression, and every other that's inside it.
pub fn parts(whole: Expression) -> List<read Expression> {
  var all = List<read Expression>()
  all.push(whole)
  match whole.form {
    :binary(_, a, b) | :comparison(_, a, b) | :both(a, b) | :either(a, b) | :index(a, b) =>
      all.append(parts(a) + parts(b))
    :opposite(inner) | :key_function(_, inner) => all.append(parts(inner))
    :conversion(conversion) => all.append(parts(conversion.value))
    :template(items) | :display(_, items) => all.append(parts_of_all(items))
    :holding(held, test) => {
      for (_, operand) in held { all.append(parts(operand)) }
      all.append(parts(test))
    }
    :choice(condition, yes, no) => all.append(parts(condition) + parts(yes) + parts(no))
    :comprehension(comprehension) => all.append(expressions(comprehension.body))
    :slice(slice) => {
      all.append(parts(slice.whole) + optional_parts(slice.start))
      all.append(optional_parts(slice.stop) + optional_parts(slice.step))
    }
    :call(_, arguments) | :builtin(_, arguments) => all.append(argument_parts(arguments))
    :method(receiver, _, arguments) => all.append(parts(receiver) + argument_parts(arguments))
    :integer(_) | :other_constant | :string(_) | :variable(_) | :constant(_) => {}
    :lasting_dict(_, _) | :unsupported(_) => {}
  }

  all
}

// Returns every expression in the body, at any depth.
pub fn expressions(body: [Statement]) -> List<read Expression> {
  var all = List<read Expression>()
  for statement in statements(body) {
    match statement.action {
      :evaluate(value) | :give(value) | :branch(value, _, _) => all.append(parts(value))
      :assign(targets, value) => all.append(parts_of_all(targets) + parts(value))
      :update(target, _, value) => all.append(parts(target) + parts(value))
      :throw(arguments) => all.append(parts_of_all(arguments))
      :repeat(code) => match code.header {
        :for_each(target, source) => all.append(parts(target) + parts(source))
        :while_true(condition) => all.append(parts(condition))
      }
      :break_loop | :continue_loop | :unsupported(_) => {}
    }
  }

  all
}

pub fn variable(expression: Expression) -> Variable? {
  if expression.form is :variable(named) | :lasting_dict(named, _) { named } else { none }
}

pub fn variables(pieces: [read Expression]) -> List<Variable> {
  pieces.filter_map(piece => variable(piece))
}

// Returns the variables that an assignment to `target` sets.
pub fn assigned(target: Expression) -> List<Variable> {
  match target.form {
    :variable(named) => [named]
    :display(_, items) => items.flat_map(item => assigned(item))
    else => []
  }
}

pub fn calls(pieces: [read Expression], function: Size) -> List<Expression> {
  pieces.filter_map(piece => {
    if piece.form is :call(callee, _) and callee == function { copy piece } else { none }
  })
}

// Returns every expression in the function, and in each that it may call.
pub fn reachable_expressions(module: Module, function: Size) -> List<read Expression> {
  var all = List<read Expression>()
  for callee in reachable(module, function) {
    all.append(expressions(module.functions[callee].body))
  }

  all
}

// Returns the function, and each that it may call, directly or not.
pub fn reachable(module: Module, function: Size) -> List<Size> {
  var found: Set<Size> = Set.of([function]), pending: List<Size> = [function]
  while pending.pop() is some(caller) {
    for expression in expressions(module.functions[caller].body) {
      if expression.form is :call(callee, _) and not found.has(callee) {
        found.add(callee)
        pending.push(callee)
      }
    }
  }

  found.into_list()
}
