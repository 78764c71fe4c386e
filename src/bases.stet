// Finds the equations that stop a recursive function, whatever values it runs on.
import ./syntax { Expression, Module, Statement }
import ./walks

// Returns the id of each equation whose truth would help the condition to come out as `outcome`. A
// value that's tested by itself is an equation with 0 when it's false.
fn equations_in(condition: Expression, outcome: Bool) -> List<Int> {
  match condition.form {
    :opposite(inner) => equations_in(inner, not outcome)
    :both(a, b) | :either(a, b) => equations_in(a, outcome) + equations_in(b, outcome)
    :comparison(relation, _, _) => if relation is :equal and outcome { [condition.id] } else { [] }
    else => if outcome { [] } else { [condition.id] }
  }
}

fn recurses(pieces: [read Expression], function: Size) -> Bool {
  not walks.calls(pieces, function).is_empty()
}

// Whether one side of a branch leads to no call, when there are `later` from its line on.
fn is_base_case(side: [Statement], other: [Statement], function: Size, later: Int) -> Bool {
  leaves = side.last()?.action is some(:give(_) | :throw(_) | :break_loop | :continue_loop)
  skipped = walks.calls(walks.expressions(other), function).size
  not recurses(walks.expressions(side), function) and (leaves or (skipped > 0 and skipped == later))
}

// Returns the id of each equation that leads to a base case.
pub fn equations(module: Module, function: Size) -> List<Int> {
  body = module.functions[function].body
  calls = walks.calls(walks.expressions(body), function)
  var ids = List<Int>()
  for statement in walks.statements(body) {
    :branch(condition, yes, no) = statement.action else continue
    later = calls.count(call => call.line >= statement.line)
    if is_base_case(yes, no, function, later) { ids.append(equations_in(condition, true)) }
    if is_base_case(no, yes, function, later) { ids.append(equations_in(condition, false)) }
  }

  for expression in walks.expressions(body) {
    match expression.form {
      :choice(condition, yes, no) => {
        skips_calls = recurses(walks.parts(no), function)
        if skips_calls != recurses(walks.parts(yes), function) {
          ids.append(equations_in(condition, skips_calls))
        }
      }
      :either(first, rest) | :both(first, rest) if recurses(walks.parts(rest), function) =>
        ids.append(equations_in(first, expression.form is :either(_, _)))
      else => {}
    }
  }

  ids
}
