// What a function's code shows about its memo, whatever values it runs on.
import ./stores { Key }
import ./syntax { Expression, Function, Module, Statement, Variable }
import ./walks

// `name` is how the student wrote it, and `flaw` says why it may not keep all the calls' answers.
pub data Memo { name: Text, flaw: Text? = none, dict: Dict? = none }

// A variable that's used as a memo. It only is one if it turns out to hold a dict.
pub data Dict {
  variable: Variable,
  key: List<Variable>,
  stores: stores.Verdict,
  is_made_here: Bool,  // The function itself can set it to a new dict.
}

fn cache_memo(cache: syntax.Cache) -> Memo {
  if cache.keeps_all { return Memo { name: cache.text } }
  Memo {
    name: cache.text,
    flaw: "`{cache.text}` may forget answers. Use `@cache` to keep them all",
  }
}

// Returns what may be the function's memo, the most promising first. `defaulted` has the parameters
// that are known to hold their default dict in the first call.
pub fn find(module: Module, function: Size, defaulted: [Variable] = []) -> List<Memo> {
  definition = module.functions[function]
  var found = List<Memo>()
  if is_recursive(module, function) {
    for (variable, key) in used_as_memos(definition) {
      dict = Dict {
        variable,
        key: key.parameters,
        stores: stores.check(function, definition, variable, key),
        is_made_here: values_of(variable, definition).any(value => makes_a_dict(value)),
      }

      flaw = unshared(module, function, variable, defaulted.has(variable))
      found.push(Memo { name: variable.name, flaw, dict })
    }
  }

  found.sort_by(memo => memo.flaw is not none or memo.dict?.stores.flaw is not none)
  if definition.cache is some(cache) { found.insert(0, cache_memo(cache)) }
  found
}

// Returns the dict that the calls get if they leave the parameter out.
pub fn default_dict(parameter: syntax.Parameter) -> Variable? {
  if parameter.default is some(Expression { form: :lasting_dict(dict, _), .. }) {
    dict
  } else {
    none
  }
}

// Returns each lasting dict that may be the memo of this function, or of one that it calls.
pub fn lasting_dicts(module: Module, function: Size) -> List<(Variable, Expression)> {
  if module.dicts.is_empty() { return [] }
  var used = Set<Variable>()
  for callee in walks.reachable(module, function) {
    variables = find(module, callee).filter_map(memo => memo.dict?.variable)
    used.extend(variables)
    for parameter in module.functions[callee].parameters {
      if variables.has(parameter.variable) and default_dict(parameter) is some(dict) {
        used.add(dict)
      }
    }
  }

  module.dicts.filter(dict => used.has(dict.0))
}

// Returns each expression that may give the value of this one.
fn choices(value: Expression) -> List<Expression> {
  match value.form {
    :choice(_, a, b) | :either(a, b) => choices(a) + choices(b)
    else => [value]
  }
}

// Returns what the function assigns to a variable.
fn values_of(variable: Variable, definition: Function) -> List<Expression> {
  var values = List<Expression>()
  for statement in walks.statements(definition.body) {
    if statement.action is :assign(targets, value)
        and targets.any(target => names(target, variable)) {
      values.append(choices(value))
    }
  }

  values
}

// Returns what an expression may stand for, directly or through a variable.
fn meanings(expression: Expression, definition: Function) -> List<Expression> {
  variable = walks.variable(expression) else return [expression]
  List.filled(1, expression) + values_of(variable, definition)
}

fn makes_a_dict(value: Expression) -> Bool {
  value.form is :display(:dict, _) | :builtin("dict", _)
}

// Returns each variable and key whose entry the function returns, and also tests for.
fn used_as_memos(definition: Function) -> List<(Variable, Key)> {
  var tested = List<(Variable, Key)>(), used = List<(Variable, Key)>()
  for expression in walks.expressions(definition.body) {
    (dict, key) = stores.lookup_in(expression) else continue
    tested.append(keys_in(key, definition).map(found => (dict, found)))
  }

  if tested.is_empty() { return [] }
  for statement in walks.statements(definition.body) {
    :give(value) = statement.action else continue
    for returned in choices(value).flat_map(choice => meanings(choice, definition)) {
      (dict, key) = stores.entry_in(returned) else continue
      for found in keys_in(key, definition) {
        if tested.has((dict, found)) { used.push_unique((dict, found)) }
      }
    }
  }

  used
}

// Returns the id of each test for a memo's key in this function.
pub fn own_lookups(module: Module, function: Size) -> List<Int> {
  if not is_recursive(module, function) { return [] }
  definition = module.functions[function]
  used = used_as_memos(definition)
  var ids = List<Int>()
  for expression in walks.expressions(definition.body) {
    (dict, key) = stores.lookup_in(expression) else continue
    if keys_in(key, definition).any(found => used.has((dict, found))) { ids.push(expression.id) }
  }

  ids
}

// Returns those of the functions that it calls, too.
pub fn lookups(module: Module, function: Size) -> List<Int> {
  walks.reachable(module, function).flat_map(callee => own_lookups(module, callee))
}

fn keys_in(expression: Expression, definition: Function) -> List<Key> {
  meanings(expression, definition).filter_map(meaning => stores.key_in(meaning, definition))
}

// Returns which way the condition goes if `variable` is a dict, where that's sure. One that has
// been filled isn't empty.
fn outcome(condition: Expression, variable: Variable, is_filled: Bool) -> Bool? {
  match condition.form {
    :opposite(inner) => not (try outcome(inner, variable, is_filled))
    :comparison(:same | :equal, left, Expression { form: :other_constant, .. })
      if names(left, variable) => false
    :variable(tested) if tested == variable and is_filled => true
    else => none
  }
}

// Whether assigning `value` to `variable` leaves the dict that's there.
fn keeps(value: Expression, variable: Variable, is_filled: Bool) -> Bool {
  match value.form {
    :choice(condition, yes, no) => outcome(condition, variable, is_filled) is some(holds)
      and keeps(if holds { yes } else { no }, variable, is_filled)
    :either(first, _) => is_filled and names(first, variable)
    else => names(value, variable)
  }
}

// Returns the first line that can put something else in place of the dict in `variable`.
fn replacing_line(body: [Statement], variable: Variable, is_filled: Bool) -> Int? {
  for statement in body {
    var targets = List<Expression>(), inner = List<Statement>()
    match statement.action {
      :assign(assigned, value) => if not keeps(value, variable, is_filled) { targets = assigned }
      :update(target, _, _) => targets = [target]
      :branch(condition, yes, no) => inner = match outcome(condition, variable, is_filled) {
        some(holds) => if holds { yes } else { no }
        none => yes + no
      }
      :repeat(code) => {
        if code.header is :for_each(target, _) { targets = [target] }
        inner = code.body + code.otherwise
      }
      else => {}
    }

    if targets.any(target => walks.assigned(target).has(variable)) { return statement.line }
    if replacing_line(inner, variable, is_filled) is some(line) { return line }
  }

  none
}

// Whether the statement puts a dict that has entries in place of an empty one.
fn fills(statement: Statement, variable: Variable) -> Bool {
  match statement.action {
    :assign([target], Expression { form: :either(tested, value), .. })
      | :branch(
        Expression { form: :opposite(tested), .. },
        [Statement { action: :assign([target], value), .. }],
        [],
      ) => names(tested, variable)
        and names(target, variable)
        and value.form is :display(:dict, [_, ..])
    else => false
  }
}

// Says why the recursive calls may not all get the same dict in `variable`.
fn unshared(module: Module, function: Size, variable: Variable, is_defaulted: Bool) -> Text? {
  definition = module.functions[function]
  calls = own_calls(module, function)
  if definition.parameters.find_where(parameter => parameter.variable == variable) is some(at) {
    // The default will do, unless it's mixed with another dict that the first call was given.
    may_leave_out = default_dict(definition.parameters[at]) is not none
      and (is_defaulted or not calls.any(call => passes_on(call, definition, at)))
    for call in calls {
      if passes_on(call, definition, at) { continue }
      if may_leave_out and argument(call, definition, at) is none { continue }
      return "`{call.text}` may not get the same `{variable.name}`"
    }
  }

  // `memo = memo or {0: 1}` only replaces the first call's, but `memo = memo or {}` can replace
  // any.
  is_filled = definition.body.any(statement => {
    fills(statement, variable) and calls.all(call => call.line > statement.line)
  })

  line = try replacing_line(definition.body, variable, is_filled)
  "`{calls[0].text}` may not get the same `{variable.name}`, which line {line} can replace"
}

fn own_calls(module: Module, function: Size) -> List<Expression> {
  walks.calls(walks.expressions(module.functions[function].body), function)
}

pub fn is_recursive(module: Module, function: Size) -> Bool {
  not own_calls(module, function).is_empty()
}

// Returns what a call gives the parameter at this position. It's none if that's left out.
fn argument(call: Expression, definition: Function, position: Size) -> Expression? {
  :call(_, arguments) = call.form else panic("it's a call")
  if arguments.positional.get(position) is some(given) { return given }
  name = definition.parameters[position].variable.name
  arguments.named.first_where(pair => pair.0 == name)?.1
}

fn names(expression: Expression, variable: Variable) -> Bool {
  expression.form is :variable(named) and named == variable
}

fn passes_on(call: Expression, definition: Function, position: Size) -> Bool {
  argument(call, definition, position) is some(given)
    and names(given, definition.parameters[position].variable)
}

// Whether the recursive calls all get the same object for a parameter, because each passes it on or
// each leaves it to its default.
pub fn is_passed_on(module: Module, function: Size, position: Size) -> Bool {
  definition = module.functions[function]
  calls = own_calls(module, function)
  is_kept = not definition.parameters[position].is_reassigned
  calls.all(call => argument(call, definition, position) is none)
    or (is_kept and calls.all(call => passes_on(call, definition, position)))
}
