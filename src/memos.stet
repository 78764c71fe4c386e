// What a function's code shows about its memo, whatever values it runs on.
import ./syntax { Expression, Function, Module, Variable }
import ./walks

// `name` is how the student wrote it, and `flaw` says why its savings can't be counted.
pub data Memo { name: Text, flaw: Text? = none }

pub fn find(module: Module, function: Size) -> Memo? {
  cache = try module.functions[function].cache
  if cache.keeps_all { return Memo { name: cache.text } }
  flaw = "`{cache.text}` may forget answers. Use `@cache` to keep them all"
  Memo { name: cache.text, flaw }
}

fn own_calls(module: Module, function: Size) -> List<Expression> {
  walks.calls(walks.expressions(module.functions[function].body), function)
}

pub fn is_recursive(module: Module, function: Size) -> Bool {
  not own_calls(module, function).is_empty()
}

// Returns what a call gives the parameter at this position. It's none if that's left out.
fn argument(call: Expression, definition: Function, position: Size) -> Expression? {
  :call(_, arguments) = call.form else panic("it's a call")
  if arguments.positional.get(position) is some(given) { return given }
  name = definition.parameters[position].variable.name
  arguments.named.first_where(pair => pair.0 == name)?.1
}

fn names(expression: Expression?, variable: Variable) -> Bool {
  expression?.form == :variable(variable)
}

// Whether the recursive calls all get the same object for a parameter, because each passes it on or
// each leaves it to its default.
pub fn is_passed_on(module: Module, function: Size, position: Size) -> Bool {
  definition = module.functions[function]
  parameter = definition.parameters[position]
  given = own_calls(module, function).map(call => argument(call, definition, position))
  given.all(value => value is none)
    or (not parameter.is_reassigned and given.all(value => names(value, parameter.variable)))
}
