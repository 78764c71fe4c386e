// A call to another function in the file is followed as if its body were written there.
part of analysis

// A call that's in progress. `outer` has the variables that outlive it.
data Frame {
  function: Size,
  call: Int?,  // The id of the expression that began it. It's none for the first.
  outer: Set<Variable>,
  cycle: Cycle,
  summary: Summary = Summary(),
  measure: Measure? = none,
  lessons: Int = 0,
  saving: Saving? = none,
  unsaved: Text? = none,   // Says why its memo saves nothing, if it has one.
  is_stale: Bool = false,  // A decorator may have answers from when other variables were different.
}

const returned_value = Variable { scope: -1, name: "the returned value" }

fn Analysis.frame(self) -> read Frame { @frames.last() else panic("all code is in a function") }

fn Analysis.drop_locals(self, edit state: State) {
  outer = @frame().outer
  state.variables.retain((variable, _) => outer.has(variable))
}

fn Analysis.give(self, edit state: State, take value: Value) {
  @drop_locals(edit state)
  state.variables[returned_value] = value
}

// Evaluates the arguments, and returns the value of each parameter.
fn Analysis.bind(
  edit self,
  function: syntax.Function,
  arguments: Arguments,
  call: Expression,
) -> Map<Variable, Value> {
  mismatch = Unknown {
    line: call.line,
    reason: "`{call.text}` doesn't match the parameters of `{function.name}`",
  }

  written = arguments.positional + arguments.named.map(pair => pair.1)
  given = @evaluate_all(written)
  if function.cache is some(cache) { @charge_hashing(cache, written, given, call) }
  var bound = Map<Variable, Value>(), used = 0
  for at, parameter in function.parameters {
    named = arguments.named.find_where(pair => pair.0 == parameter.variable.name)
    position: Int? = if at < arguments.positional.size {
      at
    } else {
      named.map(index => arguments.positional.size + index)
    }

    if position is not none { used += 1 }
    bound[parameter.variable] = match position {
      some(index) => given[index]
      none => @evaluate(parameter.default else fail mismatch)
    }
  }

  if used != given.size { fail mismatch }
  bound
}

// Runs the body once. Falling off the end counts as returning, and raising as a cost of returning.
fn Analysis.run_to_return(edit self, take start: State) -> Path {
  var flow = @run_block(@module.functions[@frame().function].body, start)
  var end = Path { state: state.unreachable(), cost: Cost { routes: [] } }
  for exit, edit path in flow.exits {
    if exit is :next { @give(edit path.state, values.brief()) }
    end = @join(end, path)
  }

  end
}

fn Analysis.run_function(
  edit self,
  function: Size,
  parameters: Map<Variable, Value>,
  call: Int? = none,
) -> Path {
  outer = Set.of(@state.variables.keys())
  is_stale = @may_be_stale(function)
  for variable, value in parameters { @state.variables[variable] = value }
  memo = @find_memo(function)
  if memo?.dict is some(dict) { @treat_as_memo(dict.variable) }
  @frames.push(Frame { function, call, outer, cycle: Cycle(@state, none, edit @symbols), is_stale })
  var end = if memo is some(found) { @run_memo(found) } else { @run_frame() }
  @allow_for_hit(edit end)
  _ = @frames.pop()
  @pivots = Pivots {}
  end
}

// Returns the home of something that a call made, as its caller sees it.
fn Analysis.made_by(self, call: Expression, home: Home) -> Home {
  is_cached = call.form is :call(function, _) and @module.functions[function].cache is not none
  Home { ..home, call: call.id, is_kept: home.is_kept or is_cached }
}

fn Analysis.call(edit self, function: Size, arguments: Arguments, call: Expression) -> Value {
  parameters = @bind(@module.functions[function], arguments, call)
  if @frame().function == function { return @call_itself(parameters, call) }
  if @frames.any(frame => frame.function == function) {
    fail Unknown { line: call.line, reason: "recursion through another function isn't supported" }
  }

  var existing = @state.homes()
  for _, value in parameters { existing.extend(value.homes()) }
  (spent, was_quiet) = (copy @cost, replace(edit @is_quiet, false))
  @remark("`{call.text}` runs these lines:")
  @depth += 1
  var end = @run_function(function, parameters, call.id)
  @depth -= 1
  @is_quiet = was_quiet
  @remark("So `{call.text}` costs {@symbols.text(end.cost.work())}.")

  // What this call made is not what another call of the same function makes.
  for _, edit value in end.state.variables {
    value = value.rehomed(home => [if existing.has(home) { home } else { @made_by(call, home) }])
  }

  @resume(Path { state: end.state, cost: spent.then(end.cost) })
  var answer = @release(returned_value)

  // Any other caller gets the same object from a decorator, and may have taken entries from it.
  if @module.functions[function].cache is not none {
    answer.edit_collections((collection, _) => collection.keys.clear())
  }

  answer
}

fn Analysis.comprehend(
  edit self,
  comprehension: syntax.Comprehension,
  expression: Expression,
) -> Value {
  outer = Set.of(@state.variables.keys())
  (spent, was_quiet) = (copy @cost, replace(edit @is_quiet, true))
  share = @pivot_share(comprehension)
  pivots = copy @pivots
  @remark("`{expression.text}` is a loop.")
  var flow = @run_block(comprehension.body, @state)
  @is_quiet = was_quiet
  cost = spent.then(flow.total())
  @resume(Path { state: flow.exits.swap_remove(:next)?.state else state.unreachable(), cost })
  collected = @release(comprehension.collected)
  if share is some(most) and collected is :collection(kept) {
    @state.facts.add(most.minus(kept.size))
    @pivots = pivots
  }

  @state.variables.retain((variable, _) => outer.has(variable))
  collected
}
