// What `@cache` and `@lru_cache` cost, whether or not their savings are counted.
part of analysis

// `subject` begins the reason for refusing it, as in "`f(xs)` passes".
fn Analysis.require_hashable(
  edit self,
  value: Value,
  cache: syntax.Cache,
  line: Int,
  subject: Str,
) {
  var parts = copy value
  parts.edit_collections((collection, _) => {
    if collection.kind is :tuple | :text | :range { return }
    if @setup.learn_hashed(collection.origins) { fail StartAgain { learned: @setup.learned } }
    reason = "{subject} a {collection.kind.noun}, and `{cache.text}` has to hash its arguments"
    fail Unknown { line, reason }
  })
}

// Whether it's a parameter that still has the object that it was given.
fn Analysis.is_unchanged_parameter(self, variable: Variable) -> Bool {
  @frames.any(frame => {
    @module.functions[frame.function].parameters.any(parameter => {
      parameter.variable == variable and not parameter.is_reassigned
    })
  })
}

fn Analysis.charge_hashing(
  edit self,
  cache: syntax.Cache,
  arguments: [Expression],
  given: [Value],
  call: Expression,
) {
  var work = Growth {}
  for at, argument in arguments {
    var value = copy given[at]
    @require_hashable(value, cache, call.line, "`{call.text}` passes")

    // A string remembers its hash, but a tuple doesn't.
    if argument.form is :variable(variable) and @is_unchanged_parameter(variable) {
      value.edit_collections((collection, _) => {
        if collection.kind is :text { collection.size = linear.number(1) }
      })
    }

    work = work.plus(@weight(value, call))
  }

  @charge(work, call, "hashes its arguments")
}

// Returns the variables from around a function that its cached answers depend on.
fn Analysis.surrounding(self, function: Size, state: State) -> List<Variable> {
  definition = @module.functions[function]
  if definition.cache is none or not definition.is_nested { return [] }
  walks.variables(walks.reachable_expressions(@module, function))
    .filter(variable => state.variables.has(variable))
}

// Whether those variables may have had other values in an earlier call. Only the inputs' symbols
// are sure to mean the same each time.
fn Analysis.may_be_stale(edit self, function: Size) -> Bool {
  now = @surrounding(function, @state).map(variable => @state.get(variable))
  if now.is_empty() { return false }
  slots = now.flat_map(value => value.slots(value))
  @surroundings.get_or_insert(function, now) != now
    or slots.any(slot => slot.value.terms.any(term => term.0 >= @input_count))
}

// A decorator may answer a call without running it. That matters if the call would have changed
// the variables around it, or if they've changed since the answer was kept.
fn Analysis.allow_for_hit(edit self, edit end: Path) {
  var hit = copy @frame().cycle.entry
  @drop_locals(edit hit)
  has_effects = @surrounding(@frame().function, hit)
    .any(variable => hit.get(variable) != end.state.get(variable))
  if not end.state.is_reachable() or not (has_effects or @frame().is_stale) { return }
  @state = hit
  answer = end.state.get(returned_value).as_item().filled(_ => @any_size())
  @state.variables[returned_value] = @as_kept(answer)
  end = @join(copy end, Path { state: @state, cost: Cost {} })
}
