// Sees that `[x for x in xs if x < pivot]` and `[x for x in xs if x >= pivot]` share out xs, as
// they do in a quicksort. Otherwise each could be all of it.
part of analysis

// How many items of `source` are below, equal to and above `pivot`. Those are pieces of code, so
// this only holds until a variable in them is set, or a collection changes.
data Split {
  source: Text,
  pivot: Text,
  variables: List<Variable>,
  below: Linear,
  equal: Linear,
  above: Linear,
}

// `picks` has pairs of a variable and the collection that it was read from.
data Pivots { splits: List<Split> = [], picks: List<(Variable, Variable)> = [] }

fn picked_from(expression: Expression) -> Variable? {
  if expression.form is :index(Expression { form: :variable(whole), .. }, _) { whole } else { none }
}

fn Pivots.forget(edit self, variable: Variable) {
  @splits.retain(split => not split.variables.has(variable))
  @picks.retain(pick => pick.0 != variable and pick.1 != variable)
}

// Forgets what was learned on one side of a branch.
fn Pivots.keep_shared(edit self, before: Pivots) {
  @splits.retain(split => before.splits.has(split))
  @picks.retain(pick => before.picks.has(pick))
}

// Notes an assignment that has just been made.
fn Pivots.remember(edit self, targets: [Expression], value: Expression) {
  [Expression { form: :variable(pivot), .. }] = targets else return
  if picked_from(value) is some(whole) and whole != pivot { @picks.push((pivot, whole)) }
}

// Returns the variables in an expression, if it's simple enough that its text says what it is.
fn variables_in(expression: Expression) -> List<Variable>? {
  if expression.text.ends_with("...") { return none }
  parts: List<Expression> = match expression.form {
    :variable(variable) => return [variable]
    :integer(_) | :constant(_) => []
    :index(left, right) | :binary(:add | :subtract | :floor_divide, left, right) => [left, right]
    :slice(slice) => [slice.whole] + [slice.start, slice.stop, slice.step].filter_map(end => end)
    :builtin("len", arguments) => arguments.positional
    else => return none
  }

  var variables = List<Variable>()
  for part in parts { variables.append(try variables_in(part)) }
  variables
}

fn Analysis.new_split(
  edit self,
  source: Expression,
  pivot: Expression,
  take variables: List<Variable>,
) -> Split {
  // The comprehension will explain and charge for its source.
  (mark, spent) = (@mark(), copy @cost)
  count = @gather(source).size
  @rewind(mark)
  @cost = spent

  (below, equal, above) = (@any_size(), @any_size(), @any_size())
  @state.facts.add(count.minus(below).minus(equal).minus(above))
  if source.form is :variable(whole) {
    is_picked = pivot.form is :variable(picked) and @pivots.picks.has((picked, whole))
    is_sequence = @state.get(whole) is :collection(Collection { kind: :list | :tuple, .. })
    is_present =
      is_picked or (picked_from(pivot) == whole and @state.facts.entails(count.offset(-1)))
    if is_sequence and is_present { @state.facts.add(equal.offset(-1)) }
  }

  Split { source: source.text, pivot: pivot.text, variables, below, equal, above }
}

// If the comprehension just compares each item with a pivot, returns the most items that it can
// keep.
fn Analysis.pivot_share(edit self, comprehension: syntax.Comprehension) -> Linear? {
  [_, Statement { action: :repeat(code), .. }] = comprehension.body else return none
  :for_each(Expression { form: :variable(item), .. }, source) = code.header else return none
  [Statement { action: :branch(condition, [Statement { action: :evaluate(keep), .. }], _), .. }] =
    code.body else return none
  :method(_, _, Arguments { positional: [Expression { form: :variable(_), .. }], .. }) =
    keep.form else return none
  :comparison(relation, left, pivot) = condition.form else return none
  variables = (try variables_in(source)) + (try variables_in(pivot))
  if left.form != :variable(item) or variables.has(item) { return none }

  split = @pivots.splits.first_where(
    known => (known.source, known.pivot, known.variables) == (source.text, pivot.text, variables)
  ) else @new_split(source, pivot, variables)
  @pivots.splits.push_unique(split)
  match relation {
    :less => split.below
    :at_most => split.below.plus(split.equal)
    :equal => split.equal
    :at_least => split.equal.plus(split.above)
    :greater => split.above
    :member | :same => none
  }
}
