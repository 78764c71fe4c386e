// Assignments, and changes to a collection, which every other name for it has to see.
part of analysis

// Gives the collection that `receiver` names a new size, and stores `item` in it.
fn Analysis.change(
  edit self,
  receiver: Expression,
  target: Collection,
  size: Linear,
  item: Value = :nothing,
) {
  if target.kind is :text | :tuple | :range { fail unclear(receiver) }
  if item.homes().any(home => target.homes.has(home)) {
    fail Unknown { line: receiver.line, reason: "it may store `{receiver.text}` inside itself" }
  }

  difference = size.minus(target.size)
  may_grow = not @state.facts.entails(difference.negated())
  may_shrink = not @state.facts.entails(difference)
  if target.homes.any(home => home.is_kept)
      and (may_grow or may_shrink or not (item is :nothing or item.is_scalar())) {
    reason = "it may change `{receiver.text}`, which a decorator keeps for later calls"
    fail Unknown { line: receiver.line, reason }
  }

  @changes.push(Change {
    homes: target.homes,
    may_grow,
    may_shrink,
    item: digits.in_summary(item, @state.facts),
    facts: @state.facts,
  })

  var variables = replace(edit @state.variables, Map())
  for variable, edit value in variables {
    is_receiver = receiver.form is :variable(named) and named == variable
    value.edit_collections((collection, depth) => {
      if not collection.homes.any(home => target.homes.has(home)) { return }
      collection.item = @either_item(collection.item, item)
      if may_shrink { collection.keys.clear() }
      if is_receiver and depth == 0 {
        collection.size = size
        return
      }

      // This may or may not be the same object.
      most = if may_grow {
        collection.size.plus(@larger(difference, linear.number(0)))
      } else {
        collection.size
      }

      least = if may_shrink { linear.number(0) } else { collection.size }
      collection.size = if depth > 0 { most } else { @fresh_between(least, most) }
    })
  }

  @state.variables = variables
  @pivots = Pivots {}
}

// Returns the size after adding `count` items, of which a set or a dict may have some already.
fn Analysis.size_with(edit self, collection: Collection, count: Linear) -> Linear {
  most = collection.size.plus(count)
  if collection.kind is :set | :dict { @fresh_between(collection.size, most) } else { most }
}

fn Analysis.extend(
  edit self,
  receiver: Expression,
  target: Collection,
  more: Collection,
  expression: Expression,
) {
  item = looped_item(more)
  each_item = if target.kind is :set { @weight(item, expression) } else { Growth {} }
  @charge(@bound(more.size, expression).times(each_item), expression, "adds the items one by one")
  @change(receiver, target, @size_with(target, more.size), item)
}

fn Analysis.store(edit self, receiver: Expression, target: Collection, key: Value, value: Value) {
  if target.kind is :dict {
    @change(receiver, target, @size_with(target, linear.number(1)), :tuple([key, value]))
  } else {
    @learn(target.origins, :suggests(:list))
    @change(receiver, target, target.size, value)
  }
}

fn Analysis.unpack(edit self, value: Value, count: Size, expression: Expression) -> List<Value> {
  if value is :tuple(parts) {
    if parts.size != count { fail Unreached {} }
    return parts
  }

  item = looped_item(@as_collection(value, expression))
  List.filled_by(count, _ => @pick(item))
}

fn Analysis.assign_all(edit self, targets: [Expression], given: [Value]) {
  for at, target in targets { @state.variables[temporary(target)] = given[at] }
  for target in targets { @assign(target) }
}

// Assigns the value that's being held for `target`.
fn Analysis.assign(edit self, target: Expression) {
  match target.form {
    :variable(variable) => {
      @state.variables[variable] = @release(temporary(target))
      @pivots.forget(variable)
    }
    :display(_, parts) =>
      @assign_all(parts, @unpack(@release(temporary(target)), parts.size, target))
    :index(receiver, index) => {
      (whole, key) = @evaluate_pair(receiver, index)
      @store(receiver, @indexed(whole, key, target), key, @release(temporary(target)))
      @note_store(target)
    }
    :unsupported(reason) => fail Unknown { line: target.line, reason }
    else => fail Unknown {
      line: target.line,
      reason: "assigning to `{target.text}` isn't supported",
    }
  }
}

// Returns the new value for `target`, which `current` was read from, after an operator such as
// `+=`.
fn Analysis.updated(
  edit self,
  target: Expression,
  current: Value,
  operator: Operator,
  operand: Expression,
) -> Value {
  @state.variables[temporary(target)] = current
  right = @evaluate(operand)
  left = @state.get(temporary(target))
  whole = Expression { ..target, text: "{target.text} {operator.sign}= {operand.text}" }
  if operator is :add and left is :collection(known) { @learn_from_sum(known, right) }
  if left is :collection(list) and list.kind is not :text | :tuple | :range {
    // These change the object itself, and don't make a copy.
    if operator is not :add or list.kind is :dict or list.may_be_scalar { fail unclear(target) }
    @extend(target, list, @as_collection(right, operand), whole)
    changed = @release(temporary(target))
    return if target.form is :variable(variable) { @state.get(variable) } else { changed }
  }

  @operate(operator, @release(temporary(target)), right, whole)
}

fn Analysis.update(edit self, target: Expression, operator: Operator, operand: Expression) {
  :index(receiver, index) = target.form
    else return @assign_all([target], [@updated(target, @evaluate(target), operator, operand)])

  (whole, key) = @evaluate_pair(receiver, index)
  @state.variables[temporary(receiver)] = whole
  value = @updated(target, @index(whole, key, target), operator, operand)
  collection = @as_collection(@release(temporary(receiver)), receiver)
  item: Value = if collection.kind is :dict { :tuple([:nothing, value]) } else { value }
  @change(receiver, collection, collection.size, item)
}
