// In knapsack or making change, a number drops by an item of a list. Items are otherwise opaque, so
// while a memo's savings are being counted, those of some input lists are followed as numbers.
part of analysis

// Each item of the `lists` that's subtracted is assumed to be at least 1. `reads` has the value of
// `list[index]`, so that a test on `weights[i]` says something about the next `weights[i]`.
data Items {
  lists: List<Input>,
  symbols: Set<Symbol> = Set(),
  reads: List<(Variable, Linear, Value)> = [],
}

// Returns a small value that has just been taken from a collection, as a number if it's followed.
fn Analysis.take_item(edit self, small: values.Small) -> Value {
  is_followed = small.item_of is some(list)
    and @frames.last()?.saving is some(saving)
    and saving.items.lists.has(list)
  if not is_followed or not small.is_int { return :scalar(small) }
  symbol = @symbols.add()
  if small.origins.any(input => @is_followed_as_fraction(input)) {
    return values.fraction(linear.symbol(symbol), small.origins)
  }

  if edit @edited_frame().saving is some(saving) { saving.items.symbols.add(symbol) }
  :number(linear.symbol(symbol), small.origins)
}

fn Analysis.is_followed_item(self, value: Value) -> Bool {
  whole_part(value)?.as_symbol() is some(symbol)
    and @frames.last()?.saving is some(saving)
    and saving.items.symbols.has(symbol)
}

// Returns what an earlier read of the same item gave, or else `item`.
fn Analysis.recall_item(edit self, whole: Expression, index: Value, take item: Value) -> Value {
  (:variable(list), :number(at, _)) = (whole.form, index) else return item
  if item is not :number(_, _) and not item.is_fraction() { return item }
  if not (@frame().outer.has(list) or @is_unchanged_parameter(list)) { return item }
  if not (@state.get(list) is :collection(_)) { return item }
  edit saving = @edited_frame().saving else return item
  if saving.items.reads.first_where(known => known.0 == list and known.1 == at) is some(known) {
    return known.2
  }

  saving.items.reads.push((list, copy at, copy item))
  item
}

// The assumption is only made here, so that it rules out no code that tests an item first.
fn Analysis.note_drop(edit self, amount: Value) {
  saving = @frames.last()?.saving else return
  for input in amount.origins().filter(input => input.path == [:item]) {
    @subtracted.push_unique(Input { parameter: input.parameter })
  }

  :number(number, _) = amount else return
  for (symbol, coefficient) in number.terms {
    if coefficient < 0 or not saving.items.symbols.has(symbol) { continue }
    narrowed = @state.facts.given(linear.symbol(symbol).offset(-1))
    if not narrowed.is_impossible() { @state.facts = narrowed }
  }
}
