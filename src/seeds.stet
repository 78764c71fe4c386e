// A memo that's written as `{0: 0, 1: 1}` needs no other base case. While the setup has seeds, each
// dict's value carries the keys that it's sure to still have, and a key that's missing is none of
// them.
part of analysis

fn Analysis.starting_keys(self, display: Expression) -> List<Int> {
  if @setup.switches.seeds.is_empty() { return [] }
  copy @module.starting_keys.get(display.id) else []
}

// Splits on a test such as `n in memo`, once its two sides have been evaluated.
fn Analysis.test_for_key(edit self, wanted: Value, condition: Expression) -> Fork {
  var fork = @undecided()
  if not @setup.switches.seeds.has(:lookup(condition.id)) { return fork }
  (dict, _) = stores.lookup_in(condition) else panic("it's a lookup")
  keys = @state.get(dict).keys()
  :number(key, _) = wanted else return fork
  if keys.is_empty() { return fork }

  ending = if keys.size == 1 { "that's a base case" } else { "those are base cases" }
  @remark("`{dict.name}` starts with {inputs.keys_text(keys)}, so {ending}.")

  if @widening(condition, key.offset(-keys[0])) is some(relation) {
    last = linear.number(if relation is :at_most { keys[keys.size - 1] } else { keys[0] })
    fork.no = @compare_numbers(relation, wanted, values.whole(last)).no
    return fork
  }

  // Keys in a row are ruled out together, so a long table takes no more cases than a short one.
  var missing = Facts { cases: [] }, above = copy @state.facts
  for at, known in keys {
    gap = key.offset(-known)
    starts_row = at == 0 or keys[at - 1] < known - 1
    ends_row = at == keys.size - 1 or keys[at + 1] > known + 1
    if starts_row {
      missing = missing.either(above.given(gap.negated().offset(-1)))
    }

    if ends_row { above = above.given(gap.offset(-1)) }
    if starts_row or ends_row { @gaps.push(gap) }
  }

  fork.no.state.facts = missing.either(above)
  fork
}
