import ./values { Collection }

const x = Variable { scope: 0, name: "x" }

fn list(size: Int, site: Int, item: Value = :nothing) -> Value {
  :collection(Collection { kind: :list, size: linear.number(size), item, homes: [Home { site }] })
}

fn joined(a: Value, b: Value) -> State {
  var symbols = Symbols()
  State { variables: Map.of_pairs([(x, a)]) }.join(
    State { variables: Map.of_pairs([(x, b)]) },
    edit symbols,
  )
}

fn ranges(state: State) -> Text {
  slots = state.get(x).slots(state.get(x), "x")
  slots
    .map(
      slot => "{slot.name} {state.facts.floor(slot.value) else -1} to {state.facts.ceiling(slot.value) else -1}"
    )
    .join(", ")
}

test "after a join, a size is what it was on one of the paths" {
  state = joined(list(2, 1), list(5, 2, list(7, 3)))
  expect ranges(state) == "len(x) 2 to 5, len(x[...]) 0 to 7"
  expect state.homes() == Set.of([Home { site: 1 }, Home { site: 2 }, Home { site: 3 }])
}

test "unlike values are joined without losing a size" {
  three = values.whole(linear.number(3))
  expect ranges(joined(:nothing, three)) == "x 0 to 3"
  expect joined(three, values.opaque()).get(x) == values.opaque()
  expect joined(three, list(4, 1)).get(x) is :collection(Collection { may_be_scalar: true, .. })
  expect joined(values.string(linear.number(1)), list(4, 1)).get(x) == :mixed
}

test "a path that can't be reached adds nothing" {
  var symbols = Symbols()
  state = joined(list(1, 1), list(1, 1))
  expect unreachable().join(state, edit symbols) == state
}
