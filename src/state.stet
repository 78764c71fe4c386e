// All that's known at one point in a function.
import ./digits
import ./facts { Facts }
import ./linear
import ./symbols { Symbols }
import ./syntax { Variable }
import ./values { Home, Value }

// It `is_moot` if a dict's keys show that it can't be reached, as under `if memo is None:`. The
// code there is still explained, but a dict that it puts in the memo's place costs the memo no
// keys.
pub data State {
  variables: Map<Variable, Value> = Map(),
  facts: Facts = Facts {},
  is_moot: Bool = false,
}

pub fn unreachable() -> State { State { facts: Facts { cases: [] } } }

pub fn State.is_reachable(self) -> Bool { not @facts.is_impossible() }

pub fn State.get(self, variable: Variable) -> Value { @variables.get(variable) else :nothing }

pub fn State.homes(self) -> Set<Home> {
  var homes = Set<Home>()
  for _, value in @variables { homes.extend(value.homes()) }
  homes
}

// Returns the item of each collection that may be at one of these homes.
pub fn State.items_at(self, homes: [Home]) -> List<Value> {
  var items = List<Value>()
  for _, value in @variables { items.append(value.items_at(homes)) }
  items
}

// Returns what's known where two paths meet. A slot that differs gets a new symbol, and the facts
// keep a case for what it equals on each path.
pub fn State.join(take self, take other: State, edit symbols: Symbols) -> State {
  if not @is_reachable() { return other }
  if not other.is_reachable() { return self }
  var variables = Map<Variable, Value>()
  for variable in values.union(@variables.keys(), other.variables.keys()) {
    ours = @get(variable)
    theirs = other.get(variable)
    if ours == theirs {
      variables[variable] = ours
      continue
    }

    var shape =
      values.unify(digits.at_join(ours, theirs, @facts), digits.at_join(theirs, ours, other.facts))
    if @is_moot != other.is_moot and edit shape is :collection(dict) {
      dict.keys = if @is_moot { theirs.keys() } else { ours.keys() }
    }

    (left, right) = (ours.slots(shape), theirs.slots(shape))
    variables[variable] = shape.filled(at => {
      if left[at].value == right[at].value { return left[at].value }
      joined = linear.symbol(symbols.add())
      @facts.equate(joined, left[at].value)
      other.facts.equate(joined, right[at].value)
      joined
    })
  }

  State { variables, facts: @facts.either(other.facts), is_moot: @is_moot and other.is_moot }
}
