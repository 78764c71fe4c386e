// What a recursive call is taken to return and to change. It starts out too hopeful, and is
// weakened until the function's own body bears it out.
import ./cycle { Cycle }
import ./facts { Facts }
import ./linear { Linear }
import ./state { State }
import ./values { Home, Value }

// What has been done to a collection.
pub data Effect {
  may_grow: Bool = false,
  may_shrink: Bool = false,
  lengthens_items: Bool = false,
  item: Value = :nothing,
}

pub data Change { homes: List<Home>, effect: Effect }

// A limit on one length in the result, and how many of the candidates have been tried for it.
data Guess { limit: Linear? = linear.number(0), tried: Size = 1 }

// If the limit doesn't hold for `length`, this moves on to the next. Each sum is tried as it is,
// then with 1 more, and then with as much more as this pass needed.
fn Guess.revise(edit self, length: Linear, sums: [Linear], facts: Facts) {
  if not (@limit is some(limit) and not facts.entails(limit.minus(length))) { return }
  @limit = none
  while @limit is none and sums.get(@tried / 3) is some(sum) {
    if facts.ceiling(length.minus(sum)) is some(needed) {
      @limit = sum.offset(if @tried % 3 < 2 { @tried % 3 } else { needed })
    }

    @tried += 1
  }
}

pub type Summary {
  pub readonly result: Value = :nothing,
  guesses: List<Guess> = [],
  effects: Map<Home, Effect> = Map(),
}

pub fn Summary.new() -> Summary { Summary {} }

pub fn Effect.also(self, other: Effect) -> Effect {
  Effect {
    may_grow: @may_grow or other.may_grow,
    may_shrink: @may_shrink or other.may_shrink,
    lengthens_items: @lengthens_items or other.lengthens_items,
    item: values.unify(@item, other.item).outline(),
  }
}

// What one call knows as new is old to the calls that it makes.
fn ageless(home: Home) -> Home { Home { ..home, is_old: false } }

pub fn Summary.effect_on(self, homes: [Home]) -> Effect {
  var effect = Effect {}
  for home in homes {
    if @effects.get(ageless(home)) is some(known) { effect = effect.also(known) }
  }

  effect
}

pub fn Summary.has_effects(self) -> Bool { not @effects.is_empty() }

pub fn Summary.limit(self, position: Int) -> Linear? { @guesses[position].limit }

pub fn Summary.forget_limits(edit self) { @guesses = @result.slots(@result).map(_ => Guess {}) }

// A result is often no longer than one of the inputs, than the gap between two, or than two
// together.
fn candidates(inputs: [Linear]) -> List<Linear> {
  var sums: List<Linear> = [linear.number(0)]
  for a in inputs {
    for b in inputs { sums.push_unique(a.minus(b)) }
  }

  for a in inputs { sums.push_unique(a) }
  for at, a in inputs {
    for b in inputs[..at] { sums.push_unique(a.plus(b)) }
  }

  sums
}

// Returns true if it already accounts for a pass that made `changes` and returned `result` at
// `end`. `inputs` has the numbers and lengths in the parameters.
pub fn Summary.settle(
  edit self,
  cycle: Cycle,
  changes: [Change],
  inputs: [Linear],
  end: State,
  result: Value,
) -> Bool {
  before = copy self
  visible = cycle.head.homes()
  for change in changes {
    for home in change.homes.filter(home => visible.has(home)) {
      @effects[ageless(home)] = @effect_on([home]).also(change.effect)
    }
  }

  @result = values.unify(@result, result.as_item()).outline()
  if @result != before.result or @effects != before.effects {
    @forget_limits()
    return false
  }

  sums = candidates(inputs)
  for at, slot in result.as_item().slots(@result) {
    @guesses[at].revise(slot.value, sums, end.facts)
  }

  @guesses == before.guesses
}
