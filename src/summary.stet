// What a recursive call is taken to return and to change. It starts out too hopeful, and is
// weakened until the function's own body bears it out.
import ./cycle { Cycle }
import ./digits
import ./facts { Facts }
import ./linear { Linear }
import ./state { State }
import ./values { Home, Value }

// What a call may do to a collection. Unless it `lengthens_items`, nothing that it stores there is
// longer than the limit that the call was given on the items.
pub data Effect {
  may_grow: Bool = false,
  may_shrink: Bool = false,
  lengthens_items: Bool = false,
  item: Value = :nothing,
}

// One change to a collection. `facts` are those that held when `item` was stored in it.
pub data Change { homes: List<Home>, may_grow: Bool, may_shrink: Bool, item: Value, facts: Facts }

fn Change.stores_within(self, limit: Value) -> Bool {
  (stored, most) = (@item.slots(@item), limit.slots(@item))
  stored.size.all_below(at => @facts.entails(most[at].value.minus(stored[at].value)))
}

// Returns what it means for the caller of a call that began at `head`, and made all of `changes`.
fn Change.effect(self, head: State, changes: [Change]) -> Effect {
  var item = @item.outline()
  var lengthens_items = not head.items_at(@homes).all(limit => @stores_within(limit))

  // What the call made has no effects of its own, so what's done to it has to show in this one.
  visible = head.homes()
  item.edit_collections((collection, _) => {
    sites = collection.homes.filter(home => not visible.has(home)).map(home => home.site)
    for other in changes {
      if not other.homes.any(home => sites.has(home.site)) { continue }
      if other.may_grow or not other.item.slots(other.item).is_empty() { lengthens_items = true }
      added: Value = if other.item.homes().is_empty() { other.item.outline() } else { :mixed }
      collection.item = values.unify(collection.item, added)
    }
  })

  Effect { may_grow: @may_grow, may_shrink: @may_shrink, lengthens_items, item }
}

// A limit on one length in the result, and how many of the candidates have been tried for it.
data Guess { limit: Linear? = linear.number(0), tried: Size = 1 }

// If the limit doesn't hold for `length`, this moves on to the next. Each sum is tried as it is,
// then with 1 more, and then with as much more as this pass needed.
fn Guess.revise(edit self, length: Linear, sums: [Linear], facts: Facts) {
  if not (@limit is some(limit) and not facts.entails(limit.minus(length))) { return }
  @limit = none
  while @limit is none and sums.get(@tried / 3) is some(sum) {
    if facts.ceiling(length.minus(sum)) is some(needed) {
      @limit = sum.offset(if @tried % 3 < 2 { @tried % 3 } else { needed })
    }

    @tried += 1
  }
}

pub type Summary {
  pub readonly result: Value = :nothing,
  guesses: List<Guess> = [],
  effects: Map<Home, Effect> = Map(),
}

pub fn Summary.new() -> Summary { Summary {} }

pub fn Effect.also(self, other: Effect) -> Effect {
  Effect {
    may_grow: @may_grow or other.may_grow,
    may_shrink: @may_shrink or other.may_shrink,
    lengthens_items: @lengthens_items or other.lengthens_items,
    item: values.unify(@item, other.item).outline(),
  }
}

// What one call knows as new is old to the calls that it makes.
fn ageless(home: Home) -> Home { Home { ..home, is_old: false } }

pub fn Summary.effect_on(self, homes: [Home]) -> Effect {
  var effect = Effect {}
  for home in homes {
    if @effects.get(ageless(home)) is some(known) { effect = effect.also(known) }
  }

  effect
}

pub fn Summary.has_effects(self) -> Bool { not @effects.is_empty() }

pub fn Summary.limit(self, position: Int) -> Linear? { @guesses[position].limit }

pub fn Summary.forget_limits(edit self) { @guesses = @result.slots(@result).map(_ => Guess {}) }

// A result is often no longer than one of the inputs, than the gap between two, or than two
// together.
fn candidates(inputs: [Linear]) -> List<Linear> {
  var sums: List<Linear> = [linear.number(0)]
  for a in inputs {
    for b in inputs { sums.push_unique(a.minus(b)) }
  }

  for a in inputs { sums.push_unique(a) }
  for at, a in inputs {
    for b in inputs[..at] { sums.push_unique(a.plus(b)) }
  }

  sums
}

// Returns true if it already accounts for a pass that made `changes` and returned `result` at
// `end`. `inputs` has the numbers and lengths in the parameters.
pub fn Summary.settle(
  edit self,
  cycle: Cycle,
  changes: [Change],
  inputs: [Linear],
  end: State,
  result: Value,
) -> Bool {
  before = copy self
  visible = cycle.head.homes()
  for change in changes {
    for home in change.homes.filter(home => visible.has(home)) {
      @effects[ageless(home)] = @effect_on([home]).also(change.effect(cycle.head, changes))
    }
  }

  @result = values.unify(@result, digits.in_summary(result, end.facts)).outline()
  if @result != before.result or @effects != before.effects {
    @forget_limits()
    return false
  }

  sums = candidates(inputs)
  for at, slot in result.as_item().slots(@result) {
    @guesses[at].revise(slot.value, sums, end.facts)
  }

  @guesses == before.guesses
}
