// Counts the values that a recursive function's changing parameters can take.
import ./cycle { Carried, Cycle, Move }
import ./facts { Facts }
import ./growth { Growth }
import ./linear { Linear }
import ./symbols { Symbols }

// `slots` are the parameters that change, and `gauges` are sums that the code compares with 0.
pub data Calls {
  cycle: read Cycle,
  slots: List<Carried>,
  moves: List<Move>,
  depth: Growth?,
  gauges: List<Linear>,
  divisors: List<Int>,
}

// How many values one parameter takes. If there's a `stop`, which is at least 0 in every call that
// recurses, then `count` leaves out the calls where it isn't, and only `whole_count` has those.
pub data Range { count: Growth, stop: Linear? = none, whole_count: Growth? }

fn lowest(options: [Growth?]) -> Growth? {
  var best: Growth? = none
  for option in options {
    if option is some(count) and not (best is some(known) and not count.is_below(known)) {
      best = count
    }
  }

  best
}

fn drop(move: Move, sum: Linear) -> Linear { sum.minus(sum.substitute(move.values)) }

// Returns how many values `quantity` can have, by how far it gets from 0 or from the slot's start.
fn Calls.spread(self, slot: Carried, quantity: Linear, facts: Facts, symbols: Symbols) -> Growth? {
  anchors: List<Linear> = [linear.number(0), slot.initial]
  lowest(anchors.map(anchor => {
    above = try symbols.upper(quantity.minus(anchor), facts, @cycle.scope)
    below = try symbols.upper(anchor.minus(quantity), facts, @cycle.scope)
    above.growth.plus(below.growth)
  }))
}

// Every value but the first is one that some move sets it to.
fn Calls.settings(self, slot: Carried, changes: [Move], symbols: Symbols) -> Growth? {
  var count = Growth {}
  for move in changes {
    count = count.plus(try @spread(slot, move.next(slot), Facts { cases: [move.case] }, symbols))
  }

  count
}

// After k divisions by c, however they're rounded, n is within a constant of n / c^k.
fn Calls.quotients(self, slot: Carried, changes: [Move], symbols: Symbols) -> Growth? {
  is_divided = @divisors.any(
    divisor => divisor >= 2 and changes.all(move => {
      error = move.next(slot).times(divisor).minus(slot.now())
      move.case.ceiling(error) is not none and move.case.ceiling(error.negated()) is not none
    })
  )

  if not is_divided { return none }
  (try symbols.magnitude(slot.initial, @cycle.entry.facts, @cycle.scope)).growth.log()
}

// It can't get further from its start than its longest step, taken at every level.
fn Calls.travel(self, slot: Carried, changes: [Move], symbols: Symbols) -> Growth? {
  var longest = Growth {}
  for move in changes {
    step = try symbols.magnitude(drop(move, slot.now()), Facts { cases: [move.case] }, @cycle.scope)
    longest = longest.plus(step.growth)
  }

  (try @depth).times(longest)
}

// Whether it depends on the changing parameters, and on nothing else that changes.
fn Calls.is_about_slots(self, sum: Linear) -> Bool {
  @cycle.carried.all(slot => sum.coefficient(slot.symbol) == 0 or @slots.has(slot))
}

pub fn Calls.range(self, slot: Carried, symbols: Symbols) -> Range? {
  changes = @moves.filter(move => {
    step = drop(move, slot.now())
    not (move.case.entails(step) and move.case.entails(step.negated()))
  })

  whole_count = lowest([
    @spread(slot, slot.now(), @cycle.head.facts, symbols),
    @settings(slot, changes, symbols),
    @quotients(slot, changes, symbols),
    @travel(slot, changes, symbols),
  ])

  var best = whole_count.map(count => Range { count, whole_count })
  recursing = Facts { cases: @moves.map(move => move.case) }
  for gauge in @gauges.filter(gauge => gauge.coefficient(slot.symbol) != 0) {
    // A base case at 0 itself can be counted with the rest, since it's just one more value.
    stop = gauge.offset(-min(recursing.floor(gauge) else continue, 0))
    count = @spread(slot, slot.now(), @cycle.head.facts.given(stop), symbols) else continue
    if best is some(known) and not count.is_below(known.count) { continue }
    best = Range { count, stop, whole_count }
  }

  best
}

// Whether no call can lead to one with the same parameters, which a memo wouldn't have an answer
// for yet. A move that lowers a sum which none raises can't be part of such a round.
pub fn Calls.never_repeat(self) -> Bool {
  var sums = @gauges.filter(gauge => @is_about_slots(gauge)), open = copy @moves
  for at, a in @slots {
    for b in @slots[..at] {
      sums.append([a.now().plus(b.now()), a.now().plus(b.now()).negated()])
    }
  }

  while not open.is_empty() {
    count = open.size
    for sum in sums {
      if not open.all(move => move.case.entails(drop(move, sum))) { continue }
      open.retain(move => not move.case.entails(drop(move, sum).offset(-1)))
    }

    if open.size == count { return false }
  }

  true
}
