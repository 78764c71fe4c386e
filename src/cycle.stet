// Works out what's true every time that a loop, or a recursive function, starts over.
//
// Each number or length that changes is *carried* by a symbol of its own. Likely facts about those
// symbols are assumed, and any that a trip doesn't preserve are dropped, until the rest all hold.
import ./digits
import ./facts { Case }
import ./growth { Growth, Symbol }
import ./linear { Linear }
import ./relations
import ./state { State }
import ./symbols { Extent, Symbols }
import ./syntax { Variable }
import ./values { Value }

pub data Carried {
  variable: Variable,
  position: Int,
  name: Text,
  is_length: Bool,
  symbol: Symbol,
  initial: Linear,
}

pub fn Carried.now(self) -> Linear { linear.symbol(@symbol) }

// The shape of each variable, and the names of the slots that change.
data Layout { shapes: Map<Variable, Value>, changing: Set<(Variable, Text)> }

pub type Cycle {
  pub readonly scope: Symbol,  // Older symbols mean the same on every trip.
  pub readonly entry: State,
  pub readonly head: State,
  pub readonly carried: List<Carried> = [],
  invariants: List<Linear> = [],
  layout: Layout,
}

// A `for` loop keeps the number of trips so far here.
pub fn trip_counter(id: Int) -> Variable { Variable { scope: -1 - id, name: "" } }

pub fn Cycle.new(entry: State, counter: Variable?, edit symbols: Symbols) -> Cycle {
  layout = Layout { shapes: entry.variables, changing: Set() }
  var cycle = Cycle { scope: symbols.next, entry, head: entry, layout }
  if counter is some(variable) {
    cycle.layout.changing.add((variable, ""))
    cycle.lay_out(edit symbols)
    cycle.assume(cycle.carried.map(slot => slot.now()))
  }

  cycle
}

fn Cycle.lay_out(edit self, edit symbols: Symbols) {
  symbols.retire(@scope)
  @carried.clear()
  for variable, shape in @layout.shapes {
    slots = @entry.get(variable).slots(shape, variable.name)
    @head.variables[variable] = shape.filled(position => {
      values.Slot { name, is_length, value } = slots[position]
      if not @layout.changing.has((variable, name)) { return value }
      symbol = if name == "" { symbols.add() } else { symbols.add_named(name, is_reserved: false) }
      @carried.push(Carried { variable, position, name, is_length, symbol, initial: value })
      linear.symbol(symbol)
    })
  }
}

fn Cycle.assume(edit self, take invariants: List<Linear>) {
  @head.facts = @entry.facts
  for fact in invariants { @head.facts.add(fact) }
  @invariants = invariants
}

// Returns a layout that also describes the states that arrive back at the start.
fn Cycle.widened(self, arrivals: [State]) -> Layout {
  original = @entry.homes()
  var layout = copy @layout
  for arrival in arrivals {
    for variable, value in arrival.variables {
      if value == @head.get(variable) { continue }
      aged = value.rehomed(home => [
        values.Home { ..home, is_old: home.is_old or not original.has(home) },
      ])
      known = layout.shapes.get(variable) else :nothing
      before = digits.at_join(known, aged, @entry.facts)
      var shape = values.unify(before, digits.at_join(aged, known, arrival.facts))

      // A symbol says nothing of digits, so they're left for a pass that starts without one.
      if known is :number(_, _)
          and @head.get(variable) != known
          and not shape.is_fraction()
          and edit shape is :scalar(small) {
        small.digits = before.digits()
      }

      if shape.outline() != known.outline() { layout.shapes[variable] = shape }
      initial = @entry.get(variable).slots(shape, variable.name)
      for at, slot in value.slots(shape) {
        if slot.value != initial[at].value { layout.changing.add((variable, initial[at].name)) }
      }
    }
  }

  layout
}

pub fn Cycle.fits(self, arrival: State) -> Bool { @widened([arrival]) == @layout }

// Returns what each carried symbol becomes.
pub fn Cycle.values_at(self, arrival: State) -> Map<Symbol, Linear> {
  Map.of(@carried, slot => {
    (slot.symbol, arrival.get(slot.variable).slots(@head.get(slot.variable))[slot.position].value)
  })
}

fn Cycle.true_at(self, candidates: [Linear], arrivals: [State]) -> List<Linear> {
  var kept = copy candidates
  for arrival in arrivals {
    next = @values_at(arrival)
    kept.retain(fact => arrival.facts.entails(fact.substitute(next)))
  }

  kept
}

// Each carried quantity may only rise, only fall, or stay positive.
fn Cycle.simple_candidates(self) -> List<Linear> {
  @carried.flat_map(slot => {
    moved = slot.now().minus(slot.initial)
    List.filled(1, moved) + [moved.negated(), slot.now(), slot.now().offset(-1)]
  })
}

// Returns true if the head already accounts for every arrival. Otherwise it's weakened, and the
// body has to be followed again.
pub fn Cycle.settle(edit self, arrivals: [State], edit symbols: Symbols) -> Bool {
  layout = @widened(arrivals)
  if layout != @layout {
    @layout = layout
    @lay_out(edit symbols)
    @assume(@true_at(@simple_candidates(), [@entry] + arrivals))
    return false
  }

  kept = @true_at(@invariants, arrivals)
  if kept.size == @invariants.size { return true }
  @assume(kept)
  false
}

// Whether `sum` means something at the top of every trip, and changes between them.
pub fn Cycle.is_about_carried(self, sum: Linear) -> Bool {
  inner = sum.terms.filter(term => term.0 >= @scope)
  not inner.is_empty() and inner.all(term => @carried.any(slot => slot.symbol == term.0))
}

pub fn Cycle.at_entry(self, sum: Linear) -> Linear {
  sum.substitute(Map.of(@carried, slot => (slot.symbol, slot.initial)))
}

// Writes the carried part of `sum` with the student's names.
pub fn Cycle.carried_text(self, sum: Linear) -> Text {
  names = Map.of(@carried, slot => (slot.symbol, slot.name))
  var part = linear.number(0)
  for slot in @carried {
    part = part.plus(slot.now().times(sum.coefficient(slot.symbol)))
  }

  part.text(symbol => names.get(symbol) else panic("it's carried"))
}

fn assuming(arrivals: [State], facts: [Linear]) -> List<State> {
  var narrowed = copy arrivals
  for edit arrival in narrowed {
    for fact in facts { arrival.facts.add(fact) }
  }

  narrowed
}

// Once it has settled, this finds and returns more facts that hold on every trip: that one side of
// a comparison never passes the other by more than 1, and that some quantities change in step.
pub fn Cycle.learn(edit self, arrivals: [State], gaps: [Linear]) -> List<Linear> {
  var candidates = List<Linear>()
  for gap in gaps.filter(gap => @is_about_carried(gap)) {
    for side in [gap, gap.negated()] {
      candidates.push_unique(side)
      candidates.push_unique(side.offset(1))
    }
  }

  // These may hold now, with the others' help.
  if not candidates.is_empty() { candidates.append(@simple_candidates()) }
  var learned = @true_at(candidates, [@entry]).filter(fact => not @head.facts.entails(fact))
  loop {
    kept = @true_at(learned, assuming(arrivals, learned))
    if kept.size == learned.size { break }
    learned = kept
  }

  in_step = relations.find(@carried, @moves(assuming(arrivals, learned)))
  learned.append(in_step.filter(fact => not @invariants.has(fact)))
  @assume(@invariants + learned)
  learned
}

// Returns an upper bound for sign * slot, if there's one in terms of what has been bounded so far.
// In each case it's either set to something bounded, or moves by a bounded step.
fn Cycle.reach(
  self,
  slot: Carried,
  sign: Int,
  moves: [Move],
  trips: Growth?,
  symbols: Symbols,
) -> Extent? {
  var reach = try symbols.upper(slot.initial.times(sign), @entry.facts, @scope)
  for move in moves {
    next = move.next(slot).times(sign)
    step = next.minus(slot.now().times(sign))
    if move.case.entails(step.negated()) { continue }
    direct = symbols.upper_in_case(next, move.case, @scope)
    gradual: Growth? = match (trips, symbols.upper_in_case(step, move.case, @scope)) {
      (some(count), some(each_step)) => count.times(each_step.growth)
      else => none
    }

    is_gradual =
      gradual is some(sum) and (direct.map(extent => sum.is_below(extent.growth)) else true)
    reach = reach.or_else(if is_gradual { Extent { growth: try gradual } } else { try direct })
  }

  reach
}

// One way back to the start: what's known there, and what each carried symbol becomes.
pub data Move { case: Case, values: Map<Symbol, Linear> }

pub fn Move.next(self, slot: Carried) -> Linear {
  @values.get(slot.symbol) else panic("it has every carried symbol")
}

pub fn Cycle.moves(self, arrivals: [State]) -> List<Move> {
  arrivals.flat_map(arrival => {
    values = @values_at(arrival)
    arrival.facts.cases.map(case => Move { case, values: copy values })
  })
}

// Bounds as many of the `pending` slots as it can, over all trips, and leaves the rest in the list.
pub fn Cycle.bound_slots(
  self,
  edit pending: List<Carried>,
  moves: [Move],
  trips: Growth?,
  edit symbols: Symbols,
) {
  loop {
    count = pending.size
    pending.retain(slot => {
      above = @reach(slot, 1, moves, trips, symbols) else return true
      below = match @head.facts.floor(slot.now()) {
        some(least) => Extent { exact: linear.number(-least) }
        none => @reach(slot, -1, moves, trips, symbols) else return true
      }

      symbols.set_role(slot.symbol, :bounded(above.or_else(below)))
      false
    })

    if pending.size == count { return }
  }
}

// Returns facts that say how far each slot gets from where it began. An outer loop needs those to
// see that it grows by steps.
pub fn Cycle.distances(self, moves: [Move], trips: Growth, edit symbols: Symbols) -> List<Linear> {
  var facts = List<Linear>()
  for slot in @carried {
    if @entry.get(slot.variable) is :nothing or slot.name == "" { continue }
    for sign in [1, -1] {
      travel = slot.now().minus(slot.initial).times(sign)
      if @head.facts.entails(travel.negated()) { continue }
      steps = moves.filter_map(
        move => symbols.upper_in_case(
          move.next(slot).minus(slot.now()).times(sign),
          move.case,
          @scope,
        )
      )
      if steps.size < moves.size { continue }
      var step = Growth {}
      for extent in steps { step = step.plus(extent.growth) }
      limit = symbols.add(:bounded(Extent { growth: trips.times(step) }))
      facts.push(linear.symbol(limit).minus(travel))
    }
  }

  facts
}

// Keeps costs from being written in terms of the `unbounded` slots on the next pass. Returns false
// if that's been tried.
pub fn Cycle.avoid(self, unbounded: [Carried], edit symbols: Symbols) -> Bool {
  if not unbounded.any(slot => symbols.is_measured(slot.symbol)) { return false }
  @reopen(unbounded, edit symbols)
  true
}

// Undoes `bound_slots`, for another pass.
pub fn Cycle.reopen(self, unbounded: [Carried], edit symbols: Symbols) {
  for slot in @carried {
    symbols.set_role(
      slot.symbol,
      if unbounded.has(slot) or slot.name == "" { :hidden } else { :measured },
    )
  }
}
