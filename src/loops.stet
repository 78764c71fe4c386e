// A loop costs the sum of its trips.
part of analysis

// One pass through a loop, from the top of any of its trips.
data Trip {
  exits: Flow,  // Here `next` means that the loop ended by itself.
  again: Path?,
  counters: List<Symbol> = [],  // The numbers that a `for` sets.
  inside: Facts = Facts {},     // What's known once they're set.
}

fn Trip.arrivals(self) -> List<State> {
  if @again is some(path) { [path.state] } else { [] }
}

fn Trip.add_facts(edit self, facts: [Linear]) {
  for fact in facts {
    if edit @again is some(path) { path.state.facts.add(fact) }
    for _, edit path in @exits.exits { path.state.facts.add(fact) }
  }
}

// How many trips there are, and why.
data Trips {
  count: Growth,
  reason: Text,
  scaled: Symbol? = none,  // It changes by a constant factor on each trip.
}

// Returns the item at `position`.
fn Analysis.draw(edit self, supply: Supply, position: Linear) -> Value {
  match supply {
    :counting(start, step) => values.whole(linear.combine(start, 1, position, step))
    :between(least, most) => values.whole(@fresh_between(least, most))
    :items(_) | :entries(_, _) => @pick(@any_supplied(supply))
    :tuples(parts) => :tuple(parts.map(part => @draw(part, position)))
  }
}

// Gives each number in `target` a symbol with its name, so that the body's costs can mention it.
fn Analysis.name_counters(edit self, target: Expression) -> List<Symbol> {
  if target.form is :display(_, parts) { return parts.flat_map(part => @name_counters(part)) }
  :variable(variable) = target.form else return []
  :number(number, []) = @state.get(variable) else return []  // An input's item has no bound.
  counter = @symbols.add_named(variable.name)
  @state.facts.equate(linear.symbol(counter), number)
  @state.variables[variable] = values.whole(linear.symbol(counter))
  [counter]
}

// Runs the body from `fork.yes`, and sorts out where it goes next.
fn Analysis.run_body(edit self, body: [Statement], fork: Fork) -> Trip {
  var exits = Flow {}
  @add_exit(edit exits, :next, fork.no)
  if body.is_empty() and not fork.yes.state.is_reachable() { @remark_dead("The body") }
  var flow = @run_block(body, fork.yes.state)
  if flow.exits.swap_remove(:next) is some(path) { @add_exit(edit flow, :continued, path) }
  @add_exits(edit exits, fork.yes.cost, flow)
  again = exits.exits.swap_remove(:continued)
  Trip { exits, again }
}

fn Analysis.for_trip(edit self, target: Expression, source: Source, body: [Statement]) -> Trip {
  counter = cycle.trip_counter(target.id)
  :number(position, _) = @state.get(counter) else panic("the counter is a number")
  left = source.count.minus(position)
  var ended = @state.facts.given(left)
  if not @state.facts.entails(source.count) {
    ended = ended.either(@state.facts.given(position.negated()))
  }

  var fork = @fork(@state.facts.given(left.offset(-1)), ended), counters = List<Symbol>()
  fork.yes = {
    @resume(fork.yes)
    @state.variables[counter] = values.whole(position.offset(1))
    @assign_all([target], [@draw(source.supply, position)])
    counters = @name_counters(target)
    @path()
  } catch Unreached(_) {
    @dead_end()
  }

  Trip { ..@run_body(body, fork), counters, inside: fork.yes.state.facts }
}

fn Analysis.for_trips(
  edit self,
  expression: Expression,
  source: Source,
  cycle: Cycle,
  trip: Trip,
) -> Trips {
  for counter in trip.counters {
    extent = @symbols.magnitude(linear.symbol(counter), trip.inside, cycle.scope)
      else fail no_bound(expression)
    @symbols.set_role(counter, :bounded(extent))
  }

  // Python stops with an error if any other kind of collection grows under a loop.
  for arrival in trip.arrivals() {
    for (held, size) in source.held {
      if arrival.get(held) is :collection(list)
          and list.kind is :list
          and not arrival.facts.entails(size.minus(list.size)) {
        fail Unknown {
          line: expression.line,
          reason: "`{held.name}` may grow while the loop goes through it",
        }
      }
    }
  }

  count = @symbols.upper(source.count, cycle.entry.facts)?.growth else fail no_bound(expression)
  Trips { count, reason: "Each trip takes one item from `{expression.text}`" }
}

// Returns what all of the trips cost, and says how they add up.
fn Analysis.sum_trips(
  edit self,
  each_trip: Growth,
  trips: Trips,
  trip: Trip,
  cycle: Cycle,
) -> Growth? {
  var body = List<cost.Series>()
  for term in each_trip.terms {
    largest = try @symbols.resolve(term.growth(), cycle.scope)
    is_geometric = (trips.scaled is some(scaled) and term.pace(scaled).degree > 0)
      or trip.counters.any(counter => term.pace(counter).is_exponential())
    body.push(cost.Series { largest, is_geometric })
  }

  total = cost.summed(trips.count, body)
  largest = try @symbols.resolve(each_trip, cycle.scope)
  product = "{@symbols.text(trips.count)} trips × {@symbols.text(largest)} = {@symbols.text(total)}"
  sum = "Σ {@symbols.text(each_trip)} over the trips{@limits_text(each_trip, cycle)}"
  @remark(
    if body.any(series => series.is_geometric) {
      "{sum}. That's a geometric series, which its largest term dominates: {@symbols.text(total)}."
    } else if largest != each_trip {
      "{sum}. That's at most {product}."
    } else {
      "The body's cost is multiplied: {product}."
    }
  )
  total
}

// Says how large the changing quantities in `work` can get.
fn Analysis.limits_text(self, work: Growth, cycle: Cycle) -> Text {
  limits = work.symbols().filter(symbol => symbol >= cycle.scope).filter_map(symbol => {
    name = @symbols.name(symbol)
    meaning = if name.ends_with("'") { " (the current `{name.trim_chars("'")}`)" } else { "" }
    "{name}{meaning} is {@symbols.text(try @symbols.resolve(Growth.of(symbol), cycle.scope))}"
  })

  if limits.is_empty() { "" } else { ", where {limits.join(" and ")}" }
}

// Returns the ways out of the whole loop. It's none if their costs depend on something unbounded.
fn Analysis.leave_loop(edit self, trip: Trip, trips: Trips, count: Linear, cycle: Cycle) -> Flow? {
  var repeated = Cost {}, flow = Flow {}

  // A memo's probe leaves some trips out. If that's all of them, the loop may still make none.
  if trip.again is some(again) and not again.cost.routes.is_empty() {
    repeated = again.cost.repeated(count, try @sum_trips(again.cost.work(), trips, trip, cycle))
  }

  var exits = copy trip.exits.exits
  for exit, edit path in exits {
    for edit route in path.cost.routes {
      route.work = try @symbols.resolve(route.work, cycle.scope)
    }

    @add_exit(edit flow, exit, Path { state: path.state, cost: repeated.then(path.cost) })
  }

  flow
}

// Follows the body until what's assumed at its top holds on every trip.
fn Analysis.settled_trip(
  edit self,
  code: syntax.Loop,
  source: Source?,
  edit cycle: Cycle,
  mark: Mark,
) -> Trip {
  loop {
    @rewind(mark)
    @pivots = Pivots {}
    @state = cycle.head
    @cost = Cost {}
    trip = match (code.header, source) {
      (:for_each(target, _), some(items)) => @for_trip(target, items, code.body)
      (:while_true(condition), _) => @run_body(code.body, @test_on(@path(), condition))
      (:for_each(_, _), none) => panic("a `for` has a source")
    }

    if cycle.settle(trip.arrivals(), edit @symbols) { return trip }
    for counter in trip.counters { @symbols.set_role(counter, :hidden) }
  }
}

// Counts the trips, and adds up their costs. It's none if the body has to be followed again, with
// its costs written in other terms.
fn Analysis.add_up_loop(
  edit self,
  header: syntax.Header,
  source: Source?,
  take trip: Trip,
  cycle: Cycle,
  mark: Mark,
) -> Flow? {
  moves = cycle.moves(trip.arrivals())
  var pending = copy cycle.carried
  trips = match (header, source) {
    (:for_each(_, expression), some(items)) => @for_trips(expression, items, cycle, trip)
    (:while_true(condition), _) => {
      // The limit that the loop runs up to may itself be changing.
      cycle.bound_slots(edit pending, moves, none, edit @symbols)
      @while_trips(condition, cycle, trip, mark)
    }
    (:for_each(_, _), none) => panic("a `for` has a source")
  }

  cycle.bound_slots(edit pending, moves, trips.count, edit @symbols)
  trip.add_facts(cycle.distances(moves, trips.count, edit @symbols))
  if @leave_loop(trip, trips, source?.count else linear.number(1), cycle) is some(flow) {
    reason = if trip.again is none {
      "The loop never goes round a second time."
    } else {
      "{trips.reason}, so there are {@symbols.text(trips.count)} trips."
    }

    @steps.insert(mark.steps, Step { depth: @depth, content: :remark(reason) })
    @symbols.retire(cycle.scope)
    return flow
  }

  if not cycle.avoid(pending, edit @symbols) {
    reason = "no bound was found on the sizes that its body works on"
    fail Unknown { line: @line, reason, is_about_sizes: true }
  }

  none
}

fn Analysis.run_trips(edit self, code: syntax.Loop, source: Source?, counter: Variable?) -> Flow {
  var cycle = Cycle(@state, counter, edit @symbols)
  mark = @mark()
  loop {
    var trip = @settled_trip(code, source, edit cycle, mark)
    trip.add_facts(cycle.learn(trip.arrivals(), @gaps[mark.gaps..]))
    if @finish_loop(code.header, source, trip, cycle, mark) is some(flow) { return flow }
  }
}

fn Analysis.repeat(edit self, code: syntax.Loop) -> Flow {
  var source: Source? = none, counter: Variable? = none, held = List<Variable>()
  if code.header is :for_each(target, expression) {
    items = @open(expression)
    variable = cycle.trip_counter(target.id)
    @state.variables[variable] = values.whole(linear.number(0))
    held = items.held.map(pair => pair.0) + [variable]
    source = items
    counter = variable
  }

  spent = copy @cost
  var trips = @run_trips(code, source, counter), flow = Flow {}
  @pivots = Pivots {}
  for _, edit path in trips.exits {
    path.state.variables.retain((variable, _) => not held.has(variable))
  }

  for exit, path in trips.exits {
    cost = spent.then(path.cost)
    if exit is :next {
      @add_exits(edit flow, cost, @run_block(code.otherwise, path.state))
      @pivots = Pivots {}
    } else {
      @add_exit(edit flow, if exit is :broke { :next } else { exit }, Path {
        state: path.state,
        cost,
      })
    }
  }

  flow
}
