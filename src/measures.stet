// Finds the size that a recursive function's calls shrink, and forms its recurrence.
part of analysis

const around_names = ascii_set(" -()[]")

// `sum` is the size of a call, and `symbol` stands for it in costs. `parts` has the ids of the
// calls that are said to share out the input, in the order in which they're explained.
data Measure { sum: Linear, symbol: Symbol, shrinks: Map<Int, Shrink>, parts: List<Int> = [] }

// Returns what one run of `call` adds to the recurrence.
fn Measure.subproblem(self, call: Expression) -> Subproblem? {
  subscript = @parts.find(call.id).map(at => at + 1)
  Subproblem { count: :fixed(1), shrink: try @shrinks.get(call.id), subscript }
}

// Returns how deep the calls go, if the first is this large.
fn Measure.depth(self, first: Extent) -> Growth {
  divides = @shrinks.all((_, shrink) => shrink is :fraction(_, _))
  if divides { first.growth.log() } else { first.growth }
}

// Returns the ratios that a size might shrink to, smallest first.
fn Analysis.shrink_ratios(self) -> List<(Positive, Positive)> {
  var ratios = List<(Positive, Positive)>()
  for divisor in @divisors.keys().filter(divisor => divisor >= 2) {
    for numerator in 1..min(divisor, 10) {
      if numerator.gcd(divisor) == 1 { ratios.push((numerator, divisor)) }
    }
  }

  ratios.sorted_by(((numerator, divisor)) => F64(numerator) / F64(divisor))
}

// It's none unless the call is smaller than its caller, and is only made above some base case.
fn Analysis.shrink(self, size: Linear, turn: Turn) -> Shrink? {
  _ = try turn.facts.floor(size)
  drop = turn.drop(size)
  step = try Positive.of(try turn.facts.floor(drop))
  if turn.facts.ceiling(drop) == step { return :less_by(step) }
  for (numerator, denominator) in @shrink_ratios() {
    excess = linear.combine(size.minus(drop), denominator, size, -numerator)
    if turn.facts.ceiling(excess) is not none { return :fraction(numerator, denominator) }
  }

  :less_by(step)
}

fn Site.turn(self, cycle: Cycle) -> Turn {
  Turn { facts: @arrival.facts, next: cycle.values_at(@arrival) }
}

fn Analysis.find_measure(edit self, frame: Frame, mark: Mark) -> Measure {
  sites = copy @sites[mark.sites..]
  turns = sites.map(site => site.turn(frame.cycle))
  var sums = @gauges(frame.cycle, mark)
  falling = sums.filter(sum => turns.all(turn => turn.facts.entails(turn.drop(sum))))
  for at, a in falling {
    for b in falling[..at] { sums.push_unique(b.plus(a)) }
  }

  var best: (Linear, List<Shrink>)? = none, furthest = 0
  for sum in sums {
    var shrinks = List<Shrink>()
    for turn in turns { shrinks.push(@shrink(sum, turn) else break) }
    furthest = max(furthest, shrinks.size)
    if shrinks.size < turns.size { continue }
    divides = shrinks.all(shrink => shrink is :fraction(_, _))
    if best is none or divides { best = (sum, shrinks) }
    if divides { break }
  }

  (sum, shrinks) = best else {
    call = sites[furthest].call
    reason =
      "`{call.text}` wasn't found to get closer to a base case, so the recursion may never end"
    fail Unknown { line: call.line, reason, is_about_sizes: true }
  }

  // If the first call's size is n, then n can stand for any call's, unless that's n - i.
  defining = @defining_names(sum, frame.cycle)
  symbol = @symbols.add_named(@size_letter(frame, defining))
  if frame.cycle.at_entry(sum).as_symbol() is some(first)
      and @symbols.is_measured(first)
      and first < @input_count
      and not defining.has(@symbols.name(first)) {
    @symbols.rename(symbol, @symbols.name(first))
  }

  Measure {
    sum,
    symbol,
    shrinks: Map.of_pairs(List.filled_by(sites.size, at => (sites[at].call.id, shrinks[at]))),
  }
}

fn Analysis.size_letter(self, frame: Frame, taken: [Text]) -> Text {
  inputs.free_letter(@module.source(frame.function), @symbols, "", taken)
}

// Writes a call's size with the student's names, as in `n - i` or `len(xs)`.
fn Analysis.size_meaning(self, sum: Linear, cycle: Cycle) -> Text {
  sum.text(
    symbol => cycle.carried.first_where(slot => slot.symbol == symbol)?.name
      else @symbols.name(symbol)
  )
}

// Returns the names that can't stand for a call's size, because they help to define it. A size
// that's just one variable can go by that name, and then needs no definition.
fn Analysis.defining_names(self, sum: Linear, cycle: Cycle) -> List<Text> {
  meaning = @size_meaning(sum, cycle)
  meaning.split_in(around_names).filter(name => name != meaning).map(name => "{name}")
}

// Has costs written in terms of the call's size, and not of the variables that make it up.
fn Analysis.start_measuring(edit self, measure: Measure, edit start: State) {
  cycle = copy @frame().cycle
  for slot in cycle.carried {
    if measure.sum.coefficient(slot.symbol) != 0 { @symbols.set_role(slot.symbol, :hidden) }
  }

  @symbols.set_role(measure.symbol, :measured)

  // A base case's size may be far below 0, and T says nothing about work that grows down there. So
  // the symbol is only an upper limit on the size.
  start.facts.add(linear.symbol(measure.symbol))
  start.facts.add(linear.symbol(measure.symbol).minus(measure.sum))
  size = @symbols.name(measure.symbol)
  meaning = @size_meaning(measure.sum, cycle)
  definition = if meaning == size { "" } else { ", where {size} is {meaning}" }
  @remark("It calls itself. Let T({size}) be the cost of a call{definition}.")
}

// Writes a recursive call's cost, as in T(n/2), once that's known.
fn Analysis.call_text(self, call: Expression) -> Text? {
  measure = try @frame().measure
  "T({(try measure.subproblem(call)).size_text(@symbols.name(measure.symbol))})"
}

// Writes the work, after the calls of the routes that make the most.
fn Analysis.cost_text(self, cost: Cost) -> Text {
  most = cost.routes.map(route => route.calls.size).max()
  var options = List<Text>()
  for route in cost.routes.filter(
    route => route.calls.size == most and not route.calls.is_empty()
  ) {
    var counts = Map<Text, Int>()
    for call in route.calls {
      text = @call_text(@sites[call.site].call) else "T"
      counts.increment(if call.repeats.is_empty() { text } else { "Σ {text}" })
    }

    options.push_unique(
      counts.map((text, count) => if count == 1 { text } else { "{count}{text}" }).join(" + ")
    )
  }

  work = @symbols.text(cost.work())
  match options {
    [] => work
    [only] => "{only} + {work}"
    else => "max({options.join(", ")}) + {work}"
  }
}

fn Analysis.subproblem(self, call: cost.Call, measure: Measure) -> Subproblem {
  site = @sites[call.site]
  reason =
    "a loop repeats `{site.call.text}`, and its length isn't fixed or within the size of the call"
  refusal = Unknown { line: site.call.line, reason, is_about_sizes: true }
  loops: List<recurrence.Count> = call.repeats.map(trips => {
    if site.arrival.facts.ceiling(trips) is some(times) { return :fixed(max(times, 1)) }
    :size_plus(max(site.arrival.facts.ceiling(trips.minus(measure.sum)) else fail refusal, 0))
  })

  count = recurrence.nested_count(loops) else fail refusal
  once = measure.subproblem(site.call) else panic("every call was measured")
  Subproblem { ..once, count }
}

// Calls share out the input if their sizes add up to no more than their caller's, when all are
// counted from the smallest that a call can be. If so, this returns how much more than their
// caller's they may add up to, counted from 0.
fn Analysis.overlap(self, calls: [cost.Call], measure: Measure, cycle: Cycle) -> growth.Natural? {
  [_, .., last] = calls else return none
  if calls.any(call => not call.repeats.is_empty()) { return none }
  facts = @sites[last.site].arrival.facts
  sizes = calls.map(call => measure.sum.substitute(cycle.values_at(@sites[call.site].arrival)))
  floors = sizes.filter_map(size => facts.floor(size))
  if floors.size < sizes.size { return none }
  least = floors.min() else panic("there are calls")
  allowed = linear.number(least).times(sizes.size - 1)
  var excess = measure.sum.negated()
  for size in sizes { excess = excess.plus(size) }
  if not facts.entails(allowed.minus(excess)) { return none }
  max(min(facts.ceiling(excess) else allowed.constant, allowed.constant), 0)
}

fn Analysis.remark_on_repeats(edit self, calls: [cost.Call], function: syntax.Function) {
  texts = calls.map(call => @sites[call.site].call.text)
  if texts.first_where(text => texts.count(other => other == text) > 1) is some(text) {
    @remark(
      "Python doesn't reuse the answer to `{text}`, so it counts each time that it's written."
    )
  }

  for statement in function.body {
    :branch(condition, [Statement { action: :give(_), .. }], _) = statement.action else continue
    if calls.size > 1 and condition.form is :comparison(:member, _, _) {
      @remark(
        "If line {statement.line} finds remembered answers, the real cost may be far below this bound."
      )
    }
  }
}

// Solves the recurrence of each route, and explains the costliest. Returns the total, and the
// measure's `parts` that the explanation needs.
fn Analysis.solve(
  edit self,
  frame: Frame,
  measure: Measure,
  routes: [cost.Route],
) -> (Growth, List<Int>) {
  // In a single chain of calls, only the last one reaches a base case.
  is_chain =
    routes.all(route => route.calls.size <= 1 and route.calls.all(call => call.repeats.is_empty()))
  calling = routes.filter(route => not route.calls.is_empty())
  work = Cost { routes: if is_chain { calling } else { routes } }.work()
  size = @symbols.name(measure.symbol)
  var total = Growth {}, costliest: (cost.Route, Recurrence, Solution)? = none
  var equations = List<Recurrence>(), sharing = Set<Int>()
  for route in calling {
    equation = Recurrence {
      size: measure.symbol,
      calls: route.calls.map(call => @subproblem(call, measure)),
      work,
      is_partition: @overlap(route.calls, measure, frame.cycle) is not none,
    }

    equations.push_unique(equation)
    solution = equation.solve(size)
    if solution.uses_partition { sharing.extend(route.calls.map(call => call.site)) }

    // Calls that share out the input win a tie, since they'd look exponential without their limits.
    wins_tie = solution.uses_partition
      and costliest is some((_, _, shown))
      and not shown.uses_partition
      and total.is_at_most(solution.total)
    if costliest is none or wins_tie or not solution.total.is_at_most(total) {
      costliest = (route, equation, solution)
    }

    total = total.plus(solution.total)
  }

  (route, equation, solution) = costliest else panic("some route makes a call")
  match frame.unsaved {
    some(remark) => @remark_unsaved(remark)
    none => @remark_on_repeats(route.calls, @module.functions[frame.function])
  }

  which = if equations.size > 1 {
    "The costliest way through the branches gives"
  } else {
    "The lines add up to"
  }

  @remark("{which} the recurrence {equation.text(symbol => @symbols.name(symbol))}.")
  var parts = List<Int>()
  if solution.uses_partition {
    overlap = @overlap(route.calls, measure, frame.cycle) else panic("it's a partition")
    @remark("{equation.partition_text(size, overlap)}.")
    parts = sharing.keys().sorted().map(site => @sites[site].call.id)
  }

  @remark("{solution.reason}. So T({size}) = {@symbols.text(total)}.")
  all = total.plus(Cost { routes }.work())
  if all != total {
    @remark("The base case runs once, which makes that {@symbols.text(all)}.")
  }

  (all, parts)
}

// Returns the cost of the first call, or none if the body has to be followed again.
fn Analysis.conclude(edit self, edit frame: Frame, each_call: Cost, mark: Mark) -> Growth? {
  cycle = frame.cycle
  line = @module.functions[frame.function].line
  unbounded = Unknown {
    line,
    reason: "no bound was found on the sizes that its calls work on",
    is_about_sizes: true,
  }

  if not each_call.has_calls() { fail unbounded }
  measure = frame.measure else {
    frame.measure = @find_measure(frame, mark)
    return none
  }

  first = @symbols.upper(cycle.at_entry(measure.sum), cycle.entry.facts) else fail unbounded
  hidden = cycle.carried.filter(slot => not @symbols.is_measured(slot.symbol))
  var pending = copy cycle.carried, routes = copy each_call.routes
  @symbols.set_role(measure.symbol, :bounded(first))
  cycle.bound_slots(
    edit pending,
    cycle.moves(@sites_since(mark)),
    measure.depth(first),
    edit @symbols,
  )
  limits = @limits_text(each_call.work().without(measure.symbol), cycle)
  @symbols.set_role(measure.symbol, :measured)
  for edit route in routes {
    route.work = @symbols.resolve(route.work, symbols.everything) else route.work
  }

  size = @symbols.name(measure.symbol)
  others = Cost { routes }.work().symbols().filter(symbol => symbol != measure.symbol)
  if others.any(symbol => symbol >= cycle.scope) {
    if not cycle.avoid(pending, edit @symbols) { fail unbounded }
    return none
  }

  names = others.map(symbol => @symbols.name(symbol))
  if names.has(size) {
    taken = names + @defining_names(measure.sum, cycle)
    @symbols.rename(measure.symbol, @size_letter(frame, taken))
    cycle.reopen(pending, edit @symbols)
    return none
  }

  if not limits.is_empty() {
    @remark("The work of one call is {@symbols.text(each_call.work())}{limits}.")
  }

  // The lines were written before it was known which calls need sizes of their own.
  (solved, parts) = @solve(frame, measure, routes)
  if parts != measure.parts {
    frame.measure = Measure { ..measure, parts }
    cycle.reopen(hidden, edit @symbols)
    return none
  }

  @symbols.set_role(measure.symbol, :bounded(first))
  total = @symbols.resolve(solved, cycle.scope) else fail unbounded
  if @symbols.text(total) != @symbols.text(solved) {
    @remark(
      "In the first call, {size} is {@symbols.text(first.growth)}, so the total is {@symbols.text(total)}."
    )
  }

  total
}
