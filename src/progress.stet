// Shows that a `while` loop ends, by finding a quantity that every trip moves toward a limit.
part of analysis

// A quantity changes "by a constant factor" if it changes by at least one part in this many.
const least_factor = 1024

// What's known when a trip ends and the next one is about to run.
data Turn { facts: Facts, next: Map<Symbol, Linear> }

fn Turn.drop(self, quantity: Linear) -> Linear { quantity.minus(quantity.substitute(@next)) }

fn Turn.lowers(self, quantity: Linear) -> Bool { @facts.entails(@drop(quantity).offset(-1)) }

// Whether `quantity` moves by a constant share of itself: down if `sign` is 1, and up if it's -1.
fn Turn.scales(self, quantity: Linear, sign: Int) -> Bool {
  change = @drop(quantity).times(sign)
  @facts.entails(change.offset(-1))
    and @facts.floor(quantity) is not none
    and @facts.floor(change.times(least_factor).minus(quantity)) is not none
}

// Returns each carried quantity, and each gap that the code has compared with 0, both ways round.
fn Analysis.gauges(self, cycle: Cycle, mark: Mark) -> List<Linear> {
  var gauges = List<Linear>()
  for gap in cycle.carried.map(slot => slot.now()) + @gaps[mark.gaps..] {
    if not cycle.is_about_carried(gap) { continue }
    gauges.push_unique(gap.offset(-gap.constant))
    gauges.push_unique(gap.offset(-gap.constant).negated())
  }

  gauges
}

// Returns how far `quantity` can fall below where it began.
fn Analysis.fall(self, quantity: Linear, cycle: Cycle, turn: Turn) -> Growth? {
  @symbols.upper(cycle.at_entry(quantity).minus(quantity), turn.facts, cycle.scope)?.growth
}

// Returns a sum of quantities that fall by turns, as -i and -j do in a merge.
fn Analysis.shared_gauge(self, gauges: [Linear], cycle: Cycle, turn: Turn) -> Linear? {
  parts = gauges.filter(gauge => {
    gauge.terms.size == 1
      and turn.facts.entails(turn.drop(gauge))
      and @fall(gauge, cycle, turn) is not none
  })

  var sum = linear.number(0)
  for part in parts { sum = sum.plus(part) }
  if not turn.lowers(sum) { return none }
  for part in reverse parts {
    if turn.lowers(sum.minus(part)) { sum = sum.minus(part) }
  }

  sum
}

fn Analysis.steady_trips(self, gauge: Linear, cycle: Cycle, turn: Turn) -> Trips? {
  if not turn.lowers(gauge) { return none }
  count = try @fall(gauge, cycle, turn)
  is_rising = cycle.carried.all(slot => gauge.coefficient(slot.symbol) <= 0)
  moving = cycle.carried_text(if is_rising { gauge.negated() } else { gauge })
  direction = if is_rising { "up" } else { "down" }
  Trips {
    count,
    reason: "`{moving}` goes {direction} by at least 1 on each trip, and can only go {@symbols.text(count)} before the loop ends",
  }
}

fn Analysis.scaled_trips(self, gauge: Linear, cycle: Cycle, turn: Turn) -> Trips? {
  is_shrinking = turn.scales(gauge, 1)
  if not is_shrinking and not turn.scales(gauge, -1) { return none }
  largest = try @symbols.upper(
    if is_shrinking { cycle.at_entry(gauge) } else { gauge },
    turn.facts,
    cycle.scope,
  )
  size = @symbols.text(largest.growth)
  change = if is_shrinking { "starts at {size} and shrinks" } else { "is at most {size} and grows" }
  Trips {
    count: largest.growth.log(),
    reason: "`{cycle.carried_text(gauge)}` {change} by a constant factor on each trip",
    scaled: gauge.as_symbol(),
  }
}

fn Analysis.while_trips(
  edit self,
  condition: Expression,
  cycle: Cycle,
  trip: Trip,
  mark: Mark,
) -> Trips {
  again = trip.again else return Trips { count: Growth {}, reason: "" }
  if again.cost.has_calls() {
    fail Unknown {
      line: @line,
      reason: "a recursive call that a `while` loop repeats isn't supported",
    }
  }

  // A trip that makes the condition false, as setting a `found` flag does, needn't make progress.
  gauges = @gauges(cycle, mark)
  end = @mark()
  facts = @test_on(again, condition).yes.state.facts
  @rewind(end)
  if facts.is_impossible() {
    return Trips { count: Growth {}, reason: "The condition only holds once" }
  }

  turn = Turn { facts, next: cycle.values_at(again.state) }

  // Of equally good reasons, one that's about the condition is the easiest to follow.
  tested = gauges.filter(
    gauge => gauge.terms.all(term => @gaps[mark.gaps..].any(gap => gap.coefficient(term.0) != 0))
  )
  var options = List<Trips>()
  for group in [tested, gauges] {
    var steady = group.filter_map(gauge => @steady_trips(gauge, cycle, turn))
    if steady.is_empty()
        and @shared_gauge(group, cycle, turn) is some(gauge)
        and @steady_trips(gauge, cycle, turn) is some(trips) {
      steady.push(trips)
    }

    options.append(steady)
  }

  options.append(gauges.filter_map(gauge => @scaled_trips(gauge, cycle, turn)))
  var best = copy options.first() else fail Unknown {
    line: @line,
    reason: "nothing was found that moves toward the end of this loop on every trip, so it may never end",
    is_about_sizes: true,
  }

  for option in options {
    if option.count.is_below(best.count) { best = option }
  }

  best
}
