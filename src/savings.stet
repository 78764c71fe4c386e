// A memo's bound is the number of different calls times the cost of the costliest. The function is
// followed both with its savings and without them, and the better answer is kept.
part of analysis

// The savings can't be counted. The reason follows the word "because".
data Unsaved { reason: Text, is_about_sizes: Bool = true }

const no_count = "no bound was found on the number and the cost of the different calls"

// How many values each changing parameter takes, and what every call costs even if it isn't new.
data Tally { counts: List<(Text, Growth)>, lookup: Growth }

// What a frame needs while its memo's savings are being counted.
data Saving {
  memo: Memo,
  tally: Tally? = none,
  is_probing: Bool = false,  // Only the ways through the body that don't recurse are being costed.
}

fn Analysis.edited_frame(edit self) -> edit Frame {
  @frames.last() else panic("all code is in a function")
}

fn Analysis.run_saving(edit self, memo: Memo) -> Path {
  @edited_frame().saving = Saving { memo }
  @run_frame() catch failure {
    match failure {
      Unknown(unknown) => fail Unsaved { reason: no_count, is_about_sizes: unknown.is_about_sizes }
      linear.TooLarge(_) | growth.TooSteep(_) => fail Unsaved { reason: no_count }
      else => fail failure
    }
  }
}

fn Analysis.run_unsaved(edit self, unsaved: Unsaved) -> Path {
  @edited_frame().unsaved = "The memo's savings aren't counted, because {unsaved.reason}."

  // A premise may get the savings counted, even in a pattern that's unsupported without them.
  @run_frame() catch Unknown(unknown) {
    fail Unknown { ..unknown, is_about_sizes: unknown.is_about_sizes or unsaved.is_about_sizes }
  }
}

fn Analysis.run_memo(edit self, memo: Memo) -> Path {
  if memo.flaw is some(reason) {
    return @run_unsaved(Unsaved { reason, is_about_sizes: false })
  }

  var saver = copy self
  @edited_frame().unsaved = "The memo doesn't lower this bound."
  if not memos.is_recursive(@module, @frame().function) { return @run_frame() }

  saved = saver.run_saving(memo) catch Unsaved(unsaved) { return @run_unsaved(unsaved) }
  plain: Path? = @run_frame() catch failure {
    match failure {
      Unknown(_) | linear.TooLarge(_) | growth.TooSteep(_) => none
      else => fail failure
    }
  }

  if plain is some(end) {
    if end.cost.work().is_at_most(saved.cost.work()) { return end }
    saver.remark("Without these savings, the bound would be {@symbols.text(end.cost.work())}.")
  }

  self = saver
  saved
}

// Charges a recursive call for its lookup alone.
fn Analysis.look_up(edit self, saving: Saving, call: Expression) {
  if saving.is_probing { @cost = Cost { routes: [] } }
  lookup = saving.tally?.lookup else return
  @cost = @cost.then(cost.of(lookup))
  @remark("`{call.text}` is looked up, or counted as a call of its own: {@symbols.text(lookup)}.")
}

// Returns the slot of each parameter that changes from call to call.
fn Analysis.changing_slots(self, frame: Frame) -> List<Carried> {
  var slots = List<Carried>()
  for at, parameter in @module.functions[frame.function].parameters {
    if memos.is_passed_on(@module, frame.function, at) { continue }
    name = parameter.variable.name
    value = frame.cycle.head.get(parameter.variable)
    if not value.is_int() {
      fail Unsaved { reason: "`{name}` changes, and may not be a whole number" }
    }

    if value is not :number(_, _) { fail no_limit(name) }
    slots.append(frame.cycle.carried.filter(slot => slot.variable == parameter.variable))
  }

  slots
}

fn no_limit(name: Str) -> Unsaved {
  Unsaved { reason: "no limit was found on the values of `{name}`" }
}

// Returns the most that a call costs without recursing, if it starts from these facts.
fn Analysis.probe(edit self, saving: Saving, facts: Facts) -> Growth {
  @edited_frame().saving = Saving { ..saving, is_probing: true }
  start = State { ..@frame().cycle.head, facts }
  flow = @run_block(@module.functions[@frame().function].body, start)

  // An exception ends all of the calls, so only one pays for it.
  var work = Growth {}
  for exit, path in flow.exits {
    if exit is not :raised { work = work.plus(path.cost.work()) }
  }

  @symbols.resolve(work, @frame().cycle.scope) else fail Unsaved { reason: no_count }
}

// Has costs written as they are in the costliest call, and not in terms of the current one.
fn Analysis.bound_carried(edit self, frame: Frame, moves: [Move], mark: Mark) {
  measure: Measure? = @find_measure(frame, mark) catch Unknown(_) { none }
  var depth: Growth? = none, pending = copy frame.cycle.carried
  if measure is some(found) {
    @symbols.set_role(found.symbol, :hidden)
    first = @symbols.upper(frame.cycle.at_entry(found.sum), frame.cycle.entry.facts)
    depth = first.map(extent => found.depth(extent))
  }

  frame.cycle.bound_slots(edit pending, moves, depth, edit @symbols)
  for slot in pending { @symbols.set_role(slot.symbol, :hidden) }
}

fn Analysis.tally(edit self, frame: Frame, saving: Saving, mark: Mark) -> Tally {
  slots = @changing_slots(frame)
  moves = frame.cycle.moves(@sites_since(mark))
  @bound_carried(frame, moves, mark)
  calls = counts.Calls {
    cycle: frame.cycle,
    slots,
    moves,
    gauges: @gauges(frame.cycle, mark),
    divisors: @divisors.keys(),
  }

  ranges = slots.map(slot => calls.range(slot, @symbols) else fail no_limit(slot.name))
  if not calls.never_repeat() { fail Unsaved { reason: no_count } }

  // The calls past a stop aren't among the different ones, so each pays for its own base case.
  var stopped = Facts { cases: [] }
  for stop in ranges.filter_map(range => range.stop) {
    stopped = stopped.either(frame.cycle.head.facts.given(stop.negated().offset(-1)))
  }

  var lookup = if stopped.is_impossible() { Growth {} } else { @probe(saving, stopped) }
  var counts = ranges.map(range => range.count)
  if not lookup.is_constant() and ranges.all(range => range.whole_count is not none) {
    counts = ranges.filter_map(range => range.whole_count)
    lookup = Growth {}
  }

  Tally { counts: List.filled_by(slots.size, at => (slots[at].name, counts[at])), lookup }
}

// Returns the cost of the first call, or none if the body has to be followed again.
fn Analysis.conclude_saving(
  edit self,
  edit frame: Frame,
  saving: Saving,
  each_call: Cost,
  mark: Mark,
) -> Growth? {
  tally = saving.tally else {
    frame.saving = Saving { ..saving, tally: @tally(frame, saving, mark) }
    return none
  }

  costliest = @symbols.resolve(each_call.work(), frame.cycle.scope)
    else fail Unsaved { reason: no_count }
  var calls = Growth {}
  for (name, count) in tally.counts {
    @remark("`{name}` takes {@symbols.text(count)} values.")
    calls = calls.times(count)
  }

  total = calls.times(costliest)
  product = "{@symbols.text(calls)} different calls × {@symbols.text(costliest)}"
  @remark("The total is {product} = {@symbols.text(total)}.")
  total
}
