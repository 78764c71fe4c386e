// A memo's bound is the number of different calls times the cost of the costliest. The function is
// followed both with its savings and without them, and the better answer is kept.
part of analysis

// The savings can't be counted. The reason follows the word "because".
data Unsaved { reason: Text, is_about_sizes: Bool = true }

const no_count = "no bound was found on the number and the cost of the different calls"

// How many values each changing parameter takes, and what every call costs even if it isn't new.
data Tally { counts: List<(Text, Growth)>, lookup: Growth }

// What a frame needs while its memo's savings are being counted.
data Saving {
  memo: Memo,
  items: Items,
  tally: Tally? = none,
  // While this is set, a way through the body is left out once it recurses or assigns to one of
  // these targets.
  probe: List<Int>? = none,
}

fn Analysis.edited_frame(edit self) -> edit Frame {
  @frames.last() else panic("all code is in a function")
}

// Sets up a dict that outlives the calls. What's already in it is counted as if it were nothing,
// but code that reads it isn't taken to fail.
fn Analysis.add_lasting_dict(edit self, variable: Variable, start: Expression) {
  mark = @mark()
  @line = start.line
  value = @evaluate(start) catch Unreached(_) { fail unsupported(start) }
  @rewind(mark)
  var dict = @as_collection(value, start)
  dict.size = @fresh_of_order(Growth {})
  @state.facts.add(dict.size)
  leftover: Value =
    :scalar(values.Small { is_int: false, digits: digits.of_items, is_leftover: true })
  if dict.item is :nothing { dict.item = :tuple([leftover, leftover]) }
  @state.variables[variable] = :collection(dict)
}

// An input's values are taken to be small, but that mustn't hide what its default holds, or the
// pairs that the calls store.
fn Analysis.treat_as_memo(edit self, variable: Variable) {
  some(:collection(dict)) = edit @state.variables.get(variable) else return
  items = dict.origins.map(input => input.inner(:item)) + entry_part(dict, 1).origins()
  if @setup.learn_held(items) { fail StartAgain { learned: @setup.learned } }
  if edit dict.item is :tuple([_, :scalar(value)]) { value.is_leftover = true }
}

// Takes the input that a function uses as its memo to be a dict, unless either is declared
// otherwise.
fn Analysis.guess_dict(edit self, function: Size, variable: Variable) {
  value = @state.get(variable)
  if value is :collection(made) and made.homes.any(home => home.site >= 0) { return }
  if not Setup(@module.functions[function]).may_be_dict(Input { parameter: variable.name }) {
    return
  }

  @learn(value.origins().filter(input => @setup.may_be_dict(input)), :shows(:dict))
}

fn Analysis.find_memo(edit self, function: Size) -> Memo? {
  defaulted = @module.functions[function].parameters.filter(parameter => {
    memos.default_dict(parameter) is some(dict)
      and @state.get(parameter.variable).homes() == @state.get(dict).homes()
  })

  candidates = memos.find(@module, function, defaulted.map(parameter => parameter.variable))
  for dict in candidates.filter_map(memo => memo.dict) { @guess_dict(function, dict.variable) }
  candidates.first_where(memo => {
    dict = memo.dict else return true
    if @state.get(dict.variable) is :collection(held) {
      held.kind is :dict
    } else {
      dict.is_made_here
    }
  })
}

fn Analysis.run_saving(edit self, memo: Memo, lists: [Input]) -> Path {
  @edited_frame().saving = Saving { memo, items: Items { lists } }
  @assumed.extend(lists)
  reason = memo.dict?.stores.flaw else no_count
  @run_frame() catch failure {
    match failure {
      Unknown(unknown) => fail Unsaved { reason, is_about_sizes: unknown.is_about_sizes }
      linear.TooLarge(_) | growth.TooSteep(_) => fail Unsaved { reason }
      else => fail failure
    }
  }
}

// Counts the savings, and assumes something of as few lists' items as it can.
fn Analysis.run_saved(edit self, memo: Memo) -> Path {
  start = copy self
  {
    return @run_saving(memo, [])
  } catch Unsaved(unsaved) {
    if @subtracted.is_empty() { fail unsaved }
  }

  lists = copy @subtracted
  followed = values.union(@setup.learned.followed, lists)
  if followed != @setup.learned.followed {
    fail StartAgain { learned: Learned { ..@setup.learned, followed } }
  }

  self = start
  var best = @run_saving(memo, lists)
  _ = subsets.needed(lists, :first_to_last, fewer => {
    if fewer.is_empty() { return false }
    var trial = copy start
    end = trial.run_saving(memo, fewer) catch Unsaved(_) { return false }
    if not end.cost.work().is_at_most(best.cost.work()) { return false }
    self = trial
    best = end
    true
  })

  best
}

fn Analysis.run_unsaved(edit self, unsaved: Unsaved) -> Path {
  @edited_frame().unsaved = "The memo's savings aren't counted, because {unsaved.reason}."

  // A premise may get the savings counted, even in a pattern that's unsupported without them.
  @run_frame() catch Unknown(unknown) {
    fail Unknown { ..unknown, is_about_sizes: unknown.is_about_sizes or unsaved.is_about_sizes }
  }
}

fn Analysis.run_with_best_bound(edit self, memo: Memo) -> Path {
  if memo.flaw is some(reason) {
    return @run_unsaved(Unsaved { reason, is_about_sizes: false })
  }

  @edited_frame().unsaved = "The memo doesn't lower this bound."
  if not memos.is_recursive(@module, @frame().function) { return @run_frame() }

  var saver = copy self
  saved = saver.run_saved(memo) catch Unsaved(unsaved) { return @run_unsaved(unsaved) }
  plain: Path? = @run_frame() catch failure {
    match failure {
      Unknown(_) | linear.TooLarge(_) | growth.TooSteep(_) => none
      else => fail failure
    }
  }

  if plain is some(end) {
    if end.cost.work().is_at_most(saved.cost.work()) { return end }
    saver.remark("Without these savings, the bound would be {@symbols.text(end.cost.work())}.")
  }

  self = saver
  saved
}

// Charges a recursive call for its lookup alone.
fn Analysis.look_up(edit self, saving: Saving, call: Expression) {
  if saving.probe is not none { @cost = Cost { routes: [] } }
  lookup = saving.tally?.lookup else return
  @cost = @cost.then(cost.of(lookup))
  @remark("`{call.text}` is looked up, or counted as a call of its own: {@symbols.text(lookup)}.")
}

fn Analysis.note_store(edit self, target: Expression) {
  if @frames.last()?.saving?.probe is some(targets) and targets.has(target.id) {
    @cost = Cost { routes: [] }
  }
}

// Returns what the calls do to the collections in a variable.
fn Analysis.changes_to(self, variable: Variable, frame: Frame, mark: Mark) -> List<Change> {
  sites = frame.cycle.head.get(variable).homes().map(home => home.site)
  @changes[mark.changes..].filter(change => change.homes.any(home => sites.has(home.site)))
}

// Returns the parameters that may not be the same in every call.
fn Analysis.changing(self, frame: Frame, memo: Memo, mark: Mark) -> List<Variable> {
  var changing = List<Variable>()
  for at, parameter in @module.functions[frame.function].parameters {
    variable = parameter.variable
    if variable == memo.dict?.variable { continue }
    is_steady = frame.cycle.head.get(variable) is :number(_, _)
      and not frame.cycle.carried.any(slot => slot.variable == variable)
    is_same_object = is_steady or memos.is_passed_on(@module, frame.function, at)
    if not is_same_object or not @changes_to(variable, frame, mark).is_empty() {
      changing.push(variable)
    }
  }

  changing
}

// Says why a dict that the calls share may not have the answer that one of them looks for.
fn Analysis.dict_flaw(
  self,
  dict: memos.Dict,
  changing: [Variable],
  frame: Frame,
  mark: Mark,
) -> Text? {
  if @changes_to(dict.variable, frame, mark).any(change => change.may_shrink) {
    return "`{dict.variable.name}` may lose entries"
  }

  if dict.stores.flaw is some(reason) { return reason }
  omitted = try changing.first_where(variable => not dict.key.has(variable))
  "the key leaves out `{omitted.name}`, which changes"
}

fn whole_slot(variable: Variable, cycle: Cycle) -> Carried {
  if not cycle.head.get(variable).is_int() {
    fail Unsaved { reason: "`{variable.name}` changes, and may not be a whole number" }
  }

  cycle.carried.first_where(slot => slot.variable == variable) else fail no_limit(variable.name)
}

fn no_limit(name: Str) -> Unsaved {
  Unsaved { reason: "no limit was found on the values of `{name}`" }
}

// Returns the most that a call costs if it starts from these facts, and neither recurses nor
// assigns to one of the `targets`.
fn Analysis.probe(edit self, saving: Saving, facts: Facts, targets: [Int] = []) -> Growth {
  @edited_frame().saving = Saving { ..saving, probe: copy targets }
  start = State { ..@frame().cycle.head, facts }
  flow = @run_block(@module.functions[@frame().function].body, start)

  // An exception ends all of the calls, so only one pays for it.
  var work = Growth {}
  for exit, path in flow.exits {
    if exit is not :raised { work = work.plus(path.cost.work()) }
  }

  @symbols.resolve(work, @frame().cycle.scope) else fail Unsaved { reason: no_count }
}

// Returns how deep the calls go, if they all shrink one size.
fn Analysis.call_depth(edit self, frame: Frame, mark: Mark) -> Growth? {
  measure = @find_measure(frame, mark) catch Unknown(_) { return none }
  @symbols.set_role(measure.symbol, :hidden)
  measure.depth(try @symbols.upper(frame.cycle.at_entry(measure.sum), frame.cycle.entry.facts))
}

fn Analysis.tally(edit self, frame: Frame, saving: Saving, mark: Mark) -> Tally {
  changing = @changing(frame, saving.memo, mark)
  if saving.memo.dict is some(dict) and @dict_flaw(dict, changing, frame, mark) is some(reason) {
    fail Unsaved { reason }
  }

  // Two reads of one item are only the same if nothing has moved it.
  if saving.items.reads.any(known => not @changes_to(known.0, frame, mark).is_empty()) {
    fail Unsaved { reason: no_count }
  }

  slots = changing.map(variable => whole_slot(variable, frame.cycle))
  moves = frame.cycle.moves(@sites_since(mark))
  depth = @call_depth(frame, mark)

  // From here on, costs are written as they are in the costliest call.
  var pending = copy frame.cycle.carried
  frame.cycle.bound_slots(edit pending, moves, depth, edit @symbols)
  for slot in pending { @symbols.set_role(slot.symbol, :hidden) }

  calls = counts.Calls {
    cycle: frame.cycle,
    slots,
    moves,
    depth,
    gauges: @gauges(frame.cycle, mark),
    divisors: @divisors.keys(),
  }

  ranges = slots.map(slot => calls.range(slot, @symbols) else fail no_limit(slot.name))
  if not calls.never_repeat() { fail Unsaved { reason: no_count } }

  // The calls past a stop aren't among the different ones, so each pays for its own base case.
  var stopped = Facts { cases: [] }
  for stop in ranges.filter_map(range => range.stop) {
    stopped = stopped.either(frame.cycle.head.facts.given(stop.negated().offset(-1)))
  }

  var lookup = if stopped.is_impossible() { Growth {} } else { @probe(saving, stopped) }
  var counts = ranges.map(range => range.count)
  if not lookup.is_constant() and ranges.all(range => range.whole_count is not none) {
    counts = ranges.filter_map(range => range.whole_count)
    lookup = Growth {}
  }

  // Unlike a decorator, a dict leaves it to each call to find its own answer.
  if saving.memo.dict is some(dict) {
    lookup = lookup.plus(@probe(saving, frame.cycle.head.facts, dict.stores.first_stores))
  }

  Tally { counts: List.filled_by(slots.size, at => (slots[at].name, counts[at])), lookup }
}

// Returns the cost of the first call, or none if the body has to be followed again.
fn Analysis.conclude_saving(
  edit self,
  edit frame: Frame,
  saving: Saving,
  each_call: Cost,
  mark: Mark,
) -> Growth? {
  tally = saving.tally else {
    frame.saving = Saving { ..saving, tally: @tally(frame, saving, mark) }
    return none
  }

  costliest = @symbols.resolve(each_call.work(), frame.cycle.scope)
    else fail Unsaved { reason: no_count }
  var calls = Growth {}
  for (name, count) in tally.counts {
    @remark("`{name}` takes {@symbols.text(count)} values.")
    calls = calls.times(count)
  }

  total = calls.times(costliest)
  product = "{@symbols.text(calls)} different calls × {@symbols.text(costliest)}"
  @remark("The total is {product} = {@symbols.text(total)}.")
  total
}
