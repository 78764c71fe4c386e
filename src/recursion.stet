// Follows a function's body until what's assumed of its calls to itself holds on every call.
part of analysis

// Facts that are learned can void the summary that they came from, so learning has to stop
// somewhere.
const max_lessons = 4

// A recursive call, and the state that it starts the function in.
data Site { call: Expression, arrival: State }

// Returns what the callee made or was given, as the caller sees it.
fn Analysis.as_returned(self, value: Value, call: Expression) -> Value {
  visible = @frame().cycle.head.homes()
  value.rehomed(home => {
    if not visible.has(home) { return [@made_by(call, home)] }
    [Home { ..home, is_old: false }, Home { ..home, is_old: true }]
  })
}

fn Analysis.any_size(edit self) -> Linear {
  size = @fresh()
  @state.facts.add(size)
  size
}

fn Analysis.apply_effects(edit self, summary: Summary, arrival: State, call: Expression) {
  var variables = replace(edit @state.variables, Map())
  for _, edit value in variables {
    value.edit_collections((collection, depth) => {
      effect = summary.effect_on(collection.homes)

      // Two collections may be stored in each other, so it's the limit on depth that ends this.
      shape = values.unify(collection.item, @as_returned(effect.item, call), depth)

      // The call may know this collection by another name, with a looser limit on its items.
      limits = if effect.item is :nothing { [] } else { arrival.items_at(collection.homes) }
      slots = collection.item.slots(shape)
      collection.item = shape.filled(at => {
        if effect.lengthens_items { return @any_size() }
        var most = copy slots[at].value
        for limit in limits { most = @larger(most, limit.slots(shape)[at].value) }
        most
      })

      if effect.may_shrink { collection.keys.clear() }
      if effect.may_grow {
        collection.size = @any_size()
      } else if effect.may_shrink and depth == 0 {
        collection.size = @fresh_between(linear.number(0), collection.size)
      }
    })
  }

  @state.variables = variables
}

// Adds to the cost a call that's about to be the next of the sites.
fn Analysis.add_recursive_call(edit self, call: Expression) {
  if @frame().saving is some(saving) { return @look_up(saving, call) }
  @cost = @cost.then(Cost { routes: [cost.Route { calls: [cost.Call { site: @sites.size }] }] })
}

fn Analysis.call_itself(edit self, parameters: Map<Variable, Value>, call: Expression) -> Value {
  var arrival = copy @state
  @drop_locals(edit arrival)
  for variable, value in parameters { arrival.variables[variable] = value }
  @charge_recursive_call(call)
  @sites.push(Site { call, arrival })
  if @call_text(call) is some(text) { @remark("`{call.text}` is a recursive call: {text}.") }

  // The rest of this path has to wait for a pass that allows for these arguments.
  if not @frame().cycle.fits(arrival) { fail Unreached {} }
  summary = copy @frame().summary
  next = @frame().cycle.values_at(arrival)
  if summary.has_effects() { @pivots = Pivots {} }
  @apply_effects(summary, arrival, call)
  result = @as_returned(summary.result, call).filled(at => {
    if @frame().is_stale { return @any_size() }
    limit = summary.limit(at) else return @any_size()
    @fresh_between(linear.number(0), limit.substitute(next))
  })

  if result is :nothing { fail Unreached {} }
  @as_kept(@as_worked_out(result, call, arrival))
}

fn Analysis.sites_since(self, mark: Mark) -> List<State> {
  @sites[mark.sites..].map(site => site.arrival)
}

// Weakens the frame's assumptions to account for a pass, and returns true if they already did.
fn Analysis.settle_frame(edit self, edit frame: Frame, end: Path, mark: Mark) -> Bool {
  arrivals = @sites_since(mark)
  var is_settled = frame.cycle.settle(arrivals, edit @symbols)

  // A memo needs limits on a flag such as `1 - turn`, even if the code never tests it.
  var gaps = copy @gaps[mark.gaps..]
  if frame.saving is not none { gaps.append(frame.cycle.carried.map(slot => slot.now())) }
  if is_settled
      and frame.lessons < max_lessons
      and not frame.cycle.learn(arrivals, gaps).is_empty() {
    frame.lessons += 1
    is_settled = false
  }

  if not is_settled {
    frame.summary.forget_limits()
    if frame.measure.take() is some(measure) { @symbols.set_role(measure.symbol, :hidden) }
    if edit frame.saving is some(saving) and saving.tally.take() is not none {
      frame.cycle.reopen([], edit @symbols)
    }

    return false
  }

  inputs = @module.functions[frame.function].parameters.flat_map(parameter => {
    value = frame.cycle.head.get(parameter.variable)
    value.slots(value).map(slot => slot.value)
  })

  frame.summary.settle(
    frame.cycle,
    @changes[mark.changes..],
    inputs,
    end.state,
    end.state.get(returned_value),
  )
}

// Returns the state after the call, and its whole cost. That's all done in one pass unless it's
// recursive.
fn Analysis.run_frame(edit self) -> Path {
  mark = @mark()
  loop {
    @rewind(mark)
    @pivots = Pivots {}
    var start = copy @frame().cycle.head
    if @frame().measure is some(measure) { @start_measuring(measure, edit start) }
    if @frame().saving is some(saving) {
      @remark(
        "It calls itself, but `{saving.memo.name}` keeps its answers, so each different call is worked out once."
      )
    }

    var end = @run_to_return(start)
    if @sites.size == mark.sites and @frame().cycle.carried.is_empty() {
      if @frame().unsaved is some(remark) { @remark_unsaved(remark) }
      return end
    }

    var frame = copy @frame()
    is_settled = @settle_frame(edit frame, end, mark)
    total: Growth? = if is_settled { @finish_recursion(edit frame, end.cost, mark) } else { none }
    @frames[@frames.size - 1] = frame
    work = total else continue

    // What holds when any of the calls returns holds for the first.
    for slot in frame.cycle.carried { end.state.facts.equate(slot.now(), slot.initial) }
    @symbols.retire(frame.cycle.scope)
    @sites.truncate(mark.sites)
    return Path { state: end.state, cost: cost.of(work) }
  }
}
