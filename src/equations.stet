// Any call might step over a base case such as `n == 1`, so the first would always be blamed. The
// one that's responsible shows once the equation is widened to `n <= 1`.
part of analysis

data BaseCases {
  gaps: Map<Int, Linear> = Map(),  // The difference between the sides of each equation, by its id.
  widenings: Map<Int, Relation> = Map(),
}

// Returns the inequality that each equation which stops a recursion could be widened to, by its id.
pub fn survey_base_cases(module: Module, function: Size, edit setup: Setup) -> Map<Int, Relation> {
  survey(module, function, edit setup, []).1.widenings
}

// Returns the inequality that's to be tested in place of this one's `gap == 0`, if any.
fn Analysis.widening(edit self, condition: Expression, gap: Linear) -> Relation? {
  if edit @purpose is :survey(_, found) { found.gaps[condition.id] = gap }
  @setup.switches.widened.get(condition.id)
}

// Splits on whether two numbers are equal, or on the inequality that stands in for that.
fn Analysis.equation(edit self, a: Linear, b: Linear, condition: Expression) -> Fork {
  relation = @widening(condition, a.minus(b)) else :equal
  @compare_numbers(relation, values.whole(a), values.whole(b))
}

// Whether some call lowers `gap` while it's above 0.
fn closes(gap: Linear, turns: [Turn]) -> Bool {
  turns.any(turn => {
    above = Turn { ..copy turn, facts: turn.facts.given(gap.offset(-1)) }
    not above.facts.is_impossible() and above.lowers(gap)
  })
}

// Returns the inequality with 0 that holds once the calls have gone past `gap == 0`. Unless they
// only show otherwise, the first quantity that changes is taken to count down to a constant, and up
// to any other limit.
fn passed(gap: Linear, cycle: Cycle, turns: [Turn]) -> Relation? {
  is_moving = cycle.is_about_carried(gap)
  (_, weight) = gap.terms.first_where(term => term.0 >= cycle.scope) else try gap.terms.first()
  counts_up = is_moving and gap.terms.any(term => term.1.sign() != weight.sign())
  var falls = (weight > 0) != counts_up
  expected = if falls { gap } else { gap.negated() }
  if is_moving and not closes(expected, turns) and closes(expected.negated(), turns) {
    falls = not falls
  }

  if falls { :at_most } else { :at_least }
}

// Adds the base cases of a recursive function to the survey.
fn Analysis.note_base_cases(edit self, frame: Frame, mark: Mark) {
  turns = @sites[mark.sites..].map(site => site.turn(frame.cycle))
  ids = bases.equations(@module, frame.function) + memos.own_lookups(@module, frame.function)
  :survey(_, found) = edit @purpose else panic("it's a survey")
  for id in ids {
    gap = found.gaps.get(id) else continue
    if passed(gap, frame.cycle, turns) is some(relation) { found.widenings[id] = relation }
  }
}
