// Chooses the line that's responsible, where a base case such as `n == 1` would hide it.
// equations.stet says how one is widened to `n <= 1`.
part of answers

// Returns why there's still no bound with these base cases widened, if there isn't one.
fn Search.still_unknown(self, widened: Map<Int, Relation>) -> Unknown? {
  var trial = copy self
  trial.setup.switches.widened = widened
  if trial.answer_given(@all_seeds()) is :unknown(unknown) { unknown } else { none }
}

// An unknown is blamed as it is with as many base cases widened as still leave it unknown.
fn Search.blame(self, first: Unknown) -> Unknown {
  is_recursive =
    walks.reachable(@module, @function).any(callee => memos.is_recursive(@module, callee))
  if not first.is_about_sizes or not is_recursive { return first }

  var setup = copy @setup
  setup.switches.seeds = @all_seeds()
  base_cases = analysis.survey_base_cases(@module, @function, edit setup)
  if base_cases.is_empty() { return first }
  if @still_unknown(base_cases) is some(unknown) { return unknown }

  var blamed = copy first, widened = Map<Int, Relation>()
  for id, relation in base_cases {
    var more = copy widened
    more[id] = relation
    if more.size == base_cases.size { break }
    blamed = @still_unknown(more) else continue
    widened = more
  }

  blamed
}
