// Chooses which of the keys that memos start with count as base cases. seeds.stet then uses them.
part of answers

// Returns all that could let a bound rest on a memo's starting entries.
fn Search.all_seeds(self) -> List<Seed> {
  if @module.starting_keys.is_empty() { return [] }
  var seeds: List<Seed> = memos.lookups(@module, @function).map(id => :lookup(id))
  if seeds.is_empty() { return [] }
  for parameter in @module.functions[@function].parameters {
    if not parameter.default_keys.is_empty() { seeds.push(:input(parameter.variable.name)) }
  }

  seeds
}

// Returns the answer that rests on as few seeds as it can. It's none if the function has none.
fn Search.answer_from_starting_keys(edit self) -> Answer? {
  seeds = @all_seeds()
  if seeds.is_empty() { return none }
  var best = @answer_given(seeds)
  if best is :unknown(_) { return best }
  _ = subsets.needed(seeds, :last_to_first, fewer => {
    if not fewer.any(seed => seed is :lookup(_)) { return false }
    answer = @answer_given(fewer)
    if answer is :unknown(_) { return false }
    best = answer
    true
  })

  best
}
