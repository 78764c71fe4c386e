// Finds the answer for one function, and assumes as little about its inputs as it can.
import ./analysis { Explanation, Unknown }
import ./memos
import ./orders
import ./setups { Place, Premise, Seed, Setup }
import ./subsets
import ./syntax { Module, Relation }
import ./values { Input }
import ./walks
import ./watch

pub type Answer = bounded(Explanation) | unknown(Unknown)

// An explanation, and the premises that it rests on.
data Finding { explanation: Explanation, premises: List<Premise> }

type Search { module: read Module, function: Size, setup: Setup }

fn Search.parameters(self) -> List<Text> {
  @module.functions[@function].parameters.map(parameter => parameter.variable.name)
}

fn Search.numbers(self) -> List<Text> { @parameters().filter(name => @setup.is_number(name)) }

fn Search.attempt(edit self, premises: [Premise]) -> Answer {
  @setup.switches.premises = premises
  :bounded(analysis.explain(@module, @function, edit @setup) catch Unknown(unknown) {
    return :unknown(unknown)
  })
}

// Returns the explanation under these premises, leaving out each that its bound can do without.
// If it `spares_code`, it also leaves out one that rules out code, though the bound may then rise.
fn Search.with_premises(edit self, premises: [Premise], spares_code: Bool = false) -> Finding? {
  :bounded(first) = @attempt(premises) else return none
  var best = first
  needed = subsets.needed(premises, :first_to_last, fewer => {
    :bounded(explanation) = @attempt(fewer) else return false
    will_do = explanation.bound.is_at_most(best.bound)
      or (spares_code and explanation.dead_code_count() < best.dead_code_count())
    if will_do { best = explanation }
    will_do
  })

  Finding { explanation: best, premises: needed }
}

fn all_at_least(names: [Text], least: Int) -> List<Premise> {
  names.map(name => :at_least(name, least))
}

// Counting down to `n == 0` only ends if n isn't negative. These are the premises that a student
// is likely to have in mind, the mildest first.
fn Search.likely_premises(self) -> List<List<Premise>> {
  names = @parameters()
  (natural, positive) = (all_at_least(@numbers(), 0), all_at_least(names, 1))
  var rising = List<Premise>(), falling = List<Premise>()
  for at, low in names {
    for other, high in names {
      if not @setup.is_number(low) or other == at { continue }
      if other > at or not @setup.is_number(high) { rising.push(:ordered(low, high)) }
      if other < at or not @setup.is_number(high) { falling.push(:ordered(low, high)) }
    }
  }

  var tiers = List<List<Premise>>()
  for tier in [
    natural,
    positive + natural,
    rising + natural,
    falling + natural,
    positive + rising + natural,
  ] {
    if not tier.is_empty() { tiers.push_unique(tier) }
  }

  tiers
}

// Returns a finding that does without one of this one's orders, if there is one. Its bound may be
// higher, and it may need limits instead, as when step ≥ total only served to make step positive.
fn Search.loosened(edit self, finding: Finding) -> Finding? {
  natural = all_at_least(@numbers(), 0)
  for premise in finding.premises {
    :ordered(low, high) = premise else continue
    others = orders.without(finding.premises, (low, high), @parameters())

    // If step ≥ i, then i ≥ 1 has to be left out first, or it would stand in for step ≥ 1.
    names = orders.lowest_first(others, @parameters())
    for needs_positive in [false, true] {
      positive: List<Premise> = if needs_positive { all_at_least(names, 1) } else { [] }
      looser = @with_premises(others + positive + natural, spares_code: true) else continue
      if looser.explanation.dead_code_count() == 0 { return looser }
    }
  }

  none
}

// A premise mustn't get an answer by ruling out the code that's at fault.
fn Search.rescue(edit self, unknown: Unknown) -> Answer {
  if not unknown.is_about_sizes { return :unknown(unknown) }
  for premises in @likely_premises() {
    var finding = @with_premises(premises) else continue
    if finding.explanation.dead_code_count() > 0 { continue }
    while @loosened(finding) is some(looser) { finding = looser }
    return :bounded(finding.explanation)
  }

  :unknown(unknown)
}

fn Search.survey(edit self, fractions: [Input]) -> analysis.Survey {
  analysis.survey(@module, @function, edit @setup, fractions)
}

// Returns the inputs that the analysis takes to be whole numbers.
fn Search.whole_inputs(self) -> List<Input> {
  items = @setup.learned.followed
    .map(list => list.inner(:item))
    .filter(item => not @setup.may_be_float(item))
  @numbers().map(name => Input { parameter: name }) + items
}

// Returns as few inputs as it can that have to be fractions to reach all of these places.
fn Search.fractions_for(edit self, places: [Place]) -> List<Input> {
  subsets.needed(@whole_inputs(), :last_to_first, fewer => {
    reached = @survey(fewer).reached
    places.all(place => reached.has(place))
  })
}

// Whether the code in these places raises the cost of other code, as `step = p` may.
fn Search.is_raised_by(self, places: [Place], floats: [Input]) -> Bool {
  var trial = copy self
  trial.setup.switches.required_floats.extend(floats)
  answer = trial.attempt([])
  trial.setup.switches.left_out = Set.of(places)
  :bounded(without) = trial.attempt([]) else return false
  not (answer is :bounded(explanation) and explanation.bound.is_at_most(without.bound))
}

// Returns the inputs that have to be fractions to reach work which the answer leaves out.
fn Search.missed_floats(self, answer: Answer) -> List<Input> {
  if @whole_inputs().is_empty() { return [] }

  // What the surveys learn of the inputs mustn't change an answer that stands.
  var search = copy self
  may_miss = match answer {
    :bounded(explanation) => explanation.has_dead_end
    :unknown(unknown) => unknown.is_about_sizes and search.survey([]).has_dead_end
  }

  if not may_miss { return [] }
  everywhere = search.survey(search.whole_inputs())
  whole = search.survey([])
  if not whole.is_complete { return [] }
  var missed = everywhere.reached.keys().filter(place => not whole.reached.has(place))
  costly = missed.filter(place => everywhere.costly.has(place))
  if not costly.is_empty() { return search.fractions_for(costly) }
  while missed.first() is some(first) {
    floats = search.fractions_for([first])
    if search.is_raised_by(missed, floats) { return floats }
    reached = search.survey(floats).reached
    missed = missed[1..].filter(place => not reached.has(place))
  }

  []
}

// Shows even cheap code that only a fraction reaches, if that leaves the function a bound.
fn Search.allow_floats(edit self, take answer: Answer) -> Answer {
  for name in @numbers() {
    :bounded(known) = answer else break
    if known.dead_code_count() == 0 { break }
    @setup.switches.optional_floats.push(Input { parameter: name })
    match @attempt([]) {
      :bounded(explanation) if explanation.dead_code_count() < known.dead_code_count() =>
        answer = :bounded(explanation)
      :unknown(unknown) if not unknown.is_about_sizes and not known.has_line(unknown.line) =>
        answer = :unknown(unknown)
      else => _ = @setup.switches.optional_floats.pop()
    }
  }

  answer
}

// `range(n - k)` is O(n + k) if k may be negative, which is true, but seldom what was meant.
fn Search.sharpen(edit self, known: Explanation) -> Explanation {
  may_fall = known.bound.symbols().size >= 2 or known.unsaved_count() > 0
  if @numbers().is_empty() or not may_fall { return known }
  evidence = copy @setup.learned.evidence
  sharper = @with_premises(all_at_least(@numbers(), 0))?.explanation else return known
  is_comparable =
    @setup.learned.evidence == evidence and sharper.dead_code_count() <= known.dead_code_count()

  // A memo's bound may be in terms of inputs that the other isn't, as O(n * k) is beside O(2^n).
  saves_more =
    sharper.unsaved_count() < known.unsaved_count() and not known.bound.is_at_most(sharper.bound)
  if is_comparable and (saves_more or sharper.bound.is_below(known.bound)) {
    sharper
  } else {
    known
  }
}

// Any input that turns out to need a fraction is added to what's `declared`.
fn search_with(module: Module, function: Size, edit declared: Setup, seeds: [Seed]) -> Answer {
  var search = Search { module, function, setup: copy declared }
  search.setup.switches.seeds = copy seeds
  first = search.attempt([])
  floats = search.missed_floats(first)
  if not floats.is_empty() {
    declared.switches.required_floats.extend(floats)
    return search_with(module, function, edit declared, seeds)
  }

  match search.allow_floats(first) {
    :bounded(explanation) => :bounded(search.sharpen(explanation))
    :unknown(unknown) => search.rescue(unknown)
  }
}

// Returns all that could let a bound rest on a memo's starting entries.
fn all_seeds(module: Module, function: Size) -> List<Seed> {
  if module.starting_keys.is_empty() { return [] }
  var seeds: List<Seed> = memos.lookups(module, function).map(id => :lookup(id))
  if seeds.is_empty() { return [] }
  for parameter in module.functions[function].parameters {
    if not parameter.default_keys.is_empty() { seeds.push(:input(parameter.variable.name)) }
  }

  seeds
}

// A memo's starting entries only count where there's no bound without them.
fn search_seeded(module: Module, function: Size, edit declared: Setup) -> Answer {
  plain = search_with(module, function, edit declared, [])
  if plain is :bounded(_) { return plain }
  seeds = all_seeds(module, function)
  if seeds.is_empty() { return plain }
  var best = search_with(module, function, edit declared, seeds)
  if best is :unknown(_) { return best }
  _ = subsets.needed(seeds, :last_to_first, fewer => {
    if not fewer.any(seed => seed is :lookup(_)) { return false }
    answer = search_with(module, function, edit declared, fewer)
    if answer is :unknown(_) { return false }
    best = answer
    true
  })

  best
}

fn calls_str(module: Module, function: Size) -> Bool {
  walks.reachable_expressions(module, function)
    .any(expression => expression.form is :builtin("str" | "!s", _))
}

// Totals are only followed where there's no bound without that.
fn search_totals(module: Module, function: Size, edit declared: Setup) -> Answer {
  plain = search_seeded(module, function, edit declared)
  if not (plain is :unknown(unknown) and unknown.is_about_sizes and calls_str(module, function)) {
    return plain
  }

  declared.switches = setups.Switches { follows_totals: true }
  search_seeded(module, function, edit declared)
}

// Returns why there's still no bound with these base cases widened, if there isn't one.
fn still_unknown(
  module: Module,
  function: Size,
  declared: Setup,
  widened: Map<Int, Relation>,
) -> Unknown? {
  var setup = copy declared
  setup.switches.widened = widened
  seeds = all_seeds(module, function)
  if search_with(module, function, edit setup, seeds) is :unknown(unknown) { unknown } else { none }
}

// An unknown is blamed as it is with as many base cases widened as still leave it unknown.
fn search_for(module: Module, function: Size) -> Answer {
  var declared = Setup(module.functions[function])
  answer = search_totals(module, function, edit declared)
  :unknown(first) = answer else return answer
  is_recursive = walks.reachable(module, function).any(callee => memos.is_recursive(module, callee))
  if not first.is_about_sizes or not is_recursive { return answer }

  var setup = copy declared
  setup.switches.seeds = all_seeds(module, function)
  base_cases = analysis.survey(module, function, edit setup, []).base_cases
  if base_cases.is_empty() { return answer }
  if still_unknown(module, function, declared, base_cases) is some(unknown) {
    return :unknown(unknown)
  }

  var blamed = copy first, widened = Map<Int, Relation>()
  for id, relation in base_cases {
    var more = copy widened
    more[id] = relation
    if more.size == base_cases.size { break }
    blamed = still_unknown(module, function, declared, more) else continue
    widened = more
  }

  :unknown(blamed)
}

// Nested loops and calls are followed many times over, so some code would take years.
pub fn find(module: Module, function: Size, time_limit: Duration = 30s) -> Answer fails nothing {
  answer = watch.within_limits(time_limit, () => search_for(module, function))
  reason = "it has too many loops, branches or calls to follow"
  answer else :unknown(Unknown { line: module.functions[function].line, reason })
}
