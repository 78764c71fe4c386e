// Decides which inputs aren't taken to be whole. There are two ways, as there are two reasons.
//
// A *required* float keeps the bound true. Whole numbers would leave out costly work, so the input
// is as if annotated `float`, even if the function is then unknown. A survey finds these, since it
// can follow code that has no bound, and sees when several have to be fractions at once.
//
// An *optional* float only makes the explanation fuller, by showing a cheap line that would be
// called unreachable. So each is tried alone, and is given up if some size then has no bound. It
// may still be a long int.
part of answers

fn Search.survey(edit self, fractions: [Input]) -> analysis.Reach {
  analysis.survey_reach(@module, @function, edit @setup, fractions)
}

// Returns the inputs that the analysis takes to be whole numbers.
fn Search.whole_inputs(self) -> List<Input> {
  items = @setup.learned.followed
    .map(list => list.inner(:item))
    .filter(item => not @setup.may_be_float(item))
  @numbers().map(name => Input { parameter: name }) + items
}

// Returns as few inputs as it can that have to be fractions to reach all of these places.
fn Search.fractions_for(edit self, places: [Place]) -> List<Input> {
  subsets.needed(@whole_inputs(), :last_to_first, fewer => {
    reached = @survey(fewer).reached
    places.all(place => reached.has(place))
  })
}

// Whether the code in these places raises the cost of other code, as `step = p` may.
fn Search.is_raised_by(self, places: [Place], floats: [Input]) -> Bool {
  var trial = copy self
  trial.setup.switches.required_floats.extend(floats)
  answer = trial.attempt([])
  trial.setup.switches.left_out = Set.of(places)
  :bounded(without) = trial.attempt([]) else return false
  not (answer is :bounded(explanation) and explanation.bound.is_at_most(without.bound))
}

// Returns the inputs that have to be fractions to reach work which the answer leaves out.
fn Search.required_floats(self, answer: Answer) -> List<Input> {
  if @whole_inputs().is_empty() { return [] }

  // What the surveys learn of the inputs mustn't change an answer that stands.
  var search = copy self
  may_miss = match answer {
    :bounded(explanation) => explanation.has_dead_end
    :unknown(unknown) => unknown.is_about_sizes and search.survey([]).has_dead_end
  }

  if not may_miss { return [] }
  everywhere = search.survey(search.whole_inputs())
  whole = search.survey([])
  if not whole.is_complete { return [] }
  var missed = everywhere.reached.keys().filter(place => not whole.reached.has(place))
  costly = missed.filter(place => everywhere.costly.has(place))
  if not costly.is_empty() { return search.fractions_for(costly) }
  while missed.first() is some(first) {
    floats = search.fractions_for([first])
    if search.is_raised_by(missed, floats) { return floats }
    reached = search.survey(floats).reached
    missed = missed[1..].filter(place => not reached.has(place))
  }

  []
}

// Shows even cheap code that only a fraction reaches, if that leaves the function a bound. If that
// code turns out to be unsupported, it's blamed.
fn Search.add_optional_floats(edit self, take answer: Answer) -> Answer {
  for name in @numbers() {
    :bounded(known) = answer else break
    if known.dead_code_count() == 0 { break }
    @setup.switches.optional_floats.push(Input { parameter: name })
    match @attempt([]) {
      :bounded(explanation) if explanation.dead_code_count() < known.dead_code_count() =>
        answer = :bounded(explanation)
      :unknown(unknown) if not unknown.is_about_sizes and not known.has_line(unknown.line) =>
        answer = :unknown(unknown)
      else => _ = @setup.switches.optional_floats.pop()
    }
  }

  answer
}
