// Surveys where a function's code can go, and which of those places may take more than one step.
part of analysis

pub data Reach {
  fractions: List<Input>,  // These inputs needn't be whole.
  reached: Set<Place> = Set(),
  costly: Set<Place> = Set(),  // What's done in these may take more than one step.
  is_complete: Bool = true,    // Code that isn't supported ends it early.
  has_dead_end: Bool = false,
}

pub fn survey_reach(
  module: Module,
  function: Size,
  edit setup: Setup,
  fractions: [Input],
) -> Reach {
  survey(module, function, edit setup, fractions).0
}

fn with_fractions(take start: Start, fractions: [Input]) -> Start {
  for _, edit value in start.state.variables {
    if value is :number(number, [input]) and fractions.has(input) {
      value = values.fraction(number, [copy input])
    }
  }

  start
}

fn Analysis.is_followed_as_fraction(self, input: Input) -> Bool {
  @purpose is :survey(reach, _) and reach.fractions.has(input)
}

// Follows the statement or the conditional operand that has this id. If that fails, `place` is left
// at the code that failed, which is how a survey knows where it stopped.
fn Analysis.inside<T, E>(edit self, id: Int, follow: fn(edit Analysis) -> T fails E) -> T {
  @place.push(id)
  outcome = follow(edit self)
  _ = @place.pop()
  outcome
}

// Notes that the current place is reached. Returns false if the code there is to be left out.
fn Analysis.visit(edit self) -> Bool {
  if edit @purpose is :survey(reach, _) { reach.reached.add(@place) }
  @setup.switches.left_out.is_empty() or not @setup.switches.left_out.has(@place)
}

fn Analysis.note_work(edit self) {
  if edit @purpose is :survey(reach, _) { reach.costly.add(@place) }
}

// Going round again is a place of its own, since a loop may reach all of its lines in one trip.
fn Analysis.survey_loop(edit self, trip: Trip, count: Linear?, cycle: Cycle) -> Flow {
  if trip.again is not none {
    is_fixed = count is some(trips) and cycle.entry.facts.ceiling(trips) is not none
    @inside(next_trip, analysis => {
      _ = analysis.visit()
      if not is_fixed { analysis.note_work() }
    })
  }

  @symbols.retire(cycle.scope)
  trip.exits
}

const next_trip = -1  // No piece of code has this id.
