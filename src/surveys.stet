// A survey finds where a function's code can go, and doesn't add up its costs. So it isn't stopped
// by a size or a loop that has no bound.
part of analysis

pub data Survey {
  fractions: List<Input>,  // These inputs needn't be whole.
  reached: Set<Place> = Set(),
  costly: Set<Place> = Set(),  // What's done in these may take more than one step.
  is_complete: Bool = true,    // Code that isn't supported ends it early.
  has_dead_end: Bool = false,
  gaps: Map<Int, Linear> = Map(),  // The difference between the sides of each equation, by its id.
  base_cases: Map<Int, Relation> = Map(),  // What those that stop a recursion could be widened to.
}

pub fn survey(module: Module, function: Size, edit setup: Setup, fractions: [Input]) -> Survey {
  until_settled(edit setup, known => survey_once(module, function, known, fractions))
}

fn survey_once(module: Module, function: Size, setup: Setup, fractions: [Input]) -> Survey {
  var start = Start(setup, module.functions[function], module.source(function))
  for variable, value in copy start.state.variables {
    if value is :number(number, [input]) and fractions.has(input) {
      start.state.variables[variable] = values.fraction(number, [input])
    }
  }

  var analysis = Analysis(module, setup, start), is_complete = true
  analysis.survey = Survey { fractions }
  _ = analysis.run_first(function, start) catch failure {
    if failure is StartAgain(again) { fail again }
    analysis.note_work()
    is_complete = false
  }

  Survey {
    ..analysis.survey else panic("it was set"),
    is_complete,
    has_dead_end: analysis.has_dead_end,
  }
}

fn Analysis.is_surveying(self) -> Bool { @survey is not none }

// Follows the statement or the conditional operand that has this id. If that fails, `place` is left
// at the code that failed, which is how a survey knows where it stopped.
fn Analysis.inside<T, E>(edit self, id: Int, follow: fn(edit Analysis) -> T fails E) -> T {
  @place.push(id)
  outcome = follow(edit self)
  _ = @place.pop()
  outcome
}

// Notes that the current place is reached. Returns false if the code there is to be left out.
fn Analysis.visit(edit self) -> Bool {
  if edit @survey is some(survey) { survey.reached.add(@place) }
  @setup.switches.left_out.is_empty() or not @setup.switches.left_out.has(@place)
}

fn Analysis.note_work(edit self) {
  if edit @survey is some(survey) { survey.costly.add(@place) }
}

// Going round again is a place of its own, since a loop may reach all of its lines in one trip.
fn Analysis.survey_loop(edit self, trip: Trip, count: Linear?, cycle: Cycle) -> Flow {
  if trip.again is not none {
    is_fixed = count is some(trips) and cycle.entry.facts.ceiling(trips) is not none
    @inside(next_trip, analysis => {
      _ = analysis.visit()
      if not is_fixed { analysis.note_work() }
    })
  }

  @symbols.retire(cycle.scope)
  trip.exits
}

const next_trip = -1  // No piece of code has this id.
