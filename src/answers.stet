// Finds the answer for one function, and assumes as little about its inputs as it can.
part premises
part floats
part keys
part blame

import ./analysis { Explanation, Unknown }
import ./memos
import ./orders
import ./setups { Place, Premise, Seed, Setup, Switches }
import ./subsets
import ./syntax { Module, Relation }
import ./values { Input }
import ./walks
import ./watch

pub type Answer = bounded(Explanation) | unknown(Unknown)

type Search { module: read Module, function: Size, setup: Setup }

fn Search.parameters(self) -> List<Text> {
  @module.functions[@function].parameters.map(parameter => parameter.variable.name)
}

fn Search.numbers(self) -> List<Text> { @parameters().filter(name => @setup.is_number(name)) }

// Follows the function with the switches as they are, and keeps what that shows of its inputs.
fn Search.attempt(edit self, premises: [Premise]) -> Answer {
  @setup.switches.premises = premises
  :bounded(analysis.explain(@module, @function, edit @setup) catch Unknown(unknown) {
    return :unknown(unknown)
  })
}

// Returns the best answer that these starting keys allow, with whatever floats and premises it
// takes. Nothing is kept for later calls but the floats that turn out to be required.
fn Search.answer_given(edit self, seeds: [Seed]) -> Answer {
  loop {
    var trial = copy self
    trial.setup.switches.seeds = copy seeds
    first = trial.attempt([])
    floats = trial.required_floats(first)
    if floats.is_empty() { return trial.add_premises(trial.add_optional_floats(first)) }
    @setup.switches.required_floats.extend(floats)
  }
}

// Whether the rules for totals might give a bound where the basic rules for digits gave none.
fn Search.may_need_totals(self, unknown: Unknown) -> Bool {
  @setup.switches.digit_rules is :basic
    and unknown.is_about_sizes
    and walks.reachable_expressions(@module, @function)
      .any(expression => expression.form is :builtin("str", _) | :conversion(_))
}

// Each stage only runs if those before it found no bound. So starting keys and totals never change
// the answer for a function that can do without them.
fn run_stages(module: Module, function: Size) -> Answer {
  var search = Search { module, function, setup: Setup(module.functions[function]) }
  loop {
    var answer = search.answer_given(seeds: [])
    if answer is :unknown(_) and search.answer_from_starting_keys() is some(seeded) {
      answer = seeded
    }

    :unknown(unknown) = answer else return answer
    if not search.may_need_totals(unknown) { return :unknown(search.blame(unknown)) }
    search.setup.switches = Switches { digit_rules: :totals }
  }
}

// Nested loops and calls are followed many times over, so some code would take years.
pub fn find(module: Module, function: Size, time_limit: Duration = 30s) -> Answer fails nothing {
  answer = watch.within_limits(time_limit, () => run_stages(module, function))
  reason = "it has too many loops, branches or calls to follow"
  answer else :unknown(Unknown { line: module.functions[function].line, reason })
}
