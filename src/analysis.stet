// Follows a function line by line with symbols in place of its inputs, and adds up what it costs.
part statements
part expressions
part arithmetic
part totals
part collections
part changes
part methods
part sources
part builtins
part loops
part progress
part calls
part recursion
part measures
part pivots
part caches
part savings
part items
part seeds
part purposes
part reach
part fractions
part equations

import ./bases
import ./cost { Cost }
import ./counts
import ./cycle { Carried, Cycle, Move }
import ./digits { Digits }
import ./facts { Facts }
import ./growth { Growth, Pace, Symbol, unit }
import ./inputs { Start }
import ./linear { Linear }
import ./memos { Memo }
import ./recurrence { Positive, Recurrence, Shrink, Solution, Subproblem }
import ./setups { Evidence, Learned, Place, Setup }
import ./state { State }
import ./stores
import ./subsets
import ./summary { Change, Summary }
import ./symbols { Extent, Symbols }
import ./syntax { Arguments, Expression, Kind, Module, Operator, Relation, Statement, Variable }
import ./values { Collection, Home, Input, Value }
import ./walks

// A line of the student's code with its cost, or a remark about the line above.
pub data Step { depth: Int, content: Content }

pub type Content =
  | line(number: Int, code: Text, cost: Text)
  | remark(Text)
  | dead_code(Text)
  | unsaved(Text)

pub data Explanation {
  bound: Growth,
  bound_text: Text,
  assumptions: List<Text>,
  steps: List<Step>,
  has_dead_end: Bool,  // Some test was found to always go the same way.
}

pub fn Explanation.dead_code_count(self) -> Int {
  @steps.count(step => step.content is :dead_code(_))
}

pub fn Explanation.has_line(self, line: Int) -> Bool {
  @steps.any(step => step.content is :line(number, _, _) and number == line)
}

// Returns how many times it says that a memo saves nothing.
pub fn Explanation.unsaved_count(self) -> Int { @steps.count(step => step.content is :unsaved(_)) }

// `is_about_sizes` means that the code is supported, but that a size or a count has no bound.
pub data Unknown { line: Int, reason: Text, is_about_sizes: Bool = false }

// The expression that's being evaluated never gives a value, as when it reads a variable that isn't
// set.
data Unreached {}

// An input has turned out to be something else, so all that was worked out is void.
data StartAgain { learned: Learned }

// A way to reach some point, and what it cost to get there.
data Path { state: State, cost: Cost }

type Analysis {
  module: read Module,
  purpose: Purpose,
  setup: Setup,
  symbols: Symbols,
  state: State,
  longest_word: Linear?,
  cost: Cost = Cost {},  // What the current statement has cost so far.
  steps: List<Step> = [],
  line: Int = 0,
  depth: Int = 0,
  is_quiet: Bool = false,  // A comprehension's statements aren't lines of their own.
  frames: List<Frame> = [],
  input_count: Int,  // The first symbols are the sizes of the inputs.
  sites: List<Site> = [],
  pivots: Pivots = Pivots {},
  changes: List<Change> = [],
  divisors: Set<Int> = Set.of([2]),
  gaps: List<Linear> = [],  // The difference between the two sides of each comparison so far.
  square_roots: Map<Symbol, Linear> = Map(),
  subtracted: List<Input> = [],  // The inputs whose items a function with a memo has subtracted.
  assumed: List<Input> = [],     // Those whose items a counted memo needs to be at least 1.
  // What each cached function read on its first call.
  surroundings: Map<Size, List<Value>> = Map(),
  place: Place = [],
  has_dead_end: Bool = false,
}

fn Analysis.new(module: Module, take purpose: Purpose, setup: Setup, start: Start) -> Analysis {
  Analysis {
    module,
    purpose,
    setup,
    input_count: start.symbols.next,
    symbols: start.symbols,
    state: State { facts: start.state.facts },
    longest_word: start.longest_word,
  }
}

// Follows the call of the function that's being explained.
fn Analysis.run_first(edit self, function: Size, start: Start) -> Path {
  for (variable, value) in memos.lasting_dicts(@module, function) {
    @add_lasting_dict(variable, value)
  }

  @run_function(function, start.state.variables)
}

// Calls `follow` until it gets through without learning anything new of the inputs.
fn until_settled<T: Owned, E>(edit setup: Setup, follow: fn(Setup) -> T fails StartAgain | E) -> T {
  loop {
    return follow(setup) catch StartAgain(again) {
      setup.learned = again.learned
      continue
    }
  }
}

pub fn explain(module: Module, function: Size, edit setup: Setup) -> Explanation {
  until_settled(edit setup, known => explain_once(module, function, known))
}

fn explain_once(module: Module, function: Size, setup: Setup) -> Explanation {
  definition = module.functions[function]
  start = Start(setup, definition, module.source(function))
  var analysis = Analysis(module, :explanation, setup, start)

  // A statement answers for its own limits, but the recurrence belongs to the whole function.
  end = analysis.run_first(function, start) catch failure {
    match failure {
      linear.TooLarge(_) => fail too_large(definition.line)
      growth.TooSteep(_) => fail too_steep(definition.line)
      TooDeep(_) => fail too_deep(definition.line)
      Unsaved(_) => panic("only a frame that's counting savings can fail to")
      else => fail failure
    }
  }

  if definition.cache is some(cache) {
    for parameter in definition.parameters.filter(parameter => parameter.default is none) {
      value = start.state.get(parameter.variable)
      analysis.require_hashable(value, cache, definition.line, "`{parameter.variable.name}` holds")
    }
  }

  var stated = copy setup
  for name in start.parameters.filter(name => analysis.assumed.has(Input { parameter: name })) {
    stated.switches.premises.push(:positive_items(name))
  }

  bound = end.cost.work()
  Explanation {
    bound,
    bound_text: analysis.symbols.text(bound),
    assumptions: Start(stated, definition, module.source(function)).assumptions,
    steps: analysis.steps,
    has_dead_end: analysis.has_dead_end,
  }
}

fn Analysis.path(self) -> Path { Path { state: @state, cost: @cost } }

fn Analysis.resume(edit self, take path: Path) {
  Path { state, cost } = take path
  @state = state
  @cost = cost
  if not @state.is_reachable() { fail Unreached {} }
}

fn Analysis.join(edit self, take a: Path, take b: Path) -> Path {
  cost = a.cost.either(b.cost)
  Path { state: a.state.join(b.state, edit @symbols), cost }
}

fn Analysis.remark(edit self, text: Str) {
  @steps.push(Step { depth: @depth, content: :remark(text) })
}

fn Analysis.remark_unsaved(edit self, text: Str) {
  @steps.push(Step { depth: @depth, content: :unsaved(text) })
}

// A point in the explanation to go back to, when code has to be followed again.
data Mark { steps: Size, gaps: Size, sites: Size, changes: Size, assumed: Size, has_dead_end: Bool }

fn Analysis.mark(self) -> Mark {
  Mark {
    steps: @steps.size,
    gaps: @gaps.size,
    sites: @sites.size,
    changes: @changes.size,
    assumed: @assumed.size,
    has_dead_end: @has_dead_end,
  }
}

fn Analysis.rewind(edit self, mark: Mark) {
  @steps.truncate(mark.steps)
  @gaps.truncate(mark.gaps)
  @sites.truncate(mark.sites)
  @changes.truncate(mark.changes)
  @assumed.truncate(mark.assumed)
  @has_dead_end = mark.has_dead_end
}

// It's harmless if it couldn't have cost anything.
fn Analysis.remark_dead(edit self, what: Str, is_harmless: Bool = false) {
  text = "{what} can't be reached here."
  @steps.push(Step {
    depth: @depth,
    content: if is_harmless { :remark(text) } else { :dead_code(text) },
  })
}

fn unsupported(expression: Expression) -> Unknown {
  Unknown { line: expression.line, reason: "`{expression.text}` isn't a supported pattern" }
}

fn too_large(line: Int) -> Unknown {
  Unknown { line, reason: "its numbers are too large to follow" }
}

fn too_steep(line: Int) -> Unknown {
  Unknown { line, reason: "it grows too steeply to write down" }
}

fn too_deep(line: Int) -> Unknown {
  Unknown { line, reason: "it's inside too many calls to follow" }
}

// Returns a new quantity that only the facts describe.
fn Analysis.fresh(edit self) -> Linear { linear.symbol(@symbols.add()) }

// Returns a new quantity whose absolute value has this order of growth, if one is known.
fn Analysis.fresh_of_order(edit self, order: Growth?) -> Linear {
  growth = order else return @fresh()
  linear.symbol(@symbols.add(:bounded(Extent { growth })))
}

fn Analysis.fresh_between(edit self, least: Linear, most: Linear) -> Linear {
  if least == most { return least }
  quantity = @fresh()
  @state.facts.add(quantity.minus(least))
  @state.facts.add(most.minus(quantity))
  quantity
}

// Returns `then` where `condition` is at least 0, and `otherwise` elsewhere.
fn Analysis.piecewise(edit self, condition: Linear, then: Linear, otherwise: Linear) -> Linear {
  var yes = @state.facts.given(condition), no = @state.facts.given(condition.negated().offset(-1))
  chosen = @fresh()
  yes.equate(chosen, then)
  no.equate(chosen, otherwise)
  @state.facts = yes.either(no)
  chosen
}

fn Analysis.larger(edit self, a: Linear, b: Linear) -> Linear {
  if @state.facts.entails(a.minus(b)) { return a }
  if @state.facts.entails(b.minus(a)) { return b }
  @piecewise(a.minus(b), a, b)
}

fn Analysis.smaller(edit self, a: Linear, b: Linear) -> Linear {
  if @state.facts.entails(a.minus(b)) { return b }
  if @state.facts.entails(b.minus(a)) { return a }
  @piecewise(a.minus(b), b, a)
}
