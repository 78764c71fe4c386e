// What the inputs of the function that's being explained are taken to be. Each starts out small,
// and becomes a collection when the code turns out to use it as one.
import ./digits
import ./syntax { Function, Kind, Part, Relation }
import ./values { Input }

const max_depth = 4  // Stops code that walks a tree of lists from deepening its input forever.

// Indexing and slicing work on both lists and strings, so without other evidence the name decides.
const string_names: List<Text> = [
  "s", "s1", "s2", "string", "text", "word", "sentence", "phrase", "pattern",
]

const string_list_names: List<Text> = ["words", "strings", "strs", "names", "lines"]

// Weakest first. A deque has a list's methods, so those leave room for doubt.
pub type Evidence = has_items | suggests(Kind) | shows(Kind)

fn Evidence.strength(self) -> Int {
  match self {
    :has_items => 0
    :suggests(_) => 1
    :shows(_) => 2
  }
}

// Something that has to be true of the inputs. A parameter stands for its value or its length.
pub type Premise = at_least(Text, Int) | ordered(low: Text, high: Text) | positive_items(Text)

// Lets a bound rest on the keys that a memo starts with.
pub type Seed =
  | lookup(Int)  // The test for a key that has this id is a base case.
  | input(Text)  // This parameter is assumed to have the keys of its default.

// A piece of code in one of the ways that it's called: the id of each statement and of each
// conditional operand that's in progress there, outermost first.
pub type Place = List<Int>

pub type Setup {
  pub readonly declared: Declarations,
  pub learned: Learned = Learned {},
  pub switches: Switches = Switches {},
}

// What the function's annotations, defaults and decorator say. It never changes.
pub data Declarations {
  kinds: Map<Input, Kind> = Map(),
  refusals: Map<Input, Text> = Map(),  // Why each of these inputs can't be used as a collection.
  strings: List<Input> = [],  // These are strings, if they turn out to be collections at all.
  floats: List<Input> = [],  // These aren't taken to be whole.
  only_floats: List<Input> = [],  // Nor can these of them be an int, with all of its digits.
  // What the defaults hold, where no annotation says. That only counts for a memo.
  held: Map<Input, Kind?> = Map(),
  is_cached: Bool,
}

// What following the code has shown. The analysis starts again each time that it learns more. A
// search keeps it from one attempt to the next, or goes back to an earlier copy of all of it.
pub data Learned {
  evidence: Map<Input, Evidence> = Map(),
  splits_words: Bool = false,
  hashed: List<Input> = [],      // These are passed to a decorator, which hashes them.
  followed: List<Input> = [],    // The items of these are told apart from any other value.
  memo_items: List<Input> = [],  // These are in a memo, so what its default holds counts.
  unlike: List<Input> = [],      // These of them aren't all small, nor all of one kind.
}

// What a search is trying. It may set or reset any of these between attempts, and the analysis
// only reads them.
pub data Switches {
  premises: List<Premise> = [],
  seeds: List<Seed> = [],
  digit_rules: digits.Rules = :basic,
  required_floats: List<Input> = [],    // These are as if annotated `float`.
  optional_floats: List<Input> = [],    // These are as if annotated `int | float`.
  left_out: Set<Place> = Set(),         // The function is followed as if it didn't have this code.
  widened: Map<Int, Relation> = Map(),  // And as if these inequalities stood for its equations.
}

fn names_a_class(what: Str, input: Input) -> Text {
  "the {what} of `{input.parameter}` names a class whose costs aren't known"
}

fn Declarations.add(edit self, parameter: syntax.Parameter) {
  for (path, declared) in parameter.annotated {
    input = Input { parameter: parameter.variable.name, path }
    match declared {
      :collection(kind) => @kinds[input] = kind
      :number => @refusals[input] = "`{input.parameter}` is annotated as a number"
      :float(may_be_int) => {
        @floats.push(input)
        if not may_be_int { @only_floats.push(input) }
      }
      :other_class => @refusals[input] = names_a_class("annotation", input)
    }
  }

  input = Input { parameter: parameter.variable.name }
  for depth, kind in parameter.default_holds {
    item = Input { ..input, path: List.filled(depth + 1, Part.item) }
    annotated = @kinds.get(item)
    if annotated is none { @held[item] = kind } else if annotated != kind { break }
  }

  if parameter.annotated.any(pair => pair.1 is not :float(_)) { return }
  match parameter.default_shows {
    some(:collection(:text)) => @strings.push(input)
    some(:collection(kind)) => @kinds[input] = kind
    some(:other_class) => @refusals[input] = names_a_class("default", input)
    else => {}
  }
}

pub fn Setup.new(function: Function) -> Setup {
  var declared = Declarations { is_cached: function.cache is not none }
  for parameter in function.parameters { declared.add(parameter) }
  Setup { declared }
}

fn Setup.evidence(self, input: Input) -> Evidence? {
  if @declared.kinds.get(input) is some(kind) { :shows(kind) } else { @learned.evidence.get(input) }
}

// Nothing in what a decorator hashes is guessed to be a list.
fn Setup.is_hashed(self, input: Input) -> Bool {
  @declared.is_cached or @learned.hashed.any(whole => whole.holds(input))
}

// It's none if the input is small.
pub fn Setup.kind(self, input: Input) -> Kind? {
  evidence = try @evidence(input)
  if @declared.strings.has(input) { return :text }
  guess: Kind = match evidence {
    :shows(kind) => return kind
    :suggests(kind) => kind
    :has_items => match input.path {
      [] if string_names.has(input.parameter) => :text
      [:item] if string_list_names.has(input.parameter) => :text
      else => :list
    }
  }

  if guess is :list and @is_hashed(input) { :tuple } else { guess }
}

pub fn Setup.may_be_float(self, input: Input) -> Bool {
  @declared.floats.has(input)
    or @switches.required_floats.has(input)
    or @switches.optional_floats.has(input)
}

pub fn Setup.is_only_float(self, input: Input) -> Bool {
  @declared.only_floats.has(input) or @switches.required_floats.has(input)
}

pub fn Setup.is_number(self, parameter: Str) -> Bool {
  @kind(Input { parameter }) is none and not @may_be_float(Input { parameter })
}

// Whether its annotation and its default leave room for that, and so does its use so far.
pub fn Setup.may_be_dict(self, input: Input) -> Bool {
  is_another_kind = @evidence(input) is some(:shows(kind)) and kind is not :dict
  not is_another_kind and not @declared.refusals.has(input) and not @declared.strings.has(input)
}

// Returns whether that changed what any of the inputs is taken to be.
pub fn Setup.learn(edit self, inputs: [Input], evidence: Evidence) -> Bool {
  var has_changed = false
  for input in inputs {
    if input.path.size >= max_depth { continue }
    if @evidence(input) is some(known) and known.strength() >= evidence.strength() { continue }
    before = @kind(input)
    @learned.evidence[input] = evidence
    if @kind(input) != before { has_changed = true }
  }

  has_changed
}

// Returns whether that changed what any of the inputs is taken to be. One that has been used as a
// list stays a list, so that it's blamed on the line that passes it.
pub fn Setup.learn_hashed(edit self, inputs: [Input]) -> Bool {
  before = inputs.map(input => @kind(input))
  for input in inputs {
    if @evidence(input) is some(:has_items) { @learned.hashed.push_unique(input) }
  }

  inputs.map(input => @kind(input)) != before
}

// Takes a memo's `items` to be what its default holds. Returns whether that's new.
pub fn Setup.learn_held(edit self, items: [Input]) -> Bool {
  count = @learned.memo_items.size
  for input, kind in @declared.held {
    if @learned.memo_items.has(input) or not items.any(item => item.holds(input)) { continue }
    @learned.memo_items.push(input)
    match kind {
      some(shown) => @learned.evidence[input] = :shows(shown)
      none => @learned.unlike.push(input)
    }
  }

  @learned.memo_items.size > count
}
