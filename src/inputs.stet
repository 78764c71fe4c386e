// What the inputs of the function that's being explained are taken to be. Each starts out small,
// and becomes a collection when the code turns out to use it as one.
import ./digits
import ./linear { Linear }
import ./state { State }
import ./symbols { Symbols }
import ./syntax { Function, Kind, Part, Relation }
import ./values { Collection, Home, Input, Value }

const max_depth = 4  // Stops code that walks a tree of lists from deepening its input forever.

const letters: List<Text> = ["n", "m", "k", "p", "q", "r", "u", "v", "w"]

// Indexing and slicing work on both lists and strings, so without other evidence the name decides.
const string_names: List<Text> = [
  "s", "s1", "s2", "string", "text", "word", "sentence", "phrase", "pattern",
]

const string_list_names: List<Text> = ["words", "strings", "strs", "names", "lines"]

const identifier = ascii_set_where(c => c is 'a'..='z' | 'A'..='Z' | '0'..='9' | '_')

// Weakest first. A deque has a list's methods, so those leave room for doubt.
pub type Evidence = has_items | suggests(Kind) | shows(Kind)

fn Evidence.strength(self) -> Int {
  match self {
    :has_items => 0
    :suggests(_) => 1
    :shows(_) => 2
  }
}

// Something that has to be true of the inputs. A parameter stands for its value or its length.
pub type Premise = at_least(Text, Int) | ordered(low: Text, high: Text) | positive_items(Text)

// Lets a bound rest on the keys that a memo starts with.
pub type Seed =
  | lookup(Int)  // The test for a key that has this id is a base case.
  | input(Text)  // This parameter is assumed to have the keys of its default.

// A piece of code in one of the ways that it's called: the id of each statement and of each
// conditional operand that's in progress there, outermost first.
pub type Place = List<Int>

pub data Setup {
  evidence: Map<Input, Evidence> = Map(),
  splits_words: Bool = false,
  follows_totals: Bool = false,  // A number that was worked out may be known to have few digits.
  premises: List<Premise> = [],
  seeds: List<Seed> = [],
  floats: List<Input> = [],       // These aren't taken to be whole.
  only_floats: List<Input> = [],  // Nor can these of them be an int, with all of its digits.
  strings: List<Input> = [],      // These are strings, if they turn out to be collections at all.
  // A decorator hashes these, so nothing in them is guessed to be a list.
  hashed: List<Input> = [],
  followed: List<Input> = [],          // The items of these are told apart from any other value.
  refusals: Map<Input, Text> = Map(),  // Why each of these can't turn out to be one.
  // What the defaults hold, where no annotation says. That only counts for a memo.
  held: Map<Input, Kind?> = Map(),
  unlike: List<Input> = [],             // These aren't all small, nor all of one kind.
  left_out: Set<Place> = Set(),         // The function is followed as if it didn't have this code.
  widened: Map<Int, Relation> = Map(),  // And as if these inequalities stood for its equations.
}

fn names_a_class(what: Str, input: Input) -> Text {
  "the {what} of `{input.parameter}` names a class whose costs aren't known"
}

pub fn Setup.new(function: Function) -> Setup {
  var setup = Setup {}
  for parameter in function.parameters {
    if function.cache is not none {
      setup.hashed.push(Input { parameter: parameter.variable.name })
    }

    for (path, declared) in parameter.annotated {
      input = Input { parameter: parameter.variable.name, path }
      match declared {
        :collection(kind) => setup.evidence[input] = :shows(kind)
        :number => setup.refusals[input] = "`{input.parameter}` is annotated as a number"
        :float(true) => setup.floats.push(input)
        :float(false) => setup.declare_floats([input])
        :other_class => setup.refusals[input] = names_a_class("annotation", input)
      }
    }

    input = Input { parameter: parameter.variable.name }
    for depth, kind in parameter.default_holds {
      item = Input { ..input, path: List.filled(depth + 1, Part.item) }
      declared = setup.kind(item)
      if declared is none { setup.held[item] = kind } else if declared != kind { break }
    }

    if parameter.annotated.any(pair => pair.1 is not :float(_)) { continue }
    match parameter.default_shows {
      some(:collection(:text)) => setup.strings.push(input)
      some(:collection(kind)) => setup.evidence[input] = :shows(kind)
      some(:other_class) => setup.refusals[input] = names_a_class("default", input)
      else => {}
    }
  }

  setup
}

pub fn Setup.declare_floats(edit self, inputs: [Input]) {
  @floats.extend(inputs)
  @only_floats.extend(inputs)
}

fn Setup.kind(self, input: Input) -> Kind? {
  evidence = try @evidence.get(input)
  if @strings.has(input) { return :text }
  guess: Kind = match evidence {
    :shows(kind) => return kind
    :suggests(kind) => kind
    :has_items => match input.path {
      [] if string_names.has(input.parameter) => :text
      [:item] if string_list_names.has(input.parameter) => :text
      else => :list
    }
  }

  if guess is :list and @hashed.any(whole => whole.holds(input)) { :tuple } else { guess }
}

// Returns whether that changed what any of the inputs is taken to be. One that has been used as a
// list stays a list, so that it's blamed on the line that passes it.
pub fn Setup.learn_hashed(edit self, inputs: [Input]) -> Bool {
  before = inputs.map(input => @kind(input))
  for input in inputs {
    if @evidence.get(input) is some(:has_items) { @hashed.push_unique(input) }
  }

  inputs.map(input => @kind(input)) != before
}

// Takes a memo's `items` to be what its default holds. Returns whether that's new.
pub fn Setup.learn_held(edit self, items: [Input]) -> Bool {
  count = @held.size
  for input, kind in copy @held {
    if not items.any(item => item.holds(input)) { continue }
    _ = @held.swap_remove(input)
    if kind is some(shown) { @evidence[input] = :shows(shown) } else { @unlike.push(input) }
  }

  @held.size < count
}

pub fn Setup.is_number(self, parameter: Str) -> Bool {
  @kind(Input { parameter }) is none and not @floats.has(Input { parameter })
}

// Whether its annotation and its default leave room for that, and so does its use so far.
pub fn Setup.may_be_dict(self, input: Input) -> Bool {
  is_declared = @evidence.get(input) is some(:shows(kind)) and kind is not :dict
  not is_declared and not @refusals.has(input) and not @strings.has(input)
}

fn Setup.small_value(self, input: Input) -> Value {
  list = Input { parameter: input.parameter }
  is_followed = input.path == [:item] and @followed.has(list) and @kind(list) != :dict
  item_of: Input? = if is_followed { list } else { none }
  may_be_long = input.path.is_empty() and not @only_floats.has(input)
  :scalar(values.Small {
    origins: [input],
    is_int: not @floats.has(input),
    digits: if may_be_long { digits.many } else { digits.of_items },
    item_of,
  })
}

// Returns whether that changed what any of the inputs is taken to be.
pub fn Setup.learn(edit self, inputs: [Input], evidence: Evidence) -> Bool {
  var has_changed = false
  for input in inputs {
    if input.path.size >= max_depth { continue }
    if @evidence.get(input) is some(known) and known.strength() >= evidence.strength() { continue }
    before = @kind(input)
    @evidence[input] = evidence
    if @kind(input) != before { has_changed = true }
  }

  has_changed
}

// Picks a letter that isn't `taken`, and doesn't mean something else in the student's code.
pub fn free_letter(source: Str, symbols: Symbols, meaning: Str, taken: [Text] = []) -> Text {
  var names = Set<Text>(), at = 0
  while at < source.size {
    end = source.bytes.skip(at, identifier)
    if end > at { names.add(source[at..end]) }
    at = end + 1
  }

  lines = source.lines().map(line => line.replace(" ", ""))
  unused = letters.filter(letter => not symbols.is_in_use(letter) and not taken.has(letter))
  var last_resort = "size"
  while symbols.is_in_use(last_resort) or taken.has(last_resort) { last_resort.add("'") }
  unused.first_where(letter => lines.has("{letter}={meaning}"))
    else unused.first_where(letter => not names.has(letter))
    else last_resort
}

// Writes them as in "the key 1" or "the keys 0, 1 and 2".
pub fn keys_text(keys: [Int]) -> Text {
  require not keys.is_empty()

  last = keys[keys.size - 1]
  if keys.size == 1 { return "the key {last}" }
  "the keys {keys[..keys.size - 1].map(key => "{key}").join(", ")} and {last}"
}

// The state at the top of the function, and the same in words.
pub data Start {
  parameters: List<Text>,
  state: State = State {},
  symbols: Symbols = Symbols(),
  assumptions: List<Text> = [],
  longest_word: Linear? = none,
}

// Returns the value of an input, and a description such as "list of n small items".
fn Start.build(edit self, setup: Setup, source: Str, input: Input) -> (Value, Text) {
  if setup.unlike.has(input) { return (:mixed, "values of unknown size") }
  kind = setup.kind(input) else return (setup.small_value(input), "small items")
  is_item = not input.path.is_empty()
  meaning = "len({input.parameter}{"[0]".repeat(input.path.size)})"
  symbol = @symbols.add_named(free_letter(source, @symbols, meaning, @parameters))
  size = linear.symbol(symbol)
  @state.facts.add(size)

  var item: Value = :nothing, contents = "characters"
  if kind is :dict {
    (key, keys) = @build(setup, source, input.inner(:key))
    (value, held) = @build(setup, source, input.inner(:item))
    item = :tuple([key, value])
    contents = "entries (from {keys} to {held})"
  } else if kind is not :text {
    (value, held) = @build(setup, source, input.inner(:item))
    item = value
    contents = held
  }

  collection = Collection {
    kind,
    size,
    item,
    homes: [Home { site: -1 - symbol }],
    origins: [input],
  }

  (
    :collection(collection),
    "{kind.noun}{if is_item { "s of at most" } else { " of" }} {@symbols.name(symbol)} {contents}",
  )
}

fn Start.quantity(self, parameter: Str) -> Linear? {
  for variable, value in @state.variables {
    if variable.name != parameter { continue }
    if value is :number(size, _) | :collection(Collection { size, .. }) { return size }
  }

  none
}

// Assumes the premise, and returns it in words. It's none if there's nothing new in it.
fn Start.assume(edit self, premise: Premise) -> Text? {
  (low, high) = match premise {
    :at_least(name, least) => (linear.number(least), try @quantity(name))
    :ordered(first, second) => (try @quantity(first), try @quantity(second))
    // items.stet assumes it.
    :positive_items(name) => return "every item of `{name}` is at least 1"
  }

  gap = high.minus(low) catch _ { panic("these are single symbols and small numbers") }
  if @state.facts.entails(gap) { return none }
  @state.facts.add(gap)
  "{high.text(symbol => @symbols.name(symbol))} ≥ {low.text(symbol => @symbols.name(symbol))}"
}

pub fn Setup.start(self, function: Function, source: Str) -> Start {
  var start = Start { parameters: function.parameters.map(parameter => parameter.variable.name) }
  var small = List<Text>(), seeded = List<Text>()
  for parameter in function.parameters {
    input = Input { parameter: parameter.variable.name }
    if @kind(input) is not none {
      (value, description) = start.build(self, source, input)
      start.state.variables[parameter.variable] = value
      if @seeds.has(:input(input.parameter))
          and edit start.state.variables[parameter.variable] is :collection(dict)
          and dict.kind is :dict {
        dict.keys = parameter.default_keys
        dict.may_be_scalar = parameter.default?.form is some(:other_constant)
        seeded.push("any `{input.parameter}` that's passed in has {keys_text(dict.keys)}")
      }

      start.assumptions.push("`{input.parameter}` is a {description}.")
      continue
    }

    if input.parameter != "self" { small.push("`{input.parameter}`") }
    start.state.variables[parameter.variable] = if @floats.has(input) {
      @small_value(input)
    } else {
      :number(linear.symbol(start.symbols.add_named(input.parameter)), [input])
    }
  }

  match small {
    [] => {}
    [only] => start.assumptions.push("{only} is a number, or another small value.")
    else => start.assumptions.push("{small.join(", ")} are numbers, or other small values.")
  }

  premises = @premises.filter_map(premise => start.assume(premise)) + seeded
  if not premises.is_empty() {
    start.assumptions.push("This bound assumes that {premises.join(" and ")}.")
  }

  if @splits_words {
    longest = start.symbols.add_named(free_letter(source, start.symbols, ""))
    start.longest_word = linear.symbol(longest)
    start.state.facts.add(linear.symbol(longest))
    start.assumptions.push(
      "The pieces that `split` gives have at most {start.symbols.name(longest)} characters."
    )
  }

  start
}
