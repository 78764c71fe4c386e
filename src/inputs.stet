// Builds the values that a function starts with from its setup, and says in words what they are.
import ./digits
import ./linear { Linear }
import ./setups { Premise, Setup }
import ./state { State }
import ./symbols { Symbols }
import ./syntax { Function }
import ./values { Collection, Home, Input, Value }

const letters: List<Text> = ["n", "m", "k", "p", "q", "r", "u", "v", "w"]

const identifier = ascii_set_where(c => c is 'a'..='z' | 'A'..='Z' | '0'..='9' | '_')

// Picks a letter that isn't `taken`, and doesn't mean something else in the student's code.
pub fn free_letter(source: Str, symbols: Symbols, meaning: Str, taken: [Text] = []) -> Text {
  var names = Set<Text>(), at = 0
  while at < source.size {
    end = source.bytes.skip(at, identifier)
    if end > at { names.add(source[at..end]) }
    at = end + 1
  }

  lines = source.lines().map(line => line.replace(" ", ""))
  unused = letters.filter(letter => not symbols.is_in_use(letter) and not taken.has(letter))
  var last_resort = "size"
  while symbols.is_in_use(last_resort) or taken.has(last_resort) { last_resort.add("'") }
  unused.first_where(letter => lines.has("{letter}={meaning}"))
    else unused.first_where(letter => not names.has(letter))
    else last_resort
}

// Writes them as in "the key 1" or "the keys 0, 1 and 2".
pub fn keys_text(keys: [Int]) -> Text {
  require not keys.is_empty()

  last = keys[keys.size - 1]
  if keys.size == 1 { return "the key {last}" }
  "the keys {keys[..keys.size - 1].map(key => "{key}").join(", ")} and {last}"
}

// The state at the top of the function, and the same in words.
pub data Start {
  parameters: List<Text>,
  state: State = State {},
  symbols: Symbols = Symbols(),
  assumptions: List<Text> = [],
  longest_word: Linear? = none,
}

fn small_value(setup: Setup, input: Input) -> Value {
  list = Input { parameter: input.parameter }
  is_followed =
    input.path == [:item] and setup.learned.followed.has(list) and setup.kind(list) != :dict
  item_of: Input? = if is_followed { list } else { none }
  may_be_long = input.path.is_empty() and not setup.is_only_float(input)
  :scalar(values.Small {
    origins: [input],
    is_int: not setup.may_be_float(input),
    digits: if may_be_long { digits.many } else { digits.of_items },
    item_of,
  })
}

// Returns the value of an input, and a description such as "list of n small items".
fn Start.build(edit self, setup: Setup, source: Str, input: Input) -> (Value, Text) {
  if setup.learned.unlike.has(input) { return (:mixed, "values of unknown size") }
  kind = setup.kind(input) else return (small_value(setup, input), "small items")
  is_item = not input.path.is_empty()
  meaning = "len({input.parameter}{"[0]".repeat(input.path.size)})"
  symbol = @symbols.add_named(free_letter(source, @symbols, meaning, @parameters))
  size = linear.symbol(symbol)
  @state.facts.add(size)

  var item: Value = :nothing, contents = "characters"
  if kind is :dict {
    (key, keys) = @build(setup, source, input.inner(:key))
    (value, held) = @build(setup, source, input.inner(:item))
    item = :tuple([key, value])
    contents = "entries (from {keys} to {held})"
  } else if kind is not :text {
    (value, held) = @build(setup, source, input.inner(:item))
    item = value
    contents = held
  }

  collection = Collection {
    kind,
    size,
    item,
    homes: [Home { site: -1 - symbol }],
    origins: [input],
  }

  (
    :collection(collection),
    "{kind.noun}{if is_item { "s of at most" } else { " of" }} {@symbols.name(symbol)} {contents}",
  )
}

fn Start.quantity(self, parameter: Str) -> Linear? {
  for variable, value in @state.variables {
    if variable.name != parameter { continue }
    if value is :number(size, _) | :collection(Collection { size, .. }) { return size }
  }

  none
}

// Assumes the premise, and returns it in words. It's none if there's nothing new in it.
fn Start.assume(edit self, premise: Premise) -> Text? {
  (low, high) = match premise {
    :at_least(name, least) => (linear.number(least), try @quantity(name))
    :ordered(first, second) => (try @quantity(first), try @quantity(second))
    // items.stet assumes it.
    :positive_items(name) => return "every item of `{name}` is at least 1"
  }

  gap = high.minus(low) catch _ { panic("these are single symbols and small numbers") }
  if @state.facts.entails(gap) { return none }
  @state.facts.add(gap)
  "{high.text(symbol => @symbols.name(symbol))} ≥ {low.text(symbol => @symbols.name(symbol))}"
}

pub fn Start.new(setup: Setup, function: Function, source: Str) -> Start {
  var start = Start { parameters: function.parameters.map(parameter => parameter.variable.name) }
  var small = List<Text>(), seeded = List<Text>()
  for parameter in function.parameters {
    input = Input { parameter: parameter.variable.name }
    if setup.kind(input) is not none {
      (value, description) = start.build(setup, source, input)
      start.state.variables[parameter.variable] = value
      if setup.switches.seeds.has(:input(input.parameter))
          and edit start.state.variables[parameter.variable] is :collection(dict)
          and dict.kind is :dict {
        dict.keys = parameter.default_keys
        dict.may_be_scalar = parameter.default?.form is some(:other_constant)
        seeded.push("any `{input.parameter}` that's passed in has {keys_text(dict.keys)}")
      }

      start.assumptions.push("`{input.parameter}` is a {description}.")
      continue
    }

    if input.parameter != "self" { small.push("`{input.parameter}`") }
    start.state.variables[parameter.variable] = if setup.may_be_float(input) {
      small_value(setup, input)
    } else {
      :number(linear.symbol(start.symbols.add_named(input.parameter)), [input])
    }
  }

  match small {
    [] => {}
    [only] => start.assumptions.push("{only} is a number, or another small value.")
    else => start.assumptions.push("{small.join(", ")} are numbers, or other small values.")
  }

  premises = setup.switches.premises.filter_map(premise => start.assume(premise)) + seeded
  if not premises.is_empty() {
    start.assumptions.push("This bound assumes that {premises.join(" and ")}.")
  }

  if setup.learned.splits_words {
    longest = start.symbols.add_named(free_letter(source, start.symbols, ""))
    start.longest_word = linear.symbol(longest)
    start.state.facts.add(linear.symbol(longest))
    start.assumptions.push(
      "The pieces that `split` gives have at most {start.symbols.name(longest)} characters."
    )
  }

  start
}
