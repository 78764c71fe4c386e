// Python's built-in functions, and a few from its library.
part of analysis

table constructed_kind(name: Str) -> Kind? {
  "list"               => :list
  "tuple"              => :tuple
  "set" or "frozenset" => :set
  "dict"               => :dict
  "collections.deque"  => :deque
  else                 => none
}

fn Analysis.call_builtin(
  edit self,
  name: Str,
  arguments: Arguments,
  expression: Expression,
) -> Value {
  if name == "print" {
    printed = @evaluate_all(arguments.positional + arguments.named.map(pair => pair.1))
    @charge(@weight(:tuple(printed), expression), expression, "writes out every item")
    return values.opaque()
  }

  match (name, arguments.positional[..]) {
    ("sorted", [source]) => {
      list = @gather(source)
      @charge_sort(list, arguments.named, expression)
      return made(expression, :list, list.size, list.item)
    }
    ("min" | "max", [source]) => {
      list = @gather(source)
      each_item = @ordering_cost(list.item, arguments.named, expression)
      @charge(
        @bound(list.size, expression).times(each_item.0.plus(each_item.1)),
        expression,
        "looks at every item",
      )
      return @pick(list.item)
    }
    else => {}
  }

  if not arguments.named.is_empty() { fail unsupported(expression) }
  if constructed_kind(name) is some(kind) {
    return @construct(kind, arguments.positional, expression)
  }

  match (name, arguments.positional[..]) {
    ("range", _) => {
      list = @gather(expression)
      made(expression, :range, list.size, list.item)
    }
    ("sum" | "any" | "all", [source]) => {
      list = @gather(source)
      if name == "sum" and not list.item.is_scalar() and list.item is not :nothing {
        fail unclear(expression)
      }

      @charge(@bound(list.size, expression), expression, "looks at every item")
      if name != "sum" { return values.brief(is_int: true) }
      values.opaque(
        list.item.is_int(),
        @combine(list.item.digits(), list.item.digits(), expression),
      )
    }
    else => @simple_builtin(name, @evaluate_all(arguments.positional), expression)
  }
}

fn Analysis.construct(
  edit self,
  kind: Kind,
  arguments: [Expression],
  expression: Expression,
) -> Value {
  if arguments.is_empty() { return made(expression, kind, linear.number(0), :nothing) }
  [source] = arguments else fail unsupported(expression)
  if kind is :dict { fail unsupported(expression) }
  list = @gather(source)
  work = if kind is :set {
    @weight(:collection(list), expression)
  } else {
    @bound(list.size, expression)
  }

  @charge(work, expression, "copies every item")
  size = if kind is :set { @fresh_between(linear.number(0), list.size) } else { list.size }
  made(expression, kind, size, list.item)
}

// Returns the cost of finding one item's key, and of comparing two keys.
fn Analysis.ordering_cost(
  edit self,
  item: Value,
  options: [(Text, Expression)],
  expression: Expression,
) -> (Growth, Growth) {
  var costs = (Growth {}, @weight(item, expression))
  for (name, option) in options {
    if name == "reverse" and option.form is :integer(_) | :variable(_) { continue }
    :key_function(parameter, body) = option.form else fail unsupported(expression)
    if item is :nothing { continue }

    before = @path()
    @cost = Cost {}
    @state.variables[parameter] = @pick(item)
    key = @evaluate(body) catch Unreached(_) { fail unsupported(option) }
    costs = (@cost.work(), @weight(key, option))
    _ = @release(parameter)
    if @cost.has_calls() or @state.variables != before.state.variables { fail unsupported(option) }
    @resume(before)
  }

  costs
}

fn Analysis.charge_sort(
  edit self,
  list: Collection,
  options: [(Text, Expression)],
  expression: Expression,
) {
  (keying, comparing) = @ordering_cost(list.item, options, expression)
  count = @bound(list.size, expression)
  @charge(count.times(keying.plus(count.log().times(comparing))), expression, "sorts the items")
}

fn Analysis.extreme(edit self, is_max: Bool, a: Value, b: Value, expression: Expression) -> Value {
  if (a, b) is (:number(left, _), :number(right, _)) {
    return values.whole(if is_max { @larger(left, right) } else { @smaller(left, right) })
  }

  if both_in_parts(a, b) is some((left, right)) {
    return values.fraction(if is_max { @larger(left, right) } else { @smaller(left, right) })
  }

  @charge(@comparison_cost(a, b, expression), expression, "compares item by item")
  @pick(@either_item(a, b))
}

// A float is written in a few characters, but its whole part may not be.
fn rounded(value: Value) -> Value {
  values.opaque(is_int: true, digits: if value.is_int() { value.digits() } else { digits.many })
}

fn Analysis.simple_builtin(edit self, name: Str, given: [Value], expression: Expression) -> Value {
  match (name, given) {
    ("len", [value]) => values.whole(@as_collection(value, expression).size)
    ("min" | "max", [first, _, ..]) => {
      var best = copy first
      for value in given[1..] { best = @extreme(name == "max", best, value, expression) }
      best
    }
    ("abs", [:number(number, _)]) => values.whole(@larger(number, number.negated()))
    ("abs", [:scalar(values.Small { parts: some(parts), .. })]) =>
      values.fraction(@larger(parts, parts.negated()))
    ("str", [value]) => @written(value, :str, expression)
    ("chr", [_]) => values.string(linear.number(1))
    ("divmod", [a, b]) if a.is_scalar() and b.is_scalar() => {
      :tuple([
        @arithmetic(:floor_divide, a, b, expression),
        @arithmetic(:remainder, a, b, expression),
      ])
    }
    ("pow", [a, b]) if a.is_scalar() and b.is_scalar() => @arithmetic(:power, a, b, expression)
    ("int" | "round" | "math.floor" | "math.ceil", [:number(number, _)]) => values.whole(number)
    ("int" | "round" | "math.floor" | "math.ceil", [value])
        if value is :near(_) or value.is_fraction() => {
      floor = whole_part(@as_near(value)) else panic("it's near a number")
      is_floor = name == "math.floor" or (name == "int" and @state.facts.entails(floor))
      values.whole(if is_floor { floor } else { @fresh_between(floor, floor.offset(1)) })
    }
    ("math.sqrt", [:number(number, _)]) => :near(@square_root(number))
    ("math.isqrt", [:number(number, _)]) => values.whole(@square_root(number))
    ("math.log" | "math.log2" | "math.log10", [:number(number, _)]) => {
      :near(@fresh_of_order(@order_of(number).map(growth => growth.log())))
    }
    ("random.randint", [:number(least, _), :number(most, _)]) =>
      values.whole(@fresh_between(least, most))
    ("random.randint", [least, most]) => {
      @stop_explaining(unsupported(expression))
      values.whole(@fresh_between(@count_in(least, expression), @count_in(most, expression)))
    }
    ("random.choice", [value]) => @index(value, values.opaque(), expression)
    ("int" | "float", [value]) => {
      @charge(@weight(value, expression), expression, "reads every digit")
      if name == "int" { rounded(value) } else { values.brief() }
    }
    ("abs", [value]) | ("round", [value, _]) => values.opaque(value.is_int(), value.digits())
    ("bool" | "ord" | "isinstance", [_]) => values.brief(is_int: true)
    ("round" | "math.isqrt" | "math.floor" | "math.ceil", [value]) => rounded(value)
    ("math.sqrt" | "math.log" | "math.log2" | "math.log10", [_] | [_, _]) => values.brief()
    else => fail unsupported(expression)
  }
}

fn Analysis.join_strings(
  edit self,
  separator: Collection,
  parts: Collection,
  expression: Expression,
) -> Value {
  if parts.item is :nothing { return values.string(linear.number(0)) }
  @learn(parts.item.origins(), :shows(:text))
  widest = @as_collection(parts.item, expression).size.plus(separator.size)
  size = @fresh_between(linear.number(0), @product(parts.size, widest))
  @charge(
    @bound(size.plus(parts.size), expression),
    expression,
    "copies every part into a new string",
  )
  values.string(size)
}

// Bounding each word by the whole string would make any loop over the words look quadratic, so the
// longest word gets a symbol of its own.
fn Analysis.split(edit self, text: Collection, expression: Expression) -> Value {
  longest = @longest_word
    else fail StartAgain { learned: Learned { ..@setup.learned, splits_words: true } }
  count = @fresh_between(linear.number(0), text.size.offset(1))
  made(expression, :list, count, values.string(longest))
}
