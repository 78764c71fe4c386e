// What a loop or a function such as sum goes through: a range, a collection, or a view of them.
part of analysis

type Supply =
  | counting(start: Linear, step: Int)
  | between(least: Linear, most: Linear)
  | items(Variable)
  | entries(Variable, part: Int?)  // A dict's keys, its values or both.
  | tuples(List<Supply>)

// It gives at most `count` items, and none if that's negative. Its collections are held until it's
// closed, each with the size that it had. Unless it `may_skip`, it gives all of them.
data Source {
  count: Linear,
  supply: Supply,
  held: List<(Variable, Linear)> = [],
  may_skip: Bool = false,
}

// Returns a number that says how many items or copies there are.
fn Analysis.count_in(edit self, value: Value, expression: Expression) -> Linear {
  if value is :number(number, _) { return number }
  @stop_explaining(no_bound(expression))
  @note_work()
  if @as_whole(value) is :number(number, _) { number } else { @fresh() }
}

fn Analysis.open_range(edit self, arguments: [Expression], expression: Expression) -> Source {
  numbers = @evaluate_all(arguments).map(value => @count_in(value, expression))
  (start, stop, step) = match numbers {
    [end] => (linear.number(0), end, linear.number(1))
    [first, end] => (first, end, linear.number(1))
    [first, end, stride] => (first, end, copy stride)
    else => fail unsupported(expression)
  }

  if step.as_number() is some(stride) and stride != 0 {
    distance = stop.minus(start).times(stride.sign())
    count = if stride.abs() == 1 {
      distance
    } else {
      @quotient(distance.offset(stride.abs() - 1), stride.abs())
    }

    return Source { count, supply: :counting(start, stride) }
  }

  // A step of 0 is an error, so any other moves by at least 1.
  may_skip =
    not (@state.facts.entails(step.offset(1)) and @state.facts.entails(step.negated().offset(1)))
  if @state.facts.entails(step) {
    return Source { count: stop.minus(start), supply: :between(start, stop.offset(-1)), may_skip }
  }

  if @state.facts.entails(step.negated()) {
    return Source { count: start.minus(stop), supply: :between(stop.offset(1), start), may_skip }
  }

  @stop_explaining(no_bound(expression))
  Source { count: @fresh(), supply: :between(@fresh(), @fresh()) }
}

fn Analysis.open_zip(edit self, arguments: [Expression], expression: Expression) -> Source {
  sources = arguments.map(argument => @open(argument))
  var count = sources.first()?.count else fail unsupported(expression)
  for source in sources { count = @smaller(count, source.count) }
  Source {
    count,
    supply: :tuples(sources.map(source => source.supply)),
    held: sources.flat_map(source => source.held),
    may_skip: sources.any(source => source.may_skip),
  }
}

fn Analysis.hold_collection(edit self, expression: Expression, evidence: Evidence) -> Collection {
  value = @evaluate(expression)
  @learn(value.origins(), evidence)
  collection = @as_collection(value, expression)
  @state.variables[temporary(expression)] = :collection(collection)
  collection
}

fn Analysis.open(edit self, expression: Expression) -> Source {
  match expression.form {
    :builtin(name, arguments) if arguments.named.is_empty() => match (
      name[..],
      arguments.positional[..],
    ) {
      ("range", _) => return @open_range(arguments.positional, expression)
      ("zip", _) => return @open_zip(arguments.positional, expression)
      ("reversed", [inner]) => {
        var source = @open(inner)
        if source.supply is :counting(start, step) {
          source.supply = :counting(linear.combine(start, 1, source.count.offset(-1), step), -step)
        }

        return source
      }
      ("enumerate", [inner] | [inner, _]) => {
        source = @open(inner)
        start = match arguments.positional.get(1) {
          some(first) => @count_in(@evaluate(first), expression)
          none => linear.number(0)
        }

        return Source { ..source, supply: :tuples([:counting(start, 1), source.supply]) }
      }
      else => {}
    }
    :method(dict, view, Arguments { positional: [], named: [] })
        if ["keys", "values", "items"].has(view) => {
      collection = @hold_collection(dict, :shows(:dict))
      if collection.kind is not :dict { fail unclear(expression) }
      part = ["keys", "values"].find(view)
      return Source {
        count: collection.size,
        supply: :entries(temporary(dict), part),
        held: [(temporary(dict), collection.size)],
      }
    }
    else => {}
  }

  count = @hold_collection(expression, :has_items).size
  Source { count, supply: :items(temporary(expression)), held: [(temporary(expression), count)] }
}

// Stands for any of the items.
fn Analysis.any_supplied(self, supply: Supply) -> Value {
  match supply {
    :counting(_, _) | :between(_, _) => values.opaque(is_int: true)
    :items(held) | :entries(held, _) => {
      :collection(collection) = @state.get(held) else return :mixed
      match supply {
        :entries(_, some(part)) => entry_part(collection, part)
        :entries(_, none) => collection.item
        else => looped_item(collection)
      }
    }
    :tuples(parts) => :tuple(parts.map(part => @any_supplied(part)))
  }
}

// Returns a list of what `expression` would give, and doesn't charge for making it.
fn Analysis.gather(edit self, expression: Expression) -> Collection {
  if expression.form is :comprehension(comprehension) and comprehension.is_lazy {
    return @as_collection(@comprehend(comprehension, expression), expression)
  }

  source = @open(expression)
  item = @any_supplied(source.supply)
  for (held, size) in source.held {
    if @release(held) is :collection(now) and now.size != size { fail unsupported(expression) }
  }

  var size = @larger(source.count, linear.number(0))
  if source.may_skip {
    size = @fresh_between(@smaller(size, linear.number(1)), size)
  }

  Collection { kind: :list, size, item }
}
