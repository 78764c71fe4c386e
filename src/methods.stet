// The methods of lists, deques, sets, dicts and strings.
part of analysis

table method_evidence(name: Str) -> Evidence? {
  "append" or "extend" or "insert" or "sort" or "reverse" => :suggests(:list)
  "popleft" or "appendleft" => :shows(:deque)
  "add" or "discard"        => :shows(:set)
  "get" or "keys" or "values" or "items" or "setdefault" => :shows(:dict)
  "pop" or "remove" or "index" or "count" or "copy" or "clear" => :has_items
  "lower" or "upper" or "title" or "capitalize" or "strip" or "lstrip" or "rstrip" => :shows(:text)
  "isalpha" or "isdigit" or "isalnum" or "isspace" or "islower" or "isupper" => :shows(:text)
  "startswith" or "endswith" or "find" or "replace" or "split" or "join" or "format" => :shows(:text)
  else                      => none
}

fn Analysis.call_method(
  edit self,
  receiver: Expression,
  name: Str,
  arguments: Arguments,
  expression: Expression,
) -> Value {
  evidence = method_evidence(name) else fail unsupported(expression)
  if not arguments.named.is_empty() and name != "sort" { fail unsupported(expression) }
  _ = @hold_collection(receiver, evidence)
  given: List<Value> = match (name, arguments.positional[..]) {
    ("join", [source]) => [:collection(@gather(source))]
    else => @evaluate_all(arguments.positional)
  }

  collection = @as_collection(@release(temporary(receiver)), expression)
  if name == "sort" and given.is_empty() {
    @charge_sort(collection, arguments.named, expression)
    @change(receiver, collection, collection.size)
    return values.opaque()
  }

  if name == "copy" and given.is_empty() {
    @charge(@bound(collection.size, expression), expression, "copies every item")
    return made(expression, collection.kind, collection.size, collection.item, collection.keys)
  }

  if name == "clear" and given.is_empty() {
    @charge(@bound(collection.size, expression), expression, "drops every item")
    @change(receiver, collection, linear.number(0))
    return values.opaque()
  }

  match collection.kind {
    :list | :tuple | :deque | :range =>
      @sequence_method(receiver, collection, name, given, expression)
    :set | :dict => @table_method(receiver, collection, name, given, expression)
    :text => @string_method(collection, name, given, expression)
  }
}

// Takes one item out, which is an error if there's none.
fn Analysis.remove_one(edit self, receiver: Expression, collection: Collection) {
  smaller = collection.size.offset(-1)
  @state.facts = @state.facts.given(smaller)
  if not @state.is_reachable() { fail Unreached {} }
  @change(receiver, collection, smaller)
}

// Charges for moving the items that come after `position`.
fn Analysis.charge_shift(
  edit self,
  collection: Collection,
  position: Value,
  expression: Expression,
) {
  if collection.kind is :deque and is_near_an_end(collection, position) { return }
  moved = if collection.kind is :deque {
    collection.size
  } else {
    collection.size.minus(@slice_end(position, collection.size))
  }

  @charge(@bound(moved, expression), expression, "moves every later item by one place")
}

fn Analysis.sequence_method(
  edit self,
  receiver: Expression,
  list: Collection,
  name: Str,
  given: [Value],
  expression: Expression,
) -> Value {
  match (name, given) {
    ("append" | "appendleft", [item]) => @change(receiver, list, list.size.offset(1), item)
    ("insert", [position, item]) => {
      @charge_shift(list, position, expression)
      @change(receiver, list, list.size.offset(1), item)
    }
    ("extend", [more]) => @extend(receiver, list, @as_collection(more, expression), expression)
    ("pop" | "popleft", [] | [_]) => {
      if given is [position] { @charge_shift(list, position, expression) }
      @remove_one(receiver, list)
      return @pick(list.item)
    }
    ("remove", [wanted]) => {
      @charge_search(list, wanted, expression)
      @remove_one(receiver, list)
    }
    ("index" | "count", [wanted]) => {
      @charge_search(list, wanted, expression)
      return @number_up_to(if name == "index" { list.size.offset(-1) } else { list.size })
    }
    ("reverse", []) => {
      @charge(@bound(list.size, expression), expression, "moves every item")
      @change(receiver, list, list.size)
    }
    else => fail unsupported(expression)
  }

  values.opaque()
}

fn Analysis.number_up_to(edit self, most: Linear) -> Value {
  number = @fresh_between(linear.number(0), most)
  values.whole(number)
}

fn Analysis.table_method(
  edit self,
  receiver: Expression,
  hashed: Collection,
  name: Str,
  given: [Value],
  expression: Expression,
) -> Value {
  if given is [key, ..] { @charge_search(hashed, key, expression) }
  value = if hashed.kind is :dict { entry_part(hashed, 1) } else { hashed.item }
  match (hashed.kind, name, given) {
    (:set, "add", [item]) => @change(receiver, hashed, @size_with(hashed, linear.number(1)), item)
    (:set, "remove", [_]) => @remove_one(receiver, hashed)
    (:set, "discard", [_]) =>
      @change(receiver, hashed, @fresh_between(linear.number(0), hashed.size))
    (:set, "pop", []) | (:dict, "pop", [_]) => {
      @remove_one(receiver, hashed)
      return @pick(value)
    }
    (:dict, "get", [_]) => return @pick(@either_item(value, values.brief()))
    (:dict, "get", [_, fallback]) => return @pick(@either_item(value, fallback))
    (:dict, "setdefault", [key, fallback]) => {
      @store(receiver, hashed, key, fallback)
      return @pick(@either_item(value, fallback))
    }
    else => fail unsupported(expression)
  }

  values.opaque()
}

fn Analysis.string_method(
  edit self,
  text: Collection,
  name: Str,
  given: [Value],
  expression: Expression,
) -> Value {
  length = @bound(text.size, expression)
  if given.is_empty() { @charge(length, expression, "goes through the string") }
  match (name, given) {
    // A change of case can turn one letter into three.
    ("lower" | "upper" | "title" | "capitalize", []) =>
      values.string(@fresh_between(text.size, text.size.times(3)))
    ("strip" | "lstrip" | "rstrip", [] | [_]) => {
      if given is [characters] { @charge_search(text, characters, expression) }
      values.string(@fresh_between(linear.number(0), text.size))
    }
    ("isalpha" | "isdigit" | "isalnum" | "isspace" | "islower" | "isupper", []) =>
      values.brief(is_int: true)
    ("startswith" | "endswith", [part]) => {
      @learn(part.origins(), :suggests(:text))
      @charge(@weight(part, expression), expression, "compares item by item")
      values.brief(is_int: true)
    }
    ("find" | "index" | "count", [part]) => {
      @learn(part.origins(), :suggests(:text))
      @charge_search(text, part, expression)
      values.whole(@fresh_between(linear.number(-1), text.size.offset(1)))
    }
    ("replace", [old_part, new_part]) => {
      @charge_search(text, old_part, expression)
      @learn(new_part.origins(), :suggests(:text))
      widest = @as_collection(new_part, expression).size.offset(1)
      size = @fresh_between(linear.number(0), @product(text.size.offset(1), widest))
      @charge(@bound(size, expression), expression, "builds a new string")
      values.string(size)
    }
    ("split", [] | [_]) => {
      if given is [separator] { @charge_search(text, separator, expression) }
      @split(text, expression)
    }
    ("join", [:collection(parts)]) => @join_strings(text, parts, expression)
    ("format", _) if text.is_fixed_format() => @formatted(given, expression)
    else => fail unsupported(expression)
  }
}
