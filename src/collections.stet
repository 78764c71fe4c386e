// Lists, strings and the like, and the costs that hide in their operators.
part of analysis

// Starts the analysis again if this changes what any of the inputs is taken to be.
fn Analysis.learn(edit self, origins: [Input], evidence: Evidence) {
  for input in origins {
    if @setup.declared.refusals.get(input) is some(reason) { fail Unknown { line: @line, reason } }
  }

  if @setup.learn(origins, evidence) { fail StartAgain { learned: @setup.learned } }
}

fn unclear(expression: Expression) -> Unknown {
  Unknown {
    line: expression.line,
    reason: "it isn't clear what kind of value `{expression.text}` works on",
  }
}

fn no_bound(expression: Expression) -> Unknown {
  reason = "no bound was found on the sizes in `{expression.text}`"
  Unknown { line: expression.line, reason, is_about_sizes: true }
}

// Stands for a size that has no bound, in a survey. That only asks whether work is constant, so any
// symbol would do. This one is past all of the real ones, so no fact or scope can bound it.
const any_growth = Growth.of(symbols.everything)

fn Analysis.bound(self, size: Linear, expression: Expression) -> Growth {
  if @symbols.upper(size, @state.facts) is some(extent) { return extent.growth }
  @stop_explaining(no_bound(expression))
  any_growth
}

fn Analysis.add_hidden_cost(edit self, work: Growth, expression: Expression, what: Str) {
  @cost = @cost.then(cost.of(work))
  place = if expression.line == @line { "" } else { "On line {expression.line}, " }
  @remark("{place}`{expression.text}` {what}: {@symbols.text(work)}.")
}

fn made(
  expression: Expression,
  kind: Kind,
  take size: Linear,
  take item: Value,
  take keys: List<Int> = [],
) -> Value {
  :collection(Collection { kind, size, item, homes: [Home { site: expression.id }], keys })
}

// Returns an item that stands for either of the two.
fn Analysis.either_item(edit self, a: Value, b: Value) -> Value {
  first = digits.in_collection(a, @state.facts, @symbols)

  // Beside a long number the item is long anyway. That saves bounding `b`, which is slow enough to
  // show in a memo that stores a number on every pass.
  is_long = a is :scalar(small) and small.digits.are_many()
  second = if is_long { b.as_item() } else { digits.in_collection(b, @state.facts, @symbols) }
  if first == second { return first }
  shape = values.unify(first, second)
  (left, right) = (first.slots(shape), second.slots(shape))
  shape.filled(at => @larger(left[at].value, right[at].value))
}

fn Analysis.any_item(edit self, items: [Value]) -> Value {
  var item: Value = :nothing
  for each_item in items { item = @either_item(item, each_item) }
  item
}

fn Analysis.as_collection(edit self, value: Value, expression: Expression) -> Collection {
  @learn(value.origins(), :has_items)
  match value {
    :collection(collection) => collection
    :tuple(parts) => Collection {
      kind: :tuple,
      size: linear.number(parts.size),
      item: @any_item(parts),
    }
    else => fail unclear(expression)
  }
}

// Returns one of the values that `item` stands for.
fn Analysis.pick(edit self, item: Value) -> Value {
  match item {
    :nothing => fail Unreached {}
    :tuple(parts) => :tuple(parts.map(part => @pick(part)))
    :collection(collection) => {
      :collection(Collection {
        ..collection,
        size: @fresh_between(linear.number(0), collection.size),
      })
    }
    :scalar(small) => @take_item(small)
    :number(_, _) | :near(_) | :mixed => item
  }
}

fn entry_part(dict: Collection, at: Int) -> Value {
  if dict.item is :tuple(parts) { parts[at] } else { dict.item }
}

// Stands for whatever a loop over the collection would get.
fn looped_item(collection: Collection) -> Value {
  match collection.kind {
    :text => values.string(linear.number(1))
    :dict => entry_part(collection, 0)
    :list | :tuple | :set | :deque | :range => collection.item
  }
}

// The cost of going through all of a value, as hashing or printing it does.
fn Analysis.weight(self, value: Value, expression: Expression) -> Growth {
  match value {
    // It only holds its ends and its step.
    :collection(Collection { kind: :range, .. }) => Growth {}
    :collection(collection) =>
      @bound(collection.size, expression).times(@weight(collection.item, expression))
    :tuple(parts) => {
      var total = Growth {}
      for part in parts { total = total.plus(@weight(part, expression)) }
      total
    }
    :mixed => fail unclear(expression)
    :nothing | :number(_, _) | :near(_) | :scalar(_) => Growth {}
  }
}

// A comparison stops at the end of the shorter value, so either one's weight is a bound.
fn Analysis.comparison_cost(self, a: Value, b: Value, expression: Expression) -> Growth {
  first = @weight(a, expression) catch Unknown(_) { return @weight(b, expression) }
  second = @weight(b, expression) catch Unknown(_) { return first }
  if second.is_below(first) { second } else { first }
}

fn Analysis.search_cost(
  self,
  collection: Collection,
  wanted: Value,
  expression: Expression,
) -> Growth {
  match collection.kind {
    :set | :dict => @weight(wanted, expression)
    :range => if wanted.is_int() { Growth {} } else { @bound(collection.size, expression) }
    :text => @bound(collection.size, expression).times(@weight(wanted, expression))
    :list | :tuple | :deque => @bound(collection.size, expression)
      .times(@comparison_cost(wanted, collection.item, expression))
  }
}

fn Analysis.charge_search(
  edit self,
  collection: Collection,
  wanted: Value,
  expression: Expression,
) {
  if wanted is :collection(part) and collection.kind is :text { @match_kinds(collection, part) }
  what = match collection.kind {
    :set | :dict => "hashes its key"
    :range => "may search the whole range for what isn't an int"
    :list | :tuple | :text | :deque => "may search the whole {collection.kind.noun}"
  }

  @charge(@search_cost(collection, wanted, expression), expression, what)
}

fn Analysis.compare(
  edit self,
  relation: Relation,
  left: Value,
  right: Value,
  expression: Expression,
) -> Fork {
  if relation is :member {
    collection = @as_collection(right, expression)
    @charge_search(collection, left, expression)
    return @test_for_key(left, expression)
  } else if relation is not :same {
    @charge(@comparison_cost(left, right, expression), expression, "compares item by item")
  }

  (:equal, :collection(a), :collection(b)) =
    (relation, left, right) else return @compare_numbers(relation, left, right)

  @match_kinds(a, b)
  if a.kind != b.kind or a.may_be_scalar or b.may_be_scalar { return @undecided() }
  var fork = @is_zero(a.size.minus(b.size))
  if a.size.as_number() != 0 and b.size.as_number() != 0 { fork.no = @path() }
  fork
}

// What's compared with a string, or added to one, is a string too.
fn Analysis.match_kinds(edit self, a: Collection, b: Collection) {
  if a.kind is :text { @learn(b.origins, :suggests(:text)) }
  if b.kind is :text { @learn(a.origins, :suggests(:text)) }
}

fn Analysis.display(
  edit self,
  kind: Kind,
  expressions: [Expression],
  expression: Expression,
) -> Value {
  items = @evaluate_all(expressions)
  if kind is :tuple and not items.is_empty() { return :tuple(items) }
  item = @any_item(items)
  starting_keys = @starting_keys(expression)
  var size = linear.number(items.size)
  if kind is :set | :dict {
    // Whole numbers may be among keys of other shapes, and no one item stands for all of those.
    keys: Value = if starting_keys.is_empty() {
      looped_item(Collection { kind, size, item })
    } else {
      :tuple(items.filter_map(entry => if entry is :tuple([key, _]) { copy key } else { none }))
    }

    @charge(@weight(keys, expression), expression, "hashes its keys")
    size = @fresh_between(linear.number(0), size)
  }

  made(expression, kind, size, item, starting_keys)
}

// Returns the string that these values are written in. A number takes a few characters.
fn Analysis.formatted(edit self, parts: [Value], expression: Expression) -> Value {
  work = @weight(:tuple(parts), expression)
  @charge(work, expression, "builds a new string")
  size = @fresh_of_order(work)
  @state.facts.add(size)
  values.string(size)
}

// An f-string holds each string in it just once, so a loop that adds to one can be followed.
fn Analysis.template(edit self, parts: [Value], expression: Expression) -> Value {
  @charge(@weight(:tuple(parts), expression), expression, "builds a new string")
  var most = linear.number(0)
  for part in parts {
    is_string = part is :collection(Collection { kind: :text, .. })
    if is_string { most = most.plus(part.slots(part)[0].value) }
    most = most.plus(@fresh_of_order(if is_string { Growth {} } else { @weight(part, expression) }))
  }

  values.string(@fresh_between(linear.number(0), most))
}

fn Analysis.index(edit self, whole: Value, key: Value, expression: Expression) -> Value {
  if (whole, key) is (:tuple(parts), :number(number, _)) and number.as_number() is some(at) {
    return parts.get(if at < 0 { at + parts.size } else { at }) else fail Unreached {}
  }

  collection = @indexed(whole, key, expression)
  @pick(if collection.kind is :dict { entry_part(collection, 1) } else { looped_item(collection) })
}

// Whether the position is a fixed distance from either end, where a deque is quick.
fn is_near_an_end(deque: Collection, position: Value) -> Bool {
  at = whole_part(position) else return false
  at.as_number() is not none or deque.size.minus(at).as_number() is not none
}

// Charges for finding `key` in `whole`.
fn Analysis.indexed(edit self, whole: Value, key: Value, expression: Expression) -> Collection {
  if key is :collection(_) | :tuple(_) { @learn(whole.origins(), :shows(:dict)) }
  collection = @as_collection(whole, expression)
  if collection.kind is :dict { @charge_search(collection, key, expression) }
  if collection.kind is :deque and not is_near_an_end(collection, key) {
    @charge(@bound(collection.size, expression), expression, "walks along the deque")
  }

  collection
}

// Returns where one end of a slice falls, by Python's rules for ends that are negative or too
// large.
fn Analysis.slice_end(edit self, end: Value, size: Linear) -> Linear {
  :number(at, _) = @as_whole(end) else return @fresh_between(linear.number(0), size)
  if @state.facts.entails(at) { return @smaller(at, size) }
  from_end = @larger(size.plus(at), linear.number(0))
  if @state.facts.entails(at.negated().offset(-1)) { return from_end }
  from_start = @smaller(at, size)
  @piecewise(at, from_start, from_end)
}

fn Analysis.slice(edit self, slice: syntax.Slice, expression: Expression) -> Value {
  var given =
    @evaluate_all([slice.whole] + [slice.start, slice.stop, slice.step].filter_map(end => end))
  collection = @as_collection(given.remove(0), expression)
  step: Int? = if slice.step is none {
    1
  } else {
    whole_part(given.remove(given.size - 1))?.as_number()
  }

  var size = collection.size
  if step is some(stride) and stride > 0 {
    start = if slice.start is none { linear.number(0) } else { @slice_end(given.remove(0), size) }
    stop = if slice.stop is none { size } else { @slice_end(given.remove(0), size) }
    size = @larger(stop.minus(start), linear.number(0))
    if stride > 1 { size = @quotient(size.offset(stride - 1), stride) }
  } else if step != -1 or not given.is_empty() {
    size = @fresh_between(linear.number(0), size)
  }

  if collection.kind is not :range {
    @charge(@bound(size, expression), expression, "copies every item in the slice")
  }

  :collection(Collection {
    ..collection,
    size,
    homes: [Home { site: expression.id }],
    may_be_scalar: false,
    digits: digits.of_items,
    is_literal: false,
  })
}

// Learns from `known + other` that `other` is the same kind of collection.
fn Analysis.learn_from_sum(edit self, known: Collection, other: Value) {
  if known.kind is :set | :dict | :range { return }  // Only `+=` on a list takes one of these.
  if other is :collection(collection) { @match_kinds(known, collection) }

  // Only a string can be added to one of its own items.
  for input in known.origins {
    if other.origins().has(input.inner(:item)) and other.is_scalar() {
      @learn([input], :shows(:text))
    }
  }

  @learn(
    other.origins(),
    if known.origins.is_empty() or known.kind is :text {
      :suggests(known.kind)
    } else {
      :has_items
    },
  )
}

fn Analysis.concatenate(edit self, left: Value, right: Value, expression: Expression) -> Value {
  if left is :collection(known) { @learn_from_sum(known, right) }
  if right is :collection(known) { @learn_from_sum(known, left) }
  (a, b) = (@as_collection(left, expression), @as_collection(right, expression))
  if a.kind != b.kind { fail unclear(expression) }
  size = a.size.plus(b.size)
  @charge(@bound(size, expression), expression, "copies both sides into a new {a.kind.noun}")
  may_be_scalar = a.may_be_scalar and b.may_be_scalar
  :collection(Collection {
    kind: a.kind,
    size,
    item: @either_item(a.item, b.item),
    homes: [Home { site: expression.id }],
    origins: values.union(a.origins, b.origins),
    may_be_scalar,
    digits: if may_be_scalar { @combine(a.digits, b.digits, expression) } else { digits.of_items },
  })
}

fn Analysis.replicate(edit self, whole: Value, times: Value, expression: Expression) -> Value {
  collection = @as_collection(whole, expression)
  if collection.may_be_scalar { fail unclear(expression) }
  copies = @larger(@count_in(times, expression), linear.number(0))
  size = @product(collection.size, copies)
  @charge(@bound(size, expression), expression, "fills a new {collection.kind.noun}")
  made(expression, collection.kind, size, collection.item)
}

fn Analysis.operate(
  edit self,
  operator: Operator,
  left: Value,
  right: Value,
  expression: Expression,
) -> Value {
  // Adding to a string or repeating it isn't arithmetic, however small the string starts out.
  if operator is :add | :multiply {
    @learn(
      @setup.declared.strings.filter(
        input => left.origins().has(input) or right.origins().has(input)
      ),
      :shows(:text),
    )
  }

  if left.is_scalar() and right.is_scalar() {
    return @arithmetic(operator, left, right, expression)
  }

  match (operator, left) {
    (:add, _) => @concatenate(left, right, expression)
    (:multiply, _) if right.is_scalar() => @replicate(left, right, expression)
    (:multiply, _) if left.is_scalar() => @replicate(right, left, expression)
    (:remainder, :collection(format)) if format.kind is :text => {
      if not format.is_fixed_format() { fail unsupported(expression) }
      @formatted([right], expression)
    }
    (
      :bit_and | :bit_or | :bit_xor | :subtract,
      :collection(Collection { kind: :set, may_be_scalar: false, size, item, .. }),
    ) => {
      @learn(right.origins(), :shows(:set))
      other = @as_collection(right, expression)
      @charge(@weight(:tuple([left, right]), expression), expression, "goes through both sets")
      made(
        expression,
        :set,
        @fresh_between(linear.number(0), size.plus(other.size)),
        @either_item(item, other.item),
      )
    }
    else => fail unclear(expression)
  }
}
