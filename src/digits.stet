// Says which numbers have few digits. The rules here always apply, and totals.stet has those that
// depend on the search.
//
// A number that's *followed* has a size that the facts describe, which gives its digits. Any other
// only has its `Digits`, which say what it may have been made from.
import ./facts { Facts }
import ./linear { Linear }
import ./symbols { Symbols }
import ./values { Value }

// Only the rules for `totals` can trust a number that the function worked out.
pub type Rules = basic | totals

// Each stands for those above it too.
pub type Makeup =
  | items    // It's 0, a float input, or a sum or a product of an input collection's items.
  | one      // That's a constant when it's added, but not when it's multiplied.
  | product  // It's made of items, and of products that started from 1.
  | few      // It's one of those with a constant in it, or is just a constant.
  | many

// A sum or a product in the code. Its `place` has the ids of the calls and statements that are in
// progress, and its own. `call` is the recursive call that did it afresh.
pub data Operation { place: List<Int>, call: Int? = none }

// `operations` has those whose results went into it, under the rules for totals.
pub data Digits { makeup: Makeup, operations: List<Operation> = [] }

pub const of_items = Digits { makeup: :items }
pub const one = Digits { makeup: :one }
pub const few = Digits { makeup: :few }
pub const many = Digits { makeup: :many }

pub fn Digits.are_many(self) -> Bool { @makeup is :many }

pub fn Digits.or_else(self, other: Digits) -> Digits {
  if @are_many() or other.are_many() { return many }
  Digits {
    makeup: if Int(@makeup) >= Int(other.makeup) { @makeup } else { other.makeup },
    operations: Set.of(@operations + other.operations).into_list(),
  }
}

// Returns these as a recursive call's own work, but for what was `given` to it.
pub fn Digits.made_by(self, call: Int, given: [Operation]) -> Digits {
  own = @operations.map(done => if given.has(done) {
    copy done
  } else {
    Operation { ..done, call }
  })

  Digits { makeup: @makeup, operations: Set.of(own).into_list() }
}

// Only one side may have a constant in it, or `x *= 2` in a loop would stay short.
table makeup_of(is_product: Bool, a: Makeup, b: Makeup) -> Makeup {
  _    | :items                     | :items                     => :items
  true | :one                       | :one                       => :one
  true | :items or :one or :product | :items or :one or :product => :product
  _    | :items or :product         | :items or :product         => :product
  _    | :items or :product         | :one or :few               => :few
  _    | :one or :few               | :items or :product         => :few
  _    | _                          | _                          => :many
}

pub fn Digits.combined(self, other: Digits, is_product: Bool = false) -> Digits {
  makeup = makeup_of(is_product, @makeup, other.makeup)
  if makeup is :many { many } else { Digits { ..@or_else(other), makeup } }
}

// An earlier result from `place` mustn't be in both sides, or `x += x` in a loop would stay short.
pub fn Digits.combined_at(self, other: Digits, is_product: Bool, place: [Int]) -> Digits {
  if @operations.any(earlier => earlier.place == place and other.operations.has(earlier)) {
    return many
  }

  @combined(other, is_product).or_else(Digits { makeup: :items, operations: [Operation { place }] })
}

// A number stops being followed where paths join, in a recursive function's summary and in a
// collection. `Value.as_item` has no facts to go on, so it takes any but a constant to be long.
// The functions below use the facts that hold just then, to keep more of them short.

// Whether it's either 0 or 1, as a bool is.
pub fn is_flag(value: Value, facts: Facts) -> Bool {
  varying(value) is some(number)
    and facts.entails(number)
    and facts.entails(number.negated().offset(1))
}

// Whether it has a fixed limit, as a flag and `n % 10` do. That takes longer to find out.
fn is_bounded(value: Value, facts: Facts, symbols: Symbols) -> Bool {
  varying(value) is some(number)
    and symbols.magnitude(number, facts) is some(extent)
    and extent.growth.is_constant()
}

// Returns a followed number, unless it's a constant, whose digits are known without any facts.
fn varying(value: Value) -> read Linear? {
  if value is :number(number, _) and number.as_number() is none { number } else { none }
}

fn shortened(number: Value) -> Value {
  :scalar(values.Small { origins: number.origins(), is_int: true, digits: few })
}

fn as_item<E>(value: Value, is_short: fn(Value) -> Bool fails E) -> Value {
  if value is :tuple(parts) { return :tuple(parts.map(part => as_item(part, is_short))) }
  if is_short(value) { shortened(value) } else { value.as_item() }
}

// Returns the value as it meets `other` from another path. A flag stays short if that will stop it
// being followed, which another followed number or a fraction won't.
pub fn at_join(value: Value, other: Value, facts: Facts) -> Value {
  match (value, other) {
    (:tuple(ours), :tuple(theirs)) if ours.size == theirs.size =>
      :tuple(List.filled_by(ours.size, at => at_join(ours[at], theirs[at], facts)))
    (_, :scalar(_) | :near(_) | :collection(_))
      if not other.is_fraction() and is_flag(value, facts) => shortened(value)
    else => value
  }
}

// Returns an item for what a recursive call returns or stores. A flag stays short.
pub fn in_summary(value: Value, facts: Facts) -> Value {
  as_item(value, part => is_flag(part, facts))
}

// Returns an item for what's put in a collection. Any number with a fixed limit stays short.
pub fn in_collection(value: Value, facts: Facts, symbols: Symbols) -> Value {
  as_item(value, part => is_bounded(part, facts, symbols))
}
