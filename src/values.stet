// What the analysis knows of a Python value: its shape, and the sizes in it.
import ./digits { Digits }
import ./linear { Linear }
import ./syntax { Kind, Part }

const max_nesting = 8  // Stops `x = [x]` in a loop from growing forever.

pub const parts_in_one = 720_720  // Every number up to 16 divides it.

// A parameter of the function that's being explained, or something inside one.
pub data Input { parameter: Text, path: List<Part> = [] }

pub fn Input.inner(self, part: Part) -> Input {
  Input { parameter: @parameter, path: @path + [part] }
}

// Whether `other` is this, or is somewhere inside it.
pub fn Input.holds(self, other: Input) -> Bool {
  @parameter == other.parameter and other.path.first_items(@path.size) == @path[..]
}

// Says where a collection was made. Two values can only be the same object if they share a home.
// `call` is the call that returned it, and `is_old` means that an earlier trip or call made it.
// It `is_kept` if a decorator will hand it out again.
pub data Home { site: Int, call: Int? = none, is_old: Bool = false, is_kept: Bool = false }

pub data Collection {
  kind: Kind,
  size: Linear,
  item: Value = :nothing,  // Stands for any item, so each size in it is only an upper limit.
  homes: List<Home> = [],
  origins: List<Input> = [],
  may_be_scalar: Bool = false,  // On some paths it's None or a number instead.
  digits: Digits = digits.of_items,  // Those of that number.
  is_literal: Bool = false,  // It's a string that's written out whole in the code.
  keys: List<Int> = [],  // A dict is sure to still have these keys that it was written with.
}

// The parser has only seen that literals ask for no width from their arguments. Any other string
// could, however short it is.
pub fn Collection.is_fixed_format(self) -> Bool {
  @is_literal and not @may_be_scalar and @size.as_number() is not none
}

// An input `is_int` unless it's said to be a float, since every answer assumes whole numbers.
// What was left in a memo `is_leftover`, and is taken to be like whatever else is stored there.
pub data Small {
  origins: List<Input> = [],
  is_int: Bool,
  digits: Digits,
  is_leftover: Bool = false,
  item_of: Input? = none,  // Unlike `origins`, this says where it's sure to have come from.
  parts: Linear? = none,  // If it's a fraction that's followed, this is its value × `parts_in_one`.
}

// The inputs in a value are those that it may have come from.
pub type Value =
  | nothing  // There's no value, as in a variable that isn't set yet.
  | number(Linear, List<Input>)
  | near(Linear)   // A float that's at least this, and less than this plus 1.
  | scalar(Small)  // Anything else that's small.
  | tuple(List<Value>)
  | collection(Collection)
  | mixed  // Values of unlike shapes. It can be passed around, but not used.

// A number or a length inside a value.
pub data Slot { name: Text, is_length: Bool, value: Linear }

pub fn whole(number: Linear) -> Value { :number(number, []) }

pub fn opaque(is_int: Bool = false, digits: Digits = digits.many) -> Value {
  :scalar(Small { is_int, digits })
}

// Returns a value such as None, a float or a bool, which is always written in a few characters.
pub fn brief(is_int: Bool = false) -> Value { opaque(is_int, digits.few) }

pub fn fraction(take parts: Linear, take origins: List<Input> = []) -> Value {
  :scalar(Small { origins, is_int: false, digits: digits.few, parts })
}

pub fn Value.is_fraction(self) -> Bool { self is :scalar(Small { parts: some(_), .. }) }

pub fn Value.in_parts(self) -> Linear? {
  match self {
    :number(number, _) => number.times(parts_in_one)
    :scalar(small) => copy small.parts
    else => none
  }
}

pub fn string(size: Linear) -> Value { :collection(Collection { kind: :text, size }) }

pub fn Value.is_scalar(self) -> Bool { self is :number(_, _) | :near(_) | :scalar(_) }

pub fn Value.is_int(self) -> Bool { self is :number(_, _) | :scalar(Small { is_int: true, .. }) }

pub fn Value.origins(self) -> List<Input> {
  match self {
    :number(_, origins) => origins
    :scalar(small) => small.origins
    :collection(collection) => collection.origins
    :nothing | :near(_) | :tuple(_) | :mixed => []
  }
}

// Says it of the value itself, and not of what it holds.
pub fn Value.digits(self) -> Digits {
  match self {
    :number(number, _) => match number.as_number() {
      some(0) => digits.of_items
      some(1) => digits.one
      some(_) => digits.few
      none => digits.many
    }
    :near(_) => digits.few
    :scalar(small) => small.digits
    :collection(collection) => collection.digits
    :nothing | :tuple(_) => digits.of_items
    :mixed => digits.many
  }
}

pub fn Value.keys(self) -> List<Int> {
  if self is :collection(dict) { dict.keys } else { [] }
}

// Whether it's known to be a dict with entries, and not None.
pub fn Value.has_keys(self) -> Bool {
  self is :collection(dict) and not dict.keys.is_empty() and not dict.may_be_scalar
}

pub fn union<T: Equal + Copy>(a: [T], b: [T]) -> List<T> {
  var all = copy a
  for each_one in b { all.push_unique(each_one) }
  all
}

// Returns a shape that describes both. Its slots mean nothing until they're filled.
pub fn unify(a: Value, b: Value, depth: Int = 0) -> Value {
  if depth > max_nesting { return :mixed }
  (origins, digits) = (union(a.origins(), b.origins()), a.digits().or_else(b.digits()))
  match (a, b) {
    (:nothing, :nothing) => :nothing
    (:scalar(Small { parts: some(parts), .. }), _) if b.is_fraction() or b is :number(_, _) =>
      fraction(copy parts, origins)
    (:number(_, _), _) if b.is_fraction() => unify(b, a, depth)
    (:nothing, :near(_)) | (:near(_), :nothing) => brief()
    (:nothing, :tuple(parts)) | (:tuple(parts), :nothing) =>
      :tuple(parts.map(part => unify(:nothing, part, depth + 1)))
    (:nothing, only) | (only, :nothing) => unify(only, only, depth)
    (:number(number, _), :number(_, _)) => :number(copy number, origins)
    (:scalar(left), :scalar(right)) => :scalar(Small {
      origins,
      is_int: left.is_int and right.is_int,
      digits,
      is_leftover: left.is_leftover and right.is_leftover,
      item_of: if left.item_of == right.item_of { copy left.item_of } else { none },
    })
    (:scalar(Small { is_leftover: true, .. }), :tuple(_)) => unify(:nothing, b.as_item(), depth)
    (:tuple(_), :scalar(Small { is_leftover: true, .. })) => unify(b, a, depth)
    (:near(x), :near(y)) if x == y => :near(copy x)
    (:tuple(left), :tuple(right)) if left.size == right.size => {
      :tuple(List.filled_by(left.size, at => unify(left[at], right[at], depth + 1)))
    }
    (:collection(left), :collection(right)) if left.kind == right.kind => :collection(Collection {
      kind: left.kind,
      size: copy left.size,
      item: unify(left.item, right.item, depth + 1),
      homes: union(left.homes, right.homes),
      origins,
      may_be_scalar: left.may_be_scalar or right.may_be_scalar,
      digits,
      is_literal: left.is_literal and right.is_literal,
      keys: left.keys.filter(key => right.keys.has(key)),
    })
    (:collection(_), other) if other.is_scalar() => {
      var either = copy a
      if edit either is :collection(collection) {
        collection.origins = origins
        collection.may_be_scalar = true
        collection.digits = digits
      }

      either
    }
    (other, :collection(_)) if other.is_scalar() => unify(b, a, depth)
    _ if a.is_scalar() and b.is_scalar() =>
      :scalar(Small { origins, is_int: a.is_int() and b.is_int(), digits })
    else => :mixed
  }
}

// Returns this value's slots, laid out as in `shape`. Those that it lacks are 0.
pub fn Value.slots(self, shape: Value, name: Str = "") -> List<Slot> {
  match shape {
    :number(_, _) => {
      value = if self is :number(number, _) { number } else { linear.number(0) }
      [Slot { name, is_length: false, value }]
    }
    :tuple(shapes) => {
      var slots = List<Slot>()
      for at, part_shape in shapes {
        part: Value = if self is :tuple(parts) and parts.size == shapes.size {
          parts[at]
        } else {
          :nothing
        }

        slots.append(part.slots(part_shape, "{name}[{at}]"))
      }

      slots
    }
    :collection(outline) => {
      own = if self is :collection(collection) {
        collection
      } else {
        Collection { kind: outline.kind, size: linear.number(0) }
      }

      var slots = own.item.slots(outline.item, "{name}[...]")
      slots.insert(0, Slot { name: "len({name})", is_length: true, value: own.size })
      slots
    }
    :scalar(Small { parts: some(_), .. }) => [
      Slot { name, is_length: false, value: @in_parts() else linear.number(0) },
    ]
    :nothing | :near(_) | :scalar(_) | :mixed => []
  }
}

fn Value.fill_from(edit self, values: [Linear], edit next: Int) {
  match edit self {
    :number(number, _) | :scalar(Small { parts: some(number), .. }) => {
      number = values[next]
      next += 1
    }
    :tuple(parts) => for edit part in parts { part.fill_from(values, edit next) }
    :collection(collection) => {
      collection.size = values[next]
      next += 1
      collection.item.fill_from(values, edit next)
    }
    :nothing | :near(_) | :scalar(_) | :mixed => {}
  }
}

// Returns this shape with a new value in each slot. `value_of` is given the slot's position.
pub fn Value.filled<E>(take self, value_of: fn(Int) -> Linear fails E) -> Value {
  values = List.filled_by(@slots(self).size, value_of)
  var next = 0
  @fill_from(values, edit next)
  self
}

pub fn Value.outline(self) -> Value { @filled(_ => linear.number(0)) }

// Returns it as the item of a collection, where a number's value and a dict's keys are forgotten.
// Any number but a constant is then long. digits.stet can keep some short, given the facts.
pub fn Value.as_item(self) -> Value {
  match self {
    :number(_, _) | :near(_) =>
      :scalar(Small { origins: @origins(), is_int: @is_int(), digits: @digits() })
    :tuple(parts) => :tuple(parts.map(part => part.as_item()))
    :collection(collection) => :collection(Collection { ..copy collection, keys: [] })
    :scalar(small) => :scalar(Small { ..copy small, parts: none })
    :nothing | :mixed => self
  }
}

// Passes every collection in it, outermost first, and how many others it's inside.
pub fn Value.edit_collections<E>(
  edit self,
  change: fn(edit Collection, Int) fails E,
  depth: Int = 0,
) {
  match edit self {
    :tuple(parts) => for edit part in parts { part.edit_collections(change, depth) }
    :collection(collection) => {
      change(edit collection, depth)
      collection.item.edit_collections(change, depth + 1)
    }
    :nothing | :number(_, _) | :near(_) | :scalar(_) | :mixed => {}
  }
}

// Passes the digits of every number in it that isn't followed.
pub fn Value.edit_digits(edit self, change: fn(edit Digits)) {
  match edit self {
    :scalar(small) => change(edit small.digits)
    :tuple(parts) => for edit part in parts { part.edit_digits(change) }
    :collection(collection) => {
      if collection.may_be_scalar { change(edit collection.digits) }
      collection.item.edit_digits(change)
    }
    :nothing | :number(_, _) | :near(_) | :mixed => {}
  }
}

pub fn Value.homes(self) -> List<Home> {
  match self {
    :tuple(parts) => parts.flat_map(part => part.homes())
    :collection(collection) => collection.homes + collection.item.homes()
    :nothing | :number(_, _) | :near(_) | :scalar(_) | :mixed => []
  }
}

pub fn Value.items_at(self, homes: [Home]) -> List<Value> {
  match self {
    :tuple(parts) => parts.flat_map(part => part.items_at(homes))
    :collection(collection) => {
      var items = collection.item.items_at(homes)
      if collection.homes.any(home => homes.has(home)) { items.push(collection.item) }
      items
    }
    :nothing | :number(_, _) | :near(_) | :scalar(_) | :mixed => []
  }
}

pub fn Value.rehomed(take self, new_homes: fn(Home) -> List<Home>) -> Value {
  @edit_collections((collection, _) => {
    collection.homes = Set.of(collection.homes.flat_map(new_homes)).into_list()
  })

  self
}
