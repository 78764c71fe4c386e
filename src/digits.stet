// What a number that isn't followed may have been made from, which says whether it has few digits.

// Each stands for those above it too.
pub type Makeup =
  | items    // It's 0, a float input, or a sum or a product of an input collection's items.
  | one      // That's a constant when it's added, but not when it's multiplied.
  | product  // It's made of items, and of products that started from 1.
  | few      // It's one of those with a constant in it, or is just a constant.
  | many

// A sum or a product in the code. Its `place` has the ids of the calls and statements that are in
// progress, and its own. `call` is the recursive call that did it afresh.
pub data Operation { place: List<Int>, call: Int? = none }

// `operations` has those whose results went into it, if totals are being followed.
pub data Digits { makeup: Makeup, operations: List<Operation> = [] }

pub const of_items = Digits { makeup: :items }
pub const one = Digits { makeup: :one }
pub const few = Digits { makeup: :few }
pub const many = Digits { makeup: :many }

pub fn Digits.are_many(self) -> Bool { @makeup is :many }

pub fn Digits.or_else(self, other: Digits) -> Digits {
  if @are_many() or other.are_many() { return many }
  Digits {
    makeup: if Int(@makeup) >= Int(other.makeup) { @makeup } else { other.makeup },
    operations: Set.of(@operations + other.operations).into_list(),
  }
}

// Returns these as a recursive call's own work, but for what was `given` to it.
pub fn Digits.made_by(self, call: Int, given: [Operation]) -> Digits {
  own = @operations.map(done => if given.has(done) {
    copy done
  } else {
    Operation { ..done, call }
  })

  Digits { makeup: @makeup, operations: Set.of(own).into_list() }
}

// Only one side may have a constant in it, or `x *= 2` in a loop would stay short.
table makeup_of(is_product: Bool, a: Makeup, b: Makeup) -> Makeup {
  _    | :items                     | :items                     => :items
  true | :one                       | :one                       => :one
  true | :items or :one or :product | :items or :one or :product => :product
  _    | :items or :product         | :items or :product         => :product
  _    | :items or :product         | :one or :few               => :few
  _    | :one or :few               | :items or :product         => :few
  _    | _                          | _                          => :many
}

pub fn Digits.combined(self, other: Digits, is_product: Bool = false) -> Digits {
  makeup = makeup_of(is_product, @makeup, other.makeup)
  if makeup is :many { many } else { Digits { ..@or_else(other), makeup } }
}

// An earlier result from `place` mustn't be in both sides, or `x += x` in a loop would stay short.
pub fn Digits.combined_at(self, other: Digits, is_product: Bool, place: [Int]) -> Digits {
  if @operations.any(earlier => earlier.place == place and other.operations.has(earlier)) {
    return many
  }

  @combined(other, is_product).or_else(Digits { makeup: :items, operations: [Operation { place }] })
}
