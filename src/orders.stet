// Assumptions that one input is at most another, and what follows from them.
import ./setups { Premise }

// Returns each pair of inputs that `premises` put in order, directly or by way of others.
fn implied(premises: [Premise], names: [Text]) -> Set<(Text, Text)> {
  var pairs = Set<(Text, Text)>()
  for premise in premises {
    if premise is :ordered(low, high) { pairs.add((low, high)) }
  }

  for middle in names {
    for low in names.filter(low => pairs.has((low, middle))) {
      for high in names.filter(high => pairs.has((middle, high))) { pairs.add((low, high)) }
    }
  }

  pairs
}

// Returns the orders in `premises` with just one link taken out: without a ≤ b, the chain
// a ≤ b ≤ c still has a ≤ c. They're sorted as `names` is, and none follows from the others.
pub fn without(premises: [Premise], link: (Text, Text), names: [Text]) -> List<Premise> {
  var pairs = implied(premises, names), orders = List<Premise>()
  _ = pairs.swap_remove(link)
  for low in names {
    for high in names.filter(high => pairs.has((low, high))) {
      if not names.any(middle => pairs.has((low, middle)) and pairs.has((middle, high))) {
        orders.push(:ordered(low, high))
      }
    }
  }

  orders
}

// Sorts `names` so that each comes after those that `premises` put below it.
pub fn lowest_first(premises: [Premise], names: [Text]) -> List<Text> {
  pairs = implied(premises, names)
  names.sorted_by(high => names.count(low => pairs.has((low, high))))
}
