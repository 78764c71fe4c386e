// Finds how little an answer has to rest on, by leaving out one thing at a time.

// If either of two items would do, the one that's tried first is dropped.
pub type Order = first_to_last | last_to_first

// Tries once to do without each item, and returns those that are left. An item stays dropped if the
// others `will_do`, so the last list that it accepted is the one that's returned.
pub fn needed<T: Equal + Copy, E>(
  items: [T],
  order: Order,
  will_do: fn([T]) -> Bool fails E,
) -> List<T> {
  var kept = copy items
  candidates = if order is :first_to_last { copy items } else { items.reversed() }
  for item in candidates {
    fewer = kept.filter(other => other != item)
    if will_do(fewer) { kept = fewer }
  }

  kept
}
