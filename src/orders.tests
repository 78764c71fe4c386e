const names: List<Text> = ["d", "a", "c", "b"]

const chain: List<Premise> = [
  :at_least("a", 0),
  :ordered("a", "b"),
  :ordered("b", "c"),
  :ordered("c", "d"),
]

test "a chain loses just the link that's taken out" {
  expect without(chain, ("a", "b"), names)
    == [:ordered("a", "c"), :ordered("c", "d"), :ordered("b", "c")]
  expect without(chain, ("b", "c"), names)
    == [:ordered("a", "c"), :ordered("a", "b"), :ordered("c", "d"), :ordered("b", "d")]
  expect without(chain, ("c", "d"), names)
    == [:ordered("a", "b"), :ordered("b", "d"), :ordered("b", "c")]
}

expect lowest_first(chain, names) == ["a", "b", "c", "d"]
