test "the order decides which of two items is dropped" {
  (order, kept) = each((Order.first_to_last, 3), (Order.last_to_first, 1))
  expect needed([1, 2, 3, 4], order, rest => rest.has(4) and (rest.has(1) or rest.has(3)))
    == [kept, 4]
}
