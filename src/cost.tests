const n = Growth.of(0)
const call = Cost { routes: [Route { calls: [Call { site: 7 }] }] }

fn call_counts(cost: Cost) -> List<Int> { cost.routes.map(route => route.calls.size) }

test "identical calls in sequence count twice, and on two sides of a branch once" {
  expect call_counts(call.then(call)) == [2]
  expect call_counts(call.either(call)) == [1]
  expect call_counts(call.either(Cost {}).then(call)) == [2, 1]
}

test "work stays with the route that does it" {
  cost = call.either(of(n))
  expect cost.routes.map(route => route.work) == [Growth {}, n]
  expect cost.work() == n
}

test "a loop repeats each call" {
  expect call.repeated(linear.number(3), n).routes
    == [Route { work: n, calls: [Call { site: 7, repeats: [linear.number(3)] }] }]
}
