data Scene { symbols: Symbols, facts: Facts, n: Linear, i: Linear }

// The inside of `for i in range(n)`.
fn scene() -> Scene {
  var symbols = Symbols {}
  n = linear.symbol(symbols.add_named("n"))
  i = linear.symbol(symbols.add_named("i"))
  Scene { symbols, facts: Facts {}.given(i).given(n.minus(i).offset(-1)), n, i }
}

fn Scene.shown(self, quantity: Linear, scope: Symbol = everything) -> Text {
  extent = @symbols.upper(quantity, @facts, scope) else return "none"
  @symbols.text(extent.growth)
}

test "a bound uses the innermost symbols in its scope" {
  var loop_body = scene()
  expect loop_body.shown(loop_body.i.times(3)) == "O(i)"
  expect loop_body.shown(loop_body.i, scope: 1) == "O(n)"
  expect loop_body.shown(loop_body.n.minus(loop_body.i)) == "O(n)"
  expect loop_body.shown(loop_body.i.negated()) == "O(1)"
  expect loop_body.shown(linear.symbol(loop_body.symbols.add())) == "none"
}

test "subtracting what may be negative can make a quantity larger" {
  var loop_body = scene()
  k = linear.symbol(loop_body.symbols.add_named("n"))
  expect loop_body.shown(loop_body.n.minus(k)) == "O(n + n')"
}

test "a constant factor counts in an exponent" {
  Scene { symbols, facts, n, .. } = scene()
  twice = symbols.upper(n.times(2), facts) else panic("it has a bound")
  more = symbols.upper(n.offset(2), facts) else panic("it has a bound")
  expect twice.at_pace(Pace { base: 3000 }) == Growth.of(0, Pace { base: 9000 })
  expect twice.at_pace(Pace { factorials: 1 }) is none
  expect more.at_pace(Pace { factorials: 1 }) == Growth.of(0, Pace { factorials: 1, degree: 2000 })
  expect Extent { growth: Growth.of(0) }.at_pace(Pace { base: 2000 }) is none
}

test "a symbol that has been bounded is replaced" {
  var symbols = scene().symbols
  cost = Growth.of(1, Pace { degree: 2000, logs: 1 })
  expect symbols.resolve(cost, 1) is none
  symbols.set_role(1, :bounded(Extent { growth: Growth.of(0).power(500) }))
  expect symbols.resolve(cost, 1).map(growth => symbols.text(growth)) == "O(n log n)"
}
