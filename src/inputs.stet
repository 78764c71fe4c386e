// What the inputs of the function that's being explained are taken to be.
import ./linear
import ./state { State }
import ./symbols { Symbols }
import ./syntax { Function }
import ./values { Input }

pub data Setup {}

// Returns the state at the top of the function, with a symbol for each input's size.
pub fn Setup.start(self, function: Function, edit symbols: Symbols) -> State {
  var start = State {}
  for parameter in function.parameters {
    name = parameter.variable.name
    start.variables[parameter.variable] =
      :number(linear.symbol(symbols.add_named(name)), [Input { parameter: name }])
  }

  start
}

pub fn Setup.describe(self, function: Function) -> List<Text> {
  function.parameters.map(
    parameter => "`{parameter.variable.name}` is a number, or another small value."
  )
}
