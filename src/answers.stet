// Finds the answer for one function.
import ./analysis { Explanation, Unknown }
import ./inputs { Setup }
import ./syntax { Module }

pub type Answer = bounded(Explanation) | unknown(Unknown)

pub fn find(module: Module, function: Size) -> Answer {
  var setup = Setup(module.functions[function])
  explanation = analysis.explain(module, function, edit setup) catch Unknown(unknown) {
    return :unknown(unknown)
  }

  :bounded(explanation)
}
