// Finds the answer for one function.
import ./analysis { Explanation, Unknown }
import ./inputs { Setup }
import ./syntax { Module }

pub type Answer = bounded(Explanation) | unknown(Unknown)

pub fn find(module: Module, function: Size) -> Answer {
  :bounded(analysis.explain(module, function, Setup {}) catch Unknown(unknown) {
    return :unknown(unknown)
  })
}
