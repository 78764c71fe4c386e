import ./answers
import ./report
import ./syntax { Parser }

// Returns the bound for the first function in `source`, or the line that's responsible for there
// being none.
pub fn bound(source: Str) -> Text {
  match answers.find(Parser.parse(source), 0) {
    :bounded(explanation) => explanation.bound_text
    :unknown(unknown) => "unknown at line {unknown.line}"
  }
}

// Returns the report on the first function in `source`.
pub fn whole_report(source: Str) -> Text {
  module = Parser.parse(source)
  report.text(module, 0, answers.find(module, 0))
}

// Returns the same as one line.
pub fn explained(source: Str) -> Text {
  whole_report(source).words().filter(word => word != "#").join(" ")
}

// Returns the source with `@cache` imported on its last line, which leaves the others' numbers
// alone.
pub fn cached(source: Str) -> Text { "{source}\nfrom functools import cache, lru_cache" }

// Returns the reports on all of the functions in `source` that aren't nested.
pub fn all_reports(source: Str) -> Text {
  module = Parser.parse(source)
  var reports = List<Text>()
  for at, function in module.functions {
    if not function.is_nested {
      reports.push(report.text(module, at, answers.find(module, at)))
    }
  }

  reports.join("\n")
}

// Returns a Fibonacci that keeps its answers in `memo`, and runs `start` on line 2. The `guard`
// comes before the two calls, and `passed` has their arguments after the first.
pub fn fibonacci(
  parameters: Str,
  start: Str = "pass",
  passed: Str = ", memo",
  guard: Str = "if n in memo: return memo[n]\n  if n < 2: return n\n  ",
) -> Text {
  """
    def f(n, {parameters}):
      {start}
      {guard}memo[n] = f(n - 1{passed}) + f(n - 2{passed})
      return memo[n]
    """
}
