// runtime FILE [FUNCTION...]
//
// Explains how the running time of each Python function in a file grows with its input.
import cli
import io
import system
import ./answers
import ./report
import ./syntax { Module, Parser }

// Explains how the running time of Python functions grows. The file is read, and never run.
data Options {
  file: cli.FileOrDash,   // a Python file, or - for standard input
  functions: List<Text>,  // the functions to explain, if not all of them
}

Options is cli.Cli { file as "FILE", functions as "FUNCTION" }

data Refusal { message: Text }

const some_unknown = 1
const bad_input = 2
const lost_output = 3

fn read_module(file: cli.FileOrDash) -> Module {
  source = io.reader_or_stdin(file.path()).read_all() catch e { fail Refusal { message: "{e}" } }
  Parser.parse(source) catch e {
    place = if e.line is some(line) and line > 0 { "line {line}" } else { "the file" }
    fail Refusal { message: "{place} isn't valid Python: {e.message}" }
  }
}

// A nested function is explained where it's called, since it depends on the variables around it.
fn chosen_functions(module: Module, names: [Text]) -> List<Size> {
  var outer = List<Size>()
  for at, function in module.functions {
    if not function.is_nested { outer.push(at) }
  }

  if outer.is_empty() {
    fail Refusal { message: "the file doesn't define a function" }
  }

  for name in names {
    if outer.any(at => module.functions[at].name == name) { continue }
    known = outer.map(at => module.functions[at].name).join(", ")
    fail Refusal { message: "there's no function named {name}. The file has {known}" }
  }

  outer.filter(at => names.is_empty() or names.has(module.functions[at].name))
}

fn run(options: Options) -> u8 {
  module = read_module(options.file)
  var exit_code: u8 = 0, parts = List<Text>(), has_bound = false
  for function in chosen_functions(module, options.functions) {
    answer = answers.find(module, function)
    if answer is :unknown(_) { exit_code = some_unknown } else { has_bound = true }
    parts.push(report.text(module, function, answer))
  }

  if has_bound { parts.push(report.cost_model) }
  io.with_stdout(add => add(parts.join("\n"))) catch e {
    return io.report(lost_output, "runtime: the output is incomplete: {e}")
  }

  exit_code
}

fn main() -> u8 {
  options = cli.read<Options>("runtime") catch e { return cli.report(e) }
  run(options) catch Refusal(refusal) {
    io.report(bad_input, "runtime: {system.unquoted_line(refusal.message)}")
  }
}
